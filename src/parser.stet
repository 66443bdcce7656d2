// Reads a policy file, which has a rule on each line:
//
//     allow role editor,author path /docs/ hours 9-17  # a comment
//
// It shares nothing with the Python compiler's parser, so that one is checked too.
import ./policy { EndHour, Rule, Window }
import ./request { Hour, Verdict }

pub table Problem | message: Str {
  bad_verdict     | "a rule has to begin with allow or deny"
  bad_condition   | "expected role, path or hours"
  repeated        | "a rule can have each condition only once"
  missing_value   | "a condition needs a value"
  empty_role      | "expected role names with only commas between them"
  comment_role    | "a role can't begin with #"
  whitespace      | "a role or a path can't contain whitespace, such as a no-break space"
  bad_path        | "a path has to begin with /"
  bad_hours       | "expected hours such as 9-17, from 0 to 23 until a different one from 1 to 24"
}

pub data InvalidLine { line_number: Int, problem: Problem }

type Condition = role | path | hours

// Words are split only at ASCII spaces. Any other would be an unseen part of a role or a path, and
// the rule would silently miss what it seems to name.
fn has_whitespace(word: Str) -> Bool { word.char_list().any(char => char.is_space()) }

fn parse_roles(value: Str) -> List<Text> {
  roles = value.split(',').map(name => "{name}")
  if roles.any(name => name.is_empty()) { fail Problem.empty_role }
  if roles.any(name => name.starts_with("#")) { fail Problem.comment_role }
  if roles.any(name => has_whitespace(name)) { fail Problem.whitespace }
  roles
}

fn parse_prefix(value: Str) -> Text {
  if not value.starts_with("/") { fail Problem.bad_path }
  if has_whitespace(value) { fail Problem.whitespace }
  value
}

fn parse_window(value: Str) -> Window? {
  (first, second) = value.cut('-')
  start = try Hour.of(try first.parse_digits(10))
  end = try EndHour.of(try (try second).parse_digits(10))
  if start == end { return none }
  Window { start, end }
}

fn parse_rule(line_number: Int, first_word: Str, conditions: [Str]) -> Rule {
  verdict = Verdict.from_name(first_word) else fail Problem.bad_verdict
  var rule = Rule { line_number, verdict }, seen = Set<Condition>()
  for pair in conditions.chunks(2) {
    condition = Condition.from_name(pair[0]) else fail Problem.bad_condition
    value = pair.get(1) else fail Problem.missing_value
    if seen.has(condition) { fail Problem.repeated }
    seen.add(condition)

    match condition {
      :role => rule.roles = parse_roles(value)
      :path => rule.prefix = parse_prefix(value)
      :hours => rule.hours = parse_window(value) else fail Problem.bad_hours
    }
  }

  rule
}

pub fn parse(source: Str) -> List<Rule> {
  var rules = List<Rule>()
  for index, line in source.lines() {
    line_number = index + 1
    words = line.words().list()
    comment_at = words.find_where(word => word.starts_with("#")) else words.size
    if comment_at == 0 { continue }

    rule = parse_rule(line_number, words[0], words[1..comment_at]) catch problem {
      fail InvalidLine { line_number, problem }
    }

    rules.push(rule)
  }

  rules
}
