// Reads a policy file, which has a rule on each line:
//
//     allow role editor,author path /docs/ hours 9-17  # a comment
//
// It shares nothing with the Python compiler's parser, so that one is checked too.
import ./policy { Rule, Window }
import ./request { Verdict }

pub table Problem | message: Str {
  lone_cr         | "a line has to end with LF or CR LF, and not CR alone"
  comment_break   | "a comment can't contain a form feed, a vertical tab, U+0085, U+2028 or U+2029"
  bad_verdict     | "a rule has to begin with allow or deny"
  bad_condition   | "expected role, path or hours"
  repeated        | "a rule can have each condition only once"
  missing_value   | "a condition needs a value"
  empty_role      | "expected role names with only commas between them"
  comment_role    | "a role can't begin with #"
  whitespace      | "a role or a path can't contain whitespace, such as a no-break space"
  bad_path        | "a path has to begin with /"
  bad_hours       | "expected hours such as 9-17, from 0 to 23 until a different one from 1 to 24"
}

pub data InvalidLine { line_number: Int, problem: Problem }

// An editor or a terminal may show any of these as a new line.
const line_breaks: List<Text> = ["\u{b}", "\u{c}", "\u{85}", "\u{2028}", "\u{2029}"]

type Condition = role | path | hours

spec fn is_one_word(text: Str) -> Bool {
  every char in text.char_list() { not char.is_space() }
}

spec fn are_roles(names: [Text]) -> Bool {
  names.size > 0 and every name in names {
    name.size > 0 and not name.starts_with("#") and is_one_word(name)
  }
}

spec fn is_well_formed(rule: Rule) -> Bool {
  (if rule.roles is some(names) { are_roles(names) })
    and (if rule.prefix is some(prefix) { prefix.starts_with("/") and is_one_word(prefix) })
}

// A line has a rule unless it's blank or begins with a comment.
spec fn has_rule(line: Str) -> Bool {
  line.words().list().first() is some(word) and not word.starts_with("#")
}

// Unicode requires a new line after each of these, and after LF and CR.
spec fn has_line_break(text: [u8]) -> Bool {
  text.contains("\u{b}")
    or text.contains("\u{c}")
    or text.contains("\u{85}")
    or text.contains("\u{2028}")
    or text.contains("\u{2029}")
}

// An editor could show a new line after a word that begins with #.
spec fn could_hide_rule(line: [u8]) -> Bool {
  any at in 0..line.size {
    line[at] == '#' and (at == 0 or line[at - 1].is_space()) and has_line_break(line[at..])
  }
}

// Words are split only at ASCII spaces. Any other would be an unseen part of a role or a path, and
// the rule would silently miss what it seems to name.
fn has_whitespace(word: Str) -> Bool { word.char_list().any(char => char.is_space()) }

fn parse_roles(value: Str) -> List<Text> {
  claim if succeeds { are_roles(result) }

  roles = value.split(',').map(name => "{name}")
  if roles.any(name => name.is_empty()) { fail Problem.empty_role }
  if roles.any(name => name.starts_with("#")) { fail Problem.comment_role }
  if roles.any(name => has_whitespace(name)) { fail Problem.whitespace }
  roles
}

fn parse_prefix(value: Str) -> Text {
  claim if succeeds { result.starts_with("/") and is_one_word(result) }

  if not value.starts_with("/") { fail Problem.bad_path }
  if has_whitespace(value) { fail Problem.whitespace }
  value
}

fn parse_rule(line_number: Int, first_word: Str, conditions: [Str]) -> Rule {
  claim if succeeds { is_well_formed(result) and result.line_number == line_number }

  verdict = Verdict.from_name(first_word) else fail Problem.bad_verdict
  var rule = Rule { line_number, verdict }, seen = Set<Condition>()
  for pair in conditions.chunks(2) {
    condition = Condition.from_name(pair[0]) else fail Problem.bad_condition
    value = pair.get(1) else fail Problem.missing_value
    if seen.has(condition) { fail Problem.repeated }
    seen.add(condition)

    match condition {
      :role => rule.roles = parse_roles(value)
      :path => rule.prefix = parse_prefix(value)
      :hours => rule.hours = Window.read(value) else fail Problem.bad_hours
    }
  }

  rule
}

// Splits a line before the first word that begins with #.
fn split_off_comment(line: Str) -> (Str, Str) {
  claim has_rule(line) == not result.0.words().list().is_empty()
  claim if could_hide_rule(line) { has_line_break(result.1) }

  for at, byte in line.bytes {
    if byte == '#' and (at == 0 or line[at - 1].is_space()) { return (line[..at], line[at..]) }
  }

  (line, "")
}

pub fn parse(source: Str) -> List<Rule> {
  claim if succeeds {
    every rule in result { is_well_formed(rule) }
  }

  // No rule is left out, made up or moved, since the first one that matches decides.
  claim if succeeds {
    result.map(rule => rule.line_number) == range_list(1, source.lines().size + 1)
      .filter(number => has_rule(source.lines()[number - 1]))
  }

  // Nor is a rule lost behind a line break in a comment.
  claim if succeeds {
    every line in source.lines() { not could_hide_rule(line) }
  }

  var rules = List<Rule>()
  for index, line in source.lines() {
    line_number = index + 1

    // An editor starts a new line at a CR, so a comment could swallow what looks like a rule.
    if line.trim().has('\r') { fail InvalidLine { line_number, problem: :lone_cr } }

    (rule_text, comment) = split_off_comment(line)
    if line_breaks.any(line_break => comment.contains(line_break)) {
      fail InvalidLine { line_number, problem: :comment_break }
    }

    words = rule_text.words().list()
    if words.is_empty() { continue }

    rule = parse_rule(line_number, words[0], words[1..]) catch problem {
      fail InvalidLine { line_number, problem }
    }

    rules.push(rule)
  }

  rules
}
