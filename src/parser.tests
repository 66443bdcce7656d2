import ./drawn_policies { DrawnRule, DrawnRules, rules_of, source_of }

test "rules read back as they were written" (written: DrawnRules) {
  rules = rules_of(written)
  expect parse(source_of(rules)) == rules
}

test "comments, blank lines, tabs, CR LF and a byte order mark are passed over" {
  source = "\u{feff}# staff\r\n\r\nallow\thours 22-06  path /a#b role x,y #late\r\n  deny"
  expect parse(source) == [
    Rule {
      line_number: 3,
      verdict: :allow,
      roles: ["x", "y"],
      prefix: "/a#b",
      hours: Window { start: 22, end: 6 },
    },
    Rule { line_number: 4, verdict: :deny },
  ]
}

fn problem_with(line: Str) -> Problem? {
  _ = parse(line) catch e { return e.problem }
  none
}

test problem_with {
  "permit role a"       => :bad_verdict
  "allow user a"        => :bad_condition
  "allow role a, b"     => :empty_role
  "allow role a b"      => :bad_condition
  "allow role a role b" => :repeated
  "allow role"          => :missing_value
  "allow role #a"       => :missing_value
  "allow role a,#b"     => :comment_role
  "allow role a,b#"     => none
  "allow role a,,b"     => :empty_role
  "allow path #/a"      => :missing_value
  "allow path docs"     => :bad_path
  "allow hours 0-24"    => none
}

test "hours that are out of range or unclear are refused" {
  hours =
    each("9", "9-", "-9", "9-9", "24-3", "22-0", "9-25", "+9-17", "1-2-3", "1-99999999999999999999")
  expect problem_with("allow hours {hours}") == :bad_hours
}

test "whitespace that doesn't split words is refused in a role or a path" {
  space = each("\u{b}", "\u{85}", "\u{a0}", "\u{2028}", "\u{3000}")
  expect problem_with("deny role a,b{space}") == :whitespace
  expect problem_with("deny path /a{space}b") == :whitespace
}

test "a comment can have any whitespace but a line break" {
  space = each("\t", "\u{a0}", "\u{3000}")
  expect problem_with("deny path /a #{space}b") is none
}

test "a line break is refused anywhere in a comment" {
  line_break = each("\u{b}", "\u{c}", "\u{85}", "\u{2028}", "\u{2029}")
  start = each("#", "\u{feff}#", " # a ", "deny path /a#b\t#é # c", "deny\u{c}#")
  end = each("", "b", " deny", "\r\n")
  expect problem_with("{start}{line_break}{end}") == :comment_break
}

test "outside a comment, a form feed is a space and doesn't start a line" {
  expect parse("\u{c}# a\ndeny path /a#b\u{c}role c\u{c}# d")
    == [Rule { line_number: 2, verdict: :deny, roles: ["c"], prefix: "/a#b" }]
}

test "a zero-width character stays in a role or a path" {
  expect parse("deny role a\u{200b} path /\u{200d}b")
    == [Rule { line_number: 1, verdict: :deny, roles: ["a\u{200b}"], prefix: "/\u{200d}b" }]
}

test "a mistake is reported with its line" {
  expect parse("allow\n\nalow") fails InvalidLine { line_number: 3, problem: :bad_verdict }
}

// Every character after which Unicode requires a new line is here.
table LineEnd         | text: Str {
  lf                  | "\n"
  cr_lf               | "\r\n"
  cr_cr_lf            | "\r\r\n"
  cr                  | "\r"
  vertical_tab        | "\u{b}"
  form_feed           | "\u{c}"
  next_line           | "\u{85}"
  line_separator      | "\u{2028}"
  paragraph_separator | "\u{2029}"
}

data Line { rule: DrawnRule?, has_comment: Bool, end: LineEnd }
type Lines = List<Line> where it.size <= 6

test "however its lines end, a policy gives all the rules that an editor shows, or is refused" (
  lines: Lines,
) {
  var source = ""
  for line in lines {
    if line.rule is some(rule) { source.add(source_of(rules_of([rule])).trim()) }
    if line.has_comment { source.add(" # a comment") }
    source.add(line.end.text)
  }

  rules = parse(source) catch _ {
    expect lines.any(line => line.end is not :lf | :cr_lf | :cr_cr_lf)
    return
  }

  expect source_of(rules) == source_of(rules_of(lines.filter_map(line => line.rule)))
}
