// Small policies for generated tests to draw. They have few values, so their rules often overlap.
import ./policy { Rule, Window }
import ./request { Hour, Request, Verdict }

pub table Role | text: Text {
  admin        | "admin"
  editor       | "editor"
  accented     | "rédacteur"
}

pub table Prefix | text: Text {
  root           | "/"
  docs           | "/docs/"
  drafts         | "/docs/drafts"
  accented       | "/café#1"
}

pub type Roles = List<Role> where 1 <= it.size <= 3
pub data DrawnRule { verdict: Verdict, roles: Roles?, prefix: Prefix?, hours: Window? }
pub type DrawnRules = List<DrawnRule> where it.size <= 6

pub fn rules_of(written: [DrawnRule]) -> List<Rule> {
  var rules = List<Rule>()
  for index, drawn in written {
    rules.push(Rule {
      line_number: index + 1,
      verdict: drawn.verdict,
      roles: drawn.roles.map(roles => roles.map(role => role.text)),
      prefix: drawn.prefix.map(prefix => prefix.text),
      hours: drawn.hours,
    })
  }

  rules
}

pub fn source_of(rules: [Rule]) -> Text {
  var source = ""
  for rule in rules {
    source.add(rule.verdict.name)
    if rule.roles is some(roles) { source.add(" role {roles.join(",")}") }
    if rule.prefix is some(prefix) { source.add(" path {prefix}") }
    if rule.hours is some(window) { source.add(" hours {window.start}-{window.end}") }
    source.add("\n")
  }

  source
}
