// Words a run's findings. What matters most comes last, where it stays on the screen.
import json
import system
import ./bytecode { Fault }
import ./coverage { Coverage }
import ./cross_check { Findings, Outcome, Outcomes }
import ./order { size_of }
import ./policy { Decision, Rule }
import ./request { Request, Verdict }
import ./summary { Cause, Entry }

// JSON alone would let through some control characters, and the marks that reorder text.
fn quote(text: Str) -> Text { "{system.unquoted_line(json.quote(text))}" }

fn describe(request: Request) -> Text {
  var fields = List<Text>()
  if request.role is some(role) { fields.push("role={quote(role)}") }
  if request.path is some(path) { fields.push("path={quote(path)}") }
  if request.hour is some(hour) { fields.push("hour={hour}") }
  if fields.is_empty() { "(no fields)" } else { fields.join(" ") }
}

table explain(fault: Fault) -> Str {
  :jumps_outside    => "a jump leaves the program"
  :runs_off_the_end => "it runs off its end"
  :endless          => "it would loop forever"
}

table opposite(verdict: Verdict) -> Verdict {
  :allow => :deny
  :deny  => :allow
}

fn has_verdict(outcome: Outcome) -> Bool { outcome is :agreed | :disagreed }

// A line for each request that crashed or got bad bytecode, with the smallest first.
fn crash_and_bad_bytecode_lines(outcomes: Outcomes) -> Text {
  var text = ""
  undecided = outcomes.filter((_, outcome) => not has_verdict(outcome))
  for entry in undecided.entry_list().sorted_by(entry => size_of(entry.key)) {
    match entry.value {
      :crashed => text.add("crash: {describe(entry.key)}\n")
      :bad_bytecode(fault) => text.add("bad bytecode: {describe(entry.key)}: {explain(fault)}\n")
      :agreed | :disagreed | :unchecked => {}
    }
  }

  text
}

fn reason_for(decision: Decision) -> Text {
  if decision.line_number is some(number) { "line {number}" } else { "no rule matches" }
}

// A line to follow an example, if any of its smaller forms leave it in doubt whether it's minimal.
// For a disagreement, those are the ones that got no verdict, and otherwise those that went
// unchecked.
fn doubt_notice(example: Request, outcomes: Outcomes) -> Text {
  is_disagreement = outcomes.get(example) is some(:disagreed)
  smaller = example.smaller_forms().map(part => outcomes.get(part) else panic("each was tried"))
  doubts = smaller.count(outcome => {
    if is_disagreement { not has_verdict(outcome) } else { outcome is :unchecked }
  })

  if doubts == 0 { return "" }
  if is_disagreement {
    "  no smaller form of it disagrees, but {doubts} of {smaller.size} got no verdict\n"
  } else {
    "  {doubts} of {smaller.size} smaller forms went unchecked\n"
  }
}

fn disagreement(rules: [Rule], smallest: Request, outcomes: Outcomes) -> Text {
  decision = policy.decide(rules, smallest)
  var text = "smallest disagreement: {describe(smallest)}\n"
  text.add("  the rules say {decision.verdict} ({reason_for(decision)}), ")
  text.add("but the bytecode says {opposite(decision.verdict)}\n")
  text + doubt_notice(smallest, outcomes)
}

fn heading(cause: Cause) -> Text {
  match cause {
    :disagreed(decision) => match decision.verdict {
      :deny => "wrongly allowed ({reason_for(decision)})"
      :allow => "wrongly denied ({reason_for(decision)})"
    }
    :crashed(_) => "crashed"
    :bad_bytecode(fault, _) => "bad bytecode ({explain(fault)})"
  }
}

fn entry_text(entry: Entry, outcomes: Outcomes) -> Text {
  title = "{heading(entry.cause)}: {entry.count.with_noun("request", "requests")}\n"
  example = entry.example else return title + "  each shrinks to a disagreement in another entry\n"
  "{title}  smallest: {describe(example)}\n{doubt_notice(example, outcomes)}"
}

fn totals(outcomes: Outcomes) -> Text {
  claim result.ends_with("bytecode\n") or result.ends_with("rebuilt\n")

  var counts: List<Text> = [
    "{outcomes.count((_, outcome) => outcome is :agreed).with_commas()} agreed",
    "{outcomes.count((_, outcome) => outcome is :disagreed).with_commas()} disagreed",
    "{outcomes.count((_, outcome) => outcome is :crashed).with_commas()} crashed",
    "{outcomes.count((_, outcome) => outcome is :bad_bytecode(_)).with_commas()} got bad bytecode",
  ]

  unchecked = outcomes.count((_, outcome) => outcome is :unchecked)
  if unchecked > 0 {
    counts.push("{unchecked.with_commas()} unchecked because the compiler couldn't be rebuilt")
  }

  "{outcomes.size.with_noun("request", "requests")}: {counts.join(", ")}\n"
}

// The last number has no commas, so that it can be pasted.
fn sample_notice(coverage: Coverage) -> Text {
  all = coverage.combinations.text()
  "this was a sample of {coverage.generated.with_commas()} out of {all.with_commas()} "
    + "combinations; --requests {all} tries them all\n"
}

// What follows a report's findings. The line about chosen hours goes before the totals, and the one
// about a sample after them.
fn ending(outcomes: Outcomes, coverage: Coverage) -> Text {
  claim result.starts_with("limited to hours ") == (coverage.hours is not none)
  claim if coverage.hours is some(hours) { result.starts_with("limited to hours {hours}\n") }
  claim result.ends_with(" tries them all\n") == coverage.is_sample()

  var lines = ""
  if coverage.hours is some(hours) { lines.add("limited to hours {hours}\n") }
  lines.add(totals(outcomes))
  if coverage.is_sample() { lines.add(sample_notice(coverage)) }
  lines
}

pub fn plain_text(rules: [Rule], findings: Findings, coverage: Coverage) -> Text {
  claim result.ends_with(" tries them all\n") == coverage.is_sample()
  claim result.ends_with(ending(findings.outcomes, coverage))

  var body = crash_and_bad_bytecode_lines(findings.outcomes)
  if findings.smallest is some(smallest) {
    body.add(disagreement(rules, smallest, findings.outcomes))
  }

  body + ending(findings.outcomes, coverage)
}

pub fn summary_text(rules: [Rule], outcomes: Outcomes, coverage: Coverage) -> Text {
  proved require cross_check.is_shrunk(rules, outcomes)
  claim result.ends_with(" tries them all\n") == coverage.is_sample()
  claim result.ends_with(ending(outcomes, coverage))

  body = summary.entries(rules, outcomes).map(entry => entry_text(entry, outcomes)).join("")
  body + ending(outcomes, coverage)
}
