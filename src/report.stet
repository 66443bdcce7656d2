// Words a run's findings. What matters most comes last, where it stays on the screen.
import json
import system
import ./bytecode { Fault }
import ./cross_check { Findings, Outcome, Outcomes, size_of }
import ./generator { Coverage }
import ./policy { Rule }
import ./request { Request, Verdict }

// JSON alone would let through some control characters, and the marks that reorder text.
fn quote(text: Str) -> Text { "{system.unquoted_line(json.quote(text))}" }

fn describe(request: Request) -> Text {
  var fields = List<Text>()
  if request.role is some(role) { fields.push("role={quote(role)}") }
  if request.path is some(path) { fields.push("path={quote(path)}") }
  if request.hour is some(hour) { fields.push("hour={hour}") }
  if fields.is_empty() { "(no fields)" } else { fields.join(" ") }
}

table explain(fault: Fault) -> Str {
  :jumps_outside    => "a jump leaves the program"
  :runs_off_the_end => "it runs off its end"
  :endless          => "it would loop forever"
}

table opposite(verdict: Verdict) -> Verdict {
  :allow => :deny
  :deny  => :allow
}

fn has_verdict(outcome: Outcome) -> Bool { outcome is :agreed | :disagreed }

// A line for each request that crashed or got bad bytecode, with the smallest first.
fn failures(outcomes: Outcomes) -> Text {
  var text = ""
  for entry in outcomes.entry_list().sorted_by(entry => size_of(entry.key)) {
    match entry.value {
      :crashed => text.add("crash: {describe(entry.key)}\n")
      :bad_bytecode(fault) => text.add("bad bytecode: {describe(entry.key)}: {explain(fault)}\n")
      :agreed | :disagreed | :unchecked => {}
    }
  }

  text
}

fn disagreement(rules: [Rule], smallest: Request, outcomes: Outcomes) -> Text {
  decision = policy.decide(rules, smallest)
  reason = if decision.line_number is some(number) { "line {number}" } else { "no rule matches" }
  var text = "smallest disagreement: {describe(smallest)}\n"
  text.add("  the rules say {decision.verdict} ({reason}), ")
  text.add("but the bytecode says {opposite(decision.verdict)}\n")

  reductions = smallest.reductions()
  undecided = reductions.count(part => {
    not has_verdict(outcomes.get(part) else panic("every reduction was tried"))
  })

  if undecided > 0 {
    text.add(
      "  no smaller form of it disagrees, but {undecided} of {reductions.size} got no verdict\n"
    )
  }

  text
}

fn totals(outcomes: Outcomes) -> Text {
  claim result.ends_with("bytecode\n") or result.ends_with("rebuilt\n")

  var counts: List<Text> = [
    "{outcomes.count((_, outcome) => outcome is :agreed).with_commas()} agreed",
    "{outcomes.count((_, outcome) => outcome is :disagreed).with_commas()} disagreed",
    "{outcomes.count((_, outcome) => outcome is :crashed).with_commas()} crashed",
    "{outcomes.count((_, outcome) => outcome is :bad_bytecode(_)).with_commas()} got bad bytecode",
  ]

  unchecked = outcomes.count((_, outcome) => outcome is :unchecked)
  if unchecked > 0 {
    counts.push("{unchecked.with_commas()} unchecked because the compiler couldn't be rebuilt")
  }

  "{outcomes.size.with_noun("request", "requests")}: {counts.join(", ")}\n"
}

// The last number has no commas, so that it can be pasted.
fn sample_notice(coverage: Coverage) -> Text {
  all = coverage.combinations.text()
  "this was a sample of {coverage.generated.with_commas()} out of {all.with_commas()} "
    + "combinations; --requests {all} tries them all\n"
}

pub fn text(rules: [Rule], findings: Findings, coverage: Coverage) -> Text {
  claim result.ends_with(" tries them all\n") == coverage.is_sample()

  var report = failures(findings.outcomes)
  if findings.smallest is some(smallest) {
    report.add(disagreement(rules, smallest, findings.outcomes))
  }

  report.add(totals(findings.outcomes))
  if coverage.is_sample() { report.add(sample_notice(coverage)) }
  report
}
