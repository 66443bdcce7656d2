// A slow, plain summary, written from README.md and NOTES.md, and a small policy to try it on.
import ./cross_check { Outcome, Outcomes }
import ./policy { Decision, Rule }
import ./request { Request, Verdict }
import ./summary { Cause, Entry }

pub const small_policy =
  "allow role a hours 1-2\ndeny path /q\nallow path /p hours 0-2\ndeny role b"

pub fn shrinks_to(whole: Request, part: Request) -> Bool {
  part != whole
    and [none, whole.role].has(part.role)
    and [none, whole.path].has(part.path)
    and (part.hour else -1) <= (whole.hour else -1)
}

// Numbers to compare from left to right. Only texts of the same length get as far as their bytes.
pub fn digits_of(request: Request) -> List<Int> {
  present = [request.role is not none, request.path is not none, request.hour is not none]
  var digits: List<Int> = [present.count(has => has), request.hour else 0]
  for field in [request.path, request.role] { digits.push(field?.size else 0) }
  for field in [request.path, request.role] {
    digits.push(if field is none { 0 } else { 1 })
    if field is some(text) { digits.append(text.bytes.map(byte => Int(byte))) }
  }

  digits
}

pub fn requests_with(outcomes: Outcomes, outcome: Outcome) -> List<Request> {
  outcomes.keys().filter(request => outcomes.get(request) == outcome).sorted_by(r => digits_of(r))
}

pub fn minimal_among(requests: [Request]) -> List<Request> {
  requests.filter(whole => not requests.any(part => shrinks_to(whole, part)))
}

fn disagreement_entries(rules: [Rule], outcomes: Outcomes) -> List<Entry> {
  var decisions = List<Decision>(), entries = List<Entry>()
  for verdict in [Verdict.deny, :allow] {
    for rule in rules {
      if rule.verdict == verdict {
        decisions.push(Decision { verdict, line_number: rule.line_number })
      }
    }

    if verdict == :deny { decisions.push(Decision { verdict, line_number: none }) }
  }

  disagreeing = requests_with(outcomes, :disagreed)
  for decision in decisions {
    own = disagreeing.filter(request => policy.decide(rules, request) == decision)
    example = minimal_among(disagreeing).first_where(request => own.has(request))
    if own.size > 0 {
      entries.push(Entry { cause: :disagreed(decision), count: own.size, example })
    }
  }

  entries
}

fn count_under(example: Request, alike: [Request]) -> Int {
  examples = minimal_among(alike)
  alike.count(whole => {
    examples.first_where(part => part == whole or shrinks_to(whole, part)) == example
  })
}

pub fn model_entries(rules: [Rule], outcomes: Outcomes) -> List<Entry> {
  var crashes = List<Entry>(), bad_bytecode = List<Entry>()
  for example in outcomes.keys().sorted_by(request => digits_of(request)) {
    outcome = outcomes.get(example) else panic("it's a key")
    alike = requests_with(outcomes, outcome)
    if not minimal_among(alike).has(example) { continue }
    count = count_under(example, alike)
    if outcome is :crashed {
      crashes.push(Entry { cause: :crashed(example), count, example })
    }

    if outcome is :bad_bytecode(fault) {
      bad_bytecode.push(Entry { cause: :bad_bytecode(fault, example), count, example })
    }
  }

  disagreement_entries(rules, outcomes) + crashes + bad_bytecode
}
