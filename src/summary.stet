// Sorts the requests that failed into a summary's entries.
import ./bytecode { Fault }
import ./cross_check { Outcomes, is_minimal, order_of }
import ./policy { Decision, Rule }
import ./request { Request }

// What an entry's requests have in common: the rules' decision, or the example that they reduce to.
pub type Cause = disagreed(Decision) | crashed(Request) | bad_bytecode(Fault, Request)

// There's no example if each of the requests reduces to a disagreement in another entry.
pub data Entry { cause: Cause, count: Int, example: Request? }

// The smallest of the request and those of its reductions that have the same outcome.
fn smallest_alike(outcomes: Outcomes, request: Request) -> Request {
  outcome = outcomes.get(request)
  alike = request.reductions().filter(part => outcomes.get(part) == outcome)
  alike.min_by(part => order_of(part)) else request
}

// It's none if the request didn't fail.
fn cause_of(rules: [Rule], outcomes: Outcomes, request: Request) -> Cause? {
  match try outcomes.get(request) {
    :agreed | :unchecked => none
    :disagreed => :disagreed(policy.decide(rules, request))
    :crashed => :crashed(smallest_alike(outcomes, request))
    :bad_bytecode(fault) => :bad_bytecode(fault, smallest_alike(outcomes, request))
  }
}

fn example_among(outcomes: Outcomes, requests: [Request]) -> Request? {
  requests
    .sorted_by(request => order_of(request))
    .first_where(request => is_minimal(outcomes, request))
}

type Section = wrongly_allowed | no_rule_matches | wrongly_denied | crashes | bad_bytecode

// Entries go by their sections, and then by their lines or their examples.
fn Cause.place(self) -> (Section, Int, Request) {
  match self {
    :disagreed(decision) => match (decision.verdict, decision.line_number) {
      (:deny, some(line)) => (:wrongly_allowed, line, Request {})
      (:allow, some(line)) => (:wrongly_denied, line, Request {})
      (_, none) => (:no_rule_matches, 0, Request {})
    }
    :crashed(example) => (:crashes, 0, example)
    :bad_bytecode(_, example) => (:bad_bytecode, 0, example)
  }
}

// The entries, in the order that they're printed.
pub fn entries(rules: [Rule], outcomes: Outcomes) -> List<Entry> {
  var found = List<Entry>()
  for key, requests in outcomes.keys().group_by(request => cause_of(rules, outcomes, request)) {
    cause = key else continue
    found.push(Entry { cause, count: requests.size, example: example_among(outcomes, requests) })
  }

  found.sorted_by(entry => {
    (section, line, example) = entry.cause.place()
    (Int(section), line, order_of(example))
  })
}
