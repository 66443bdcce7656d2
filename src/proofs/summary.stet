// Why a summary's entries count each request once.
part of summary

spec fn members(rules: [Rule], outcomes: Outcomes, key: Cause?) -> [Request] {
  outcomes.keys().filter(request => cause_of(rules, outcomes, request) == key)
}

spec fn weight(outcomes: Outcomes, request: Request, kind: Outcome) -> Int {
  Int(outcomes.get(request) == kind)
}

proof fn weights_add_up(outcomes: Outcomes, kind: Outcome) {
  claim outcomes.keys().sum(request => weight(outcomes, request, kind))
    == outcomes.count((_, outcome) => outcome == kind)
}

proof fn group_has_one_kind(rules: [Rule], outcomes: Outcomes, key: Cause?) {
  claim every kind: Outcome {
    if kind is :disagreed | :crashed | :bad_bytecode(_) {
      members(rules, outcomes, key).sum(request => weight(outcomes, request, kind))
        == if key is some(cause) and cause.outcome() == kind {
          members(rules, outcomes, key).size
        } else {
          0
        }
    }
  }
}

proof fn group_makes_its_entry(
  rules: [Rule],
  outcomes: Outcomes,
  cause: Cause,
  requests: [Request],
) {
  require identical(requests, members(rules, outcomes, cause)), requests.size > 0
  claim is_right(rules, outcomes, entry_for(outcomes, cause, requests))

  prove every request: Request {
    requests.has(request) == (cause_of(rules, outcomes, request) == cause)
  }

  if cause is :crashed(example) | :bad_bytecode(_, example) {
    prove cause_of(rules, outcomes, example) == cause
    prove every request in requests {
      request == example or has_alike_smaller_form(outcomes, request)
    }
  }
}

proof fn examples_are_shrunk(rules: [Rule], outcomes: Outcomes, found: [Entry]) {
  require cross_check.is_shrunk(rules, outcomes),
    every entry in found { is_right(rules, outcomes, entry) }
  claim every entry in found {
    if entry.example is some(example) { cross_check.has_every_smaller_form(outcomes, example) }
  }
}
