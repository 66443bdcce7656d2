// Why trying more requests never undoes the shrinking that's been done.
part of cross_check

spec fn are_examples(rules: [Rule], outcomes: Outcomes, examples: Examples) -> Bool {
  every decision, example in examples { is_example_for(rules, outcomes, decision, example) }
}

proof fn examples_stay(rules: [Rule], earlier: Outcomes, later: Outcomes, examples: Examples) {
  require keeps_outcomes(earlier, later), are_examples(rules, earlier, examples)
  claim are_examples(rules, later, examples)
}

proof fn stays_settled(rules: [Rule], earlier: Outcomes, later: Outcomes) {
  require keeps_outcomes(earlier, later)
  claim every request: Request {
    if earlier.has(request) and is_settled(rules, earlier, request) {
      is_settled(rules, later, request)
    }
  }
}

proof fn settled_unless_it_could_be_example(
  rules: [Rule],
  request: Request,
  examples: Examples,
  outcomes: Outcomes,
) {
  require disagrees(outcomes, request), are_examples(rules, outcomes, examples)
  claim could_be_example(rules, request, examples, outcomes) or is_settled(rules, outcomes, request)
}
