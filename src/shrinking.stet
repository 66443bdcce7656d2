// Tries the further requests that a summary needs, to know that its examples are minimal.
part of cross_check

// A disagreement with this decision, whose smaller forms were all tried and didn't disagree.
pub spec fn is_example_for(
  rules: [Rule],
  outcomes: Outcomes,
  decision: Decision,
  example: Request,
) -> Bool {
  outcomes.get(example) == :disagreed
    and policy.decide(rules, example) == decision
    and has_every_smaller_form(outcomes, example)
    and not has_alike_smaller_form(outcomes, example)
}

// Either it's known whether the request is minimal, or its line has a smaller example.
pub spec fn is_settled(rules: [Rule], outcomes: Outcomes, request: Request) -> Bool {
  opaque
  has_alike_smaller_form(outcomes, request)
    or has_every_smaller_form(outcomes, request)
    or (outcomes.get(request) == :disagreed and any example: Request {
      is_example_for(rules, outcomes, policy.decide(rules, request), example)
        and comes_before(example, request)
    })
}

pub spec fn is_shrunk(rules: [Rule], outcomes: Outcomes) -> Bool {
  every request: Request {
    if has_failed(outcomes, request) { is_settled(rules, outcomes, request) }
  }
}

// Every earlier outcome is kept, and each new one took one call, and comes from its answer.
spec fn adds_answers(rules: [Rule], earlier: Outcomes, outcomes: Outcomes) -> Bool {
  keeps_outcomes(earlier, outcomes)
    and answer_to.calls.size == outcomes.size - earlier.size
    and every request, outcome in outcomes {
      earlier.has(request) or any answer_to(asked, _) returned answer {
        asked == request and outcome == judge(rules, request, answer)
      }
    }
}

spec fn keeps_outcomes(earlier: Outcomes, outcomes: Outcomes) -> Bool {
  every request, outcome in earlier { outcomes.get(request) == outcome }
}

// Tries these smaller forms of the request, smallest first, until one has its outcome. It returns
// that one, or else the request.
fn try_until_alike(
  rules: [Rule],
  request: Request,
  smaller_forms: [Request],
  edit outcomes: Outcomes,
  compile: fn(Request) -> Answer,
) -> Request {
  proved require outcomes.has(request)
  proved require every part in smaller_forms { is_smaller_form(part, request) }
  claim adds_answers(rules, old outcomes, outcomes)
  claim result == request or is_smaller_form(result, request)
  claim outcomes.get(result) == outcomes.get(request)

  // It stops at the first smaller form that has the request's outcome.
  claim every part in smaller_forms {
    if comes_before(part, result) {
      outcomes.has(part) and outcomes.get(part) != outcomes.get(request)
    }
  }

  claim every part, _ in outcomes {
    (old outcomes).has(part)
      or part == result
      or (smaller_forms.has(part) and comes_before(part, result))
  }

  ascending = sorted_by_size_and_text(smaller_forms)
  for at, part in ascending {
    invariant adds_answers(rules, old outcomes, outcomes)
    invariant every i in 0..at {
      outcomes.has(ascending[i]) and outcomes.get(ascending[i]) != outcomes.get(request)
    }

    invariant every other, _ in outcomes {
      (old outcomes).has(other) or any i in 0..at { ascending[i] == other }
    }

    try_each(rules, [part], edit outcomes, compile)
    if outcomes.get(part) == outcomes.get(request) { return part }
  }

  request
}

// For each of the rules' decisions, the smallest disagreement that's known to be minimal.
type Examples = Map<Decision, Request>

fn could_be_example(
  rules: [Rule],
  request: Request,
  examples: Examples,
  outcomes: Outcomes,
) -> Bool {
  if examples.get(policy.decide(rules, request)) is some(example) {
    if size_and_text_of(example) <= size_and_text_of(request) { return false }
  }

  is_minimal(outcomes, request)
}

data Shape { has_role: Bool, has_path: Bool, hour: Hour? }

fn shape_of(request: Request) -> Shape {
  Shape {
    has_role: request.role is not none,
    has_path: request.path is not none,
    hour: request.hour,
  }
}

// Returns the smallest form that has the request's outcome, or else the request. Since the
// smallest go first, whatever this finds, of any kind, has had its own smaller forms tried, and
// shrinking a crash costs at most one more crash.
fn find_minimal_form(
  rules: [Rule],
  request: Request,
  edit outcomes: Outcomes,
  compile: fn(Request) -> Answer,
) -> Request {
  proved require outcomes.has(request)
  claim adds_answers(rules, old outcomes, outcomes)
  claim result == request or is_smaller_form(result, request)
  claim outcomes.get(result) == outcomes.get(request)
  claim has_every_smaller_form(outcomes, result) and not has_alike_smaller_form(outcomes, result)
  claim is_settled(rules, outcomes, request)
  claim every part, _ in outcomes {
    (old outcomes).has(part) or is_settled(rules, outcomes, part)
  }

  minimal = try_until_alike(rules, request, request.smaller_forms(), edit outcomes, compile)
  prove every part, _ in outcomes {
    (old outcomes).has(part) or has_every_smaller_form(outcomes, part)
  }

  minimal
}

// Tries just enough to learn whether this disagreement, or one that it shrinks to, is the best
// example so far for a line.
fn settle_disagreement(
  rules: [Rule],
  request: Request,
  edit examples: Examples,
  edit shapes: Set<Shape>,
  edit outcomes: Outcomes,
  compile: fn(Request) -> Answer,
) {
  proved require disagrees(outcomes, request), are_examples(rules, outcomes, examples)
  claim adds_answers(rules, old outcomes, outcomes)
  claim are_examples(rules, outcomes, examples)
  claim is_settled(rules, outcomes, request)
  claim every part: Request {
    if disagrees(outcomes, part) {
      (old outcomes).has(part) or is_settled(rules, outcomes, part)
    }
  }

  if not could_be_example(rules, request, examples, outcomes) { return }

  // If a line has no example, each of its thousands of requests has to be shrunk. They tend to
  // shrink alike, so trying the shapes that earlier ones ended in saves dozens of tries for each.
  guesses = request.smaller_forms().filter(part => shapes.has(shape_of(part)))
  start = try_until_alike(rules, request, guesses, edit outcomes, compile)
  prove every part: Request {
    if disagrees(outcomes, part) { (old outcomes).has(part) or part == start }
  }

  proof settled_unless_it_could_be_example(rules, start, examples, outcomes)
  if not could_be_example(rules, start, examples, outcomes) { return }

  spec guessed = outcomes
  minimal = find_minimal_form(rules, start, edit outcomes, compile)
  proof examples_stay(rules, guessed, outcomes, examples)
  shapes.add(shape_of(minimal))
  if could_be_example(rules, minimal, examples, outcomes) {
    examples[policy.decide(rules, minimal)] = minimal
  }
}

// Finds a minimal example for each line that decides a disagreement, if it has one.
fn find_example_for_each_line(
  rules: [Rule],
  edit outcomes: Outcomes,
  compile: fn(Request) -> Answer,
) {
  claim adds_answers(rules, old outcomes, outcomes)
  claim every request: Request {
    if disagrees(outcomes, request) { is_settled(rules, outcomes, request) }
  }

  var examples = Examples(), shapes = Set<Shape>()
  ascending =
    sorted_by_size_and_text(outcomes.keys().filter(request => disagrees(outcomes, request)))
  for at, request in ascending {
    invariant adds_answers(rules, old outcomes, outcomes)

    // An example stays minimal whatever is tried later, since its smaller forms all have outcomes.
    invariant are_examples(rules, outcomes, examples)
    invariant every other: Request {
      if disagrees(outcomes, other) {
        is_settled(rules, outcomes, other) or any i in at..ascending.size { ascending[i] == other }
      }
    }

    spec earlier = outcomes
    settle_disagreement(rules, request, edit examples, edit shapes, edit outcomes, compile)
    proof stays_settled(rules, earlier, outcomes)
  }
}

// Shrinks each crash and each request with bad bytecode, unless it shrinks to another like it.
fn settle_crashes_and_bad_bytecode(
  rules: [Rule],
  edit outcomes: Outcomes,
  compile: fn(Request) -> Answer,
) {
  proved require every request: Request {
    if disagrees(outcomes, request) { is_settled(rules, outcomes, request) }
  }

  claim adds_answers(rules, old outcomes, outcomes)
  claim is_shrunk(rules, outcomes)

  ascending = sorted_by_size_and_text(
    outcomes.keys().filter(request => outcomes.get(request) is some(:crashed | :bad_bytecode(_)))
  )
  for at, request in ascending {
    invariant adds_answers(rules, old outcomes, outcomes)
    invariant every other: Request {
      if has_failed(outcomes, other) {
        is_settled(rules, outcomes, other) or any i in at..ascending.size { ascending[i] == other }
      }
    }

    spec earlier = outcomes
    if is_minimal(outcomes, request) {
      _ = find_minimal_form(rules, request, edit outcomes, compile)
    }

    prove is_settled(rules, outcomes, request)
    proof stays_settled(rules, earlier, outcomes)
  }
}

// Adds the outcomes that a summary needs, to know that its examples are minimal.
pub fn shrink_for_summary(
  rules: [Rule],
  take found: Outcomes,
  compile: fn(Request) -> Answer,
) -> Outcomes {
  claim adds_answers(rules, old found, result)
  claim is_shrunk(rules, result)

  var outcomes = found

  // Disagreements go first, since shrinking a crash is likelier to lose the compiler.
  find_example_for_each_line(rules, edit outcomes, compile)
  settle_crashes_and_bad_bytecode(rules, edit outcomes, compile)
  outcomes
}
