// Compares the bytecode's verdicts with the rules', and finds the smallest request where they
// differ.
part proofs/cross_check

import ./bytecode { Fault }
import ./compiler { Answer }
import ./policy { Decision, Rule }
import ./request { Hour, Request, comes_before, is_reduction, is_smaller }

pub type Outcome = agreed | disagreed | crashed | bad_bytecode(Fault) | unchecked

// Each request that was tried has one outcome.
pub type Outcomes = Map<Request, Outcome>

pub data Findings { outcomes: Outcomes, smallest: Request? }

fn judge(rules: [Rule], request: Request, answer: Answer) -> Outcome {
  claim (result is :crashed) == (answer is :crashed)
  claim (result is :unchecked) == (answer is :not_asked)
  claim (result is :agreed | :disagreed)
    == (answer is :code(code) and bytecode.run(code, request) is :verdict(_))
  claim if answer is :code(code) and bytecode.run(code, request) is :verdict(verdict) {
    (result is :agreed) == (verdict == policy.decide(rules, request).verdict)
  }

  match answer {
    :crashed => :crashed
    :not_asked => :unchecked
    :refused => :bad_bytecode(:jumps_outside)
    :code(code) => match bytecode.run(code, request) {
      :fault(fault) => :bad_bytecode(fault)
      :verdict(verdict) => if verdict == policy.decide(rules, request).verdict {
        :agreed
      } else {
        :disagreed
      }
    }
  }
}

// The order in which requests count as smaller. Shorter text breaks a tie.
pub fn size_of(request: Request) -> (Int, Int, Int) {
  (request.rank(), request.path?.size else 0, request.role?.size else 0)
}

// The report's list of crashes is sorted by `size_of` too.
pub proof fn size_of_puts_the_smaller_first(a: Request, b: Request) {
  claim (size_of(a) < size_of(b)) == is_smaller(a, b)
}

// A summary's order. It breaks the ties of `size_of` by the path and then the role, with an absent
// field first.
pub fn order_of(request: Request) -> ((Int, Int, Int), (Bool, Text), (Bool, Text)) {
  (size_of(request), absent_first(request.path), absent_first(request.role))
}

fn absent_first(field: Text?) -> (Bool, Text) { (field is not none, field else "") }

pub proof fn order_of_is_the_summarys_order(a: Request, b: Request) {
  claim (order_of(a) < order_of(b)) == comes_before(a, b)
  claim (order_of(a) == order_of(b)) == (a == b)
  claim if is_reduction(a, b) { order_of(a) < order_of(b) }
}

pub fn smallest_first(requests: [Request]) -> List<Request> {
  claim every request: Request { result.has(request) == requests.has(request) }
  claim every at, request in result {
    every earlier in 0..at { not comes_before(request, result[earlier]) }
  }

  requests.sorted_by(request => order_of(request))
}

pub spec fn has_failed(outcomes: Outcomes, request: Request) -> Bool {
  outcomes.get(request) is some(:disagreed | :crashed | :bad_bytecode(_))
}

pub spec fn has_alike_reduction(outcomes: Outcomes, request: Request) -> Bool {
  any part: Request {
    is_reduction(part, request) and outcomes.get(part) == outcomes.get(request)
  }
}

pub spec fn has_every_reduction(outcomes: Outcomes, request: Request) -> Bool {
  every part: Request {
    if is_reduction(part, request) { outcomes.has(part) }
  }
}

// Says whether no reduction of the request is known to have the same outcome.
pub fn is_minimal(outcomes: Outcomes, request: Request) -> Bool {
  claim result == not has_alike_reduction(outcomes, request)

  outcome = outcomes.get(request)
  not request.reductions().any(part => outcomes.get(part) == outcome)
}

fn disagrees(outcomes: Outcomes, request: Request) -> Bool {
  outcomes.get(request) is some(:disagreed)
}

fn smallest_disagreement(outcomes: Outcomes, among: [Request]) -> Request? {
  claim (result is none) == every request in among { not disagrees(outcomes, request) }
  claim if result is some(smallest) {
    among.has(smallest) and disagrees(outcomes, smallest) and every request in among {
      if disagrees(outcomes, request) { not is_smaller(request, smallest) }
    }
  }

  among.filter(request => disagrees(outcomes, request)).min_by(request => size_of(request))
}

// A claim can't name the calls of a parameter, so they go through this.
fn answer_to(request: Request, compile: fn(Request) -> Answer) -> Answer { compile(request) }

// A request is never asked twice, so a compiler that changes its mind can't undo a finding.
fn try_each(
  rules: [Rule],
  requests: [Request],
  edit outcomes: Outcomes,
  compile: fn(Request) -> Answer,
) {
  claim every request: Request {
    outcomes.has(request) == ((old outcomes).has(request) or requests.has(request))
  }

  claim every request, outcome in old outcomes { outcomes.get(request) == outcome }
  claim every request, outcome in outcomes {
    (old outcomes).has(request) or any answer_to(asked, _) returned answer {
      asked == request and outcome == judge(rules, request, answer)
    }
  }

  claim answer_to.calls.size == outcomes.size - (old outcomes).size

  for request in requests {
    if not outcomes.has(request) {
      outcomes[request] = judge(rules, request, answer_to(request, compile))
    }
  }
}

pub fn run(rules: [Rule], requests: [Request], compile: fn(Request) -> Answer) -> Findings {
  claim every request in requests { result.outcomes.has(request) }

  // Each outcome comes from what the compiler answered for that same request.
  claim every request, outcome in result.outcomes {
    any answer_to(asked, _) returned answer {
      asked == request and outcome == judge(rules, request, answer)
    }
  }

  // A disagreement is reported if, and only if, one was met.
  claim (result.smallest is none) == every _, outcome in result.outcomes { outcome != :disagreed }
  claim if result.smallest is some(smallest) { result.outcomes.get(smallest) == :disagreed }

  // It's minimal: each of its reductions was tried, and none of them disagreed.
  claim if result.smallest is some(smallest) {
    every part: Request {
      if is_reduction(part, smallest) {
        result.outcomes.get(part) is some(outcome) and outcome != :disagreed
      }
    }
  }

  // No other disagreement that was met is smaller.
  claim if result.smallest is some(smallest) {
    every request, outcome in result.outcomes {
      if outcome == :disagreed { not is_smaller(request, smallest) }
    }
  }

  // The compiler is asked once for each outcome, so no request is tried twice.
  claim answer_to.calls.size == result.outcomes.size

  var outcomes = Outcomes()
  try_each(rules, requests, edit outcomes, compile)
  first = smallest_disagreement(outcomes, requests)
    else return Findings { outcomes, smallest: none }

  // A reduction's own reductions are among these, so one round is enough.
  reductions = first.reductions()
  try_each(rules, reductions, edit outcomes, compile)
  smallest = smallest_disagreement(outcomes, reductions) else first
  Findings { outcomes, smallest }
}

// A disagreement that nothing more could show not to be minimal.
pub spec fn is_example_for(
  rules: [Rule],
  outcomes: Outcomes,
  decision: Decision,
  example: Request,
) -> Bool {
  outcomes.get(example) == :disagreed
    and policy.decide(rules, example) == decision
    and has_every_reduction(outcomes, example)
    and not has_alike_reduction(outcomes, example)
}

// Either it's known whether the request is minimal, or its line has a smaller example.
pub spec fn is_settled(rules: [Rule], outcomes: Outcomes, request: Request) -> Bool {
  opaque
  has_alike_reduction(outcomes, request)
    or has_every_reduction(outcomes, request)
    or (outcomes.get(request) == :disagreed and any example: Request {
      is_example_for(rules, outcomes, policy.decide(rules, request), example)
        and comes_before(example, request)
    })
}

pub spec fn is_shrunk(rules: [Rule], outcomes: Outcomes) -> Bool {
  every request: Request {
    if has_failed(outcomes, request) { is_settled(rules, outcomes, request) }
  }
}

// Every earlier outcome is kept, and each new one took one call, and comes from its answer.
spec fn adds_answers(rules: [Rule], earlier: Outcomes, outcomes: Outcomes) -> Bool {
  keeps_outcomes(earlier, outcomes)
    and answer_to.calls.size == outcomes.size - earlier.size
    and every request, outcome in outcomes {
      earlier.has(request) or any answer_to(asked, _) returned answer {
        asked == request and outcome == judge(rules, request, answer)
      }
    }
}

spec fn keeps_outcomes(earlier: Outcomes, outcomes: Outcomes) -> Bool {
  every request, outcome in earlier { outcomes.get(request) == outcome }
}

// Tries these reductions of the request, smallest first, until one has its outcome. It returns that
// one, or else the request.
fn shrink(
  rules: [Rule],
  request: Request,
  reductions: [Request],
  edit outcomes: Outcomes,
  compile: fn(Request) -> Answer,
) -> Request {
  proved require outcomes.has(request)
  proved require every part in reductions { is_reduction(part, request) }
  claim adds_answers(rules, old outcomes, outcomes)
  claim result == request or is_reduction(result, request)
  claim outcomes.get(result) == outcomes.get(request)

  // It stops at the first reduction that has the request's outcome.
  claim every part in reductions {
    if comes_before(part, result) {
      outcomes.has(part) and outcomes.get(part) != outcomes.get(request)
    }
  }

  claim every part, _ in outcomes {
    (old outcomes).has(part)
      or part == result
      or (reductions.has(part) and comes_before(part, result))
  }

  ascending = smallest_first(reductions)
  for at, part in ascending {
    invariant adds_answers(rules, old outcomes, outcomes)
    invariant every i in 0..at {
      outcomes.has(ascending[i]) and outcomes.get(ascending[i]) != outcomes.get(request)
    }

    invariant every other, _ in outcomes {
      (old outcomes).has(other) or any i in 0..at { ascending[i] == other }
    }

    try_each(rules, [part], edit outcomes, compile)
    if outcomes.get(part) == outcomes.get(request) { return part }
  }

  request
}

// For each of the rules' decisions, the smallest disagreement that's known to be minimal.
type Examples = Map<Decision, Request>

fn could_be_example(
  rules: [Rule],
  request: Request,
  examples: Examples,
  outcomes: Outcomes,
) -> Bool {
  if examples.get(policy.decide(rules, request)) is some(example) {
    if order_of(example) <= order_of(request) { return false }
  }

  is_minimal(outcomes, request)
}

data Shape { has_role: Bool, has_path: Bool, hour: Hour? }

fn shape_of(request: Request) -> Shape {
  Shape {
    has_role: request.role is not none,
    has_path: request.path is not none,
    hour: request.hour,
  }
}

// Since the smallest reductions go first, whatever this finds, of any kind, has had its own
// reductions tried, and shrinking a crash costs at most one more crash.
fn minimize(
  rules: [Rule],
  request: Request,
  edit outcomes: Outcomes,
  compile: fn(Request) -> Answer,
) -> Request {
  proved require outcomes.has(request)
  claim adds_answers(rules, old outcomes, outcomes)
  claim result == request or is_reduction(result, request)
  claim outcomes.get(result) == outcomes.get(request)
  claim has_every_reduction(outcomes, result) and not has_alike_reduction(outcomes, result)
  claim is_settled(rules, outcomes, request)
  claim every part, _ in outcomes {
    (old outcomes).has(part) or is_settled(rules, outcomes, part)
  }

  minimal = shrink(rules, request, request.reductions(), edit outcomes, compile)
  prove every part, _ in outcomes {
    (old outcomes).has(part) or has_every_reduction(outcomes, part)
  }

  minimal
}

fn shrink_disagreement(
  rules: [Rule],
  request: Request,
  edit examples: Examples,
  edit shapes: Set<Shape>,
  edit outcomes: Outcomes,
  compile: fn(Request) -> Answer,
) {
  proved require disagrees(outcomes, request), are_examples(rules, outcomes, examples)
  claim adds_answers(rules, old outcomes, outcomes)
  claim are_examples(rules, outcomes, examples)
  claim is_settled(rules, outcomes, request)
  claim every part: Request {
    if disagrees(outcomes, part) {
      (old outcomes).has(part) or is_settled(rules, outcomes, part)
    }
  }

  if not could_be_example(rules, request, examples, outcomes) { return }

  // If a line has no example, each of its thousands of requests has to be shrunk. They tend to
  // shrink alike, so trying the shapes that earlier ones ended in saves dozens of tries for each.
  guesses = request.reductions().filter(part => shapes.has(shape_of(part)))
  start = shrink(rules, request, guesses, edit outcomes, compile)
  prove every part: Request {
    if disagrees(outcomes, part) { (old outcomes).has(part) or part == start }
  }

  proof settled_unless_it_could_be_example(rules, start, examples, outcomes)
  if not could_be_example(rules, start, examples, outcomes) { return }

  spec guessed = outcomes
  minimal = minimize(rules, start, edit outcomes, compile)
  proof examples_stay(rules, guessed, outcomes, examples)
  shapes.add(shape_of(minimal))
  if could_be_example(rules, minimal, examples, outcomes) {
    examples[policy.decide(rules, minimal)] = minimal
  }
}

// Finds a minimal example for each line that decides a disagreement, if it has one.
fn shrink_disagreements(rules: [Rule], edit outcomes: Outcomes, compile: fn(Request) -> Answer) {
  claim adds_answers(rules, old outcomes, outcomes)
  claim every request: Request {
    if disagrees(outcomes, request) { is_settled(rules, outcomes, request) }
  }

  var examples = Examples(), shapes = Set<Shape>()
  ascending = smallest_first(outcomes.keys().filter(request => disagrees(outcomes, request)))
  for at, request in ascending {
    invariant adds_answers(rules, old outcomes, outcomes)

    // An example stays minimal whatever is tried later, since its reductions all have outcomes.
    invariant are_examples(rules, outcomes, examples)
    invariant every other: Request {
      if disagrees(outcomes, other) {
        is_settled(rules, outcomes, other) or any i in at..ascending.size { ascending[i] == other }
      }
    }

    spec earlier = outcomes
    shrink_disagreement(rules, request, edit examples, edit shapes, edit outcomes, compile)
    proof stays_settled(rules, earlier, outcomes)
  }
}

// Shrinks each crash and each request with bad bytecode, unless it reduces to another like it.
fn shrink_failures(rules: [Rule], edit outcomes: Outcomes, compile: fn(Request) -> Answer) {
  proved require every request: Request {
    if disagrees(outcomes, request) { is_settled(rules, outcomes, request) }
  }

  claim adds_answers(rules, old outcomes, outcomes)
  claim is_shrunk(rules, outcomes)

  ascending = smallest_first(
    outcomes.keys().filter(request => outcomes.get(request) is some(:crashed | :bad_bytecode(_)))
  )
  for at, request in ascending {
    invariant adds_answers(rules, old outcomes, outcomes)
    invariant every other: Request {
      if has_failed(outcomes, other) {
        is_settled(rules, outcomes, other) or any i in at..ascending.size { ascending[i] == other }
      }
    }

    spec earlier = outcomes
    if is_minimal(outcomes, request) { _ = minimize(rules, request, edit outcomes, compile) }
    prove is_settled(rules, outcomes, request)
    proof stays_settled(rules, earlier, outcomes)
  }
}

// Adds the outcomes that a summary needs, to know that its examples are minimal.
pub fn shrink_for_summary(
  rules: [Rule],
  take found: Outcomes,
  compile: fn(Request) -> Answer,
) -> Outcomes {
  claim adds_answers(rules, old found, result)
  claim is_shrunk(rules, result)

  var outcomes = found

  // Disagreements go first, since shrinking a crash is likelier to lose the compiler.
  shrink_disagreements(rules, edit outcomes, compile)
  shrink_failures(rules, edit outcomes, compile)
  outcomes
}
