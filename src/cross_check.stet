// Compares the bytecode's verdicts with the rules', and finds the smallest request where they
// differ.
part shrinking, proofs/shrinking

import ./bytecode { Fault }
import ./compiler { Answer }
import ./order { comes_before, is_smaller, size_and_text_of, size_of, sorted_by_size_and_text }
import ./policy { Decision, Rule }
import ./request { Hour, Request, is_smaller_form }

pub type Outcome = agreed | disagreed | crashed | bad_bytecode(Fault) | unchecked

// Each request that was tried has one outcome.
pub type Outcomes = Map<Request, Outcome>

pub data Findings { outcomes: Outcomes, smallest: Request? }

fn judge(rules: [Rule], request: Request, answer: Answer) -> Outcome {
  claim (result is :crashed) == (answer is :crashed)
  claim (result is :unchecked) == (answer is :not_asked)
  claim (result is :agreed | :disagreed)
    == (answer is :code(code) and bytecode.run(code, request) is :verdict(_))
  claim if answer is :code(code) and bytecode.run(code, request) is :verdict(verdict) {
    (result is :agreed) == (verdict == policy.decide(rules, request).verdict)
  }

  match answer {
    :crashed => :crashed
    :not_asked => :unchecked
    :refused => :bad_bytecode(:jumps_outside)
    :code(code) => match bytecode.run(code, request) {
      :fault(fault) => :bad_bytecode(fault)
      :verdict(verdict) => if verdict == policy.decide(rules, request).verdict {
        :agreed
      } else {
        :disagreed
      }
    }
  }
}

// A request can fail in three ways. One that went unchecked hasn't failed.
pub spec fn has_failed(outcomes: Outcomes, request: Request) -> Bool {
  outcomes.get(request) is some(:disagreed | :crashed | :bad_bytecode(_))
}

pub spec fn has_alike_smaller_form(outcomes: Outcomes, request: Request) -> Bool {
  any part: Request {
    is_smaller_form(part, request) and outcomes.get(part) == outcomes.get(request)
  }
}

pub spec fn has_every_smaller_form(outcomes: Outcomes, request: Request) -> Bool {
  every part: Request {
    if is_smaller_form(part, request) { outcomes.has(part) }
  }
}

// Says whether no smaller form of the request is known to have the same outcome.
pub fn is_minimal(outcomes: Outcomes, request: Request) -> Bool {
  claim result == not has_alike_smaller_form(outcomes, request)

  outcome = outcomes.get(request)
  not request.smaller_forms().any(part => outcomes.get(part) == outcome)
}

fn disagrees(outcomes: Outcomes, request: Request) -> Bool {
  outcomes.get(request) is some(:disagreed)
}

// If several are equally small, it's the one that comes first in `among`.
fn first_smallest_disagreement(outcomes: Outcomes, among: [Request]) -> Request? {
  claim (result is none) == every request in among { not disagrees(outcomes, request) }
  claim if result is some(smallest) {
    among.has(smallest) and disagrees(outcomes, smallest) and every request in among {
      if disagrees(outcomes, request) { not is_smaller(request, smallest) }
    }
  }

  among.filter(request => disagrees(outcomes, request)).min_by(request => size_of(request))
}

// A claim can't name the calls of a parameter, so they go through this.
fn answer_to(request: Request, compile: fn(Request) -> Answer) -> Answer { compile(request) }

// A request is never asked twice, so a compiler that changes its mind can't undo a finding.
fn try_each(
  rules: [Rule],
  requests: [Request],
  edit outcomes: Outcomes,
  compile: fn(Request) -> Answer,
) {
  claim every request: Request {
    outcomes.has(request) == ((old outcomes).has(request) or requests.has(request))
  }

  claim every request, outcome in old outcomes { outcomes.get(request) == outcome }
  claim every request, outcome in outcomes {
    (old outcomes).has(request) or any answer_to(asked, _) returned answer {
      asked == request and outcome == judge(rules, request, answer)
    }
  }

  claim answer_to.calls.size == outcomes.size - (old outcomes).size

  for request in requests {
    if not outcomes.has(request) {
      outcomes[request] = judge(rules, request, answer_to(request, compile))
    }
  }
}

pub fn run(rules: [Rule], requests: [Request], compile: fn(Request) -> Answer) -> Findings {
  claim every request in requests { result.outcomes.has(request) }

  // Each outcome comes from what the compiler answered for that same request.
  claim every request, outcome in result.outcomes {
    any answer_to(asked, _) returned answer {
      asked == request and outcome == judge(rules, request, answer)
    }
  }

  // A disagreement is reported if, and only if, one was met.
  claim (result.smallest is none) == every _, outcome in result.outcomes { outcome != :disagreed }
  claim if result.smallest is some(smallest) { result.outcomes.get(smallest) == :disagreed }

  // It's minimal: each of its smaller forms was tried, and none of them disagreed.
  claim if result.smallest is some(smallest) {
    every part: Request {
      if is_smaller_form(part, smallest) {
        result.outcomes.get(part) is some(outcome) and outcome != :disagreed
      }
    }
  }

  // No other disagreement that was met is smaller.
  claim if result.smallest is some(smallest) {
    every request, outcome in result.outcomes {
      if outcome == :disagreed { not is_smaller(request, smallest) }
    }
  }

  // The compiler is asked once for each outcome, so no request is tried twice.
  claim answer_to.calls.size == result.outcomes.size

  var outcomes = Outcomes()
  try_each(rules, requests, edit outcomes, compile)
  first = first_smallest_disagreement(outcomes, requests)
    else return Findings { outcomes, smallest: none }

  // Whatever one of these shrinks to is among them too, so one round is enough.
  smaller_forms = first.smaller_forms()
  try_each(rules, smaller_forms, edit outcomes, compile)
  smallest = first_smallest_disagreement(outcomes, smaller_forms) else first
  Findings { outcomes, smallest }
}
