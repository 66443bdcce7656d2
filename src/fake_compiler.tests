// Made-up answers and outcomes, for tests that do without the real compiler.
import ./compiler { Answer }
import ./cross_check { Outcome, Outcomes }
import ./policy { Rule }
import ./request { Hour, Request }

pub const allowing: Answer = :code([:answer(:allow)])
pub const denying: Answer = :code([:answer(:deny)])

// The answer that gives a request this outcome.
pub fn answer_giving(outcome: Outcome, rules: [Rule], request: Request) -> Answer {
  is_allowed = policy.decide(rules, request).verdict == :allow
  match outcome {
    :agreed => if is_allowed { allowing } else { denying }
    :disagreed => if is_allowed { denying } else { allowing }
    :crashed => :crashed
    :bad_bytecode(:jumps_outside) => :refused
    :bad_bytecode(:runs_off_the_end) => :code([])
    :bad_bytecode(:endless) => :code([:jump(-1)])
    :unchecked => :not_asked
  }
}

// Few values, so that requests often tie or shrink to each other.
pub type Name = first | second | empty
pub type EarlyHour = Hour where it <= 2
pub data Small { role: Name?, path: Name?, hour: EarlyHour? }
pub type Planted = List<(Small, Outcome)>

pub fn Small.request(self) -> Request {
  Request {
    role: @role.map(name => "{["a", "b", ""][Int(name)]}"),
    path: @path.map(name => "{["/p", "/q", ""][Int(name)]}"),
    hour: @hour,
  }
}

pub fn outcomes_of(planted: Planted) -> Outcomes {
  Map.of(planted, ((small, outcome)) => (small.request(), outcome))
}
