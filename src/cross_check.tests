import ./fake_compiler { Planted, Small, allowing, answer_giving, denying, outcomes_of }
import ./parser
import ./summary
import ./summary_model { minimal_among, shrinks_to, requests_with }

const full = Request { role: "a", path: "/b", hour: 20 }

fn is_after(request: Request, bound: Int) -> Bool { request.hour is some(hour) and hour > bound }

test "each answer has its outcome" {
  rules = parser.parse("allow")
  expect judge(rules, full, allowing) == :agreed
  expect judge(rules, full, denying) == :disagreed
  expect judge(rules, full, :crashed) == :crashed
  expect judge(rules, full, :not_asked) == :unchecked
  expect judge(rules, full, :refused) == :bad_bytecode(:jumps_outside)
  expect judge(rules, full, :code([:jump(-1)])) == :bad_bytecode(:endless)
  expect judge([], full, :code([])) == :bad_bytecode(:runs_off_the_end)
}

test "a disagreement loses the fields that it doesn't need, and its hour comes down" {
  findings = run([], [full], request => {
    if request.path is not none and is_after(request, 6) { allowing } else { denying }
  })

  expect findings.smallest == Request { path: "/b", hour: 7 }
}

test "the hour comes down past hours that agree or crash" {
  otherwise = each(denying, :crashed)
  findings = run([], [full], request => {
    if request == full or request == Request { hour: 3 } { allowing } else { otherwise }
  })

  expect findings.smallest == Request { hour: 3 }
}

test "a crash is never a disagreement, and later requests are still tried" {
  findings = run(parser.parse("allow"), [full, Request {}], request => {
    if request == full { :crashed } else { allowing }
  })

  expect findings == Findings {
    outcomes: Map.of_pairs([(full, Outcome.crashed), (Request {}, :agreed)]),
    smallest: none,
  }
}

test "the shorter text wins a tie" {
  requests = [Request { path: "/long" }, Request { path: "/a" }, Request { path: "/longer" }]
  findings = run([], requests, request => if request.path is none { denying } else { allowing })
  expect findings.smallest == Request { path: "/a" }
}

test "of two requests of one size, the plain report picks the first, and a summary goes by text" {
  requests = [Request { role: "zed" }, Request { role: "amy" }]
  findings = run([], requests, request => if request.role is none { denying } else { allowing })
  expect findings.smallest == requests[0]
  expect summary.entries([], findings.outcomes)[0].example == requests[1]
}

test "fewer fields come first, then the earlier hour, the shorter path and the shorter role" {
  ascending = [
    Request { role: "aaa" },
    Request { role: "aaaa" },
    Request { path: "/" },
    Request { hour: 23 },
    Request { role: "bb", path: "/long" },
    Request { role: "bb", hour: 1 },
    Request { role: "bbb", path: "/b", hour: 1 },
    Request { role: "c", path: "/cc", hour: 1 },
    Request { role: "cc", path: "/cc", hour: 1 },
    Request { role: "d", path: "/", hour: 2 },
  ]

  at = each(1..10)
  pair = [ascending[at], ascending[at - 1]]
  requests = each(pair, [pair[1], pair[0]])
  findings = run([], requests, request => if pair.has(request) { allowing } else { denying })
  expect findings.smallest == ascending[at - 1]
}

test "a compiler that's wrong only once is still reported" {
  var calls = 0
  findings = run([], [full, full], _ => {
    calls += 1
    if calls == 1 { allowing } else { denying }
  })

  expect findings.smallest == full
}

type Mistake = wrong | crash

// With just one role and one path, a made-up compiler's mistakes are often smaller forms of each
// other.
fn with_same_names(small: Small) -> Request {
  Request { role: small.role.map(_ => "a"), path: small.path.map(_ => "/b"), hour: small.hour }
}

test "whatever the compiler gets wrong, the report is real and minimal" (
  mistakes: List<(Small, Mistake)>,
  asked: List<Small>,
) {
  planted = Map.of(mistakes, ((small, mistake)) => (with_same_names(small), mistake))
  requests = asked.map(small => with_same_names(small))
  findings = run([], requests, request => match planted.get(request) {
    none => denying
    some(:wrong) => allowing
    some(:crash) => :crashed
  })

  for request, outcome in findings.outcomes {
    expect (outcome == :crashed) == (planted.get(request) == :crash)
  }

  expect (findings.smallest is not none) == requests.any(request => planted.get(request) == :wrong)
  smallest = findings.smallest else return
  expect planted.get(smallest) == :wrong

  var steps: List<Request> = [
    Request { ..smallest, role: none },
    Request { ..smallest, path: none },
    Request { ..smallest, hour: none },
  ]

  if smallest.hour is some(top) {
    for hour in 0..top { steps.push(Request { ..smallest, hour }) }
  }

  expect steps.all(step => step == smallest or planted.get(step) != :wrong)
}

// Runs a check and shrinks what it found for a summary. It also returns what that shrinking asked.
fn summarize(
  rules: [Rule],
  requests: [Request],
  compile: fn(Request) -> Answer,
) -> (Outcomes, List<Request>) {
  var asked = List<Request>()
  outcomes = shrink_for_summary(rules, run(rules, requests, compile).outcomes, request => {
    asked.push(request)
    compile(request)
  })

  (outcomes, asked)
}

test "for a summary, each line's disagreement is shrunk" {
  rules = parser.parse("deny role a\ndeny role b")
  (outcomes, _) = summarize(rules, [full, Request { ..full, role: "b" }], request => {
    if request.role is not none and is_after(request, 6) { allowing } else { denying }
  })

  expect summary.entries(rules, outcomes).map(entry => entry.example)
    == [Request { role: "a", hour: 7 }, Request { role: "b", hour: 7 }]
}

test "a disagreement isn't shrunk if its line has a smaller example" {
  (_, asked) = summarize([], [Request { role: "c" }, full], request => {
    if request.role is none { denying } else { allowing }
  })

  expect asked.is_empty()
}

test "requests that all shrink to another line take about one more try each" {
  rules = parser.parse("deny hours 20-24")
  requests = List.filled_by(200, n => Request { role: "r{n}", path: "/p{n}", hour: 21 })
  (outcomes, asked) = summarize(rules, requests, request => {
    if request.path is not none and is_after(request, 14) { allowing } else { denying }
  })

  expect asked.size <= requests.size
  expect summary.entries(rules, outcomes).map(entry => entry.example)
    == [none, Request { path: "/p0", hour: 15 }]
}

test "a guess at what a disagreement shrinks to is shrunk too, if it could be an example" {
  rules = parser.parse("deny role b\ndeny path /q")
  requests = [Request { path: "/p", hour: 5 }, Request { role: "b", path: "/q", hour: 9 }]
  (outcomes, _) = summarize(rules, requests, request => {
    if request == requests[0] or request.path == "/q" { allowing } else { denying }
  })

  expect summary.entries(rules, outcomes).map(entry => entry.example)
    == [none, Request { path: "/q" }, requests[0]]
}

test "many crashes with one cause take one more crash to shrink" {
  requests = List.filled_by(50, n => Request { role: "r{n}", path: "/p{n}", hour: 23 })
  (outcomes, asked) = summarize([], requests, request => {
    if is_after(request, 22) { :crashed } else { denying }
  })

  expect asked.filter(request => is_after(request, 22)) == [Request { hour: 23 }]
  expect asked.all(request => shrinks_to(requests[0], request))
  expect summary.entries([], outcomes).map(entry => entry.count) == [51]
}

test "what's found while a crash is shrunk gets its own entries" {
  (outcomes, _) = summarize([], [Request { hour: 9 }], request => match request.hour {
    some(2) => allowing
    some(4) => :refused
    some(8..=9) => :crashed
    else => denying
  })

  expect summary.entries([], outcomes).map(entry => (entry.count, entry.example))
    == [(1, Request { hour: 2 }), (2, Request { hour: 8 }), (1, Request { hour: 4 })]
}

test "whatever a sample leaves out, a summary's examples are minimal" (
  sampled: Planted,
  hidden: Planted,
) {
  rules = parser.parse(summary_model.small_policy)
  truth = outcomes_of(hidden + sampled)
  (outcomes, asked) = summarize(rules, outcomes_of(sampled).keys(), request => {
    answer_giving(truth.get(request) else :agreed, rules, request)
  })

  expect Set.of(asked).size == asked.size
  expect not asked.any(request => outcomes_of(sampled).has(request))
  for entry in summary.entries(rules, outcomes) {
    example = entry.example else continue
    outcome = truth.get(example) else panic("it failed")
    expect example.smaller_forms().all(part => outcomes.has(part))
    expect minimal_among(requests_with(truth, outcome)).has(example)
  }
}
