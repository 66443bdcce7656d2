import ./cross_check { Outcome }
import ./fake_compiler { Planted, outcomes_of }
import ./parser
import ./request { Verdict }
import ./summary_model { model_entries, small_policy }

fn entries_of(source: Str, outcomes: [(Request, Outcome)]) -> List<Entry> {
  entries(parser.parse(source), Map.of(outcomes, pair => pair))
}

fn decided(verdict: Verdict, line_number: Int?) -> Cause {
  :disagreed(Decision { verdict, line_number })
}

expect entries_of("", [(Request {}, :agreed), (Request { hour: 0 }, :unchecked)]).is_empty()

test "a disagreement is counted under the line that decides it, even if it shrinks to another" {
  found = entries_of("allow role a hours 5-9\ndeny path /p", [
    (Request { role: "a", path: "/p", hour: 5 }, :disagreed),
    (Request { role: "b", path: "/p" }, :disagreed),
    (Request { path: "/p" }, :disagreed),
  ])

  expect found == [
    Entry { cause: decided(:deny, 2), count: 2, example: Request { path: "/p" } },
    Entry { cause: decided(:allow, 1), count: 1, example: none },
  ]
}

test "an example is the smallest request that's minimal, which may not be the smallest" {
  minimal = Request { role: "a", path: "/p", hour: 7 }
  found = entries_of("deny role a", [
    (minimal, :disagreed),
    (Request { role: "a", path: "/q" }, :disagreed),
    (Request { path: "/q" }, :disagreed),
  ])

  expect found[0] == Entry { cause: decided(:deny, 1), count: 2, example: minimal }
}

test "a crash that shrinks to two examples is counted under the smaller" {
  found = entries_of("", [
    (Request { role: "a", hour: 3 }, :crashed),
    (Request { hour: 2 }, :crashed),
    (Request { role: "a" }, :crashed),
  ])

  expect found == [
    Entry { cause: :crashed(Request { role: "a" }), count: 2, example: Request { role: "a" } },
    Entry { cause: :crashed(Request { hour: 2 }), count: 1, example: Request { hour: 2 } },
  ]
}

test "the reasons for bad bytecode are kept apart, and go by their examples" {
  found = entries_of("", [
    (Request { hour: 3 }, :bad_bytecode(:endless)),
    (Request { hour: 2 }, :bad_bytecode(:jumps_outside)),
    (Request { hour: 1 }, :bad_bytecode(:runs_off_the_end)),
    (Request { hour: 0 }, :bad_bytecode(:endless)),
  ])

  expect found.map(entry => (entry.cause, entry.count)) == [
    (:bad_bytecode(:endless, Request { hour: 0 }), 2),
    (:bad_bytecode(:runs_off_the_end, Request { hour: 1 }), 1),
    (:bad_bytecode(:jumps_outside, Request { hour: 2 }), 1),
  ]
}

test "a tie goes by the path and then the role, byte by byte, with an absent field first" {
  (smaller, larger) = each(
    (Request { hour: 0 }, Request { role: "" }),
    (Request { role: "" }, Request { path: "" }),
    (Request { role: "B" }, Request { role: "a" }),
    (Request { role: "zz" }, Request { role: "é" }),
    (Request { role: "b", path: "/a" }, Request { role: "a", path: "/b" }),
  )

  found = entries_of("", [(larger, :crashed), (smaller, :crashed)])
  expect found.map(entry => entry.cause) == [:crashed(smaller), :crashed(larger)]
}

test "whatever was found, the entries match a plain model" (planted: Planted) {
  rules = parser.parse(small_policy)
  outcomes = outcomes_of(planted)
  expect entries(rules, outcomes) == model_entries(rules, outcomes)
}
