fn hours_of(window: Window) -> List<Int> {
  var hours = List<Int>()
  for hour in 0..24 {
    if window.has(hour) { hours.push(hour) }
  }

  hours
}

test "a window has its start and not its end" {
  expect hours_of(Window { start: 9, end: 12 }) == [9, 10, 11]
  expect hours_of(Window { start: 22, end: 24 }) == [22, 23]
  expect hours_of(Window { start: 22, end: 2 }) == [0, 1, 22, 23]
  expect hours_of(Window { start: 0, end: 24 }).size == 24
}

test "the first rule that matches decides" {
  rules = [
    Rule { line_number: 1, verdict: :deny, prefix: "/docs/drafts/" },
    Rule { line_number: 2, verdict: :allow, roles: ["editor", "author"], prefix: "/docs/" },
  ]

  expect decide(rules, Request { role: "author", path: "/docs/drafts/a" })
    == Decision { verdict: :deny, line_number: 1 }
  expect decide(rules, Request { role: "author", path: "/docs/a" })
    == Decision { verdict: :allow, line_number: 2 }
  expect decide(rules, Request { role: "Author", path: "/docs/a" })
    == Decision { verdict: :deny, line_number: none }
}

test "a condition on an absent field doesn't hold" {
  all_day = Rule { line_number: 1, verdict: :allow, hours: Window { start: 0, end: 24 } }
  expect decide([all_day], Request { hour: 0 }).verdict == :allow
  expect decide([all_day], Request {}).verdict == :deny
  expect decide([Rule { line_number: 1, verdict: :allow }], Request {}).verdict == :allow
}

test "an empty policy denies everything" (request: Request) {
  expect decide([], request).verdict == :deny
}

test "a window is read back from its text" (window: Window) {
  expect Window.read("{window}") == window
}

expect Window.read("09-017").map(window => "{window}") == "9-17"
