// These call the real compiler. A crash would fail a test here, so scripts in test/ try those.
import sim
import ./bytecode
import ./drawn_policies { Prefix, Role, DrawnRules, rules_of, source_of }
import ./policy { Rule }

test "a rule becomes tests and jumps, and a program ends by denying" {
  var session = start("\u{feff}# staff\r\nallow\trole a,b path /x#1 hours 9-17 #days\r\n", 60)
  expect session.ask(Request { hour: 9 }) == :code([
    :jump_if(:role_is("a"), 2),
    :jump_if(:role_is("b"), 1),
    :jump(4),
    :jump_unless(:path_starts_with("/x#1"), 3),
    :jump_unless(:hour_at_least(9), 2),
    :jump_unless(:hour_below(17), 1),
    :answer(:allow),
    :answer(:deny),
  ])
  expect session.ask(Request { hour: 17 }) == :code([:answer(:deny)])
}

test "a policy that the compiler can't parse is an error" {
  expect start("allow\nalow", 60) fails glue.LibraryError {
    message: "PolicyError: line 2: unknown verdict",
  }
}

test "code that jumps out of the program is refused, and isn't taken for a crash" {
  sim.allow_panics(1)
  roles = List.filled_by(128, number => "r{number}")
  var fitting = start("allow role {roles[..127].join(",")}", 60)
  expect fitting.ask(Request {}) is :code(_)
  var wrapping = start("allow role {roles.join(",")}", 60)
  expect wrapping.ask(Request {}) == :refused
}

test "a compiler that keeps dying before it's asked gets three tries, and is then left alone" {
  var session = start("", 60)
  for _ in 0..2 { Python.compile.answer_next(:not_loaded) }
  expect session.ask(Request {}) == :code([:answer(:deny)])

  for _ in 0..3 { Python.compile.answer_next(:not_loaded) }
  for _ in 0..2 { expect session.ask(Request {}) == :not_asked }
}

test "apart from its known defects, the compiler agrees with the rules" (
  written: DrawnRules,
  role: Role?,
  prefix: Prefix?,
) {
  // A rule that never matches goes after each one, so that no two paths are neighbors.
  rules = rules_of(written)
    .flat_map(rule => [rule, Rule { line_number: 0, verdict: :allow, roles: ["nobody"] }])
  has_overnight = rules.any(rule => rule.hours is some(window) and window.end < window.start)
  var session = start(source_of(rules), 60)

  for hour in -1..=(if has_overnight { 22 } else { 23 }) {
    request = Request {
      role: role.map(it => it.text),
      path: prefix.map(it => "{it.text}x"),
      hour: if hour < 0 { none } else { hour },
    }

    :code(code) = session.ask(request) else panic("there's no code")
    expect bytecode.run(code, request) == :verdict(policy.decide(rules, request).verdict)
  }
}
