import ./drawn_policies { Prefix, Role, DrawnRule, DrawnRules, rules_of }
import ./parser
import ./policy

// Without chosen hours, any request will do.
fn is_during(request: Request, hours: Window?) -> Bool {
  window = hours else return true
  request.hour is some(hour) and window.has(hour)
}

fn numbered_rules(count: Size) -> Text {
  List.filled_by(count, n => "allow role r{n}a path /p{n}/ hours 9-17\n").join("")
}

// One of each kind of request that the drawn rules can tell from the others.
fn every_kind_of_request() -> List<Request> {
  var roles: List<Text?> = [none], paths: List<Text?> = [none]
  for role in Role.all { roles.push(role.text) }
  for prefix in Prefix.all { paths.push(prefix.text) }

  var requests = List<Request>()
  for role in roles {
    for path in paths {
      requests.push(Request { role, path })
      for hour in 0..24 { requests.push(Request { role, path, hour }) }
    }
  }

  requests
}

// ---- Combinations ----

test "a small policy gets every combination, with absent fields and near misses" {
  requests = requests_for(parser.parse("allow role café path /docs/"), 10_000, 0, none)
  expect requests.size == 7 * 7 * 25
  expect requests.has(Request {})
  expect requests.has(Request { role: "café", path: "/docs/x", hour: 23 })
  expect requests.has(Request { role: "caf", path: "/docs", hour: 0 })
  expect requests.has(Request { role: "CAFé", path: "/x/docs/" })
}

test "with chosen hours, the combinations are those of the whole day that have one of them" (
  written: DrawnRules,
  hours: Window,
) {
  rules = rules_of(written)
  expected = requests_for(rules, 100_000, 0, none).filter(request => is_during(request, hours))
  expect requests_for(rules, expected.size, 0, hours) == expected
  expect coverage_of(rules, [], hours).combinations == expected.size
}

// ---- A sample's size and seed ----

test "requests are different combinations at the chosen hours, as many as were asked for or exist" (
  written: DrawnRules,
  window: Window,
  extra: u8,
  seed: Int,
) {
  hours: Window? = each(none, window)
  rules = rules_of(written)
  count = Int(extra) + 1
  choices = Choices.for_policy(rules, none)
  requests = requests_for(rules, count, seed, hours)
  expect requests.size == min(i128(count), coverage_of(rules, [], hours).combinations)
  expect Set.of(requests).size == requests.size
  for request in requests {
    expect is_during(request, hours)
    expect choices.roles.has(request.role) and choices.paths.has(request.path)
  }
}

test "a sample can be all but one of the combinations" {
  expect requests_for(parser.parse("allow role ab"), 7 * 2 * 25 - 1, 0, none).size == 349
}

test "a seed repeats its requests, and another gives others" {
  rules = parser.parse("allow role a path /b")
  expect requests_for(rules, 50, 1, none) == requests_for(rules, 50, 1, none)
  expect requests_for(rules, 50, 1, none) != requests_for(rules, 50, 2, none)
}

// ---- Requests that match two opposite rules ----

test "a sample finds where two opposite rules overlap, though they share no field" {
  rules = parser.parse("deny role clerk\n{numbered_rules(100)}allow path /vault/")
  requests = requests_for(rules, 2_000, each(0..3), none)
  expect requests.any(request => request.role == "clerk" and request.path == "/vault/")
}

test "each pair of opposite rules that overlap gets a request, even if the two are far apart" {
  allows = List.filled_by(100, n => "allow role a{n},b{n} path /p{n}/ hours 12-13\n")
  denies = List.filled_by(100, n => "deny role b{n},c{n} path /p{n}/q hours 4-21\n")
  requests = requests_for(parser.parse((allows + denies).join("")), 400, each(0..3), none)
  for n in 0..100 {
    expect requests.has(Request { role: "b{n}", path: "/p{n}/q", hour: 12 })
  }
}

test "if too many pairs overlap, the closest are tried, with an hour only if hours were chosen" {
  hours: Window? = each(none, Window { start: 9, end: 17 }, Window { start: 23, end: 1 })
  pairs = List.filled_by(100, n => "allow role r{n}\ndeny path /p{n}/\n")
  requests = requests_for(parser.parse(pairs.join("")), 800, each(0..3), hours)
    .filter(request => (request.hour is none) == (hours is none))
  for n in 0..100 {
    expect requests.any(request => request.role == "r{n}" and request.path == "/p{n}/")
  }
}

test "pairs that overlap only at other hours don't crowd out one that's further apart" {
  nights = List.filled_by(100, n => "allow role r{n} hours 0-6\ndeny path /p{n}/ hours 0-6\n")
  rules = parser.parse("deny role clerk hours 5-10\n{nights.join("")}allow path /vault/")
  requests = requests_for(rules, 40, each(0..3), Window { start: 9, end: 17 })
  expect requests.has(Request { role: "clerk", path: "/vault/", hour: 9 })
}

fn is_told_apart(one: [Rule], other: [Rule], request: Request) -> Bool {
  policy.decide(one, request).verdict != policy.decide(other, request).verdict
}

// A policy with two neighbors in their order, and the same with those two swapped.
fn both_orders(
  earlier: DrawnRule?,
  first: DrawnRule,
  second: DrawnRule,
) -> (List<Rule>, List<Rule>) {
  // This rule changes no verdict, but its many roles make a lucky guess unlikely.
  crowd = parser.parse("deny path /crowd role {List.filled_by(200, n => "r{n}a").join(",")}")
  start = if earlier is some(rule) { rules_of([rule]) } else { [] }
  (start + rules_of([first, second]) + crowd, start + rules_of([second, first]) + crowd)
}

test "if swapping two neighbors changes a verdict at an hour to try, a sample shows it" (
  earlier: DrawnRule?,
  first: DrawnRule,
  second: DrawnRule,
  window: Window,
  seed: Int,
) {
  hours: Window? = each(none, window)
  (rules, swapped) = both_orders(earlier, first, second)
  possible = every_kind_of_request().filter(request => is_during(request, hours))
  if possible.any(request => is_told_apart(rules, swapped, request)) {
    sample = requests_for(rules, 1_200, seed, hours)
    expect sample.any(request => is_told_apart(rules, swapped, request))
  }
}

// ---- A request for each listed role ----

test "with any seed, a sample tries the first of 128 roles that come after 1,000 rules" {
  short = List.filled_by(1_000, n => "allow role r{n} path /p{n}/\n").join("")
  names = List.filled_by(128, n => "u{n + 1}").join(",")
  requests =
    requests_for(parser.parse("{short}allow role {names} path /vault/"), 10_000, each(0..12), none)
  expect requests.any(request => request.role == "u1" and request.path == "/vault/")
}

test "twice as many requests as listed roles try each rule with each of its roles" (
  written: DrawnRules,
  hours: Window?,
  extra: u8?,
  seed: Int,
) {
  rules = rules_of(written)
  listed = rules.flat_map(rule => rule.roles else []).size
  requests = requests_for(rules, max(2 * listed, 1) + Int(extra else 0), seed, hours)
  possible = every_kind_of_request().filter(request => is_during(request, hours))
  for rule in rules {
    for wanted in possible {
      if rule.roles is not none and rule.matches(wanted) {
        expect requests.any(request => request.role == wanted.role and rule.matches(request))
      }
    }
  }
}

// ---- Requests near each rule ----

test "every rule of a large policy gets to decide a request" {
  lines = List.filled_by(100, n => "allow role r{n} path /p{n}/ hours {n % 24}-{n % 24 + 1}")
  rules = parser.parse(lines.join("\n"))
  requests = requests_for(rules, 5_000, 0, none)
  expect Set.of(requests.filter_map(request => policy.decide(rules, request).line_number)).size
    == 100
}

test "a sample tries both sides of each rule's hours, and near misses of its role and path" {
  requests = requests_for(parser.parse(numbered_rules(10)), 2_000, 0, none)
  for n in 0..10 {
    role: Text = "r{n}a"
    path: Text = "/p{n}/"
    for hour in [8, 9, 16, 17] { expect requests.has(Request { role, path, hour }) }
    expect requests.any(request => request.role == "{role}x" and request.path == path)
    expect requests.any(request => request.role == role and request.path == "{path}x")
  }
}

test "a sample at chosen hours tries each rule, at the edges of its hours that are among them" {
  rules = parser.parse(numbered_rules(10))
  across = requests_for(rules, 1_000, 0, Window { start: 12, end: 22 })
  inside = requests_for(rules, 1_000, 0, Window { start: 11, end: 13 })
  for n in 0..10 {
    request = Request { role: "r{n}a", path: "/p{n}/" }
    for hour in [16, 17] { expect across.has(Request { ..request, hour }) }
    for hour in [11, 12] { expect inside.has(Request { ..request, hour }) }
  }
}

test "a sample that's too small for every rule is spread over the whole policy" {
  rules = parser.parse(numbered_rules(400))
  deciding = requests_for(rules, 200, 0, none)
    .filter_map(request => policy.decide(rules, request).line_number)
  expect Set.of(deciding.map(line_number => (line_number - 1) / 100)).size == 4
}
