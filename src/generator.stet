// Makes up requests from the values that a policy names, and from near misses of them.
import random
import ./combinations { Choices, is_chosen, lookalikes, pick }
import ./coverage { coverage_of }
import ./policy { Rule, Window }
import ./request { Hour, Request }
import ./rivals { Rivals }

pub type Count = Int where it >= 1

// The most that each of the first two ways of choosing may take of a sample.
fn contested_share(count: Int) -> Int { count / 4 }
fn listed_roles_share(count: Int) -> Int { count / 2 }

// The chance that a request comes from all the combinations, and isn't aimed at a rule.
const unaimed_chance = 0.25

// The chance that a request is first aimed at one of its rule's rivals.
const rival_chance = 0.5

// The chance that an aimed role or path is taken as written, and not drawn from its lookalikes.
const exact_value_chance = 0.75

// The hours on both sides of a boundary.
fn hours_around(boundary: Int) -> List<Hour?> {
  [(boundary - 1).floor_mod(24), boundary.floor_mod(24)]
}

// Moves a request to match the rule or just miss it, which in a large policy would hardly ever come
// up by chance. The fields that the rule doesn't mention are left alone, and so is the hour if
// none of the chosen ones is at an edge of the rule's.
fn aim(choices: Choices, edit request: Request, rule: Rule, edit rng: random.Rng) {
  claim request.hour == old request.hour or choices.hours.has(request.hour)

  if rule.roles is some(names) { request.role = value_near(pick(names, edit rng), edit rng) }
  if rule.prefix is some(prefix) { request.path = value_near(prefix, edit rng) }
  if rule.hours is some(window) {
    edges = (hours_around(window.start) + hours_around(window.end)).filter(
      hour => choices.hours.has(hour)
    )
    if not edges.is_empty() { request.hour = pick(edges, edit rng) }
  }
}

// Some of these requests take their other fields from one of the rule's rivals.
fn request_near(
  choices: Choices,
  rules: [Rule],
  at: Int,
  rivals: Rivals,
  edit rng: random.Rng,
) -> Request {
  claim choices.hours.has(result.hour)

  var request = choices.any_request(edit rng)
  if rng.chance(rival_chance) and rivals.any_of(at, edit rng) is some(rival) {
    aim(choices, edit request, rules[rival], edit rng)
  }

  aim(choices, edit request, rules[at], edit rng)
  request
}

fn value_near(text: Str, edit rng: random.Rng) -> Text? {
  if rng.chance(exact_value_chance) { "{text}" } else { pick(lookalikes(text), edit rng) }
}

// The values that meet the conditions of two rivals. A field that neither mentions is left out if
// it may be, and the path is the shortest that will do, so that few other rules get in the way.
fn matching_both(choices: Choices, one: Rule, other: Rule) -> Choices {
  claim every hour in result.hours { choices.hours.has(hour) }

  var roles = Set<Text?>()
  if (one.roles else other.roles) is some(names) {
    shared = Set.of(other.roles else names)
    for name in names {
      if shared.has(name) { roles.add(name) }
    }
  } else {
    roles.add(none)
  }

  var hours = choices.hours.filter(hour => one.holds_at(hour) and other.holds_at(hour))
  if hours.has(none) { hours = [none] }

  is_longer = (one.prefix?.size else 0) > (other.prefix?.size else 0)
  path = if is_longer { one.prefix } else { other.prefix }

  Choices { roles: roles.keys(), paths: [path], hours }
}

// At most `count` requests whose verdict may depend on the order of two rules. Each pair of rules
// gets an equal share.
fn contested_requests(
  choices: Choices,
  rules: [Rule],
  rivals: Rivals,
  count: Int,
  edit rng: random.Rng,
) -> List<Request> {
  claim result.size <= max(count, 0)
  claim every request in result { choices.hours.has(request.hour) }

  var requests = List<Request>()
  pairs = rivals.overlapping_pairs(count, edit rng)
  for at, (one, other) in pairs {
    invariant requests.size <= if at == 0 { 0 } else { at * (count / pairs.size) }

    overlap = matching_both(choices, rules[one], rules[other])
    requests.append(overlap.some_requests(count / pairs.size, edit rng))
  }

  requests
}

// A role counts each time that it's listed.
spec fn listed_roles(rules: [Rule]) -> Int { rules.sum(rule => rule.roles?.size else 0) }

// A rule that names no hours is always in force, even for a request that has none.
spec fn is_in_force_at(rule: Rule, hour: Hour?) -> Bool {
  if rule.hours is some(window) { hour is some(number) and window.has(number) }
}

// Some hour is both among the chosen ones and among the rule's.
spec fn is_in_force(rule: Rule, chosen: Window?) -> Bool {
  any hour: Hour? { is_chosen(hour, chosen) and is_in_force_at(rule, hour) }
}

spec fn tries_each_role(requests: [Request], rule: Rule) -> Bool {
  if rule.roles is some(names) {
    every name in names {
      any request in requests { request.role == name and rule.matches(request) }
    }
  }
}

// A request for each role of each rule, which meets all of that rule's conditions. It's the
// smallest that does, so that few other rules get in the way.
fn role_requests(choices: Choices, rules: [Rule]) -> List<Request> {
  claim result.size <= listed_roles(rules)
  claim every request in result { choices.hours.has(request.hour) }
  claim every rule in rules {
    every hour: Hour? {
      if choices.hours.has(hour) and is_in_force_at(rule, hour) { tries_each_role(result, rule) }
    }
  }

  var requests = List<Request>()
  for at, rule in rules {
    invariant requests.size <= listed_roles(rules[..at])

    names = rule.roles else continue
    earliest = choices.hours.find_where(hour => rule.holds_at(hour)) else continue
    requests.append(names.map(role => Request {
      role,
      path: rule.prefix,
      hour: choices.hours[earliest],
    }))
  }

  requests
}

// Adds requests until there are `count`, which has to be fewer than the combinations.
fn fill(
  choices: Choices,
  edit requests: Set<Request>,
  count: Int,
  rules: [Rule],
  rivals: Rivals,
  edit rng: random.Rng,
) {
  claim requests.size == max(count, (old requests).size)
  claim every request in old requests { requests.has(request) }
  claim every request in requests {
    (old requests).has(request) or choices.hours.has(request.hour)
  }

  // The rules take turns. The requests near them can run out, so others are mixed in. Each of
  // those is new, which keeps the costly draws near a rule to about three for each request.
  var turns = List<Int>()
  while requests.size < count {
    if rules.is_empty() or rng.chance(unaimed_chance) {
      choices.add_new_request(edit requests, edit rng)
      continue
    }

    if turns.is_empty() {
      turns = List.filled_by(rules.size, at => at)
      rng.shuffle(edit turns)
    }

    turn = turns.pop() else panic("the turns were just refilled")
    requests.add(request_near(choices, rules, turn, rivals, edit rng))
  }
}

// Returns every combination of the fields' values if there are at most `count`, and otherwise that
// many different ones. If `hours` is given, each of them has one of those hours.
pub fn requests_for(rules: [Rule], count: Count, seed: Int, hours: Window?) -> List<Request> {
  claim coverage_of(rules, result, hours).is_sample()
    == (Choices.for_policy(rules, hours).combination_count() > count)

  // A sample has the size that was asked for, and a run that isn't called one leaves nothing out.
  claim if coverage_of(rules, result, hours).is_sample() {
    result.size == count and coverage_of(rules, result, hours).generated == count
  } else {
    every request: Request {
      if Choices.for_policy(rules, none).has(request) and is_chosen(request.hour, hours) {
        result.has(request)
      }
    }
  }

  // If half of a sample has room for them, it tries every rule with every role that it lists.
  claim if coverage_of(rules, result, hours).is_sample() and 2 * listed_roles(rules) <= count {
    every rule in rules {
      if is_in_force(rule, hours) { tries_each_role(result, rule) }
    }
  }

  // Nothing is spent on other hours.
  claim every request in result { is_chosen(request.hour, hours) }

  choices = Choices.for_policy(rules, hours)
  if choices.combination_count() <= count { return choices.every_request() }

  var rng = random.new(seed)
  rivals = Rivals.among(rules, choices.hours)
  var requests =
    Set.of(contested_requests(choices, rules, rivals, contested_share(count), edit rng))
  for_roles = role_requests(choices, rules)
  if for_roles.size <= listed_roles_share(count) { requests.extend(for_roles) }
  fill(choices, edit requests, count, rules, rivals, edit rng)

  sample = requests.keys()
  prove every request in sample { choices.hours.has(request.hour) }
  prove if 2 * listed_roles(rules) <= count {
    every request in for_roles { sample.has(request) }
  }

  prove every hour: Hour? { choices.hours.has(hour) == is_chosen(hour, hours) }
  prove every rule in rules {
    if is_in_force(rule, hours) { tries_each_role(for_roles, rule) }
  }

  prove if 2 * listed_roles(rules) <= count {
    every rule in rules {
      if tries_each_role(for_roles, rule) { tries_each_role(sample, rule) }
    }
  }

  sample
}
