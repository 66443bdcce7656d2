// Makes up requests from the values that a policy names, and from near misses of them.
import random
import ./policy { Rule }
import ./request { Hour, Request }

pub type Count = Int where it >= 1

// The values to choose from for each field.
type Choices { roles: List<Text?>, paths: List<Text?>, hours: List<Hour?> }

// The text itself, and others that a careless comparison could take for it.
fn lookalikes(text: Str) -> List<Text?> {
  var shorter: Text = text
  _ = shorter.pop()
  ["{text}", "{text}x", "/x{text}", shorter, text.upper_ascii()]
}

// The hours on both sides of a boundary.
fn hours_around(boundary: Int) -> List<Hour?> {
  [(boundary - 1).floor_mod(24), boundary.floor_mod(24)]
}

// No rule can name an empty role or path, so those stand for the ones that a policy doesn't know.
fn Choices.for_policy(rules: [Rule]) -> Choices {
  var roles = Set<Text?>(), paths = Set<Text?>(), hours: List<Hour?> = [none]
  roles.extend([none, ""])
  paths.extend([none, ""])
  for hour in 0..24 { hours.push(hour) }

  for rule in rules {
    if rule.roles is some(names) {
      for name in names { roles.extend(lookalikes(name)) }
    }

    if rule.prefix is some(prefix) { paths.extend(lookalikes(prefix)) }
  }

  Choices { roles: roles.keys(), paths: paths.keys(), hours }
}

fn Choices.combination_count(self) -> i128 { i128(@roles.size) * @paths.size * @hours.size }

fn Choices.every_request(self) -> List<Request> {
  var requests = List<Request>()
  for role in @roles {
    for path in @paths {
      for hour in @hours { requests.push(Request { role, path, hour }) }
    }
  }

  requests
}

fn pick<T: Copy>(items: [T], edit rng: random.Rng) -> T { items[rng.below(items.size)] }

fn Choices.any_request(self, edit rng: random.Rng) -> Request {
  Request {
    role: pick(@roles, edit rng),
    path: pick(@paths, edit rng),
    hour: pick(@hours, edit rng),
  }
}

// Moves a request to match the rule or just miss it, which in a large policy would hardly ever come
// up by chance. The fields that the rule doesn't mention are left alone.
fn aim(edit request: Request, rule: Rule, edit rng: random.Rng) {
  if rule.roles is some(names) { request.role = value_near(pick(names, edit rng), edit rng) }
  if rule.prefix is some(prefix) { request.path = value_near(prefix, edit rng) }
  if rule.hours is some(window) {
    request.hour = pick(hours_around(window.start) + hours_around(window.end), edit rng)
  }
}

// Says whether two rules give opposite verdicts for some role and path, so that their order may
// matter.
fn are_rivals(one: Rule, other: Rule) -> Bool {
  if one.verdict == other.verdict { return false }
  if one.prefix is some(a) and other.prefix is some(b) {
    if not a.starts_with(b) and not b.starts_with(a) { return false }
  }

  if one.roles is some(a) and other.roles is some(b) { a.any(role => b.has(role)) } else { true }
}

// Half of these requests take their other fields from one of the rule's rivals.
fn Choices.request_near(self, rule: Rule, rules: [Rule], edit rng: random.Rng) -> Request {
  var request = @any_request(edit rng)
  if rng.chance(0.5) {
    rivals = rules.filter(other => are_rivals(rule, other))
    if rng.choice(rivals) is some(rival) { aim(edit request, rival, edit rng) }
  }

  aim(edit request, rule, edit rng)
  request
}

fn value_near(text: Str, edit rng: random.Rng) -> Text? {
  if rng.chance(0.75) { "{text}" } else { pick(lookalikes(text), edit rng) }
}

// Returns every combination of the fields' values if there are at most `count`, and otherwise that
// many different ones.
pub fn requests_for(rules: [Rule], count: Count, seed: Int) -> List<Request> {
  choices = Choices.for_policy(rules)
  if choices.combination_count() <= count { return choices.every_request() }

  // The rules take turns. The requests near them can run out, so others are mixed in.
  var rng = random.new(seed), requests = Set<Request>(), turns = List<Int>()
  while requests.size < count {
    if rules.is_empty() or rng.chance(0.25) {
      requests.add(choices.any_request(edit rng))
      continue
    }

    if turns.is_empty() {
      turns = List.filled_by(rules.size, at => at)
      rng.shuffle(edit turns)
    }

    turn = turns.pop() else panic("the turns were just refilled")
    requests.add(choices.request_near(rules[turn], rules, edit rng))
  }

  requests.keys()
}
