// Fills the rest of a sample, mostly with requests that match a rule or just miss it.
import random
import ../combinations { Choices, lookalikes, pick }
import ../policy { Rule }
import ../request { Hour, Request }
import ./rivals { Rivals }

// The chance that a request comes from all the combinations, and isn't aimed at a rule.
const unaimed_chance = 0.25

// The chance that a request is first aimed at one of its rule's rivals.
const rival_chance = 0.5

// The chance that an aimed role or path is taken as written, and not drawn from its lookalikes.
const exact_value_chance = 0.75

// The hours on both sides of a boundary.
fn hours_around(boundary: Int) -> List<Hour?> {
  [(boundary - 1).floor_mod(24), boundary.floor_mod(24)]
}

fn value_near(text: Str, edit rng: random.Rng) -> Text? {
  if rng.chance(exact_value_chance) { "{text}" } else { pick(lookalikes(text), edit rng) }
}

// Moves a request to match the rule or just miss it, which in a large policy would hardly ever come
// up by chance. The fields that the rule doesn't mention are left alone, and so is the hour if
// none of the chosen ones is at an edge of the rule's.
fn aim(choices: Choices, edit request: Request, rule: Rule, edit rng: random.Rng) {
  claim request.hour == old request.hour or choices.hours.has(request.hour)

  if rule.roles is some(names) { request.role = value_near(pick(names, edit rng), edit rng) }
  if rule.prefix is some(prefix) { request.path = value_near(prefix, edit rng) }
  if rule.hours is some(window) {
    edges = (hours_around(window.start) + hours_around(window.end)).filter(
      hour => choices.hours.has(hour)
    )
    if not edges.is_empty() { request.hour = pick(edges, edit rng) }
  }
}

// Some of these requests take their other fields from one of the rule's rivals.
fn request_near(
  choices: Choices,
  rules: [Rule],
  at: Int,
  rivals: Rivals,
  edit rng: random.Rng,
) -> Request {
  claim choices.hours.has(result.hour)

  var request = choices.any_request(edit rng)
  if rng.chance(rival_chance) and rivals.any_of(at, edit rng) is some(rival) {
    aim(choices, edit request, rules[rival], edit rng)
  }

  aim(choices, edit request, rules[at], edit rng)
  request
}

// Adds requests until there are `count`, which has to be fewer than the combinations.
pub fn fill(
  choices: Choices,
  edit requests: Set<Request>,
  count: Int,
  rules: [Rule],
  rivals: Rivals,
  edit rng: random.Rng,
) {
  claim requests.size == max(count, (old requests).size)
  claim every request in old requests { requests.has(request) }
  claim every request in requests {
    (old requests).has(request) or choices.hours.has(request.hour)
  }

  // The rules take turns. The requests near them can run out, so others are mixed in. Each of
  // those is new, which keeps the costly draws near a rule to about three for each request.
  var turns = List<Int>()
  while requests.size < count {
    if rules.is_empty() or rng.chance(unaimed_chance) {
      choices.add_new_request(edit requests, edit rng)
      continue
    }

    if turns.is_empty() {
      turns = List.filled_by(rules.size, at => at)
      rng.shuffle(edit turns)
    }

    turn = turns.pop() else panic("the turns were just refilled")
    requests.add(request_near(choices, rules, turn, rivals, edit rng))
  }
}
