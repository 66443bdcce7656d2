// Chooses requests that match both an allow rule and a deny rule.
import random
import ../combinations { Choices }
import ../policy { Rule }
import ../request { Request }
import ./rivals { Rivals }

// The values that meet the conditions of two rivals. A field that neither mentions is left out if
// it may be, and the path is the shortest that will do, so that few other rules get in the way.
fn matching_both(choices: Choices, one: Rule, other: Rule) -> Choices {
  claim every hour in result.hours { choices.hours.has(hour) }

  var roles = Set<Text?>()
  if (one.roles else other.roles) is some(names) {
    shared = Set.of(other.roles else names)
    for name in names {
      if shared.has(name) { roles.add(name) }
    }
  } else {
    roles.add(none)
  }

  var hours = choices.hours.filter(hour => one.holds_at(hour) and other.holds_at(hour))
  if hours.has(none) { hours = [none] }

  is_longer = (one.prefix?.size else 0) > (other.prefix?.size else 0)
  path = if is_longer { one.prefix } else { other.prefix }

  Choices { roles: roles.keys(), paths: [path], hours }
}

// At most `count` requests whose verdict may depend on the order of two rules. Each pair of rules
// gets an equal share.
pub fn contested_requests(
  choices: Choices,
  rules: [Rule],
  rivals: Rivals,
  count: Int,
  edit rng: random.Rng,
) -> List<Request> {
  claim result.size <= max(count, 0)
  claim every request in result { choices.hours.has(request.hour) }

  var requests = List<Request>()
  pairs = rivals.overlapping_pairs(count, edit rng)
  for at, (one, other) in pairs {
    invariant requests.size <= if at == 0 { 0 } else { at * (count / pairs.size) }

    overlap = matching_both(choices, rules[one], rules[other])
    requests.append(overlap.some_requests(count / pairs.size, edit rng))
  }

  requests
}
