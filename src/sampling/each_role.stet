// Chooses the requests that try every rule with every role that it lists.
import ../combinations { Choices, is_chosen }
import ../policy { Rule, Window }
import ../request { Hour, Request }

// A role counts each time that it's listed.
pub spec fn listed_roles(rules: [Rule]) -> Int { rules.sum(rule => rule.roles?.size else 0) }

// A rule that names no hours is always in force, even for a request that has none.
spec fn is_in_force_at(rule: Rule, hour: Hour?) -> Bool {
  if rule.hours is some(window) { hour is some(number) and window.has(number) }
}

// Some hour is both among the chosen ones and among the rule's.
pub spec fn is_in_force(rule: Rule, chosen: Window?) -> Bool {
  any hour: Hour? { is_chosen(hour, chosen) and is_in_force_at(rule, hour) }
}

pub spec fn tries_each_role(requests: [Request], rule: Rule) -> Bool {
  if rule.roles is some(names) {
    every name in names {
      any request in requests { request.role == name and rule.matches(request) }
    }
  }
}

// Every rule that's in force at one of these hours is tried with each of its roles.
pub spec fn tries_rules_in_force(requests: [Request], rules: [Rule], hours: [Hour?]) -> Bool {
  every rule in rules {
    every hour: Hour? {
      if hours.has(hour) and is_in_force_at(rule, hour) { tries_each_role(requests, rule) }
    }
  }
}

// A request for each role of each rule, which meets all of that rule's conditions. It's the
// smallest that does, so that few other rules get in the way.
pub fn role_requests(choices: Choices, rules: [Rule]) -> List<Request> {
  claim result.size <= listed_roles(rules)
  claim every request in result { choices.hours.has(request.hour) }
  claim tries_rules_in_force(result, rules, choices.hours)

  var requests = List<Request>()
  for at, rule in rules {
    invariant requests.size <= listed_roles(rules[..at])

    names = rule.roles else continue
    earliest = choices.hours.find_where(hour => rule.holds_at(hour)) else continue
    requests.append(names.map(role => Request {
      role,
      path: rule.prefix,
      hour: choices.hours[earliest],
    }))
  }

  requests
}
