// Makes up the requests to check: every combination, or a sample if there are too many.
import random
import ./combinations { Choices, is_chosen }
import ./coverage { coverage_of }
import ./policy { Rule, Window }
import ./request { Request }
import ./sampling/contested { contested_requests }
import ./sampling/each_role {
  is_in_force, listed_roles, role_requests, tries_each_role, tries_rules_in_force,
}
import ./sampling/near_rules
import ./sampling/rivals { Rivals }

pub type Count = Int where it >= 1

// The most that each of the first two ways of choosing may take of a sample.
fn contested_share(count: Int) -> Int { count / 4 }
fn listed_roles_share(count: Int) -> Int { count / 2 }

// `count` different requests, chosen in three ways. There have to be more combinations than that.
fn sample_of(choices: Choices, rules: [Rule], count: Count, seed: Int) -> List<Request> {
  claim result.size == count
  claim every request in result { choices.hours.has(request.hour) }
  claim if 2 * listed_roles(rules) <= count { tries_rules_in_force(result, rules, choices.hours) }

  var rng = random.new(seed)
  rivals = Rivals.among(rules, choices.hours)
  var requests =
    Set.of(contested_requests(choices, rules, rivals, contested_share(count), edit rng))
  for_roles = role_requests(choices, rules)
  if for_roles.size <= listed_roles_share(count) { requests.extend(for_roles) }
  near_rules.fill(choices, edit requests, count, rules, rivals, edit rng)
  requests.keys()
}

// Returns every combination of the fields' values if there are at most `count`, and otherwise that
// many different ones. If `hours` is given, each of them has one of those hours.
pub fn requests_for(rules: [Rule], count: Count, seed: Int, hours: Window?) -> List<Request> {
  claim coverage_of(rules, result, hours).is_sample()
    == (Choices.for_policy(rules, hours).combination_count() > count)

  // A sample has the size that was asked for, and a run that isn't called one leaves nothing out.
  claim if coverage_of(rules, result, hours).is_sample() {
    result.size == count and coverage_of(rules, result, hours).generated == count
  } else {
    every request: Request {
      if Choices.for_policy(rules, none).has(request) and is_chosen(request.hour, hours) {
        result.has(request)
      }
    }
  }

  // If half of a sample has room for them, it tries every rule with every role that it lists.
  claim if coverage_of(rules, result, hours).is_sample() and 2 * listed_roles(rules) <= count {
    every rule in rules {
      if is_in_force(rule, hours) { tries_each_role(result, rule) }
    }
  }

  // Nothing is spent on other hours.
  claim every request in result { is_chosen(request.hour, hours) }

  choices = Choices.for_policy(rules, hours)
  if choices.combination_count() <= count { return choices.every_request() }
  sample_of(choices, rules, count, seed)
}
