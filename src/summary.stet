// Sorts the requests that failed into a summary's entries.
part proofs/summary

import ./bytecode { Fault }
import ./cross_check { Outcome, Outcomes, has_alike_smaller_form, has_failed, is_minimal }
import ./order { comes_before, size_and_text_of, sorted_by_size_and_text }
import ./policy { Decision, Rule }
import ./request { Request, is_smaller_form }

// What an entry's requests have in common: the rules' decision, or the example that they shrink to.
pub type Cause = disagreed(Decision) | crashed(Request) | bad_bytecode(Fault, Request)

// There's no example if each of the requests shrinks to a disagreement in another entry.
pub data Entry { cause: Cause, count: Int, example: Request? }

pub spec fn Cause.outcome(self) -> Outcome {
  match self {
    :disagreed(_) => :disagreed
    :crashed(_) => :crashed
    :bad_bytecode(fault, _) => :bad_bytecode(fault)
  }
}

// The smallest of the request and those of its smaller forms that have the same outcome.
fn smallest_alike(outcomes: Outcomes, request: Request) -> Request {
  claim result == request or is_smaller_form(result, request)
  claim outcomes.get(result) == outcomes.get(request)
  claim not has_alike_smaller_form(outcomes, result)
  claim every part: Request {
    if is_smaller_form(part, request) and outcomes.get(part) == outcomes.get(request) {
      not comes_before(part, result)
    }
  }

  outcome = outcomes.get(request)
  alike = request.smaller_forms().filter(part => outcomes.get(part) == outcome)
  alike.min_by(part => size_and_text_of(part)) else request
}

// It's none if the request didn't fail.
fn cause_of(rules: [Rule], outcomes: Outcomes, request: Request) -> Cause? {
  claim (result is not none) == has_failed(outcomes, request)
  claim if result is some(cause) { outcomes.get(request) == cause.outcome() }
  claim if result is some(:disagreed(decision)) { decision == policy.decide(rules, request) }
  claim if result is some(:crashed(example) | :bad_bytecode(_, example)) {
    example == smallest_alike(outcomes, request)
  }

  match try outcomes.get(request) {
    :agreed | :unchecked => none
    :disagreed => :disagreed(policy.decide(rules, request))
    :crashed => :crashed(smallest_alike(outcomes, request))
    :bad_bytecode(fault) => :bad_bytecode(fault, smallest_alike(outcomes, request))
  }
}

fn example_among(outcomes: Outcomes, requests: [Request]) -> Request? {
  claim (result is none) == every request in requests { has_alike_smaller_form(outcomes, request) }
  claim if result is some(example) {
    requests.has(example)
      and not has_alike_smaller_form(outcomes, example)
      and every request in requests {
        has_alike_smaller_form(outcomes, request) or not comes_before(request, example)
      }
  }

  sorted_by_size_and_text(requests).first_where(request => is_minimal(outcomes, request))
}

fn entry_for(outcomes: Outcomes, cause: Cause, requests: [Request]) -> Entry {
  Entry { cause, count: requests.size, example: example_among(outcomes, requests) }
}

// The entry counts just the requests that have its cause. Its example is the smallest of those that
// has no smaller form like it. For a crash or bad bytecode, it's the one that they all shrink to.
pub spec fn is_right(rules: [Rule], outcomes: Outcomes, entry: Entry) -> Bool {
  opaque
  entry.count > 0
    and entry.count
      == outcomes.keys().count(request => cause_of(rules, outcomes, request) == entry.cause)
    and (if entry.example is some(example) {
      cause_of(rules, outcomes, example) == entry.cause
        and outcomes.get(example) == entry.cause.outcome()
        and not has_alike_smaller_form(outcomes, example)
    })
    and (every request, _ in outcomes {
      if cause_of(rules, outcomes, request) == entry.cause
          and not has_alike_smaller_form(outcomes, request) {
        entry.example is some(example) and not comes_before(request, example)
      }
    })
    and (if entry.cause is :crashed(example) | :bad_bytecode(_, example) {
      entry.example == example
    })
}

pub spec fn total_of(found: [Entry], kind: Outcome) -> Int {
  found.sum(entry => if entry.cause.outcome() == kind { entry.count } else { 0 })
}

type Section = wrongly_allowed | no_rule_matches | wrongly_denied | crashes | bad_bytecode

// Entries go by their sections, and then by their lines or their examples.
fn Cause.place(self) -> (Section, Int, Request) {
  match self {
    :disagreed(decision) => match (decision.verdict, decision.line_number) {
      (:deny, some(line)) => (:wrongly_allowed, line, Request {})
      (:allow, some(line)) => (:wrongly_denied, line, Request {})
      (_, none) => (:no_rule_matches, 0, Request {})
    }
    :crashed(example) => (:crashes, 0, example)
    :bad_bytecode(_, example) => (:bad_bytecode, 0, example)
  }
}

// The entries, in the order that they're printed.
pub fn entries(rules: [Rule], outcomes: Outcomes) -> List<Entry> {
  claim every entry in result { is_right(rules, outcomes, entry) }

  // After shrinking, no example passes for minimal because a smaller form was left out.
  claim if cross_check.is_shrunk(rules, outcomes) {
    every entry in result {
      if entry.example is some(example) { cross_check.has_every_smaller_form(outcomes, example) }
    }
  } by {
    examples_are_shrunk(rules, outcomes, result)
  }

  // Each request that failed is counted in exactly one entry.
  claim every request, _ in outcomes {
    if cause_of(rules, outcomes, request) is some(cause) {
      result.count(entry => entry.cause == cause) == 1
    }
  }

  // So the entries of each kind add up to the requests of that kind.
  claim every kind: Outcome {
    if kind is :disagreed | :crashed | :bad_bytecode(_) {
      total_of(result, kind) == outcomes.count((_, outcome) => outcome == kind)
    }
  }

  // No wrong verdict is hidden, and nor is the line that should have decided it.
  claim every request, outcome in outcomes {
    if outcome == :disagreed {
      any entry in result { entry.cause == :disagreed(policy.decide(rules, request)) }
    }
  }

  groups = outcomes.keys().group_by(request => cause_of(rules, outcomes, request))
  listed = groups.entry_list()
  var found = List<Entry>()
  for at, group in listed {
    invariant every entry in found { is_right(rules, outcomes, entry) }
    invariant every cause: Cause {
      found.count(entry => entry.cause == cause) == Int(any i in 0..at { listed[i].key == cause })
    }

    invariant every kind: Outcome {
      if kind is :disagreed | :crashed | :bad_bytecode(_) {
        total_of(found, kind)
          == listed[..at].sum(done => done.value.sum(request => weight(outcomes, request, kind)))
      }
    }

    prove identical(group.value, members(rules, outcomes, group.key))
    proof group_has_one_kind(rules, outcomes, group.key)
    cause = group.key else continue
    proof group_makes_its_entry(rules, outcomes, cause, group.value)
    found.push(entry_for(outcomes, cause, group.value))
  }

  prove every kind: Outcome {
    if kind is :disagreed | :crashed | :bad_bytecode(_) {
      total_of(found, kind) == outcomes.count((_, outcome) => outcome == kind)
    }
  } by {
    sum_by_groups(
      outcomes.keys(),
      request => cause_of(rules, outcomes, request),
      groups,
      request => weight(outcomes, request, kind),
    )
    weights_add_up(outcomes, kind)
  }

  prove every request, _ in outcomes { groups.has(cause_of(rules, outcomes, request)) }
  prove every cause: Cause {
    if groups.has(cause) { found.count(entry => entry.cause == cause) == 1 }
  }

  prove every request, _ in outcomes {
    if cause_of(rules, outcomes, request) is some(cause) {
      found.count(entry => entry.cause == cause) == 1
    }
  }

  found.sorted_by(entry => {
    (section, line, example) = entry.cause.place()
    (Int(section), line, size_and_text_of(example))
  })
}
