// Finds the rules that give opposite verdicts for some role and path, so that their order may
// matter. That can mean comparing every pair, so each rule is first cut down to an outline.
import random
import ../policy { Rule }
import ../request { Hour, Verdict }

// `roles` are sorted numbers, and leave out any role that no opposite rule lists. `hours` has a bit
// for each of the hours to try at which the rule is in force.
type Outline { verdict: Verdict, prefix: Text?, roles: List<Int>?, hours: u32 }

// Rules are known by their positions in the policy.
pub type Rivals { outlines: List<Outline> }

pub fn Rivals.among(rules: [Rule], hours: [Hour?]) -> Rivals {
  numbers = number_contested_roles(rules)
  outlines = rules.map(rule => Outline {
    verdict: rule.verdict,
    prefix: rule.prefix,
    roles: rule.roles.map(names => names.filter_map(name => numbers.get(name)).sorted()),
    hours: hour_bits(rule, hours),
  })

  Rivals { outlines }
}

// Numbers the roles that are listed both by an allow rule and by a deny rule.
fn number_contested_roles(rules: [Rule]) -> Map<Text, Int> {
  var denied = Set<Text>(), numbers = Map<Text, Int>()
  for rule in rules {
    if rule.verdict == :deny and rule.roles is some(names) { denied.extend(names) }
  }

  for rule in rules {
    if rule.verdict == :allow and rule.roles is some(names) {
      for name in names {
        if denied.has(name) and not numbers.has(name) { numbers[name] = numbers.size }
      }
    }
  }

  numbers
}

fn hour_bits(rule: Rule, hours: [Hour?]) -> u32 {
  var bits: u32 = 0
  for hour in hours {
    if hour is some(number) and rule.holds_at(hour) { bits |= u32(1) << number }
  }

  bits
}

// Both lists are sorted. Roles that are listed together get numbers in a row, so the ends of the
// lists often settle it.
fn have_common_item(one: [Int], other: [Int]) -> Bool {
  if one.is_empty() or other.is_empty() { return false }
  if one[one.size - 1] < other[0] or other[other.size - 1] < one[0] { return false }

  var i = 0, j = 0
  while i < one.size and j < other.size {
    if one[i] == other[j] { return true }
    if one[i] < other[j] { i += 1 } else { j += 1 }
  }

  false
}

fn are_rivals(one: Outline, other: Outline) -> Bool {
  if one.verdict == other.verdict { return false }
  if one.prefix is some(a) and other.prefix is some(b) {
    if not a.starts_with(b) and not b.starts_with(a) { return false }
  }

  if one.roles is some(a) and other.roles is some(b) { have_common_item(a, b) } else { true }
}

// One of a rule's rivals, whatever their hours, if it has any. It's the next after a random place.
pub fn Rivals.any_of(self, at: Int, edit rng: random.Rng) -> Int? {
  rule = @outlines[at]
  start = rng.below(@outlines.size)
  if @outlines[start..].find_where(other => are_rivals(rule, other)) is some(offset) {
    return start + offset
  }

  @outlines[..start].find_where(other => are_rivals(rule, other))
}

// Up to `limit` pairs of rivals that are in force at the same hour. The closest pairs come first.
pub fn Rivals.overlapping_pairs(self, limit: Int, edit rng: random.Rng) -> List<(Int, Int)> {
  var found = List<(Int, Int)>(), starts = List.filled_by(@outlines.size, at => at)
  rng.shuffle(edit starts)
  for distance in 1..@outlines.size {
    for at in starts {
      if found.size >= limit { return found }
      one = @outlines[at]
      later = @outlines.get(at + distance) else continue
      if (one.hours & later.hours) != 0 and are_rivals(one, later) {
        found.push((at, at + distance))
      }
    }
  }

  found
}
