import random
import ../drawn_policies { Prefix, Role, DrawnRules, rules_of }
import ../parser
import ../request { Request }

// With at most 6 rules, 100 draws come across every rival.
fn Rivals.of_rule(self, at: Int) -> List<Int> {
  var rng = random.new(0), found = Set<Int>()
  for _ in 0..100 {
    if @any_of(at, edit rng) is some(rival) { found.add(rival) }
  }

  found.keys().sorted()
}

test "rules are rivals if they give opposite verdicts for some role and path" {
  rules = parser.parse("""
    allow role a,b path /x/
    deny role b path /x/y
    deny path /
    deny role c
    deny path /y
    allow
    """)

  expect Rivals.among(rules, []).of_rule(0) == [1, 2]
}

// Tries each role and path that a drawn rule can name.
fn conflict_at(one: Rule, other: Rule, hour: Hour?) -> Bool {
  one.verdict != other.verdict and Role.all.any(role => Prefix.all.any(prefix => {
    request = Request { role: role.text, path: prefix.text, hour }
    one.matches(request) and other.matches(request)
  }))
}

test "a rule's rivals are those that it would conflict with if neither had hours" (
  written: DrawnRules,
) {
  rules = rules_of(written)
  rivals = Rivals.among(rules, [])
  all_day = rules.map(rule => Rule { ..rule, hours: none })
  for at, rule in all_day {
    expect rivals.of_rule(at)
      == List.filled_by(rules.size, n => n).filter(n => conflict_at(rule, all_day[n], none))
  }
}

test "the overlapping pairs are the closest of those that conflict at one of the hours" (
  written: DrawnRules,
  hours: List<Hour>,
  limit: u8,
  seed: Int,
) {
  rules = rules_of(written)
  var expected = List<(Int, Int)>(), rng = random.new(seed)
  for distance in 1..rules.size {
    for at in 0..rules.size - distance {
      if hours.any(hour => conflict_at(rules[at], rules[at + distance], hour)) {
        expected.push((at, at + distance))
      }
    }
  }

  found = Rivals.among(rules, hours.map(hour => some(hour))).overlapping_pairs(limit, edit rng)
  expect found.all(pair => expected.has(pair)) and Set.of(found).size == found.size
  expect found.map(((a, b)) => b - a) == expected.first_items(limit).map(((a, b)) => b - a)
}
