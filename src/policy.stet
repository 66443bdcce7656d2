// The direct reading of a policy, which the compiler's bytecode is checked against.
import ./request { Hour, Request, Verdict }

pub type EndHour = Int where 1 <= it <= 24

// From start:00 until just before end:00. It runs past midnight if the end is the smaller.
pub data Window { start: Hour, end: EndHour } where start != end

// A condition that's none holds for every request.
pub data Rule {
  line_number: Int,
  verdict: Verdict,
  roles: List<Text>? = none,
  prefix: Text? = none,
  hours: Window? = none,
}

// The line number is that of the deciding rule, or none if no rule matched.
pub data Decision { verdict: Verdict, line_number: Int? }

pub Window is Shown {
  fn text(self) -> Text { "{@start}-{@end}" }
}

// A policy and the command line both write a window as in 9-17.
pub Window is FromText {
  misfit = "must be hours such as 9-17, from 0 to 23 until a different one from 1 to 24"

  fn read(text: Str) -> Window? {
    (first, second) = text.cut('-')
    start = try Hour.of(try first.parse_digits(10))
    end = try EndHour.of(try (try second).parse_digits(10))
    if start == end { return none }
    Window { start, end }
  }
}

pub fn Window.has(self, hour: Hour) -> Bool {
  // On a clock face, going forward from the start reaches the hour before it reaches the end.
  claim result == ((hour - @start).floor_mod(24) <= (@end - 1 - @start).floor_mod(24))

  if @start < @end { @start <= hour < @end } else { hour >= @start or hour < @end }
}

// If there's no window, any hour fits, and so does an absent one.
pub fn fits_window(hour: Hour?, window: Window?) -> Bool {
  limit = window else return true
  hour is some(number) and limit.has(number)
}

pub fn Rule.matches(self, request: Request) -> Bool {
  claim result
    == ((if @roles is some(roles) { request.role is some(role) and roles.has(role) })
      and (if @prefix is some(prefix) { request.path is some(path) and path.starts_with(prefix) })
      and (if @hours is some(window) { request.hour is some(hour) and window.has(hour) }))

  if @roles is some(roles) {
    role = request.role else return false
    if not roles.has(role) { return false }
  }

  if @prefix is some(prefix) {
    path = request.path else return false
    if not path.starts_with(prefix) { return false }
  }

  @holds_at(request.hour)
}

// Says whether the rule's condition on hours holds, if it has one.
pub fn Rule.holds_at(self, hour: Hour?) -> Bool { fits_window(hour, @hours) }

pub fn decide(rules: [Rule], request: Request) -> Decision {
  // The first rule that matches decides.
  claim every at, rule in rules {
    if rule.matches(request) and (every earlier in 0..at { not rules[earlier].matches(request) }) {
      result == Decision { verdict: rule.verdict, line_number: rule.line_number }
    }
  }

  // A request that matches no rule is denied.
  claim if every rule in rules { not rule.matches(request) } {
    result == Decision { verdict: :deny, line_number: none }
  }

  // Nobody gets in without a rule that lets them in.
  claim if result.verdict == :allow {
    any rule in rules { rule.verdict == :allow and rule.matches(request) }
  }

  for rule in rules {
    if rule.matches(request) {
      return Decision { verdict: rule.verdict, line_number: rule.line_number }
    }
  }

  Decision { verdict: :deny, line_number: none }
}
