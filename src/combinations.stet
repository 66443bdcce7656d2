// The combinations of a policy's roles and paths, near misses of them, and the hours to try.
import random
import ./policy { Rule, Window, fits_window }
import ./request { Hour, Request }

// The values to choose from for each field.
pub data Choices { roles: List<Text?>, paths: List<Text?>, hours: List<Hour?> }

// The text itself, and others that a careless comparison could take for it.
pub fn lookalikes(text: Str) -> List<Text?> {
  var shorter: Text = text
  _ = shorter.pop()
  ["{text}", "{text}x", "/x{text}", shorter, text.upper_ascii()]
}

// A request can lack an hour only if no hours were chosen.
pub spec fn is_chosen(hour: Hour?, chosen: Window?) -> Bool {
  if chosen is some(window) { hour is some(number) and window.has(number) }
}

fn hours_to_try(chosen: Window?) -> List<Hour?> {
  claim every hour: Hour? { result.has(hour) == is_chosen(hour, chosen) }

  var hours = List<Hour?>()
  if fits_window(none, chosen) { hours.push(none) }
  for hour in 0..24 {
    invariant every other: Hour? {
      hours.has(other) == (is_chosen(other, chosen) and (other else -1) < hour)
    }

    if fits_window(hour, chosen) { hours.push(hour) }
  }

  hours
}

// No rule can name an empty role or path, so those stand for the ones that a policy doesn't know.
pub fn Choices.for_policy(rules: [Rule], hours: Window?) -> Choices {
  var roles = Set<Text?>(), paths = Set<Text?>()
  roles.extend([none, ""])
  paths.extend([none, ""])

  for rule in rules {
    if rule.roles is some(names) {
      for name in names { roles.extend(lookalikes(name)) }
    }

    if rule.prefix is some(prefix) { paths.extend(lookalikes(prefix)) }
  }

  Choices { roles: roles.keys(), paths: paths.keys(), hours: hours_to_try(hours) }
}

pub fn Choices.combination_count(self) -> i128 { i128(@roles.size) * @paths.size * @hours.size }

pub spec fn Choices.has(self, request: Request) -> Bool {
  @roles.has(request.role) and @paths.has(request.path) and @hours.has(request.hour)
}

pub fn Choices.every_request(self) -> List<Request> {
  claim result.size == @combination_count()
  claim every request: Request {
    if @has(request) { result.has(request) }
  }

  claim every request in result { @hours.has(request.hour) }

  var requests = List<Request>()
  for role_at, role in @roles {
    for path_at, path in @paths {
      invariant requests.size == (role_at * @paths.size + path_at) * @hours.size

      requests.append(@hours.map(hour => Request { role, path, hour }))
    }
  }

  requests
}

pub fn pick<T: Copy>(items: [T], edit rng: random.Rng) -> T { items[rng.below(items.size)] }

pub fn Choices.any_request(self, edit rng: random.Rng) -> Request {
  claim @hours.has(result.hour)

  Request {
    role: pick(@roles, edit rng),
    path: pick(@paths, edit rng),
    hour: pick(@hours, edit rng),
  }
}

// Some combination has to be missing from `requests`.
pub fn Choices.add_new_request(self, edit requests: Set<Request>, edit rng: random.Rng) {
  claim requests.size == (old requests).size + 1
  claim every request in old requests { requests.has(request) }
  claim every request in requests { (old requests).has(request) or @hours.has(request.hour) }

  loop {
    if requests.add(@any_request(edit rng)) { return }
  }
}

// `count` different requests, or all of them if there are no more than that.
pub fn Choices.some_requests(self, count: Size, edit rng: random.Rng) -> List<Request> {
  claim result.size <= count
  claim every request in result { @hours.has(request.hour) }

  if @combination_count() <= count { return @every_request() }
  var requests = Set<Request>()
  while requests.size < count { @add_new_request(edit requests, edit rng) }
  requests.keys()
}
