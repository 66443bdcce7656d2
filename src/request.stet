// What a service asks about, and what it's told.

pub type Verdict = allow | deny
pub type Hour = Int where 0 <= it <= 23

// Any field may be absent. A condition on an absent field doesn't hold.
pub data Request { role: Text? = none, path: Text? = none, hour: Hour? = none }

// Fewer fields rank lower, and then an earlier hour does.
pub fn Request.rank(self) -> Int {
  role = if @role is none { 0 } else { 24 }
  path = if @path is none { 0 } else { 24 }
  hour = if @hour is some(number) { 24 + number } else { 0 }
  role + path + hour
}

spec fn field_count(request: Request) -> Int {
  [request.role is not none, request.path is not none, request.hour is not none].count(has => has)
}

// The smaller request has fewer fields, then the earlier hour, the shorter path and the shorter
// role. In those last three, an absent field counts as 0.
pub spec fn is_smaller(a: Request, b: Request) -> Bool {
  (field_count(a), a.hour else 0, a.path?.size else 0, a.role?.size else 0)
    < (field_count(b), b.hour else 0, b.path?.size else 0, b.role?.size else 0)
}

spec fn sorts_before(a: Text?, b: Text?) -> Bool {
  b is some(later) and (if a is some(earlier) { earlier < later })
}

// A summary's order, in which a tie goes by the path and then the role, with an absent field first.
pub spec fn comes_before(a: Request, b: Request) -> Bool {
  if is_smaller(a, b) or is_smaller(b, a) { return is_smaller(a, b) }
  if a.path != b.path { sorts_before(a.path, b.path) } else { sorts_before(a.role, b.role) }
}

// What's left of `whole` after dropping some of its fields, moving its hour toward zero, or both.
pub spec fn is_reduction(part: Request, whole: Request) -> Bool {
  part != whole
    and (part.role is none or part.role == whole.role)
    and (part.path is none or part.path == whole.path)
    and (if part.hour is some(lower) { whole.hour is some(hour) and lower <= hour })
}

// There are at most 99.
pub fn Request.reductions(self) -> List<Request> {
  claim every part: Request { result.has(part) == is_reduction(part, self) }

  var found = Set<Request>()
  hour_count = if @hour is some(hour) { hour + 1 } else { 0 }
  add_subsets(Request { ..self, hour: none }, edit found)
  for hour in 0..hour_count {
    invariant every part: Request {
      found.has(part)
        == ((part == self or is_reduction(part, self))
          and (if part.hour is some(lower) { lower < hour }))
    }

    add_subsets(Request { ..self, hour }, edit found)
  }

  _ = found.swap_remove(self)
  found.keys()
}

// Adds the request with and without its role and its path.
fn add_subsets(request: Request, edit found: Set<Request>) {
  found.add(Request { ..request, role: none, path: none })
  found.add(Request { ..request, role: none })
  found.add(Request { ..request, path: none })
  found.add(request)
}
