// What a service asks about, and what it's told.

pub type Verdict = allow | deny
pub type Hour = Int where 0 <= it <= 23

// Any field may be absent. A condition on an absent field doesn't hold.
pub data Request { role: Text? = none, path: Text? = none, hour: Hour? = none }

// What's left of `whole` after dropping some of its fields, moving its hour toward zero, or both.
pub spec fn is_smaller_form(part: Request, whole: Request) -> Bool {
  part != whole
    and (part.role is none or part.role == whole.role)
    and (part.path is none or part.path == whole.path)
    and (if part.hour is some(lower) { whole.hour is some(hour) and lower <= hour })
}

// There are at most 99.
pub fn Request.smaller_forms(self) -> List<Request> {
  claim every part: Request { result.has(part) == is_smaller_form(part, self) }

  var found = Set<Request>()
  hour_count = if @hour is some(hour) { hour + 1 } else { 0 }
  add_subsets(Request { ..self, hour: none }, edit found)
  for hour in 0..hour_count {
    invariant every part: Request {
      found.has(part)
        == ((part == self or is_smaller_form(part, self))
          and (if part.hour is some(lower) { lower < hour }))
    }

    add_subsets(Request { ..self, hour }, edit found)
  }

  _ = found.swap_remove(self)
  found.keys()
}

// Adds the request with and without its role and its path.
fn add_subsets(request: Request, edit found: Set<Request>) {
  found.add(Request { ..request, role: none, path: none })
  found.add(Request { ..request, role: none })
  found.add(Request { ..request, path: none })
  found.add(request)
}
