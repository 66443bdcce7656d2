// The two orders of requests. Both put the smaller first, and they differ only in a tie:
// - The plain report goes by size alone, and keeps a tie in the order that it was met.
// - A summary goes by size and then by text, so it doesn't matter which was met first.
import ./request { Request, is_smaller_form }

spec fn field_count(request: Request) -> Int {
  [request.role is not none, request.path is not none, request.hour is not none].count(has => has)
}

// The smaller request has fewer fields, then the earlier hour, the shorter path and the shorter
// role. In those last three, an absent field counts as 0.
pub spec fn is_smaller(a: Request, b: Request) -> Bool {
  (field_count(a), a.hour else 0, a.path?.size else 0, a.role?.size else 0)
    < (field_count(b), b.hour else 0, b.path?.size else 0, b.role?.size else 0)
}

// The plain report's key to sort by. Different requests can have the same one.
pub fn size_of(request: Request) -> (Int, Int, Int, Int) {
  fields =
    Int(request.role is not none) + Int(request.path is not none) + Int(request.hour is not none)
  (fields, request.hour else 0, request.path?.size else 0, request.role?.size else 0)
}

pub proof fn size_of_puts_the_smaller_first(a: Request, b: Request) {
  claim (size_of(a) < size_of(b)) == is_smaller(a, b)
}

spec fn sorts_before(a: Text?, b: Text?) -> Bool {
  b is some(later) and (if a is some(earlier) { earlier < later })
}

// A summary's order, in which a tie goes by the path and then the role, with an absent field first.
pub spec fn comes_before(a: Request, b: Request) -> Bool {
  if is_smaller(a, b) or is_smaller(b, a) { return is_smaller(a, b) }
  if a.path != b.path { sorts_before(a.path, b.path) } else { sorts_before(a.role, b.role) }
}

// A summary's key to sort by. No two requests have the same one.
pub fn size_and_text_of(request: Request) -> ((Int, Int, Int, Int), (Bool, Text), (Bool, Text)) {
  (size_of(request), absent_first(request.path), absent_first(request.role))
}

fn absent_first(field: Text?) -> (Bool, Text) { (field is not none, field else "") }

pub proof fn size_and_text_give_the_summarys_order(a: Request, b: Request) {
  claim (size_and_text_of(a) < size_and_text_of(b)) == comes_before(a, b)
  claim (size_and_text_of(a) == size_and_text_of(b)) == (a == b)
  claim if is_smaller_form(a, b) { size_and_text_of(a) < size_and_text_of(b) }
}

pub fn sorted_by_size_and_text(requests: [Request]) -> List<Request> {
  claim every request: Request { result.has(request) == requests.has(request) }
  claim every at, request in result {
    every earlier in 0..at { not comes_before(request, result[earlier]) }
  }

  requests.sorted_by(request => size_and_text_of(request))
}
