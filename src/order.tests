test "a smaller form is smaller by its fields or its hour, whatever its text" (request: Request) {
  whole = size_of(request)
  expect request.smaller_forms()
    .all(part => (size_of(part).0, size_of(part).1) < (whole.0, whole.1))
}
