test "a smaller form drops fields or lowers the hour" {
  expect Request {}.smaller_forms().is_empty()
  expect Request { role: "a", path: "/b", hour: 23 }.smaller_forms().size == 99
  expect Set.of(Request { role: "a", hour: 1 }.smaller_forms()) == Set.of([
    Request {},
    Request { role: "a" },
    Request { hour: 0 },
    Request { hour: 1 },
    Request { role: "a", hour: 0 },
  ])
}
