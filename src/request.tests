test "a reduction drops fields or lowers the hour" {
  expect Request {}.reductions().is_empty()
  expect Request { role: "a", path: "/b", hour: 23 }.reductions().size == 99
  expect Set.of(Request { role: "a", hour: 1 }.reductions()) == Set.of([
    Request {},
    Request { role: "a" },
    Request { hour: 0 },
    Request { hour: 1 },
    Request { role: "a", hour: 0 },
  ])
}
