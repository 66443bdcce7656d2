import ./compiler { Answer }
import ./parser

fn report_of(source: Str, requests: [Request], compile: fn(Request) -> Answer) -> List<Text> {
  rules = parser.parse(source)
  text(rules, cross_check.run(rules, requests, compile)).lines().map(line => "{line}")
}

test "a run with nothing wrong has only its totals" {
  expect report_of("", [Request {}], _ => :code([:answer(:deny)]))
    == ["1 request: 1 agreed, 0 disagreed, 0 crashed, 0 got bad bytecode"]
}

test "a disagreement names the line that decides" {
  expect report_of("# all\nallow", [Request { role: "a" }], _ => :code([:answer(:deny)])) == [
    "smallest disagreement: (no fields)",
    "  the rules say allow (line 2), but the bytecode says deny",
    "2 requests: 0 agreed, 2 disagreed, 0 crashed, 0 got bad bytecode",
  ]
}

test "reductions that got no verdict are listed, and not passed off as agreeing" {
  lines = report_of("", [Request { hour: 4 }], request => match request.hour {
    none => :code([:answer(:deny)])
    some(0) => :crashed
    some(1) => :refused
    some(2) => :code([:jump(-1)])
    some(3) => :code([])
    else => :code([:answer(:allow)])
  })

  expect lines == [
    "crash: hour=0",
    "bad bytecode: hour=1: a jump leaves the program",
    "bad bytecode: hour=2: it would loop forever",
    "bad bytecode: hour=3: it runs off its end",
    "smallest disagreement: hour=4",
    "  the rules say deny (no rule matches), but the bytecode says allow",
    "  no smaller form of it disagrees, but 4 of 5 got no verdict",
    "6 requests: 1 agreed, 1 disagreed, 1 crashed, 3 got bad bytecode",
  ]
}

test "crashes come smallest first, with their text quoted" {
  requests = [Request { role: "a\"\u{1b}", path: "/é", hour: 0 }, Request { role: "" }]
  expect report_of("", requests, _ => :crashed)[..2]
    == [`crash: role=""`, `crash: role="a\"\u001b" path="/é" hour=0`]
}

test "a disagreement is still reported if the compiler is lost, and the rest are only counted" {
  lines = report_of("", [Request { hour: 2 }, Request { hour: 9 }], request => match request.hour {
    some(2) => :code([:answer(:allow)])
    some(9) => :crashed
    else => :not_asked
  })

  expect lines == [
    "crash: hour=9",
    "smallest disagreement: hour=2",
    "  the rules say deny (no rule matches), but the bytecode says allow",
    "  no smaller form of it disagrees, but 3 of 3 got no verdict",
    "5 requests: 0 agreed, 1 disagreed, 1 crashed, 0 got bad bytecode, "
      + "3 unchecked because the compiler couldn't be rebuilt",
  ]
}
