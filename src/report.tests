import ./compiler { Answer }
import ./fake_compiler { allowing, answer_giving, denying }
import ./parser

fn report_of(source: Str, requests: [Request], compile: fn(Request) -> Answer) -> List<Text> {
  rules = parser.parse(source)
  coverage = Coverage { generated: requests.size, combinations: requests.size, hours: none }
  plain_text(rules, cross_check.run(rules, requests, compile), coverage)
    .lines()
    .map(line => "{line}")
}

test "a run with nothing wrong has only its totals" {
  expect report_of("", [Request {}], _ => denying)
    == ["1 request: 1 agreed, 0 disagreed, 0 crashed, 0 got bad bytecode"]
}

test "a disagreement names the line that decides" {
  expect report_of("# all\nallow", [Request { role: "a" }], _ => denying) == [
    "smallest disagreement: (no fields)",
    "  the rules say allow (line 2), but the bytecode says deny",
    "2 requests: 0 agreed, 2 disagreed, 0 crashed, 0 got bad bytecode",
  ]
}

test "smaller forms that got no verdict are listed, and not passed off as agreeing" {
  lines = report_of("", [Request { hour: 4 }], request => match request.hour {
    none => denying
    some(0) => :crashed
    some(1) => :refused
    some(2) => :code([:jump(-1)])
    some(3) => :code([])
    else => allowing
  })

  expect lines == [
    "crash: hour=0",
    "bad bytecode: hour=1: a jump leaves the program",
    "bad bytecode: hour=2: it would loop forever",
    "bad bytecode: hour=3: it runs off its end",
    "smallest disagreement: hour=4",
    "  the rules say deny (no rule matches), but the bytecode says allow",
    "  no smaller form of it disagrees, but 4 of 5 got no verdict",
    "6 requests: 1 agreed, 1 disagreed, 1 crashed, 3 got bad bytecode",
  ]
}

test "crashes come smallest first, with their text quoted" {
  requests = [Request { role: "a\"\u{1b}", path: "/é", hour: 0 }, Request { role: "" }]
  expect report_of("", requests, _ => :crashed)[..2]
    == [`crash: role=""`, `crash: role="a\"\u001b" path="/é" hour=0`]
}

test "no character in a role or a path can control the terminal or reorder the line" {
  text: Text = each("\u{7f}", "\u{9b}2J", "\u{202e}", "\u{2066}")
  request = each(Request { role: text }, Request { path: text })
  lines = report_of("", [request], _ => :crashed)
  expect not lines[0].char_list().any(char => char.is_unsafe_to_print())
}

expect describe(Request { role: "\u{9b}", path: `/\x9b` }) == `role="\xc2\x9b" path="/\\x9b"`

test "a disagreement is still reported if the compiler is lost, and the rest are only counted" {
  lines = report_of("", [Request { hour: 2 }, Request { hour: 9 }], request => match request.hour {
    some(2) => allowing
    some(9) => :crashed
    else => :not_asked
  })

  expect lines == [
    "crash: hour=9",
    "smallest disagreement: hour=2",
    "  the rules say deny (no rule matches), but the bytecode says allow",
    "  no smaller form of it disagrees, but 3 of 3 got no verdict",
    "5 requests: 0 agreed, 1 disagreed, 1 crashed, 0 got bad bytecode, "
      + "3 unchecked because the compiler couldn't be rebuilt",
  ]
}

// What comes of the compiler's replies on an empty policy.
type Replies = List<Outcome> where 1 <= it.size <= 5

// Checks one request. The replies take turns by the hour.
fn findings_from(replies: Replies) -> Findings {
  cross_check.run([], [Request { hour: 4 }], request => {
    answer_giving(replies[(request.hour else 0) % replies.size], [], request)
  })
}

// The report on an empty policy, if the compiler gives these replies at hours 0, 1 and so on, and
// denies a request with no hour.
fn model_report(replies: [Outcome]) -> List<Text> {
  var lines = List<Text>()
  for hour, reply in replies {
    if reply is :crashed { lines.push("crash: hour={hour}") }
    if reply is :bad_bytecode(:jumps_outside) {
      lines.push("bad bytecode: hour={hour}: a jump leaves the program")
    }

    if reply is :bad_bytecode(:runs_off_the_end) {
      lines.push("bad bytecode: hour={hour}: it runs off its end")
    }

    if reply is :bad_bytecode(:endless) {
      lines.push("bad bytecode: hour={hour}: it would loop forever")
    }
  }

  if replies.find(:disagreed) is some(hour) {
    lines.push("smallest disagreement: hour={hour}")
    lines.push("  the rules say deny (no rule matches), but the bytecode says allow")
    undecided = replies[..hour].count(reply => reply != :agreed)
    if undecided > 0 {
      lines.push("  no smaller form of it disagrees, but {undecided} of {hour + 1} got no verdict")
    }
  }

  var last = "{replies.size + 1} requests: {replies.count(reply => reply is :agreed) + 1} agreed, "
  last.add("{replies.count(reply => reply is :disagreed)} disagreed, ")
  last.add("{replies.count(reply => reply is :crashed)} crashed, ")
  last.add("{replies.count(reply => reply is :bad_bytecode(_))} got bad bytecode")
  lost = replies.count(reply => reply is :unchecked)
  if lost > 0 {
    last.add(", {lost} unchecked because the compiler couldn't be rebuilt")
  }

  lines.push(last)
  lines
}

test "whatever the compiler replies, the report matches a plain model" (replies: Replies) {
  var requests: List<Request> = [Request {}]
  for hour in reverse 0..replies.size { requests.push(Request { hour }) }
  lines = report_of("", requests, request => {
    answer_giving(if request.hour is some(hour) { replies[hour] } else { :agreed }, [], request)
  })

  expect lines == model_report(replies)
}

test "whatever the compiler replies, a sample adds one line, after the totals" (replies: Replies) {
  findings = findings_from(replies)
  expect plain_text([], findings, Coverage { generated: 1, combinations: 2, hours: none })
    == plain_text([], findings, Coverage { generated: 1, combinations: 1, hours: none })
      + "this was a sample of 1 out of 2 combinations; --requests 2 tries them all\n"
}

expect sample_notice(Coverage { generated: 1_000, combinations: 12_345_678_901, hours: none })
  == "this was a sample of 1,000 out of 12,345,678,901 combinations; "
    + "--requests 12345678901 tries them all\n"

fn summary_of(source: Str, requests: [Request], compile: fn(Request) -> Answer) -> List<Text> {
  rules = parser.parse(source)
  coverage = Coverage { generated: requests.size, combinations: requests.size, hours: none }
  findings = cross_check.run(rules, requests, compile)
  outcomes = cross_check.shrink_for_summary(rules, findings.outcomes, compile)
  summary_text(rules, outcomes, coverage).lines().map(line => "{line}")
}

test "a summary has an entry of each kind, in order" {
  requests = List.filled_by(7, hour => Request { hour })
  lines = summary_of("allow hours 4-5\ndeny hours 6-7", requests, request => match request.hour {
    some(0) => :code([])
    some(1) => :refused
    some(2) => :code([:jump(-1)])
    some(3) => :crashed
    some(5..=6) => allowing
    else => denying
  })

  expect lines == [
    "wrongly allowed (line 2): 1 request",
    "  each shrinks to a disagreement in another entry",
    "wrongly allowed (no rule matches): 1 request",
    "  each shrinks to a disagreement in another entry",
    "wrongly denied (line 1): 1 request",
    "  smallest: hour=4",
    "  no smaller form of it disagrees, but 4 of 5 got no verdict",
    "crashed: 1 request",
    "  smallest: hour=3",
    "bad bytecode (it runs off its end): 1 request",
    "  smallest: hour=0",
    "bad bytecode (a jump leaves the program): 1 request",
    "  smallest: hour=1",
    "bad bytecode (it would loop forever): 1 request",
    "  smallest: hour=2",
    "8 requests: 1 agreed, 3 disagreed, 1 crashed, 3 got bad bytecode",
  ]
}

test "an entry's count has commas, and its line number has none" {
  requests = List.filled_by(1_200, n => Request { role: "r{n}" })
  expect summary_of("\n".repeat(1_000) + "deny", requests, _ => allowing)[..2]
    == ["wrongly allowed (line 1001): 1,201 requests", "  smallest: (no fields)"]
}

test "if the compiler is lost, a summary says how much of each example went unchecked" {
  requests = [Request {}, Request { hour: 1 }, Request { hour: 2 }, Request { role: "a", hour: 3 }]
  lines = summary_of("", requests, request => match (request.role, request.hour) {
    (none, none) => denying
    (none, some(1)) => allowing
    (none, some(2)) => :refused
    (some(_), some(3)) => :crashed
    else => :not_asked
  })

  expect lines == [
    "wrongly allowed (no rule matches): 1 request",
    "  smallest: hour=1",
    "  no smaller form of it disagrees, but 1 of 2 got no verdict",
    "crashed: 1 request",
    `  smallest: role="a" hour=3`,
    "  6 of 9 smaller forms went unchecked",
    "bad bytecode (a jump leaves the program): 1 request",
    "  smallest: hour=2",
    "  1 of 3 smaller forms went unchecked",
    "10 requests: 1 agreed, 1 disagreed, 1 crashed, 1 got bad bytecode, "
      + "6 unchecked because the compiler couldn't be rebuilt",
  ]
}

test "whatever the compiler replies, chosen hours add one line, just before the totals" (
  replies: Replies,
  is_sample: Bool,
) {
  findings = findings_from(replies)
  outcomes = cross_check.shrink_for_summary([], findings.outcomes, _ => :not_asked)
  all_day = Coverage { generated: 1, combinations: if is_sample { 2 } else { 1 }, hours: none }
  limited = Coverage { ..all_day, hours: policy.Window { start: 22, end: 6 } }
  (plain, marked) = each(
    (plain_text([], findings, all_day), plain_text([], findings, limited)),
    (summary_text([], outcomes, all_day), summary_text([], outcomes, limited)),
  )

  var expected = plain.lines()
  expected.insert(expected.size - if is_sample { 2 } else { 1 }, "limited to hours 22-6")
  expect marked.lines() == expected
}
