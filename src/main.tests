// These run the real main, with the real compiler, on a simulated machine.
import sim
import server/scenarios { CommandResult, run_command, start_command }

const office: Str = embed "../examples/office.policy"
const records: Str = embed "../examples/records.policy"

fn with_policy(source: Str, scene: fn()) {
  scenarios.run(main, autostart: false, files: [("policy", source)], scene)
}

fn success(report: Str) -> CommandResult { CommandResult { stdout: report } }

fn refusal(message: Str) -> CommandResult {
  CommandResult { exit_code: 2, stderr: "crosscheck: {message}\n" }
}

// The totals of a run in which every request agreed.
fn all_agreed(count: Int) -> Text {
  "{count.with_noun("request", "requests")}: {count.with_commas()} agreed, "
    + "0 disagreed, 0 crashed, 0 got bad bytecode\n"
}

// The end of the report on a sample in which every request agreed.
fn agreed_sample(count: Int, combinations: Int) -> Text {
  all_agreed(count)
    + "this was a sample of {count.with_commas()} out of {combinations.with_commas()} "
    + "combinations; --requests {combinations} tries them all\n"
}

// ---- The plain report ----

test "an empty policy is checked too" with scenarios {
  with_policy("", () => { expect run_command("policy") == success(all_agreed(100)) })
}

test "a disagreement is reported in its smallest form, and ends with 1" with scenarios {
  with_policy(records, () => {
    result = run_command("policy -n 100")
    expect result.exit_code == 1
    expect result.stdout.lines()[..2] == [
      `smallest disagreement: role="auditor" path="/records/medical/" hour=9`,
      "  the rules say allow (line 2), but the bytecode says deny",
    ]
  })
}

test "of two disagreements of the same size, the plain report shows the one that was tried first"
    with scenarios {
  with_policy(
    "deny role zed,amy path /billing/\nallow path /billing/invoices/ hours 8-18\n",
    () => {
      expect run_command("policy") == CommandResult {
        exit_code: 1,
        stdout: """
          smallest disagreement: role="zed" path="/billing/invoices/" hour=8
            the rules say deny (line 1), but the bytecode says allow
          3,600 requests: 3,560 agreed, 40 disagreed, 0 crashed, 0 got bad bytecode

          """,
      }
    },
  )
}

test "the plain report lists requests of the same size in the order that they were tried"
    with scenarios {
  with_policy("deny role x{",x".repeat(126)}\nallow role c,b{",a".repeat(127)}\n", () => {
    expect run_command("policy --hours 9-10") == CommandResult {
      exit_code: 1,
      stdout: """
        bad bytecode: role="c" hour=9: it would loop forever
        bad bytecode: role="b" hour=9: it would loop forever
        bad bytecode: role="c" path="" hour=9: it would loop forever
        bad bytecode: role="b" path="" hour=9: it would loop forever
        limited to hours 9-10
        36 requests: 32 agreed, 0 disagreed, 0 crashed, 4 got bad bytecode

        """,
    }
  })
}

test "a disagreement says so if no rule matches it" with scenarios {
  source = "allow role x\ndeny role y{",y".repeat(123)}\ndeny role b{",a".repeat(127)} path /p/\n"
  with_policy(source, () => {
    expect run_command("policy") == CommandResult {
      exit_code: 1,
      stdout: """
        smallest disagreement: role="b"
          the rules say deny (no rule matches), but the bytecode says allow
        3,150 requests: 2,975 agreed, 175 disagreed, 0 crashed, 0 got bad bytecode

        """,
    }
  })
}

test "a report that can't be written ends with 3" with scenarios {
  with_policy("", () => {
    process = start_command("policy")
    process.close_output()
    expect process.wait_for_exit(1m) == 3
  })
}

// ---- Summaries ----

test "a summary shows the rule that wrongly lets people in, as well as a wrongful denial"
    with scenarios {
  source = "allow role auditor path /records/ hours 9-17\ndeny  path /records/medical/\n"
    + "deny  role zed,amy path /billing/\nallow path /billing/invoices/ hours 8-18\n"
  with_policy(source, () => {
    expect run_command("policy --summary") == CommandResult {
      exit_code: 1,
      stdout: """
        wrongly allowed (line 3): 40 requests
          smallest: role="amy" path="/billing/invoices/" hour=8
        wrongly denied (line 1): 16 requests
          smallest: role="auditor" path="/records/medical/" hour=9
        9,350 requests: 9,294 agreed, 56 disagreed, 0 crashed, 0 got bad bytecode

        """,
    }
  })
}

test "an entry stays if each of its requests shrinks to another entry" with scenarios {
  source = "deny  path /a/ hours 9-17\nallow path /a/b/ hours 9-17\n"
    + "allow path /a/ hours 0-5\ndeny  path /a/b/ hours 0-5\n"
  with_policy(source, () => {
    expect run_command("policy --summary") == CommandResult {
      exit_code: 1,
      stdout: """
        wrongly allowed (line 1): 32 requests
          each shrinks to a disagreement in another entry
        wrongly denied (line 3): 20 requests
          smallest: path="/a/b/" hour=0
        600 requests: 548 agreed, 52 disagreed, 0 crashed, 0 got bad bytecode

        """,
    }
  })
}

test "a summary has one entry for a role whose bytecode loops" with scenarios {
  with_policy("allow role a path /p/\n".repeat(32) + "allow role u1{",b".repeat(127)}\n", () => {
    expect run_command("policy --summary -n 2625") == CommandResult {
      exit_code: 1,
      stdout: """
        bad bytecode (it would loop forever): 175 requests
          smallest: role="u1"
        2,625 requests: 2,450 agreed, 0 disagreed, 0 crashed, 175 got bad bytecode

        """,
    }
  })
}

test "a summary of a run that finds nothing has no entries, and ends with 0" with scenarios {
  with_policy(office, () => {
    expect run_command("policy --summary -n 50") == success(agreed_sample(50, 7_225))
  })
}

// ---- Samples ----

test "a policy that's compiled correctly ends with 0" with scenarios {
  with_policy(office, () => {
    expect run_command("policy --requests 300 --seed 7") == success(agreed_sample(300, 7_225))
  })
}

test "a sample says that it was one, and how to try every combination" with scenarios {
  with_policy(office, () => {
    expect run_command("policy -n 50") == success(agreed_sample(50, 7_225))
  })
}

test "a sample has 10,000 requests unless another size is given" with scenarios {
  with_policy("allow role ab,cd,ef,gh,ij,kl,mn,op path /a/\nallow path /b/", () => {
    expect run_command("policy") == success(agreed_sample(10_000, 12_600))
  })
}

test "five rules are enough for a sample that nobody asked for" with scenarios {
  with_policy(office + "allow role finance,clerk path /billing/\n", () => {
    expect run_command("policy") == success(agreed_sample(10_000, 14_850))
  })
}

test "a run is a sample if it leaves out one combination, and not if it has them all"
    with scenarios {
  with_policy("allow\n", () => {
    expect run_command("policy --requests 99") == success(agreed_sample(99, 100))

    expect run_command("policy --requests {each(100, 101)}") == success(all_agreed(100))
  })
}

test "a sample's size leaves out the requests that shrinking added" with scenarios {
  with_policy(records, () => {
    result = run_command("policy -n 100")
    [_, _, totals, notice] = result.stdout.lines() else panic("the report has four lines")
    expect totals.cut(' ').0.to_int() is some(tried) and tried > 100
    expect notice
      == "this was a sample of 100 out of 2,100 combinations; --requests 2100 tries them all"
  })
}

test "a sample keeps its size, whether or not it has room for every role" with scenarios {
  count = each(1, 9, 10)
  with_policy("allow role a,b,c path /p/ hours 9-17\ndeny role c,d hours 10-12\n", () => {
    expect run_command("policy -n {count}") == success(agreed_sample(count, 3_150))
  })
}

// With 128 roles in a rule, every program is refused, so the report lists the whole sample.
test "the seed chooses the sample" with scenarios {
  sim.allow_panics(15)
  with_policy("allow role {List.filled_by(128, n => "r{n}").join(",")}", () => {
    unseeded = run_command("policy -n 5").stdout
    expect run_command("policy -n 5 --seed 0").stdout == unseeded
    expect run_command("policy -n 5 --seed 1").stdout != unseeded
  })
}

test "a sample finds a mistake that shows only in the narrower of two rules' hours" with scenarios {
  others = List.filled_by(30, n => "allow role r{n}a path /p{n}/\n").join("")
  pair = "allow role auditor path /records/ hours 12-13\ndeny path /records/medical/ hours 4-21\n"
  with_policy(pair + others, () => {
    expect run_command("policy -n 2000").stdout.lines()[0]
      == `smallest disagreement: role="auditor" path="/records/medical/" hour=12`
  })
}

// ---- Chosen hours ----

test "only the chosen hours are checked, and the report says which" with scenarios {
  (source, hours, shown, count) = each(
    ("allow role admin hours 9-17\n", "09-17", "9-17", 112),
    ("allow hours 22-6\n", "0-23", "0-23", 92),
    ("allow\n", "0-24", "0-24", 96),
  )

  with_policy(source, () => {
    expect run_command("policy --hours {hours}")
      == success("limited to hours {shown}\n{all_agreed(count)}")
  })
}

test "a summary passes if the policy is miscompiled only at other hours" with scenarios {
  with_policy(records, () => {
    expect run_command("policy --hours 17-24 --summary")
      == success("limited to hours 17-24\n{all_agreed(588)}")
  })
}

test "the combinations at the chosen hours decide whether a run is a sample" with scenarios {
  with_policy("allow role admin hours 9-17\n", () => {
    expect run_command("policy --hours 8-10 -n 27")
      == success("limited to hours 8-10\n{agreed_sample(27, 28)}")

    expect run_command("policy --hours 8-10 -n 28")
      == success("limited to hours 8-10\n{all_agreed(28)}")
  })
}

test "a sample keeps its size if some rules are in force at none of its hours" with scenarios {
  source = "deny role a,b hours 9-17\nallow role c,d hours 9-17\nallow role e hours 0-6\n"
  with_policy(source, () => {
    expect run_command("policy --hours 0-6 -n 10")
      == success("limited to hours 0-6\n{agreed_sample(10, 264)}")
  })
}

test "a sample can leave out just one of the combinations at the chosen hours" with scenarios {
  lines = List.filled_by(16, n => {
    roles = List.filled_by(4, k => "team-{n % 2 * 10 + (n * 7 + k * 3) % 10}")
    "{if n % 2 == 0 { "deny" } else { "allow" }} role {roles.join(",")} hours {n}-{n + 2}\n"
  })

  with_policy(lines.join(""), () => {
    expect run_command("policy --hours 9-14 -n 829")
      == success("limited to hours 9-14\n{agreed_sample(829, 830)}")
  })
}

// Each hour has 84 combinations, and shrinking tries 52 more: 4 at each earlier hour and with none.
test "a disagreement is still minimal, even if that takes it out of the chosen hours"
    with scenarios {
  with_policy(records, () => {
    ending = "limited to hours 12-13\n"
      + "136 requests: 131 agreed, 5 disagreed, 0 crashed, 0 got bad bytecode\n"
    expect run_command("policy --hours 12-13") == CommandResult {
      exit_code: 1,
      stdout: `smallest disagreement: role="auditor" path="/records/medical/" hour=9`
        + "\n  the rules say allow (line 2), but the bytecode says deny\n{ending}",
    }

    expect run_command("policy --hours 12-13 --summary") == CommandResult {
      exit_code: 1,
      stdout: "wrongly denied (line 2): 5 requests\n"
        + `  smallest: role="auditor" path="/records/medical/" hour=9`
        + "\n{ending}",
    }
  })
}

test "a disagreement that needs no hour is reported without one" with scenarios {
  with_policy("allow path /a/\ndeny path /a/b/\n", () => {
    expect run_command("policy --hours 9-17").stdout.lines()[0]
      == `smallest disagreement: path="/a/b/"`
  })
}

// ---- The time limit ----

test "a timeout changes nothing if the compiler answers in time" with scenarios {
  with_policy(records, () => {
    expect run_command("policy --timeout {each(1, 5, 3600)}") == CommandResult {
      exit_code: 1,
      stdout: `smallest disagreement: role="auditor" path="/records/medical/" hour=9`
        + "\n  the rules say allow (line 2), but the bytecode says deny\n"
        + "2,100 requests: 2,084 agreed, 16 disagreed, 0 crashed, 0 got bad bytecode\n",
    }
  })
}

test "a sample of rules with many roles agrees under the shortest time limit" with scenarios {
  lines = List.filled_by(12, n => {
    roles = List.filled_by(5, k => "t{(n * 7 + k * 3) % 20}")
    "allow role {roles.join(",")} path /svc{n}/\n"
  })

  with_policy(lines.join(""), () => {
    expect run_command("policy -n 20 --timeout 1") == success(agreed_sample(20, 128_650))
  })
}

// ---- The command line ----

test "a bad policy or command line ends with 2" with scenarios {
  with_policy("allow\nallow path docs", () => {
    expect run_command("policy") == refusal("line 2: a path has to begin with /")
    expect run_command("other") == refusal(`"other": no such file or folder`)
    expect run_command("policy -n 0").exit_code == 2
    expect run_command("").exit_code == 2
  })
}

test "a timeout has to be a whole number from 1 to 3600" with scenarios {
  value = each("0", "3601", "-1", "1.5", "5s", "soon", "99999999999999999999", "")
  with_policy("allow\n", () => {
    result = run_command("policy --timeout {value}")
    expect result.exit_code == 2 and result.stdout == ""
    expect result.stderr.contains("--timeout")
  })
}

test "hours that a policy would refuse are a bad command line" with scenarios {
  value = each("9-9", "22-0", "9-25", "24-3", "9", "9-", "-9", "+9-17", "1-2-3", "noon", "")
  with_policy("allow role admin hours 9-17\n", () => {
    result = run_command("policy --hours {value}")
    expect result.exit_code == 2 and result.stdout == ""
    expect result.stderr.contains("--hours")
  })
}

test "a repeated option replaces the earlier one" with scenarios {
  with_policy("allow role admin hours 9-17\n", () => {
    expect run_command("policy --hours 9-17 --hours 18-20")
      == success("limited to hours 18-20\n{all_agreed(28)}")
  })
}

// ---- The policy file ----

test "a byte order mark, CR LF, tabs and comments change no rule and no line number"
    with scenarios {
  source =
    "\u{feff}# Wards\r\n\r\ndeny\thours 6-20 path /wards/ # by day\r\nallow path /wards/cafe/"
  with_policy(source, () => {
    expect run_command("policy --hours 15-17") == CommandResult {
      exit_code: 1,
      stdout: """
        smallest disagreement: path="/wards/cafe/" hour=6
          the rules say deny (line 3), but the bytecode says allow
        limited to hours 15-17
        80 requests: 63 agreed, 17 disagreed, 0 crashed, 0 got bad bytecode

        """,
    }
  })
}

test "a rule that repeats a condition is refused, with its line" with scenarios {
  with_policy("allow role admin\n\ndeny role a path /x/ role b\n", () => {
    expect run_command("policy") == refusal("line 3: a rule can have each condition only once")
  })
}

test "a policy whose lines end in CR alone doesn't pass as one long comment" with scenarios {
  with_policy(records.replace("\n", "\r"), () => {
    expect run_command("policy")
      == refusal("line 1: a line has to end with LF or CR LF, and not CR alone")
  })
}

const break_in_comment =
  "a comment can't contain a form feed, a vertical tab, U+0085, U+2028 or U+2029"

test "a policy with another kind of line ending doesn't pass as one long comment" with scenarios {
  ending = each("\u{2028}", "\u{2029}", "\u{85}", "\u{b}", "\u{c}")
  with_policy(records.replace("\n", ending), () => {
    expect run_command("policy") == refusal("line 1: {break_in_comment}")
  })
}

test "a comment after a rule can't hide the next rule" with scenarios {
  with_policy("allow role admin\nallow path /public/ # for now\u{c}deny path /payroll/\n", () => {
    expect run_command("policy") == refusal("line 2: {break_in_comment}")
  })
}

test "a form feed between rules, and an accent in a comment, are accepted" with scenarios {
  with_policy("# The café is open to all.\n\u{c}\nallow\n", () => {
    expect run_command("policy --requests 100") == success(all_agreed(100))
  })
}

test "a comma or a star in a path, and a # inside a role, are ordinary characters" with scenarios {
  with_policy("deny path /a,/b\ndeny path /c/*\ndeny role contractor#temp\nallow\n", () => {
    expect run_command("policy") == success(all_agreed(2_100))
  })
}
