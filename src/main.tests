// These run the real main, with the real compiler, on a simulated machine.
import server/scenarios { CommandResult, run_command, start_command }

const office: Str = embed "../examples/office.policy"
const records: Str = embed "../examples/records.policy"

fn with_policy(source: Str, scene: fn()) {
  scenarios.run(main, autostart: false, files: [("policy", source)], scene)
}

fn refusal(message: Str) -> CommandResult {
  CommandResult { exit_code: 2, stderr: "crosscheck: {message}\n" }
}

test "a policy that's compiled correctly ends with 0" with scenarios {
  with_policy(office, () => {
    expect run_command("policy --requests 300 --seed 7") == CommandResult {
      stdout: "300 requests: 300 agreed, 0 disagreed, 0 crashed, 0 got bad bytecode\n",
    }
  })
}

test "an empty policy is checked too" with scenarios {
  with_policy("", () => {
    expect run_command("policy") == CommandResult {
      stdout: "100 requests: 100 agreed, 0 disagreed, 0 crashed, 0 got bad bytecode\n",
    }
  })
}

test "a sample has 10,000 requests unless another size is given" with scenarios {
  with_policy("allow role ab,cd,ef,gh,ij,kl,mn,op path /a/\nallow path /b/", () => {
    expect run_command("policy") == CommandResult {
      stdout: "10,000 requests: 10,000 agreed, 0 disagreed, 0 crashed, 0 got bad bytecode\n",
    }
  })
}

test "the seed chooses the sample" with scenarios {
  with_policy(records, () => {
    unseeded = run_command("policy -n 100")
    expect run_command("policy -n 100 --seed 0") == unseeded
    expect run_command("policy -n 100 --seed 1") != unseeded
  })
}

test "a disagreement is reported in its smallest form, and ends with 1" with scenarios {
  with_policy(records, () => {
    result = run_command("policy -n 100")
    expect result.exit_code == 1
    expect result.stdout.lines()[..2] == [
      `smallest disagreement: role="auditor" path="/records/medical/" hour=9`,
      "  the rules say allow (line 2), but the bytecode says deny",
    ]
  })
}

test "a sample finds a mistake that shows only in the narrower of two rules' hours" with scenarios {
  others = List.filled_by(30, n => "allow role r{n}a path /p{n}/\n").join("")
  pair = "allow role auditor path /records/ hours 12-13\ndeny path /records/medical/ hours 4-21\n"
  with_policy(pair + others, () => {
    expect run_command("policy -n 2000").stdout.lines()[0]
      == `smallest disagreement: role="auditor" path="/records/medical/" hour=12`
  })
}

test "a bad policy or command line ends with 2" with scenarios {
  with_policy("allow\nallow path docs", () => {
    expect run_command("policy") == refusal("line 2: a path has to begin with /")
    expect run_command("other") == refusal(`"other": no such file or folder`)
    expect run_command("policy -n 0").exit_code == 2
    expect run_command("").exit_code == 2
  })
}

test "a policy whose lines end in CR alone doesn't pass as one long comment" with scenarios {
  with_policy(records.replace("\n", "\r"), () => {
    expect run_command("policy")
      == refusal("line 1: a line has to end with LF or CR LF, and not CR alone")
  })
}

const break_in_comment =
  "a comment can't contain a form feed, a vertical tab, U+0085, U+2028 or U+2029"

test "a policy with another kind of line ending doesn't pass as one long comment" with scenarios {
  ending = each("\u{2028}", "\u{2029}", "\u{85}", "\u{b}", "\u{c}")
  with_policy(records.replace("\n", ending), () => {
    expect run_command("policy") == refusal("line 1: {break_in_comment}")
  })
}

test "a comment after a rule can't hide the next rule" with scenarios {
  with_policy("allow role admin\nallow path /public/ # for now\u{c}deny path /payroll/\n", () => {
    expect run_command("policy") == refusal("line 2: {break_in_comment}")
  })
}

test "a form feed between rules, and an accent in a comment, are accepted" with scenarios {
  with_policy("# The café is open to all.\n\u{c}\nallow\n", () => {
    expect run_command("policy --requests 100") == CommandResult {
      stdout: "100 requests: 100 agreed, 0 disagreed, 0 crashed, 0 got bad bytecode\n",
    }
  })
}

test "a report that can't be written ends with 3" with scenarios {
  with_policy("", () => {
    process = start_command("policy")
    process.close_output()
    expect process.wait_for_exit(1m) == 3
  })
}
