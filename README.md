# Policy compiler cross-check

An older Python compiler turns access policies into filter bytecode, and it doesn't always get them right. This command checks its work on a policy. It makes up many requests, and for each one compares the bytecode's verdict with a direct reading of the rules. It reports the smallest request where the two disagree, and rebuilds the compiler whenever it crashes.

## A first check
The policy in examples/records.policy lets auditors read all records during office hours, and keeps everyone else out of the medical ones:

    # The compiler puts the second rule first, and so shuts the auditors out.
    allow role auditor path /records/ hours 9-17
    deny  path /records/medical/

Build the command with `stet build`, which needs Python 3.11 or later and a C compiler. Then give it the policy:

    $ tmp/main examples/records.policy
    smallest disagreement: role="auditor" path="/records/medical/" hour=9
      the rules say allow (line 2), but the bytecode says deny
    2,100 requests: 2,084 agreed, 16 disagreed, 0 crashed, 0 got bad bytecode

## Reading the report
The first line is a request that the compiler gets wrong: an auditor asks for the medical records at 9:00. The second says that line 2 of the policy allows that, though the bytecode denies it. The last line counts what became of each request.

| Outcome | What it means |
|-|-|
| agreed | The bytecode gave the same verdict as the rules. |
| disagreed | The bytecode gave the other verdict. |
| crashed | The compiler died, raised an exception, took too long or returned something that isn't bytecode. |
| got bad bytecode | The bytecode gave no verdict, because a jump leaves the program, it runs off its end or it would loop forever. |

A request has a role, a path and an hour, and any of them may be absent. A *smaller form* of a request is what's left after dropping fields or lowering the hour. The command *shrinks* a disagreement by trying its smaller forms, so the one that it shows has no smaller form that disagrees.

The report shows only one disagreement, but it lists every request that crashed or got bad bytecode. The cause of each crash goes to standard error, which is best sent to a file:

    $ tmp/main examples/night.policy 2> crashes.log
    crash: hour=23
    crash: path="" hour=23
    crash: role="" hour=23
    crash: role="" path="" hour=23
    100 requests: 96 agreed, 0 disagreed, 4 crashed, 0 got bad bytecode

## Options
    tmp/main POLICY [OPTION]...

| Option | What it does |
|-|-|
| `--summary` | It prints a [summary](#summaries), with an entry for each fault, in place of the plain report. |
| `--requests N`, `-n N` | It generates at most this many requests. The default is 10,000. |
| `--seed N` | It chooses another [sample](#samples). The default is 0. |
| `--hours A-B` | It generates requests [only at those hours](#checking-only-some-hours). |
| `--timeout SECONDS` | It sets how long the compiler may take on a request or a load of the policy, before that counts as a crash. It can be from 1 to 3600, and the default is 60. |

A repeated option replaces the earlier one.

## Exit codes
| Code | What it means |
|-|-|
| 0 | Every request agreed. |
| 1 | Some request disagreed, crashed, got bad bytecode or went unchecked. |
| 2 | The policy or the command line is bad, or the compiler won't start. |
| 3 | The report couldn't be written. |
| 101 | The run ended with no report, as when its [helper process](#crashes-and-hangs) is killed. |

## Writing a policy
    allow role admin
    deny  path /payroll/
    allow role editor,author path /docs/ hours 9-17  # a comment

A rule is `allow` or `deny`, and then any of three conditions, which must all hold. The first rule that matches decides, and a request that matches none is denied.

| Condition | When it holds |
|-|-|
| `role a,b` | The request has one of these roles. |
| `path /docs/` | Its path begins with this text. |
| `hours 9-17` | Its hour is from 9 to 16. The range `22-6` runs past midnight, and `18-24` runs until it. |

A path has to begin with `/`. A role or a path can't contain whitespace or begin with `#`. There are no wildcards, and a few [characters need care](#odd-characters-in-a-policy).

## Summaries
`--summary` shows how many different things are wrong. It prints an entry for each fault, with a count and an example:

    $ tmp/main examples/hospital.policy --summary 2> crashes.log
    wrongly allowed (line 4): 20 requests
      smallest: role="contractor" path="/billing/invoices/" hour=8
    wrongly denied (line 2): 16 requests
      smallest: role="auditor" path="/records/psych/" hour=9
    crashed: 264 requests
      smallest: hour=23
    6,600 requests: 6,300 agreed, 36 disagreed, 264 crashed, 0 got bad bytecode

A disagreement goes under the line that should have decided it. The entry's example is the smallest of its requests that has no smaller form that disagrees. If there's none, the entry says `each shrinks to a disagreement in another entry`. A crash or bad bytecode goes under the smallest example of its kind that it shrinks to.

**An entry's count is of the requests tried,** so it doesn't say how often real requests would meet the fault. **One defect in the compiler can give several entries.** Above, the first two come from the same one.

In a sample or with `--hours`, a summary tries more requests to shrink its examples, and they count in the entries and the totals.

## Samples
Requests are made from the policy's own roles and paths, near misses of them, every hour, and absent fields. If there are no more combinations than `--requests`, all are tried. Otherwise the command takes a sample of that size, which can miss a fault, or a smaller disagreement than the one reported. The report then ends with a line that says so:

    $ tmp/main examples/office.policy -n 50
    50 requests: 50 agreed, 0 disagreed, 0 crashed, 0 got bad bytecode
    this was a sample of 50 out of 7,225 combinations; --requests 7225 tries them all

Up to a quarter of a sample goes to requests that match both an `allow` rule and a `deny` rule, beginning with the rules that are closest together.

**A sample tries every rule with every role that it lists, up to a limit.** Count the roles that each rule lists, and add up those counts. If that's at most half of `--requests`, or 5,000 by default, each rule and each of its roles gets a request that meets all of the rule's conditions. A rule that's in force at none of the chosen hours is exempt. Above that limit nothing is promised, so raise `--requests` to twice the total.

## Checking only some hours
`--hours A-B` generates requests only at those hours, and none without an hour. The range is written as in a policy. This one leaves out hour 23, and the time that its crashes take:

    $ tmp/main examples/hospital.policy --summary --hours 0-23
    wrongly allowed (line 4): 20 requests
      smallest: role="contractor" path="/billing/invoices/" hour=8
    wrongly denied (line 2): 16 requests
      smallest: role="auditor" path="/records/psych/" hour=9
    limited to hours 0-23
    6,079 requests: 6,043 agreed, 36 disagreed, 0 crashed, 0 got bad bytecode

It works for the plain report too. Only the combinations at those hours are counted, and a sample spends all of its requests on them.

**An example can be outside the chosen hours.** Shrinking still lowers a request's hour and drops it, so that the example is minimal, and what it tries counts in the totals. With `--hours 12-17`, the auditor's example above is still at hour 9. Shrinking never raises an hour, so it can't reach hour 23 unless you chose it.

## The older compiler
The compiler is legacy/policyc.py, and src/bytecode.stet defines its bytecode. It has three deliberate defects:
- It moves a rule ahead of its neighbor if that one's path is a prefix of its own, which gives disagreements.
- It crashes at hour 23 if any rule runs past midnight.
- In a rule with 128 roles or more, jumps wrap around, and may leave the program or loop.

## What's proved
These proofs are about what a run finds. **That the report prints those findings, and prints them and their counts rightly, is only tested.** So is reading the command line.

- **The rules.** In the direct reading, the first matching rule decides, and an unmatched request is denied.
- **The policy file.** It's read once, and the direct reading and the compiler start from that same text. A policy that's accepted has one rule for each line that isn't blank or a comment, in order, and no comment in it has a form feed, a vertical tab, U+0085, U+2028 or U+2029, which could hide a rule. No role or path in it is empty, has whitespace or begins with `#`, and each path begins with `/`. That a rule means what its line says, that a CR in the middle of a line is refused, and that a sound policy is accepted, are only tested.
- **The interpreter.** It refuses exactly the programs with a jump that leaves the program. Any other program ends just as it would with no limit on its steps: with the same verdict, or by running off its end. It's called endless exactly when it would never end. The interpreter itself always ends, and never panics. What the instructions mean is defined by `is_met`, `position` and `ending_after` in src/bytecode.stet.
- **The comparison.** Each generated request gets one outcome, which comes from the answer for that request, and none is asked twice. It's a disagreement exactly when the interpreter gives a verdict that isn't the rules', so a crash is never one. Getting that answer from Python is only tested, and so is blaming the right request for a crash.
- **The smallest disagreement.** If a run meets any disagreement, it picks the smallest that it met for the plain report, by the order in NOTES.md. That request has no smaller form that disagreed. Each of those agreed, unless it crashed, got bad bytecode or went unchecked because the compiler was [lost](#crashes-and-hangs).
- **A summary's entries.** Every request that disagreed, crashed or got bad bytecode is counted in exactly one entry, of its own kind, so the entries add up. A disagreement's entry has the verdict and the line that the rules give it. The order of the entries is only tested.
- **A summary's examples.** An example failed as its entry says, and none of its smaller forms failed in that way. All of them were tried, unless the compiler was lost. It's the smallest such request in its entry, and an entry lacks an example only if it has no such request. Shrinking changes no earlier outcome, and asks no request twice. How few requests it takes is only tested.
- **Samples.** A report or a summary ends with the line about a sample exactly when there are more combinations than `--requests`, and the sample then has `--requests` requests. If it has no such line, every combination at the chosen hours was generated. It's only tested which roles and paths go into the combinations, and that no combination is counted or sampled twice.
- **Every role of every rule.** If the listed roles add up to at most half of `--requests`, a sample has a request for each rule and each of its roles, with that role, that meets all of the rule's conditions. Only a rule that's in force at none of the chosen hours is exempt. That a run that isn't a sample has those requests too is only tested.
- **Chosen hours.** With `--hours`, every generated request has one of those hours, in a sample too. Shrinking may still try earlier hours, or none. A report or a summary has the line `limited to hours` before its totals exactly when `--hours` was given. It's only tested that the range is read and printed rightly.
- **The exit code.** A check ends with 0 exactly when every request agreed and the report was written.

## What's only tested or checked
- The jumps in the compiler's bytecode are also checked on every call, as it comes back from Python. So is the form of each instruction.
- Tests cover parsing, which other requests go into a sample and how long it takes to choose them, the report's words and totals, and the other exit codes. A summary's entries, and the pairs of rules that a sample favors, are also compared with a slow model's. slow/nearly_whole_sample_time.sh, which is run by hand, times a sample against trying everything.
- Nothing in Python is proved, and nor are noticing a crash, the time limit and rebuilding. Scripts in test/ try those on a copy of the built program, with a compiler that raises, exits, segfaults, hangs or returns something that isn't bytecode. They also make it fail as it's imported, as it first loads the policy and as it's rebuilt, have it die between two requests or change its signals and timers, and suspend the run while it's busy.
- Those scripts cut the limit on a hang to a few seconds. slow/hang.sh waits the default minute, and slow/large_policy_timeout.sh tries a limit of one second on 10,000 rules, so they're run by hand.

## Limits and rare cases
### Time and memory
- The time grows with the number of requests, and with how many conditions are in force at each hour. With 10,000 requests and 1,000 rules that each have a role, a path and hours, we measured 7 seconds if each rule lasts two hours, about 20 if it lasts from 9 to 17, and 24 to 28 if it lasts nearly all day. Longer lists of roles or a slower machine take longer.
- Choosing a sample takes about a second for 10,000 rules, and at worst grows with the square of their number.
- With 1,000 rules and a few faults, a summary took up to a quarter more time than the plain report, and usually under a tenth more.
- Each crash adds about a tenth of a second, and each hang adds the whole time limit. The report comes only at the end, so if the compiler hangs often, shorten the wait with `--timeout`. The cross-check's own work doesn't count against that limit.
- Every request is kept in memory, at about 400 MB for a million, so a large policy has too many combinations to try them all.

### Crashes and hangs
- The causes of crashes can be lost if standard error isn't read promptly.
- A compiler that dies between two requests is rebuilt too, and neither request is blamed.
- If the compiler can't be rebuilt in three tries in a row, it's *lost*. The report or the summary then has what was found so far, and counts the other requests as unchecked. An example says how many of its smaller forms went unchecked, or for a disagreement, how many got no verdict.
- A hang is ended by Python's `faulthandler` watchdog, so a compiler that canceled that would escape `--timeout`, and could hang the run.
- Killing the command's helper process, which is its child of the same name, ends the run with 101 and no report.

### Odd characters in a policy
- A `,` or a `*` in a path, and a `#` inside a role, are ordinary characters. So `path /a,/b` and `path /a/*` each name one literal prefix.
- **Beware of zero-width characters,** such as U+200B. One in a role or a path is accepted and compared byte for byte, so a rule can miss the role or path that it seems to name. The compiler reads it in the same way, so nothing is reported.
- A policy is refused if a comment contains a form feed, a vertical tab, U+0085, U+2028 or U+2029, since an editor may show those as a new line.

### Copying the command, and building it again
- Keep tmp/main.foreign beside the program.
- Building again spoils a check that's under way, unless that runs from a copy of both.
