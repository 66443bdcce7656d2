# Policy compiler cross-check

An older Python compiler turns access policies into filter bytecode. This command loads a policy into it, generates many requests, and for each one compares the bytecode's verdict with a direct reading of the rules. It reports the smallest request where they disagree, and rebuilds the compiler whenever it crashes.

## Running it
Build it with `stet build`, which needs Python 3.11 or later and a C compiler. Keep tmp/main.foreign beside the program. Building again spoils a check that's under way, unless that runs from a copy of both.

    $ tmp/main examples/records.policy
    smallest disagreement: role="auditor" path="/records/medical/" hour=9
      the rules say allow (line 2), but the bytecode says deny
    2,100 requests: 2,084 agreed, 16 disagreed, 0 crashed, 0 got bad bytecode

    $ tmp/main examples/night.policy 2> crashes.log
    crash: hour=23
    crash: path="" hour=23
    crash: role="" hour=23
    crash: role="" path="" hour=23
    100 requests: 96 agreed, 0 disagreed, 4 crashed, 0 got bad bytecode

Requests are made from the policy's own roles and paths, near misses of them, every hour, and absent fields. If there are at most 10,000 combinations, all are tried. Otherwise it takes a sample of that size, which can miss a fault, or a smaller disagreement than the one reported. The report then ends with a line that says so:

    $ tmp/main examples/office.policy -n 50
    50 requests: 50 agreed, 0 disagreed, 0 crashed, 0 got bad bytecode
    this was a sample of 50 out of 7,225 combinations; --requests 7225 tries them all

`--requests N` changes the number, and `--seed N` the sample. A repeated option replaces the earlier one. Up to a quarter of a sample goes to requests that match both an `allow` rule and a `deny` rule, beginning with the rules that are closest together.

**A sample tries every rule with every role that it lists, up to a limit.** Count the roles that each rule lists, and add up those counts. If that's at most half of `--requests`, or 5,000 by default, each rule and each of its roles gets a request that meets all of the rule's conditions. A rule that's in force at none of the chosen hours is exempt. Above that limit nothing is promised, so raise `--requests` to twice the total.

The time grows with the number of requests, and with how many conditions are in force at each hour. With 10,000 requests and 1,000 rules that each have a role, a path and hours, we measured 7 seconds if each rule lasts two hours, about 20 if it lasts from 9 to 17, and 24 to 28 if it lasts nearly all day. Longer lists of roles or a slower machine take longer. Choosing a sample takes about a second for 10,000 rules, and at worst grows with the square of their number. Each crash adds about a tenth of a second, and each hang adds the whole time limit. Every request is kept in memory, at about 400 MB for a million, so a large policy has too many combinations to try them all.

A request or a load of the policy counts as a crash if the compiler takes over 60 seconds on it. The cross-check's own work isn't counted. The report comes only at the end, so if the compiler hangs often, shorten that wait with `--timeout SECONDS`, from 1 to 3600.

The cause of each crash goes to standard error. Causes can be lost if that isn't read promptly, so it's best sent to a file. A compiler that dies between two requests is rebuilt too, and neither is blamed. If it can't be rebuilt in three tries, the report has what was found until then, and counts the other requests as unchecked. The exit code is 0 if every request agreed, 1 if any didn't, 2 for a bad policy or command line or a compiler that won't start, and 3 if the report couldn't be written. Killing the command's helper process, which is its child of the same name, ends the run with 101 and no report.

## Summaries
The plain report lists every crash, and shows only one disagreement. `--summary` prints an entry for each fault in their place:

    $ tmp/main examples/hospital.policy --summary 2> crashes.log
    wrongly allowed (line 4): 20 requests
      smallest: role="contractor" path="/billing/invoices/" hour=8
    wrongly denied (line 2): 16 requests
      smallest: role="auditor" path="/records/psych/" hour=9
    crashed: 264 requests
      smallest: hour=23
    6,600 requests: 6,300 agreed, 36 disagreed, 264 crashed, 0 got bad bytecode

A disagreement goes under the line that should have decided it. Its entry's example is the smallest that stops disagreeing if you drop any fields or lower its hour. If there's none, the entry says `each shrinks to a disagreement in another entry`. A crash or bad bytecode goes under the smallest example of its kind that it reduces to in that way.

**An entry's count is of the requests tried,** so it doesn't say how often real requests would meet the fault. **One defect in the compiler can give several entries.** Above, the first two come from the same one.

In a sample or with `--hours`, a summary tries more requests to shrink its examples, and they count in the entries and the totals. With 1,000 rules and a few faults, we measured up to a quarter more time than the plain report, and usually under a tenth. If the compiler is lost, what was found is still summarized, and an example says how many of its smaller forms went unchecked or got no verdict.

## Checking only some hours
`--hours A-B` generates requests only at those hours, and none without an hour. The range is written as in a policy. This one leaves out hour 23, and the time that its crashes take:

    $ tmp/main examples/hospital.policy --summary --hours 0-23
    wrongly allowed (line 4): 20 requests
      smallest: role="contractor" path="/billing/invoices/" hour=8
    wrongly denied (line 2): 16 requests
      smallest: role="auditor" path="/records/psych/" hour=9
    limited to hours 0-23
    6,079 requests: 6,043 agreed, 36 disagreed, 0 crashed, 0 got bad bytecode

It works for the plain report too. Only the combinations at those hours are counted, and a sample spends all of its requests on them.

**An example can be outside the chosen hours.** Shrinking still lowers a request's hour and drops it, so that the example is minimal, and what it tries counts in the totals. With `--hours 12-17`, the auditor's example above is still at hour 9. Shrinking never raises an hour, so it can't reach hour 23 unless you chose it.

## Policies
    allow role admin
    deny  path /payroll/
    allow role editor,author path /docs/ hours 9-17  # a comment

A rule is `allow` or `deny`, and then any of three conditions, which must all hold. The first rule that matches decides, and a request that matches none is denied.

| Condition | It holds if the request has |
|-|-|
| `role a,b` | one of these roles |
| `path /docs/` | a path that begins with this text |
| `hours 9-17` | an hour from 9 to 16. `22-6` runs past midnight, and `18-24` until it |

A `,` or a `*` in a path, and a `#` inside a role, are ordinary characters. So `path /a,/b` and `path /a/*` each name one literal prefix.

**Beware of zero-width characters,** such as U+200B. One in a role or a path is accepted and compared byte for byte, so a rule can miss the role or path that it seems to name. The compiler reads it in the same way, so nothing is reported.

A comment can't contain a form feed, a vertical tab, U+0085, U+2028 or U+2029, since an editor may show those as a new line.

## The older compiler
It's legacy/policyc.py, and src/bytecode.stet defines its bytecode. It has three deliberate defects:
- It moves a rule ahead of its neighbor if that one's path is a prefix of its own, which gives disagreements.
- It crashes at hour 23 if any rule runs past midnight.
- In a rule with 128 roles or more, jumps wrap around, and may leave the program or loop.

## What's proved
These proofs are about what a run finds. **That the report prints those findings, and prints them and their counts rightly, is only tested.** So is reading the command line.

- **The rules.** In the direct reading, the first matching rule decides, and an unmatched request is denied.
- **The policy file.** It's read once, and the direct reading and the compiler start from that same text. A policy that's accepted has one rule for each line that isn't blank or a comment, in order, and no comment in it has a form feed, a vertical tab, U+0085, U+2028 or U+2029, which could hide a rule. No role or path in it is empty, has whitespace or begins with `#`, and each path begins with `/`. That a rule means what its line says, that a CR in the middle of a line is refused, and that a sound policy is accepted, are only tested.
- **The interpreter.** It refuses exactly the programs with a jump that leaves the program. Any other program ends just as it would with no limit on its steps: with the same verdict, or by running off its end. It's called endless exactly when it would never end. The interpreter itself always ends, and never panics. What the instructions mean is defined by `is_met`, `position` and `ending_after` in src/bytecode.stet.
- **The comparison.** Each generated request gets one outcome, which comes from the answer for that request, and none is asked twice. It's a disagreement exactly when the interpreter gives a verdict that isn't the rules', so a crash is never one. Getting that answer from Python is only tested, and so is blaming the right request for a crash.
- **The smallest disagreement.** If a run meets any disagreement, it picks the smallest that it met for the plain report, by the order in NOTES.md. That request has no *smaller form* that disagreed, where a smaller form is what's left after dropping fields or lowering the hour. Each of those agreed, unless it crashed, got bad bytecode or went unchecked because the compiler was lost.
- **A summary's entries.** Every request that disagreed, crashed or got bad bytecode is counted in exactly one entry, of its own kind, so the entries add up. A disagreement's entry has the verdict and the line that the rules give it. The order of the entries is only tested.
- **A summary's examples.** An example failed as its entry says, and none of its smaller forms failed in that way. All of them were tried, unless the compiler was lost. It's the smallest such request in its entry, and an entry lacks an example only if it has no such request. Shrinking changes no earlier outcome, and asks no request twice. How few requests it takes is only tested.
- **Samples.** A report or a summary ends with the line about a sample exactly when there are more combinations than `--requests`, and the sample then has `--requests` requests. If it has no such line, every combination at the chosen hours was generated. It's only tested which roles and paths go into the combinations, and that no combination is counted or sampled twice.
- **Every role of every rule.** If the listed roles add up to at most half of `--requests`, a sample has a request for each rule and each of its roles, with that role, that meets all of the rule's conditions. Only a rule that's in force at none of the chosen hours is exempt. That a run that isn't a sample has those requests too is only tested.
- **Chosen hours.** With `--hours`, every generated request has one of those hours, in a sample too. Shrinking may still try earlier hours, or none. A report or a summary has the line `limited to hours` before its totals exactly when `--hours` was given. It's only tested that the range is read and printed rightly.
- **The exit code.** A check ends with 0 exactly when every request agreed and the report was written.

## What's only tested or checked
- The jumps in the compiler's bytecode are also checked on every call, as it comes back from Python. So is the form of each instruction.
- Tests cover parsing, which other requests go into a sample and how long it takes to choose them, the report's words and totals, and the other exit codes. A summary's entries, and the pairs of rules that a sample favors, are also compared with a slow model's. slow/nearly_whole_sample_time.sh, which is run by hand, times a sample against trying everything.
- Nothing in Python is proved, and nor are noticing a crash, the time limit and rebuilding. Scripts in test/ try those on a copy of the built program, with a compiler that raises, exits, segfaults, hangs or returns something that isn't bytecode. They also make it fail as it's imported, as it first loads the policy and as it's rebuilt, have it die between two requests or change its signals and timers, and suspend the run while it's busy.
- Those scripts cut the limit on a hang to a few seconds. slow/hang.sh waits the default minute, and slow/large_policy_timeout.sh tries a limit of one second on 10,000 rules, so they're run by hand. A hang is ended by Python's `faulthandler` watchdog, so a compiler that canceled that could hang the run.
