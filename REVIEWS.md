# Reviews

## 2027-01-07, at 113362f
Two bugs, both in rare cases. I found no wrong verdict, example or count in an ordinary run.

### What I tried
- 3,570 runs on random policies against a model of my own, with and without `--hours` and `--summary`, whole and sampled. It checked the examples, their minimality, the entries, the totals, the closing lines and the exit code. None differed.
- Odd ranges and command lines. Policies with a BOM, CRs, NUL, vertical tabs, emoji, bad UTF-8 or 30 MB of comments, and read from a pipe. Closed and full output streams, a link to the program, and a misleading Python environment.
- A compiler that prints, reads its input, forks, exits, returns odd bytecode or can't be rebuilt. Killing it, and killing the run. 500 crashes with only 64 file descriptors.
- Policies of 1,000 and 10,000 rules, long lists of roles, and a summary of 500 faults.

### Bugs
**1. A sound request is reported as a crash, if the compiler dies between two calls and the first try to rebuild it fails.**

Make this policy, which the compiler gets right:

    awk 'BEGIN { for (n = 0; n < 1000; n++) { s = ""
      for (k = 0; k < 40; k++) s = s (k ? "," : "") sprintf("team-%03d-staff", n % 2 * 100 + (n * 7 + k * 3) % 100)
      print (n % 2 ? "allow" : "deny"), "role", s, "hours", n % 22 "-" n % 22 + 2 } }' > teams.policy

Run `tmp/main teams.policy --hours 9-14 -n 5000`. After 2.5 seconds, while Python is idle, `kill -9` it (it's the command's grandchild), as a machine that's short of memory might. Kill its replacement too, as soon as that appears.

- Right: all 5,000 agree, and the exit code is 0, as when Python is killed just once. NOTES.md's rule 5 says that no request is blamed for a rebuild that fails. It also gives a rebuild three tries, and says that a failed try isn't a finding.
- Got: `crash: role="team-045-staff" hour=10`, `4,999 agreed, 0 disagreed, 1 crashed`, and exit code 1. The compiler never saw that request, and it's never tried again.

For a quicker case, add the loads `'throw()' None` to the check under "dies between two calls" in test/pauses.sh. It then reports `crash: hour=4`.

**2. A sample of most of the combinations takes minutes longer than trying them all.**

Run `tmp/main teams.policy --hours 9-14`, which samples 10,000 of 10,020 combinations.

- Right: no longer than `--requests 10020`, which tries them all in 60 seconds. README.md says that the time grows with the number of requests.
- Got: the right report, after 182 seconds. On a policy like it, 9,000 requests took 109 seconds, 10,000 took 193, and all 10,020 took 56. With 20 roles to a rule, the sample took 76 seconds against 27, and with 5 roles, 24 against 16.

### For the owner to decide
These are documented or may be deliberate, but could hurt a user.

1. **With `--hours`, a fault in the chosen hours can be left with no example.** On the policy below, `--hours 9-17` has 32 requests that are wrongly *allowed*. The plain report shows only one that's wrongly *denied*, by line 3 at hour 0, when the service is closed. A summary names line 1, but gives no request for it. SPEC.md's minimality requires that. Should a report also show a failing request from the chosen hours?

       deny  path /a/ hours 9-17
       allow path /a/b/ hours 9-17
       allow path /a/ hours 0-5
       deny  path /a/b/ hours 0-5

2. **A second `--hours` silently replaces the first.** `--hours 9-17 --hours 18-20`, as for a split shift, checks only 18-20. The report does name that range. Should it be refused?
3. **Some likely slips in a `deny` rule are accepted, and it then misses what it seems to name.** `deny path /a,/b` and `deny path /a/*` each name one literal prefix, and `deny role contractor#temp` names one role. The compiler reads them in the same way, so the run passes. Should they be refused, or get a warning in README.md, as zero-width characters do?
4. **Some runs are long, and the report comes only at the end.** 10,000 rules that are all in force hadn't finished after 280 seconds. On 1,000 rules with a night shift, `--hours 23-24 -n 500` took 41 seconds, since every request crashes, so the default 10,000 would take about 14 minutes.
5. **Killing the helper that starts Python loses the report.** It's the command's child, and has the same name in `ps`. The run stops with exit code 101, which README.md doesn't list. The helper is part of Stet's runtime.

## 2027-01-07, second review, at b21aca7
Three more bugs. The first two need a very large policy, and the third a pager or another slow reader of the log. The code is as it was in the review above, so its bugs and questions are still open.

### What I tried
- 4,000 policies with a character or a word added, changed or dropped, against a reader of my own. Each was accepted or refused as NOTES.md says, at the right line, and the compiler agreed on all that were accepted.
- Short time limits and small samples on policies of 3,000 to 10,000 rules, and how often a sample finds the defect in a rule with 128 roles.
- 3,000 crashes in one run, 10,000 bad programs, the two mixed, and a log that nobody reads for a while.
- Ctrl-C, `nohup` and a hangup, ignored signals, one core, an empty environment, a deleted working folder, and the program in folders with odd names or without main.foreign.
- Fixing the compiler and building again, also during a run. Extreme seeds and counts, a path of 5,000 bytes, and quotes and backslashes in a reported role.

### Bugs
**1. With a short `--timeout` on a large policy, every request is reported as a crash, though the compiler answers each in 16 ms.**

The compiler gets this policy right:

    awk 'BEGIN { for (n = 0; n < 10000; n++) { s = ""
      for (k = 0; k < 40; k++) s = s (k ? "," : "") sprintf("team-%03d", (n * 7 + k * 3) % 200)
      print "allow role", s, "path /svc" n "/" } }' > wide.policy

Run `tmp/main wide.policy -n 20 --timeout 1`. `--timeout 2` does the same.

- Right: all 20 agree, as they do with `--timeout 5` or none. NOTES.md calls it a crash if *the compiler* takes longer than the limit. Run by itself, legacy/policyc.py loads this policy in 0.54 seconds and compiles a request in 0.016. Even with all of the cross-check's work, a request after the first takes under half a second.
- Got: `20 requests: 0 agreed, 0 disagreed, 20 crashed`, and exit code 1, so no verdict is compared at all. The log has 20 timeouts, and none of their traces is in policyc.py. README.md advises a shorter limit for a compiler that hangs, so a user would take these for hangs.

**2. A sample of 4 requests takes 161 seconds, where one of 3 takes 2.**

Here each rule names 40 users, and no user is in two rules:

    awk 'BEGIN { for (n = 0; n < 10000; n++) { s = ""
      for (k = 0; k < 40; k++) s = s (k ? "," : "") sprintf("user-%06d", n * 40 + k)
      print (n % 2 ? "allow" : "deny"), "role", s, "hours 9-17" } }' > users.policy

Run `tmp/main users.policy --hours 0-6 -n 4`.

- Right: about 2 seconds, as with `-n 3`. README.md says that the time grows with the number of requests and the conditions in force, and no rule is in force at those hours. With each `deny` changed to `allow`, `-n 100` takes 3 seconds.
- Got: the right report, after 161 seconds. `-n 100` took 160, and `-n 4` on the first 5,000 rules took 33. Unlike bug 2 of the review above, this sample is a tiny part of the combinations, and asking for fewer requests doesn't help.

**3. If the log isn't read for a few seconds, the causes of crashes are lost without a word.**

This stands for `2>&1 | less`, left on its first page:

    tmp/main examples/hospital.policy --summary 2>&1 >/dev/null | (sleep 60; cat) | grep -c IndexError

- Right: 264, one for each crash, as with `2> crashes.log`. README.md says that the cause of each crash goes to standard error, and the report gives no causes.
- Got: 72, and no line says that any were left out. A wait of 8 seconds kept 200, and one of 5 kept 254. The report itself is right.

### For the owner to decide
1. **On a large policy, a default run usually misses the defect in a rule with 128 roles.** README.md does say that a sample can miss a fault. But on the policy below, 8 of the seeds from 0 to 11 ended with 0, and so does the default one, though the bytecode loops forever for role `u1`. With 200 rules in front, 1 seed in 20 missed it. Should a sample make sure to try the first and last role of each long list?

       awk 'BEGIN { for (n = 0; n < 1000; n++) printf "allow role r%d path /p%d/\n", n, n }' > long.policy
       echo "allow role $(seq -s, -f 'u%g' 128) path /vault/" >> long.policy

2. **The line about a sample can advise a run that no machine could finish.** For wide.policy it says `--requests 1027541100 tries them all`, which by README.md's figure needs 400 GB. For 300 ordinary rules it's 45 million requests and 18 GB. I didn't run those. Should the line leave out that advice when the count is so large?
3. **Changing the compiler and running `stet build` spoils a check that's under way.** It loses the compiler at its next crash, and counts the rest as unchecked, which the report does say. Its summary then had 21 entries for the one crash at hour 23. Should README.md say to run a long check from a copy?
4. **A compiler that cancels `faulthandler`'s watchdog escapes `--timeout`,** as README.md warns. With `--timeout 1`, a call that took 6 seconds wasn't counted as a crash. Today's compiler doesn't do that.
