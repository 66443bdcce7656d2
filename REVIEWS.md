# Reviews

## 2027-01-07, at 113362f
Two bugs, both in rare cases. I found no wrong verdict, example or count in an ordinary run.

### What I tried
- 3,570 runs on random policies against a model of my own, with and without `--hours` and `--summary`, whole and sampled. It checked the examples, their minimality, the entries, the totals, the closing lines and the exit code. None differed.
- Odd ranges and command lines. Policies with a BOM, CRs, NUL, vertical tabs, emoji, bad UTF-8 or 30 MB of comments, and read from a pipe. Closed and full output streams, a link to the program, and a misleading Python environment.
- A compiler that prints, reads its input, forks, exits, returns odd bytecode or can't be rebuilt. Killing it, and killing the run. 500 crashes with only 64 file descriptors.
- Policies of 1,000 and 10,000 rules, long lists of roles, and a summary of 500 faults.

### Bugs
**1. A sound request is reported as a crash, if the compiler dies between two calls and the first try to rebuild it fails.**

Make this policy, which the compiler gets right:

    awk 'BEGIN { for (n = 0; n < 1000; n++) { s = ""
      for (k = 0; k < 40; k++) s = s (k ? "," : "") sprintf("team-%03d-staff", n % 2 * 100 + (n * 7 + k * 3) % 100)
      print (n % 2 ? "allow" : "deny"), "role", s, "hours", n % 22 "-" n % 22 + 2 } }' > teams.policy

Run `tmp/main teams.policy --hours 9-14 -n 5000`. After 2.5 seconds, while Python is idle, `kill -9` it (it's the command's grandchild), as a machine that's short of memory might. Kill its replacement too, as soon as that appears.

- Right: all 5,000 agree, and the exit code is 0, as when Python is killed just once. NOTES.md's rule 5 says that no request is blamed for a rebuild that fails. It also gives a rebuild three tries, and says that a failed try isn't a finding.
- Got: `crash: role="team-045-staff" hour=10`, `4,999 agreed, 0 disagreed, 1 crashed`, and exit code 1. The compiler never saw that request, and it's never tried again.

For a quicker case, add the loads `'throw()' None` to the check under "dies between two calls" in test/pauses.sh. It then reports `crash: hour=4`.

**2. A sample of most of the combinations takes minutes longer than trying them all.**

Run `tmp/main teams.policy --hours 9-14`, which samples 10,000 of 10,020 combinations.

- Right: no longer than `--requests 10020`, which tries them all in 60 seconds. README.md says that the time grows with the number of requests.
- Got: the right report, after 182 seconds. On a policy like it, 9,000 requests took 109 seconds, 10,000 took 193, and all 10,020 took 56. With 20 roles to a rule, the sample took 76 seconds against 27, and with 5 roles, 24 against 16.

### For the owner to decide
These are documented or may be deliberate, but could hurt a user.

1. **With `--hours`, a fault in the chosen hours can be left with no example.** On the policy below, `--hours 9-17` has 32 requests that are wrongly *allowed*. The plain report shows only one that's wrongly *denied*, by line 3 at hour 0, when the service is closed. A summary names line 1, but gives no request for it. SPEC.md's minimality requires that. Should a report also show a failing request from the chosen hours?

       deny  path /a/ hours 9-17
       allow path /a/b/ hours 9-17
       allow path /a/ hours 0-5
       deny  path /a/b/ hours 0-5

2. **A second `--hours` silently replaces the first.** `--hours 9-17 --hours 18-20`, as for a split shift, checks only 18-20. The report does name that range. Should it be refused?
3. **Some likely slips in a `deny` rule are accepted, and it then misses what it seems to name.** `deny path /a,/b` and `deny path /a/*` each name one literal prefix, and `deny role contractor#temp` names one role. The compiler reads them in the same way, so the run passes. Should they be refused, or get a warning in README.md, as zero-width characters do?
4. **Some runs are long, and the report comes only at the end.** 10,000 rules that are all in force hadn't finished after 280 seconds. On 1,000 rules with a night shift, `--hours 23-24 -n 500` took 41 seconds, since every request crashes, so the default 10,000 would take about 14 minutes.
5. **Killing the helper that starts Python loses the report.** It's the command's child, and has the same name in `ps`. The run stops with exit code 101, which README.md doesn't list. The helper is part of Stet's runtime.
