# Notes

## Open questions
None.

## Rules that must always hold
1. In the direct reading, the first rule that matches decides, and a request that matches none is denied.
2. No rule is lost behind a line break in a comment.
3. The interpreter refuses any program with a jump that leaves the program, and never loops forever.
4. A run that meets a disagreement always reports one. If it met a request that's wrongly allowed, a summary has an entry that says so, and names the line that should have denied it, if there is one.
5. The plain report's disagreement and every example in a summary are real and minimal: each failed as it's said to, and has no smaller form that failed in the same way. A smaller form is what's left of a request after dropping fields or lowering its hour.
6. In a summary, every request that disagreed, crashed or got bad bytecode is counted in exactly one entry, of its own kind, so the entries add up to the totals.
7. A request on which the compiler crashes or outlasts the time limit is reported as a crash, and never as a disagreement. No other request is, so none is blamed for a rebuild that fails. The limit is on the compiler's own time, and never on the cross-check's.
8. After a crash, the run goes on with a compiler that's rebuilt from the same policy file.
9. A report says that it was a sample exactly when it was one. Otherwise, every combination at the chosen hours was generated.
10. If the roles that the rules list add up to at most half of `--requests`, a sample has, for each rule and each of its roles, a request with that role that meets all of the rule's conditions. A rule that's in force at none of the chosen hours is exempt.
11. A report says that its hours were limited exactly when `--hours` was given.

## Other rules
### Policies
- Roles and paths are compared byte for byte. So `path /admin` also matches /administrator, and `..` means nothing special.
- A condition on a field that the request lacks doesn't hold, even `hours 0-24`, and even in a deny rule.
- Hours such as `9-9` and `22-0` are refused as unclear.
- A no-break space counts as whitespace, so a role or a path can't contain one. Outside a comment, a form feed is a space.
- A line ends with LF or CR LF, and nothing else counts in a line's number. A policy that has a CR in the middle of a line is refused, even if it's in a comment.

### The order of requests
- Of two requests, the smaller has fewer fields, then the earlier hour, the shorter path and the shorter role. Lengths are in bytes, and in those last three an absent field counts as 0.
- The plain report leaves a tie in the order that it met the requests. A summary breaks a tie by the path and then the role, byte by byte, with an absent field first.

### Shrinking
- The hour is a request's only number. Digits in a path are text, and aren't lowered.
- For the plain report, shrinking tries up to 99 more requests than `--requests` allows, and the totals include them. A summary tries all of those, and then as many more as its entries need.
- For a summary, a crash or bad bytecode isn't shrunk if one of its smaller forms is already an example of its kind. Nor is a disagreement whose entry already has a smaller example.
- A disagreement is reported even if some of its smaller forms got no verdict, and a larger disagreement has none of those. The report gives their count.
- If the compiler is lost, the smaller forms that shrinking still needed count as unchecked in the totals.

### Samples and chosen hours
- In rule 10's total, a role counts each time that it's listed, even twice in one rule or in a rule that's exempt. The request that's kept for a role is the smallest that meets the rule at the chosen hours, whatever the seed. An earlier rule may still decide it.
- With `--hours`, a sample favors a request that matches both an `allow` rule and a `deny` rule only at a chosen hour. A rule that names no hours matches at all of them.
- Even `--hours 0-24` leaves out the requests that have no hour.

### Reports
- A reported role or path is quoted as in JSON. Control characters and direction marks that JSON leaves alone are escaped as bytes, such as `\xc2\x9b`.
- The lines about chosen hours and about a sample are printed whatever was found, and even if the compiler was lost.
- The line `limited to hours 9-17` comes just before the totals, and its numbers have no leading zeros.
- The line about a sample gives its size without the requests that shrinking added, and the `--requests` that tries everything, however large that is.

### A summary's entries
- There's an entry for each line that decides a disagreeing request, and one for those that match no rule.
- Each crash with no smaller form that crashed has an entry. Bad bytecode is the same, with its three reasons kept apart. Unchecked requests are in no entry.
- Wrongly allowed comes first, by line, with `no rule matches` last. Then come wrongly denied, by line, then crashes and then bad bytecode, each by their examples, whatever the reason.

### Crashes and rebuilding
- The compiler is rebuilt just before the next request, whether it crashed on one or died between two. A try also fails if the compiler dies before that request reaches it. A death while a request or its answer is on the way counts as that request's crash.
- The first load of the policy gets three tries, as a rebuild does. A failed try is logged, and isn't a finding. If all three fail, or the compiler can't be imported to begin with, the run ends with 2.
- Editing the policy file during a run changes neither the direct reading nor a rebuilt compiler.

### The time limit
- A run doesn't give up on a compiler that keeps hanging, and each rebuilt one has the same `--timeout`.
- Importing the compiler always gets a minute.
- Time suspended by Ctrl-Z doesn't count, but time frozen by SIGSTOP does.
- An instruction that's made of the compiler's own subclasses of tuple, str or int can run its code as it's read. So reading one has a limit of its own, which is `--timeout` too.
