# Notes

## Open questions
None.

## Rules that must always hold
1. In the direct reading, the first rule that matches decides, and a request that matches none is denied.
2. A reported disagreement is real, and a run that meets one always reports one.
3. A reported disagreement is minimal: it's gone if I drop any field or move the hour toward zero.
4. The interpreter refuses any program with a jump that leaves the program, and never loops forever.
5. A request that crashes the compiler is reported as a crash, and never as a disagreement. A request is reported as a crash only if the compiler failed on that very request, so none is blamed for a rebuild that fails.
6. After a crash, the run goes on with a compiler that's rebuilt from the same policy file.
7. No rule is lost behind a line break in a comment.
8. A report says that it was a sample exactly when it was one.
9. A request on which the compiler outlasts the time limit is a crash, never a disagreement, and the run goes on with a rebuilt compiler. The limit is on the compiler's own time, and never on the cross-check's.
10. In a summary, every request that disagreed, crashed or got bad bytecode is counted in exactly one entry, of its own kind, so the entries add up to the totals.
11. If the run met a request that's wrongly allowed, a summary has an entry that says so, and names the line that should have denied it, if there is one.
12. Every example in a summary failed as its entry says, and has no reduction that failed in the same way. A reduction is what's left of a request after dropping fields or lowering its hour.
13. Unless a report says that it was a sample, every combination at the chosen hours was generated.
14. A report says that its hours were limited exactly when `--hours` was given.
15. If the roles that the rules list add up to at most half of `--requests`, a sample has, for each rule and each of its roles, a request with that role that meets all of the rule's conditions. A rule that's in force at none of the chosen hours is exempt.

## Other rules
### Settled by the owner
- A disagreement is still reported when some of its reductions have no verdict, because they crashed the compiler, got bad bytecode or were left unchecked. The report gives their count. That's so even if a larger disagreement has none of those.
- A compiler that can't be rebuilt gets three tries in a row. What was found is still reported, the remaining requests are counted as unchecked, and the run ends with 1.
- The older compiler keeps its three deliberate defects, which README.md lists.
- The interpreter is this command's own, so the compiler never judges its own output.
- A zero-width character in a role or a path is accepted, and compared byte for byte.
- A run is a sample when there are more combinations than `--requests`. The report's last line then says so, whatever was found, and even if the compiler was lost. The size that it gives is `--requests`, without the requests that shrinking added. Being a sample doesn't change the exit code.
- Examples stay minimal, even if that leaves none in the chosen hours.
- The report comes only at the end, however long the run. The line about a sample gives the `--requests` that tries everything, however large. A compiler that cancels the watchdog escapes `--timeout`.
- A run doesn't give up on a compiler that keeps hanging. `--timeout` is the limit on each request and each load of the policy, after a rebuild too. Importing the compiler always gets a minute.

### Details
- Roles and paths are compared byte for byte. So `path /admin` also matches /administrator, and `..` means nothing special.
- A condition on a field that the request lacks doesn't hold, even `hours 0-24`, and even in a deny rule.
- A role or a path in a policy can't contain whitespace of any kind, such as a no-break space, or begin with `#`, and a path has to begin with `/`. Hours such as `9-9` and `22-0` are refused as unclear.
- A line ends with LF or CR LF. A policy that has a CR in the middle of a line is refused, even if it's in a comment.
- A policy is refused if a comment has a form feed, a vertical tab, U+0085, U+2028 or U+2029 anywhere in it. None of those counts in a line's number. Outside a comment, a form feed is a space.
- The hour is a request's only number. Digits in a path are text, and aren't lowered.
- Of two requests, the smaller has fewer fields, then the earlier hour, the shorter path and the shorter role. Lengths are in bytes, and in those last three an absent field counts as 0.
- Without `--summary`, only the smallest disagreement is printed, and the rest are counted. Every request that crashed or got bad bytecode is listed.
- A reported role or path is quoted as in JSON. Control characters and direction marks that JSON leaves alone are escaped as bytes, such as `\xc2\x9b`.
- Bytecode that jumps outside, runs off its end or would loop has no verdict. It's reported as bad bytecode, and not as a disagreement or a crash.
- It's a crash if the compiler's process dies, or if it raises an exception, returns something that isn't bytecode or takes longer than `--timeout` on a request. Time suspended by Ctrl-Z doesn't count, but time frozen by SIGSTOP does.
- An instruction that's made of the compiler's own subclasses of tuple, str or int can run its code as it's read. So reading one has a limit of its own, which is `--timeout` too.
- The policy file is read once. Editing it during a run changes neither the direct reading nor a rebuilt compiler.
- The compiler is rebuilt just before the next request, whether it crashed on one or died between two. A try also fails if the compiler dies before that request reaches it. A death while a request or its answer is on the way counts as that request's crash.
- The first load of the policy gets three tries, as a rebuild does. A failed try is logged, and isn't a finding. If all three fail, or the compiler can't be imported to begin with, the run ends with 2.
- In rule 15's total, a role counts each time that it's listed, even twice in one rule or in a rule that's exempt. The request that's kept for a role is the smallest that meets the rule at the chosen hours, whatever the seed. An earlier rule may still decide it.
- Without `--summary`, shrinking tries up to 99 more requests than `--requests` allows, and the totals include them. No request is tried twice.

### Chosen hours
- `--hours` takes just the ranges that a policy does. Every generated request then has one of those hours, even with `0-24`, and only those hours count toward the combinations.
- `--hours` doesn't limit shrinking, since rules 3 and 12 need every reduction. So an example may have an earlier hour or none, and what shrinking tries counts in the totals and the entries, even if the run isn't a sample.
- The line `limited to hours 9-17` comes just before the totals, whatever was found, and even if the compiler was lost. Its numbers have no leading zeros.
- A sample favors the requests that match both an `allow` rule and a `deny` rule at a chosen hour. A rule that names no hours matches at all of them.

### Summaries
- A summary breaks a tie between two requests by the path and then the role, byte by byte, with an absent field first.
- There's an entry for each line that decides a disagreeing request, and one for those that match no rule. Its example is the smallest of its requests that has no disagreeing reduction in any entry. If they all have one, the entry stays, with no example.
- Each crash with no crashing reduction has an entry. Any other crash is counted under the smallest of those that it reduces to. Bad bytecode is the same, with its three reasons kept apart.
- Wrongly allowed comes first, by line, with `no rule matches` last. Then come wrongly denied, by line, then crashes and then bad bytecode, each by their examples, whatever the reason.
- A summary tries all that the plain report would, and then as many more requests as its entries need, but none twice. They count in the totals and the entries, whatever they find.
- A crash or bad bytecode isn't shrunk if it already reduces to an example of its kind. Nor is a disagreement whose entry already has a smaller example.
- If the compiler is lost, what was found is still summarized. The reductions that shrinking still needed count as unchecked in the totals, as in the plain report. Unchecked requests are in no entry, and an example says how many of its reductions went unchecked, or for a disagreement, got no verdict.
