# Notes

## Open questions
- **What if a smaller request has no verdict?** The spec says that every reduction of a reported disagreement makes the verdicts agree, but one may crash the compiler, get bad bytecode or be left unchecked. Hiding the disagreement would be worse, so it's still reported, and the report says how many of its reductions had no verdict. That's so even if a larger disagreement has none of those.
- **What if the compiler can't be rebuilt?** The spec doesn't say. After three failed tries in a row it's given up on. What was found is still reported, the remaining requests are counted as unchecked, and the run ends with 1.
- **Is a sample enough?** A policy with more combinations than `--requests` gets a sample, so it can end with 0 though it's miscompiled, and "smallest" means the smallest that was met. The report doesn't say that it was a sample. It could say so, or the run could try every combination, however long that takes.
- **Should a run give up on a compiler that keeps hanging?** It doesn't. Each hang takes a minute, and the report comes only at the end, so 400 hangs would hold it back for over six hours.
- **Should other unseen characters be refused?** A zero-width space is accepted in a role or a path, so a rule can miss the role that it seems to name. The compiler reads it in the same way, so nothing is reported.
- **Should the older compiler be wrong?** The spec says that it's distrusted and that it crashes, but names no fault. It's written with three deliberate defects, so that there's something to find. README.md lists them.
- **Whose interpreter is "its own"?** It's taken to be this command's, written in Stet, so that the compiler never judges its own output.

## Rules that must always hold
1. In the direct reading, the first rule that matches decides, and a request that matches none is denied.
2. A reported disagreement is real, and a run that meets one always reports one.
3. A reported disagreement is minimal: it's gone if I drop any field or move the hour toward zero.
4. The interpreter refuses any program with a jump that leaves the program, and never loops forever.
5. A request that crashes the compiler is reported as a crash, and never as a disagreement. No request is blamed for a rebuild that fails.
6. After a crash, the run goes on with a compiler that's rebuilt from the same policy file.
7. No rule is lost behind a line break in a comment.

## Other rules
- Roles and paths are compared byte for byte. So `path /admin` also matches /administrator, and `..` means nothing special.
- A condition on a field that the request lacks doesn't hold, even `hours 0-24`, and even in a deny rule.
- A role or a path in a policy can't contain whitespace of any kind, such as a no-break space, or begin with `#`, and a path has to begin with `/`. Hours such as `9-9` and `22-0` are refused as unclear.
- A line ends with LF or CR LF. A policy that has a CR in the middle of a line is refused, even if it's in a comment.
- A policy is refused if a comment has a form feed, a vertical tab, U+0085, U+2028 or U+2029 anywhere in it. None of those counts in a line's number. Outside a comment, a form feed is a space.
- The hour is a request's only number. Digits in a path are text, and aren't lowered.
- Of two requests, the smaller has fewer fields, then the earlier hour, the shorter path and the shorter role. Lengths are in bytes, and in those last three an absent field counts as 0.
- Only the smallest disagreement is printed, and the rest are counted. Every request that crashed or got bad bytecode is listed.
- A reported role or path is quoted as in JSON. Control characters and direction marks that JSON leaves alone are escaped as bytes, such as `\xc2\x9b`.
- Bytecode that jumps outside, runs off its end or would loop has no verdict. It's reported as bad bytecode, and not as a disagreement or a crash.
- It's a crash if the compiler's process dies, or if it raises an exception, returns something that isn't bytecode or takes over 60 seconds on a request. Time suspended by Ctrl-Z doesn't count, but time frozen by SIGSTOP does.
- The policy file is read once. Editing it during a run changes neither the direct reading nor a rebuilt compiler.
- The first load of the policy gets three tries, as a rebuild does. A failed try is logged, and isn't a finding. If all three fail, or the compiler can't be imported to begin with, the run ends with 2.
- Shrinking tries up to 99 more requests than `--requests` allows, and the totals include them. No request is tried twice.
