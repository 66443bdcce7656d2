# Notes

## Open questions
- **What if a smaller request has no verdict?** The spec says that every reduction of a reported disagreement makes the verdicts agree, but one may crash the compiler or get bad bytecode. Hiding the disagreement would be worse, so it's still reported, and the report says how many of its reductions had no verdict.
- **Should the older compiler be wrong?** The spec says that it's distrusted and that it crashes, but names no fault. It's written with three deliberate defects, so that there's something to find. README.md lists them.
- **Whose interpreter is "its own"?** It's taken to be this command's, written in Stet, so that the compiler never judges its own output.

## Rules that must always hold
1. In the direct reading, the first rule that matches decides, and a request that matches none is denied.
2. A reported disagreement is real, and a run that meets one always reports one.
3. A reported disagreement is minimal: it's gone if I drop any field or move the hour toward zero.
4. The interpreter refuses any program with a jump that leaves the program, and never loops forever.
5. A request that crashes the compiler is reported as a crash, and never as a disagreement.
6. After a crash, the run goes on with a compiler that's rebuilt from the same policy file.
