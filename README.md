# Policy compiler cross-check

An older Python compiler turns access policies into filter bytecode. This command loads a policy into it, generates many requests, and for each one compares the bytecode's verdict with a direct reading of the rules. It reports the smallest request where they disagree, and rebuilds the compiler whenever it crashes.

## Running it
Build it with `stet build`, which needs Python 3.11 or later and a C compiler. Keep tmp/main.foreign beside the program.

    $ tmp/main examples/records.policy
    smallest disagreement: role="auditor" path="/records/medical/" hour=9
      the rules say allow (line 2), but the bytecode says deny
    2,100 requests: 2,084 agreed, 16 disagreed, 0 crashed, 0 got bad bytecode

    $ tmp/main examples/night.policy 2> crashes.log
    crash: hour=23
    crash: path="" hour=23
    crash: role="" hour=23
    crash: role="" path="" hour=23
    100 requests: 96 agreed, 0 disagreed, 4 crashed, 0 got bad bytecode

Requests are made from the policy's own roles and paths, near misses of them, every hour, and absent fields. If there are at most 10,000 combinations, all are tried. Otherwise it takes a sample of that size, which can miss a fault. `--requests N` changes the number, and `--seed N` the sample. A policy of 1,000 rules takes about 5 seconds.

The cause of each crash goes to standard error. The exit code is 0 if every request agreed, 1 if any didn't, 2 for a bad policy or command line, and 3 if the report couldn't be written.

## Policies
    allow role admin
    deny  path /payroll/
    allow role editor,author path /docs/ hours 9-17  # a comment

A rule is `allow` or `deny`, and then any of three conditions, which must all hold. The first rule that matches decides, and a request that matches none is denied.

| Condition | It holds if the request has |
|-|-|
| `role a,b` | one of these roles |
| `path /docs/` | a path that begins with this text |
| `hours 9-17` | an hour from 9 to 16. `22-6` runs past midnight, and `18-24` until it |

## The older compiler
It's legacy/policyc.py, and src/bytecode.stet defines its bytecode. It has three deliberate defects:
- It moves a rule ahead of its neighbor if that one's path is a prefix of its own, which gives disagreements.
- It crashes at hour 23 if any rule runs past midnight.
- In a rule with 128 roles or more, jumps wrap around, and may leave the program or loop.

## What's proved
- In the direct reading, the first matching rule decides, and an unmatched request is denied.
- The interpreter refuses exactly the programs with a jump that leaves the program. It always ends, and never panics.
- Each request's outcome comes from the compiler's answer for that request. It's a disagreement exactly when the interpreter gives a verdict that isn't the rules', so a crash is never one.
- The search picks a disagreement whenever it met one. Every way of dropping that request's fields and lowering its hour was tried, and none of them disagreed. They agreed, unless they crashed or got bad bytecode.

## What's only tested or checked
- The jumps in the compiler's bytecode are also checked on every call, as it comes back from Python.
- Tests cover parsing, what each instruction does, that only a real loop is called endless, generating requests, the printed report and the exit codes.
- Noticing a crash and rebuilding the compiler are tested with the built program. Ending a compiler that hangs, and one that returns malformed instructions, were only tried by hand.
