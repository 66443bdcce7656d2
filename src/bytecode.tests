fn passes(test: Test, request: Request) -> Bool {
  by_if = run([:jump_if(test, 1), :answer(:deny), :answer(:allow)], request)
  by_unless = run([:jump_unless(test, 1), :answer(:allow), :answer(:deny)], request)
  expect by_if == by_unless
  by_if == :verdict(:allow)
}

test passes {
  :role_is("a"), Request { role: "a" }              => true
  :role_is("a"), Request { role: "ab" }             => false
  :role_is(""), Request {}                          => false
  :path_starts_with("/a"), Request { path: "/ab" }  => true
  :path_starts_with("/a"), Request { path: "/b/a" } => false
  :path_starts_with(""), Request {}                 => false
  :hour_at_least(9), Request { hour: 9 }            => true
  :hour_at_least(9), Request { hour: 8 }            => false
  :hour_at_least(0), Request {}                     => false
  :hour_below(9), Request { hour: 8 }               => true
  :hour_below(9), Request { hour: 9 }               => false
  :hour_below(24), Request {}                       => false
}

test "a jump out of the program is refused, even if it's never reached" {
  offset = each(Int.min_value(), -3, 0, 1, Int.max_value())
  jump = each(
    Instruction.jump(offset),
    :jump_if(:role_is("a"), offset),
    :jump_unless(:role_is("a"), offset),
  )
  expect run([:answer(:allow), jump], Request {}) == :fault(:jumps_outside)
}

test "a program may jump back, and use every instruction once" {
  expect run([:jump(1), :answer(:allow), :jump(-2)], Request {}) == :verdict(:allow)
}

test "a program that gives no verdict says why" {
  expect run([], Request {}) == :fault(:runs_off_the_end)
  expect run([:jump_if(:role_is("a"), -1)], Request {}) == :fault(:runs_off_the_end)
  expect run([:jump_if(:role_is("a"), -1)], Request { role: "a" }) == :fault(:endless)
}

// Follows a program whose tests all hold, and remembers where it has been.
fn follow(code: [Instruction]) -> Ending {
  var at = 0, visited = Set<Int>()
  while at < code.size {
    if visited.has(at) { return :fault(:endless) }
    visited.add(at)
    match code[at] {
      :answer(verdict) => return :verdict(verdict)
      :jump(offset) | :jump_if(_, offset) => at += 1 + offset
      :jump_unless(_, _) => at += 1
    }
  }

  :fault(:runs_off_the_end)
}

test "only a real loop is called endless, in every program of four instructions" {
  var choices = List<List<Instruction>>()
  for at in 0..4 {
    var here: List<Instruction> = [:answer(:allow), :answer(:deny), :jump_unless(:role_is("a"), -1)]
    for target in 0..4 { here.push(:jump(target - at - 1)) }
    choices.push(here)
  }

  for number in 0..7.pow(4) {
    code = List.filled_by(4, at => choices[at][number / 7.pow(at) % 7])
    expect run(code, Request { role: "a" }) == follow(code)
  }
}
