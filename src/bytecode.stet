// The filter bytecode, and its interpreter.
part proofs/bytecode

import ./request { Request, Verdict }

// A test of a field that the request doesn't have is false.
pub type Test = role_is(Text) | path_starts_with(Text) | hour_at_least(Int) | hour_below(Int)

// A jump's offset counts from the instruction after it, and may be negative.
pub type Instruction =
  | answer(Verdict)
  | jump(offset: Int)
  | jump_if(Test, offset: Int)
  | jump_unless(Test, offset: Int)

// The ways that a program can fail to give a verdict.
pub type Fault = jumps_outside | runs_off_the_end | endless

pub type Ending = verdict(Verdict) | fault(Fault)

fn Instruction.offset(self) -> Int? {
  match self {
    :answer(_) => none
    :jump(offset) | :jump_if(_, offset) | :jump_unless(_, offset) => offset
  }
}

// Every jump lands on an instruction, whether or not any request takes it.
pub spec fn lands_inside(code: [Instruction]) -> Bool {
  every at, instruction in code {
    match instruction {
      :answer(_) => true
      :jump(offset) | :jump_if(_, offset) | :jump_unless(_, offset) =>
        0 <= at + 1 + offset < code.size
    }
  }
}

pub fn jumps_stay_inside(code: [Instruction]) -> Bool {
  claim result == lands_inside(code)

  for at, instruction in code {
    // The offset may be any Int, so nothing is added to it.
    next = at + 1
    if instruction.offset() is some(offset) and not (-next <= offset < code.size - next) {
      return false
    }
  }

  true
}

fn Test.holds(self, request: Request) -> Bool {
  claim result == is_met(self, request)

  match self {
    :role_is(name) => request.role is some(role) and role == name
    :path_starts_with(prefix) => request.path is some(path) and path.starts_with(prefix)
    :hour_at_least(bound) => request.hour is some(hour) and hour >= bound
    :hour_below(bound) => request.hour is some(hour) and hour < bound
  }
}

// What each test means. It's kept apart from `Test.holds`, so that a slip there is caught.
pub spec fn is_met(test: Test, request: Request) -> Bool {
  match test {
    :role_is(name) => request.role == name
    :path_starts_with(prefix) => request.path is some(path)
      and prefix.size <= path.size
      and path.bytes[..prefix.size] == prefix.bytes
    :hour_at_least(bound) => request.hour is some(hour) and not hour < bound
    :hour_below(bound) => request.hour is some(hour) and hour < bound
  }
}

// Where a machine with no limit on its steps is, after that many. It stays at an answer, and past
// the end.
pub spec fn position(code: [Instruction], request: Request, steps: Int) -> Int {
  if steps <= 0 { return 0 }
  at = position(code, request, steps - 1)
  match code.get(at) {
    none | some(:answer(_)) => at
    some(:jump(offset)) => at + 1 + offset
    some(:jump_if(test, offset)) => if is_met(test, request) { at + 1 + offset } else { at + 1 }
    some(:jump_unless(test, offset)) => if is_met(test, request) { at + 1 } else { at + 1 + offset }
  }
}

// How that machine has ended within that many steps, or none if it's still running.
pub spec fn ending_after(code: [Instruction], request: Request, steps: Int) -> Ending? {
  match code.get(position(code, request, steps)) {
    none => :fault(:runs_off_the_end)
    some(:answer(verdict)) => :verdict(verdict)
    some(_) => none
  }
}

pub fn run(code: [Instruction], request: Request) -> Ending {
  claim (result == :fault(:jumps_outside)) == not lands_inside(code)
  claim terminates
  claim never panics

  // If the unlimited machine ever ends, however late, this ends in the same way. Otherwise, and
  // only then, the program is called endless.
  claim if lands_inside(code) {
    every steps: Int {
      if ending_after(code, request, steps) is some(ending) { result == ending }
    }
  }

  claim if lands_inside(code) and result != :fault(:endless) {
    any steps in 0..=code.size { ending_after(code, request, steps) == result }
  }

  // A program that never says "allow" lets nobody in, however it ends.
  claim if result is :verdict(verdict) { code.has(:answer(verdict)) }

  if not jumps_stay_inside(code) { return :fault(:jumps_outside) }

  // The position is the machine's only state. So a run with more steps than there are instructions
  // has come back to one of them, and would go round forever.
  var at = 0
  for steps in 0..=code.size {
    invariant at == position(code, request, steps)

    // So if the loop finishes, the unlimited machine is still running too.
    invariant every earlier in 0..steps { ending_after(code, request, earlier) is none }

    proof settles(code, request, steps)
    instruction = code.get(at) else return :fault(:runs_off_the_end)
    skipped = match instruction {
      :answer(verdict) => return :verdict(verdict)
      :jump(offset) => offset
      :jump_if(test, offset) => if test.holds(request) { offset } else { 0 }
      :jump_unless(test, offset) => if test.holds(request) { 0 } else { offset }
    }

    at += 1 + skipped
  }

  proof never_ends(code, request)
  :fault(:endless)
}
