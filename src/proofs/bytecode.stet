// Why the interpreter's limit on steps never changes how a program ends.
part of bytecode

proof fn stays(code: [Instruction], request: Request, steps: Int, later: Int) {
  require 0 <= steps <= later, ending_after(code, request, steps) is not none
  claim position(code, request, later) == position(code, request, steps)
  decreases later - steps

  if steps < later { stays(code, request, steps, later - 1) }
}

// A machine ends in only one way.
proof fn settles(code: [Instruction], request: Request, steps: Int) {
  require steps >= 0
  claim if ending_after(code, request, steps) is some(ending) {
    every other: Int {
      if ending_after(code, request, other) is some(same) { same == ending }
    }
  }

  if ending_after(code, request, steps) is some(ending) {
    prove every other: Int {
      if ending_after(code, request, other) is some(same) { same == ending }
    } by {
      if ending_after(code, request, other) is not none {
        stays(code, request, min(steps, max(other, 0)), max(steps, other))
      }
    }
  }
}

// After two visits to one position, it goes the same way.
proof fn repeats(code: [Instruction], request: Request, first: Int, second: Int, more: Int) {
  require 0 <= first < second, more >= 0
  require position(code, request, first) == position(code, request, second)
  claim position(code, request, first + more) == position(code, request, second + more)
  decreases more

  if more > 0 { repeats(code, request, first, second, more - 1) }
}

// A machine that comes back to a position before it has ended never ends.
proof fn goes_round(code: [Instruction], request: Request, first: Int, second: Int, steps: Int) {
  require 0 <= first < second, position(code, request, first) == position(code, request, second)
  require every earlier in 0..second { ending_after(code, request, earlier) is none }
  claim ending_after(code, request, steps) is none
  decreases max(steps, 0)

  if steps >= second {
    repeats(code, request, first, second, steps - second)
    goes_round(code, request, first, second, first + steps - second)
  }
}

// A machine that has run more instructions than there are has come back to one of them.
proof fn never_ends(code: [Instruction], request: Request) {
  require every steps in 0..=code.size { ending_after(code, request, steps) is none }
  claim every steps: Int { ending_after(code, request, steps) is none }

  spec counts = range_list(0, code.size + 1)
  if counts.all_distinct(steps => position(code, request, steps)) {
    pigeonhole_in_range(counts, steps => position(code, request, steps), 0, code.size)
  }

  prove every steps: Int {
    every second in 0..=code.size {
      every first in 0..second {
        if position(code, request, first) == position(code, request, second) {
          ending_after(code, request, steps) is none
        }
      }
    }
  } by {
    goes_round(code, request, first, second, steps)
  }
}
