// Calls the older compiler, legacy/policyc.py, in a process of its own. compiler.py answers the
// port.
import glue
import reopen
import runtime
import tasks
import ./bytecode { Instruction, jumps_stay_inside }
import ./request { Request }

// Holds the parsed policy file.
pub foreign type Compiler

pub port Python {
  Compiler.load(source: Str) -> Compiler fails glue.LibraryError
  Compiler.compile(self, request: Request) -> List<Instruction>
    guarded claim jumps_stay_inside(result)
}

// `refused` means that the code had a jump that leaves the program.
pub type Answer = code(List<Instruction>) | refused | crashed

// After each crash, the compiler is loaded again from this same source.
pub fn start(source: Str) -> Compiler { reopen.after_crash(() => Compiler.load(source)) }

pub fn ask(compiler: Compiler, request: Request) -> Answer {
  // A crash and a broken guarded claim are both panics, which only their kind tells apart.
  code = tasks.isolated(() => compiler.compile(request)) catch tasks.StopReport(_) {
    stop = runtime.last_stop() else panic("a stopped call has details")
    return match stop.kind {
      "Ensures" => :refused
      "Panic" => :crashed
      else => panic("the call was stopped by something other than the compiler")
    }
  }

  :code(code)
}
