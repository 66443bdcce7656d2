// Calls the older compiler, legacy/policyc.py, in a process of its own. compiler.py answers the
// port.
import glue
import reopen
import runtime
import tasks
import ./bytecode { Instruction, jumps_stay_inside }
import ./request { Request }

const max_tries = 3

// How long a request or a load may take, before the compiler's process is ended.
pub type Seconds = Int where 1 <= it <= 3600

// Holds the parsed policy file.
pub foreign type Compiler

// The policy isn't loaded if the process has ended since the last call.
pub type Reply = compiled(List<Instruction>) | not_loaded

pub port Python {
  // This only keeps its arguments. It's called by main's own task, where a crash can't be caught.
  Compiler.for_policy(source: Str, timeout: Seconds) -> Compiler

  // Has the older compiler parse that source, unless it already has. If its process has ended, this
  // starts a new one.
  Compiler.load(self) fails glue.LibraryError

  Compiler.compile(self, request: Request) -> Reply
    guarded claim if result is :compiled(code) { jumps_stay_inside(code) }
}

// `refused` means that the code had a jump that leaves the program, and `not_asked` that there was
// no compiler left to ask.
pub type Answer = code(List<Instruction>) | refused | crashed | not_asked

// The compiler is lost once its process has ended and it couldn't be rebuilt.
pub type Session { compiler: Compiler, is_lost: Bool = false }

// After each crash, the compiler is loaded again from this same source, with the same timeout.
pub fn start(source: Str, timeout: Seconds) -> Session {
  compiler = reopen.after_crash(() => Compiler.for_policy(source, timeout))
  with_retries(() => ensure_loaded(compiler))
  Session { compiler }
}

pub fn Session.ask(edit self, request: Request) -> Answer {
  if @is_lost { return :not_asked }

  // The process may have ended on the last request, or silently since then. Loading is a call of
  // its own, so that this request can't be blamed for a rebuild that fails.
  with_retries(() => {
    ensure_loaded(@compiler)
    answer_from(@compiler, request)
  }) catch _ {
    @is_lost = true
    :not_asked
  }
}

// If every try fails, this fails as the last one did.
fn with_retries<T>(attempt: fn() -> T fails glue.LibraryError) -> T {
  for _ in 1..max_tries {
    return attempt() catch _ { continue }
  }

  attempt()
}

// A crash while loading becomes a failure, like an exception there.
fn ensure_loaded(compiler: Compiler) {
  tasks.isolated(() => compiler.load()) catch tasks.StopReport(_) {
    fail glue.LibraryError { message: "it crashed" }
  }
}

// A crash on the request is an answer. This fails only if the request never reached a compiler.
fn answer_from(compiler: Compiler, request: Request) -> Answer {
  // A crash and a broken guarded claim are both panics, which only their kind tells apart.
  reply = tasks.isolated(() => compiler.compile(request)) catch tasks.StopReport(_) {
    stop = runtime.last_stop() else panic("a stopped call has details")
    return match stop.kind {
      "Ensures" => :refused
      "Panic" => :crashed
      else => panic("the call was stopped by something other than the compiler")
    }
  }

  match take reply {
    :compiled(code) => :code(code)
    :not_loaded => fail glue.LibraryError { message: "it died before the request reached it" }
  }
}
