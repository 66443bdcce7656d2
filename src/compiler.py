"""The Python side of compiler.stet, which connects it to the older compiler."""
from __future__ import annotations

import faulthandler
import os
import signal
import sys
from contextlib import contextmanager

from stet import Instruction, Reply, Request, Test, Verdict

IMPORT_SECONDS = 60
STDERR = 2  # The compiler may have replaced or closed sys.stderr.


@contextmanager
def ending_if_hung(seconds: int):
    """Stet can't interrupt a call, so a watchdog turns a hang into a crash, and logs where it was.

    The watchdog is a thread in C. It needs neither the interpreter's lock nor a signal, which the
    compiler or our caller could have taken over.
    """
    faulthandler.dump_traceback_later(seconds, exit=True, file=STDERR)
    try:
        yield
    finally:
        faulthandler.cancel_dump_traceback_later()


# The watchdog would count the time that this process spent suspended, as by Ctrl-Z. So only the
# command is suspended, and this process finishes its call and waits for the next.
for stop in signal.SIGTSTP, signal.SIGTTIN, signal.SIGTTOU:
    signal.signal(stop, signal.SIG_IGN)

# Importing it runs its code too.
with ending_if_hung(IMPORT_SECONDS):
    import policyc


def to_int(number: int) -> int:
    if isinstance(number, bool):
        raise ValueError(f"{number} isn't a number")
    if not -(2**63) <= number < 2**63:
        raise ValueError(f"{number} is too large for an operand")
    return int(number)


def to_text(text: str) -> str:
    """Raises here if the text isn't Unicode. Stet would refuse it too, but rebuild nothing."""
    return text.encode().decode()


def to_test(raw) -> Test:
    match raw:
        case ("role_is" | "path_starts_with" as name, str(text)):
            return getattr(Test, name)(to_text(text))
        case ("hour_at_least" | "hour_below" as name, int(bound)):
            return getattr(Test, name)(to_int(bound))
    raise ValueError(f"{raw!r} isn't a test")


def to_instruction(raw) -> Instruction:
    match raw:
        case ("allow" | "deny" as verdict,):
            return Instruction.answer(Verdict[verdict])
        case ("jump", int(offset)):
            return Instruction.jump(to_int(offset))
        case ("jump_if" | "jump_unless" as jump, *test, int(offset)):
            return getattr(Instruction, jump)(to_test(test), to_int(offset))
    raise ValueError(f"{raw!r} isn't an instruction")


def is_plain(raw) -> bool:
    """Says whether it can be read without running any of the compiler's code, as a subclass may."""
    return type(raw) is tuple and {str, int}.issuperset(map(type, raw))


class Converter:
    """Converts programs, and remembers the tuples that programs for one policy keep repeating.

    A tuple is known by its id, since ("jump", 1.0) equals ("jump", 1) but isn't an instruction.
    """

    def __init__(self, room: int, timeout: int):
        self.room = room
        self.timeout = timeout
        self.by_id: dict[int, Instruction] = {}
        self.kept: list[tuple] = []  # While a tuple is kept, nothing else can get its id.

    def add(self, raw) -> Instruction:
        if not isinstance(raw, tuple):
            raise ValueError("the result isn't a list of tuples")
        if len(self.kept) >= self.room:
            self.by_id.clear()
            self.kept.clear()
        if is_plain(raw):
            instruction = to_instruction(raw)
        else:
            with ending_if_hung(self.timeout):
                instruction = to_instruction(raw)
        self.by_id[id(raw)] = instruction
        self.kept.append(raw)
        return instruction

    def to_program(self, code) -> list[Instruction]:
        if not isinstance(code, list):
            raise ValueError("the result isn't a list of tuples")
        known = self.by_id.get
        return [known(id(raw)) or self.add(raw) for raw in code]


class Compiler:
    def __init__(self, source: str, timeout: int):
        self.source = source
        self.timeout = timeout
        self.older = None
        # A policy has fewer instructions than characters, apart from the last deny.
        self.converter = Converter(room=len(source) + 1, timeout=timeout)

    @staticmethod
    def for_policy(source: str, timeout: int) -> Compiler:
        return Compiler(source, timeout)

    def load(self) -> None:
        if self.older is not None:
            return
        try:
            with ending_if_hung(self.timeout):
                self.older = policyc.Compiler(self.source)
        except Exception as error:
            print(f"loading the policy: {error!a}", file=sys.stderr, flush=True)
            raise

    def compile(self, request: Request) -> Reply:
        if self.older is None:
            return Reply.not_loaded
        try:
            with ending_if_hung(self.timeout):
                code = self.older.compile(request)
                if isinstance(code, list):
                    code = list(code)  # A subclass may do its work as it's read.
            # The limit is on the compiler's own time, and converting can take far longer.
            return Reply.compiled(self.converter.to_program(code))
        except BaseException as error:
            # The exception may have left the compiler half changed. Ending the process makes it a
            # crash like any other, after which the compiler is rebuilt.
            try:
                print(f"{request!a}: {error!a}", file=sys.stderr, flush=True)
            finally:
                os._exit(70)
