"""The Python side of compiler.stet, which connects it to the older compiler."""
from __future__ import annotations

import os
import signal
import sys
from contextlib import contextmanager
from functools import lru_cache
from itertools import starmap

from stet import Instruction, Request, Test, Verdict

HANG_SECONDS = 60


@contextmanager
def ending_if_hung():
    """Stet can't interrupt a call, so an alarm turns a hang into a crash."""
    signal.alarm(HANG_SECONDS)
    try:
        yield
    finally:
        signal.alarm(0)


# Importing it runs its code too.
with ending_if_hung():
    import policyc


def to_int(number: int) -> int:
    if isinstance(number, bool):
        raise ValueError(f"{number} isn't a number")
    if not -(2**63) <= number < 2**63:
        raise ValueError(f"{number} is too large for an operand")
    return int(number)


def to_text(text: str) -> str:
    """Raises here if the text isn't Unicode. Stet would refuse it too, but rebuild nothing."""
    return text.encode().decode()


def to_test(raw) -> Test:
    match raw:
        case ("role_is" | "path_starts_with" as name, str(text)):
            return getattr(Test, name)(to_text(text))
        case ("hour_at_least" | "hour_below" as name, int(bound)):
            return getattr(Test, name)(to_int(bound))
    raise ValueError(f"{raw!r} isn't a test")


# Programs for one policy mostly repeat the same instructions. The cache is typed, or it would take
# ("jump", 1.0) for ("jump", 1).
@lru_cache(maxsize=None, typed=True)
def to_instruction(*raw) -> Instruction:
    match raw:
        case ("allow" | "deny" as verdict,):
            return Instruction.answer(Verdict[verdict])
        case ("jump", int(offset)):
            return Instruction.jump(to_int(offset))
        case ("jump_if" | "jump_unless" as jump, *test, int(offset)):
            return getattr(Instruction, jump)(to_test(test), to_int(offset))
    raise ValueError(f"{raw!r} isn't an instruction")


def to_program(raw) -> list[Instruction]:
    if not (isinstance(raw, list) and all(issubclass(kind, tuple) for kind in set(map(type, raw)))):
        raise ValueError("the result isn't a list of tuples")
    return list(starmap(to_instruction, raw))


class Compiler:
    def __init__(self, source: str):
        self.older = policyc.Compiler(source)

    @staticmethod
    def load(source: str) -> Compiler:
        with ending_if_hung():
            return Compiler(source)

    def compile(self, request: Request) -> list[Instruction]:
        try:
            with ending_if_hung():
                return to_program(self.older.compile(request))
        except BaseException as error:
            # The exception may have left the compiler half changed. Ending the process makes it a
            # crash like any other, after which the compiler is rebuilt.
            try:
                print(f"{request!a}: {error!a}", file=sys.stderr, flush=True)
            finally:
                os._exit(70)

    def ping(self) -> None:
        pass
