"""The Python side of compiler.stet, which connects it to the older compiler."""
from __future__ import annotations

import os
import signal
import sys
from contextlib import contextmanager
from functools import cache

import policyc
from stet import Instruction, Request, Test, Verdict

HANG_SECONDS = 60


@contextmanager
def ending_if_hung():
    """Stet can't interrupt a call, so an alarm turns a hang into a crash."""
    signal.alarm(HANG_SECONDS)
    try:
        yield
    finally:
        signal.alarm(0)


# Programs for one policy mostly repeat the same instructions.
@cache
def to_instruction(raw) -> Instruction:
    match raw:
        case ("allow" | "deny" as verdict,):
            return Instruction.answer(Verdict[verdict])
        case ("jump", int(offset)):
            return Instruction.jump(offset)
        case ("jump_if" | "jump_unless" as jump, test, operand, int(offset)):
            return getattr(Instruction, jump)(getattr(Test, test)(operand), offset)
    raise ValueError(f"{raw!r} isn't an instruction")


class Compiler:
    def __init__(self, source: str):
        self.older = policyc.Compiler(source)

    @staticmethod
    def load(source: str) -> Compiler:
        with ending_if_hung():
            return Compiler(source)

    def compile(self, request: Request) -> list[Instruction]:
        try:
            with ending_if_hung():
                return [to_instruction(raw) for raw in self.older.compile(request)]
        except BaseException as error:
            # The exception may have left the compiler half changed. Ending the process makes it a
            # crash like any other, after which the compiler is rebuilt.
            print(f"{request!a}: {error!a}", file=sys.stderr, flush=True)
            os._exit(70)
