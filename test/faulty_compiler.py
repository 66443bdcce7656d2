"""The older compiler, with faults that a script chooses. See faulty_setup.sh."""
import atexit
import ctypes
import os
import signal
import sys
from pathlib import Path

import real_policyc

HERE = Path(__file__).parent
has_misbehaved = False


def seconds_to_alarm():
    return signal.getitimer(signal.ITIMER_REAL)[0]


def hang():
    """Waits in C with the interpreter locked, so that nothing written in Python can end it."""
    if (HERE / "real_time").exists():
        ctypes.PyDLL(None).sleep(70)
    elif 55 < seconds_to_alarm() <= 60:
        # Skip ahead to the alarm. slow/hang.sh waits for it instead.
        signal.setitimer(signal.ITIMER_REAL, 0.05)
        ctypes.PyDLL(None).sleep(10)
    return [("allow",)]  # Nothing ended it, and the script will see a request that agreed.


def segfault():
    signal.raise_signal(signal.SIGSEGV)


def throw():
    raise RuntimeError("on purpose")


def throw_unprintable():
    class Unprintable(Exception):
        def __repr__(self):
            throw()

    raise Unprintable


def next_load_fault():
    """Takes one line from a pipe, which is how a load differs from the one before it."""
    with open(HERE / "on_load", "rb", buffering=0) as pipe:
        return pipe.readline().decode()


class Compiler:
    def __init__(self, source):
        eval(next_load_fault())
        self.real = real_policyc.Compiler(source)

    def compile(self, request):
        global has_misbehaved
        # A process that has misbehaved goes on to deny everything, so a missed rebuild shows.
        if has_misbehaved:
            return [("deny",)]
        if (request.role, request.path, request.hour) == (None, None, 3):
            has_misbehaved = True
            return eval((HERE / "on_request").read_text())
        return self.real.compile(request)


atexit.register(lambda: print(f"alarm at exit: {seconds_to_alarm()}", file=sys.stderr, flush=True))
eval((HERE / "on_import").read_text())
