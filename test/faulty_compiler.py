"""The older compiler, with faults that a script chooses. See faulty_setup.sh."""
import atexit
import ctypes
import os
import signal
import sys
import threading
import time
from pathlib import Path

import real_policyc

HERE = Path(__file__).parent
SIGNALS = signal.valid_signals() - {signal.SIGKILL, signal.SIGSTOP}
has_misbehaved = False


def hang(seconds=10):
    """Waits in C with the interpreter locked, so that nothing written in Python can end it."""
    until = time.monotonic() + seconds
    while time.monotonic() < until:
        ctypes.PyDLL(None).sleep(1)
    return [("allow",)]  # Nothing ended it, and the script will see a request that agreed.


def handle_signals(handler):
    for number in SIGNALS:
        signal.signal(number, handler)


def block_signals():
    signal.pthread_sigmask(signal.SIG_BLOCK, SIGNALS)


def cancel_timers():
    for timer in signal.ITIMER_REAL, signal.ITIMER_VIRTUAL, signal.ITIMER_PROF:
        signal.setitimer(timer, 0)


def linger():
    """Outlasts the limit on a call, after the last one has returned."""
    time.sleep(3)
    print("it ended by itself", file=sys.stderr, flush=True)


def work(seconds=0.5):
    """Is busy for a while, which is no fault, and gives the right answer."""
    global has_misbehaved
    has_misbehaved = False
    print("busy", file=sys.stderr, flush=True)
    time.sleep(seconds)
    return [("allow",)]


def hang_at(hour):
    """Makes every request at this hour hang, and then get the wrong answer if nothing ended it."""
    compile = Compiler.compile

    def late_and_wrong(self, request):
        if request.hour != hour:
            return compile(self, request)
        hang(3)
        return [("deny",)]

    Compiler.compile = late_and_wrong


def hanging(value, method):
    """Returns the value, as one of a subclass whose method of that name hangs first."""
    base = type(value)

    def hang_first(*arguments):
        hang()
        return getattr(base, method)(*arguments)

    return type("Hanging", (base,), {method: hang_first})(value)


def slow_down_the_glue(seconds):
    """From now on, each function of the cross-check's own takes this long when it's first called."""
    called = {"ending_if_hung"}  # It's under way, and is resumed only to stop the watchdog.

    def on_event(frame, event, _):
        file, name = frame.f_code.co_filename, frame.f_code.co_name
        if event == "call" and file.endswith("/compiler.py") and name not in called:
            called.add(name)
            print(f"slowed down {name}", file=sys.stderr, flush=True)
            time.sleep(seconds)

    sys.setprofile(on_event)


def segfault():
    signal.raise_signal(signal.SIGSEGV)


def throw():
    raise RuntimeError("on purpose")


def throw_unprintable():
    class Unprintable(Exception):
        def __repr__(self):
            throw()

    raise Unprintable


def next_load_fault():
    """Takes one line from a pipe, which is how a load differs from the one before it."""
    with open(HERE / "on_load", "rb", buffering=0) as pipe:
        return pipe.readline().decode()


class Compiler:
    def __init__(self, source):
        eval(next_load_fault())
        self.real = real_policyc.Compiler(source)

    def compile(self, request):
        global has_misbehaved
        # A process that has misbehaved goes on to deny everything, so a missed rebuild shows.
        if has_misbehaved:
            return [("deny",)]
        if (request.role, request.path, request.hour) == (None, None, 3):
            has_misbehaved = True
            return eval((HERE / "on_request").read_text())
        return self.real.compile(request)


eval((HERE / "on_import").read_text())
