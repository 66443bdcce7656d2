"""pause.py SIGNAL COMMAND...

Runs the command as a shell's job. Once its compiler logs "busy", suspends the job by that signal
for longer than the shortened limit on a hang, and then resumes it.
"""
import os
import signal
import subprocess
import sys
import time

_, name, *command = sys.argv
job = subprocess.Popen(command, stderr=subprocess.PIPE, text=True, process_group=0)
for line in job.stderr:
    sys.stderr.write(line)
    if line.endswith("busy\n"):
        os.killpg(job.pid, signal.Signals[name])
        time.sleep(3)
        os.killpg(job.pid, signal.SIGCONT)
        print("it was resumed", file=sys.stderr)
sys.exit(job.wait())
