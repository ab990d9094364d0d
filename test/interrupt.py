#!/usr/bin/env python3
"""Checks that a signal gets the report out within five seconds, while the base plans a large round."""
import os
import select
import signal
import subprocess
import time

import fields

# The program would inherit it, if this script were started with Ctrl-C ignored.
signal.signal(signal.SIGINT, signal.SIG_DFL)

with open("grid.json", "w") as file:
    file.write(fields.grid(50, 70))

command = [os.environ["PROGRAM"], "grid.json", "Boil all water.", "--bundle", "100", "--log"]
with open("report", "w") as report, subprocess.Popen(command, stdout=report, stderr=subprocess.PIPE) as run:
    # The log stands still while a round is being planned.
    log = run.stderr.fileno()
    while (is_open := os.read(log, 1 << 20)) and select.select([log], [], [], 3)[0]:
        pass

    if not is_open and run.wait() == 1:
        with open(os.environ["SKIP_FILE"], "w") as reason:
            reason.write("no round takes three seconds to plan on this machine")
        raise SystemExit

    run.send_signal(signal.SIGINT)
    sent_at = time.monotonic()
    last_words = run.communicate(timeout=300)[1][-200:]
    seconds = time.monotonic() - sent_at

with open("report") as report:
    lines = report.read().splitlines()

assert run.returncode == -signal.SIGINT and lines[2:3] == ["The roll call was interrupted."], last_words
assert len({line.split()[0] for line in lines[3:] if line and "REACHED" not in line}) == 10_201
print(f"{lines[1]} It was printed {seconds:.1f} s after the signal.")
assert seconds < 5
