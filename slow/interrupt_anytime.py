#!/usr/bin/env python3
"""Sends each signal at moments all through the largest roll calls, and expects a report within five seconds.

It takes about ten minutes. Run it as `PROGRAM=tmp/main slow/interrupt_anytime.py`.
"""
import concurrent.futures
import json
import os
import random
import signal
import subprocess
import sys
import tempfile
import time

sys.path.insert(0, os.path.join(os.path.dirname(__file__), "../test"))
import fields

MOMENTS = 12
SIGNALS = [signal.SIGINT, signal.SIGTERM, signal.SIGHUP]

# The program would inherit it, if this script were started with one of them ignored.
for each in SIGNALS:
    signal.signal(each, signal.SIG_DFL)


def interrupt(command, names, moment, sign):
    """Returns whether the whole report came in time."""
    with subprocess.Popen(command, stdout=subprocess.PIPE, stderr=subprocess.DEVNULL, text=True) as run:
        time.sleep(moment)
        run.send_signal(sign)
        sent_at = time.monotonic()
        lines = run.communicate()[0].splitlines()
        seconds = time.monotonic() - sent_at

    rows = lines[lines.index("") :] if "" in lines else []
    is_whole = sorted(row.split()[0] for row in rows if row and "REACHED" not in row) == names
    print(f"{sign.name} at {moment:.1f} s: {lines[1] if is_whole else 'NO REPORT.'} It took {seconds:.1f} s.", flush=True)
    return is_whole and seconds < 5 and run.returncode == -sign


def count_failures(field, *options):
    names = sorted(shelter["name"] for shelter in json.loads(field)["shelters"])
    with tempfile.NamedTemporaryFile("w") as file:
        file.write(field)
        file.flush()
        command = [os.environ["PROGRAM"], file.name, "Boil all water.", *options]
        started_at = time.monotonic()
        subprocess.run(command, stdout=subprocess.DEVNULL)
        duration = time.monotonic() - started_at

        # The first is while the field is being parsed, and the last is while the report is being written.
        moments = [0.15] + [duration * (part + random.random()) / MOMENTS for part in range(MOMENTS)] + [duration + 9]
        with concurrent.futures.ThreadPoolExecutor(3) as pool:
            runs = [pool.submit(interrupt, command, names, at, SIGNALS[index % 3]) for index, at in enumerate(moments)]
    return sum(not run.result() for run in runs)


failures = count_failures(fields.town(1000, 0.1)) + count_failures(fields.grid(50, 70), "--bundle", "100")
assert failures == 0, f"{failures} of {2 * (MOMENTS + 2)} reports were lost or late"
