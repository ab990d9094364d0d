#!/usr/bin/env python3
"""Sends each signal at moments all through the largest roll calls, and expects a report within five seconds.

It takes about ten minutes. Run it as `PROGRAM=tmp/main slow/interrupt_anytime.py`.
"""
import concurrent.futures
import os
import random
import sys
import time

sys.path.insert(0, os.path.join(os.path.dirname(__file__), "../test"))
import fields
import rollcall

MOMENTS = 12


def interrupt(field, options, moment, sign):
    """Returns whether the whole report came in time."""
    process = rollcall.start(field, *options)
    time.sleep(moment)
    process.send_signal(sign)
    sent_at = time.monotonic()
    run = rollcall.finish(process, timeout=None)
    seconds = time.monotonic() - sent_at

    is_whole = run.stdout and run.report().lists_once(field)
    outcome = run.report().heading[1] if is_whole else "NO REPORT."
    print(f"{sign.name} at {moment:.1f} s: {outcome} It took {seconds:.1f} s.", flush=True)
    return is_whole and seconds < 5 and run.exit_code == -sign


def count_failures(field, *options):
    started_at = time.monotonic()
    rollcall.call_roll(field, *options, timeout=None)
    duration = time.monotonic() - started_at

    # The first is while the field is being parsed, and the last is while the report is being written.
    moments = [0.15] + [duration * (part + random.random()) / MOMENTS for part in range(MOMENTS)] + [duration + 9]
    with concurrent.futures.ThreadPoolExecutor(3) as pool:
        runs = [pool.submit(interrupt, field, options, at, rollcall.SIGNALS[index % 3]) for index, at in enumerate(moments)]
    return sum(not run.result() for run in runs)


failures = count_failures(fields.town(1000, 0.1))
failures += count_failures(fields.with_island(fields.grid(50, 70)), "--bundle", 100)
assert failures == 0, f"{failures} of {2 * (MOMENTS + 2)} reports were lost or late"
