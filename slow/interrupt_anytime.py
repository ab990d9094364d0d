#!/usr/bin/env python3
"""Sends each signal at moments all through the largest roll calls, and expects a report within five seconds.

It takes about ten minutes, and needs Linux. Run it as `PROGRAM=tmp/main slow/interrupt_anytime.py`.

No moment goes by the clock, since a machine's speed and load vary. Each is a measure of the processor time
that the program has used, or else the start of its report.
"""
import concurrent.futures
import fcntl
import itertools
import math
import os
import random
import select
import sys
import time

sys.path.insert(0, os.path.join(os.path.dirname(__file__), "../test"))
import fields
import rollcall

SEARCH_MOMENTS = 12

# Once its input has ended, only parsing or the search can take the program this much processor time.
PARSING = 0.03
WRITING = math.inf


def processor_seconds(process):
    with open(f"/proc/{process.pid}/stat") as stat:
        user, system = stat.read().rpartition(")")[2].split()[11:13]
    return (int(user) + int(system)) / os.sysconf("SC_CLK_TCK")


def is_writing(process, wait=0):
    return bool(select.select([process.stdout], [], [], wait)[0])


def run_until(moment, field, options):
    """Returns the process and how long it has worked. Its report can't fit in the pipe, so it can't have ended."""
    process = rollcall.start(field, *options, pipesize=4096)
    first = processor_seconds(process)
    while (worked := processor_seconds(process) - first) < moment and not is_writing(process, wait=0.005):
        pass
    return process, worked


def interrupt(moment, sign, field, options):
    """Returns whether the whole report came in time."""
    process, worked = run_until(moment, field, options)
    pipe_size = fcntl.fcntl(process.stdout, fcntl.F_GETPIPE_SZ)
    was_writing = is_writing(process)
    process.send_signal(sign)
    sent_at = time.monotonic()
    if was_writing:
        time.sleep(1)  # Let it see the signal before the pipe is emptied.
    run = rollcall.finish(process, timeout=None)
    seconds = time.monotonic() - sent_at

    when = "in the report" if was_writing else f"after {worked:.2f} s of work"
    if not run.stdout or not run.report().lists_once(field):
        print(f"{sign.name} {when}: NO WHOLE REPORT.", flush=True)
        return False

    report = run.report()
    assert len(run.stdout) > pipe_size, "the report fits in the pipe, so the signal may have come too late"
    print(f"{sign.name} {when}: {report.heading[1]} It took {seconds:.1f} s, and gave {run.exit_code}.", flush=True)
    if seconds >= 5 or run.exit_code != -sign:
        return False
    if report.was_interrupted or moment == WRITING:
        return True

    # This run was quicker than the one that was measured, and its search was over.
    assert worked > PARSING * 2, "the signal didn't interrupt the search"
    return interrupt(worked * 0.8, sign, field, options)


def check_every_moment(field, *options):
    process, duration = run_until(WRITING, field, options)
    rollcall.finish(process)

    searching = [duration * (part + random.random()) / SEARCH_MOMENTS for part in range(SEARCH_MOMENTS)]
    moments = [PARSING] + [max(moment, PARSING) for moment in searching] + [WRITING]
    with concurrent.futures.ThreadPoolExecutor(3) as pool:
        signs = itertools.cycle(rollcall.SIGNALS)
        return list(pool.map(lambda moment, sign: interrupt(moment, sign, field, options), moments, signs))


results = check_every_moment(fields.town(1000, 0.1))
results += check_every_moment(fields.with_island(fields.grid(50, 70)), "--bundle", 100)
assert all(results), f"{results.count(False)} of {len(results)} reports were lost or late, or had the wrong exit code"
