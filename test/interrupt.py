#!/usr/bin/env python3
"""Checks that a signal gets the report out within five seconds, while the base plans a large round."""
import os
import select
import signal
import time

import fields
import rollcall

field = fields.with_island(fields.grid(50, 70))
process = rollcall.start(field, "--bundle", 100, "--log")

# The log stands still while a round is being planned. The report comes only at the end.
while (ready := select.select([process.stdout, process.stderr], [], [], 3)[0]) == [process.stderr]:
    os.read(process.stderr.fileno(), 1 << 20)

if ready:
    assert rollcall.finish(process).exit_code == 1
    with open(os.environ["SKIP_FILE"], "w") as reason:
        reason.write("no round takes three seconds to plan on this machine")
    raise SystemExit

process.send_signal(signal.SIGINT)
sent_at = time.monotonic()
run = rollcall.finish(process, timeout=300)
seconds = time.monotonic() - sent_at

report = run.report()
assert run.exit_code == -signal.SIGINT and report.was_interrupted, run.stderr[-200:]
assert len(field["shelters"]) == 10_201 and report.lists_once(field)
print(f"{report.heading[1]} It was printed {seconds:.1f} s after the signal.")
assert seconds < 5
