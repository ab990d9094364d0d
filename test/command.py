#!/usr/bin/env python3
"""Checks the built program with a real file, a missing one, and a pipe that's read slowly."""
import os
import select
import signal
import time

import rollcall

valley = rollcall.call_roll(os.path.join(os.path.dirname(__file__), "../examples/valley.json"))
assert valley.exit_code == 1
assert ("clinic", "insulin, ice") in [(row.name, row.needs) for row in valley.report().reached]
assert ("island", "never") in valley.report().missing

missing = rollcall.call_roll("missing")
assert missing.exit_code == 2 and "no such file or folder" in missing.stderr

# A report that's larger than a pipe waits for its reader, however many signals come meanwhile.
deaf = [{"name": f"{number:0999}", "needs": "", "hears": {}} for number in range(2000)]
process = rollcall.start({"base": {"hears": {}}, "shelters": deaf})
select.select([process.stdout], [], [])
process.send_signal(signal.SIGTERM)
time.sleep(6)
assert process.poll() is None, "it didn't wait for its reader"
process.send_signal(signal.SIGHUP)
assert [row.last_heard for row in rollcall.finish(process).report().missing] == ["never"] * 2000
