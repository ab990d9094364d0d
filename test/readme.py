#!/usr/bin/env python3
"""Checks that README.md's example runs as shown."""
import json
import os
import pathlib
import re
import subprocess

from rollcall import call_roll

readme = (pathlib.Path(__file__).parent.parent / "README.md").read_text()
blocks = dict(re.findall(r"^```(\w+)\n(.*?)^```$", readme, re.MULTILINE | re.DOTALL))
command, shown = blocks["console"].removeprefix("$ ").split("\n", 1)

os.mkdir("tmp")
os.symlink(os.environ["PROGRAM"], "tmp/rollcall")
pathlib.Path("tmp/village.json").write_text(blocks["json"])
printed = subprocess.run(command, shell=True, capture_output=True, text=True, timeout=60).stdout
assert printed == shown, printed

stronger_mill = json.loads(blocks["json"].replace('"battery": 12', '"battery": 60'))
assert call_roll(stronger_mill).exit_code == 0
