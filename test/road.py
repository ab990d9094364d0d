#!/usr/bin/env python3
"""Checks that a whole road is reached with each of 200 seeds, though the base has faint shortcuts."""
import os
import subprocess

import fields


def seeds_that_lose(field, *options):
    def reaches_all(seed):
        command = [os.environ["PROGRAM"], "-", "Boil all water.", "--seed", str(seed), *options]
        return subprocess.run(command, input=field, capture_output=True, text=True, timeout=60).returncode == 0

    return [seed for seed in range(1, 201) if not reaches_all(seed)]


lost = seeds_that_lose(fields.road(60, 12), "--bundle", "8"), seeds_that_lose(fields.road(80, 8))
assert lost == ([], []), f"shelters were lost with {len(lost[0])} and {len(lost[1])} seeds: {lost}"
