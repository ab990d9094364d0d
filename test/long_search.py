#!/usr/bin/env python3
"""Checks what it costs to search in vain, on a grid of faint links and in a town where radios fail."""
import os
import re
import subprocess

import fields


def call_roll(field, *options):
    """Returns how many were reached, in how many rounds, and the least that each battery has left."""
    command = [os.environ["PROGRAM"], "-", "Boil all water.", *options]
    report = subprocess.run(command, input=field, capture_output=True, text=True, timeout=300).stdout
    reached, rounds = re.search(r"Reached ([\d,]+) of .* in (\d+) rounds", report).groups()
    return reached, int(rounds), [int(least) for least in re.findall(r" water +(\d+)", report)]


reached, _, batteries = call_roll(fields.grid(16, 70), "--bundle", "100")
spent = 100 - sum(batteries) / len(batteries)
print(f"grid: {reached} reached, and at most {spent:.1f}% of the mean battery spent")
grid_is_spared = reached == "1,088" and spent < 15

# All have answered by round 2. Six tries of three rounds may follow.
reached, rounds, batteries = call_roll(fields.town(1000, 0.1))
print(f"town: {reached} reached in {rounds} rounds, and the relays have {batteries[:3]}")
town_is_spared = reached == "958" and rounds <= 2 + 6 * 3 and min(batteries[:3]) >= 50

assert grid_is_spared and town_is_spared
