#!/usr/bin/env python3
"""Checks what it costs to search in vain, on a grid of faint links and in a town where radios fail."""
import re
import statistics

import fields
from rollcall import call_roll


def least_left(report):
    """The lower figure for each reached radio's battery."""
    return [int(re.match(r"\d+", row.battery)[0]) for row in report.reached]


grid = call_roll(fields.with_island(fields.grid(16, 70)), "--bundle", 100, timeout=300).report()
spent = 100 - statistics.mean(least_left(grid))
print(f"grid: {len(grid.reached)} reached, and at most {spent:.1f}% of the mean battery spent")
grid_is_spared = len(grid.reached) == 1088 and spent < 15

# All have answered by round 2. Six tries of three rounds may follow.
town = call_roll(fields.town(1000, 0.1), timeout=300).report()
relays = least_left(town)[:3]
print(f"town: {len(town.reached)} reached in {town.rounds} rounds, and the relays have {relays}")
town_is_spared = len(town.reached) == 958 and town.rounds <= 2 + 6 * 3 and min(relays) >= 50

assert grid_is_spared and town_is_spared
