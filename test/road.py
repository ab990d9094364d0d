#!/usr/bin/env python3
"""Checks that a whole road is reached with each of 200 seeds, though the base has faint shortcuts."""
import fields
from rollcall import call_roll


def seeds_that_lose(field, *options):
    return [seed for seed in range(1, 201) if call_roll(field, "--seed", seed, *options).exit_code != 0]


lost = seeds_that_lose(fields.road(60, 12), "--bundle", 8), seeds_that_lose(fields.road(80, 8))
assert lost == ([], []), f"shelters were lost with {len(lost[0])} and {len(lost[1])} seeds: {lost}"
