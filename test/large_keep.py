#!/usr/bin/env python3
"""Checks on about 1,000 shelters that --keep works as reserves would, and that its hint has commas."""
import fields
from rollcall import call_roll

# With no reserves, only --keep holds the weak radios back.
by_reserves = call_roll(fields.grid_with_weak_radios(16), "--log", "--bundle", 8)
by_keep = call_roll(fields.grid_with_weak_radios(16, reserve=0), "--log", "--bundle", 8, "--keep", 20)
assert by_keep.exit_code == 0
assert by_keep.log() == by_reserves.log(), "--keep 20 differs from reserves of 20%"
assert [row.name for row in by_keep.report().reached] == [row.name for row in by_reserves.report().reached]

hint = call_roll(fields.with_island(fields.star(1088)), "--keep", 100).report().heading[2]
assert hint == "--keep 100 is saving 1,088 batteries, so a lower --keep may reach more shelters.", hint
