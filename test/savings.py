#!/usr/bin/env python3
"""Checks that --bundle and --keep pay on fields of 120 shelters, and prints README.md's figures."""
import collections
import concurrent.futures
import statistics

import fields
from rollcall import call_roll

FIELDS = 40


def wear_down(field, bundle, *options):
    """Runs the field's batteries down. Returns how many were reached, and the percentage that each spent."""
    run = call_roll(field, "--log", "--bundle", bundle, *options)
    assert run.exit_code in (0, 1), run.stderr
    sends = collections.Counter(sent.speaker for sent in run.log())
    spent = {shelter["name"]: sends[shelter["name"]] / 10 for shelter in field["shelters"]}
    for shelter in field["shelters"]:
        shelter["battery"] = round(shelter["battery"] - spent[shelter["name"]])
    return len(run.report().reached), spent


def last_of(bulletins, field, bundle):
    """Sends some bulletins on the same batteries. Returns the last one's greatest cost and its reach."""
    for _ in range(bulletins):
        count, spent = wear_down(field, bundle)
    return max(spent.values()), count


def measure(is_stormy, bundle, bulletins=1):
    with concurrent.futures.ThreadPoolExecutor(4) as pool:
        runs = pool.map(lambda seed: last_of(bulletins, fields.scatter(seed, is_stormy), bundle), range(FIELDS))
    busiest, reached = map(statistics.mean, zip(*runs))
    weather = "stormy" if is_stormy else "clear"
    print(f"{weather}, --bundle {bundle}, bulletin {bulletins}: busiest {busiest:.1f}%, reached {reached:.1f}")
    return busiest, reached


def urgent_reach(keep):
    """How many a seventh bulletin reaches in a storm, if the six before it keep this much back."""

    def reaches(seed):
        field = fields.scatter(seed, True)
        return [wear_down(field, 8, "--keep", percent)[0] for percent in [keep] * 6 + [0]]

    with concurrent.futures.ThreadPoolExecutor(4) as pool:
        means = [statistics.mean(counts) for counts in zip(*pool.map(reaches, range(FIELDS)))]
    print(f"stormy, --keep {keep} until the last: reached", ", ".join(f"{mean:.1f}" for mean in means))
    return means[-1]


clear = {bundle: measure(False, bundle) for bundle in (1, 2, 8)}
assert clear[8][0] <= clear[1][0] / 2, "on clear fields, the busiest relay spends at most half"
assert clear[8][1] == clear[1][1], "on clear fields, just as many are reached"

stormy = {bundle: measure(True, bundle) for bundle in (1, 2, 8)}
assert stormy[8][0] < stormy[1][0], "on stormy fields, the busiest relay spends less"
assert stormy[8][1] >= stormy[1][1] - 1, "on stormy fields, about as many are reached, or more"

fifth = {bundle: measure(True, bundle, bulletins=5) for bundle in (1, 2, 8)}
assert fifth[8][1] > fifth[1][1], "the fifth bulletin reaches more"

urgent = {keep: urgent_reach(keep) for keep in (0, 30, 50)}
for keep in (30, 50):
    assert urgent[keep] > urgent[0], "the urgent bulletin reaches more"
    assert urgent[keep] >= stormy[8][1] - 1, "the urgent bulletin reaches about as many as a first one"
