#!/usr/bin/env python3
"""Checks that --bundle and --keep pay on fields of 120 shelters, and prints README.md's figures."""
import collections
import concurrent.futures
import json
import math
import os
import random
import statistics
import subprocess

FIELDS = 40


def scatter(seed, is_stormy):
    """A storm leaves uneven ranges, faint links, part-used batteries and some radios that fail."""
    rng = random.Random(seed)
    names = ["base"] + [f"s{number}" for number in range(1, 121)]
    places = {name: (rng.uniform(0, 110), rng.uniform(0, 110)) for name in names}
    ranges = {name: rng.uniform(14, 22) if is_stormy else 18 for name in names}

    def hears(listener):
        return {
            speaker: rng.randint(30, 100) if is_stormy and rng.random() < 0.5 else 100
            for speaker in names
            if speaker != listener and math.dist(places[speaker], places[listener]) <= ranges[speaker]
        }

    shelters = [{"name": name, "needs": "water", "hears": hears(name), "battery": 100} for name in names[1:]]
    for shelter in shelters if is_stormy else []:
        shelter["battery"] = rng.randint(30, 100)
        if rng.random() < 0.05:
            shelter["fails_at"] = rng.randrange(1200)
    return {"base": {"hears": hears("base")}, "shelters": shelters}


def call_roll(field, bundle, *options):
    """Runs the field's batteries down. Returns how many were reached, and the percentage that each spent."""
    command = [os.environ["PROGRAM"], "-", "Boil all water.", "--log", "--bundle", str(bundle), *options]
    run = subprocess.run(command, input=json.dumps(field), capture_output=True, text=True, timeout=60)
    assert run.returncode in (0, 1), run.stderr
    sends = collections.Counter(line.split()[2] for line in run.stderr.splitlines())
    spent = {shelter["name"]: sends[shelter["name"]] / 10 for shelter in field["shelters"]}
    for shelter in field["shelters"]:
        shelter["battery"] = round(shelter["battery"] - spent[shelter["name"]])
    return int(run.stdout.splitlines()[1].split()[1]), spent


def last_of(bulletins, field, bundle):
    """Sends some bulletins on the same batteries. Returns the last one's greatest cost and its reach."""
    for _ in range(bulletins):
        count, spent = call_roll(field, bundle)
    return max(spent.values()), count


def measure(is_stormy, bundle, bulletins=1):
    with concurrent.futures.ThreadPoolExecutor(4) as pool:
        runs = pool.map(lambda seed: last_of(bulletins, scatter(seed, is_stormy), bundle), range(FIELDS))
    busiest, reached = map(statistics.mean, zip(*runs))
    weather = "stormy" if is_stormy else "clear"
    print(f"{weather}, --bundle {bundle}, bulletin {bulletins}: busiest {busiest:.1f}%, reached {reached:.1f}")
    return busiest, reached


def urgent_reach(keep):
    """How many a seventh bulletin reaches in a storm, if the six before it keep this much back."""

    def reaches(seed):
        field = scatter(seed, True)
        return [call_roll(field, 8, "--keep", str(percent))[0] for percent in [keep] * 6 + [0]]

    with concurrent.futures.ThreadPoolExecutor(4) as pool:
        means = [statistics.mean(counts) for counts in zip(*pool.map(reaches, range(FIELDS)))]
    print(f"stormy, --keep {keep} until the last: reached", ", ".join(f"{mean:.1f}" for mean in means))
    return means[-1]


clear = {bundle: measure(False, bundle) for bundle in (1, 2, 8)}
assert clear[8][0] <= clear[1][0] / 2, "on clear fields, the busiest relay spends at most half"
assert clear[8][1] == clear[1][1], "on clear fields, just as many are reached"

stormy = {bundle: measure(True, bundle) for bundle in (1, 2, 8)}
assert stormy[8][0] < stormy[1][0], "on stormy fields, the busiest relay spends less"
assert stormy[8][1] >= stormy[1][1] - 1, "on stormy fields, about as many are reached, or more"

fifth = {bundle: measure(True, bundle, bulletins=5) for bundle in (1, 2, 8)}
assert fifth[8][1] > fifth[1][1], "the fifth bulletin reaches more"

urgent = {keep: urgent_reach(keep) for keep in (0, 30, 50)}
for keep in (30, 50):
    assert urgent[keep] > urgent[0], "the urgent bulletin reaches more"
    assert urgent[keep] >= stormy[8][1] - 1, "the urgent bulletin reaches about as many as a first one"
