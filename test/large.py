#!/usr/bin/env python3
"""Calls the roll of about 1,000 shelters on a grid, with the base in the middle."""
import json
import os
import subprocess

places = {(x, y) for x in range(-16, 17) for y in range(-16, 17)}


def name(place):
    return "base" if place == (0, 0) else "{},{}".format(*place)


def hears(place):
    x, y = place
    near = [(x - 1, y), (x + 1, y), (x, y - 1), (x, y + 1)]
    return {name(other): 100 for other in near if other in places}


def is_weak(place):
    return place[0] % 4 == 2 and place[1] % 4 == 2


shelters = [
    {"name": name(place), "needs": "water", "hears": hears(place), "battery": 10 if is_weak(place) else 90}
    for place in sorted(places - {(0, 0)})
]
field = json.dumps({"base": {"hears": hears((0, 0))}, "shelters": shelters})
weak = {name(place) for place in places if is_weak(place)}


def relayed_lines(*options):
    command = [os.environ["PROGRAM"], "-", "Boil all water.", "--log", *options]
    run = subprocess.run(command, input=field, capture_output=True, text=True, check=True, timeout=60)

    reached = [line.split()[0] for line in run.stdout.splitlines()[4:]]
    assert reached == [shelter["name"] for shelter in shelters], "each shelter is listed once"

    relayed = [line.split() for line in run.stderr.splitlines() if " relays " in line]
    assert not weak & {words[2] for words in relayed}, "a weak radio relayed"
    return relayed


relayed = relayed_lines()
assert len(relayed) > 3 * len({words[1] for words in relayed}), "too few relays worked at once"

bundled = relayed_lines("--bundle", "8")
assert max(words.index("heard") - words.index("of") - 1 for words in bundled if "of" in words) == 8
assert len(bundled) < len(relayed), "bundles saved no sends"

# With no reserves, only --keep holds the weak radios back.
field = json.dumps({"base": {"hears": hears((0, 0))}, "shelters": [{**each, "reserve": 0} for each in shelters]})
assert relayed_lines("--keep", "20", "--bundle", "8") == bundled, "--keep 20 differs from reserves of 20%"

# The hint about --keep has commas in its thousands.
names = [shelter["name"] for shelter in shelters]
star = [{"name": each, "needs": "water", "hears": {"base": 100}} for each in names]
island = {"name": "island", "needs": "a boat", "hears": {}}
field = json.dumps({"base": {"hears": dict.fromkeys(names, 100)}, "shelters": star + [island]})
command = [os.environ["PROGRAM"], "-", "Boil all water.", "--keep", "100"]
hint = subprocess.run(command, input=field, capture_output=True, text=True, timeout=60).stdout.splitlines()[2]
assert hint == "--keep 100 is saving 1,088 batteries, so a lower --keep may reach more shelters.", hint
