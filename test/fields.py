"""The fields that the scripts use, as JSON."""
import json
import random


def road(count, signal):
    """Each shelter hears its neighbors clearly, and the base also hears the distant ones faintly."""
    names = ["base"] + [f"s{number}" for number in range(1, count + 1)]
    shelters = [
        {"name": names[at], "needs": "water", "hears": {other: 100 for other in names[at - 1 : at + 2 : 2]}}
        for at in range(1, count + 1)
    ]
    return json.dumps({"base": {"hears": {"s1": 100, **{name: signal for name in names[2:]}}}, "shelters": shelters})


def grid(radius, signal):
    """The base is in the middle, each station hears its eight neighbors, and nobody hears the island."""
    span = range(-radius, radius + 1)

    def name(x, y):
        return f"{x},{y}" if x or y else "base"

    def hears(x, y):
        near = [(a, b) for a in (x - 1, x, x + 1) for b in (y - 1, y, y + 1) if a in span and b in span]
        return {name(a, b): signal for a, b in near if (a, b) != (x, y)}

    shelters = [{"name": name(x, y), "needs": "water", "hears": hears(x, y)} for x in span for y in span if x or y]
    shelters.append({"name": "island", "needs": "a boat", "hears": {}})
    return json.dumps({"base": {"hears": hears(0, 0)}, "shelters": shelters})


def town(count, failing_share):
    """All hear each other, and the first three are in touch with the base. Some of the others fail."""
    rng = random.Random(2)
    names = [f"s{number}" for number in range(count)]
    shelters = [
        {"name": name, "needs": "water", "hears": {other: 100 for other in names if other != name}} for name in names
    ]
    for shelter in shelters[:3]:
        shelter["hears"]["base"] = 100
    for shelter in shelters[3:]:
        if rng.random() < failing_share:
            shelter["fails_at"] = rng.randrange(count, 9 * count)
    return json.dumps({"base": {"hears": {name: 100 for name in names[:3]}}, "shelters": shelters})
