"""The fields that the scripts use, each as the dictionary that its JSON would give."""
import math
import random


def road(count, signal):
    """Each shelter hears its neighbors clearly, and the base also hears the distant ones faintly."""
    names = ["base"] + [f"s{number}" for number in range(1, count + 1)]
    shelters = [
        {"name": names[at], "needs": "water", "hears": {other: 100 for other in names[at - 1 : at + 2 : 2]}}
        for at in range(1, count + 1)
    ]
    return {"base": {"hears": {"s1": 100, **{name: signal for name in names[2:]}}}, "shelters": shelters}


def grid(radius, signal, has_diagonals=True):
    """The base is in the middle, and each station hears its eight neighbors, or else just four."""
    span = range(-radius, radius + 1)
    steps = [(a, b) for a in (-1, 0, 1) for b in (-1, 0, 1) if (a or b) and (has_diagonals or not (a and b))]

    def name(x, y):
        return f"{x},{y}" if x or y else "base"

    def hears(x, y):
        return {name(x + a, y + b): signal for a, b in steps if x + a in span and y + b in span}

    shelters = [{"name": name(x, y), "needs": "water", "hears": hears(x, y)} for x in span for y in span if x or y]
    return {"base": {"hears": hears(0, 0)}, "shelters": shelters}


def grid_with_weak_radios(radius, **settings):
    """A clear grid with no diagonals. One battery in 16 is at 10%, and the others are at 90%."""
    field = grid(radius, 100, has_diagonals=False)
    for shelter in field["shelters"]:
        is_weak = all(int(coordinate) % 4 == 2 for coordinate in shelter["name"].split(","))
        shelter.update(battery=10 if is_weak else 90, **settings)
    return field


def star(count):
    """Each shelter and the base hear each other, and nobody else."""
    names = [f"s{number}" for number in range(count)]
    shelters = [{"name": name, "needs": "water", "hears": {"base": 100}} for name in names]
    return {"base": {"hears": dict.fromkeys(names, 100)}, "shelters": shelters}


def town(count, failing_share):
    """All hear each other, and the first three are in touch with the base. Some of the others fail."""
    rng = random.Random(2)
    names = [f"s{number}" for number in range(count)]
    shelters = [
        {"name": name, "needs": "water", "hears": {other: 100 for other in names if other != name}} for name in names
    ]
    for shelter in shelters[:3]:
        shelter["hears"]["base"] = 100
    for shelter in shelters[3:]:
        if rng.random() < failing_share:
            shelter["fails_at"] = rng.randrange(count, 9 * count)
    return {"base": {"hears": {name: 100 for name in names[:3]}}, "shelters": shelters}


def scatter(seed, is_stormy):
    """A storm leaves uneven ranges, faint links, part-used batteries and some radios that fail."""
    rng = random.Random(seed)
    names = ["base"] + [f"s{number}" for number in range(1, 121)]
    places = {name: (rng.uniform(0, 110), rng.uniform(0, 110)) for name in names}
    ranges = {name: rng.uniform(14, 22) if is_stormy else 18 for name in names}

    def hears(listener):
        return {
            speaker: rng.randint(30, 100) if is_stormy and rng.random() < 0.5 else 100
            for speaker in names
            if speaker != listener and math.dist(places[speaker], places[listener]) <= ranges[speaker]
        }

    shelters = [{"name": name, "needs": "water", "hears": hears(name), "battery": 100} for name in names[1:]]
    for shelter in shelters if is_stormy else []:
        shelter["battery"] = rng.randint(30, 100)
        if rng.random() < 0.05:
            shelter["fails_at"] = rng.randrange(1200)
    return {"base": {"hears": hears("base")}, "shelters": shelters}


def with_island(field):
    """Adds a shelter that hears nobody, and that nobody hears."""
    return {**field, "shelters": field["shelters"] + [{"name": "island", "needs": "a boat", "hears": {}}]}
