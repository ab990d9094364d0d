"""The fields of REVIEWS.md, as JSON."""
import json


def road(count, signal):
    """Each shelter hears its neighbors clearly, and the base also hears the distant ones faintly."""
    names = ["base"] + [f"s{number}" for number in range(1, count + 1)]
    shelters = [
        {"name": names[at], "needs": "water", "hears": {other: 100 for other in names[at - 1 : at + 2 : 2]}}
        for at in range(1, count + 1)
    ]
    return json.dumps({"base": {"hears": {"s1": 100, **{name: signal for name in names[2:]}}}, "shelters": shelters})
