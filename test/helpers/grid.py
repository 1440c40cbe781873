"""A large map, and trips across it."""
import collections
import random

from helpers.server import call

SIDE = 10  # The landmarks are a square grid.


def draw_map():
    """Returns each landmark's neighbors."""
    ids, neighbors = {}, collections.defaultdict(list)
    for x in range(SIDE):
        for y in range(SIDE):
            spot = {"across": 10 * x, "height": 10 * y}
            here = ids[x, y] = call("landmarks/add", name=f"Corner {x} {y}", spot=spot)
            for other in filter(None, [ids.get((x - 1, y)), ids.get((x, y - 1))]):
                call("paths/add", **{"from": here, "to": other, "details": {"name": "", "kind": "alley"}})
                neighbors[here].append(other)
                neighbors[other].append(here)
    return neighbors


def make_trips(neighbors, count):
    dice = random.Random(1)

    # These two have the most landmarks and the largest difference that are allowed.
    longest = (1, 2) * 30
    trips = [(longest, 600), (longest[:-1], 1)]
    while len(trips) < count:
        trail = [dice.choice(list(neighbors))]
        for _ in range(dice.randint(1, 5)):
            trail.append(dice.choice(neighbors[trail[-1]]))
        trips.append((tuple(trail), sum(dice.randint(1, 8) for _ in trail)))
    return trips
