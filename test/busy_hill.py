#!/usr/bin/env python3
"""Sends the built server months of trips on a large map, from several threads at once, and
compares every leg's time with a median that's worked out here."""
import collections
import concurrent.futures
import os
import statistics
import time

from helpers.grid import SIDE, draw_map, make_trips
from helpers.server import call, running_server

TRIPS = int(os.environ.get("TRIPS", 10_000))


def positive_differences(trips):
    minutes_by_trail, by_leg = collections.defaultdict(list), collections.defaultdict(list)
    for trail, minutes in trips:
        minutes_by_trail[trail].append(minutes)
    for trail, minutes in trips:
        for leg, rest in [(trail[:2], trail[1:]), (trail[-2:], trail[:-1])]:
            by_leg[leg] += [minutes - other for other in minutes_by_trail[rest] if minutes > other]
    return by_leg


def check():
    trips = make_trips(draw_map(), TRIPS)
    with concurrent.futures.ThreadPoolExecutor(8) as pool:
        list(pool.map(lambda trip: call("trips/report", stops=trip[0], minutes=trip[1]), trips))

    began = time.monotonic()
    paths = call("map/show")["paths"]
    print(f"The map took {time.monotonic() - began:.3f} s, with {len(trips)} trips.")
    assert len(paths) == 2 * SIDE * (SIDE - 1)
    assert call("trips/mine", query={})["total"] == len(trips)

    expected = positive_differences(trips)
    for path in paths:
        first, second = path["ends"]
        for leg, timing in [((first, second), path["forward"]), ((second, first), path["back"])]:
            half_minutes = 2 * statistics.median(expected[leg]) if expected[leg] else None
            assert timing.get("time") == half_minutes, (leg, timing)
            assert timing["differences"] == len(expected[leg]), (leg, timing)


if __name__ == "__main__":
    with running_server():
        check()
