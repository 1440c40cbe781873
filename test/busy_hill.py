#!/usr/bin/env python3
"""Sends the built server months of trips on a large map, from several threads at once, and
compares every leg's time with a median that's worked out here."""
import collections
import concurrent.futures
import contextlib
import json
import os
import random
import statistics
import subprocess
import time
import urllib.request
import uuid

SIDE = 10  # The landmarks are a square grid.
TRIPS = int(os.environ.get("TRIPS", 10_000))
URL = os.environ["URL"]
ADMIN = {"email": "admin@example.com", "password": "a-long-password"}

browser = urllib.request.build_opener(urllib.request.HTTPCookieProcessor())
dice = random.Random(1)


def call(export, **arguments):
    headers = {"Content-Type": "application/json", "Idempotency-Key": str(uuid.uuid4())}
    request = urllib.request.Request(f"{URL}/_calls/{export}", json.dumps(arguments).encode(), headers)
    with browser.open(request, timeout=60) as reply:
        return json.loads(reply.read() or "null")


def wait_for_server():
    for _ in range(300):
        try:
            return browser.open(f"{URL}/healthz").close()
        except OSError:
            time.sleep(0.1)
    raise SystemExit("the server didn't start")


@contextlib.contextmanager
def running_server(**settings):
    """Starts the server in this folder, and signs the admin in."""
    settings |= {"ADMIN_EMAIL": ADMIN["email"], "ADMIN_PASSWORD": ADMIN["password"]}
    with open("server.log", "a") as log:
        server = subprocess.Popen([os.environ["PROGRAM"]], env=os.environ | settings, stdout=log, stderr=log)
        try:
            wait_for_server()
            call("account/sign_in", **ADMIN)
            yield server
        finally:
            server.terminate()
            server.wait()


def draw_map():
    """Returns each landmark's neighbors."""
    ids, neighbors = {}, collections.defaultdict(list)
    for x in range(SIDE):
        for y in range(SIDE):
            spot = {"across": 10 * x, "height": 10 * y}
            here = ids[x, y] = call("landmarks/add", name=f"Corner {x} {y}", spot=spot)
            for other in filter(None, [ids.get((x - 1, y)), ids.get((x, y - 1))]):
                call("paths/add", **{"from": here, "to": other, "details": {"name": "", "kind": "alley"}})
                neighbors[here].append(other)
                neighbors[other].append(here)
    return neighbors


def make_trips(neighbors):
    # These two have the most landmarks and the largest difference that are allowed.
    longest = (1, 2) * 30
    trips = [(longest, 600), (longest[:-1], 1)]
    while len(trips) < TRIPS:
        stops = [dice.choice(list(neighbors))]
        for _ in range(dice.randint(1, 5)):
            stops.append(dice.choice(neighbors[stops[-1]]))
        trips.append((tuple(stops), sum(dice.randint(1, 8) for _ in stops)))
    return trips


def positive_differences(trips):
    minutes_by_stops, by_leg = collections.defaultdict(list), collections.defaultdict(list)
    for stops, minutes in trips:
        minutes_by_stops[stops].append(minutes)
    for stops, minutes in trips:
        for leg, rest in [(stops[:2], stops[1:]), (stops[-2:], stops[:-1])]:
            by_leg[leg] += [minutes - other for other in minutes_by_stops[rest] if minutes > other]
    return by_leg


def check():
    trips = make_trips(draw_map())
    with concurrent.futures.ThreadPoolExecutor(8) as pool:
        list(pool.map(lambda trip: call("trips/report", stops=trip[0], minutes=trip[1]), trips))

    began = time.monotonic()
    paths = call("map/show")["paths"]
    print(f"The map took {time.monotonic() - began:.3f} s, with {len(trips)} trips.")
    assert len(paths) == 2 * SIDE * (SIDE - 1)
    assert call("trips/mine", query={})["total"] == len(trips)

    expected = positive_differences(trips)
    for path in paths:
        first, second = path["ends"]
        for leg, timing in [((first, second), path["forward"]), ((second, first), path["back"])]:
            half_minutes = 2 * statistics.median(expected[leg]) if expected[leg] else None
            assert timing.get("time") == half_minutes, (leg, timing)
            assert timing["differences"] == len(expected[leg]), (leg, timing)


if __name__ == "__main__":
    with running_server():
        check()
