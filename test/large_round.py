#!/usr/bin/env python3
"""Plans ten stops on 100 landmarks in the built page, in Chromium. It compares the total and the
clock times with ones that are worked out here, and measures how long the tenth stop keeps the page
busy."""
import datetime
import functools
import itertools
import math
import os
import random

from helpers.chromium import once_true, run, sign_in_as_admin, texts
from helpers.grid import draw_map
from helpers.server import URL, call

SHORTCUTS = int(os.environ.get("SHORTCUTS", 120))  # Paths besides the grid's 180.

dice = random.Random(1)


def busy_seconds(tab):
    return next(it["value"] for it in tab("Performance.getMetrics")["metrics"] if it["name"] == "TaskDuration")


def draw_and_time_map():
    neighbors = draw_map()
    apart = [(a, b) for a, b in itertools.combinations(neighbors, 2) if b not in neighbors[a]]
    for a, b in dice.sample(apart, SHORTCUTS):
        call("paths/add", **{"from": a, "to": b, "details": {"name": "", "kind": "alley"}})
    for path in call("map/show")["paths"]:
        for a, b in [path["ends"], path["ends"][::-1]]:
            call("trips/report", stops=[a, b], minutes=1)
            call("trips/report", stops=[b, a, b], minutes=dice.randint(2, 30))
    return call("map/show")


def quickest_round(paths, start, stops):
    """In half minutes, by Floyd and Warshall's search and then by trying each first stop."""
    places = {end for path in paths for end in path["ends"]}
    times = {(a, b): 0 if a == b else math.inf for a in places for b in places}
    for path in paths:
        a, b = path["ends"]
        times[a, b], times[b, a] = path["forward"]["time"], path["back"]["time"]
    for via, a, b in itertools.product(places, repeat=3):
        times[a, b] = min(times[a, b], times[a, via] + times[via, b])

    @functools.cache
    def rest(here, left):
        return min((times[here, stop] + rest(stop, left - {stop}) for stop in left), default=times[here, start])

    return rest(start, frozenset(stops))


def check_clock_times(tab):
    began = busy_seconds(tab)
    for field, text in [("input[inputmode]", "30"), ("input[type=time]", "23:59")]:
        once_true(tab, f"""(field => {{
            field.value = '{text}'
            for (const name of ['input', 'change']) field.dispatchEvent(new Event(name, {{bubbles: true}}))
            return true
        }})(document.querySelector('.clock-fields {field}'))""")
    once_true(tab, "document.querySelectorAll('.arrival').length == 11")
    print(f"The clock times took {busy_seconds(tab) - began:.2f} s to set and draw.")

    walked = itertools.accumulate(float(text.split()[0]) for text in texts(tab, ".part > header > b"))
    leaving = datetime.datetime(2027, 3, 1, 23, 59)
    expected = [leaving + datetime.timedelta(minutes=math.ceil(it + 30 * doors)) for doors, it in enumerate(walked)]
    assert texts(tab, ".arrival") == [f"Arrive about {it:%H:%M}" for it in expected]


def check(tab):
    network = draw_and_time_map()
    start, *stops = chosen = dice.sample(network["landmarks"], 11)

    sign_in_as_admin(tab)
    tab("Page.navigate", url=f"{URL}/round")
    once_true(tab, "!!document.querySelector('.pin > span:not(.left-out)')")

    # This counts the page's own processor time, which other work on the machine doesn't add to.
    tab("Performance.enable", timeDomain="threadTicks")
    for count, landmark in enumerate(chosen):
        began = busy_seconds(tab)
        once_true(tab, f"document.querySelector('.pin[title=\"{landmark['name']}\"]').click(), true")
        once_true(tab, "!!document.querySelector('.round-form')")
        once_true(tab, f"document.querySelectorAll('.hill .stop-number:not(.left-out)').length == {count}")
        took = busy_seconds(tab) - began

    print(f"The tenth stop took {took:.2f} s to plan and draw, with {len(network['paths'])} paths.")
    expected = quickest_round(network["paths"], start["id"], [stop["id"] for stop in stops])
    assert took <= 1.0

    # The server draws a visit's first screen, and knows nothing of the round.
    once_true(tab, "window.isOldPage = true")
    total = "document.querySelector('.route-total strong').textContent"
    assert once_true(tab, total) == f"{expected / 2:g} min"
    tab("Page.reload")
    assert once_true(tab, f"!window.isOldPage && {total}") == f"{expected / 2:g} min"
    check_clock_times(tab)
    assert once_true(tab, total) == f"{expected / 2:g} min"


if __name__ == "__main__":
    run(check)
