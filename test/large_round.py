#!/usr/bin/env python3
"""Plans ten stops on 100 landmarks in the built page, in Chromium. It compares the total and the
clock times with ones that are worked out here, and measures how long the tenth stop keeps the page
busy."""
import contextlib
import datetime
import functools
import itertools
import json
import math
import os
import shutil
import subprocess
import time

from busy_hill import ADMIN, URL, call, dice, draw_map, running_server

CHROMIUM = os.environ.get("CHROME_PATH") or shutil.which("chromium") or shutil.which("google-chrome")
SHORTCUTS = int(os.environ.get("SHORTCUTS", 120))  # Paths besides the grid's 180.


@contextlib.contextmanager
def open_tab():
    """Gives a function that sends the tab a DevTools command. Chromium takes those on pipes 3 and 4."""
    flags = ["--headless", "--no-sandbox", "--remote-debugging-pipe", "--user-data-dir=profile"]
    shell = ["sh", "-c", 'exec "$@" 3<&0 4>&1 >chromium.log 2>&1', "sh"]
    chromium = subprocess.Popen(shell + [CHROMIUM] + flags, stdin=subprocess.PIPE, stdout=subprocess.PIPE)
    ids = itertools.count(1)

    def send(session, method, **params):
        command = {"id": next(ids), "method": method, "params": params} | session
        chromium.stdin.write(json.dumps(command).encode() + b"\0")
        chromium.stdin.flush()
        while True:
            text = b"".join(itertools.takewhile(lambda byte: byte > b"\0", iter(lambda: chromium.stdout.read(1), b"")))
            reply = json.loads(text)
            if reply.get("id") == command["id"]:
                return reply.get("result", {})

    try:
        target = send({}, "Target.createTarget", url="about:blank")
        yield functools.partial(send, send({}, "Target.attachToTarget", flatten=True, **target))
    finally:
        chromium.terminate()
        chromium.wait()


def once_true(tab, script):
    for _ in range(600):
        reply = tab("Runtime.evaluate", expression=script, awaitPromise=True, returnByValue=True)
        if value := reply.get("result", {}).get("value"):
            return value
        time.sleep(0.1)
    raise SystemExit(f"never true: {script}")


def busy_seconds(tab):
    return next(it["value"] for it in tab("Performance.getMetrics")["metrics"] if it["name"] == "TaskDuration")


def draw_and_time_map():
    neighbors = draw_map()
    apart = [(a, b) for a, b in itertools.combinations(neighbors, 2) if b not in neighbors[a]]
    for a, b in dice.sample(apart, SHORTCUTS):
        call("paths/add", **{"from": a, "to": b, "details": {"name": "", "kind": "alley"}})
    for path in call("map/show")["paths"]:
        for a, b in [path["ends"], path["ends"][::-1]]:
            call("trips/report", stops=[a, b], minutes=1)
            call("trips/report", stops=[b, a, b], minutes=dice.randint(2, 30))
    return call("map/show")


def quickest_round(paths, start, stops):
    """In half minutes, by Floyd and Warshall's search and then by trying each first stop."""
    places = {end for path in paths for end in path["ends"]}
    times = {(a, b): 0 if a == b else math.inf for a in places for b in places}
    for path in paths:
        a, b = path["ends"]
        times[a, b], times[b, a] = path["forward"]["time"], path["back"]["time"]
    for via, a, b in itertools.product(places, repeat=3):
        times[a, b] = min(times[a, b], times[a, via] + times[via, b])

    @functools.cache
    def rest(here, left):
        return min((times[here, stop] + rest(stop, left - {stop}) for stop in left), default=times[here, start])

    return rest(start, frozenset(stops))


def texts(tab, selector):
    return once_true(tab, f"[...document.querySelectorAll('{selector}')].map(it => it.textContent)")


def check_clock_times(tab):
    began = busy_seconds(tab)
    for field, text in [("input[inputmode]", "30"), ("input[type=time]", "23:59")]:
        once_true(tab, f"""(field => {{
            field.value = '{text}'
            for (const name of ['input', 'change']) field.dispatchEvent(new Event(name, {{bubbles: true}}))
            return true
        }})(document.querySelector('.clock-fields {field}'))""")
    once_true(tab, "document.querySelectorAll('.arrival').length == 11")
    print(f"The clock times took {busy_seconds(tab) - began:.2f} s to set and draw.")

    walked = itertools.accumulate(float(text.split()[0]) for text in texts(tab, ".part > header > b"))
    leaving = datetime.datetime(2027, 3, 1, 23, 59)
    expected = [leaving + datetime.timedelta(minutes=math.ceil(it + 30 * doors)) for doors, it in enumerate(walked)]
    assert texts(tab, ".arrival") == [f"Arrive about {it:%H:%M}" for it in expected]


def check(tab):
    network = draw_and_time_map()
    start, *stops = chosen = dice.sample(network["landmarks"], 11)

    tab("Page.navigate", url=f"{URL}/healthz")
    request = {"method": "POST", "headers": {"Content-Type": "application/json"}, "body": json.dumps(ADMIN)}
    once_true(tab, f"fetch('/_calls/account/sign_in', {json.dumps(request)}).then(reply => reply.ok)")
    tab("Page.navigate", url=f"{URL}/round")
    once_true(tab, "!!document.querySelector('.pin > span:not(.left-out)')")

    # This counts the page's own processor time, which other work on the machine doesn't add to.
    tab("Performance.enable", timeDomain="threadTicks")
    for count, landmark in enumerate(chosen):
        began = busy_seconds(tab)
        once_true(tab, f"document.querySelector('.pin[title=\"{landmark['name']}\"]').click(), true")
        once_true(tab, "!!document.querySelector('.round-form')")
        once_true(tab, f"document.querySelectorAll('.hill .stop-number:not(.left-out)').length == {count}")
        took = busy_seconds(tab) - began

    print(f"The tenth stop took {took:.2f} s to plan and draw, with {len(network['paths'])} paths.")
    expected = quickest_round(network["paths"], start["id"], [stop["id"] for stop in stops])
    assert took <= 1.0

    # The server draws a visit's first screen, and knows nothing of the round.
    once_true(tab, "window.isOldPage = true")
    total = "document.querySelector('.route-total strong').textContent"
    assert once_true(tab, total) == f"{expected / 2:g} min"
    tab("Page.reload")
    assert once_true(tab, f"!window.isOldPage && {total}") == f"{expected / 2:g} min"
    check_clock_times(tab)
    assert once_true(tab, total) == f"{expected / 2:g} min"


if __name__ == "__main__":
    if not CHROMIUM:
        with open(os.environ["SKIP_FILE"], "w") as skip:
            skip.write("Chromium isn't installed.")
    else:
        with running_server(), open_tab() as tab:
            check(tab)
