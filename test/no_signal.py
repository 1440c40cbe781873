#!/usr/bin/env python3
"""Times how long the built page takes to bring a round back, in Chromium, when requests fail, when
they hang, and when a save's reply is held up."""
import time

from helpers.chromium import become_phone, enter, once_true, run, sign_in_as_admin, tap, texts, visit
from helpers.grid import draw_map
from helpers.server import call

# This is the page's own time from the touch until the round is on the screen.
STOPWATCH = """window.took = new Promise(done => addEventListener('pointerdown', () => {
    const began = performance.now()
    const look = () => document.querySelector('.part.next') ? done(performance.now() - began) : setTimeout(look, 10)
    look()
}, {once: true, capture: true})), true"""


def expect_round_back(tab, label, first_stop):
    once_true(tab, STOPWATCH)
    tap(tab, label)
    took = once_true(tab, "Promise.race([took, new Promise(done => setTimeout(done, 5000, 5000))])")
    print(f"{label} took {took:.0f} ms.")
    assert took <= 2000 and texts(tab, ".part.next h2") == [first_stop]


def set_offline(tab, is_offline):
    tab("Network.emulateNetworkConditions", offline=is_offline, latency=0, downloadThroughput=-1, uploadThroughput=-1)


def wander_off_and_back(tab):
    tap(tab, "Report this part")
    once_true(tab, "!!document.querySelector('.trail')")
    expect_round_back(tab, "Back to the round", "Corner 0 2")
    for pause in [0, 10]:
        tap(tab, "Report this part")
        tap(tab, "Times")
        time.sleep(pause)
        expect_round_back(tab, "Round", "Corner 0 2")


def check(tab):
    draw_map()
    become_phone(tab)
    sign_in_as_admin(tab)
    visit(tab, "/round")
    once_true(tab, "!!document.querySelector('.pin > span:not(.left-out)')")
    for name in ["Corner 0 0", "Corner 0 2"]:
        tap(tab, name)

    # The signal goes as soon as the page has loaded, before it could fetch anything more.
    tab("Network.enable")
    tab("Network.clearBrowserCache")
    visit(tab, "/round")
    once_true(tab, "!!document.querySelector('.part.next')")
    set_offline(tab, True)
    wander_off_and_back(tab)
    set_offline(tab, False)

    # Chromium holds these requests until it's told to stop.
    tab("Fetch.enable", patterns=[{"urlPattern": "*"}])
    wander_off_and_back(tab)
    tab("Fetch.disable")

    tab("Fetch.enable", patterns=[{"urlPattern": "*/_calls/*", "requestStage": "Response"}])
    tap(tab, "Report this part")
    enter(tab, "Minutes for the whole trip", "13")
    tap(tab, "Save trip")
    time.sleep(5)
    expect_round_back(tab, "Back to the round", "Corner 0 2")
    tab("Fetch.disable")
    once_true(tab, "document.querySelector('.ticks p').textContent == 'Done: Corner 0 2.'")
    assert call("trips/recent_routes") == [[1, 2, 3]]


if __name__ == "__main__":
    run(check)
