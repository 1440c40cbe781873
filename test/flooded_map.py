#!/usr/bin/env python3
"""Floods the built server's map until it won't load, removes the courier who did it, and kills the
server partway through. The map has to come back by itself, just as it was before the flood."""
import os
import pathlib
import subprocess
import time
import urllib.error

from helpers.grid import draw_map, make_trips
from helpers.server import URL, call, running_server

TOP = pathlib.Path(__file__).resolve().parent.parent


def map_if_it_loads():
    try:
        return call("map/show")
    except urllib.error.HTTPError as refusal:
        assert refusal.code == 507, refusal
        return None


def check():
    with running_server(SMTP="log", MAIL_FROM="app@example.com", SITE_URL=URL):
        trips = make_trips(draw_map(), 2000)
        for trail, minutes in trips:
            call("trips/report", stops=trail, minutes=minutes)
        call("people/invite", name="Bo", email="bo@example.com", role="courier")
        [bo] = [person["id"] for person in call("people/list") if person["name"] == "Bo"]
        before = call("map/show")

    subprocess.run([TOP / "tmp/flood"], env=os.environ | {"COURIER": bo}, check=True)

    with running_server() as server:
        assert map_if_it_loads() is None
        assert len(call("people/list")) == 2
        call("people/set_disabled", id=bo, is_disabled=True)
        call("people/remove", id=bo)
        time.sleep(0.2)
        server.kill()

    with running_server():
        began = time.monotonic()
        assert len(call("people/list")) == 1
        while map_if_it_loads() != before:
            assert time.monotonic() - began < 300, "the removal didn't finish"
            time.sleep(0.5)
        print(f"The map was back {time.monotonic() - began:.0f} s after the restart.")
        assert call("trips/mine", query={})["total"] == len(trips)


subprocess.run(["stet", "build", "test/tools/flood.stet"], cwd=TOP, check=True)
check()
