#!/usr/bin/env python3
"""Hands a phone on, in the built page. Chromium itself keeps each address and title, what was in
the fields, and sometimes the whole page, which the scenes don't cover."""
import time

from helpers.chromium import become_phone, enter, once_true, run, sign_in_as_admin, tap, texts, visit
from helpers.grid import draw_map
from helpers.server import ADMIN, call

SHOWN = """JSON.stringify([document.body.innerText, [...document.querySelectorAll('input')].map(it => it.value)])"""


def check(tab):
    draw_map()
    call("trips/report", stops=[1, 2, 3], minutes=14)
    become_phone(tab)
    sign_in_as_admin(tab)
    visit(tab, "/trips")
    enter(tab, "Search", "Corner")
    tap(tab, "Change Corner 0 0 → Corner 0 1 → Corner 0 2, 14 min")
    tap(tab, "Report it again")
    enter(tab, "Minutes for the whole trip", "537")
    once_true(tab, "window.isOldPage = true")
    tab("Page.reload")
    once_true(tab, "!window.isOldPage && document.querySelector('[name=minutes]').value == '537'")
    assert texts(tab, ".trail li") == ["Corner 0 0", "Corner 0 1", "Corner 0 2"]
    tap(tab, "Times")
    tap(tab, "Sign out")

    # A second account would need mail, and a sign-out has to leave nothing even for the same one.
    enter(tab, "Email", ADMIN["email"])
    enter(tab, "Password", ADMIN["password"])
    tap(tab, "Sign in")
    once_true(tab, "!!document.querySelector('.hill')")

    entries = tab("Page.getNavigationHistory")["entries"][2:]
    assert {"My trips", "Report a trip"} <= {entry["title"] for entry in entries}, entries
    for entry in entries[-2::-1] + entries[1:]:
        assert "?" not in entry["url"] + entry["userTypedURL"] and "Corner" not in entry["title"], entry
        tab("Page.navigateToHistoryEntry", entryId=entry["id"])
        once_true(tab, f"location.href == '{entry['url']}' && !!document.querySelector('h1')")
        time.sleep(1)
        shown = once_true(tab, SHOWN)
        assert "537" not in shown and '"Corner"' not in shown and "Where next" not in shown, shown


if __name__ == "__main__":
    run(check)
