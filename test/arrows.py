#!/usr/bin/env python3
"""Reads the arrows between landmarks from where Chromium draws their letters, since the page's text
is in the right order even when they point backward."""
import re

from busy_hill import call
from chromium import become_phone, once_true, run, sign_in_as_admin, tap, texts, visit

DEPOT, BAKERY, CHAPEL = "المخزن", "المخبز", "الكنيسة"

# Each text that has an arrow, and the middle of each of its characters that shows.
WITH_ARROWS = """(() => {
    const found = [], walker = document.createTreeWalker(document.body, NodeFilter.SHOW_TEXT)
    for (let node; node = walker.nextNode();) {
        if (!node.data.includes(' → ') || !node.parentElement.checkVisibility()) continue
        let at = 0
        found.push([...node.data].flatMap(character => {
            const range = new Range()
            range.setStart(node, at)
            range.setEnd(node, at += character.length)
            const box = range.getBoundingClientRect()
            return /[\\p{L}\\p{N}→]/u.test(character) ? [[character, box.x + box.width / 2, box.y + box.height / 2]] : []
        }))
    }
    return found.length && found
})()"""


def letters(name):
    return "".join(filter(str.isalnum, name))


def arrows_as_drawn(tab, names):
    """Each text that has arrows, as its names and arrows from left to right and line by line."""
    words = {letters(name): name for name in names} | {"→": "→"}
    pattern = "|".join(sorted(words, key=len, reverse=True))
    found = []
    for characters in once_true(tab, WITH_ARROWS):
        top = min(y for _, _, y in characters)
        written = "".join(character for character, _, _ in characters)
        places = [(round((y - top) / 20), x) for _, x, y in characters]
        drawn = sorted((places[i], it.start(), it[0]) for it in re.finditer(pattern, written) for i in range(*it.span()))
        runs = [word for i, (_, start, word) in enumerate(drawn) if i == 0 or drawn[i - 1][1] != start]
        found.append(" ".join(words[word] for word in runs))
    return found


def expect_arrows(tab, names, *expected):
    """`expected` has a digit for each landmark, so "12" is the leg from the first to the second."""
    wanted = [" ".join(" → ".join(names[int(id) - 1] for id in trail) for trail in it.split()) for it in expected]
    drawn = arrows_as_drawn(tab, names)
    assert sorted(drawn) == sorted(wanted), f"{names!a}: {drawn!a} were drawn, and not {wanted!a}"


def check_screens(tab, names):
    visit(tab, "/?from=2&to=3")
    assert texts(tab, ".legs b") == ["7 min"]
    expect_arrows(tab, names, "23")
    visit(tab, "/?from=3&to=2")
    assert texts(tab, ".legs b") == ["3 min"]
    expect_arrows(tab, names, "32")
    visit(tab, "/round")
    once_true(tab, "!!document.querySelector('.legs')")
    expect_arrows(tab, names, "12", "23", "32", "21")
    visit(tab, "/times")
    expect_arrows(tab, names, "12", "21", "23", "32")
    visit(tab, "/trips")
    expect_arrows(tab, names, "12", "123", "21", "321", "23", "23", "32", "32")


def rename(names, new_names):
    for id, (was, now) in enumerate(zip(names, new_names), 1):
        call("landmarks/rename", id=id, name={"was": was, "now": now})
    return new_names


def check(tab):
    names = [DEPOT, BAKERY, CHAPEL]
    for i, name in enumerate(names):
        call("landmarks/add", name=name, spot={"across": 50, "height": 40 * i})
    for id in [1, 2]:
        call("paths/add", **{"from": id, "to": id + 1, "details": {"name": "", "kind": "alley"}})
    for stops, minutes in [([1, 2], 4), ([1, 2, 3], 11), ([2, 1], 2), ([3, 2, 1], 5)]:
        call("trips/report", stops=stops, minutes=minutes)

    become_phone(tab)
    sign_in_as_admin(tab)
    visit(tab, "/round")
    once_true(tab, "!!document.querySelector('.pin > span:not(.left-out)')")
    for name in [DEPOT, CHAPEL]:
        tap(tab, name)

    for bakery in [BAKERY, "מאפייה 2", "Bakery"]:
        names = rename(names, [DEPOT, bakery, CHAPEL])
        check_screens(tab, names)


if __name__ == "__main__":
    run(check)
