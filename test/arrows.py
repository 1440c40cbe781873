#!/usr/bin/env python3
"""Reads the arrows between landmarks from where Chromium draws their letters, since the page's text
is in the right order even when they point backward."""
import random
import re

from helpers.chromium import become_phone, enter, once_true, run, sign_in_as_admin, tap, texts, visit
from helpers.server import call

DEPOT, BAKERY, CHAPEL = "المخزن", "المخبز", "الكنيسة"

dice = random.Random(1)

# Each text that has an arrow, and the middle of each of its characters that shows.
WITH_ARROWS = """(() => {
    const found = [], walker = document.createTreeWalker(document.body, NodeFilter.SHOW_TEXT)
    for (let node; node = walker.nextNode();) {
        if (!node.data.includes(' → ') || !node.parentElement.checkVisibility()) continue
        let at = 0
        found.push([...node.data].flatMap(character => {
            const range = new Range()
            range.setStart(node, at)
            range.setEnd(node, at += character.length)
            const box = range.getBoundingClientRect()
            return /[\\p{L}\\p{N}→]/u.test(character) ? [[character, box.x + box.width / 2, box.y + box.height / 2]] : []
        }))
    }
    return found.length && found
})()"""


def letters(name):
    return "".join(filter(str.isalnum, name))


def read_arrows(tab, names):
    """Each text's names and arrows as they're written, and as they're drawn from left to right, line by line."""
    words = {letters(name): name for name in names} | {"→": "→"}
    pattern = "|".join(sorted(words, key=len, reverse=True))
    found = []
    for characters in once_true(tab, WITH_ARROWS):
        top = min(y for _, _, y in characters)
        written = "".join(character for character, _, _ in characters)
        places = [(round((y - top) / 20), x) for _, x, y in characters]
        drawn = sorted((places[i], it.start(), it[0]) for it in re.finditer(pattern, written) for i in range(*it.span()))
        runs = [word for i, (_, start, word) in enumerate(drawn) if i == 0 or drawn[i - 1][1] != start]
        found.append([" ".join(words[word] for word in order) for order in [re.findall(pattern, written), runs]])
    return found


def expect_arrows(tab, names, *expected):
    """`expected` has a digit for each landmark, so "12" is the leg from the first to the second."""
    wanted = [" ".join(" → ".join(names[int(id) - 1] for id in trail) for trail in it.split()) for it in expected]
    drawn = [drawn for _, drawn in read_arrows(tab, names)]
    assert sorted(drawn) == sorted(wanted), f"{names!a}: {drawn!a} were drawn, and not {wanted!a}"


def check_screens(tab, names):
    visit(tab, "/?from=2&to=3")
    assert texts(tab, ".legs b") == ["7 min"]
    expect_arrows(tab, names, "23")
    visit(tab, "/?from=3&to=2")
    assert texts(tab, ".legs b") == ["3 min"]
    expect_arrows(tab, names, "32")
    visit(tab, "/round")
    once_true(tab, "!!document.querySelector('.legs')")
    expect_arrows(tab, names, "12", "23", "32", "21")
    visit(tab, "/times")
    expect_arrows(tab, names, "12", "21", "23", "32")
    visit(tab, "/trips")
    expect_arrows(tab, names, "12", "123", "21", "321", "23", "23", "32", "32")


def expect_forward(tab, names):
    for written, drawn in read_arrows(tab, names):
        assert drawn == written != "→", f"{written!a} was drawn as {drawn!a}"


def check_sentences(tab, names):
    """The suggestions, the thanks for a trip that times two legs, and the two dialogs about one."""
    visit(tab, "/report")
    once_true(tab, "!!document.querySelector('.pin > span:not(.left-out)') && !!document.querySelector('.helpful')")
    expect_forward(tab, names)
    for id in [1, 2, 3]:
        once_true(tab, f"document.querySelectorAll('.pin')[{id - 1}].click(), true")
    enter(tab, "Minutes for the whole trip", "11")
    tap(tab, "Save trip")
    assert once_true(tab, "document.querySelector('.alert').textContent").count("→") == 2
    expect_forward(tab, names)

    for choice in ["Correct the minutes", "Delete the trip"]:
        visit(tab, "/trips")
        tap(tab, once_true(tab, "document.querySelector('tbody button').ariaLabel"))
        tap(tab, choice)
        once_true(tab, "document.querySelector('dialog[open]').textContent.includes('→')")
        expect_forward(tab, names)


# A name may begin or end with a number, a bracket or a control of its own, which it needn't close.
WORDS = [[DEPOT, "מחסן", "Depot", "倉庫"], [BAKERY, "מאפייה", "Bakery", "ߓߎߙߎ"], [CHAPEL, "קפלה", "Chapel", "𞤀𞤣𞤤"]]
EDGES = ["", "", "2 ", " ٣", "(", ")", "\u200f", "\u202b", "\u202c", "\u202e", "\u2067", "\u2068", "\u2069", "\u2069\u202e", "\u2029", "\x1c"]


def odd_names():
    return [dice.choice(EDGES) + dice.choice(words) + dice.choice(EDGES) for words in WORDS]


def rename(names, new_names):
    """Returns the names as they're saved."""
    changes = enumerate(zip(names, new_names), 1)
    return [call("landmarks/rename", id=id, name={"was": was, "now": now}) for id, (was, now) in changes]


def check(tab):
    names = [DEPOT, BAKERY, CHAPEL]
    for i, name in enumerate(names):
        call("landmarks/add", name=name, spot={"across": 50, "height": 40 * i})
    for id in [1, 2]:
        call("paths/add", **{"from": id, "to": id + 1, "details": {"name": "", "kind": "alley"}})
    for trail, minutes in [([1, 2], 4), ([1, 2, 3], 11), ([2, 1], 2), ([3, 2, 1], 5)]:
        call("trips/report", stops=trail, minutes=minutes)

    become_phone(tab)
    sign_in_as_admin(tab)
    visit(tab, "/round")
    once_true(tab, "!!document.querySelector('.pin > span:not(.left-out)')")
    for name in [DEPOT, CHAPEL]:
        tap(tab, name)

    for bakery in [BAKERY, "מאפייה 2", "Bakery"]:
        names = rename(names, [DEPOT, bakery, CHAPEL])
        check_screens(tab, names)

    for _ in range(12):
        names = rename(names, odd_names())
        check_screens(tab, names)

    # With this, the climb from Depot to Chapel times both of its legs.
    call("trips/report", stops=[2, 3], minutes=7)
    for new_names in [[DEPOT, BAKERY, CHAPEL], odd_names(), odd_names()]:
        names = rename(names, new_names)
        check_sentences(tab, names)


if __name__ == "__main__":
    run(check)
