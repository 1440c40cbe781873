// Planning and walking a round on the sample map, through the page.
import calls { Seen }
import test_tabs { BrowserTab, css }
import server/scenarios { becomes_true, wait }
import ../share/hill { Spot }
import ./helpers/accounts { joined, signed_in }
import ./helpers/hillside { bakery, chapel, walk_hillside }
import ./helpers/requests { close_path, report, trips_of }
import ./helpers/sample_map { anns_round, usual_round }
import ./helpers/tabs { choose, enter_round, finish_at, next_legs, order, parts, set_after, total }
import ./landmarks
import ./main { play }
import ./map

with scenarios, test_tabs

fn untimed_legs(tab: BrowserTab) -> List<Text> {
  tab.texts(css(".legs li:has(b.untimed) > div > span"))
}

fn troubles(tab: BrowserTab) -> List<Text> { tab.texts(css(".no-plan p")) }
fn flagged(tab: BrowserTab) -> List<Text> { tab.texts(css(".part:has(.flag) h2")) }

test "the usual round has an order for each kind of finish" {
  set_time_limit(2m)
  play(() => {
    tab = anns_round(usual_round)
    expect parts(tab) == "Clinic (11), Water Tank (15), Laundry (12), Depot (7)"
    expect total(tab) == ["45 min"]
    expect tab.is_visible("Time at the doors counts in the clock times, and not in this total.")
    expect tab.texts(css(".part .stop-number")) == ["1", "2", "3"]
    expect next_legs(tab) == ["Depot → Fish Market", "Fish Market → Clinic"]
    tab.type("Finish", "At whichever stop comes last")
    expect order(tab) == "Clinic, Water Tank, Laundry" and total(tab) == ["38 min"]
    finish_at(tab, "Football Pitch")
    expect order(tab) == "Clinic, Laundry, Water Tank, Football Pitch" and total(tab) == ["57 min"]
  })
}

test "a stop waits for the one that it's after, even if the way passes through it" {
  set_time_limit(2m)
  play(() => {
    tab = anns_round(usual_round)
    set_after(tab, "Clinic", "Water Tank")
    expect order(tab) == "Water Tank, Laundry, Clinic, Depot" and total(tab) == ["60.5 min"]
    expect tab.is_disabled("Done at Clinic") and tab.is_enabled("Done at Laundry")
    set_after(tab, "Water Tank", "Clinic")
    expect tab.is_visible("That would make a circle, in which Water Tank waits on itself.")
    expect total(tab) == ["60.5 min"]

    enter_round(tab, ["Bakery", "Chapel"])
    set_after(tab, "Bakery", "Chapel")
    expect parts(tab) == "Chapel (11.5), Bakery (3), Depot (2)"
    expect next_legs(tab) == ["Depot → Bakery", "Bakery → Chapel"]
  })
}

test "of equal orders, the one whose stops were entered earliest is taken" {
  set_time_limit(2m)
  play(() => {
    tab = anns_round(["Lookout", "School", "Blue Mural"])
    expect order(tab) == "School, Blue Mural, Lookout, Depot" and total(tab) == ["42.5 min"]
    enter_round(tab, ["Blue Mural", "School", "Lookout"])
    expect order(tab) == "Blue Mural, Lookout, School, Depot" and total(tab) == ["42.5 min"]
  })
}

test "an untimed leg takes away its part's minutes and the total, but no other part's" {
  set_time_limit(2m)
  play(() => {
    tab = anns_round(["Water Tank", "Clinic"])
    tab.click("No stairs")
    tab.type("Finish", "At whichever stop comes last")
    expect parts(tab) == "Clinic (11), Water Tank (No time yet)" and total(tab) == ["No total yet"]
    expect tab.is_visible("There's no time for 1 leg of it.")
    expect tab.texts(css(".part:not(.next) .legs li > div > span"))
      == ["Clinic → School", "School → Football Pitch", "Football Pitch → Water Tank"]
  })
}

test "stops that only stairs can reach are flagged, and there's no plan" {
  set_time_limit(2m)
  play(() => {
    tab = anns_round(usual_round)
    tab.click("No stairs")
    close_path("Fish Market", "Clinic")
    expect becomes_true(
      5s,
      () => troubles(tab) == ["Water Tank and Clinic can't be reached without stairs."],
    )
    expect flagged(tab) == ["Water Tank", "Clinic"] and total(tab) == [] and parts(tab) == ""
    wait(1s)
    tab.click("No stairs")
    expect order(tab) == "Clinic, Water Tank, Laundry, Depot" and total(tab) == ["No total yet"]
    expect untimed_legs(tab) == ["School → Clinic"]
  })
}

test "a stop, a finish or a start that's cut off or removed is named" {
  play(() => {
    dispatcher = walk_hillside()
    well = dispatcher.send(Server.landmarks.add("Well", Spot { across: 90, height: 10 }))
    _ = dispatcher.send(Server.landmarks.add("Gate", Spot { across: 90, height: 30 }))
    tab = joined("ann").open_tab("/round")
    enter_round(tab, ["Well", "Chapel"])
    finish_at(tab, "Gate")
    expect troubles(tab) == ["Well and Gate can't be reached by any open path."]
    dispatcher.send(Server.landmarks.remove(Seen.of((well, Text("Well")))))
    wait(2s)
    tab.reload()
    expect troubles(tab)
      == ["Well has been removed from the map.", "Gate can't be reached by any open path."]
    expect flagged(tab) == ["Well", "Gate"] and total(tab) == []

    tab.type("Finish", "Back at the start")
    tab.click("Done at Well")
    expect troubles(tab)[0] == "It would begin at Well, which has been removed from the map."
    tab.click("Undo")
    tab.click("Drop Well")
    expect order(tab) == "Chapel, Depot" and troubles(tab) == [] and flagged(tab) == []
  })
}

test "a stop can be ticked off out of order, and undone, and no trip or time changes" {
  set_time_limit(2m)
  play(() => {
    tab = anns_round(usual_round)
    ann = signed_in("ann")
    before = ann.send(Server.map.show())
    tab.click("Done at Laundry")
    expect parts(tab) == "Clinic (18), Water Tank (15), Depot (9)" and total(tab) == ["42 min"]
    expect tab.is_visible("Done: Laundry.") and tab.texts(css(".part .stop-number")) == ["2", "3"]
    tab.click("Undo")
    expect order(tab) == "Clinic, Water Tank, Laundry, Depot" and total(tab) == ["45 min"]
    expect trips_of(ann) == [] and ann.send(Server.map.show()) == before
  })
}

test "stops are added and dropped on the way, and the finish ends the round" {
  play(() => {
    tab = walk_hillside().open_tab("/round")
    enter_round(tab, ["Bakery", "Tank"])
    tab.double_click("Done at Bakery")
    expect order(tab) == "Tank, Depot" and tab.is_disabled("Done at Depot")
    wait(1s)
    choose(tab, "Add a stop", "Chapel")
    tab.click("Drop Tank")
    expect parts(tab) == "Chapel (7.5), Depot (5)" and total(tab) == ["12.5 min"]
    tab.click("Done at Chapel")
    wait(1s)
    tab.click("Done at Depot")
    tab.reload()
    expect tab.is_visible("The round is over.") and order(tab) == ""
    tab.click("Undo")
    expect parts(tab) == "Depot (5)"
    tab.click("Start, stops and finish")
    tab.type("Finish", "At whichever stop comes last")
    expect tab.is_visible("The round is over.")
  })
}

test "two tabs share a round, and neither loses the other's ticks" {
  play(() => {
    ann = walk_hillside()
    one = ann.open_tab("/round")
    enter_round(one, ["Bakery", "Chapel", "School"])
    other = ann.open_tab("/round")
    one.click("Done at Chapel")
    wait(1s)
    other.click("Done at Bakery")
    expect becomes_true(5s, () => one.is_visible("Done: Chapel and Bakery."))
  })
}

test "what's left follows a new time at once" {
  play(() => {
    admin = walk_hillside()
    tab = joined("ann").open_tab("/round")
    enter_round(tab, ["Chapel"])
    expect parts(tab) == "Chapel (No time yet), Depot (5)"
    report(admin, [bakery, chapel], 7)
    expect becomes_true(5s, () => parts(tab) == "Chapel (12), Depot (5)")
    expect total(tab) == ["17 min"]
  })
}

test "planning and ticking need nothing of the server, so they work with no signal" {
  play(() => {
    tab = walk_hillside().open_tab("/round")
    tab.set_network(:offline)
    enter_round(tab, ["Chapel", "Bakery"])
    set_after(tab, "Bakery", "Chapel")
    tab.click("Done at Chapel")
    wait(1m)
    expect parts(tab) == "Bakery (3), Depot (2)"
  })
}
