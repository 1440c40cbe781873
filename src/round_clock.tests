// A round's clock times and their two settings, through the page.
import test_tabs { BrowserTab, css, open_blank_tab }
import time
import server/scenarios { becomes_true, wait }
import ./helpers/accounts { joined, signed_in }
import ./helpers/hillside { bakery, chapel, walk_hillside }
import ./helpers/requests { close_path, report, trips_of }
import ./helpers/sample_map { anns_round, usual_round }
import ./helpers/tabs {
  choose, enter_round, minutes_field, parts, set_after, sign_in_by_form, total,
}
import ./main { play }
import ./map

with scenarios, test_tabs

const door_field = "Minutes at each door"

fn set_clock(tab: BrowserTab, leave_at: Str, door_minutes: Str) {
  choose(tab, "Leave at", leave_at)
  choose(tab, door_field, door_minutes)
}

fn settings(tab: BrowserTab) -> (Text, Text) { (tab.value("Leave at"), tab.value(door_field)) }

fn arrivals(tab: BrowserTab) -> Text {
  tab.texts(css(".arrival")).map(it => Text(it.strip_prefix("Arrive about ") else never)).join(" ")
}

// A scene begins just after 09:00 UTC on this day.
fn wait_until(of_day: Str) {
  wait((time.parse("2027-03-01T{of_day}Z") else never) - Clock.now())
}

test "the settings last as the round does, and a new round starts them afresh" {
  play(() => {
    (_, ann) = (walk_hillside(), joined("ann"))
    tab = ann.open_tab("/round")
    enter_round(tab, ["Chapel"])
    expect settings(tab) == ("", "0")
    set_clock(tab, "14:05", "30")
    tab.reload()
    tab.click("Sign out")
    sign_in_by_form(tab, "admin", "a-password")
    tab.click("Round")
    enter_round(tab, ["Chapel"])
    expect settings(tab) == ("", "0")
    tab.click("Sign out")
    sign_in_by_form(tab, "ann", "a-password")
    tab.click("Round")
    expect settings(tab) == ("14:05", "30")
    enter_round(tab, ["Chapel"])
    expect settings(tab) == ("", "0")
  })
}

test "door minutes that aren't a whole number from 0 to 30 are refused with the reason" {
  play(() => {
    tab = walk_hillside().open_tab("/round")
    enter_round(tab, ["Chapel"])
    set_clock(tab, "09:00", "7")
    tab.type(door_field, each("31", "-1", "2.5", "", "two"))
    tab.press(each("enter", "tab"))
    expect tab.is_visible("Minutes at each door must be a whole number from 0 to 30.")
    expect settings(tab) == ("09:00", "7")
    tab.reload()
    expect settings(tab) == ("09:00", "7")
  })
}

test "the usual round has clock times while Leave at is set, and nothing else changes" {
  set_time_limit(2m)
  play(() => {
    (tab, ann) = (anns_round(usual_round), signed_in("ann"))
    before = ann.send(Server.map.show())
    expect arrivals(tab) == ""
    choose(tab, "Leave at", "09:00")
    expect arrivals(tab) == "09:11 09:26 09:38 09:45"
    choose(tab, door_field, "3")
    expect arrivals(tab) == "09:11 09:29 09:44 09:54" and total(tab) == ["45 min"]
    expect parts(tab) == "Clinic (11), Water Tank (15), Laundry (12), Depot (7)"
    expect trips_of(ann) == [] and ann.send(Server.map.show()) == before
    if each(false, true) { tab.click("Empty Leave at") } else { choose(tab, "Leave at", "") }
    expect arrivals(tab) == "" and tab.count(css(".no-arrival")) == 0
    expect settings(tab) == ("", "3")
  })
}

test "half minutes are carried along, and only what's shown is rounded up" {
  set_time_limit(2m)
  play(() => {
    tab = anns_round(["Bakery", "Water Tank", "Lookout"])
    tab.type("Finish", "At whichever stop comes last")
    choose(tab, "Leave at", "09:00")
    expect parts(tab) == "Bakery (4.5), Water Tank (15), Lookout (5.5)"
    expect arrivals(tab) == "09:05 09:20 09:25"
  })
}

test "arrivals go on past midnight, and stay as they are when door minutes are refused" {
  set_time_limit(2m)
  play(() => {
    tab = anns_round(usual_round)
    set_clock(tab, "23:40", "3")
    expect arrivals(tab) == "23:51 00:09 00:24 00:34"
    for typed in ["31", "-1", "2.5"] {
      choose(tab, door_field, typed)
      expect arrivals(tab) == "23:51 00:09 00:24 00:34" and settings(tab) == ("23:40", "3")
    }
  })
}

test "there's no clock time beyond an untimed leg until it's timed, or while there's no plan" {
  play(() => {
    admin = walk_hillside()
    tab = joined("ann").open_tab("/round")
    choose(tab, "Start", "Chapel")
    for name in ["Depot", "Bakery"] { choose(tab, "Add a stop", name) }
    set_after(tab, "Bakery", "Depot")
    set_clock(tab, "10:00", "2")
    expect parts(tab) == "Depot (5), Bakery (No time yet), Chapel (7.5)"
    expect arrivals(tab) == "10:05"
    expect tab.texts(css(".part:has(.no-arrival) h2")) == ["Bakery", "Chapel"]
    report(admin, [bakery, chapel], 7)
    expect becomes_true(5s, () => arrivals(tab) == "10:05 10:12 10:21")
    close_path("Depot", "Bakery")
    expect becomes_true(5s, () => tab.is_visible("There's no plan.") and arrivals(tab) == "")
  })
}

// ## Ticks

// The usual round leaves at 09:00 with 3 at each door, and Clinic is done at 09:20:40.
fn leaving_the_clinic() -> BrowserTab {
  tab = anns_round(usual_round)
  set_clock(tab, "09:00", "3")
  wait_until("09:20:40")
  expect arrivals(tab) == "09:11 09:29 09:44 09:54"
  tab.click("Done at Clinic")
  expect settings(tab) == ("09:20", "3") and arrivals(tab) == "09:35 09:50 10:00"
  tab
}

test "each Done sets Leave at, and each Undo brings back the one before" {
  set_time_limit(3m)
  play(() => {
    tab = leaving_the_clinic()
    wait_until("09:37:00")
    tab.click("Done at Water Tank")
    expect settings(tab) == ("09:37", "3") and arrivals(tab) == "09:49 09:59"
    tab.reload()
    tab.click("Undo")
    expect settings(tab) == ("09:20", "3") and arrivals(tab) == "09:35 09:50 10:00"
    tab.click("Undo")
    expect settings(tab) == ("09:00", "3") and arrivals(tab) == "09:11 09:29 09:44 09:54"
  })
}

test "arrivals follow a closure at once, and don't move as time passes" {
  set_time_limit(3m)
  play(() => {
    tab = leaving_the_clinic()
    close_path("Chapel", "Blue Mural")  // Fig Tree Lane
    expect becomes_true(5s, () => arrivals(tab) == "09:35 09:59 10:09")
    wait(10m)
    tab.reload()
    expect arrivals(tab) == "09:35 09:59 10:09"
    enter_round(tab, usual_round)
    expect settings(tab) == ("", "0") and arrivals(tab) == ""
  })
}

test "saving a part sets Leave at to when it's saved, and the trip has no door minutes" {
  set_time_limit(3m)
  play(() => {
    tab = anns_round(usual_round)
    set_clock(tab, "09:00", "3")
    tab.click("Report this part")
    tab.type(minutes_field, "13")
    wait_until("09:15:00")
    tab.click("Save trip")
    wait(5s)
    expect settings(tab) == ("09:15", "3") and arrivals(tab) == "09:30 09:45 09:55"
    expect trips_of(signed_in("ann")).map(trip => Int(trip.minutes)) == [13]
    tab.click("Undo")
    expect settings(tab) == ("09:00", "3")
  })
}

test "a tick leaves an empty Leave at empty, and the clock times fit a phone" {
  set_time_limit(2m)
  play(() => {
    tab = anns_round(usual_round)
    tab.resize(390, 800)
    tab.click("Done at Clinic")
    expect settings(tab) == ("", "0") and arrivals(tab) == ""
    choose(tab, "Leave at", "14:00")
    expect arrivals(tab) == "14:15 14:27 14:34" and not tab.overflows_horizontally(css("html"))
    tab.click("Undo")
    expect settings(tab) == ("", "0") and arrivals(tab) == ""
  })
}

test "a tick takes the time in the phone's own zone" {
  play(() => {
    _ = walk_hillside()
    (zone, local) = each(("Asia/Kathmandu", "14:47"), ("Pacific/Honolulu", "23:02"))
    tab = open_blank_tab()
    tab.set_time_zone(zone)
    tab.visit("/round")
    sign_in_by_form(tab, "admin", "a-password")
    enter_round(tab, ["Chapel"])
    choose(tab, "Leave at", "08:00")
    wait_until("09:02:50")
    tab.click("Done at Chapel")
    expect tab.value("Leave at") == local
  })
}

test "a Leave at that was typed in one tab doesn't come back over another tab's tick" {
  play(() => {
    admin = walk_hillside()
    one = admin.open_tab("/round")
    enter_round(one, ["Chapel"])
    other = admin.open_tab("/round")
    set_clock(one, "08:00", "3")
    one.click("Times")
    wait_until("09:02:00")
    other.click("Done at Chapel")
    one.back()
    wait(2s)
    expect arrivals(one) == "09:07" and arrivals(other) == "09:07"
    one.click("Undo")
    expect becomes_true(5s, () => settings(other) == ("08:00", "3"))
  })
}

// The release before clock times stored this for the usual round, with Clinic done.
const older_round = `{"round":{"start":1,"finish":"at_start","stops":[{"id":6},{"id":11},{"id":7}],`
  + `"done":[7],"is_finish_done":false,"no_stairs":false},`
  + `"names":[[1,"Depot"],[6,"Laundry"],[11,"Water Tank"],[7,"Clinic"]]}`

test "a round from before there were clock times keeps its stops and ticks" {
  set_time_limit(2m)
  play(() => {
    tab = anns_round([])
    tab.store(:unsent, "round", older_round)
    tab.reload()
    expect tab.is_visible("Done: Clinic.") and settings(tab) == ("", "0")
    expect parts(tab) == "Water Tank (15), Laundry (12), Depot (7)"
    choose(tab, "Leave at", "14:00")
    tab.click("Done at Water Tank")
    tab.click("Undo")
    expect arrivals(tab) == "14:15 14:27 14:34"
    tab.click("Undo")
    expect parts(tab) == "Clinic (11), Water Tank (15), Laundry (12), Depot (7)"
    expect settings(tab) == ("", "0")
  })
}
