// A round's clock times and their two settings, through the page.
import test_tabs { BrowserTab, css }
import server/scenarios { becomes_true, wait }
import ./account { joined, sign_in_by_form, signed_in }
import ./hillside { trips_of, walk_hillside }
import ./main { play }
import ./map
import ./round_form { choose, enter_round }
import ./round_screen { anns_round, close_path, parts, total, usual_round }

with scenarios, test_tabs

const door_field = "Minutes at each door"

fn set_clock(tab: BrowserTab, leave_at: Str, door_minutes: Str) {
  choose(tab, "Leave at", leave_at)
  choose(tab, door_field, door_minutes)
}

fn settings(tab: BrowserTab) -> (Text, Text) { (tab.value("Leave at"), tab.value(door_field)) }

fn arrivals(tab: BrowserTab) -> Text {
  tab.texts(css(".arrival")).map(it => Text(it.strip_prefix("Arrive about ") else never)).join(" ")
}

test "the settings last as the round does, and a new round starts them afresh" {
  play(() => {
    (_, ann) = (walk_hillside(), joined("ann"))
    tab = ann.open_tab("/round")
    enter_round(tab, ["Chapel"])
    expect settings(tab) == ("", "0")
    set_clock(tab, "14:05", "30")
    tab.reload()
    tab.click("Sign out")
    sign_in_by_form(tab, "admin", "a-password")
    tab.click("Round")
    enter_round(tab, ["Chapel"])
    expect settings(tab) == ("", "0")
    tab.click("Sign out")
    sign_in_by_form(tab, "ann", "a-password")
    tab.click("Round")
    expect settings(tab) == ("14:05", "30")
    enter_round(tab, ["Chapel"])
    expect settings(tab) == ("", "0")
  })
}

test "door minutes that aren't a whole number from 0 to 30 are refused with the reason" {
  play(() => {
    tab = walk_hillside().open_tab("/round")
    enter_round(tab, ["Chapel"])
    set_clock(tab, "09:00", "7")
    tab.type(door_field, each("31", "-1", "2.5", "", "two"))
    tab.press(each("enter", "tab"))
    expect tab.is_visible("Minutes at each door must be a whole number from 0 to 30.")
    expect settings(tab) == ("09:00", "7")
    tab.reload()
    expect settings(tab) == ("09:00", "7")
  })
}

test "the usual round has clock times while Leave at is set, and nothing else changes" {
  set_time_limit(2m)
  play(() => {
    (tab, ann) = (anns_round(usual_round), signed_in("ann"))
    before = ann.send(Server.map.show())
    expect arrivals(tab) == ""
    choose(tab, "Leave at", "09:00")
    expect arrivals(tab) == "09:11 09:26 09:38 09:45"
    choose(tab, door_field, "3")
    expect arrivals(tab) == "09:11 09:29 09:44 09:54" and total(tab) == ["45 min"]
    expect parts(tab) == "Clinic (11), Water Tank (15), Laundry (12), Depot (7)"
    expect trips_of(ann) == [] and ann.send(Server.map.show()) == before
    if each(false, true) { tab.click("Empty Leave at") } else { choose(tab, "Leave at", "") }
    expect arrivals(tab) == "" and tab.count(css(".no-arrival")) == 0
    expect settings(tab) == ("", "3")
  })
}

test "half minutes are carried along, and only what's shown is rounded up" {
  set_time_limit(2m)
  play(() => {
    tab = anns_round(["Bakery", "Water Tank", "Lookout"])
    tab.type("Finish", "At whichever stop comes last")
    choose(tab, "Leave at", "09:00")
    expect parts(tab) == "Bakery (4.5), Water Tank (15), Lookout (5.5)"
    expect arrivals(tab) == "09:05 09:20 09:25"
  })
}

test "arrivals go on past midnight, and stay as they are when door minutes are refused" {
  set_time_limit(2m)
  play(() => {
    tab = anns_round(usual_round)
    set_clock(tab, "23:40", "3")
    expect arrivals(tab) == "23:51 00:09 00:24 00:34"
    for typed in ["31", "-1", "2.5"] {
      choose(tab, door_field, typed)
      expect arrivals(tab) == "23:51 00:09 00:24 00:34" and settings(tab) == ("23:40", "3")
    }
  })
}

test "there's no clock time beyond an untimed leg until it's timed, or while there's no plan" {
  play(() => {
    admin = walk_hillside()
    tab = joined("ann").open_tab("/round")
    choose(tab, "Start", "Chapel")
    for name in ["Depot", "Bakery"] { choose(tab, "Add a stop", name) }
    round_form.set_after(tab, "Bakery", "Depot")
    set_clock(tab, "10:00", "2")
    expect parts(tab) == "Depot (5), Bakery (No time yet), Chapel (7.5)"
    expect arrivals(tab) == "10:05"
    expect tab.texts(css(".part:has(.no-arrival) h2")) == ["Bakery", "Chapel"]
    hillside.report(admin, [hillside.bakery, hillside.chapel], 7)
    expect becomes_true(5s, () => arrivals(tab) == "10:05 10:12 10:21")
    close_path("Depot", "Bakery")
    expect becomes_true(5s, () => tab.is_visible("There's no plan.") and arrivals(tab) == "")
  })
}
