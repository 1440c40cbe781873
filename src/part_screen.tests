// Reporting a part of a round, through the page.
import test_tabs { BrowserTab, css, role }
import server/scenarios { TestClient, becomes_true, wait }
import ./helpers/accounts { joined, signed_in }
import ./helpers/hillside { bakery, chapel, depot, walk_hillside }
import ./helpers/requests { close_path, trips_of }
import ./helpers/sample_map { anns_round, usual_round }
import ./helpers/tabs {
  enter_round, minutes_field, order, parts, save, sign_in_by_form, total, trail,
}
import ./main { play }

with scenarios, test_tabs

// Ann's round goes to Chapel, by Bakery, and then to School. She has opened its first part.
fn reporting() -> (TestClient, BrowserTab) {
  (_, ann) = (walk_hillside(), joined("ann"))
  tab = ann.open_tab("/round")
  enter_round(tab, ["Chapel", "School"])
  tab.click("Report this part")
  expect trail(tab) == ["Depot", "Bakery", "Chapel"]
  (ann, tab)
}

test "Ann reports a part, her round follows a closure, and Bo has no round on her phone" {
  set_time_limit(2m)
  play(() => {
    (tab, _) = (anns_round(usual_round), joined("bo"))
    expect tab.count(css("button", text: "Report this part")) == 1
    tab.click("Report this part")
    expect trail(tab) == ["Depot", "Fish Market", "Clinic"] and tab.value(minutes_field) == ""
    save(tab, "13")
    expect tab.address() == "/round"
      and tab.is_visible("Done: Clinic.")
      and total(tab) == ["34 min"]
    expect trips_of(signed_in("ann")).map(trip => Int(trip.minutes)) == [13]

    close_path("Chapel", "Blue Mural")
    expect becomes_true(5s, () => total(tab) == ["43 min"])
    tab.reload()
    tab.click("Times")
    tab.click("Round")
    expect total(tab) == ["43 min"] and parts(tab) == "Water Tank (15), Laundry (21), Depot (7)"

    tab.click("Sign out")
    sign_in_by_form(tab, "bo", "a-password")
    tab.click("Round")
    expect tab.is_visible("Plan a round") and order(tab) == ""
  })
}

test "leaving without saving ticks nothing, and leaves no minutes in the next report" {
  play(() => {
    (ann, tab) = reporting()
    tab.type(minutes_field, "9")
    match each("link", "button", "back") {
      "link" => tab.click("Round")
      "button" => tab.click("Back to the round")
      else => tab.back()
    }

    expect order(tab) == "Chapel, School, Depot" and trips_of(ann) == []
    if each(false, true) { tab.click("Done at Chapel") }
    wait(1s)
    tab.click("Report this part")
    expect tab.value(minutes_field) == ""
  })
}

test "a trip ticks off the part's end only if it ends there, by whatever way" {
  play(() => {
    (ann, tab) = reporting()
    tab.click("Undo")
    tab.click("On to School")
    tab.reload()
    expect trail(tab) == ["Depot", "Bakery", "School"]
    goes_on = each(false, true)
    if goes_on { tab.click("On to Chapel") }
    save(tab, "20")
    expect tab.address() == "/round" and trips_of(ann).size == 1
    expect tab.texts(css(".ticks p")) == if goes_on { ["Done: Chapel."] } else { [] }
  })
}

test "a trip from the ordinary Report screen ticks nothing" {
  play(() => {
    (ann, tab) = reporting()
    tab.click("Report")
    for name in ["Depot", "Bakery", "Chapel"] { tab.click(role(:button, name)) }
    save(tab, "11")
    tab.click("Round")
    expect order(tab) == "Chapel, School, Depot" and trips_of(ann).size == 1
  })
}

test "the part stays as it was opened though the plan changes, and is saved and ticked once" {
  play(() => {
    (ann, tab) = reporting()
    close_path("Bakery", "Chapel")
    wait(2s)
    tab.set_network(each(:ok, :lost_request(1), :lost_reply(1), :repeat(5s)))
    save(tab, "11")
    wait(45s)
    expect trips_of(ann).map(trip => trip.trail) == [[depot, bakery, chapel]]
    expect tab.texts(css(".ticks p")) == ["Done: Chapel."]
    tab.visit("/report/part")
    expect tab.is_visible("There's no part to report")
  })
}

test "a save that fails ticks nothing" {
  play(() => {
    (_, tab) = reporting()
    tab.set_network(:offline)
    save(tab, "11")
    wait(1m)
    tab.set_network(:ok)
    wait(15s)
    tab.click("Back to the round")
    expect order(tab) == "Chapel, School, Depot"
  })
}

test "reporting the last part ends the round" {
  play(() => {
    (_, tab) = reporting()
    save(tab, "11")
    for _ in 0..2 {
      wait(1s)
      tab.click("Report this part")
      expect tab.value(minutes_field) == ""
      save(tab, "5")
    }

    expect tab.is_visible("The round is over.")
  })
}

test "going back through the phone's history shows the next person no part of a round" {
  play(() => {
    (_, tab) = reporting()
    tab.click("Times")
    tab.click("Sign out")
    sign_in_by_form(tab, "admin", "a-password")
    var headings = List<Text>()
    for _ in 0..5 {
      if tab.address() == "/round" { break }
      tab.back()
      headings.append(tab.texts(css("h1")))
      expect trail(tab) == [] and order(tab) == "" and not tab.address().has('?')
    }

    expect headings.has("There's no part to report") and headings.has("Plan a round")
  })
}

// ## Beside a half-entered trip

// Ann has entered Chapel, School and 37 on Report, and then opened the usual round's first part.
fn with_both_begun() -> BrowserTab {
  tab = anns_round(usual_round)
  tab.click("Report")
  for name in ["Chapel", "School"] { tab.click(role(:button, name)) }
  tab.type(minutes_field, "37")
  tab.click("Round")
  tab.click("Report this part")
  expect trail(tab) == ["Depot", "Fish Market", "Clinic"] and tab.value(minutes_field) == ""
  tab
}

test "saving a part leaves the trip that's half entered on Report" {
  set_time_limit(2m)
  play(() => {
    tab = with_both_begun()
    save(tab, "13")
    expect tab.is_visible("Done: Clinic.")
    tab.back()
    expect trail(tab) == ["Chapel", "School"] and tab.value(minutes_field) == "37"
    expect trips_of(signed_in("ann")).size == 1
  })
}

test "a half-entered part outlasts a reload and a sign-out, which erases Report's trip" {
  set_time_limit(2m)
  play(() => {
    tab = with_both_begun()
    tab.type(minutes_field, "13")
    tab.reload()
    expect trail(tab) == ["Depot", "Fish Market", "Clinic"] and tab.value(minutes_field) == "13"
    tab.click("Sign out")
    sign_in_by_form(tab, "ann", "a-password")
    tab.visit("/report/part")
    expect trail(tab) == ["Depot", "Fish Market", "Clinic"] and tab.value(minutes_field) == "13"
    tab.visit("/report")
    expect tab.is_visible("Where did you start?") and trail(tab) == []
  })
}

test "a half-entered part, a trip and a search are stored as earlier releases stored them" {
  play(() => {
    tab = walk_hillside().open_tab("/")
    part = `"report":{"id":"a","end":3,"via":[1,2,3],"minutes":"13"}`
    tab.store(:unsent, "round", "\{{part}}")
    tab.store(:session, "trip", `{"via":[3,4],"minutes":"37","search":"Tank"}`)
    tab.visit("/trips")
    expect tab.value("Search") == "Tank"

    tab.visit("/report")
    expect trail(tab) == ["Chapel", "School"] and tab.value(minutes_field) == "37"
    tab.type(minutes_field, "38")
    expect tab.stored(:session, "trip") == `{"via":[3,4],"minutes":"38","search":"Tank"}`

    tab.visit("/report/part")
    expect trail(tab) == ["Depot", "Bakery", "Chapel"] and tab.value(minutes_field) == "13"
    tab.type(minutes_field, "14")
    expect tab.stored(:unsent, "round")?.contains(part.replace("13", "14")) == true
  })
}
