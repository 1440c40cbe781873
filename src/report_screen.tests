// Reporting a trip, through the page.
import calls { Seen }
import test_tabs { BrowserTab, css, role }
import extra/data_table { Query }
import server/scenarios { TestClient, becomes_true, wait }
import ./helpers/accounts { joined }
import ./helpers/hillside {
  bakery, chapel, depot, draw_hillside, flour_lane, school, walk_hillside,
}
import ./helpers/requests { report, trips_of }
import ./helpers/sample_map { load_sample }
import ./helpers/tabs { entering, minutes_field, save, trail }
import ./main { play }
import ./paths
import ./trips

with scenarios, test_tabs

test "a courier enters a trip a landmark at a time, and is told what it helps to time" {
  play(() => {
    report(draw_hillside(), [depot, bakery], 4)
    ann = joined("ann")
    tab = ann.open_tab("/report")
    tab.type("Where did you start?", "dep")
    tab.press("enter")
    expect not tab.is_visible("Save trip")
    tab.click("On to Bakery")
    expect tab.texts(css(".choices button")) == ["Depot", "Chapel", "School"]
    tab.click("On to School")
    tab.click("Undo")
    tab.click(role(:button, "Chapel"))
    tab.reload()
    expect trail(tab) == ["Depot", "Bakery", "Chapel"] and tab.count(css("line.route")) == 2

    save(tab, "11")
    expect tab.is_visible("Trip saved. It helps to time Bakery → Chapel.") and trail(tab).is_empty()
    expect tab.texts(css(".tag"))[1] == "↑7 ↓?"
    expect trips_of(ann).map(trip => (trip.trail, Int(trip.minutes)))
      == [([depot, bakery, chapel], 11)]
  })
}

test "a route that was looked up can be reported, and a trip with no match says so" {
  play(() => {
    tab = walk_hillside().open_tab("/?from={bakery}&to={school}")
    tab.click("Report this trip")
    expect trail(tab) == ["Bakery", "Chapel", "School"]
    save(tab, "2")
    expect tab.has_text(css(".alert"), "Trip saved. It will count once")

    // Giving up on the next trip mustn't look like saving it.
    tab.click(role(:button, "Tank"))
    tab.click("Start over")
    expect not tab.has_text(css("body"), "Trip saved.")
  })
}

test "a skipped landmark and impossible minutes are explained, and nothing is lost" {
  play(() => {
    ann = draw_hillside()
    tab = entering(ann, ["Depot"])
    tab.click(role(:button, "Chapel"))
    expect tab.is_visible("No path joins Depot and Chapel. Tap each landmark on the way.")
    tab.click("On to Bakery")
    save(tab, each("0", "601"))
    expect tab.is_visible("Enter whole minutes, from 1 to 600.")
    expect trail(tab) == ["Depot", "Bakery"] and trips_of(ann).is_empty()
  })
}

test "a trip along a path that has just been removed is refused, and says which" {
  play(() => {
    dispatcher = draw_hillside()
    tab = entering(joined("ann"), ["Depot", "Bakery"])
    dispatcher.send(Server.paths.remove(Seen.of(((depot, bakery), flour_lane))))
    wait(2s)
    save(tab, "4")
    expect tab.is_visible("The map has no path from Depot to Bakery.")
    expect tab.value(minutes_field) == "4"
  })
}

test "a trip is saved once, whatever the network does" {
  play(() => {
    ann = draw_hillside()
    tab = entering(ann, ["Depot", "Bakery"])
    tab.type(minutes_field, "4")
    tab.set_network(each(:lost_request(1), :lost_reply(1), :repeat(5s)))
    tab.click("Save trip")
    wait(45s)
    expect trips_of(ann).size == 1 and trail(tab).is_empty()
  })
}

// Every way to change the landmarks that have been entered.
type Press = pin | next_button | undo | start_over

fn press_if_offered(tab: BrowserTab, press: Press) {
  target: Text = match press {
    :pin => css(".pin", text: "Chapel")
    :next_button => css(".choices button:last-child")
    :undo => css("button", text: "Undo")
    :start_over => css("button", text: "Start over")
  }

  if tab.count(target) == 1 and not tab.is_disabled(target) { tab.click(target) }
}

test "whatever is pressed during a save, the trip that's shown is saved or stays" {
  set_time_limit(3m)
  presses = List.filled_by(each(1, 2), _ => each(Press.pin, :next_button, :undo, :start_over))
  play(() => {
    ann = draw_hillside()
    tab = entering(ann, ["Depot", "Bakery"])
    tab.set_network(:late_request(20s))
    save(tab, "4")
    for press in presses { press_if_offered(tab, press) }
    shown = trail(tab)
    wait(45s)
    [saved] = ann.send(Server.trips.mine(Query {})).rows else never
    expect saved.trail_names == ["Depot", "Bakery"]
    expect shown == saved.trail_names or trail(tab) == shown
  })
}

test "the landmarks are locked while a trip is being saved, and not once that has failed" {
  play(() => {
    tab = entering(draw_hillside(), ["Depot", "Bakery"])
    tab.set_network(:offline)
    save(tab, "4")
    wait(10s)
    tab.click(role(:button, "Chapel"))
    expect tab.is_visible("Wait until this trip has been saved.") and tab.is_disabled("Undo")

    wait(45s)
    tab.set_network(:ok)
    wait(15s)
    tab.click("On to Chapel")
    expect trail(tab) == ["Depot", "Bakery", "Chapel"]
  })
}

test "a courier is offered their own recent routes, and trips that would time a new leg" {
  play(() => {
    (dispatcher, ann) = (walk_hillside(), joined("ann"))
    report(ann, [depot, bakery, chapel], 11)
    for minutes in [7, 8] { report(ann, [bakery, chapel], minutes + 9) }
    dispatcher.send(Server.paths.set_closed((chapel, school), true))
    tab = ann.open_tab("/report")
    expect tab.texts(css(".recent button")) == ["Bakery → Chapel", "Depot → Bakery → Chapel"]
    expect tab.texts(css(".helpful span"))
      == ["Depot → Bakery → Chapel", "School → Bakery → Chapel"]

    tab.click(css(".helpful span", text: "School → Bakery → Chapel"))
    save(tab, "25")
    expect tab.is_visible("Trip saved. It helps to time School → Bakery.")
    expect tab.texts(css(".helpful small"))
      == ["Could give Depot → Bakery its first time", "Could give Tank → School its first time"]

    dispatcher.send(Server.paths.set_closed((bakery, chapel), true))
    expect becomes_true(5s, () => tab.count(css(".helpful")) == 0)
  })
}

test "a reload keeps the minutes, unless they may have been saved" {
  play(() => {
    ann = draw_hillside()
    tab = entering(ann, ["Depot", "Bakery"])
    tab.type(minutes_field, "4")
    tab.reload()
    expect trail(tab) == ["Depot", "Bakery"] and tab.value(minutes_field) == "4"
    tab.click("Save trip")
    for name in ["Depot", "Bakery"] { tab.click(role(:button, name)) }
    expect trips_of(ann).size == 1 and tab.value(minutes_field) == ""

    is_refused = each(true, false)
    tab.set_network(if is_refused { :offline } else { :lost_reply(1) })
    save(tab, "5")
    if is_refused { wait(45s) }
    tab.set_network(:ok)
    if is_refused { wait(15s) }
    tab.reload()
    expect trail(tab) == ["Depot", "Bakery"]
    expect tab.value(minutes_field) == if is_refused { "5" } else { "" }
  })
}

test "the bar's link doesn't clear a trip that's being saved, in case that fails" {
  play(() => {
    tab = entering(draw_hillside(), ["Depot", "Bakery"])
    tab.set_network(:offline)
    save(tab, "4")
    wait(5s)
    tab.click("Report")
    wait(45s)
    tab.set_network(:ok)
    wait(15s)
    expect trail(tab) == ["Depot", "Bakery"] and tab.value(minutes_field) == "4"
  })
}

test "restored minutes stay in the field while they're being saved, and are sent" {
  play(() => {
    ann = draw_hillside()
    tab = entering(ann, ["Depot", "Bakery"])
    tab.type(minutes_field, "4")
    tab.reload()
    tab.set_network(:late_request(5s))
    tab.click("Save trip")
    wait(2s)
    expect tab.value(minutes_field) == "4"
    wait(30s)
    for name in ["Depot", "Bakery"] { tab.click(role(:button, name)) }
    expect tab.value(minutes_field) == "" and trips_of(ann).map(it => Int(it.minutes)) == [4]
  })
}

test "a trip of 60 landmarks takes no more, until one is undone" {
  set_time_limit(2m)
  play(() => {
    load_sample().close()
    ann = joined("ann")
    report(ann, List.filled_by(60, i => if i % 2 == 0 { 1 } else { 4 }), 200)  // Depot and Bakery
    tab = ann.open_tab("/report")
    tab.click(css(".recent button"))
    tab.click("On to Chapel")
    expect tab.is_visible("A trip can pass up to 60 landmarks.") and trail(tab).size == 60
    tab.click("Undo")
    tab.click("On to Fountain")
    expect trail(tab).size == 60 and trail(tab)[58..] == ["Depot", "Fountain"]
  })
}
