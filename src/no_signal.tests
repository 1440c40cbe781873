// A round, while the server is out of reach or slow to answer.
import test_server
import test_tabs { BrowserTab, css, role }
import server/scenarios { becomes_true, wait }
import ./helpers/accounts { joined, signed_in }
import ./helpers/hillside { walk_hillside }
import ./helpers/requests { close_path, trips_of }
import ./helpers/sample_map { load_sample, usual_round }
import ./helpers/tabs { enter_round, next_legs, order, phone_of, save, total, trail }
import ./main { play }

with scenarios, test_tabs

fn on_the_usual_round() -> BrowserTab {
  load_sample().close()
  _ = joined("ann")
  tab = phone_of("ann", "/round")
  enter_round(tab, usual_round)
  tab
}

test "with no signal, Report this part opens, and Round brings the round back" {
  set_time_limit(2m)
  play(() => {
    tab = on_the_usual_round()
    tab.set_network(:offline)
    tab.tap("Report this part")
    expect becomes_true(2s, () => trail(tab) == ["Depot", "Fish Market", "Clinic"])
    tab.tap("Times")
    wait(each(1s, 1m))
    tab.tap("Round")
    expect becomes_true(2s, () => total(tab) == ["45 min"])
    wait(1s)
    tab.tap("Done at Clinic")
    expect total(tab) == ["34 min"]

    tab.set_network(:ok)
    wait(15s)
    tab.tap("Report this part")
    save(tab, "16", by_touch: true)
    expect tab.is_visible("Done: Clinic and Water Tank.") and trips_of(signed_in("ann")).size == 1
  })
}

test "Back to the round doesn't wait for a save, and the stop is ticked off when that's answered" {
  set_time_limit(2m)
  play(() => {
    tab = on_the_usual_round()
    tab.tap("Report this part")

    // The page sends a save again if it hears nothing, so every reply has to be kept from it.
    tab.set_network(:lost_reply(test_server.every_time))
    save(tab, "13", by_touch: true)
    wait(1s)
    tab.tap("Back to the round")
    expect becomes_true(2s, () => total(tab) == ["45 min"])
    wait(10s)
    expect order(tab) == "Clinic, Water Tank, Laundry, Depot"

    tab.set_network(:ok)
    expect becomes_true(30s, () => total(tab) == ["34 min"]) and tab.is_visible("Done: Clinic.")
    expect trips_of(signed_in("ann")).map(trip => Int(trip.minutes)) == [13]
  })
}

test "a part's late reply ticks off its stop, and leaves the courier on the screen that they're on" {
  set_time_limit(2m)
  play(() => {
    tab = on_the_usual_round()
    tab.tap("Report this part")
    tab.set_network(:lost_reply(test_server.every_time), only: "/_calls/trips/report")
    save(tab, "13", by_touch: true)
    wait(1s)
    tab.tap("Back to the round")
    wait(1s)
    tab.tap("Times")
    wait(5s)
    tab.set_network(:ok)
    expect becomes_true(30s, () => tab.is_visible("Trip saved."))
    wait(5s)
    expect tab.address() == "/times" and tab.texts(css("h1")) == ["Times"]
    tab.tap("Round")
    expect tab.is_visible("Done: Clinic.") and total(tab) == ["34 min"]
    expect trips_of(signed_in("ann")).size == 1
  })
}

type Trouble = no_signal | silence | save_waiting

test "from any screen and in any trouble, Round has the round at once, on the map as last seen" {
  set_time_limit(5m)
  screens = ["Routes", "Report", "Times", "Edit map", "My trips", "People", "Your account"]
  (index, trouble) = (each(0..screens.size), each(Trouble.no_signal, :silence, :save_waiting))
  play(() => {
    _ = walk_hillside()
    tab = phone_of("admin", "/round")
    enter_round(tab, ["School"])
    expect next_legs(tab).size == 3

    // The first four screens show the map, and so the closure. With the others, Round does.
    if index < 4 { tab.tap(screens[index]) }
    close_path("Bakery", "Chapel")
    wait(2s)
    tab.tap(screens[index])
    if (index + Int(trouble)) % 2 == 0 { tab.reload() }
    wait(5s)

    if trouble is :save_waiting {
      tab.tap("Report")
      for name in ["Depot", "Bakery"] { tab.tap(role(:button, name)) }
      tab.set_network(:lost_reply(test_server.every_time))
      save(tab, "4", by_touch: true)
    } else {
      tab.set_network(
        if trouble is :no_signal { :offline } else { :lost_request(test_server.every_time) },
        only: if trouble is :silence { "/_calls/" } else { "" },
      )
    }

    for pause in [0s, 5s, 1m] {
      tab.tap(screens[index])
      wait(pause)
      tab.tap("Round")
      expect becomes_true(2s, () => next_legs(tab) == ["Depot → Bakery", "Bakery → School"])
    }
  })
}

// Ann's round goes to Chapel and then School. She has saved its first part, and gone back.
fn with_a_save_waiting(network: test_server.NetworkMode) -> BrowserTab {
  (_, tab) = (walk_hillside(), joined("ann").open_tab("/round"))
  enter_round(tab, ["Chapel", "School"])
  tab.click("Report this part")
  tab.set_network(network)
  save(tab, "11", by_touch: true)
  wait(1s)
  tab.click("Back to the round")
  wait(1s)
  tab
}

test "a part can't be reported again while its save is waiting, and the round stays" {
  play(() => {
    tab = with_a_save_waiting(:lost_reply(test_server.every_time))
    expect tab.is_disabled("Report this part")
    expect tab.is_visible("You can't report it until your last trip has been saved.")
    expect order(tab) == "Chapel, School, Depot"
    tab.set_network(:ok)
    expect becomes_true(30s, () => order(tab) == "School, Depot")
    expect tab.is_enabled("Report this part")
  })
}

test "a late reply ticks off nothing in a new round, and no second stop in the same one" {
  play(() => {
    tab = with_a_save_waiting(:lost_reply(test_server.every_time))
    is_new = each(true, false)
    if is_new { enter_round(tab, ["Chapel"]) } else { tab.click("Done at Chapel") }
    tab.set_network(:ok)
    wait(30s)
    expect order(tab) == if is_new { "Chapel, Depot" } else { "School, Depot" }
    expect tab.address() == "/round" and trips_of(signed_in("ann")).size == 1
  })
}

test "a save that fails after the courier has gone back says so, and ticks nothing" {
  play(() => {
    tab = with_a_save_waiting(:offline)
    wait(1m)
    expect tab.has_text(css("#notices"), "can't be reached")
    tab.set_network(:ok)
    wait(30s)
    expect order(tab) == "Chapel, School, Depot" and trips_of(signed_in("ann")) == []
  })
}

test "Back brings the round up to date with a closure that another screen has shown" {
  play(() => {
    tab = walk_hillside().open_tab("/round")
    enter_round(tab, ["School"])
    for screen in ["My trips", "Times"] { tab.click(screen) }
    close_path("Bakery", "Chapel")
    wait(2s)
    tab.set_network(:offline)
    for _ in 0..2 { tab.back() }
    expect next_legs(tab) == ["Depot → Bakery", "Bakery → School"]
  })
}
