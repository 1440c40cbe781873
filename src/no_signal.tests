// A round, while the server is out of reach or slow to answer.
import test_server
import test_tabs { BrowserTab, css, role }
import server/scenarios { becomes_true, wait }
import ./account { joined, signed_in }
import ./hillside { trips_of, walk_hillside }
import ./main { play }
import ./map_taps { phone_of }
import ./round_form { enter_round }
import ./round_screen { close_path, order, total, usual_round }
import ./sample { load_sample }

with scenarios, test_tabs

const minutes_field = "Minutes for the whole trip"

fn on_the_usual_round() -> BrowserTab {
  load_sample().close()
  _ = joined("ann")
  tab = phone_of("ann", "/round")
  enter_round(tab, usual_round)
  tab
}

fn save(tab: BrowserTab, minutes: Str) {
  tab.type(minutes_field, minutes)
  tab.tap("Save trip")
}

test "with no signal, Report this part opens, and Round brings the round back" {
  set_time_limit(2m)
  play(() => {
    tab = on_the_usual_round()
    tab.set_network(:offline)
    tab.tap("Report this part")
    expect becomes_true(2s, () => tab.texts(css(".trail li")) == ["Depot", "Fish Market", "Clinic"])
    tab.tap("Times")
    wait(each(1s, 1m))
    tab.tap("Round")
    expect becomes_true(2s, () => total(tab) == ["45 min"])
    wait(1s)
    tab.tap("Done at Clinic")
    expect total(tab) == ["34 min"]

    tab.set_network(:ok)
    wait(15s)
    tab.tap("Report this part")
    save(tab, "16")
    expect tab.is_visible("Done: Clinic and Water Tank.") and trips_of(signed_in("ann")).size == 1
  })
}

test "Back to the round doesn't wait for a save, and the stop is ticked off when that's answered" {
  set_time_limit(2m)
  play(() => {
    tab = on_the_usual_round()
    tab.tap("Report this part")

    // The page sends a save again if it hears nothing, so every reply has to be kept from it.
    tab.set_network(:lost_reply(test_server.every_time))
    save(tab, "13")
    wait(1s)
    tab.tap("Back to the round")
    expect becomes_true(2s, () => total(tab) == ["45 min"])
    wait(10s)
    expect order(tab) == "Clinic, Water Tank, Laundry, Depot"

    tab.set_network(:ok)
    expect becomes_true(30s, () => total(tab) == ["34 min"]) and tab.is_visible("Done: Clinic.")
    expect trips_of(signed_in("ann")).map(trip => Int(trip.minutes)) == [13]
  })
}

type Trouble = no_signal | silence | save_waiting

test "from any screen and in any trouble, Round has the round at once, on the map as last seen" {
  set_time_limit(5m)
  screens = ["Routes", "Report", "Times", "Edit map", "My trips", "People", "Your account"]
  (index, trouble) = (each(0..screens.size), each(Trouble.no_signal, :silence, :save_waiting))
  play(() => {
    _ = walk_hillside()
    tab = phone_of("admin", "/round")
    enter_round(tab, ["School"])
    expect tab.texts(css(".next .legs li > div > span")).size == 3

    // The first four screens show the map, and so the closure. With the others, Round does.
    if index < 4 { tab.tap(screens[index]) }
    close_path("Bakery", "Chapel")
    wait(2s)
    tab.tap(screens[index])
    if (index + Int(trouble)) % 2 == 0 { tab.reload() }
    wait(5s)

    if trouble is :save_waiting {
      tab.tap("Report")
      for name in ["Depot", "Bakery"] { tab.tap(role(:button, name)) }
      tab.set_network(:lost_reply(test_server.every_time))
      save(tab, "4")
    } else {
      tab.set_network(
        if trouble is :no_signal { :offline } else { :lost_request(test_server.every_time) },
        only: if trouble is :silence { "/_calls/" } else { "" },
      )
    }

    for pause in [0s, 5s, 1m] {
      tab.tap(screens[index])
      wait(pause)
      tab.tap("Round")
      expect becomes_true(
        2s,
        () => tab.texts(css(".next .legs li > div > span"))
          == ["Depot → Bakery", "Bakery → School"],
      )
    }
  })
}
