// Finding a route, through the page.
import test_tabs { BrowserTab, css, role }
import server/scenarios { becomes_true }
import ./helpers/accounts { joined }
import ./helpers/hillside { bakery, chapel, depot, school, tank, walk_hillside }
import ./helpers/sample_map { load_sample }
import ./helpers/tabs { choose, total }
import ./main { play }
import ./paths

with scenarios, test_tabs

fn legs(tab: BrowserTab) -> List<Text> { tab.texts(css(".legs li > div > span")) }
fn leg_times(tab: BrowserTab) -> List<Text> { tab.texts(css(".legs b")) }

test "the quickest route is listed, added up and drawn, though another has fewer legs" {
  play(() => {
    _ = walk_hillside()
    tab = joined("ann").open_tab("/")
    expect tab.is_visible("6 of 12 legs have a time")
    choose(tab, "From", "bak")
    choose(tab, "To", "school")

    expect total(tab) == ["10.5 min"] and leg_times(tab) == ["7.5 min", "3 min"]
    expect legs(tab) == ["Bakery → Chapel", "Chapel → School"]
    expect tab.texts(css(".legs small")) == ["Bell Steps · 2 differences", "Alley · 1 difference"]
    expect tab.texts(css(".legs .slope")) == ["↑", "→"]
    expect tab.count(css("line.route")) == 2 and tab.texts(css(".taken")) == ["↑7.5", "→3"]
    expect tab.attribute(css(".profile polyline"), "points") == "0,70 15,40 21,40"
  })
}

test "landmarks can be picked on the map, and the way back has times of its own" {
  play(() => {
    tab = walk_hillside().open_tab("/")
    tab.click(role(:button, "Bakery"))
    tab.click(role(:button, "Chapel"))
    expect total(tab) == ["7.5 min"] and tab.value("To") == "Chapel"
    tab.click("The way back")
    expect total(tab) == ["3 min"] and tab.address() == "/?from={chapel}&to={bakery}"
  })
}

test "a route with an untimed leg is never given a total" {
  play(() => {
    tab = walk_hillside().open_tab("/?from={depot}&to={tank}")
    expect total(tab) == ["No known route yet"]
    expect tab.is_visible("You can get there this way, but there's no time for 1 leg of it.")
    expect leg_times(tab) == ["No time yet", "7.5 min", "6 min"]
  })
}

test "a route changes when a dispatcher closes one of its paths" {
  play(() => {
    dispatcher = walk_hillside()
    tab = joined("ann").open_tab("/?from={bakery}&to={school}")
    dispatcher.send(Server.paths.set_closed((bakery, chapel), true))
    expect becomes_true(5s, () => total(tab) == ["12 min"]) and legs(tab) == ["Bakery → School"]
    dispatcher.send(Server.paths.set_closed((bakery, school), true))
    expect becomes_true(5s, () => tab.is_visible("No open paths lead there."))
  })
}

test "a link to the same landmark twice, or to one that has gone, asks for two" {
  play(() => {
    tab = walk_hillside().open_tab("/?from={depot}&to={each(depot, 99)}")
    expect tab.is_visible("Choose two different landmarks, here or on the map.")
  })
}

test "No stairs starts off, keeps a route to the alleys, and lasts through a reload" {
  set_time_limit(2m)
  play(() => {
    tab = load_sample()
    choose(tab, "From", "Depot")
    choose(tab, "To", "Chapel")
    expect not tab.is_checked("No stairs") and total(tab) == ["11.5 min"]
    tab.click("No stairs")
    for _ in 0..2 {
      expect tab.is_checked("No stairs") and total(tab) == ["18 min"]
      expect legs(tab)
        == ["Depot → Fish Market", "Fish Market → Clinic", "Clinic → School", "School → Chapel"]
      tab.reload()
    }
  })
}

test "stairs are blamed only if there's a way with them" {
  play(() => {
    dispatcher = walk_hillside()
    tab = dispatcher.open_tab("/?from={depot}&to={tank}")
    tab.click("No stairs")
    expect tab.texts(css(".alert")) == ["Tank can't be reached without stairs."] and legs(tab) == []
    dispatcher.send(Server.paths.set_closed((depot, bakery), true))
    expect becomes_true(5s, () => tab.texts(css(".alert")) == ["No open paths lead there."])
  })
}
