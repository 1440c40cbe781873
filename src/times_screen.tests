// The table of times, and each path's own screen.
import calls { Edit }
import test_tabs { BrowserTab, css }
import server/scenarios { wait }
import ./helpers/hillside { bakery, chapel, depot, school, tank, walk_hillside }
import ./helpers/requests { report }
import ./landmarks
import ./main { play }
import ./paths

with scenarios, test_tabs

fn cells(tab: BrowserTab, leg: Str) -> List<Text> {
  row = tab.texts(css("tbody a")).find(leg) else never
  tab.texts(css("tbody tr:nth-child({row + 1}) > *"))
}

test "the table has both legs of each path, and the totals count them" {
  play(() => {
    dispatcher = walk_hillside()
    dispatcher.send(Server.paths.set_closed((bakery, school), true))
    tab = dispatcher.open_tab("/times")
    expect tab.texts(css(".stats dd")) == ["5", "6", "6 of 12", "1"]
      and tab.count(css("tbody tr")) == 12
    expect cells(tab, "Bakery → Chapel")[1..]
      == ["7.5 min", "2", "Uphill", "Stairs", "Bell Steps", "Timed"]
    expect cells(tab, "Chapel → Bakery")[1..4] == ["3 min", "1", "Downhill"]
    expect cells(tab, "School → Chapel")[1..4] == ["No time yet", "0", "Level"]
    expect cells(tab, "Depot → Bakery")[6] == "Needs trips"
      and cells(tab, "Bakery → School")[6] == "Closed"
  })
}

test "a path's screen gives the evidence for each direction" {
  play(() => {
    dispatcher = walk_hillside()
    report(dispatcher, [school, chapel, tank], 5)
    tab = dispatcher.open_tab("/")
    tab.click(css(".tag", text: "↑6 ↓?"))
    expect tab.is_visible("Stairs between Chapel and Tank")
    expect tab.texts(css(".leg-card strong")) == ["6 min", "No time yet"]
    expect tab.texts(css(".leg-card:first-of-type p"))
      == ["The median of 3 differences.", "Left out: 1 pair where the longer trip wasn't slower."]

    tab.visit("/paths/{depot}/{chapel}")
    expect tab.is_visible("That path isn't on the map")
  })
}

test "legs with Arabic names are sorted and found by those, even by what's copied from a row" {
  play(() => {
    dispatcher = walk_hillside()
    _ = dispatcher.send(Server.landmarks.rename(depot, Edit.of("Depot", "المخزن")))
    _ = dispatcher.send(Server.landmarks.rename(bakery, Edit.of("Bakery", "المخبز")))
    tab = dispatcher.open_tab("/times")
    legs = tab.texts(css("tbody a"))
    expect legs[0] == "Chapel → School" and legs[11].replace("\u{2066}", "").starts_with("المخزن")
    for search in ["المخزن", "المخزن → المخبز", legs[11]] {
      tab.type("Search", search)
      wait(1s)
      expect tab.texts(css("tbody td:nth-child(2)")) == ["2 min", "No time yet"]
    }

    tab.click("My trips")
    tab.type("Search", "المخزن")
    wait(1s)
    expect tab.texts(css("tbody tr > :nth-child(2)")) == ["10", "16", "12", "11", "4"]
  })
}
