// A courier's list of trips, through the page.
import test_tabs { BrowserTab, css }
import server/scenarios { TestClient, wait }
import ./helpers/accounts { joined }
import ./helpers/hillside { bakery, chapel, depot, draw_hillside, school, tank }
import ./helpers/requests { report, trips_of }
import ./helpers/tabs { minutes_field, trail }
import ./main { play }

with scenarios, test_tabs

fn column(tab: BrowserTab, number: Int) -> List<Text> {
  tab.texts(css("tbody tr > :nth-child({number})"))
}

// Returns Ann, who has two trips. Bo has one that pairs with her first.
fn ann_with_trips() -> TestClient {
  (_, ann, bo) = (draw_hillside(), joined("ann"), joined("bo"))
  report(ann, [depot, bakery, chapel], 11)
  report(bo, [depot, bakery], 4)
  report(ann, [tank, school], 5)
  ann
}

test "the list has just the courier's own trips, newest first, with what each helps to time" {
  play(() => {
    tab = ann_with_trips().open_tab("/trips")
    expect column(tab, 1) == ["Tank → School", "Depot → Bakery → Chapel"]
    expect column(tab, 2) == ["5", "11"]
    expect column(tab, 3) == ["Waiting for a match", "Bakery → Chapel"]

    tab.type("Search", "chap")
    wait(1s)
    expect column(tab, 2) == ["11"]
    expect tab.attribute(css("input[type=search]"), "maxlength") == "200"
    expect joined("cy").open_tab("/trips").is_visible("You haven't reported a trip yet.")
  })
}

test "a courier corrects one trip, deletes another, and reports the first again" {
  play(() => {
    tab = ann_with_trips().open_tab("/trips")
    tab.click("Change Depot → Bakery → Chapel, 11 min")
    tab.click("Correct the minutes")
    tab.type(minutes_field, "4")
    tab.click("Save")
    expect column(tab, 2) == ["5", "4"] and column(tab, 3)[1] == "Waiting for a match"

    tab.click("Change Tank → School, 5 min")
    tab.click("Delete the trip")
    tab.click("Delete")
    expect column(tab, 1) == ["Depot → Bakery → Chapel"]

    tab.click("Change Depot → Bakery → Chapel, 4 min")
    tab.click("Report it again")
    expect trail(tab) == ["Depot", "Bakery", "Chapel"]
  })
}

test "a correction doesn't overwrite one from another device unasked" {
  play(() => {
    ann = ann_with_trips()
    tabs = [ann.open_tab("/trips"), ann.open_tab("/trips", browser: "phone")]
    for i, tab in tabs {
      tab.click("Change Tank → School, 5 min")
      tab.click("Correct the minutes")
      tab.type(minutes_field, "{6 + i}")
    }

    for tab in tabs { tab.click("Save") }
    expect tabs[1].has_text(css("body"), "while you were editing") and trips_of(ann)[0].minutes == 6
  })
}
