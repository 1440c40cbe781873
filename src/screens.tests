// Tests that go across the screens. Couriers use phones, often in a hurry.
import test_tabs { css }
import server/scenarios
import ./helpers/hillside { bakery, chapel, school, walk_hillside }
import ./helpers/tabs { trail }
import ./main { play }

with scenarios, test_tabs

test "every screen fits a phone" {
  play(() => {
    tab = walk_hillside().open_tab("/")
    tab.resize(360, 740)
    route = "/?from={bakery}&to={school}"
    for address in [
      route,
      "/round",
      "/report",
      "/trips",
      "/times",
      "/paths/{bakery}/{chapel}",
      "/edit",
      "/people",
    ] {
      tab.visit(address)
      expect tab.count(css("h1")) == 1 and not tab.overflows_horizontally(css("html"))
    }
  })
}

test "a finger can enter a trip on the map" {
  play(() => {
    tab = walk_hillside().open_tab("/report")
    tab.resize(360, 740)
    for name in ["Depot", "Bakery", "Chapel"] { tab.tap(css(".pin", text: name)) }
    expect trail(tab) == ["Depot", "Bakery", "Chapel"]
  })
}

test "pressing things at random never breaks a screen" {
  set_time_limit(3m)
  play(() => {
    tab = walk_hillside().open_tab(each("/", "/round", "/report", "/trips", "/edit"))
    tab.run_random_steps(40)
  })
}

test "Routes, in the bar, leads to the map" {
  play(() => {
    tab = walk_hillside().open_tab("/trips")
    tab.click("Routes")
    expect tab.address() == "/" and tab.is_visible("Find a route")
  })
}

test "every link in the bar leads to its own screen" {
  play(() => {
    tab = walk_hillside().open_tab("/account")
    for name in tab.texts(css("header nav a")) {
      tab.click(css("header nav a", text: name))
      expect tab.texts(css("header nav a[aria-current]")) == [name]
      expect not tab.is_visible("Go to the map")
    }
  })
}

test "a dispatcher's bar has room for every link, at any width" {
  set_time_limit(2m)
  play(() => {
    tab = walk_hillside().open_tab("/round")
    for width in [320, 360, 390, 600, 700, 768, 769, 800, 864, 960, 1024, 1088, 1280] {
      tab.resize(width, 800)
      shown = tab.bounding_boxes(css(".shell > header :is(a, button)"))
      expect shown.size == 10 and not tab.overflows_horizontally(css("header nav"))
      for i, link in shown {
        expect link.x >= 0.0 and link.x + link.width <= F64(width) and link.height < 64.0
        expect not shown[..i].any(other => other.overlaps(link))
      }
    }
  })
}
