// The empty map, and the sample neighborhood that a dispatcher can load onto it.
import test_tabs { BrowserTab, css }
import server/scenarios { becomes_true }
import ./account { joined, signed_in }
import ./main { play }

with scenarios, test_tabs

// Returns the tab of the admin who loaded it.
pub fn load_sample() -> BrowserTab {
  tab = signed_in("admin").open_tab("/")
  tab.click("Try a sample")
  tab.click("Load it")
  expect becomes_true(1m, () => tab.has_text(css("body"), "The sample is ready."))
  tab
}

test "a dispatcher loads the sample, and a courier who was waiting sees it appear" {
  set_time_limit(2m)
  play(() => {
    courier = joined("ann").open_tab("/")
    expect courier.is_visible("There's no map yet") and not courier.is_visible("Try a sample")
    _ = load_sample()
    expect becomes_true(
      5s,
      () => courier.count(css(".pin")) == 13 and courier.count(css(".tag")) == 19,
    )
  })
}
