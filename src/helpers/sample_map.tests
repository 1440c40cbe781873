// The sample neighborhood, which is larger than the hillside and slower to load.
import test_tabs { BrowserTab, css }
import server/scenarios { becomes_true }
import ./accounts { joined, signed_in }
import ./tabs { enter_round }

// Returns the tab of the admin who loaded it.
pub fn load_sample() -> BrowserTab {
  tab = signed_in("admin").open_tab("/")
  tab.click("Try a sample")
  tab.click("Load it")
  expect becomes_true(1m, () => tab.has_text(css("body"), "The sample is ready."))
  tab
}

pub const usual_round: [Str] = ["Laundry", "Water Tank", "Clinic"]

// Has the admin load the sample, and returns Ann's tab, with these stops entered.
pub fn anns_round(stops: [Str]) -> BrowserTab {
  load_sample().close()
  tab = joined("ann").open_tab("/round")
  enter_round(tab, stops)
  tab
}
