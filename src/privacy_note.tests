// What the screens tell a courier about who can learn of their trips.
import test_tabs { css }
import server/scenarios
import ./hillside { bakery, depot, walk_hillside }
import ./main { play }

with scenarios, test_tabs

const true_promise = "The app shows your trips to nobody else, but someone who studies the shared times may work them out"

test "Report and My trips say that trips may be worked out from the shared times" {
  play(() => {
    tab = walk_hillside().open_tab(each("/report?via={depot}&via={bakery}", "/report", "/trips"))
    expect tab.screen().contains(true_promise)
  })
}
