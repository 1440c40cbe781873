// The empty map, and the sample neighborhood that a dispatcher can load onto it.
import test_tabs { css }
import server/scenarios { becomes_true }
import ./helpers/accounts { joined }
import ./helpers/sample_map { load_sample }
import ./main { play }

with scenarios, test_tabs

test "a dispatcher loads the sample, and a courier who was waiting sees it appear" {
  set_time_limit(2m)
  play(() => {
    courier = joined("ann").open_tab("/")
    expect courier.is_visible("There's no map yet") and not courier.is_visible("Try a sample")
    _ = load_sample()
    expect becomes_true(
      5s,
      () => courier.count(css(".pin")) == 13 and courier.count(css(".tag")) == 19,
    )
  })
}
