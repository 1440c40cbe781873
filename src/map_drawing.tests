// What the drawing of the network shows.
import test_tabs { BrowserTab, css }
import server/scenarios { becomes_true }
import ./helpers/accounts { joined }
import ./helpers/hillside { bakery, chapel, depot, school, tank, walk_hillside }
import ./helpers/requests { report }
import ./helpers/tabs { enter_round }
import ./main { play }
import ./paths

with scenarios, test_tabs

fn tags(tab: BrowserTab) -> List<Text> { tab.texts(css(".tag")) }

test "each path has its uphill and downhill minutes, and a question mark where it has none" {
  play(() => {
    _ = walk_hillside()
    tab = joined("ann").open_tab("/")
    expect tab.texts(css(".pin")) == ["Depot", "Bakery", "Chapel", "School", "Tank"]
    expect tags(tab) == ["↑? ↓2", "↑7.5 ↓3", "↑12 ↓?", "→3 ←?", "↑6 ↓?", "↑? ↓?"]
    expect tab.count(css(".hill line.stairs")) == 3 and tab.count(css(".hill line.alley")) == 3
  })
}

test "a landmark is drawn at its spot, and a time halfway along its path" {
  play(() => {
    tab = walk_hillside().open_tab("/")
    middle =
      (css(".pin", text: "Bakery"), css(".pin", text: "Chapel"), css(".tag", text: "↑7.5 ↓3"))
    (low, high, tag) = (center(tab, middle.0), center(tab, middle.1), center(tab, middle.2))
    expect (low.0 - high.0).abs() < 1.0 and high.1 < low.1
    expect (tag.0 - low.0).abs() < 1.0 and (2.0 * tag.1 - low.1 - high.1).abs() < 2.0
    expect center(tab, css(".pin", text: "School")).0 > high.0
  })
}

test "a path's line joins its landmarks, and a route's runs the way that it's walked" {
  play(() => {
    tab = walk_hillside().open_tab("/?from={bakery}&to={depot}")
    expect line_ends(tab, ".hill line:first-child") == [16, 92, 33, 67]
    expect line_ends(tab, "line.route") == [33, 67, 16, 92]
  })
}

test "a round is drawn with each number by its stop, and the next part stands out" {
  play(() => {
    tab = walk_hillside().open_tab("/round")
    enter_round(tab, ["Chapel", "Bakery"])
    tab.click("Done at Bakery")
    expect line_ends(tab, "line.route") == [33, 67, 33, 42] and tab.count(css("line.later")) == 2
    expect tab.texts(css(".hill .stop-number")) == ["2"]
    (number, dot) =
      (center(tab, css(".hill .stop-number")), center(tab, css(".pin", text: "Chapel")))
    expect (number.0 - dot.0).abs() < 3.0 and (number.1 - dot.1).abs() < 35.0
  })
}

// In whole percent of the drawing, from its top left corner.
fn line_ends(tab: BrowserTab, selector: Str) -> List<Int> {
  ["x1", "y1", "x2", "y2"].map(name => {
    written = tab.attribute(css(selector), name) else never
    (written.replace("%", "").to_float() else never).round().to_int_clamped(0, 100)
  })
}

fn center(tab: BrowserTab, target: Str) -> (F64, F64) {
  box = tab.bounding_box(target)
  (box.x + box.width / 2.0, box.y + box.height / 2.0)
}

test "an open map follows other people's trips and closures" {
  play(() => {
    dispatcher = walk_hillside()
    tab = joined("ann").open_tab("/")
    report(joined("bo"), [depot, bakery, school, tank], 25)
    dispatcher.send(Server.paths.set_closed((bakery, chapel), true))
    expect becomes_true(5s, () => tags(tab)[5] == "↑9 ↓?" and tags(tab)[1] == "Closed")
  })
}
