// Which landmark a finger takes, when dots are close together.
import test_tabs { BrowserTab, css, open_blank_tab, role }
import server/scenarios { wait }
import ../share/hill { Percent, Spot }
import ../share/network { PathDetails }
import ./account { sign_in_by_form, signed_in }
import ./landmarks
import ./main { play }
import ./map
import ./paths
import ./round_form { entered }
import ./sample { load_sample }

with scenarios, test_tabs

// Signs someone in on a touch screen of 390 by 800 pixels.
pub fn phone_of(name: Str, address: Str) -> BrowserTab {
  tab = open_blank_tab(browser: "phone")
  tab.add_touch_screen()
  tab.resize(390, 800)
  tab.visit(address)
  sign_in_by_form(tab, name, "a-password")
  tab
}

// In pixels, from the top left corner of the map's frame.
data Point { x: F64, y: F64 }

const frame = ".map-frame"

fn middle(tab: BrowserTab, target: Str) -> Point {
  (whole, box) = (tab.bounding_box(css(frame)), tab.bounding_box(target))
  Point { x: box.x + box.width / 2.0 - whole.x, y: box.y + box.height / 2.0 - whole.y }
}

fn tap_at(tab: BrowserTab, point: Point) {
  tab.finger_down(css(frame), point.x, point.y)
  tab.finger_up()
  wait(1s)  // Two quick taps would zoom.
}

fn tap_dot(tab: BrowserTab, name: Str, to_the_right: F64 = 0.0) {
  dot = middle(tab, role(:button, name))
  tap_at(tab, Point { ..dot, x: dot.x + to_the_right })
}

// Bakery is at 30 from the left, and as high up as this.
fn add_pharmacy(across: Percent) {
  load_sample().close()
  admin = signed_in("admin")
  id = admin.send(Server.landmarks.add("Pharmacy", Spot { across, height: 26 }))
  admin.send(Server.paths.add(1, id, PathDetails { name: "", kind: :alley }))
}

test "the middle of a dot picks that landmark, on Report, Routes and Round" {
  set_time_limit(3m)
  play(() => {
    add_pharmacy(each(36, 33))
    (tab, name) = (phone_of("admin", "/report"), each("Bakery", "Pharmacy"))
    for tapped in ["Depot", name] { tap_dot(tab, tapped) }
    expect tab.texts(css(".trail li")) == ["Depot", name]
    tab.tap("Routes")
    for tapped in ["Depot", name] { tap_dot(tab, tapped) }
    expect tab.value("From") == "Depot" and tab.value("To") == name
    tab.tap("Round")
    for tapped in ["Depot", name] { tap_dot(tab, tapped) }
    expect entered(tab) == [name]
  })
}

test "the edge of a dot picks that landmark, though a neighbor is within reach" {
  set_time_limit(2m)
  play(() => {
    add_pharmacy(38)
    tab = phone_of("admin", "/")
    tap_dot(tab, "Bakery", to_the_right: 7.5)
    expect tab.value("From") == "Bakery"
  })
}

test "dragging a dot moves that landmark, and not its neighbor" {
  set_time_limit(2m)
  play(() => {
    add_pharmacy(36)
    tab = phone_of("admin", "/edit")
    dot = middle(tab, role(:button, "Bakery"))
    tab.finger_down(css(frame), dot.x, dot.y)
    tab.finger_move(css(frame), dot.x - 30.0, dot.y)
    tab.finger_up()
    wait(1s)
    at_that_height =
      signed_in("admin").send(Server.map.show()).landmarks.filter(it => it.spot.height == 26)
    expect at_that_height.map(it => "{it.name} {it.spot.across}")
      == ["Bakery 20", "Fountain 64", "Pharmacy 36"]
  })
}
