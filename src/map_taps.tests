// Which landmark a finger takes, when dots are close together.
import random
import test_tabs { BoundingBox, BrowserTab, css, open_blank_tab, role }
import server/scenarios { wait }
import ../share/hill { Percent, Spot }
import ../share/network { PathDetails }
import ./helpers/accounts { signed_in }
import ./helpers/hillside { draw_hillside }
import ./helpers/sample_map { load_sample }
import ./helpers/tabs { entered, phone_of, trail }
import ./landmarks
import ./main { play }
import ./map
import ./paths

with scenarios, test_tabs

// In pixels, from the top left corner of the map's frame.
data Point { x: F64, y: F64 }

const frame = ".map-frame"

fn middle(tab: BrowserTab, target: Str) -> Point {
  (whole, box) = (tab.bounding_box(css(frame)), tab.bounding_box(target))
  Point { x: box.x + box.width / 2.0 - whole.x, y: box.y + box.height / 2.0 - whole.y }
}

fn tap_at(tab: BrowserTab, point: Point) {
  tab.finger_down(css(frame), point.x, point.y)
  tab.finger_up()
  wait(1s)  // Two quick taps would zoom.
}

fn tap_dot(tab: BrowserTab, name: Str, to_the_right: F64 = 0.0) {
  dot = middle(tab, role(:button, name))
  tap_at(tab, Point { ..dot, x: dot.x + to_the_right })
}

// Bakery is at 30 from the left, and as high up as this.
fn add_pharmacy(across: Percent) {
  load_sample().close()
  admin = signed_in("admin")
  id = admin.send(Server.landmarks.add("Pharmacy", Spot { across, height: 26 }))
  admin.send(Server.paths.add(1, id, PathDetails { name: "", kind: :alley }))
}

test "the middle of a dot picks that landmark, on Report, Routes and Round" {
  set_time_limit(3m)
  play(() => {
    add_pharmacy(each(36, 33))
    (tab, name) = (phone_of("admin", "/report"), each("Bakery", "Pharmacy"))
    for tapped in ["Depot", name] { tap_dot(tab, tapped) }
    expect trail(tab) == ["Depot", name]
    tab.tap("Routes")
    for tapped in ["Depot", name] { tap_dot(tab, tapped) }
    expect tab.value("From") == "Depot" and tab.value("To") == name
    tab.tap("Round")
    for tapped in ["Depot", name] { tap_dot(tab, tapped) }
    expect entered(tab) == [name]
  })
}

test "the edge of a dot picks that landmark, though a neighbor is within reach" {
  set_time_limit(2m)
  play(() => {
    add_pharmacy(38)
    tab = phone_of("admin", "/")
    tap_dot(tab, "Bakery", to_the_right: 7.5)
    expect tab.value("From") == "Bakery"
  })
}

test "dragging a dot moves that landmark, and not its neighbor" {
  set_time_limit(2m)
  play(() => {
    add_pharmacy(36)
    tab = phone_of("admin", "/edit")
    dot = middle(tab, role(:button, "Bakery"))
    tab.finger_down(css(frame), dot.x, dot.y)
    tab.finger_move(css(frame), dot.x - 30.0, dot.y)
    tab.finger_up()
    wait(1s)
    at_that_height =
      signed_in("admin").send(Server.map.show()).landmarks.filter(it => it.spot.height == 26)
    expect at_that_height.map(it => "{it.name} {it.spot.across}")
      == ["Bakery 20", "Fountain 64", "Pharmacy 36"]
  })
}

test "a tap at either end of a name picks its landmark, though the browser moves the click" {
  play(() => {
    admin = signed_in("admin")
    for (name, across) in [("Bakery", 30), ("Pharmacy", 38)] {
      _ = admin.send(Server.landmarks.add(name, Spot { across, height: 50 }))
    }

    tab = phone_of("admin", "/edit?landmark=1")
    for side in [-1.0, 1.0] {
      for name in ["Pharmacy", "Bakery"] {
        label = css(".pin > span", text: name)
        (center, width) = (middle(tab, label), tab.bounding_box(label).width)
        tap_at(tab, Point { ..center, x: center.x + side * (width / 2.0 - 2.0) })
        expect tab.value("Name") == name
      }
    }
  })
}

test "a finger that drags the map from a dot picks nothing, and a tap on a path's times opens it" {
  set_time_limit(2m)
  play(() => {
    load_sample().close()
    tab = phone_of("admin", "/")
    for _ in 0..2 { tab.click("Zoom in") }
    wait(1s)
    dot = middle(tab, role(:button, "Chapel"))
    tab.finger_down(css(frame), dot.x, dot.y)
    for step in 1..=4 { tab.finger_move(css(frame), dot.x + 15.0 * F64(step), dot.y) }
    tab.finger_up()
    wait(1s)
    expect tab.value("From") == "" and middle(tab, role(:button, "Chapel")).x > dot.x + 30.0
    tap_dot(tab, "Chapel")
    expect tab.value("From") == "Chapel" and tab.value("To") == ""

    tab.visit("/")
    wait(1s)
    tap_at(tab, middle(tab, css(`.tag[title="Bell Steps, Bakery to Chapel"]`)))
    expect tab.texts(css("h1")) == ["Bell Steps"]
  })
}

test "a key picks the landmark that has the focus, and not the one that was last pressed" {
  play(() => {
    tab = draw_hillside().open_tab("/")
    tab.click(role(:button, "Bakery"))
    tab.press_in(role(:button, "Tank"), each("enter", "space"))
    expect tab.value("From") == "Bakery" and tab.value("To") == "Tank"
  })
}

const reach = 18.0  // A dot takes a tap from this many pixels away.

// The browser rounds a touch, so one that's this near a border may go either way.
const slack = 1.0

fn distance(one: Point, other: Point) -> F64 {
  (dx, dy) = (one.x - other.x, one.y - other.y)
  (dx * dx + dy * dy).sqrt()
}

fn covers(box: BoundingBox, point: Point, margin: F64) -> Bool {
  box.x - margin <= point.x <= box.x + box.width + margin
    and box.y - margin <= point.y <= box.y + box.height + margin
}

// The landmark that a tap has to take, going by where the names and dots are drawn.
fn meant(tab: BrowserTab, names: [Text], point: Point) -> Text? {
  whole = tab.bounding_box(css(frame))
  in_window = Point { x: whole.x + point.x, y: whole.y + point.y }
  shown = tab.texts(css("button.pin > span"))
  for i, box in tab.bounding_boxes(css("button.pin > span")) {
    if covers(box, in_window, -2.0 * slack) { return shown[i] }
    if covers(box, in_window, slack) { return none }
  }

  var dots = names.map(name => (distance(point, middle(tab, role(:button, name))), Text(name)))
  dots.sort_with((one, other) => one.0 < other.0)
  is_clear = dots[0].0 < reach - slack and dots[0].0 < dots[1].0 - 2.0 * slack
  if is_clear { dots[0].1 } else { none }
}

test "a tap takes the name that it's on, or else the nearest dot, at any zoom" {
  set_time_limit(5m)
  seed = each(0..15)
  play(() => {
    admin = signed_in("admin")
    var dice = random.new(seed)
    is_editor = seed % 5 == 4
    zooms = if is_editor { 0 } else { seed % 5 }

    // One stands alone, and the rest are in a huddle that's in view at this zoom.
    spread = [8, 5, 2, 1][zooms]
    var spots = Set.of([Spot { across: 50 + 3 * spread, height: 50 + 2 * spread }])
    while spots.size < 7 {
      _ = spots.add(Spot {
        across: 50 - spread + dice.below(2 * spread + 1),
        height: 49 + dice.below(spread + 2),
      })
    }

    var names = List<Text>()
    for spot in spots {
      name = "Door {names.size + 1}"
      id = admin.send(Server.landmarks.add(name, spot))
      if id > 1 {
        admin.send(Server.paths.add(1, id, PathDetails { name: "", kind: :alley }))
      }

      names.push(name)
    }

    tab = phone_of("admin", if is_editor { "/edit" } else { "/" })
    for _ in 0..zooms { tab.click("Zoom in") }
    wait(1s)
    var tried = 0
    while tried < 21 {
      name = names[tried % names.size]
      is_on_name = tried >= 14 and tab.texts(css("button.pin > span")).has(name)
      aim = middle(
        tab,
        if is_on_name { css("button.pin > span", text: name) } else { role(:button, name) },
      )
      wander = if tried < 7 { 0.0 } else { 2.0 * reach }
      point = Point {
        x: aim.x + (dice.float() - 0.5) * wander,
        y: aim.y + (dice.float() - 0.5) * wander,
      }

      expected = if tried < 7 { Text(name) } else { meant(tab, names, point) else continue }
      tap_at(tab, point)
      taken = if is_editor {
        tab.value("Name")
      } else {
        tab.value(if tried % 2 == 0 { "From" } else { "To" })
      }

      expect taken == expected
      tried += 1
    }
  })
}
