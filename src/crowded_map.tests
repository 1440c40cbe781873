// Names and times on a crowded map, as a real browser lays them out.
import random
import test_tabs { BoundingBox, BrowserTab, css, role }
import server/scenarios { TestClient, wait }
import ../share/hill { LandmarkName, Spot }
import ../share/network { PathDetails }
import ./helpers/accounts { signed_in }
import ./helpers/hillside { bakery, depot, tank, walk_hillside }
import ./helpers/requests { report }
import ./helpers/sample_map { load_sample }
import ./helpers/tabs { choose, enter_round, entering, trail }
import ./landmarks
import ./main { play }
import ./paths

with scenarios, test_tabs

// Has the admin draw five uneven rows of eight, from the bottom left, and returns them.
fn draw_corner_shops() -> TestClient {
  admin = signed_in("admin")
  for i in 0..40 {
    spot = Spot { across: 13 * (i % 8) + i * 5 % 9, height: 23 * (i / 8) + i * 7 % 9 }
    id = admin.send(Server.landmarks.add("Corner Shop {i + 1}", spot))
    if i % 8 > 0 and i % 7 > 0 { add_timed_path(admin, id - 1, id) }
    if i >= 8 and i % 5 > 0 { add_timed_path(admin, id - 8, id) }
  }

  admin
}

fn add_timed_path(admin: TestClient, from: Int, to: Int) {
  admin.send(Server.paths.add(from, to, PathDetails { name: "", kind: :alley }))
  report(admin, [to, from], 3)
  report(admin, [from, to, from], 5 + to % 11)
}

const labels = ".pin > span, .tag, .hill .stop-number"

// A pin is a finger wide, and its dot is the 20 pixels in the middle.
fn dot(pin: BoundingBox) -> BoundingBox {
  (x, y) = (pin.x + pin.width / 2.0, pin.y + pin.height / 2.0)
  BoundingBox { x: x - 10.0, y: y - 10.0, width: 20.0, height: 20.0 }
}

fn expect_readable(tab: BrowserTab) {
  wait(1s)
  (hill, shown) = (tab.bounding_box(css(".hill")), tab.bounding_boxes(css(labels)))
  dots = tab.bounding_boxes(css(".pin")).map(dot)
  buttons = if tab.is_visible("Zoom in") {
    tab.bounding_boxes(css(".zoomable-buttons"))
  } else {
    []
  }

  is_whole = hill.width <= tab.bounding_box(css(".map-frame")).width + 1.0
  expect not shown.is_empty()
  for i, label in shown {
    expect not shown[..i].any(other => other.overlaps(label))
    expect not dots.any(other => other.overlaps(label))
    expect not (is_whole and buttons.any(other => other.overlaps(label)))
    expect hill.x <= label.x and label.x + label.width <= hill.x + hill.width
    expect hill.y <= label.y and label.y + label.height <= hill.y + hill.height
  }
}

// On Report, this enters the trip. It goes by keys, since the dots may overlap.
fn visit(tab: BrowserTab, address: Str, trip: [Int]) {
  tab.visit(address)
  if address == "/report" {
    for id in trip { tab.press_in(css("button.pin:nth-of-type({id})"), "enter") }
    expect trail(tab).size == trip.size
  }
}

test "a route across forty landmarks can be read, on a desk or a phone" {
  set_time_limit(3m)
  play(() => {
    tab = draw_corner_shops().open_tab("/?from=2&to=39")
    for width in [1280, 390] {
      tab.resize(width, 800)
      expect_readable(tab)
      names = tab.texts(css(".pin > span"))
      expect names.has("Corner Shop 2") and names.has("Corner Shop 39")
      expect tab.count(css(".pin")) == 40 and tab.count(css(".hill line.alley")) == 56

      shown = tab.texts(css(labels)).size
      tab.click("Zoom in")
      expect_readable(tab)
      expect tab.texts(css(labels)).size > shown
      for _ in 0..2 { tab.click("Zoom in") }
      expect_readable(tab)
      expect tab.texts(css(labels)).size == 40 + 56
      tab.click("Show all")
    }
  })
}

test "picking a landmark shows its name, on the map and in the editor" {
  set_time_limit(3m)
  play(() => {
    tab = draw_corner_shops().open_tab(each("/", "/edit"))
    tab.resize(390, 800)
    expect_readable(tab)
    shown = tab.texts(css(".pin > span"))
    left_out = List.filled_by(40, i => "Corner Shop {i + 1}").filter(name => not shown.has(name))
    expect not left_out.is_empty()
    for name in left_out {
      tab.click(role(:button, name))
      expect_readable(tab)
      expect tab.texts(css(".pin > span")).has(name)
    }
  })
}

test "the sample has room for all of its names and times on a desk" {
  set_time_limit(3m)
  play(() => {
    tab = load_sample()
    for address in ["/", "/?from=1&to=13", "/report", "/edit"] {
      visit(tab, address, trip: [1, 4, 8])
      for height in [720, 900] {
        tab.resize(1280, height)
        expect_readable(tab)
        expect tab.texts(css("button.pin > span")).size == 13 and tab.texts(css(".tag")).size == 19
      }
    }
  })
}

test "a closed path is taped off, even with no room for its label and a trip along it" {
  play(() => {
    admin = signed_in("admin")
    for i in 1..=2 {
      _ = admin.send(Server.landmarks.add("Gate {i}", Spot { across: 50 + 4 * i, height: 50 }))
    }

    add_timed_path(admin, 1, 2)
    tab = entering(admin, ["Gate 1", "Gate 2"])
    expect tab.count(css(".hill .tape")) == 0
    admin.send(Server.paths.set_closed((1, 2), true))
    wait(5s)
    expect tab.texts(css(".tag")).size == 0 and tab.count(css(".hill .route ~ .tape")) == 1
  })
}

test "on a phone, a route's map comes between its total and its legs" {
  play(() => {
    tab = walk_hillside().open_tab("/?from={each(bakery, depot)}&to={tank}")
    tab.resize(390, 800)
    [total, map, legs] =
      [".route-total", ".hill", ".legs"].map(it => tab.bounding_box(css(it))) else never
    expect total.y + total.height <= map.y and map.y + map.height <= legs.y
  })
}

test "a round of ten stops can be read on a dispatcher's phone, and an eleventh is refused" {
  set_time_limit(3m)
  play(() => {
    tab = load_sample()
    tab.resize(390, 800)
    tab.click("Round")
    enter_round(tab, [
      "Lookout", "Fish Market", "Water Tank", "Bus Stop", "Football Pitch", "Laundry", "Clinic",
      "Blue Mural", "Chapel", "Fountain", "School",
    ])

    expect tab.is_visible("School wasn't added, since a round can have up to 10 stops.")
    expect tab.texts(css(".route-total strong")) == ["69 min"]
    expect tab.texts(css(".part h2")) == [
      "Fish Market", "Clinic", "Football Pitch", "Fountain", "Bus Stop", "Laundry", "Blue Mural",
      "Lookout", "Water Tank", "Chapel", "Depot",
    ]

    expect_readable(tab)
    expect tab.texts(css(".hill .stop-number")) == List.filled_by(10, i => "{i + 1}")
    expect not tab.overflows_horizontally(css("html"))

    // The bar is fixed to the screen, so the page's width says nothing about it.
    links = tab.bounding_boxes(css("header nav a"))
    expect links.size == 7 and not tab.overflows_horizontally(css("header nav"))
    expect links.all(link => link.x >= 0.0 and link.x + link.width <= 390.0)
  })
}

test "stops whose dots overlap each have a number that can be read, with a line to the dot" {
  set_time_limit(3m)
  play(() => {
    admin = signed_in("admin")
    names = List.filled_by(11, i => "{"W".repeat(28)}{10 + i}")
    for i, name in names {
      spot = Spot { across: 50 + i % 4, height: 50 + i / 4 }
      id = admin.send(Server.landmarks.add(LandmarkName.of(name) else never, spot))
      if id > 1 { add_timed_path(admin, id - 1, id) }
    }

    tab = admin.open_tab("/round")
    tab.resize(390, 800)
    for i, name in names {
      choose(tab, if i == 0 { "Start" } else { "Add a stop" }, name)
    }

    expect_readable(tab)
    expect tab.texts(css(".hill .stop-number")).size == 10 and tab.count(css(".stalk")) >= 5
    expect not tab.overflows_horizontally(css("html"))
  })
}

// Letters differ a lot in width, and a name with no spaces has nowhere to wrap.
const syllables: List<Text> = ["W", "i", "M ", "階"]

// Has the admin draw a chain of landmarks, in a huddle or all over the hill, and returns them.
fn draw_at_random(seed: Int) -> TestClient {
  admin = signed_in("admin")
  var dice = random.new(seed)
  var spots = Set.of([Spot { across: 100, height: 100 }, Spot { across: 0, height: 0 }])
  spread = 30 + dice.below(72)
  while spots.size < 14 {
    _ = spots.add(Spot { across: dice.below(spread), height: dice.below(spread) })
  }

  var count = 0
  for spot in spots {
    count += 1
    syllable = syllables[dice.below(syllables.size)]
    name = "{syllable.repeat(dice.below(29) / syllable.char_count())}{count}"
    id = admin.send(Server.landmarks.add(name, spot))
    if id > 1 { add_timed_path(admin, id - 1, id) }
    if id % 4 == 0 { admin.send(Server.paths.set_closed((id - 1, id), true)) }
  }

  admin
}

test "any map can be read, wherever it's drawn" (seed: u16) {
  set_time_limit(5m)
  play(() => {
    tab = draw_at_random(seed).open_tab("/")
    tab.resize(if seed % 2 == 0 { 320 + seed % 200 } else { 520 + seed % 1000 }, 800)
    for address in ["/?from=1&to=3", "/report", "/paths/6/7", "/edit"] {
      visit(tab, address, trip: [3, 4, 5])
      expect_readable(tab)
    }
  })
}
