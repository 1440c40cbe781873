// Which names and times the map shows, and where. NOTES.md has the rule, and README.md its limits.
import ../../share/hill { Ends, LandmarkId, Leg, Spot }
import ../../share/network { Network }
import ../../share/placing { Area, Board }
import ./map_spots

pub type Label = name(LandmarkId) | number(LandmarkId) | times(Ends) | new_landmark

// Tells a label's element from all the others in the drawing.
pub fn Label.id(self) -> Text {
  match self {
    :name(id) => "name {id}"
    :number(id) => "number {id}"
    :times((first, second)) => "times {first} {second}"
    :new_landmark => "new"
  }
}

// In pixels, as the browser measured it.
pub data Extent { width: Int, height: Int }

pub data Sizes {
  drawing: Extent = Extent { width: 0, height: 0 },
  pin_width: Int = 0,                 // of a landmark's button
  labels: Map<Text, Extent> = Map(),  // by id
}

data Point { x: Int, y: Int }

// A label's top left corner, from its dot or the middle of its path. A name or a number that had
// to stand away from its dot has a stalk, which ends at these pixels of the drawing.
pub data Placed { dx: Int, dy: Int, stalk: (Int, Int)? }

// What the person has chosen. A trip's landmarks are all marked, and a route's two ends. A
// round's next part is the route, and `later` has the legs that follow it.
pub data Focus {
  route: List<Leg> = [],
  marked: List<LandmarkId> = [],
  later: List<Leg> = [],
  stops: List<NumberedStop> = [],
  new_spot: Spot? = none,
}

pub data NumberedStop { key id: LandmarkId, spot: Spot, number: Int }

// Labels are given room in this order.
type Priority =
  | number
  | end
  | stop_name
  | name_on_route
  | times_on_route
  | times_at_end
  | closed
  | other_name
  | other_times
  | new_landmark

data Wanted { label: Label, priority: Priority, from: Spot, to: Spot }

fn wanted_labels(network: Network, focus: Focus) -> List<Wanted> {
  ends = [focus.marked.first(), focus.marked.last()].filter_map(id => id)
  legs = focus.route + focus.later
  var wanted = focus.stops.map(stop => Wanted {
    label: :number(stop.id),
    priority: :number,
    from: stop.spot,
    to: stop.spot,
  })

  for landmark in network.landmarks {
    priority: Priority = if ends.has(landmark.id) {
      :end
    } else if focus.stops.any(stop => stop.id == landmark.id) {
      :stop_name
    } else if legs.any(leg => leg.to == landmark.id) {
      :name_on_route
    } else {
      :other_name
    }

    wanted.push(Wanted {
      label: :name(landmark.id),
      priority,
      from: landmark.spot,
      to: landmark.spot,
    })
  }

  // On a path's own screen, its ends are marked and there's no route.
  walked = (legs + hill.legs_of(if focus.route.is_empty() { focus.marked } else { [] })).map(
    leg => hill.ends(leg.from, leg.to)
  )
  for path in network.paths {
    (some(one), some(other)) =
      (network.landmark(path.ends.0), network.landmark(path.ends.1)) else continue
    priority: Priority = if walked.has(path.ends) {
      :times_on_route
    } else if focus.route.is_empty() and (ends.has(one.id) or ends.has(other.id)) {
      :times_at_end
    } else if path.is_closed {
      :closed
    } else {
      :other_times
    }

    wanted.push(Wanted { label: :times(path.ends), priority, from: one.spot, to: other.spot })
  }

  if focus.new_spot is some(spot) {
    wanted.push(Wanted { label: :new_landmark, priority: :new_landmark, from: spot, to: spot })
  }

  wanted.sorted_by(it => Int(it.priority))
}

// Returns the labels that there's room for.
pub fn lay_out(network: Network, focus: Focus, sizes: Sizes) -> Map<Label, Placed> {
  Sizes { drawing, pin_width, labels } = sizes

  // These cover the dots that hill_map.css draws in a pin, of which a marked one is larger.
  (plain, large) = ((3 * pin_width).ceil_div(10), (3 * pin_width).ceil_div(8))
  var radii =
    Map.of(network.landmarks, it => (it.spot, if focus.marked.has(it.id) { large } else { plain }))
  if focus.new_spot is some(spot) { radii[spot] = large }
  dots = radii.map((spot, radius) => around(point_of(spot, drawing), Extent {
    width: 2 * radius,
    height: 2 * radius,
  }))

  // The drawing's size and its points are rounded, so labels keep clear of its very edge.
  frame = Area { left: 2, top: 2, right: drawing.width - 2, bottom: drawing.height - 2 }
  var board = Board(frame, dots), placed = Map<Label, Placed>()
  for wanted in wanted_labels(network, focus) {
    size = labels.get(wanted.label.id()) else continue  // It shows once it has been measured.
    (from, to) = (point_of(wanted.from, drawing), point_of(wanted.to, drawing))
    beside_it = if wanted.label is :times(_) {
      [50, 40, 60, 30, 70].map(percent => around(along(from, to, percent), size))
    } else {
      radius = radii.get(wanted.from) else panic("a name or a number has a dot")
      beside(from, size, radius, if wanted.label is :number(_) { number_sides } else { sides })
    }

    near = beside_it.map(area => slid_into(frame, area))
    far = if wanted.priority is :number | :end {
      further_off(from, size, large).map(area => slid_into(frame, area))
    } else {
      []
    }

    area = board.place(near + far) else continue
    middle = along(from, to, 50)
    stalk = if not near.has(area) {
      (from.x.clamp(area.left, area.right), from.y.clamp(area.top, area.bottom))
    } else {
      none
    }

    placed[wanted.label] = Placed { dx: area.left - middle.x, dy: area.top - middle.y, stalk }
  }

  placed
}

fn point_of(spot: Spot, drawing: Extent) -> Point {
  Point {
    x: pixels(map_spots.left(spot), drawing.width),
    y: pixels(map_spots.top(spot), drawing.height),
  }
}

fn pixels(percent: F64, whole: Int) -> Int {
  (percent / 100.0 * F64(whole)).round().to_int() else panic("it's part of an Int")
}

fn along(from: Point, to: Point, percent: Int) -> Point {
  Point { x: from.x + (to.x - from.x) * percent / 100, y: from.y + (to.y - from.y) * percent / 100 }
}

fn around(center: Point, size: Extent) -> Area {
  (left, top) = (center.x - size.width / 2, center.y - size.height / 2)

  // The extra pixels make up for rounding.
  Area { left, top, right: left + size.width + 2, bottom: top + size.height + 2 }
}

const sides: List<(Int, Int)> = [(0, 1), (0, -1), (1, 0), (-1, 0)]
const number_sides: List<(Int, Int)> = [(0, -1), (-1, 0), (1, 0), (0, 1)]
const sides_and_corners: List<(Int, Int)> = sides + [(1, 1), (-1, 1), (1, -1), (-1, -1)]

fn beside(dot: Point, size: Extent, gap: Int, directions: [(Int, Int)]) -> List<Area> {
  directions.map(((right, down)) => {
    around(
      Point {
        x: dot.x + right * (gap + size.width / 2 + 3),
        y: dot.y + down * (gap + size.height / 2 + 3),
      },
      size,
    )
  })
}

// Rings of places round a dot, nearest first.
fn further_off(dot: Point, size: Extent, radius: Int) -> List<Area> {
  var places = List<Area>()
  for gap in radius..200 by 4 { places.append(beside(dot, size, gap, sides_and_corners)) }
  places
}

// Moves an area sideways, if it would stick out of the frame.
fn slid_into(frame: Area, area: Area) -> Area {
  shift = max(frame.left - area.left, 0) + min(frame.right - area.right, 0)
  Area { ..area, left: area.left + shift, right: area.right + shift }
}
