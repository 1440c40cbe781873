// The map as everyone sees it. Nothing in it is about a person.
import json { Json }
import ./hill { Ends, HalfMinutes, LandmarkId, LandmarkName, Leg, PathKind, PathName, Spot }

pub data Landmark { key id: LandmarkId, name: LandmarkName, spot: Spot }

// What a dispatcher can edit about a path.
pub data PathDetails { name: PathName, kind: PathKind }

// What's known about a leg. `differences` counts the positive ones, and `set_aside` the rest.
pub data Timing { time: HalfMinutes? = none, differences: Int = 0, set_aside: Int = 0 }

// `forward` is the leg from the first end to the second, and `back` is the other.
pub data Path {
  key ends: Ends,
  details: PathDetails,
  is_closed: Bool,
  forward: Timing,
  back: Timing,
}

pub data Network { landmarks: List<Landmark>, paths: List<Path> }

pub Network is Json

// Whether each path joins two different landmarks that are on the map, and no other path does.
pub spec fn Network.is_sound(self) -> Bool {
  every i, path in @paths {
    path.ends.0 < path.ends.1
      and @has_landmark(path.ends.0)
      and @has_landmark(path.ends.1)
      and every j, other in @paths { i == j or other.ends != path.ends }
  }
}

pub spec fn Network.has_landmark(self, id: LandmarkId) -> Bool {
  any landmark in @landmarks { landmark.id == id }
}

pub fn Path.title(self) -> Text {
  if @details.name.is_blank() { Text(@details.kind.label) } else { Text(@details.name) }
}

pub table Slope | label: Str | arrow: Str {
  uphill        | "Uphill"   | "↑"
  downhill      | "Downhill" | "↓"
  rightward     | "Level"    | "→"
  leftward      | "Level"    | "←"
}

fn slope(from: Spot, to: Spot) -> Slope {
  if to.height > from.height { return :uphill }
  if to.height < from.height { return :downhill }
  if to.across >= from.across { :rightward } else { :leftward }
}

// A leg, with all that a screen shows about it.
pub data Stretch { from: Landmark, to: Landmark, path: Path, slope: Slope, timing: Timing }

// Whether the stretch shows this leg, with the time and the slope of the direction that's walked.
pub spec fn Network.is_stretch_of(self, stretch: Stretch, leg: Leg) -> Bool {
  Stretch { from, to, path, slope: shown_slope, timing } = stretch
  from.id == leg.from
    and to.id == leg.to
    and @landmarks.has(from)
    and @landmarks.has(to)
    and @paths.has(path)
    and ((path.ends == (leg.from, leg.to) and timing == path.forward)
      or (path.ends == (leg.to, leg.from) and timing == path.back))
    and (shown_slope is :uphill) == (to.spot.height > from.spot.height)
    and (shown_slope is :downhill) == (to.spot.height < from.spot.height)
}

pub spec fn Network.has_leg(self, leg: Leg) -> Bool {
  any path in @paths {
    path.ends == (leg.from, leg.to) or path.ends == (leg.to, leg.from)
  }
}

pub fn Network.landmark(self, id: LandmarkId) -> Landmark? {
  @landmarks.first_where(landmark => landmark.id == id)
}

// Returns none if no path makes this leg.
pub fn Network.stretch(self, leg: Leg) -> Stretch? {
  claim if result is some(stretch) { @is_stretch_of(stretch, leg) }
  claim if @is_sound() { (result is not none) == @has_leg(leg) }

  path = try @paths.first_where(it => it.ends == hill.ends(leg.from, leg.to))
  (from, to) = (try @landmark(leg.from), try @landmark(leg.to))
  timing = if leg.from == path.ends.0 { path.forward } else { path.back }
  Stretch { from, to, path, slope: slope(from.spot, to.spot), timing }
}

pub fn Network.stretches(self, legs: [Leg]) -> List<Stretch> {
  claim if @is_sound() and every leg in legs { @has_leg(leg) } {
    result.size == legs.size and every i, stretch in result { @is_stretch_of(stretch, legs[i]) }
  }

  legs.filter_map(leg => @stretch(leg))
}

pub fn Network.all_stretches(self) -> List<Stretch> {
  // Each leg is listed once.
  claim if @is_sound() {
    result.size == 2 * @paths.size and every path in @paths {
      (any it in result { (it.from.id, it.to.id) == path.ends })
        and (any it in result { (it.to.id, it.from.id) == path.ends })
    }
  }

  claim every stretch in result {
    @is_stretch_of(stretch, Leg { from: stretch.from.id, to: stretch.to.id })
  }

  @paths.flat_map(path => @stretches(hill.legs_of([path.ends.0, path.ends.1, path.ends.0])))
}

pub fn Network.name_of(self, id: LandmarkId) -> Text {
  @landmark(id)?.name else "A removed landmark"
}

// The landmarks that a path joins to this one, even if it's closed.
pub fn Network.neighbors(self, id: LandmarkId) -> List<Landmark> {
  joined = @paths.filter(path => path.ends.0 == id or path.ends.1 == id)
  joined.filter_map(path => @landmark(if path.ends.0 == id { path.ends.1 } else { path.ends.0 }))
}

pub fn Network.timed_legs(self) -> Int {
  @paths.count(path => path.forward.time is not none)
    + @paths.count(path => path.back.time is not none)
}

// A path's two legs, with the uphill one first.
pub fn Network.both_ways(self, ends: Ends) -> (Stretch, Stretch)? {
  claim if @is_sound() {
    (result is not none) == @has_leg(Leg { from: ends.0, to: ends.1 })
  }

  claim if result is some((up, down)) {
    up.to.spot.height >= up.from.spot.height
      and hill.ends(up.from.id, up.to.id) == hill.ends(ends.0, ends.1)
      and @is_stretch_of(up, Leg { from: up.from.id, to: up.to.id })
      and @is_stretch_of(down, Leg { from: up.to.id, to: up.from.id })
  }

  forward = try @stretch(Leg { from: ends.0, to: ends.1 })
  back = try @stretch(Leg { from: ends.1, to: ends.0 })
  if forward.slope is :uphill | :rightward { (forward, back) } else { (back, forward) }
}
