import ./hill { HalfMinutes, PathKind }
import ./network { PathDetails, Timing }

fn path(
  ends: hill.Ends,
  forward: HalfMinutes?,
  back: HalfMinutes?,
  is_closed: Bool = false,
  kind: PathKind = :alley,
) -> Path {
  Path {
    ends,
    details: PathDetails { name: "", kind },
    is_closed,
    forward: Timing { time: forward },
    back: Timing { time: back },
  }
}

fn ask(
  paths: List<Path>,
  start: LandmarkId,
  end: LandmarkId,
  no_stairs: Bool = false,
) -> Directions {
  between(Network { landmarks: [], paths }, start, end, no_stairs)
}

fn known_route(paths: List<Path>, start: LandmarkId, end: LandmarkId) -> (List<Leg>, Int)? {
  :known(way) = ask(paths, start, end) else return none
  (way.legs(), way.cost)
}

test "the quickest way up needn't be the quickest way down" {
  paths: List<Path> = [path((1, 2), 6, 6), path((2, 3), 7, 6), path((1, 3), 20, 5)]
  expect known_route(paths, 1, 3) == (hill.legs_of([1, 2, 3]), 13)
  expect known_route(paths, 3, 1) == (hill.legs_of([3, 1]), 5)
}

test "a shortcut that's closed, or timed only the other way, isn't taken" {
  shortcut = each(path((1, 3), 2, 2, is_closed: true), path((1, 3), none, 2))
  expect known_route([path((1, 2), 60, 60), path((2, 3), 70, 70), shortcut], 1, 3)
    == (hill.legs_of([1, 2, 3]), 130)
}

test "with no known route, the way with the fewest untimed legs is offered, with no time" {
  paths: List<Path> = [
    path((1, 2), none, 2),
    path((2, 5), none, 2),
    path((1, 3), 1198, 2),
    path((3, 4), 1198, 2),
    path((4, 5), none, 2),
  ]
  expect ask(paths, 1, 5) == :untimed(hill.legs_of([1, 3, 4, 5]), Effort { untimed: 1, time: 2396 })
}

test "a landmark behind a closed path is cut off" {
  expect ask([path((1, 2), 4, 4, is_closed: true)], 1, 2) == :cut_off
  expect ask([], 1, 2) == :cut_off
}

test "No stairs takes an untimed alley rather than timed stairs, and may leave no way" {
  stairs = path((1, 3), 2, 2, kind: :stairs)
  paths: List<Path> = [stairs, path((1, 2), 60, 60), path((2, 3), none, 70)]
  expect known_route(paths, 1, 3) == (hill.legs_of([1, 3]), 2)
  expect ask(paths, 1, 3, no_stairs: true)
    == :untimed(hill.legs_of([1, 2, 3]), Effort { untimed: 1, time: 60 })
  expect ask([stairs], 1, 3, no_stairs: true) == :cut_off
}

// ## Against a plain model

type Place = Int where 1 <= it <= 4
type AnyTime = Int where 2 <= it <= 1198

data DrawnPath {
  is_there: Bool,
  is_closed: Bool,
  kind: PathKind,
  forward: AnyTime?,
  back: AnyTime?,
}

const every_pair: [hill.Ends; 6] = [(1, 2), (1, 3), (1, 4), (2, 3), (2, 4), (3, 4)]

fn paths_of(drawn: [DrawnPath]) -> List<Path> {
  var paths = List<Path>()
  for i, it in drawn {
    if it.is_there {
      paths.push(
        path(every_pair[i], it.forward.map(t => t), it.back.map(t => t), it.is_closed, it.kind)
      )
    }
  }

  paths
}

// A way's number of untimed legs, and then the time of the rest. It's none if a leg isn't usable.
fn score(paths: [Path], no_stairs: Bool, legs: [Leg]) -> (Int, Int)? {
  var untimed = 0, total = 0
  for leg in legs {
    walked =
      try paths.first_where(it => it.ends == (leg.from, leg.to) or it.ends == (leg.to, leg.from))
    if walked.is_closed or (no_stairs and walked.details.kind == :stairs) { return none }
    timing = if leg.from < leg.to { walked.forward } else { walked.back }
    if timing.time is some(time) { total += time } else { untimed += 1 }
  }

  (untimed, total)
}

test "directions agree with trying every way round a small map" (
  drawn: [DrawnPath; 6],
  start: Place,
  end: Place,
  no_stairs: Bool,
) {
  if start == end { return }
  paths = paths_of(drawn)
  [one, other] = [1, 2, 3, 4].filter(id => id != start and id != end) else never
  detours: List<List<LandmarkId>> = [[], [one], [other], [one, other], [other, one]]
  (first, last): (List<LandmarkId>, List<LandmarkId>) = ([start], [end])
  best = detours.filter_map(via => score(paths, no_stairs, hill.legs_of(first + via + last))).min()

  match ask(paths, start, end, no_stairs) {
    :known(way) => expect best == (0, way.cost) and score(paths, no_stairs, way.legs()) == best
    :untimed(legs, effort) => {
      expect best == (effort.untimed, effort.time)
      expect best is some((untimed, _)) and untimed > 0 and score(paths, no_stairs, legs) == best
      expect legs == hill.legs_of(first + legs.map(leg => leg.to)) and legs.last()?.to == end
    }
    :cut_off => expect best is none
  }
}

test "one search for several ends gives what a search for each does" (
  drawn: [DrawnPath; 6],
  start: Place,
  ends: List<Place>,
  no_stairs: Bool,
) {
  network = Network { landmarks: [], paths: paths_of(drawn) }
  expect to_each(network, start, ends.map(end => end), no_stairs)
    == ends.map(end => between(network, start, end, no_stairs))
}
