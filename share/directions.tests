import ./hill { HalfMinutes }
import ./network { PathDetails, Timing }

fn path(
  ends: hill.Ends,
  forward: HalfMinutes?,
  back: HalfMinutes?,
  is_closed: Bool = false,
) -> Path {
  Path {
    ends,
    details: PathDetails { name: "", kind: :alley },
    is_closed,
    forward: Timing { time: forward },
    back: Timing { time: back },
  }
}

fn ask(paths: List<Path>, start: LandmarkId, end: LandmarkId) -> Directions {
  between(Network { landmarks: [], paths }, start, end)
}

fn known_route(paths: List<Path>, start: LandmarkId, end: LandmarkId) -> (List<Leg>, Int)? {
  :known(way) = ask(paths, start, end) else return none
  (way.legs(), way.cost)
}

test "the quickest way up needn't be the quickest way down" {
  paths: List<Path> = [path((1, 2), 6, 6), path((2, 3), 7, 6), path((1, 3), 20, 5)]
  expect known_route(paths, 1, 3) == (hill.legs_of([1, 2, 3]), 13)
  expect known_route(paths, 3, 1) == (hill.legs_of([3, 1]), 5)
}

test "a shortcut that's closed, or timed only the other way, isn't taken" {
  shortcut = each(path((1, 3), 2, 2, is_closed: true), path((1, 3), none, 2))
  expect known_route([path((1, 2), 60, 60), path((2, 3), 70, 70), shortcut], 1, 3)
    == (hill.legs_of([1, 2, 3]), 130)
}

test "with no known route, the way with the fewest untimed legs is offered, with no time" {
  paths: List<Path> = [
    path((1, 2), none, 2),
    path((2, 5), none, 2),
    path((1, 3), 1198, 2),
    path((3, 4), 1198, 2),
    path((4, 5), none, 2),
  ]
  expect ask(paths, 1, 5) == :untimed(hill.legs_of([1, 3, 4, 5]))
}

test "a landmark behind a closed path is cut off" {
  expect ask([path((1, 2), 4, 4, is_closed: true)], 1, 2) == :cut_off
  expect ask([], 1, 2) == :cut_off
}
