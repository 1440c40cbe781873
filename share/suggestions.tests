import ./hill { HalfMinutes, Spot }
import ./network { Landmark, Path, PathDetails, Timing }

// Four landmarks in a line. Only the legs between the middle two have times.
fn line(closed_from: LandmarkId? = none) -> Network {
  landmarks = List.filled_by(4, i => Landmark {
    id: i + 1,
    name: "Place",
    spot: Spot { across: 0, height: i },
  })

  paths = List.filled_by(3, i => {
    time: HalfMinutes? = if i == 1 { 4 } else { none }
    Path {
      ends: (i + 1, i + 2),
      details: PathDetails { name: "", kind: :stairs },
      is_closed: closed_from == i + 1,
      forward: Timing { time },
      back: Timing { time },
    }
  })

  Network { landmarks, paths }
}

fn suggested(network: Network, trails: [List<LandmarkId>]) -> List<List<LandmarkId>> {
  for_trails(network, trails).map(suggestion => suggestion.trail)
}

test "an untimed leg is added to either end of the shortest trail that it touches" {
  expect suggested(line(), [[3, 2, 3], [2, 3]]) == [[1, 2, 3], [2, 3, 4], [4, 3, 2, 3]]
  expect suggested(line(), []).is_empty()
}

test "nobody is sent along a closed path, or on a trip that's too long to report" {
  expect suggested(line(closed_from: 1), [[2, 3]]) == [[2, 3, 4]]
  expect suggested(line(closed_from: 2), [[2, 3]]).is_empty()
  expect suggested(line(), [List.filled_by(longest_trail, i => 2 + i % 2)]).is_empty()
}
