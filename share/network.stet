// The map as everyone sees it. Nothing in it is about a person.
import ./hill { Ends, HalfMinutes, LandmarkId, LandmarkName, PathKind, PathName, Spot }

pub data Landmark { key id: LandmarkId, name: LandmarkName, spot: Spot }

// What a dispatcher can edit about a path.
pub data PathDetails { name: PathName, kind: PathKind }

// What's known about a leg. `differences` counts the positive ones, and `set_aside` the rest.
pub data Timing { time: HalfMinutes? = none, differences: Int = 0, set_aside: Int = 0 }

// `forward` is the leg from the first end to the second, and `back` is the other.
pub data Path {
  key ends: Ends,
  details: PathDetails,
  is_closed: Bool,
  forward: Timing,
  back: Timing,
}

pub data Network { landmarks: List<Landmark>, paths: List<Path> }
