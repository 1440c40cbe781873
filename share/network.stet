// The map as everyone sees it. Nothing in it is about a person.
import ./hill { Ends, LandmarkId, LandmarkName, PathKind, PathName, Spot }

pub data Landmark { key id: LandmarkId, name: LandmarkName, spot: Spot }

// What a dispatcher can edit about a path.
pub data PathDetails { name: PathName, kind: PathKind }

pub data Path { key ends: Ends, details: PathDetails, is_closed: Bool }

pub data Network { landmarks: List<Landmark>, paths: List<Path> }
