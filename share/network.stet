// The map as everyone sees it. Nothing in it is about a person.
import ./hill { LandmarkId, LandmarkName, Spot }

pub data Landmark { key id: LandmarkId, name: LandmarkName, spot: Spot }

pub data Network { landmarks: List<Landmark> }
