// Who may see what. Everyone who is signed in may see the map. An export that changes it takes
// `Staff`, which refuses a courier, and `State.rules` stops one that forgets to.
import calls
import ../share/hill { Ends, LandmarkId }
import ./state { Landmark, Path, State }

pub fn landmark(db: State, id: LandmarkId) -> Landmark {
  if db.landmarks.get(id) is some(saved) and not saved.is_removed { return saved }
  fail calls.not_found("That landmark is no longer on the map.")
}

pub fn path(db: State, ends: Ends) -> Path {
  db.paths.get(ends) else fail calls.not_found("That path is no longer on the map.")
}
