// Who may see what. Everyone who is signed in may see the map. An export that changes it takes
// `Staff`, which refuses a courier, and `State.rules` stops one that forgets to.
import calls
import ../share/hill { LandmarkId }
import ./state { Landmark, State }

pub fn landmark(db: State, id: LandmarkId) -> Landmark {
  if db.landmarks.get(id) is some(saved) and not saved.is_removed { return saved }
  fail calls.not_found("That landmark is no longer on the map.")
}
