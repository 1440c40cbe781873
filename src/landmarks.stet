// What a dispatcher does to landmarks.
import calls { Edit, Seen }
import unicode
import server/backend { Staff }
import ../share/hill { LandmarkId, LandmarkName, Spot }
import ../share/reading { as_read }
import ./access
import ./state { Landmark, State }

export mutation add(_: Staff, edit db: State, name: LandmarkName, spot: Spot) -> LandmarkId {
  id = db.landmarks.size() + 1
  landmark = Landmark { name: free_name(db, id, name), spot }
  check_spot_is_free(db, id, spot)
  db.landmarks.insert(id, landmark)
  id
}

export mutation rename(
  _: Staff,
  edit db: State,
  id: LandmarkId,
  name: Edit<LandmarkName>,
) -> LandmarkName {
  saved = access.landmark(db, id)
  new_name = free_name(db, id, name.over(saved.name))
  db.landmarks.put(id, Landmark { ..saved, name: new_name })
  new_name
}

export mutation move(_: Staff, edit db: State, id: LandmarkId, spot: Spot) {
  saved = access.landmark(db, id)
  check_spot_is_free(db, id, spot)
  db.landmarks.put(id, Landmark { ..saved, spot })
}

// `seen` has the landmark's id, and its name as the dispatcher saw it.
export mutation remove(_: Staff, edit db: State, seen: Seen<(LandmarkId, Text)>) {
  id = seen.value.0
  saved = access.landmark(db, id)
  seen.check_unchanged((id, Text(saved.name)))
  if db.paths.count_by(it => it.landmark, id) > 0 {
    fail calls.invalid("Remove the paths to {saved.name} first.")
  }

  db.landmarks.put(id, Landmark { ..saved, is_removed: true })
}

// Returns the name without its outer spaces, unless another landmark's reads the same.
fn free_name(db: State, id: LandmarkId, typed: LandmarkName) -> LandmarkName {
  key = as_read(typed)
  if key.is_empty() { fail calls.invalid("Enter a name.", field: "name") }
  for (other_id, other) in db.landmarks.all_with_key(it => it.name, key).to_list() {
    if other_id != id {
      fail calls.invalid("{other.name} is already on the map.", field: "name")
    }
  }

  LandmarkName.of(unicode.trim(typed)) else panic("a name that shows isn't blank once it's trimmed")
}

// A landmark that was drawn exactly under another couldn't be seen or pressed.
fn check_spot_is_free(db: State, id: LandmarkId, spot: Spot) {
  for (other_id, other) in db.landmarks.all().to_list() {
    if other_id != id and not other.is_removed and other.spot == spot {
      fail calls.invalid("{other.name} is already at that spot. Choose another on the map.")
    }
  }
}
