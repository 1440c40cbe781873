// Who may see what. Everyone who is signed in may see the map. An export that changes it takes
// `Staff`, which refuses a courier, and `State.rules` stops one that forgets to. Trips are
// private, and the only way into one is `own`.
import calls
import server/backend { User }
import server/private_rows { Private }
import ../share/hill { Ends, LandmarkId }
import ./state { Landmark, Path, State, Trip, TripKey }

pub fn landmark(db: State, id: LandmarkId) -> Landmark {
  if db.landmarks.get(id) is some(saved) and not saved.is_removed { return saved }
  fail calls.not_found("That landmark is no longer on the map.")
}

pub fn path(db: State, ends: Ends) -> Path {
  db.paths.get(ends) else fail calls.not_found("That path is no longer on the map.")
}

// Returns none if the trip is someone else's, whatever the user's role.
pub fn own(user: User, stored: Private<Trip>) -> read Trip? {
  from stored
  claim (result is not none) == (stored.owner == user.id)

  stored.read(private_rows.read_as(user.id))
}

// Someone else's trip gets the same refusal as one that doesn't exist.
pub fn own_trip(db: State, user: User, id: Str) -> Trip {
  claim succeeds == (db.trips.row((user.id, id))?.owner == user.id)

  if db.trips.get((user.id, id)) is some(stored) and own(user, stored) is some(trip) { return trip }
  fail calls.not_found("That trip has been deleted.")
}

// The rows that are saved under the user's id, oldest first.
spec fn rows_of(db: State, user: User) -> [(TripKey, Private<Trip>)] {
  db.trips.entries().filter(entry => entry.0.0 == user.id)
}

fn own_rows(db: State, user: User) -> List<(TripKey, Private<Trip>)> {
  claim identical(result, rows_of(db, user))

  // The privacy proofs need the rows' order too, which is only known of a walk that goes forward.
  rows = db.trips.all().under(user.id).to_list()
  prove every i in 1..rows.size { rows[i - 1].0 < rows[i].0 }
  prove every row in rows { rows_of(db, user).has(row) }
  prove every row in rows_of(db, user) { rows.has(row) }
  proof same_members_sorted(rows, rows_of(db, user), (a, b) => a.0 < b.0)
  rows
}

// The user's trips and their ids, newest first.
pub fn own_trips(db: State, user: User) -> List<(Text, Trip)> { opened(user, own_rows(db, user)) }

fn opened(user: User, take rows: List<(TripKey, Private<Trip>)>) -> List<(Text, Trip)> {
  rows.reverse()
  rows.filter_map(((key, stored)) => own(user, stored).map(trip => (key.1, copy trip)))
}
