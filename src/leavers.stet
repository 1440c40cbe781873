// Deleting the trips of someone who has been removed for good. There may be too many for one
// change, so they go a batch at a time. The store notes whose are left in the change that removes
// the account, and goes on with them after a crash.
import server/backend
import server/members
import server/private_rows
import ./state { database, State, TripKey }

// Other people's saves wait for a batch.
const batch_size = 1000

pub fn add_clean_up(edit router: backend.Router) {
  database.background(edit router, operator => {
    // Each change is made for the removed person, so the rules keep it to their own trips.
    members.clean_up_removed(operator, database, (db, tx, _) => {
      delete_some_trips(edit db, tx.user_id, batch_size)
    })
  })
}

// Returns whether the courier has any left.
pub fn delete_some_trips(edit db: State, courier: Str, most: Size) -> Bool {
  // Nobody else's trip changes, and it doesn't say that it's done until all of theirs have gone.
  claim every key: TripKey {
    key.0 == courier or db.trips.row(key) == (old db).trips.row(key)
  }

  claim result == any key: TripKey { key.0 == courier and db.trips.row(key) is not none }
  claim identical(db, State { ..old db, trips: db.trips, tallies: db.tallies })

  for key in db.trips.all().under(courier).limit(most).keys() {
    stored = db.trips.get(key) else panic("a walk has each key once")
    trip = stored.read(private_rows.read_as(stored.owner)) else panic("its owner may read it")
    db.tally(trip, -1)
    db.trips.remove(key)
  }

  db.trips.count_under(courier) > 0
}
