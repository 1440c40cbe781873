// Proves that what someone is sent doesn't depend on who made other people's trips, or when.
// Nothing calls this code. Each function asks twice, once of any saved data, and once of the same
// data with other trips in its table. The map and the tallies stay, so the replies may depend on
// which trips have been made, and on their minutes.
import calls { Edit, Seen }
import extra/data_table { Query }
import server/backend { Tx, User }
import ../share/hill { Minutes, Trail }
import ./access
import ./map
import ./state { State, Trips }
import ./trips

type Outcome<T, E> = replied(T) | refused(E)

fn outcome<T, E>(call: fn() -> T fails E) -> Outcome<T, E> {
  :replied(call() catch refusal { return :refused(refusal) })
}

pub fn map_hides_who_and_when(edit db: State, user: User, take others: Trips) -> ProofOnly<Bool>
    fails nothing {
  claim result

  before = outcome(() => map.show(user, db))
  db.trips = others
  after = outcome(() => map.show(user, db))
  proof_only(identical(before, after))
}

pub fn list_hides_who_and_when(
  edit db: State,
  user: User,
  take others: Trips,
  query: Query,
) -> ProofOnly<Bool> fails nothing {
  claim result

  spec are_own_kept = agree_on_own(db.trips, others, user)
  before = outcome(() => trips.mine(user, db, query))
  db.trips = others
  after = outcome(() => trips.mine(user, db, query))
  proof_only(not are_own_kept or identical(before, after))
}

pub fn trails_hide_who_and_when(edit db: State, user: User, take others: Trips) -> ProofOnly<Bool>
    fails nothing {
  claim result

  spec are_own_kept = agree_on_own(db.trips, others, user)
  before = outcome(() => trips.recent_routes(user, db))
  db.trips = others
  after = outcome(() => trips.recent_routes(user, db))
  proof_only(not are_own_kept or identical(before, after))
}

// Whether the two tables have the same rows under this user's id.
spec fn agree_on_own(one: Trips, other: Trips, user: User) -> Bool {
  identical(
    one.entries().filter(row => row.0.0 == user.id),
    other.entries().filter(row => row.0.0 == user.id),
  )
}

// ## Changes
// Each makes a change in two worlds that differ only in their trips, and perhaps in who is calling
// and when. The replies are the same, and the worlds still differ only in their trips.

pub fn report_hides_who_and_when(
  edit one: State,
  edit other: State,
  edit tx: Tx,
  edit other_tx: Tx,
  trail: Trail,
  minutes: Minutes,
) -> ProofOnly<Bool> fails nothing {
  claim result

  spec were_alike = differ_only_in_trips(one, other)
  reply = outcome(() => trips.report(edit one, edit tx, trail, minutes))
  other_reply = outcome(() => trips.report(edit other, edit other_tx, trail, minutes))
  proof_only(not were_alike or (identical(reply, other_reply) and differ_only_in_trips(one, other)))
}

pub fn correction_hides_who_and_when(
  edit one: State,
  edit other: State,
  user: User,
  other_user: User,
  id: Text,
  other_id: Text,
  minutes: Edit<Minutes>,
) -> ProofOnly<Bool> fails nothing {
  claim result

  spec were_alike = differ_only_in_trips(one, other)
    and walked(one, user, id) == walked(other, other_user, other_id)
  reply = outcome(() => trips.correct(user, edit one, id, minutes))
  other_reply = outcome(() => trips.correct(other_user, edit other, other_id, minutes))
  proof_only(not were_alike or (identical(reply, other_reply) and differ_only_in_trips(one, other)))
}

pub fn deletion_hides_who_and_when(
  edit one: State,
  edit other: State,
  user: User,
  other_user: User,
  seen: Seen<trips.Trip>,
  other_seen: Seen<trips.Trip>,
) -> ProofOnly<Bool> fails nothing {
  claim result

  spec were_alike = differ_only_in_trips(one, other)
    and walked(one, user, seen.value.id) == walked(other, other_user, other_seen.value.id)
  reply = outcome(() => trips.delete(user, edit one, seen))
  other_reply = outcome(() => trips.delete(other_user, edit other, other_seen))

  // An id shows when its trip was reported, so like trips with different ids are compared too.
  spec is_same_call =
    identical(seen, other_seen) or (reply is :replied(_) and other_reply is :replied(_))
  proof_only(
    not (were_alike and is_same_call)
      or (identical(reply, other_reply) and differ_only_in_trips(one, other))
  )
}

spec fn differ_only_in_trips(one: State, other: State) -> Bool {
  identical(other, State { ..one, trips: other.trips })
}

// The trail and the minutes of the user's own trip with this id, if they have one.
spec fn walked(db: State, user: User, id: Str) -> (Trail, Minutes)? {
  trip = try access.own(user, try db.trips.row((user.id, id)))
  (trip.trail, trip.minutes)
}
