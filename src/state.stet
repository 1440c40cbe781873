// What the server saves, and the rules that every change has to follow.
import server/members
import server/private_rows { Private }
import server/saved_state
import server/store
import ../share/hill {
  Ends, LandmarkId, LandmarkName, Leg, Minutes, PathKind, PathName, Spot, Trail,
}
import ../share/network { PathDetails }
import ../share/reading { as_read }
import ./roles { Role }

pub type UserName = Text
  where not it.is_blank() and it.char_count() <= 100, "Enter a name of up to 100 characters."

// A landmark that's taken off the map keeps its row, so that old trips can still name it.
pub data Landmark { name: LandmarkName, spot: Spot, is_removed: Bool = false }

pub data LandmarkIndexes { name: store.Index<Text> }

pub LandmarkIndexes is store.Indexes<LandmarkId, Landmark> {
  fn add_keys(edit self, _id: LandmarkId, landmark: Landmark) {
    if not landmark.is_removed { @name.add(as_read(landmark.name)) }
  }
}

pub data Path { name: PathName, kind: PathKind, is_closed: Bool = false }

pub fn Path.details(self) -> PathDetails { PathDetails { name: @name, kind: @kind } }

pub data PathIndexes { landmark: store.Index<LandmarkId> }

pub PathIndexes is store.Indexes<Ends, Path> {
  fn add_keys(edit self, ends: Ends, _path: Path) {
    @landmark.add(ends.0)
    @landmark.add(ends.1)
  }
}

pub data Trip { trail: Trail, minutes: Minutes, reported_at: Moment }

// The courier's id and then the trip's, so that a courier's trips are together, oldest first.
pub type TripKey = (Text, Text)

// How many trips took just this trail in just these minutes. Times are learned from tallies,
// which don't say who or when, so the code that learns never has to open anyone's trips.
pub data Tally { trail: Trail, minutes: Minutes, trips: Size }

// A trail is saved under the name that it had at first.
pub Trip is store.Row { trail as "stops" }
pub Tally is store.Row { trail as "stops" }

fn tally_key(trail: Trail, minutes: Minutes) -> (Text, Int) {
  claim never panics
  claim result.0 == spelled(trail) and result.1 == minutes

  // With `join`, the prover couldn't tell that this always returns, which the rules' proofs need.
  var text = "{trail[0]}"
  for i in 1..trail.size {
    invariant text == spelled(trail[..i]) and text.size <= 21 * i

    text.add(" {trail[i]}")
  }

  (text, minutes)
}

// This opens anyone's trip, so a claim in main.stet lets only `invariants` call it.
fn saved_tally_key(stored: Private<Trip>) -> (Text, Int) {
  claim never panics

  trip = stored.read(private_rows.read_as(stored.owner)) else panic("its owner may read it")
  tally_key(trip.trail, trip.minutes)
}

spec fn spelled(trail: [LandmarkId]) -> [u8] { trail.map(id => signed_decimal(id)).join(" ") }

proof fn spelling_splits(trail: [LandmarkId]) {
  require trail.size > 0
  claim spelled(trail).parts(' ') == trail.map(id => signed_decimal(id))

  last = trail.size - 1
  prove not signed_decimal(trail[last]).has(' ')
  if last > 0 {
    spelling_splits(trail[..last])
    prove spelled(trail) == spelled(trail[..last]) + [' '] + signed_decimal(trail[last])
    parts_join(spelled(trail[..last]), ' ', signed_decimal(trail[last]))
  }
}

// The rules and the code both call `tally_key`, so only this would notice if it mixed up two trips.
pub proof fn only_like_trips_share_a_tally(one: Trip, other: Trip) {
  claim (tally_key(one.trail, one.minutes) == tally_key(other.trail, other.minutes))
    == (one.trail == other.trail and one.minutes == other.minutes)

  spelling_splits(one.trail)
  spelling_splits(other.trail)
}

pub type Landmarks = store.Table<LandmarkId, Landmark, store.InMemory, LandmarkIndexes>
pub type Paths = store.Table<Ends, Path, store.InMemory, PathIndexes>
pub type Trips = store.Table<TripKey, Private<Trip>>

pub type State {
  pub names: store.Table<Text, UserName> = store.Table(),  // by user id
  pub landmarks: Landmarks = store.Table(),
  pub paths: Paths = store.Table(),
  pub trips: Trips = store.Table(),
  pub tallies: store.Table<(Text, Int), Tally> = store.Table(),
}

pub State is store.Tables

pub const database = saved_state.Database<State>.new()

// Users sign in with an email address that they've shown is theirs. Their session is in a cookie.
pub const store_options: saved_state.Options = saved_state.Options {
  members: members.Options {
    token_transport: :cookie,
    names: :confirmed_emails,
    top_role: Role.admin.rank(),  // so that an admin who leaves can be removed by another
  },
}

pub State is saved_state.Stored {
  keeps_members = true
  keeps_jobs = true
  staff_role = Role.dispatcher.rank()  // The lowest rank for an export that takes `Staff`.

  // This runs after every change. If a rule is broken, nothing is saved.
  fn rules(before: State, after: State, edit tx: saved_state.Tx) {
    State { names, landmarks, paths, trips, tallies: _ } = after
    is_dispatcher = tx.role >= Role.dispatcher.rank()

    only_own_name = names.all_changes(before.names, (member_id, _, _) => member_id == tx.user_id)
    kept_names =
      tx.keeps_rule("only a dispatcher sets someone else's name", only_own_name or is_dispatcher)
    proved require kept_names

    is_same_map = landmarks.all_changes(before.landmarks, (_, _, _) => false)
      and paths.all_changes(before.paths, (_, _, _) => false)
    kept_map = tx.keeps_rule("only a dispatcher changes the map", is_same_map or is_dispatcher)
    proved require kept_map

    stay_saved = landmarks.all_changes(before.landmarks, (_, _, landmark) => landmark is not none)
    kept_landmarks = tx.keeps_rule("a landmark is never forgotten", stay_saved)
    proved require kept_landmarks

    // This isn't a unique index, or the server wouldn't start on a map that has two such names.
    names_differ = landmarks.all_new_values(
      before.landmarks,
      landmark => (as_read(landmark.name), landmark.is_removed),
      ((name, is_removed)) => is_removed or landmarks.count_by(it => it.name, name) <= 1,
    )
    tx.guard_rule("no two landmarks have names that read the same", names_differ)

    only_own_trips = trips.all_changes(before.trips, (key, _, trip) => {
      key.0 == tx.user_id and (trip is none or trip?.owner == tx.user_id)
    })

    kept_trips = tx.keeps_rule("only its courier saves or deletes a trip", only_own_trips)
    proved require kept_trips

    // Without this, removing a path could take the dispatcher's own trips with it.
    are_same_trips = trips.all_changes(before.trips, (_, _, _) => false)
    kept_apart = tx.keeps_rule("changing the map changes no trip", is_same_map or are_same_trips)
    proved require kept_apart

    // The map may change later, so this is only asked of a trip as it's reported.
    reader = private_rows.read_as(tx.user_id)
    follow_paths = trips.all_new_values(
      before.trips,
      trip => trip.read(reader)?.trail,
      trail => trail is some(passed) and after.missing_leg(passed) is none,
    )
    kept_to_paths = tx.keeps_rule("a trip follows the paths on the map", follow_paths)
    proved require kept_to_paths
  }

  // These are true of all the rows, so a release also tests them on the rows that it starts with.
  fn invariants(before: State, after: State, edit checks: saved_state.Checks) {
    State { landmarks, paths, trips, tallies, .. } = after

    // With the ends in order, no second path can join the same two landmarks.
    has_two_ends = paths.all_changes(before.paths, (ends, old_path, _) => {
      is_new = old_path is none
      not is_new or (ends.0 < ends.1 and after.is_on_map(ends.0) and after.is_on_map(ends.1))
    })

    kept_ends = checks.keeps_rule("a path joins two landmarks on the map", has_two_ends)
    proved require kept_ends

    no_loose_paths = landmarks.all_changes(before.landmarks, (id, _, _) => {
      after.is_on_map(id) or paths.count_by(it => it.landmark, id) == 0
    })

    kept_paths = checks.keeps_rule("a landmark with a path stays on the map", no_loose_paths)
    proved require kept_paths

    add_up = trips.totals_match(
      before.trips,
      key: stored => saved_tally_key(stored),
      amount: _ => 1,
      totals: tallies,
      totals_before: before.tallies,
      total: tally => tally.trips,
    )
    kept_totals = checks.keeps_rule("each trip is tallied exactly once", add_up)
    proved require kept_totals

    match_keys = tallies.all_changes(before.tallies, (key, _, new_tally) => {
      tally = new_tally else return true
      key == tally_key(tally.trail, tally.minutes)
    })

    kept_keys = checks.keeps_rule("a tally has its trips' trail and minutes", match_keys)
    proved require kept_keys

    // An empty tally would let a deleted trip go on showing in what other trips "help to time".
    none_empty = tallies.all_changes(before.tallies, (_, _, tally) => tally?.trips != 0)
    kept_none_empty = checks.keeps_rule("a tally goes when its last trip does", none_empty)
    proved require kept_none_empty

    proved require if before.is_valid() and checks.have_passed() { after.is_valid() }
  }
}

// Whether every path, however old, joins two different landmarks that are on the map.
pub spec fn State.is_valid(self) -> Bool {
  every ends: Ends {
    if @paths.row(ends) is not none {
      ends.0 < ends.1
        and @landmarks.row(ends.0)?.is_removed == false
        and @landmarks.row(ends.1)?.is_removed == false
    }
  }
}

pub proof fn new_state_is_valid() { claim State {}.is_valid() }

fn State.is_on_map(self, id: LandmarkId) -> Bool {
  // The rules about paths rest on this, so it has to agree with the map that people are sent.
  claim result == (@landmarks.row(id)?.is_removed == false)

  @landmarks.get(id) is some(landmark) and not landmark.is_removed
}

// Returns the first step from one landmark to the next that no path makes.
pub fn State.missing_leg(self, trail: Trail) -> Leg? {
  // The rules and the code both call this, so only this claim would notice a mistake in it.
  claim (result is none)
    == (every i in 1..trail.size { @paths.has(hill.ends(trail[i - 1], trail[i])) })

  hill.legs_of(trail).first_where(leg => not @paths.has(hill.ends(leg.from, leg.to)))
}

// Call this with 1 for a trip that's saved, and with -1 for one that's deleted.
pub fn State.tally(edit self, trip: Trip, change: Int) {
  key = tally_key(trip.trail, trip.minutes)
  count = (@tallies.get(key)?.trips else 0) + change
  if count == 0 {
    @tallies.remove(key)
  } else {
    @tallies.put(key, Tally { trail: trip.trail, minutes: trip.minutes, trips: count })
  }
}
