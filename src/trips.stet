// A courier's own trips.
import calls { Edit, Seen }
import fields
import json { Json }
import text_search
import extra/data_table { Query, ServerPage }
import server/backend { Tx, User }
import server/private_rows { Private }
import ../share/arrows
import ../share/hill { LandmarkId, Leg, Minutes, Trail, longest_search }
import ./access
import ./learning
import ./map
import ./state { Landmarks, Paths, State, Tally }

// A trip as its courier saw it when they chose to delete it.
pub data Trip { key id: Text, trail: List<LandmarkId>, minutes: Minutes }

pub data ListedTrip {
  trip: Trip,
  trail_names: List<Text>,
  reported_at: Moment,
  helps_to_time: List<Text>,
}

pub ListedTrip is fields.Fields

// Calls keep the names that they've always had for a trail.
pub Trip is Json { trail as "stops" }
pub ListedTrip is Json { trail_names as "stop_names" }

fn shown(id: Str, saved: state.Trip) -> Trip {
  Trip { id, trail: saved.trail, minutes: saved.minutes }
}

// Reading one of a query's texts takes time that grows with the square of its length.
type ShortQuery = Query
  where [it.search, it.filter, it.sort].all(text => text.char_count() <= longest_search)

// One page of the user's trips that pass the landmarks that they searched for.
export query mine(user: User, db: State, query: Query) -> ServerPage<ListedTrip> {
  short = ShortQuery.of(query) else fail calls.invalid("That search is too long.")
  page_of(access.own_trips(db, user), db.landmarks, db.paths, db.tallies.all().values(), short)
}

// This isn't given the State, so that nothing on the page can come from someone else's trip.
fn page_of(
  take own: List<(Text, state.Trip)>,
  landmarks: Landmarks,
  paths: Paths,
  tallies: [Tally],
  query: ShortQuery,
) -> ServerPage<ListedTrip> {
  var found = own
  for word in query.search_words() {
    named = Set.of(
      landmarks.all().keys().filter(id => text_search.contains(map.name_of(landmarks, id), word))
    )
    found.retain(((_, saved)) => saved.trail.any(id => named.has(id)))
  }

  if not query.order("-reported_at").is_descending { found.reverse() }
  page = query.page_of(found)
  rows = page.rows.map(((id, saved)) => listed(landmarks, paths, tallies, id, saved))
  ServerPage { rows, total: page.total, query: page.query }
}

fn listed(
  landmarks: Landmarks,
  paths: Paths,
  tallies: [Tally],
  id: Str,
  saved: state.Trip,
) -> ListedTrip {
  taught = learning.legs_taught(tallies, saved.trail, saved.minutes)
  ListedTrip {
    trip: shown(id, saved),
    trail_names: saved.trail.map(it => map.name_of(landmarks, it)),
    reported_at: saved.reported_at,
    helps_to_time: taught
      .filter(leg => paths.has(hill.ends(leg.from, leg.to)))
      .map(leg => arrows.between([
        map.name_of(landmarks, leg.from),
        map.name_of(landmarks, leg.to),
      ])),
  }
}

const most_recent_trails = 50

// The different trails that the user has taken, latest first. Report lists them as recent routes.
export query recent_routes(user: User, db: State) -> List<List<LandmarkId>> {
  different_trails(access.own_trips(db, user))
}

fn different_trails(own: [(Text, state.Trip)]) -> List<List<LandmarkId>> {
  var trails = List<List<LandmarkId>>()
  for (_, saved) in own {
    if not trails.has(saved.trail) { trails.push(saved.trail) }
    if trails.size == most_recent_trails { break }
  }

  trails
}

// Returns the legs that the trip helps to time. Callers send its trail as `stops`.
export mutation report(edit db: State, edit tx: Tx, stops: Trail, minutes: Minutes) -> List<Leg> {
  // A trip that follows the paths is never refused, and it's saved as it was reported.
  claim succeeds == ((old db).missing_leg(stops) is none)
  claim if succeeds {
    any id: Text {
      key = (tx.user_id, id)
      (old db).trips.row(key) is none
        and db.trips.differs_only_at((old db).trips, key)
        and db.trips.row(key)
          == Private(tx.user_id, state.Trip { trail: stops, minutes, reported_at: tx.now })
    }
  }

  if db.missing_leg(stops) is some(leg) {
    (from, to) = (map.name_of(db.landmarks, leg.from), map.name_of(db.landmarks, leg.to))
    fail calls.invalid("The map has no path from {from} to {to}.")
  }

  trip = state.Trip { trail: stops, minutes, reported_at: tx.now }
  db.tally(trip, 1)
  id = tx.new_id()
  db.trips.insert((tx.user_id, id), Private(tx.user_id, trip))
  learning.legs_taught(db.tallies.all().values(), stops, minutes)
}

export mutation correct(user: User, edit db: State, id: Text, minutes: Edit<Minutes>) -> Minutes {
  // A courier who has seen their trip's latest minutes is never refused.
  claim every typed: Minutes {
    if (old db).trips.row((user.id, id)) is some(stored)
        and access.own(user, stored) is some(was)
        and identical(minutes, Edit.of(was.minutes, typed)) {
      succeeds and result == typed
    }
  }

  // Only that trip changes, and only its minutes.
  claim if succeeds {
    was = access.own_trip(old db, user, id)
    result == minutes.over(was.minutes)
      and db.trips.differs_only_at((old db).trips, (user.id, id))
      and db.trips.row((user.id, id)) == Private(user.id, state.Trip { ..was, minutes: result })
  }

  saved = access.own_trip(db, user, id)
  corrected = state.Trip { ..saved, minutes: minutes.over(saved.minutes) }
  db.tally(saved, -1)
  db.tally(corrected, 1)
  db.trips.put((user.id, id), Private(user.id, corrected))
  corrected.minutes
}

export mutation delete(user: User, edit db: State, seen: Seen<Trip>) {
  // It's refused only if the trip isn't theirs, or isn't as they saw it.
  claim succeeds
    == ((old db).trips.row((user.id, seen.value.id)) is some(stored)
      and access.own(user, stored) is some(was)
      and shown(seen.value.id, was) == seen.value)
  claim if succeeds {
    key = (user.id, seen.value.id)
    db.trips.row(key) is none and db.trips.differs_only_at((old db).trips, key)
  }

  id = seen.value.id
  saved = access.own_trip(db, user, id)
  seen.check_unchanged(shown(id, saved))
  db.tally(saved, -1)
  db.trips.remove((user.id, id))
}
