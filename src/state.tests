// These tests break each rule on purpose. The mutations never do, so nothing else would notice if
// one were weakened.

fn landmark(name: LandmarkName) -> Landmark {
  Landmark { name, spot: Spot { across: 0, height: 0 } }
}

fn removed(name: LandmarkName) -> Landmark { Landmark { ..landmark(name), is_removed: true } }

const alley = Path { name: "", kind: :alley }

fn sample_state() -> State {
  var sample = State {}
  sample.landmarks.insert(1, landmark("Depot"))
  sample.landmarks.insert(2, landmark("Bakery"))
  sample.landmarks.insert(3, landmark("Chapel"))
  sample.landmarks.insert(4, removed("Kiosk"))
  sample.paths.insert((1, 2), alley)
  save_trip(edit sample, "ann", "first", [1, 2])
  sample
}

fn trip(trail: Trail) -> Trip { Trip { trail, minutes: 5, reported_at: Moment.epoch() } }

// Saves a trip with none of the checks that reporting one makes.
fn save_trip(edit db: State, courier: Str, id: Str, trail: Trail) {
  db.trips.insert((courier, id), Private(courier, trip(trail)))
  db.tally(trip(trail), 1)
}

fn delete_first_trip(edit db: State) {
  db.trips.remove(("ann", "first"))
  db.tally(trip([1, 2]), -1)
}

// Returns the name of the rule that this edit of the sample breaks, if there is one.
fn broken_rule(user_id: Str, role: Role, make_edit: fn(edit State)) -> Text? {
  before = sample_state()
  var after = copy before, tx = saved_state.fake_tx(user_id, Moment.epoch(), role.rank())
  make_edit(edit after)
  saved_state.run_rules(before, after, edit tx)
  tx.broken_rule.map(rule => "{rule.text()}")
}

test "only a dispatcher sets someone else's name" {
  expect broken_rule("ann", :courier, db => db.names.put("ann", "Ann")) is none
  expect broken_rule("bo", :dispatcher, db => db.names.put("ann", "Ann")) is none
  expect broken_rule("bo", :courier, db => db.names.put("ann", "Ann"))
    == "only a dispatcher sets someone else's name"
}

test "only a dispatcher changes the map" {
  id = each(1, 9)
  expect broken_rule("di", :dispatcher, db => db.landmarks.put(id, landmark("Gate"))) is none
  expect broken_rule("ann", :courier, db => db.landmarks.put(id, landmark("Gate")))
    == "only a dispatcher changes the map"
  expect broken_rule("ann", :courier, db => db.paths.remove((1, 2)))
    == "only a dispatcher changes the map"
}

test "a landmark is never forgotten" {
  expect broken_rule("di", :admin, db => db.landmarks.remove(3)) == "a landmark is never forgotten"
}

test "no two landmarks have names that read the same" {
  rule = "no two landmarks have names that read the same"
  id = each(3, 4, 9)
  expect broken_rule("di", :dispatcher, db => db.landmarks.put(id, landmark("Kiosk"))) is none
  expect broken_rule("di", :dispatcher, db => db.landmarks.put(id, removed("Depot"))) is none
  expect broken_rule("di", :dispatcher, db => db.landmarks.put(id, landmark("de\u{ad}pot"))) == rule
  expect broken_rule("di", :dispatcher, db => {
    db.landmarks.put(9, landmark("Kiosk"))
    db.landmarks.put(4, landmark("Kiosk"))
  }) == rule
}

test "a path joins two landmarks on the map" {
  expect broken_rule("di", :dispatcher, db => db.paths.put((2, 3), alley)) is none
  ends = each((2, 1), (3, 3), (3, 4), (3, 9))
  expect broken_rule("di", :dispatcher, db => db.paths.put(ends, alley))
    == "a path joins two landmarks on the map"
}

test "a landmark with a path stays on the map" {
  expect broken_rule("di", :dispatcher, db => db.landmarks.put(3, removed("Chapel"))) is none
  expect broken_rule("di", :dispatcher, db => db.landmarks.put(each(1, 2), removed("Gone")))
    == "a landmark with a path stays on the map"
}

test "only its courier saves or deletes a trip" {
  rule = "only its courier saves or deletes a trip"
  expect broken_rule("ann", :courier, db => delete_first_trip(edit db)) is none
  expect broken_rule("bo", :admin, db => delete_first_trip(edit db)) == rule
  expect broken_rule("bo", :admin, db => save_trip(edit db, "ann", "next", [2, 1])) == rule
  expect broken_rule("ann", :courier, db => db.trips.put(("ann", "first"), Private("bo", trip([
    1, 2,
  ])))) == rule
}

test "changing the map changes no trip" {
  rule = "changing the map changes no trip"
  expect broken_rule("ann", :dispatcher, db => db.paths.remove((1, 2))) is none
  expect broken_rule("ann", :dispatcher, db => {
    db.paths.remove((1, 2))
    delete_first_trip(edit db)
  }) == rule

  expect broken_rule("ann", :dispatcher, db => {
    db.landmarks.put(9, landmark("Gate"))
    save_trip(edit db, "ann", "next", [2, 1])
  }) == rule
}

test "a trip follows the paths on the map" {
  expect broken_rule("bo", :courier, db => save_trip(edit db, "bo", "next", [2, 1, 2])) is none
  trail: Trail = each([1, 3], [3, 2, 1], [1, 2, 3], [1, 1])
  expect broken_rule("bo", :courier, db => save_trip(edit db, "bo", "next", trail))
    == "a trip follows the paths on the map"
}

test "each trip is tallied exactly once" {
  rule = "each trip is tallied exactly once"
  expect broken_rule("ann", :courier, db => db.tally(trip([1, 2]), each(1, -1))) == rule
  expect broken_rule("ann", :courier, db => db.trips.remove(("ann", "first"))) == rule
}

test "a tally goes when its last trip does" {
  empty = Tally { trail: [2, 1], minutes: 5, trips: 0 }
  expect broken_rule("ann", :courier, db => db.tallies.put(tally_key([2, 1], 5), empty))
    == "a tally goes when its last trip does"
}

// Saved tallies are found by these keys, so spelling them another way would take a migration.
test tally_key {
  [1, 23], 5    => ("1 23", 5)
  [12, 3, 1], 9 => ("12 3 1", 9)
}

test "a tally has its trips' trail and minutes" {
  reversed = Tally { trail: [2, 1], minutes: 5, trips: 1 }
  expect broken_rule("ann", :courier, db => db.tallies.put(tally_key([1, 2], 5), reversed))
    == "a tally has its trips' trail and minutes"
}
