// These tests break each rule on purpose. The mutations never do, so nothing else would notice if
// one were weakened.

fn landmark(name: LandmarkName) -> Landmark {
  Landmark { name, spot: Spot { across: 0, height: 0 } }
}

fn sample_state() -> State {
  var sample = State {}
  sample.landmarks.insert(1, landmark("Depot"))
  sample
}

// Returns the name of the rule that this edit of the sample breaks, if there is one.
fn broken_rule(user_id: Str, role: Role, make_edit: fn(edit State)) -> Text? {
  before = sample_state()
  var after = copy before, tx = saved_state.fake_tx(user_id, Moment.epoch(), role.rank())
  make_edit(edit after)
  saved_state.run_rules(before, after, edit tx)
  tx.broken_rule.map(rule => "{rule.text()}")
}

test "only a dispatcher sets someone else's name" {
  expect broken_rule("ann", :courier, db => db.names.put("ann", "Ann")) is none
  expect broken_rule("bo", :dispatcher, db => db.names.put("ann", "Ann")) is none
  expect broken_rule("bo", :courier, db => db.names.put("ann", "Ann"))
    == "only a dispatcher sets someone else's name"
}

test "only a dispatcher changes the map" {
  id = each(1, 9)
  expect broken_rule("di", :dispatcher, db => db.landmarks.put(id, landmark("Gate"))) is none
  expect broken_rule("ann", :courier, db => db.landmarks.put(id, landmark("Gate")))
    == "only a dispatcher changes the map"
}

test "a landmark is never forgotten" {
  expect broken_rule("di", :admin, db => db.landmarks.remove(1)) == "a landmark is never forgotten"
}
