// The proofs stop at the exports that they name. These scenes are each played twice on the whole
// server, and fail if any route then sends an outsider something different.
import server/scenarios { Reply, TestClient, anonymous, wait }
import server/two_worlds
import ./helpers/accounts { invited, joined }
import ./helpers/hillside { bakery, bell_steps, chapel, depot, draw_hillside, school, tank }
import ./helpers/requests { report, trips_of }
import ./main { play }
import ./people

with scenarios

fn correct_latest(courier: TestClient, minutes: Minutes) -> Reply {
  latest = copy trips_of(courier)[0]
  accepted(courier.post_call(Server.trips.correct(latest.id, Edit.of(latest.minutes, minutes))))
}

fn delete_latest(courier: TestClient) -> Reply {
  accepted(courier.post_call(Server.trips.delete(Seen.of(trips_of(courier)[0]))))
}

fn accepted(take reply: Reply) -> Reply {
  expect reply.status() == 200
  reply
}

// Each outsider pairs a trip of their own with the hidden ones, and changes it to see what moves.
fn probe(outsiders: [TestClient]) {
  for outsider in outsiders {
    report(outsider, [depot, bakery], 4)
    _ = correct_latest(outsider, 11)
    _ = outsider.send(Server.map.show())
    _ = delete_latest(outsider)
    report(outsider, [depot, bakery], 4)
  }
}

type Change = correction | deletion

fn make(change: Change, courier: TestClient) -> Reply {
  if change is :correction { correct_latest(courier, 9) } else { delete_latest(courier) }
}

test "nobody can tell whose trip was corrected or deleted, not even a dispatcher or an admin" {
  set_time_limit(5m)
  change = each(Change.correction, :deletion)
  two_worlds.run(play, worlds => {
    (admin, ann, bo, cy) = (draw_hillside(), joined("ann"), joined("bo"), joined("cy"))
    (dispatcher, _) = invited("di", :dispatcher)
    report(ann, [depot, bakery, chapel], 11)
    report(bo, [depot, bakery, chapel], 11)
    _ = worlds.secretly_either(
      owner: ann,
      outsiders: [copy admin, copy dispatcher, copy cy, anonymous()],
      () => make(change, ann),
      () => make(change, bo),
    )
    probe([admin, dispatcher, cy])
  })
}

test "nobody can tell afterward when trips were reported, or that any was corrected or deleted" {
  set_time_limit(5m)
  two_worlds.run(play, worlds => {
    (admin, ann, cy) = (draw_hillside(), joined("ann"), joined("cy"))
    (dispatcher, _) = invited("di", :dispatcher)
    _ = worlds.secretly_either(
      owner: ann,
      outsiders: [copy admin, copy dispatcher, copy cy, anonymous()],
      () => {
        report(ann, [depot, bakery, chapel], 90)
        _ = correct_latest(ann, 11)
        report(ann, [chapel, bakery], 3)
        report(ann, [bakery, depot, bakery], 8)
        wait(2h)
        delete_latest(ann)
      },
      () => {
        wait(1h)
        report(ann, [chapel, bakery], 3)
        ann.post_call(Server.trips.report([depot, bakery, chapel], 11))
      },
    )
    probe([admin, dispatcher, cy])
  })
}

// Any export can read the tallies, which have every trip's landmarks and minutes. The proofs allow
// that, the scenes above have the same tallies in both worlds, and the access test lets the map
// send anything. A new report may pair with a hidden trip, so the outsiders don't try one.
test "someone who has no trip to pair with them learns only the differences of other people's trips" {
  set_time_limit(5m)
  two_worlds.run(play, except: ["POST /_calls/trips/report"], worlds => {
    (admin, ann, cy) = (draw_hillside(), joined("ann"), joined("cy"))
    (dispatcher, _) = invited("di", :dispatcher)
    for outsider in [copy admin, copy dispatcher, copy cy] { report(outsider, [depot, bakery], 4) }

    _ = worlds.secretly_either(
      owner: ann,
      outsiders: [admin, dispatcher, cy, anonymous()],
      () => {
        report(ann, [tank, school], 3)
        report(ann, [school, chapel], 5)
        accepted(ann.post_call(Server.trips.report([school, chapel, tank], 11)))
      },
      () => {
        report(ann, [bakery, chapel], 20)
        accepted(ann.post_call(Server.trips.report([bakery, chapel, tank], 26)))
      },
    )
  })
}

test "removing someone tells nobody which trips they had, or how many" {
  set_time_limit(5m)
  two_worlds.run(play, worlds => {
    (admin, (ann, ann_id), cy) = (draw_hillside(), invited("ann"), joined("cy"))
    (dispatcher, _) = invited("di", :dispatcher)
    _ = worlds.secretly_either(
      owner: ann,
      outsiders: [copy admin, copy dispatcher, copy cy, anonymous()],
      () => {
        report(ann, [tank, school], 3)
        accepted(ann.post_call(Server.trips.report([depot, bakery, chapel], 11)))
      },
      () => accepted(ann.post_call(Server.trips.report([school, chapel], 5))),
    )
    expect not trips_of(ann).is_empty()
    admin.send(Server.people.set_disabled(ann_id, true))
    admin.send(Server.people.remove(ann_id))
    wait(1s)
    probe([admin, dispatcher, cy])
  })
}

// ## What isn't hidden
// README.md owns up to this. If it stops being true, say so there.

test "by correcting one trip again and again, a courier can work out the minutes of many others" {
  play(() => {
    (_, ann, bo) = (draw_hillside(), joined("ann"), joined("bo"))
    hidden = List.filled_by(50, i => 5 + i * i % 19)
    for minutes in hidden { report(ann, [depot, bakery, chapel], minutes) }

    // The count of differences is the number of Ann's trips that took longer than Bo's.
    report(bo, [depot, bakery], 1)
    var worked_out = List<Int>(), slower = bell_steps(bo).forward.differences
    for minutes in 2..=24 {
      _ = correct_latest(bo, minutes)
      still_slower = bell_steps(bo).forward.differences
      worked_out.grow_by(slower - still_slower, minutes)
      slower = still_slower
    }

    expect worked_out == hidden.sorted()
  })
}

test "by disabling the other couriers, a dispatcher can tell whose trip is whose" {
  play(() => {
    (_, (ann, _), (bo, bo_id)) = (draw_hillside(), invited("ann"), invited("bo"))
    (dispatcher, _) = invited("di", :dispatcher)
    report(dispatcher, [depot, bakery], 1)
    dispatcher.send(Server.people.set_disabled(bo_id, true))

    expect report(bo, [depot, bakery, chapel], 9) fails e and e.kind is :signed_out
    report(ann, [depot, bakery, chapel], 11)
    expect bell_steps(dispatcher).forward.time == 2 * (11 - 1)
  })
}
