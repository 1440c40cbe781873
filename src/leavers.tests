// Removing a person for good.
import tasks
import server/scenarios {
  TestClient, anonymous, becomes_true, checkpoint, kill, start, stored_rows, wait,
}
import ../share/hill { Spot }
import ../share/network { PathDetails, Timing }
import ./account
import ./helpers/accounts { invited, mailed_code, signed_in }
import ./helpers/hillside { Team, after_bo_left, bakery, bell_steps, chapel, depot, draw_hillside }
import ./helpers/requests { report, trips_of }
import ./landmarks
import ./main { play }
import ./map
import ./paths
import ./people
import ./reset
import ./trips

with scenarios

// Bakery → Chapel and back, in half minutes.
const with_bo = (Timing { time: 2 * 11, differences: 60 }, Timing { time: 2 * 4, differences: 1 })
const without_bo = (Timing { time: 2 * 2, differences: 20 }, Timing {})

fn both_timings(user: TestClient) -> (Timing, Timing) {
  path = bell_steps(user)
  (path.forward, path.back)
}

fn names(staff: TestClient) -> List<Text> { staff.send(Server.people.list()).map(it => it.name) }

test "removing a leaver takes their trips out of the times, and leaves everyone else's" {
  play(() => {
    Team { admin, ann, bo_id } = after_bo_left()
    her_trips = trips_of(ann)
    wait(1m)
    expect both_timings(ann) == with_bo and her_trips.size == 22

    admin.send(Server.people.remove(bo_id))
    wait(100ms)
    for _ in 0..2 {
      expect both_timings(ann) == without_bo and trips_of(ann) == her_trips
      expect names(admin) == ["Admin", "ann"]
      expect stored_rows("trips").size == 22 and stored_rows("names").size == 2
      kill()
      start([])
    }
  })
}

test "only an admin removes someone, and only while they're disabled" {
  play(() => {
    Team { admin, ann, bo_id } = after_bo_left()
    (dispatcher, _) = invited("di", :dispatcher)
    removal = Server.people.remove(bo_id)
    expect dispatcher.send(removal) fails e and e.kind is :forbidden
    expect ann.send(removal) fails e and e.kind is :forbidden
    expect anonymous().send(removal) fails e and e.kind is :signed_out

    // Withdrawing an invitation removes an account too, so it mustn't work on one that was used.
    expect dispatcher.post_call(Server.people.withdraw(bo_id)).status() == 409

    dispatcher.send(Server.people.set_disabled(bo_id, false))
    expect admin.send(removal) fails e and e.kind is :invalid
    wait(1m)
    expect trips_of(signed_in("bo")).size == 3 and both_timings(ann) == with_bo
  })
}

test "a removed account never works again, even once its address has been invited afresh" {
  play(() => {
    (admin, (bo, bo_id)) = (draw_hillside(), invited("bo"))
    report(bo, [depot, bakery], 4)
    wait(10m)
    since = checkpoint()
    anonymous().send(Server.reset.send_link("bo@example.com"))
    code = mailed_code("bo", since)
    admin.send(Server.people.set_disabled(bo_id, true))
    admin.send(Server.people.remove(bo_id))
    expect names(admin) == ["Admin"]

    if each(false, true) {
      admin.send(Server.people.invite("bo", "bo@example.com", :courier))
    }

    expect anonymous().send(Server.account.sign_in("bo@example.com", "a-password")) fails e
      and e.message == "Those details don't match an account."
    expect anonymous().post_call(Server.reset.set_password(code, "a-password")).status() == 400
    expect admin.send(Server.people.set_disabled(bo_id, false)) fails e and e.kind is :not_found
    expect admin.send(Server.people.remove(bo_id)) fails e and e.kind is :not_found
    expect trips_of(bo) fails e and e.kind is :signed_out

    wait(10m)
    (new_bo, new_id) = invited("bo")
    expect new_id != bo_id and trips_of(new_bo).is_empty()
  })
}

test "what a removed dispatcher or admin drew stays, and the reply is the same with no trips" {
  play(() => {
    Team { admin, bo_id, .. } = after_bo_left()
    (cy, cy_id) = invited("cy", each(:dispatcher, :admin))
    well = cy.send(Server.landmarks.add("Well", Spot { across: 90, height: 10 }))
    cy.send(Server.paths.add(depot, well, PathDetails { name: "", kind: :alley }))
    drawn = admin.send(Server.map.show())
    admin.send(Server.people.set_disabled(cy_id, true))

    for_cy = admin.post_call(Server.people.remove(cy_id))
    wait(1m)
    expect admin.send(Server.map.show()) == drawn
    for_bo = admin.post_call(Server.people.remove(bo_id))
    expect for_cy.status() == 200 and for_bo.status() == 200 and for_cy.body == for_bo.body
  })
}

test "someone who is enabled and removed at once keeps all of their trips, or none" {
  set_time_limit(3m)
  play(() => {
    Team { admin, ann, bo_id } = after_bo_left()
    (dispatcher, _) = invited("di", :dispatcher)
    replies = simulate(only: [], () => tasks.map_index(3, i => match i {
      0 => admin.post_call(Server.people.remove(bo_id))
      1 => dispatcher.post_call(Server.people.set_disabled(bo_id, false))
      else => ann.post_call(Server.trips.report([chapel, bakery, depot], 6))  // as Bo did
    }))

    wait(1s)
    [is_removed, is_enabled, is_reported] = replies.map(reply => reply.status() == 200) else never
    expect is_removed != is_enabled and is_reported
    expect stored_rows("trips").size == if is_removed { 23 } else { 26 }
    expect bell_steps(ann).back
      == Timing { time: 2 * 4, differences: if is_removed { 1 } else { 2 } }
  })
}

test "after a crash or a failing disk, either nothing was removed or the removal finishes" {
  set_time_limit(5m)
  play(() => {
    Team { admin, ann, bo_id } = after_bo_left()
    reply = simulate(() => {
      sent = admin.post_call(Server.people.remove(bo_id))
      wait(1s)
      sent
    })

    if names(admin).has("bo") {
      wait(1m)
      expect reply.end is not :status(200) and both_timings(ann) == with_bo
      expect stored_rows("trips").size == 25
    } else {
      expect becomes_true(2m, () => both_timings(ann) == without_bo)
      expect stored_rows("trips").size == 22
    }
  })
}
