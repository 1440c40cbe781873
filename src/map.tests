import calls { Edit, Seen }
import tasks
import server/scenarios { TestClient, kill, start }
import ../share/network { PathDetails }
import ./helpers/accounts { invited, joined }
import ./helpers/hillside { bakery, bell_steps, chapel, depot, draw_hillside }
import ./helpers/requests { report, trips_of }
import ./main { play }
import ./paths
import ./people
import ./trips

with scenarios

test "two couriers' trips time a leg, and the time follows a correction and a deletion" {
  play(() => {
    (_, ann, bo) = (draw_hillside(), joined("ann"), joined("bo"))
    report(ann, [depot, bakery], 4)
    report(bo, [depot, bakery, chapel], 11)
    expect bell_steps(ann).forward == Timing { time: 14, differences: 1 }
    expect bell_steps(ann).back == Timing {}

    _ = ann.send(Server.trips.correct(trips_of(ann)[0].id, Edit.of(4, 11)))
    expect bell_steps(bo).forward == Timing { set_aside: 1 }
    ann.send(Server.trips.delete(Seen.of(trips_of(ann)[0])))
    expect bell_steps(bo).forward == Timing {}
  })
}

test "couriers who report the same trip at once are each counted, and still are after a restart" {
  play(() => {
    simulate(only: [], () => {
      admin = draw_hillside()
      report(admin, [depot, bakery], 4)
      couriers = ["ann", "bo", "cy"].map(name => joined(name))
      _ = tasks.map_index(
        3,
        i => couriers[i].post_call(Server.trips.report([depot, bakery, chapel], 9)),
      )
      couriers[0].send(Server.trips.delete(Seen.of(trips_of(couriers[0])[0])))
      kill()
      start([])
      expect bell_steps(admin).forward == Timing { time: 10, differences: 2 }
    })
  })
}

test "a trip that's corrected and deleted at once, while another is reported, counts once or not at all" {
  play(() => {
    (admin, ann, bo) = (draw_hillside(), joined("ann"), joined("bo"))
    report(admin, [depot, bakery], 4)
    report(ann, [depot, bakery, chapel], 9)
    [trip] = trips_of(ann) else never
    replies = simulate(only: [], () => tasks.map_index(3, i => match i {
      0 => ann.post_call(Server.trips.correct(trip.id, Edit.of(9, 11)))
      1 => ann.post_call(Server.trips.delete(Seen.of(trip)))
      else => bo.post_call(Server.trips.report([depot, bakery, chapel], 9))
    }))

    [is_corrected, is_deleted, is_reported] = replies.map(reply => reply.status() == 200) else never
    expect is_corrected != is_deleted and is_reported
    expect trips_of(ann).size == if is_corrected { 1 } else { 0 }
    expect bell_steps(admin).forward
      == if is_corrected {
        Timing { time: 12, differences: 2 }
      } else {
        Timing { time: 10, differences: 1 }
      }
  })
}

// This is why a leaver can be removed. It's pairs that are counted, and not trips or couriers.
test "two wild trips can outweigh twenty-one fair ones, even once their courier has left" {
  play(() => {
    (dispatcher, ann, (bo, bo_id)) = (draw_hillside(), joined("ann"), invited("bo"))
    report(ann, [depot, bakery], 10)
    for _ in 0..20 { report(ann, [depot, bakery, chapel], 12) }
    expect bell_steps(ann).forward.time == 2 * 2

    for _ in 0..2 { report(bo, [depot, bakery], 1) }
    dispatcher.send(Server.people.set_disabled(bo_id, true))
    expect bell_steps(ann).forward.time == 2 * 11
  })
}

test "a path that's removed by mistake has its times again when it's put back" {
  play(() => {
    dispatcher = draw_hillside()
    report(dispatcher, [depot, bakery], 4)
    report(dispatcher, [depot, bakery, chapel], 11)
    details = PathDetails { name: "Bell Steps", kind: :stairs }
    dispatcher.send(Server.paths.remove(Seen.of(((bakery, chapel), details))))
    dispatcher.send(Server.paths.add(chapel, bakery, details))
    expect bell_steps(dispatcher).forward.time == 14
  })
}

test "a courier who has left can't report or delete trips, and those that they made still count" {
  play(() => {
    (dispatcher, (ann, ann_id)) = (draw_hillside(), invited("ann"))
    report(ann, [depot, bakery], 4)
    report(ann, [depot, bakery, chapel], 11)
    deletion = Server.trips.delete(Seen.of(trips_of(ann)[0]))
    dispatcher.send(Server.people.set_disabled(ann_id, true))

    expect ann.send(deletion) fails e and e.kind is :signed_out
    expect report(ann, [depot, bakery], 1) fails e and e.kind is :signed_out
    expect bell_steps(dispatcher).forward == Timing { time: 14, differences: 1 }
  })
}
