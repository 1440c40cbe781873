import server/scenarios { anonymous, kill, start }
import ./helpers/accounts { joined }
import ./helpers/hillside { bakery, chapel, depot, draw_hillside, flour_lane, school }
import ./helpers/requests { report, trips_of }
import ./landmarks
import ./main { play }
import ./paths

with scenarios

test "a courier reports, corrects and deletes a trip" {
  play(() => {
    (_, ann) = (draw_hillside(), joined("ann"))
    report(ann, [depot, bakery, chapel], 90)
    [mistyped] = trips_of(ann) else never
    _ = ann.send(Server.trips.correct(mistyped.id, Edit.of(90, 9)))
    [corrected] = trips_of(ann) else never
    expect corrected.trail == [depot, bakery, chapel] and corrected.minutes == 9

    expect ann.send(Server.trips.delete(Seen.of(mistyped))) fails e
      and e.code == "changed_elsewhere"
    ann.send(Server.trips.delete(Seen.of(corrected)))
    expect trips_of(ann).is_empty()
  })
}

test "calls take and send a trail under the names that they always have" {
  play(() => {
    (_, ann) = (draw_hillside(), joined("ann"))
    caller = ann.with_header("idempotency-key", "first-trip")
    expect caller.post("/_calls/trips/report", `{"stops":[1,2],"minutes":4}`).status() == 200
    listed = ann.post("/_calls/trips/mine", `{"query":{}}`)
    expect listed.contains(`"stops":[1,2],"minutes":4},"stop_names":["Depot","Bakery"]`)
  })
}

test "a trip can't jump between landmarks, or stand still" {
  play(() => {
    (_, ann) = (draw_hillside(), joined("ann"))
    expect report(ann, [bakery, depot, chapel], 9) fails e
      and e.message == "The map has no path from Depot to Chapel."
    expect report(ann, [depot, depot], 9) fails e
      and e.message == "The map has no path from Depot to Depot."
    expect report(ann, [depot, 99], 9) fails e
      and e.message == "The map has no path from Depot to an unknown landmark."
    expect trips_of(ann).is_empty()
  })
}

test "nobody else can see, correct or delete a trip, not even an admin" {
  play(() => {
    (admin, ann) = (draw_hillside(), joined("ann"))
    report(ann, [depot, bakery], 4)
    [trip] = trips_of(ann) else never
    for other in [admin, joined("bo")] {
      expect trips_of(other).is_empty()
      expect other.send(Server.trips.correct(trip.id, Edit.of(4, 40))) fails e
        and e.kind is :not_found
      expect other.send(Server.trips.delete(Seen.of(trip))) fails e and e.kind is :not_found
    }

    expect report(anonymous(), [depot, bakery], 4) fails e and e.kind is :signed_out
    expect trips_of(ann) == [trip]
  })
}

test "a trip outlasts its path and its landmark, and can still be corrected" {
  play(() => {
    (dispatcher, ann) = (draw_hillside(), joined("ann"))
    report(ann, [depot, bakery], 4)
    dispatcher.send(Server.paths.remove(Seen.of(((depot, bakery), flour_lane))))
    dispatcher.send(Server.landmarks.remove(Seen.of((depot, "Depot"))))

    _ = ann.send(Server.trips.correct(trips_of(ann)[0].id, Edit.of(4, 5)))
    expect ann.send(Server.trips.mine(Query {})).rows[0].trail_names == ["Depot", "Bakery"]
    expect report(ann, [depot, bakery], 4) fails _
  })
}

test "trips are searched by landmark, and come in pages, newest first" {
  play(() => {
    (_, ann) = (draw_hillside(), joined("ann"))
    for minutes in 1..=12 {
      report(ann, [depot, bakery, if minutes == 5 { school } else { chapel }], minutes)
    }

    second = ann.send(Server.trips.mine(Query { search: "chap", page: 2, page_size: 10 }))
    expect second.total == 11 and second.rows.map(row => Int(row.trip.minutes)) == [1]
    expect ann.send(Server.trips.mine(Query { sort: "reported_at" })).rows[0].trip.minutes == 1
  })
}

test "a search or an order of thousands of words is refused, and not worked through" {
  play(() => {
    (_, ann) = (draw_hillside(), joined("ann"))
    words = List.filled_by(3000, i => "w{i}")
    query = each(Query { search: words.join(" ") }, Query { sort: words.join(",") })
    expect ann.send(Server.trips.mine(query)) fails e and e.kind is :invalid
  })
}

test "a search may have 200 characters, however many bytes they take" {
  play(() => {
    (_, ann) = (draw_hillside(), joined("ann"))
    report(ann, [depot, bakery], 4)
    longest = "é ".repeat(100)
    expect ann.send(Server.trips.mine(Query { search: longest })).total == 1
    expect ann.send(Server.trips.mine(Query { search: longest + "e" })) fails e
      and e.message == "That search is too long."
  })
}

test "a trip is saved once, even if it's sent again after a crash or a failing disk" {
  play(() => {
    (_, ann) = (draw_hillside(), joined("ann"))
    same_call = ann.with_header("idempotency-key", "first-trip")
    _ = simulate(() => same_call.post_call(Server.trips.report([depot, bakery], 4)))
    report(same_call, [depot, bakery], 4)
    kill()
    start([])
    report(same_call, [depot, bakery], 4)
    expect trips_of(ann).size == 1
  })
}
