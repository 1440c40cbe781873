// The whole server against a plain list of trips. The proofs go from trips to tallies, and from
// tallies to times. This goes all the way, through the calls, the store and restarts.
import calls { Edit, Seen }
import server/scenarios { TestClient, kill, start, wait }
import ../share/hill { LandmarkId, Leg, Trail }
import ../share/network { PathDetails, Timing }
import ./helpers/accounts { id_of, joined }
import ./helpers/hillside { bakery, chapel, depot, draw_hillside }
import ./helpers/requests { report, trips_of }
import ./main { play }
import ./map
import ./paths
import ./people
import ./trips

type Courier = ann | bo

// These overlap in every way that's possible on Flour Lane and Bell Steps.
type Walk = lane | steps | both | steps_down | both_down | there_and_back | twice_up

table Walk.trail(self) -> Trail {
  :lane           => [depot, bakery]
  :steps          => [bakery, chapel]
  :both           => [depot, bakery, chapel]
  :steps_down     => [chapel, bakery]
  :both_down      => [chapel, bakery, depot]
  :there_and_back => [bakery, chapel, bakery]
  :twice_up       => [bakery, chapel, bakery, chapel]
}

type FewMinutes = Int where 1 <= it <= 6

type Action =
  | report(Courier, Walk, FewMinutes)
  | correct_latest(Courier, FewMinutes)
  | delete_oldest(Courier)
  | remove_and_invite_again(Courier)
  | redraw_steps
  | crash

type Actions = List<Action> where it.size <= 14

data ModelTrip { courier: Courier, trail: List<LandmarkId>, minutes: Int }

fn timing_by_hand(model: [ModelTrip], leg: Leg) -> Timing {
  var all = List<Int>()
  for longer in model {
    for shorter in model {
      (more, size) = (longer.trail, longer.trail.size)
      is_first = more[1..] == shorter.trail and Leg { from: more[0], to: more[1] } == leg
      is_last = more[..size - 1] == shorter.trail
        and Leg { from: more[size - 2], to: more[size - 1] } == leg
      if is_first or is_last { all.push(longer.minutes - shorter.minutes) }
    }
  }

  positive = all.filter(difference => difference > 0).sorted()
  (differences, set_aside) = (positive.size, all.size - positive.size)
  if differences == 0 { return Timing { set_aside } }
  Timing {
    time: positive[(differences - 1) / 2] + positive[differences / 2],
    differences,
    set_aside,
  }
}

fn act(
  action: Action,
  dispatcher: TestClient,
  edit clients: [TestClient],
  edit model: List<ModelTrip>,
) {
  match action {
    :report(courier, walk, minutes) => {
      report(clients[Int(courier)], walk.trail(), minutes)
      model.push(ModelTrip { courier, trail: walk.trail(), minutes })
    }
    :correct_latest(courier, minutes) => {
      at = model.find_last_where(trip => trip.courier == courier) else return
      latest = copy trips_of(clients[Int(courier)])[0]
      _ = clients[Int(courier)].send(
        Server.trips.correct(latest.id, Edit.of(latest.minutes, minutes))
      )
      model[at].minutes = minutes
    }
    :delete_oldest(courier) => {
      at = model.find_where(trip => trip.courier == courier) else return
      oldest = copy (trips_of(clients[Int(courier)]).last() else never)
      clients[Int(courier)].send(Server.trips.delete(Seen.of(oldest)))
      model.remove(at)
    }
    :remove_and_invite_again(courier) => {
      id = id_of(dispatcher, courier.name)
      dispatcher.send(Server.people.set_disabled(id, true))
      dispatcher.send(Server.people.remove(id))
      wait(1s)
      clients[Int(courier)] = joined(courier.name)
      model.retain(trip => trip.courier != courier)
    }
    :redraw_steps => {
      details = PathDetails { name: "Bell Steps", kind: :stairs }
      dispatcher.send(Server.paths.remove(Seen.of(((bakery, chapel), details))))
      dispatcher.send(Server.paths.add(chapel, bakery, details))
    }
    :crash => {
      kill()
      start([])
    }
  }
}

// Every run begins with these, so that even a short one has pairs to change.
const opening: List<Action> = [
  :report(:ann, :lane, 2), :report(:bo, :both, 5), :report(:bo, :steps, 3),
]

test "the times, and each courier's trips, agree with a plain list" (actions: Actions)
    with scenarios {
  set_time_limit(3m)
  play(() => {
    dispatcher = draw_hillside()
    var clients = [joined("ann"), joined("bo")], model = List<ModelTrip>()
    for action in opening + actions {
      act(action, dispatcher, edit clients, edit model)

      for path in dispatcher.send(Server.map.show()).paths {
        expect path.forward == timing_by_hand(model, Leg { from: path.ends.0, to: path.ends.1 })
        expect path.back == timing_by_hand(model, Leg { from: path.ends.1, to: path.ends.0 })
      }

      for courier in Courier.all {
        listed = trips_of(clients[Int(courier)])
          .map(it => ModelTrip { courier, trail: it.trail, minutes: it.minutes })
        expect listed.reversed() == model.filter(trip => trip.courier == courier)
      }
    }
  })
}
