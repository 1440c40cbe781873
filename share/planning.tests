import random
import ./helpers { Step, round_of, take_step }
import ./hill { HalfMinutes, Spot }
import ./network { Landmark, PathDetails, Timing }

fn network_of(paths: List<Path>, size: Int) -> Network {
  landmarks =
    List.filled_by(size, id => Landmark { id, name: "{id}", spot: Spot { across: 0, height: 0 } })
  Network { landmarks, paths }
}

fn alley(ends: hill.Ends, forward: HalfMinutes?, back: HalfMinutes?) -> Path {
  Path {
    ends,
    details: PathDetails { name: "", kind: :alley },
    is_closed: false,
    forward: Timing { time: forward },
    back: Timing { time: back },
  }
}

fn planned(network: Network, round: Round) -> (List<LandmarkId>, Int, Int) {
  :planned(found) = plan(network, round) else never
  (found.parts.map(part => part.to), found.effort.untimed, found.effort.time)
}

test "an untimed leg counts each time that it's walked, and gives no total" {
  network = network_of([alley((0, 1), none, 2), alley((0, 2), 4, 4), alley((1, 3), 6, 6)], 4)
  var round = round_of([1, 2, 3])
  round.set_after(2, 1)
  round.set_after(3, 2)
  expect planned(network, round) == ([1, 2, 3, 0], 2, 24)
  :planned(found) = plan(network, round) else never
  expect found.effort.total() is none
  expect found.parts.map(part => part.effort.total()) == [none, 6, none, 8]
}

test "a wholly timed order wins, however slow" {
  network = network_of([alley((0, 1), 2, none), alley((0, 2), 1198, 1198)], 3)
  var round = round_of([1, 2])
  round.set_finish(:at_last_stop)
  expect planned(network, round) == ([2, 1], 0, 2398)
}

test "ten stops that are all alike go as they were entered" {
  network = network_of(List.filled_by(10, i => alley((0, i + 1), 3, 4)), 11)
  entered: List<LandmarkId> = [7, 2, 9, 10, 1, 5, 3, 8, 6, 4]
  expect planned(network, round_of(entered)) == (entered + [0], 0, 70)
}

test "each stop that's in the way is flagged with its own reason, and so is the finish" {
  stairs = Path { ..alley((0, 2), 2, 2), details: PathDetails { name: "", kind: :stairs } }
  closed = Path { ..alley((0, 3), 2, 2), is_closed: true }
  var round = round_of([9, 1, 2, 3])
  round.set_finish(:at(4))
  round.no_stairs = true
  expect plan(network_of([alley((0, 1), 2, 2), stairs, closed], 5), round) == :blocked([
    Flag { id: 9, obstacle: :removed },
    Flag { id: 2, obstacle: :stairs },
    Flag { id: 3, obstacle: :cut_off },
    Flag { id: 4, obstacle: :cut_off },
  ])
}

// ## Against trying every order

// Its times are few and small, so that orders often tie. Sometimes the last landmark has gone.
fn random_network(seed: Int) -> Network {
  var dice = random.new(seed)
  size = if dice.below(8) == 0 { 6 } else { 7 }
  (untimed_in_ten, joined_in_ten) = (dice.below(7), 4 + dice.below(5))
  var paths = List<Path>()
  for second in 0..size {
    for first in 0..second {
      if dice.below(10) >= joined_in_ten { continue }
      times = List.filled_by(2, _ => if dice.below(10) >= untimed_in_ten {
        HalfMinutes.of(2 + dice.below(3))
      } else {
        none
      })

      paths.push(Path {
        ..alley((first, second), times[0], times[1]),
        details: PathDetails { name: "", kind: if dice.below(4) == 0 { :stairs } else { :alley } },
        is_closed: dice.below(8) == 0,
      })
    }
  }

  network_of(paths, size)
}

// In the order that settles a tie.
fn every_order(stops: [Stop]) -> List<List<Stop>> {
  if stops.is_empty() { return [[]] }
  stops.flat_map(first => every_order(stops.filter(it => it != first)).map(rest => [first] + rest))
}

fn keeps_each_after(order: [Stop]) -> Bool {
  for i, stop in order {
    if order[i..].any(later => stop.after == later.id) { return false }
  }

  true
}

// What Routes shows, or none if it has no way.
fn routes_legs(network: Network, from: LandmarkId, to: LandmarkId, no_stairs: Bool) -> List<Leg>? {
  match directions.between(network, from, to, no_stairs) {
    :known(way) => way.legs()
    :untimed(legs, _) => legs
    :cut_off => none
  }
}

fn score(network: Network, legs: [Leg]) -> (Int, Int) {
  times = network.stretches(legs).map(stretch => stretch.timing.time)
  (times.count(time => time is none), times.sum(time => time else 0))
}

test "a plan is the first of the best orders, by the ways that Routes gives" (
  seed: u32,
  steps: List<Step>,
  no_stairs: Bool,
) {
  network = random_network(seed)
  var round = round_of([4, 1, 6, 2, 5])
  for step in steps { take_step(edit round, step) }
  round.no_stairs = no_stairs

  here = round.done.last() else round.start
  left = round.stops.filter(stop => not round.done.has(stop.id))
  finish: List<LandmarkId> = match round.finish {
    :at_start if not round.is_finish_done => [round.start]
    :at(id) if not round.is_finish_done => [id]
    else => []
  }

  flags = (left.map(stop => stop.id) + finish).filter_map(id => {
    if id >= network.landmarks.size { return Flag { id, obstacle: :removed } }
    if routes_legs(network, here, id, true) is not none { return none }
    if routes_legs(network, here, id, false) is none { return Flag { id, obstacle: :cut_off } }
    if no_stairs { Flag { id, obstacle: :stairs } } else { none }
  })

  if not flags.is_empty() {
    expect plan(network, round) == :blocked(flags)
    return
  }

  rounds = every_order(left).filter(order => keeps_each_after(order)).map(order => {
    hill.legs_of([here] + order.map(stop => stop.id) + finish)
      .map(hop => routes_legs(network, hop.from, hop.to, no_stairs) else never)
  })

  best = rounds.min_by(parts => score(network, parts.flat_map(legs => legs))) else never
  :planned(found) = plan(network, round) else never
  expect found.parts.map(part => part.legs) == best
  expect (found.effort.untimed, found.effort.time) == score(network, best.flat_map(legs => legs))
  for part in found.parts {
    expect (part.effort.untimed, part.effort.time) == score(network, part.legs)
  }
}
