// The plan for what's left of a round, on the map as it is now.
import ./directions { Directions, Effort, can_reach, is_known_route }
import ./hill { LandmarkId, Leg }
import ./network { Network, Path }
import ./ordering { Efforts, effort_along, is_order_of }
import ./quickest { Link, cost_of }
import ./round { Round, Stop, ends_for, ends_of }

pub data Part { from: LandmarkId, to: LandmarkId, legs: List<Leg>, effort: Effort }

// There's a part to each stop in `order`, and then one to the finish, if there is one.
pub data Plan { order: List<Stop>, parts: List<Part>, effort: Effort }

pub type Obstacle = removed | cut_off | stairs

pub data Flag { key id: LandmarkId, obstacle: Obstacle }

pub type Outlook = planned(Plan) | blocked(List<Flag>)

// What a plan is asked for: to go from `here` to each stop that's `left`, and then to any finish.
data Errand { here: LandmarkId, left: List<Stop>, finish: LandmarkId?, no_stairs: Bool }

// By where each begins and ends.
type Parts = Map<(LandmarkId, LandmarkId), Part>

pub fn plan(network: Network, round: Round) -> Outlook {
  claim if result is :planned(found) {
    asked = Errand {
      here: round.here(),
      left: round.left(),
      finish: round.finish_left(),
      no_stairs: round.no_stairs,
    }

    keeps_to(network.paths, asked, found) and is_unbeaten(network.paths, asked, found.effort)
  }

  // There's no plan just when something's in the way, and then each such place is flagged.
  claim if result is :blocked(flags) { not flags.is_empty() }
  claim every flag: Flag {
    (result is :blocked(flags) and flags.has(flag))
      == (ends_for(round.left(), round.finish_left()).has(flag.id)
        and obstacle_to(network, round.no_stairs, round.here(), flag.id) == flag.obstacle)
  }

  flags = flags_for(network, round.no_stairs, round.here(), round.ends_left())
  if not flags.is_empty() { return :blocked(flags) }
  :planned(best_plan(network, Errand {
    here: round.here(),
    left: round.left(),
    finish: round.finish_left(),
    no_stairs: round.no_stairs,
  }))
}

fn flags_for(
  network: Network,
  no_stairs: Bool,
  here: LandmarkId,
  ends: [LandmarkId],
) -> List<Flag> {
  claim every flag: Flag {
    result.has(flag)
      == (ends.has(flag.id) and obstacle_to(network, no_stairs, here, flag.id) == flag.obstacle)
  }

  var flags = List<Flag>()
  for i, found in directions.to_each(network, here, ends, no_stairs) {
    invariant every flag: Flag {
      flags.has(flag)
        == (ends[..i].has(flag.id)
          and obstacle_to(network, no_stairs, here, flag.id) == flag.obstacle)
    }

    id = ends[i]
    if network.landmark(id) is none {
      flags.push(Flag { id, obstacle: :removed })
    } else if found is :cut_off {
      is_stairs = no_stairs and directions.needs_stairs(network, here, id)
      flags.push(Flag { id, obstacle: if is_stairs { :stairs } else { :cut_off } })
    }
  }

  flags
}

fn best_plan(network: Network, errand: Errand) -> Plan {
  claim keeps_to(network.paths, errand, result)
  claim is_unbeaten(network.paths, errand, result.effort)

  Errand { here, left, finish, no_stairs } = errand
  places = [here] + ends_of(left, finish)
  (parts, efforts) = parts_between(network, no_stairs, places)
  tour = ordering.best(efforts, here, left, finish)
  chosen = parts_along(parts, here, ends_of(tour.order, finish))
  proof efforts_add_up(efforts, chosen, here, ends_for(tour.order, finish))
  prove tour.effort.untimed >= 0
  prove every order: List<Stop> {
    every ways: List<List<Link>> {
      if is_order_of(order, left)
          and are_known_routes(network.paths, no_stairs, ways, here, ends_for(order, finish)) {
        tour.effort.untimed == 0 and tour.effort.time <= ways.sum(way => cost_of(way))
      }
    }
  } by {
    same_ends(order, left, finish)
    routes_are_no_quicker(
      network.paths,
      no_stairs,
      parts,
      efforts,
      places,
      ways,
      here,
      ends_for(order, finish),
    )
  }

  Plan { order: tour.order, parts: chosen, effort: tour.effort }
}

fn parts_between(network: Network, no_stairs: Bool, places: [LandmarkId]) -> (Parts, Efforts) {
  claim are_listed(network.paths, no_stairs, result.0, result.1)
  claim every from in places {
    every to in places { result.0.has((from, to)) }
  }

  var parts = Parts(), efforts = Efforts()
  for at, from in places {
    invariant are_listed(network.paths, no_stairs, parts, efforts)
    invariant every done in places[..at] {
      every to in places { parts.has((done, to)) }
    }

    for i, found in directions.to_each(network, from, places, no_stairs) {
      invariant are_listed(network.paths, no_stairs, parts, efforts)
      invariant every done in places[..at] {
        every to in places { parts.has((done, to)) }
      }

      invariant every to in places[..i] { parts.has((from, to)) }

      part = part_along(found, from, places[i])
      proof answer_is_quickest(network.paths, no_stairs, found, part)
      efforts[(from, places[i])] = part.effort
      parts[(from, places[i])] = part
    }
  }

  (parts, efforts)
}

fn part_along(found: Directions, from: LandmarkId, to: LandmarkId) -> Part {
  match found {
    :known(way) => Part {
      from,
      to,
      legs: way.legs(),
      effort: Effort { untimed: 0, time: way.cost },
    }
    :untimed(legs, effort) => Part { from, to, legs, effort }
    :cut_off => panic("paths go both ways, so places that one place reaches all reach each other")
  }
}

fn parts_along(parts: Parts, here: LandmarkId, ends: [LandmarkId]) -> List<Part> {
  claim result.size == ends.size
  claim every i, part in result { parts.get((setting_off(here, ends, i), ends[i])) == part }

  hops = hill.legs_of([here] + ends)
  hops.map(hop => parts.get((hop.from, hop.to)) else panic("every pair has a part"))
}

// ## What a plan has to be

// It makes each stop that's left just once, keeps each "after", and then goes to the finish. It
// takes only usable legs, and has a total just when each of its parts has one.
spec fn keeps_to(paths: [Path], errand: Errand, found: Plan) -> Bool {
  Errand { here, left, finish, no_stairs } = errand
  Plan { order, parts, effort } = found
  is_order_of(order, left)
    and goes_by(parts, here, ends_for(order, finish))
    and (every part in parts { is_quickest(paths, no_stairs, part) })
    and (effort.untimed == 0) == (every part in parts { part.effort.untimed == 0 })
    and effort.untimed == parts.sum(part => part.effort.untimed)
    and effort.time == parts.sum(part => part.effort.time)
}

// If any round of these stops has only timed, usable legs, this is a total, and is no greater.
spec fn is_unbeaten(paths: [Path], errand: Errand, effort: Effort) -> Bool {
  Errand { here, left, finish, no_stairs } = errand
  every order: List<Stop> {
    every ways: List<List<Link>> {
      if is_order_of(order, left)
          and are_known_routes(paths, no_stairs, ways, here, ends_for(order, finish)) {
        effort.untimed == 0 and effort.time <= ways.sum(way => cost_of(way))
      }
    }
  }
}

// Where the part to one of these ends begins.
spec fn setting_off(here: LandmarkId, ends: [LandmarkId], i: Int) -> LandmarkId {
  require 0 <= i < ends.size

  if i == 0 { here } else { ends[i - 1] }
}

spec fn goes_by(parts: [Part], here: LandmarkId, ends: [LandmarkId]) -> Bool {
  parts.size == ends.size and every i, part in parts {
    part.from == setting_off(here, ends, i) and part.to == ends[i]
  }
}

spec fn are_known_routes(
  paths: [Path],
  no_stairs: Bool,
  ways: [List<Link>],
  here: LandmarkId,
  ends: [LandmarkId],
) -> Bool {
  ways.size == ends.size and every i, way in ways {
    is_known_route(paths, no_stairs, way, setting_off(here, ends, i), ends[i])
  }
}

// The part takes usable legs. It has a total only if they all have times, which add up to that, and
// no known route is quicker.
spec fn is_quickest(paths: [Path], no_stairs: Bool, part: Part) -> Bool {
  Part { from, to, legs, effort } = part
  is_timed = any way: List<Link> {
    directions.are_legs_of(legs, way)
      and is_known_route(paths, no_stairs, way, from, to)
      and effort.time == cost_of(way)
  }

  directions.is_walk(paths, no_stairs, legs, from, to)
    and (effort.untimed > 0 or (effort.untimed == 0 and is_timed))
    and every other: List<Link> {
      if is_known_route(paths, no_stairs, other, from, to) {
        effort.untimed == 0 and effort.time <= cost_of(other)
      }
    }
}

spec fn obstacle_to(
  network: Network,
  no_stairs: Bool,
  here: LandmarkId,
  id: LandmarkId,
) -> Obstacle? {
  if not network.has_landmark(id) { return :removed }
  if can_reach(network.paths, no_stairs, here, id) { return none }
  if can_reach(network.paths, false, here, id) { :stairs } else { :cut_off }
}

// Leave at and the door minutes make no difference to the order, the parts or the total.
pub proof fn ignores_the_clock(network: Network, one: Round, other: Round) {
  require one.start == other.start and one.finish == other.finish and one.stops == other.stops
  require one.done == other.done and one.is_finish_done == other.is_finish_done
  require one.no_stairs == other.no_stairs
  claim plan(network, one) == plan(network, other)
}

// ## Lemmas

spec fn are_listed(paths: [Path], no_stairs: Bool, parts: Parts, efforts: Efforts) -> Bool {
  every key, part in parts {
    key == (part.from, part.to)
      and efforts.get(key) == part.effort
      and is_quickest(paths, no_stairs, part)
  }
}

proof fn answer_is_quickest(paths: [Path], no_stairs: Bool, found: Directions, part: Part) {
  require directions.is_answer(paths, no_stairs, part.from, part.to, found)
  require match found {
    :known(way) => directions.are_legs_of(part.legs, way.links)
      and part.effort.untimed == 0
      and part.effort.time == way.cost
    :untimed(legs, effort) => part.legs == legs and part.effort == effort
    :cut_off => false
  }

  claim is_quickest(paths, no_stairs, part)

  if found is :known(way) {
    directions.route_is_a_walk(paths, no_stairs, way.links, part.legs, part.from, part.to)
  }
}

proof fn efforts_add_up(efforts: Efforts, chosen: [Part], here: LandmarkId, ends: [LandmarkId]) {
  require chosen.size == ends.size
  require every i, part in chosen {
    efforts.get((setting_off(here, ends, i), ends[i])) == part.effort
  }

  claim effort_along(efforts, here, ends)
    == (chosen.sum(part => part.effort.untimed), chosen.sum(part => part.effort.time))

  if ends.size > 0 { efforts_add_up(efforts, chosen[1..], ends[0], ends[1..]) }
}

proof fn same_ends(order: [Stop], left: [Stop], finish: LandmarkId?) {
  require is_permutation(order, left)
  claim every end in ends_for(order, finish) { ends_for(left, finish).has(end) }
}

proof fn routes_are_no_quicker(
  paths: [Path],
  no_stairs: Bool,
  parts: Parts,
  efforts: Efforts,
  places: [LandmarkId],
  ways: [List<Link>],
  here: LandmarkId,
  ends: [LandmarkId],
) {
  require are_listed(paths, no_stairs, parts, efforts)
  require every from in places {
    every to in places { parts.has((from, to)) }
  }

  require places.has(here) and every end in ends { places.has(end) }
  require are_known_routes(paths, no_stairs, ways, here, ends)
  claim effort_along(efforts, here, ends).0 == 0
  claim effort_along(efforts, here, ends).1 <= ways.sum(way => cost_of(way))

  if ends.size > 0 {
    prove parts.has((here, ends[0])) and is_known_route(paths, no_stairs, ways[0], here, ends[0])
    routes_are_no_quicker(paths, no_stairs, parts, efforts, places, ways[1..], ends[0], ends[1..])
  }
}
