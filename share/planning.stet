// The plan for what's left of a round, on the map as it is now.
import ./directions { Directions, Effort }
import ./hill { LandmarkId, Leg }
import ./network { Network }
import ./ordering
import ./round { Round, Stop, ends_of }

pub data Part { from: LandmarkId, to: LandmarkId, legs: List<Leg>, effort: Effort }

// There's a part to each stop in `order`, and then one to the finish, if there is one.
pub data Plan { order: List<Stop>, parts: List<Part>, effort: Effort }

pub type Obstacle = removed | cut_off | stairs

pub data Flag { key id: LandmarkId, obstacle: Obstacle }

pub type Outlook = planned(Plan) | blocked(List<Flag>)

pub fn plan(network: Network, round: Round) -> Outlook {
  (here, left, finish) = (round.here(), round.left(), round.finish_left())
  ends = round.ends_left()
  flags = flags_for(network, round.no_stairs, here, ends)
  if not flags.is_empty() { return :blocked(flags) }

  parts = parts_between(network, round.no_stairs, [here] + ends_of(left, none), ends)
  efforts = Map.of(parts.values(), part => ((part.from, part.to), part.effort))
  tour = ordering.best(efforts, here, left, finish)
  hops = hill.legs_of([here] + ends_of(tour.order, finish))
  chosen = hops.map(hop => parts.get((hop.from, hop.to)) else panic("every pair has a part"))
  :planned(Plan { order: tour.order, parts: chosen, effort: tour.effort })
}

fn flags_for(
  network: Network,
  no_stairs: Bool,
  here: LandmarkId,
  ends: [LandmarkId],
) -> List<Flag> {
  var flags = List<Flag>()
  for i, found in directions.to_each(network, here, ends, no_stairs) {
    id = ends[i]
    if network.landmark(id) is none {
      flags.push(Flag { id, obstacle: :removed })
    } else if found is :cut_off {
      is_stairs = no_stairs and directions.needs_stairs(network, here, id)
      flags.push(Flag { id, obstacle: if is_stairs { :stairs } else { :cut_off } })
    }
  }

  flags
}

fn parts_between(
  network: Network,
  no_stairs: Bool,
  starts: [LandmarkId],
  ends: [LandmarkId],
) -> Map<(LandmarkId, LandmarkId), Part> {
  var parts = Map<(LandmarkId, LandmarkId), Part>()
  for from in starts {
    for i, found in directions.to_each(network, from, ends, no_stairs) {
      parts[(from, ends[i])] = part_along(found, from, ends[i])
    }
  }

  parts
}

fn part_along(found: Directions, from: LandmarkId, to: LandmarkId) -> Part {
  match found {
    :known(way) => Part {
      from,
      to,
      legs: way.legs(),
      effort: Effort { untimed: 0, time: way.cost },
    }
    :untimed(legs, effort) => Part { from, to, legs, effort }
    :cut_off => panic("paths go both ways, so places that one place reaches all reach each other")
  }
}
