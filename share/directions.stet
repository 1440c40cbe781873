// How to get from one landmark to another, as far as the learned times can say.
import ./hill { HalfMinutes, LandmarkId, Leg, most_minutes }
import ./network { Network, Path, Stretch }
import ./quickest { Link, Way }

// How many legs have no time, and the half minutes of the rest. The first counts before the second.
pub data Effort { untimed: Int, time: Int }

pub Effort is Ordered

pub fn Effort.plus(self, other: Effort) -> Effort {
  Effort { untimed: @untimed + other.untimed, time: @time + other.time }
}

pub fn Effort.total(self) -> HalfMinutes? {
  claim if result is some(total) { @untimed == 0 and total == @time } else { @untimed != 0 }

  if @untimed == 0 { HalfMinutes(@time) } else { none }
}

pub type Directions =
  | known(Way)  // Its costs are in half minutes.
  | untimed(List<Leg>, Effort)  // Every way has a leg with no time, and this has the fewest.
  | cut_off  // Every way has a path that can't be used, or there's no way at all.

pub fn between(
  network: Network,
  start: LandmarkId,
  end: LandmarkId,
  no_stairs: Bool,
) -> Directions {
  claim is_answer(network.paths, no_stairs, start, end, result)

  to_each(network, start, [end], no_stairs)[0]
}

// One search finds the ways to all of these ends, so a round doesn't need one for each pair. It
// takes only timed legs, and a second search tries the rest if an end is still out of reach.
pub fn to_each(
  network: Network,
  start: LandmarkId,
  ends: [LandmarkId],
  no_stairs: Bool,
) -> List<Directions> {
  claim result.size == ends.size
  claim every i, found in result { is_answer(network.paths, no_stairs, start, ends[i], found) }

  known = quickest.ways_from(known_links(network.paths, no_stairs), start)
  untimed_cost = cost_of_untimed_leg(network.paths)
  hopeful = if ends.all(end => known.has(end)) {
    Map<LandmarkId, Way>()
  } else {
    quickest.ways_from(hopeful_links(network.paths, no_stairs, untimed_cost), start)
  }

  var found = List<Directions>()
  for at, end in ends {
    invariant found.size == at
    invariant every i, it in found { is_answer(network.paths, no_stairs, start, ends[i], it) }

    if known.get(end) is some(way) {
      proof route_is_a_walk(network.paths, no_stairs, way.links, way.legs(), start, end)
      found.push(:known(way))
    } else if hopeful.get(end) is some(way) {
      proof route_is_a_walk(network.paths, no_stairs, way.links, way.legs(), start, end)
      found.push(:untimed(way.legs(), effort_of(way.links, untimed_cost)))
    } else {
      prove every legs: List<Leg> { not is_walk(network.paths, no_stairs, legs, start, end) } by {
        walks_stay_in(network.paths, no_stairs, hopeful, legs, start, end)
      }

      found.push(:cut_off)
    }
  }

  found
}

// The usable legs that have a time.
fn known_links(paths: [Path], no_stairs: Bool) -> List<Link> {
  claim every link: Link { result.has(link) == is_known(paths, no_stairs, link) }

  var links = List<Link>()
  for path in paths {
    if is_barred(path, no_stairs) { continue }
    (first, second) = path.ends
    if path.forward.time is some(cost) { links.push(Link { from: first, to: second, cost }) }
    if path.back.time is some(cost) { links.push(Link { from: second, to: first, cost }) }
  }

  links
}

// Every usable leg, with a time or not.
fn hopeful_links(paths: [Path], no_stairs: Bool, untimed_cost: Size) -> List<Link> {
  claim every link in result {
    is_joined(paths, no_stairs, link.from, link.to)
      and (link.cost == untimed_cost or is_known(paths, no_stairs, link))
  }

  claim every path in paths {
    if is_usable(path, no_stairs) {
      (any link in result { (link.from, link.to) == path.ends })
        and (any link in result { (link.to, link.from) == path.ends })
    }
  }

  paths.filter(path => not is_barred(path, no_stairs)).flat_map(path => [
    Link { from: path.ends.0, to: path.ends.1, cost: path.forward.time else untimed_cost },
    Link { from: path.ends.1, to: path.ends.0, cost: path.back.time else untimed_cost },
  ])
}

fn is_barred(path: Path, no_stairs: Bool) -> Bool {
  path.is_closed or (no_stairs and path.details.kind is :stairs)
}

// In half minutes. A leg's time is a difference between two trips, so it's less than
// `most_minutes`, as `Evidence.median` claims, and a quickest way takes no path twice. So this is
// more than all of a way's timed legs together, and the search takes as few untimed legs as it can.
// It's never shown.
fn cost_of_untimed_leg(paths: [Path]) -> Size { paths.size * 2 * most_minutes }

// This tells an untimed leg by its cost, since every timed one costs less.
fn effort_of(links: [Link], untimed_cost: Size) -> Effort {
  Effort {
    untimed: links.count(link => link.cost == untimed_cost),
    time: links.sum(link => if link.cost == untimed_cost { 0 } else { link.cost }),
  }
}

// Whether there's a way, but only by stairs.
pub fn needs_stairs(network: Network, start: LandmarkId, end: LandmarkId) -> Bool {
  claim result
    == (can_reach(network.paths, false, start, end)
      and not can_reach(network.paths, true, start, end))

  between(network, start, end, true) is :cut_off
    and between(network, start, end, false) is not :cut_off
}

// ## What an answer has to be

// A route is given a time just when there's one whose legs all have a time, and none is quicker.
// Otherwise a way is offered if there's any. Either way, it takes only usable paths.
pub spec fn is_answer(
  paths: [Path],
  no_stairs: Bool,
  start: LandmarkId,
  end: LandmarkId,
  found: Directions,
) -> Bool {
  is_right = match found {
    :known(way) => is_known_route(paths, no_stairs, way.links, start, end)
      and way.cost == quickest.cost_of(way.links)
    :untimed(legs, effort) => is_walk(paths, no_stairs, legs, start, end) and effort.untimed > 0
    :cut_off => true
  }

  is_right
    and (found is :cut_off) != can_reach(paths, no_stairs, start, end)
    and every other: List<Link> {
      if is_known_route(paths, no_stairs, other, start, end) {
        found is :known(way) and way.cost <= quickest.cost_of(other)
      }
    }
}

pub spec fn is_known_route(
  paths: [Path],
  no_stairs: Bool,
  way: [Link],
  start: LandmarkId,
  end: LandmarkId,
) -> Bool {
  quickest.is_chain(way, start, end) and every link in way { is_known(paths, no_stairs, link) }
}

// Whether the link is a leg of a usable path, and costs the time that was learned in its direction.
spec fn is_known(paths: [Path], no_stairs: Bool, link: Link) -> Bool {
  any path in paths {
    is_usable(path, no_stairs)
      and ((path.ends == (link.from, link.to) and path.forward.time == link.cost)
        or (path.ends == (link.to, link.from) and path.back.time == link.cost))
  }
}

pub spec fn can_reach(paths: [Path], no_stairs: Bool, start: LandmarkId, end: LandmarkId) -> Bool {
  any legs: List<Leg> { is_walk(paths, no_stairs, legs, start, end) }
}

// Whether the legs lead from `start` to `end`, and each is along a usable path.
pub spec fn is_walk(
  paths: [Path],
  no_stairs: Bool,
  legs: [Leg],
  start: LandmarkId,
  end: LandmarkId,
) -> Bool {
  last = legs.last() else return start == end
  last.to == end
    and is_joined(paths, no_stairs, last.from, last.to)
    and is_walk(paths, no_stairs, legs[..legs.size - 1], start, last.from)
}

spec fn is_joined(paths: [Path], no_stairs: Bool, from: LandmarkId, to: LandmarkId) -> Bool {
  any path in paths {
    is_usable(path, no_stairs) and (path.ends == (from, to) or path.ends == (to, from))
  }
}

spec fn is_usable(path: Path, no_stairs: Bool) -> Bool {
  not path.is_closed and (path.details.kind is :alley or not no_stairs)
}

// The page lists a known route's legs beside its total. Each is usable, and has the time of the
// direction that's walked, and together they make the total. Nothing calls this.
pub fn listed_legs_add_up(
  network: Network,
  start: LandmarkId,
  end: LandmarkId,
  no_stairs: Bool,
) -> ProofOnly<Bool> {
  claim result

  :known(way) = between(network, start, end, no_stairs) else return proof_only(true)
  listed = network.stretches(way.legs())
  proof_only(not network.is_sound() or adds_up(network, no_stairs, listed, way))
}

spec fn adds_up(network: Network, no_stairs: Bool, listed: [Stretch], way: Way) -> Bool {
  listed.size == way.links.size
    and listed.sum(stretch => stretch.timing.time else 0) == way.cost
    and every i, stretch in listed {
      link = way.links[i]
      network.is_stretch_of(stretch, Leg { from: link.from, to: link.to })
        and is_usable(stretch.path, no_stairs)
        and stretch.timing.time == link.cost
    }
}

// ## Lemmas

pub spec fn are_legs_of(legs: [Leg], way: [Link]) -> Bool {
  legs.size == way.size and every i, leg in legs { leg.from == way[i].from and leg.to == way[i].to }
}

pub proof fn route_is_a_walk(
  paths: [Path],
  no_stairs: Bool,
  way: [Link],
  legs: [Leg],
  start: LandmarkId,
  end: LandmarkId,
) {
  require are_legs_of(legs, way) and quickest.is_chain(way, start, end)
  require every link in way { is_joined(paths, no_stairs, link.from, link.to) }
  claim is_walk(paths, no_stairs, legs, start, end) and can_reach(paths, no_stairs, start, end)

  if way.last() is some(last) {
    route_is_a_walk(paths, no_stairs, way[..way.size - 1], legs[..way.size - 1], start, last.from)
  }
}

// If a set of landmarks has the start, and no usable path leads out of it, no walk does.
proof fn walks_stay_in(
  paths: [Path],
  no_stairs: Bool,
  reached: Map<LandmarkId, Way>,
  legs: [Leg],
  start: LandmarkId,
  end: LandmarkId,
) {
  require reached.has(start) and every path in paths {
    if is_usable(path, no_stairs) { reached.has(path.ends.0) == reached.has(path.ends.1) }
  }

  claim if is_walk(paths, no_stairs, legs, start, end) { reached.has(end) }

  if legs.last() is some(last) {
    walks_stay_in(paths, no_stairs, reached, legs[..legs.size - 1], start, last.from)
  }
}
