// How to get from one landmark to another, as far as the learned times can say.
import ./hill { LandmarkId, Leg, most_minutes }
import ./network { Network, Path, Stretch }
import ./quickest { Link, Way }

pub type Directions =
  | known(Way)                // Its costs are in half minutes.
  | untimed(legs: List<Leg>)  // Every way has a leg with no time, and this has the fewest.
  | cut_off                   // Every way has a path that can't be used, or there's no way at all.

pub fn between(
  network: Network,
  start: LandmarkId,
  end: LandmarkId,
  no_stairs: Bool,
) -> Directions {
  claim if result is :known(way) {
    is_known_route(network.paths, no_stairs, way.links, start, end)
      and way.cost == quickest.cost_of(way.links)
  }

  // If there's any known route, one is found, and none is quicker.
  claim every other: List<Link> {
    if is_known_route(network.paths, no_stairs, other, start, end) {
      result is :known(way) and way.cost <= quickest.cost_of(other)
    }
  }

  if quickest.find(known_links(network.paths, no_stairs), start, end) is some(way) {
    return :known(way)
  }

  way = quickest.find(hopeful_links(network.paths, no_stairs), start, end) else return :cut_off
  :untimed(way.legs())
}

// The page lists a known route's legs beside its total. Each is usable, and has the time of the
// direction that's walked, and together they make the total. Nothing calls this.
pub fn listed_legs_add_up(
  network: Network,
  start: LandmarkId,
  end: LandmarkId,
  no_stairs: Bool,
) -> ProofOnly<Bool> {
  claim result

  :known(way) = between(network, start, end, no_stairs) else return proof_only(true)
  listed = network.stretches(way.legs())
  proof_only(not network.is_sound() or adds_up(network, no_stairs, listed, way))
}

spec fn adds_up(network: Network, no_stairs: Bool, listed: [Stretch], way: Way) -> Bool {
  listed.size == way.links.size
    and listed.sum(stretch => stretch.timing.time else 0) == way.cost
    and every i, stretch in listed {
      link = way.links[i]
      network.is_stretch_of(stretch, Leg { from: link.from, to: link.to })
        and is_usable(stretch.path, no_stairs)
        and stretch.timing.time == link.cost
    }
}

spec fn is_known_route(
  paths: [Path],
  no_stairs: Bool,
  way: [Link],
  start: LandmarkId,
  end: LandmarkId,
) -> Bool {
  quickest.is_chain(way, start, end) and every link in way { is_known(paths, no_stairs, link) }
}

spec fn is_usable(path: Path, no_stairs: Bool) -> Bool {
  not path.is_closed and (path.details.kind is :alley or not no_stairs)
}

// Whether the link is a leg of a usable path, and costs the time that was learned in its direction.
spec fn is_known(paths: [Path], no_stairs: Bool, link: Link) -> Bool {
  any path in paths {
    is_usable(path, no_stairs)
      and ((path.ends == (link.from, link.to) and path.forward.time == link.cost)
        or (path.ends == (link.to, link.from) and path.back.time == link.cost))
  }
}

fn is_barred(path: Path, no_stairs: Bool) -> Bool {
  path.is_closed or (no_stairs and path.details.kind is :stairs)
}

fn known_links(paths: [Path], no_stairs: Bool) -> List<Link> {
  claim every link: Link { result.has(link) == is_known(paths, no_stairs, link) }

  var links = List<Link>()
  for path in paths {
    if is_barred(path, no_stairs) { continue }
    (first, second) = path.ends
    if path.forward.time is some(cost) { links.push(Link { from: first, to: second, cost }) }
    if path.back.time is some(cost) { links.push(Link { from: second, to: first, cost }) }
  }

  links
}

// Every usable leg. One with no time costs more than all the others together, so that a way has as
// few as it can. That cost is never shown.
fn hopeful_links(paths: [Path], no_stairs: Bool) -> List<Link> {
  untimed_cost = paths.size * 2 * most_minutes
  paths.filter(path => not is_barred(path, no_stairs)).flat_map(path => [
    Link { from: path.ends.0, to: path.ends.1, cost: path.forward.time else untimed_cost },
    Link { from: path.ends.1, to: path.ends.0, cost: path.back.time else untimed_cost },
  ])
}
