// The quickest ways from one landmark to the others, along one-way links that each have a cost.
import ./hill { LandmarkId, Leg }

pub data Link { from: LandmarkId, to: LandmarkId, cost: Size }

pub data Way { links: List<Link>, cost: Int }

pub fn Way.legs(self) -> List<Leg> {
  claim result.size == @links.size
  claim every i, leg in result { leg.from == @links[i].from and leg.to == @links[i].to }

  @links.map(link => Leg { from: link.from, to: link.to })
}

// Whether the first link begins at `start`, each other begins where the one before it ends, and the
// last ends at `end`.
pub spec fn is_chain(way: [Link], start: LandmarkId, end: LandmarkId) -> Bool {
  last = way.last() else return start == end
  last.to == end and is_chain(way[..way.size - 1], start, last.from)
}

spec fn leads(links: [Link], way: [Link], start: LandmarkId, end: LandmarkId) -> Bool {
  is_chain(way, start, end) and every link in way { links.has(link) }
}

pub spec fn cost_of(way: [Link]) -> Int { way.sum(link => link.cost) }

// Returns a way to each landmark that can be reached.
pub fn ways_from(links: [Link], start: LandmarkId) -> Map<LandmarkId, Way> {
  claim every end, way in result {
    leads(links, way.links, start, end) and way.cost == cost_of(way.links)
  }

  // If there's any way at all, one is found, and none costs less.
  claim every end: LandmarkId {
    every other: List<Link> {
      if leads(links, other, start, end) {
        result.get(end) is some(way) and way.cost <= cost_of(other)
      }
    }
  }

  // No link leads out of what's reached.
  claim result.has(start)
    and every link in links { result.has(link.to) or not result.has(link.from) }

  best = best_ways(links, start)
  prove every end: LandmarkId {
    every other: List<Link> {
      if leads(links, other, start, end) {
        best.get(end) is some(way) and way.cost <= cost_of(other)
      }
    }
  } by {
    none_is_better(links, best, other, start, end)
  }

  best
}

// This is Bellman and Ford's search, which extends the ways that it has until none gets better.
fn best_ways(links: [Link], start: LandmarkId) -> Map<LandmarkId, Way> {
  claim are_ways(links, result, start)
  claim every link in links { is_settled(result, link) }

  var best = Map<LandmarkId, Way>()
  best[start] = Way { links: [], cost: 0 }
  loop {
    invariant are_ways(links, best, start)

    var is_improved = false
    for at, link in links {
      invariant are_ways(links, best, start)
      invariant is_improved or every done in links[..at] { is_settled(best, done) }

      so_far = best.get(link.from) else continue
      cost = so_far.cost + link.cost
      if best.get(link.to) is some(known) and known.cost <= cost { continue }
      best[link.to] = Way { links: so_far.links + [link], cost }
      is_improved = true
    }

    if not is_improved { return best }
  }
}

spec fn are_ways(links: [Link], best: Map<LandmarkId, Way>, start: LandmarkId) -> Bool {
  best.get(start)?.cost == 0 and every end, way in best {
    leads(links, way.links, start, end) and way.cost == cost_of(way.links) and way.cost >= 0
  }
}

// Whether taking this link improves nothing.
spec fn is_settled(best: Map<LandmarkId, Way>, link: Link) -> Bool {
  so_far = best.get(link.from) else return true
  best.get(link.to) is some(known) and known.cost <= so_far.cost + link.cost
}

// If no single link improves on the best ways, then no chain of links does.
proof fn none_is_better(
  links: [Link],
  best: Map<LandmarkId, Way>,
  other: [Link],
  start: LandmarkId,
  end: LandmarkId,
) {
  require best.get(start)?.cost == 0 and every link in links { is_settled(best, link) }
  claim if leads(links, other, start, end) {
    best.get(end) is some(way) and way.cost <= cost_of(other)
  }

  if other.last() is some(last) {
    none_is_better(links, best, other[..other.size - 1], start, last.from)
  }
}
