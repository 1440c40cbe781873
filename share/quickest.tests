import graph

fn link(from: LandmarkId, to: LandmarkId, cost: Size) -> Link { Link { from, to, cost } }

fn find(links: [Link], start: LandmarkId, end: LandmarkId) -> Way? {
  ways_from(links, start).get(end)
}

test "more links can be quicker than fewer, and a link goes only one way" {
  links = [link(3, 4, 2), link(1, 4, 7), link(2, 3, 2), link(1, 2, 2)]
  expect find(links, 1, 4) == Way { links: [link(1, 2, 2), link(2, 3, 2), link(3, 4, 2)], cost: 6 }
  expect find(links, 4, 1) is none
  expect find([], 1, 2) is none
}

type Place = Int where 0 <= it <= 5

test "the search agrees with the library's" (
  drawn: List<(Place, Place, u8)>,
  start: Place,
  end: Place,
) {
  links = drawn.map(((from, to, cost)) => link(from, to, cost))
  theirs = graph.Network.from_edges(6, links.map(it => (it.from, it.to))) else never
  expect find(links, start, end)?.cost
    == theirs.shortest_path(start, end, links.map(it => u32(it.cost)))?.cost
}
