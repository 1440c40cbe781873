// The best order for a round's stops, given the effort of going from each place to each other.
import ./directions { Effort }
import ./hill { LandmarkId }
import ./round { Stop, ends_for }

// By where each part begins and ends.
pub type Efforts = Map<(LandmarkId, LandmarkId), Effort>

pub data Tour { order: List<Stop>, effort: Effort }

// The best way on from a place, by that place and the stops that are still to be made.
type Solved = Map<(LandmarkId, List<Stop>), Tour>

// Whether the order makes each of these stops once, and none before the one that it comes after.
pub spec fn is_order_of(order: [Stop], left: [Stop]) -> Bool {
  is_permutation(order, left) and every i, stop in order {
    every j in i..order.size { stop.after != order[j].id }
  }
}

// The untimed legs and the time of going from here to each of these ends in turn.
pub spec fn effort_along(efforts: Efforts, here: LandmarkId, ends: [LandmarkId]) -> (Int, Int) {
  next = ends.first() else return (0, 0)
  rest = effort_along(efforts, next, ends[1..])
  first = efforts.get((here, next)) else return rest
  (first.untimed + rest.0, first.time + rest.1)
}

spec fn is_tour(
  efforts: Efforts,
  here: LandmarkId,
  left: [Stop],
  finish: LandmarkId?,
  tour: Tour,
) -> Bool {
  is_order_of(tour.order, left)
    and (tour.effort.untimed, tour.effort.time)
      == effort_along(efforts, here, ends_for(tour.order, finish))
}

spec fn is_no_worse(
  efforts: Efforts,
  here: LandmarkId,
  other: [Stop],
  finish: LandmarkId?,
  effort: Effort,
) -> Bool {
  (effort.untimed, effort.time) <= effort_along(efforts, here, ends_for(other, finish))
}

pub spec fn is_best(
  efforts: Efforts,
  here: LandmarkId,
  left: [Stop],
  finish: LandmarkId?,
  tour: Tour,
) -> Bool {
  is_tour(efforts, here, left, finish, tour) and every other: List<Stop> {
    if is_order_of(other, left) { is_no_worse(efforts, here, other, finish, tour.effort) }
  }
}

spec fn are_best(efforts: Efforts, finish: LandmarkId?, solved: Solved) -> Bool {
  every key, tour in solved { is_best(efforts, key.0, key.1, finish, tour) }
}

// Of equal orders, this takes the one whose first stop is earliest in `left`, and so on.
pub fn best(efforts: Efforts, here: LandmarkId, left: List<Stop>, finish: LandmarkId?) -> Tour {
  claim is_best(efforts, here, left, finish, result)

  var solved = Solved()
  best_from(efforts, here, left, finish, edit solved)
}

// This is Held and Karp's search. Ten stops have millions of orders, but the best way on from one
// depends only on which are left, so there are about 5,000 answers to work out.
fn best_from(
  efforts: Efforts,
  here: LandmarkId,
  left: List<Stop>,
  finish: LandmarkId?,
  edit solved: Solved,
) -> Tour {
  proved require are_best(efforts, finish, solved)
  claim is_best(efforts, here, left, finish, result) and are_best(efforts, finish, solved)

  if left.is_empty() {
    end = finish else return Tour { order: [], effort: Effort { untimed: 0, time: 0 } }
    return Tour { order: [], effort: effort_between(efforts, here, end) }
  }

  if solved.get((here, copy left)) is some(tour) { return tour }

  var so_far: Tour? = none
  for at, next in left {
    invariant are_best(efforts, finish, solved)
    invariant if so_far is some(tour) { is_tour(efforts, here, left, finish, tour) }
    invariant every other: List<Stop> {
      if is_order_of(other, left) and left[..at].has(other[0]) {
        so_far is some(tour) and is_no_worse(efforts, here, other, finish, tour.effort)
      }
    }

    if left.any(other => next.after == other.id) { continue }
    rest = best_from(efforts, next.id, left[..at] + left[at + 1..], finish, edit solved)
    effort = effort_between(efforts, here, next.id).plus(rest.effort)
    prove every other: List<Stop> {
      if is_order_of(other, left) and other[0] == next {
        is_no_worse(efforts, here, other, finish, effort)
      }
    } by {
      rest_is_an_order(other, left, at)
      first_and_rest(other, finish)
    }

    if so_far is some(tour) and tour.effort <= effort { continue }
    so_far = Tour { order: [next] + rest.order, effort }
  }

  tour = so_far else panic("stops never wait on each other in a circle")
  solved[(here, copy left)] = tour
  tour
}

fn effort_between(efforts: Efforts, from: LandmarkId, to: LandmarkId) -> Effort {
  efforts.get((from, to)) else panic("every part has an effort")
}

proof fn rest_is_an_order(order: [Stop], left: [Stop], at: Int) {
  require 0 <= at < left.size
  claim if is_order_of(order, left) and order[0] == left[at] {
    is_order_of(order[1..], left[..at] + left[at + 1..])
  }
}

proof fn first_and_rest(order: [Stop], finish: LandmarkId?) {
  claim if not order.is_empty() {
    ends_for(order, finish)[0] == order[0].id
      and identical(ends_for(order, finish)[1..], ends_for(order[1..], finish))
  }
}
