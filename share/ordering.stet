// The best order for a round's stops, given the effort of going from each place to each other.
import ./directions { Effort }
import ./hill { LandmarkId }
import ./round { Stop }

// By where each part begins and ends.
pub type Efforts = Map<(LandmarkId, LandmarkId), Effort>

pub data Tour { order: List<Stop>, effort: Effort }

// The best way on from a place, by that place and the stops that are still to be made.
type Solved = Map<(LandmarkId, List<Stop>), Tour>

// Of equal orders, this takes the one whose first stop is earliest in `left`, and so on.
pub fn best(efforts: Efforts, here: LandmarkId, left: List<Stop>, finish: LandmarkId?) -> Tour {
  var solved = Solved()
  best_from(efforts, here, left, finish, edit solved)
}

// This is Held and Karp's search. Ten stops have millions of orders, but the best way on from one
// depends only on which are left, so there are about 5,000 answers to work out.
fn best_from(
  efforts: Efforts,
  here: LandmarkId,
  left: List<Stop>,
  finish: LandmarkId?,
  edit solved: Solved,
) -> Tour {
  if left.is_empty() {
    end = finish else return Tour { order: [], effort: Effort { untimed: 0, time: 0 } }
    return Tour { order: [], effort: effort_between(efforts, here, end) }
  }

  if solved.get((here, copy left)) is some(tour) { return tour }

  var so_far: Tour? = none
  for at, next in left {
    if left.any(other => next.after == other.id) { continue }
    rest = best_from(efforts, next.id, left[..at] + left[at + 1..], finish, edit solved)
    effort = effort_between(efforts, here, next.id).plus(rest.effort)
    if so_far is some(tour) and tour.effort <= effort { continue }
    so_far = Tour { order: [next] + rest.order, effort }
  }

  tour = so_far else panic("stops never wait on each other in a circle")
  solved[(here, copy left)] = tour
  tour
}

fn effort_between(efforts: Efforts, from: LandmarkId, to: LandmarkId) -> Effort {
  efforts.get((from, to)) else panic("every part has an effort")
}
