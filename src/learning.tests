import ../share/hill { HalfMinutes, Minutes, Trail }

fn trip(trail: Trail, minutes: Minutes, trips: Size = 1) -> Tally {
  Tally { trail, minutes, trips }
}

// The learned time, in half minutes.
fn time_of(tallies: [Tally], from: LandmarkId, to: LandmarkId) -> HalfMinutes? {
  learn(tallies).get(Leg { from, to })?.median()
}

test "a leg that's added at either end is timed, in that direction alone" {
  tallies = [trip([1, 2], 4), trip([1, 2, 3], 11), trip([4, 1, 2], 6)]
  expect time_of(tallies, 2, 3) == 14 and time_of(tallies, 4, 1) == 4
  expect time_of(tallies, 3, 2) is none and time_of(tallies, 1, 4) is none
}

test "a trip of one leg isn't a difference" {
  expect learn([trip([1, 2], 4), trip([1, 2], 6)]).size == 0
}

test "trips that differ by more than one added leg aren't compared" {
  other: Trail = each([1, 2, 3, 4, 5], [1, 4, 2, 3], [1, 2, 4], [4, 3, 2, 1], [5, 1, 2, 3, 4])
  expect learn([trip([1, 2, 3], 4), trip(other, 20)]).size == 0
}

test "a round trip times the way out and the way back" {
  tallies = [trip([1, 2, 1], 10), trip([1, 2], 7), trip([2, 1], 4)]
  expect time_of(tallies, 2, 1) == 6 and time_of(tallies, 1, 2) == 12
}

test "every pair of trips counts, including trips that took equally long" {
  // The differences are 2, 2, 2 and 6.
  expect time_of([trip([1, 2], 8, trips: 3), trip([1, 2], 4), trip([1, 2, 3], 10)], 2, 3) == 4
}

test "a trip teaches the legs by which it's slower than a shorter trip, or quicker than a longer" {
  tallies = [
    trip([1, 2], 4),
    trip([1, 2], 5),
    trip([2, 3], 11),
    trip([1, 2, 3, 4], 15),
    trip([5, 1, 2, 3], 9),
  ]
  expect legs_taught(tallies, [1, 2, 3], 11) == hill.legs_of([2, 3, 4])
  expect legs_taught(tallies, [2, 3], 5).is_empty()
  expect legs_taught(tallies, [2, 3, 4], 11) == hill.legs_of([1, 2])
}

// ## Against a plain model

type ShortTrail = List<Place> where 2 <= it.size <= 4
type Place = Int where 1 <= it <= 3
type FewMinutes = Int where 1 <= it <= 12
type FewTrips = Int where 1 <= it <= 3

// Lists every trip, compares each with every other, and sorts the differences.
fn differences_by_hand(tallies: [Tally], leg: Leg) -> List<Int> {
  every_trip = tallies.flat_map(tally => List.filled(tally.trips, copy tally))
  var differences = List<Int>()
  for longer in every_trip {
    for shorter in every_trip {
      (more, fewer) = (hill.legs_of(longer.trail), hill.legs_of(shorter.trail))
      just_the_leg: List<Leg> = [leg]
      if more == fewer + just_the_leg or more == just_the_leg + fewer {
        differences.push(longer.minutes - shorter.minutes)
      }
    }
  }

  differences.sorted()
}

test "learning agrees with comparing every two trips" (
  drawn: List<(ShortTrail, FewMinutes, FewTrips)>,
) {
  // No path joins a landmark to itself, so the server refuses a trip that stands still.
  tallies = drawn
    .map(((trail, minutes, trips)) => trip(trail.map(id => Int(id)), minutes, trips))
    .filter(tally => hill.legs_of(tally.trail).all(leg => leg.from != leg.to))
  learned = learn(tallies)

  for from in 1..=3 {
    for to in 1..=3 {
      all = differences_by_hand(tallies, Leg { from, to })
      positive = all.filter(difference => difference > 0)
      evidence = learned.get(Leg { from, to }) else Evidence()
      expect evidence.size() == positive.size and evidence.set_aside == all.size - positive.size

      middle = positive.size / 2
      if positive.is_empty() {
        expect evidence.median() is none
      } else if positive.size % 2 == 1 {
        expect evidence.median() == 2 * positive[middle]
      } else {
        expect evidence.median() == positive[middle - 1] + positive[middle]
      }
    }
  }
}
