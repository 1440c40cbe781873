import ./directions { Effort }
import ./helpers { round_of }
import ./round { DoorMinutes }

type Halves = Int where 0 <= it <= 6000

// A part with no time has some legs that do.
fn parts_of(times: [Halves?]) -> List<Part> {
  List.filled_by(times.size, i => Part {
    from: i,
    to: i + 1,
    legs: [],
    effort: if times[i] is some(time) {
      Effort { untimed: 0, time }
    } else {
      Effort { untimed: 1, time: 8 }
    },
  })
}

fn arrivals(leave_at: MinuteOfDay?, door: DoorMinutes, times: [Halves?]) -> List<MinuteOfDay?> {
  var round = round_of([1])
  round.set_leave_at(leave_at) catch _ { never }
  round.set_door_minutes(door) catch _ { never }
  List.filled_by(times.size, i => at_end_of(round, parts_of(times), i))
}

expect arrivals(none, 3, [2, 2]) == [none, none]
expect arrivals(0, 0, [1, 1, 1, 1]) == [1, 1, 2, 2]
expect arrivals(1438, 0, [2, 1, 1, 1]) == [1439, 0, 0, 1]
expect arrivals(600, 30, [2880, 5760]) == [600, 630]
expect arrivals(600, 3, [4, none, 4]) == [602, none, none]

test "arrivals are what a watch would say, rounded up" (
  leave_at: MinuteOfDay,
  door: DoorMinutes,
  times: List<Halves>,
) {
  var watch = clock.time_at(leave_at)
  for i, shown in arrivals(leave_at, door, times.map(time => some(time))) {
    watch = watch.plus(30s * times[i])
    expect clock.time_at(shown else never)
      == if watch.second == 0 { watch } else { watch.plus(30s) }
    watch = watch.plus(1m * door)
  }
}
