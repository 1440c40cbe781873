import ./helpers { Step, round_of, take_step }

test "an eleventh stop, a repeated one, the start and the chosen finish are refused" {
  var round = round_of([1, 2, 3, 4, 5, 6, 7, 8, 9])
  round.set_finish(:at(20))
  expect round.add(9) fails Refusal.repeated
  expect round.add(0) fails Refusal.is_start
  expect round.add(20) fails Refusal.is_finish
  round.add(10)
  round.tick(1, 0)
  expect round.add(11) fails Refusal.too_many
  expect round.set_start(3) fails Refusal.is_stop
  expect round.set_finish(:at(3)) fails Refusal.is_stop
}

test "a circle of any length is refused, until a stop in it is dropped" {
  size = each(1..=10)
  var round = round_of(List.filled_by(size, i => i + 1))
  for id in 2..=size { round.set_after(id, id - 1) }
  expect round.set_after(1, size) fails Refusal.circle
  if size < 3 { return }
  round.drop(2)
  expect round.stops[1] == Stop { id: 3, after: none }
  round.set_after(1, size)
}

test "stops are ticked off in any order that keeps each after, and then the finish" {
  var round = round_of([1, 2, 3])
  round.set_after(1, 2)
  for id in [0, 1, 3, 3, 0, 2, 1] { round.tick(id, 0) }
  expect round.done == [3, 2, 1] and round.here() == 1 and not round.is_over()
  round.tick(0, 0)
  expect round.is_over()
  expect round.add(4) fails Refusal.over
  round.undo()
  expect round.done == [3, 2, 1] and not round.is_over()
  round.set_finish(:at_last_stop)
  expect round.is_over()
  round.undo()
  expect round.left() == [Stop { id: 1, after: 2 }] and round.here() == 2
}

test "a round with no stops can't be finished" {
  var round = round_of([])
  round.tick(0, 0)
  round.undo()
  expect round == Round(0) and not round.is_over()
}

test "only a stop's tick sets Leave at, and the settings are fixed once the finish is ticked off" {
  var round = round_of([1])
  round.set_leave_at(540)
  round.undo()
  round.tick(0, 550)
  expect round.leave_at == 540
  round.tick(1, 560)
  round.tick(1, 570)
  round.tick(0, 580)
  expect round.set_leave_at(none) fails Refusal.over
  expect round.set_door_minutes(3) fails Refusal.over
  expect round.leave_at == 560
  round.undo()
  expect round.leave_at == 560
  round.undo()
  expect round.leave_at == 540
}

// ## Whatever the courier does

test "any round reads back as it was kept, and can be walked to its end" (steps: List<Step>) {
  var round = round_of([1, 2, 3, 4])
  for step in steps {
    take_step(edit round, step)
    expect json.try_decode<Round>(json.encode(round)) == round
  }

  for _ in 0..8 {
    for id in 0..=6 { round.tick(id, 0) }
  }

  expect round.is_over() == not round.stops.is_empty()
  expect round.done.sorted() == round.stops.map(stop => stop.id).sorted()
  for stop in round.stops {
    if stop.after is some(earlier) {
      expect round.done[..round.done.find(stop.id) else never].has(earlier)
    }
  }
}

test "Undo brings back the Leave at from just before its tick" (steps: List<Step>) {
  var round = round_of([1, 2, 3, 4]), before_ticks = List<Round>()
  for step in steps {
    before = copy round
    take_step(edit round, step)
    if step is :tick(_, _) and round != before { before_ticks.push(before) }
    if step is :undo and before_ticks.pop() is some(earlier) {
      expect round.leave_at == earlier.leave_at and round.door_minutes == before.door_minutes
    }
  }
}
