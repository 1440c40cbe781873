// When the courier should get to the places that are left.
import ./clock { MinuteOfDay, minutes_in_day }
import ./planning { Part }
import ./round { Round }

// At the end of one of a plan's parts. Only the last can end at the finish, so each earlier one
// ends at a door.
pub fn at_end_of(round: Round, parts: [Part], index: Int) -> MinuteOfDay? {
  require 0 <= index < parts.size

  // There's a time just when Leave at is set, and every leg on the way has one.
  claim (result is not none)
    == (round.leave_at is not none
      and every part in parts[..index + 1] { part.effort.untimed == 0 })

  // On the 24-hour clock it's never before the exact sum, and at most half a minute after it.
  claim if result is some(shown) and round.leave_at is some(leaving) {
    walking = parts[..index + 1].sum(part => part.effort.time)
    exact_seconds = 60 * leaving + 30 * walking + 60 * round.door_minutes * index
    (60 * shown - exact_seconds).floor_mod(86_400) <= 30
  }

  var halves = 2 * (try round.leave_at) + 2 * index * round.door_minutes
  for part in parts[..index + 1] { halves += try part.effort.total() }
  halves.ceil_div(2) % minutes_in_day
}
