// When the courier should get to the places that are left.
import ./clock { MinuteOfDay, minutes_in_day }
import ./planning { Part }
import ./round { Round }

// At the end of one of a plan's parts. Only the last can end at the finish, so each earlier one
// ends at a door.
pub fn at_end_of(round: Round, parts: [Part], index: Int) -> MinuteOfDay? {
  require 0 <= index < parts.size

  var halves = 2 * (try round.leave_at) + 2 * index * round.door_minutes
  for part in parts[..index + 1] { halves += try part.effort.total() }
  halves.ceil_div(2) % minutes_in_day
}
