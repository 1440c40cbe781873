// How times are written.
import ../../share/hill { HalfMinutes }

pub fn number(time: HalfMinutes) -> Text {
  if time % 2 == 0 { "{time / 2}" } else { "{time / 2}.5" }
}

pub fn minutes(time: HalfMinutes?) -> Text {
  if time is some(known) { "{number(known)} min" } else { "No time yet" }
}

expect minutes(8) == "4 min" and minutes(9) == "4.5 min" and minutes(none) == "No time yet"
