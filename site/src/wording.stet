// How times, evidence and legs are written.
import ../../share/arrows
import ../../share/clock { MinuteOfDay }
import ../../share/hill { HalfMinutes }
import ../../share/network { Stretch, Timing }

pub fn number(time: HalfMinutes) -> Text {
  if time % 2 == 0 { "{time / 2}" } else { "{time / 2}.5" }
}

pub fn minutes(time: HalfMinutes?) -> Text {
  if time is some(known) { "{number(known)} min" } else { "No time yet" }
}

// On the 24-hour clock, whatever the reader's language.
pub fn clock_time(minute: MinuteOfDay) -> Text {
  "{(minute / 60).zero_pad(2)}:{(minute % 60).zero_pad(2)}"
}

pub fn evidence(timing: Timing) -> Text {
  if timing.differences == 0 { return "no evidence" }
  timing.differences.with_noun("difference", "differences")
}

pub fn leg(stretch: Stretch) -> Text { arrows.between([stretch.from.name, stretch.to.name]) }

expect minutes(8) == "4 min" and minutes(9) == "4.5 min" and minutes(none) == "No time yet"
expect [0, 566, 1439].map(clock_time) == ["00:00", "09:26", "23:59"]
