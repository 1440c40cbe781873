// Times of day, to the minute.
import time { TimeOfDay }

pub const minutes_in_day = 24 * 60

// Counted from midnight.
pub type MinuteOfDay = Int where 0 <= it < minutes_in_day

// Drops the seconds.
pub fn minute_of(of_day: TimeOfDay) -> MinuteOfDay { of_day.hour * 60 + of_day.minute }

pub fn time_at(minute: MinuteOfDay) -> TimeOfDay {
  TimeOfDay { hour: minute / 60, minute: minute % 60, second: 0, ms: 0 }
}
