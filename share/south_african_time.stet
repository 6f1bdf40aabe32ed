// A notice's times are entered and shown in South African time, whatever the device's zone. The
// whole country is two hours ahead of UTC, all year.
import time
import zone { LocalTime }

pub type ClockTime = LocalTime
  where it.time.second == 0 and it.time.ms == 0, "Give the time to the minute."

// A notice's two times, as an editor sees them.
pub data Times { goes_up: ClockTime?, comes_down: ClockTime? }

const ahead_of_utc = 2h

pub fn to_moment(shown: ClockTime) -> Moment { shown.date.at(shown.time) - ahead_of_utc }

pub fn from_moment(at: Moment) -> ClockTime {
  local = at + ahead_of_utc
  to_the_minute = time.TimeOfDay { ..time.time_of_day(local), second: 0, ms: 0 }
  ClockTime(LocalTime { date: time.date(local), time: to_the_minute })
}

// As in "2 March 2027 at 08:00".
pub fn in_words(shown: ClockTime) -> Text {
  day = "{shown.date.day} {time.month_names[shown.date.month - 1]} {shown.date.year}"
  "{day} at {shown.time.hour.zero_pad(2)}:{shown.time.minute.zero_pad(2)}"
}
