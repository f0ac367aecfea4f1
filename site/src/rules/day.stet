// The shape of the workshop's day, and how its times are written.
import json { Json }
import ./section { Minutes, minutes_in_a_day }

// Minutes since midnight.
pub type TimeOfDay = Int where 0 <= it < minutes_in_a_day

pub data Lunch { around: TimeOfDay = 12 * 60, minutes: Minutes = 45 }

pub data Day {
  start: TimeOfDay = 9 * 60,
  end: TimeOfDay = 15 * 60,
  // The most teaching that there may be without a break.
  longest_stretch: Minutes = 90,
  break_minutes: Minutes = 15,
  lunch: Lunch? = Lunch {},
} where start < end

pub Day is Json

// Writes a time as 09:05. A lesson that's far too long can run past midnight.
pub fn clock_text(minute: Int) -> Text {
  days = minute / minutes_in_a_day
  time = "{(minute / 60 % 24).zero_pad(2)}:{(minute % 60).zero_pad(2)}"
  if days == 0 { time } else { "{time} +{days}d" }
}

pub fn read_clock(text: Str) -> TimeOfDay? {
  (hour_text, some(minute_text)) = text.cut(':') else return none
  (hour, minute) = (try hour_text.to_int(), try minute_text.to_int())
  if 0 <= hour < 24 and 0 <= minute < 60 { TimeOfDay.of(hour * 60 + minute) } else { none }
}

pub fn length_text(minutes: Int) -> Text {
  if minutes < 60 { return "{minutes} min" }
  if minutes % 60 == 0 { "{minutes / 60} h" } else { "{minutes / 60} h {minutes % 60} min" }
}

expect clock_text(545) == "09:05" and clock_text(1440 + 30) == "00:30 +1d"
expect read_clock("") is none and read_clock("24:00") is none and read_clock("9:60") is none
expect [0, 59, 60, 135].map(length_text) == ["0 min", "59 min", "1 h", "2 h 15 min"]

test "a time reads back as it was written" (time: TimeOfDay) {
  expect read_clock(clock_text(time)) == time
}
