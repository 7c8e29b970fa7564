// How the page writes its numbers.
import ../rules/day

pub fn minutes(seconds: F64) -> Text { "{(seconds / 60.0).to_fixed(1)} min" }

expect minutes(1717.0) == "28.6 min"

// A change, to the nearest whole number.
pub fn signed(change: F64) -> Text {
  whole = change.round().to_int_clamped()
  if whole < 0 {
    "−{(-whole).with_commas()}"
  } else if whole > 0 {
    "+{whole.with_commas()}"
  } else {
    "±0"
  }
}

expect [-1200.4, -0.4, 2.6].map(change => signed(change)) == ["−1,200", "±0", "+3"]

// A time in a trial, which can run into a third day.
pub fn time_text(time: Int) -> Text {
  clock = "{(time % day.day / day.hour).zero_pad(2)}:{(time % day.hour / 60).zero_pad(2)}"
  if time < day.day { clock } else { "{clock} on day {time / day.day + 1}" }
}

pub fn hour_text(hour: Int) -> Text { time_text(hour * day.hour) }

expect [23, 24, 63].map(hour => hour_text(hour)) == ["23:00", "00:00 on day 2", "15:00 on day 3"]
