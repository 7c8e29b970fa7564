// How the page writes its numbers.
import ../rules/day

pub fn minutes(seconds: F64) -> Text { "{(seconds / 60.0).to_fixed(1)} min" }

expect minutes(1717.0) == "28.6 min"

// A change, to the nearest whole number.
pub fn signed(change: F64) -> Text {
  whole = change.round().to_int_clamped()
  if whole < 0 {
    "−{(-whole).with_commas()}"
  } else if whole > 0 {
    "+{whole.with_commas()}"
  } else {
    "±0"
  }
}

expect [-1200.4, -0.4, 2.6].map(change => signed(change)) == ["−1,200", "±0", "+3"]

// A change of time, to a tenth of a minute.
pub fn signed_minutes(seconds: F64) -> Text {
  if seconds == 0.0 { return "±0" }
  "{if seconds < 0.0 { "−" } else { "+" }}{minutes(seconds.abs())}"
}

pub fn better_or_worse(seconds: F64) -> Text {
  if seconds == 0.0 { return "no change" }
  "{minutes(seconds.abs())} {if seconds < 0.0 { "better" } else { "worse" }}"
}

expect [-90.0, 0.0, 270.0].map(it => signed_minutes(it)) == ["−1.5 min", "±0", "+4.5 min"]

expect [-120.0, 0.0, 30.0].map(it => better_or_worse(it))
  == ["2.0 min better", "no change", "0.5 min worse"]

// A time in a trial, which can run into a third day.
pub fn time_text(time: Int) -> Text {
  clock = day.time_of_day(time)
  if time < day.day { clock } else { "{clock} on day {time / day.day + 1}" }
}

pub fn hour_text(hour: Int) -> Text { time_text(hour * day.hour) }

expect [23, 24, 63].map(hour => hour_text(hour)) == ["23:00", "00:00 on day 2", "15:00 on day 3"]
