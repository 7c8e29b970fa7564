// How the page writes its numbers.

pub fn minutes(seconds: F64) -> Text { "{(seconds / 60.0).to_fixed(1)} min" }

expect minutes(1717.0) == "28.6 min"

// A change, to the nearest whole number.
pub fn signed(change: F64) -> Text {
  whole = change.round().to_int_clamped()
  if whole < 0 {
    "−{(-whole).with_commas()}"
  } else if whole > 0 {
    "+{whole.with_commas()}"
  } else {
    "±0"
  }
}

expect [-1200.4, -0.4, 2.6].map(change => signed(change)) == ["−1,200", "±0", "+3"]
