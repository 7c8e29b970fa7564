// How the page writes its numbers.

pub fn minutes(seconds: F64) -> Text { "{(seconds / 60.0).to_fixed(1)} min" }

expect minutes(1717.0) == "28.6 min"
