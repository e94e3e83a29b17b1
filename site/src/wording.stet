// How times and lengths are written.

// Gives "90 min". Practice is always counted in minutes, so that figures are easy to compare.
pub fn minutes(count: Int) -> Text { "{count.with_commas()} min" }
