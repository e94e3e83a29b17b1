// Scenes begin on Monday, March 1, 2027, just after 9:00.
pub fn march(day: Int) -> Date {
  Date.of(2027, 3, day) else panic("that isn't a day in March")
}

// Reads a date such as "2028-02-15".
pub fn on_date(text: Str) -> Date { Date.parse(text) else panic("that isn't a date") }

// Reads a time such as "16:30".
pub fn time_at(text: Str) -> TimeOfDay { TimeOfDay.parse(text) else panic("that isn't a time") }

pub fn hours(from: Str, to: Str) -> Span {
  Span { from: minute_of(time_at(from)), to: minute_of(time_at(to)) }
}

pub fn on_march(day: Int, from: Str, to: Str) -> Slot {
  Slot { day: march(day), span: hours(from, to) }
}

test "slots overlap if they share a minute" {
  booked = on_march(2, "16:00", "17:00")
  expect booked.overlaps(on_march(2, "16:59", "18:00"))
  expect booked.overlaps(on_march(2, "15:00", "16:01"))
  expect booked.overlaps(on_march(2, "16:15", "16:30"))
  expect booked.overlaps(on_march(2, "15:00", "18:00"))
  expect not booked.overlaps(on_march(2, "17:00", "18:00"))
  expect not booked.overlaps(on_march(2, "15:00", "16:00"))
  expect not booked.overlaps(on_march(3, "16:00", "17:00"))
}

test "a slot begins at its first minute, and ends after its last" {
  now = WallTime { day: march(2), minute: 16 * 60 }
  expect on_march(2, "16:00", "17:00").has_begun(now)
  expect not on_march(2, "16:01", "17:00").has_begun(now)
  expect not on_march(3, "08:00", "09:00").has_begun(now)
  expect on_march(2, "15:00", "16:00").has_ended(now)
  expect on_march(1, "20:00", "21:00").has_ended(now)
  expect not on_march(2, "15:00", "16:01").has_ended(now)
}

expect span_between(23 * 60, 24 * 60) is not none
expect span_between(23 * 60, 24 * 60 + 1) is none
expect span_between(600, 600) is none
