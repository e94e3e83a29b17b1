// Times as the studio's wall clock shows them. They have no zone, so a weekly class stays at the
// same hour when the clocks change.
import json { Json }
import time { Date, TimeOfDay }

pub const minutes_in_day = 1440
pub const clocks_skip_then = "The clocks go forward then, so choose a time before or after that."

// A time of day, in minutes since midnight.
pub type Minute = Int where 0 <= it <= minutes_in_day

// When a rehearsal that's being planned starts.
pub type Start = Int where 0 <= it < minutes_in_day

// How many minutes the planner looks for. It comes from a menu or the page's address, with no hours
// that it has to fit in, so it has limits of its own. They don't bind a booking or a draft.
pub type PlanLength = Int where 5 <= it <= 480

// A part of a day, which includes `from` but not `to`.
pub data Span { from: Minute, to: Minute } where from < to

pub data Slot { day: Date, span: Span }
pub data WallTime { day: Date, minute: Minute }

pub Span is Json
pub Slot is Json

pub const whole_day: Span = Span { from: 0, to: minutes_in_day }

pub fn minute_of(clock: TimeOfDay) -> Minute { clock.hour * 60 + clock.minute }
pub fn clock_at(minute: Minute) -> TimeOfDay { TimeOfDay.from_ms_since_midnight(minute * 60_000) }

// Returns none if the span would be empty, or wouldn't fit in one day.
pub fn span_between(from: Int, to: Int) -> Span? {
  if 0 <= from < to <= minutes_in_day { Span { from, to } } else { none }
}

// A rehearsal ends by midnight.
pub fn span_from(from: Start, length: PlanLength) -> Span {
  Span { from, to: min(from + length, minutes_in_day) }
}

// Reads a form's hours. A clock shows the midnight that ends a day as 0:00.
pub fn span_of(from: TimeOfDay, to: TimeOfDay) -> Span? {
  span_between(minute_of(from), if minute_of(to) == 0 { minutes_in_day } else { minute_of(to) })
}

pub fn Span.length(self) -> Int { @to - @from }

pub fn Span.overlaps(self, other: Span) -> Bool {
  // Two spans overlap just when they share a minute, so back-to-back ones don't.
  claim result == (max(@from, other.from) < min(@to, other.to))

  @from < other.to and other.from < @to
}

pub fn Slot.overlaps(self, other: Slot) -> Bool { @day == other.day and @span.overlaps(other.span) }

pub fn Slot.has_begun(self, now: WallTime) -> Bool {
  claim result == ((@day, @span.from) <= (now.day, now.minute))

  @day < now.day or (@day == now.day and @span.from <= now.minute)
}

pub fn Slot.has_ended(self, now: WallTime) -> Bool {
  claim result == ((@day, @span.to) <= (now.day, now.minute))

  @day < now.day or (@day == now.day and @span.to <= now.minute)
}

// A key that sorts slots by when they begin.
pub fn Slot.start(self) -> Int { @day.day_number() * minutes_in_day + @span.from }

// A show day that's past counts as none.
pub fn coming_show(show_day: Date?, today: Date) -> Date? {
  if show_day is some(day) and today <= day { day } else { none }
}
