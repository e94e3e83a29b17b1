// How times and lengths are written.
import locale
import time { Date }
import ../../share/times { Minute, Slot, Span, clock_at }
import ../../src/diary { Availability }

// Gives "90 min". Practice is always counted in minutes, so that figures are easy to compare.
pub fn minutes(count: Int) -> Text { "{count.with_commas()} min" }

pub fn clock(minute: Minute) -> Text { locale.time(clock_at(minute)) }
pub fn hours(span: Span) -> Text { "{clock(span.from)} – {clock(span.to)}" }

// Gives "Tue, Mar 2".
pub fn day(date: Date) -> Text {
  "{locale.date(date, :short_weekday)}, {locale.date(date, :month_and_day)}"
}

pub fn day_and_hours(slot: Slot) -> Text { "{day(slot.day)}, {hours(slot.span)}" }

pub table availability(of: Availability) -> Str {
  :free       => "free"
  :busy       => "busy"
  :rehearsing => "in a rehearsal"
  :gone       => "left the company"
}

pub fn reason(given: Str) -> Text {
  if given.is_blank() { "Busy" } else { given }
}
