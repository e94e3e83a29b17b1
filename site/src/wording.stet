// How times and lengths are written.
import locale
import time { Date }
import ../../share/times { Minute, Slot, Span, clock_at }
import ../../src/diary { Availability }

// Gives "90 min". Practice is always counted in minutes, so that figures are easy to compare.
pub fn minutes(count: Int) -> Text { "{count.with_commas()} min" }

pub fn clock(minute: Minute) -> Text { locale.time(clock_at(minute)) }
pub fn hours(span: Span) -> Text { "{clock(span.from)} – {clock(span.to)}" }

// Gives "Mar 2", or "Mar 2, 2028" in any other year than today's. Pass the studio's today.
pub fn month_and_day(date: Date, today: Date) -> Text {
  locale.date(date, if date.year == today.year { :month_and_day } else { :medium })
}

// Gives "Tue, Mar 2", with its year in the same way.
pub fn day(date: Date, today: Date) -> Text {
  "{locale.date(date, :short_weekday)}, {month_and_day(date, today)}"
}

pub fn day_and_hours(slot: Slot, today: Date) -> Text {
  "{day(slot.day, today)}, {hours(slot.span)}"
}

pub table availability(of: Availability) -> Str {
  :free       => "free"
  :busy       => "busy"
  :rehearsing => "in a rehearsal"
  :gone       => "left the company"
}

pub fn reason(given: Str) -> Text {
  if given.is_blank() { "Busy" } else { given }
}

// Gives "Bo and Cy short 90 min each; Ann short 30 min", from each dancer's name and minutes. It's
// none if nobody is short.
pub fn shortfalls(dancers: [(Text, Int)]) -> Text? {
  var names_by_minutes = Map<Int, List<Text>>()
  for (name, short) in dancers.filter(it => it.1 > 0).sorted_by(it => -it.1) {
    names_by_minutes.get_or_insert(short, []).push(name)
  }

  if names_by_minutes.size == 0 { return none }
  groups = names_by_minutes.map((short, names) => {
    "{locale.list(names)} short {minutes(short)}{if names.size > 1 { " each" } else { "" }}"
  })

  groups.join("; ")
}
