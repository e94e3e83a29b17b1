// Drafting a schedule for the weeks up to a show. Nothing here saves, and booking.stet books it.
import calls
import time { Date, TimeOfDay }
import server/backend { Now, User }
import ../share/times { Slot, Span, WallTime }
import ./access
import ./booking { Booking, max_times }
import ./diary { Diary, diaries_on }
import ./planner { absences_in, during, with_everyone }
import ./progress { SectionProgress, progress_in }
import ./ranking { Candidate, rank }
import ./rows { Label, Weekdays }
import ./state { State }

pub type RehearsalLength = Int where it >= 1, "Enter a length of at least 1 minute."

// What the choreographer asks for, as the form has it.
pub data Outline {
  first_day: Date,
  last_day: Date,
  weekdays: Weekdays,
  from: TimeOfDay,
  to: TimeOfDay,
  length: RehearsalLength,
  place: Label,
}

// Why a time stays empty.
pub type Gap = has_begun | clocks_skip | leader_not_free | none_can_go_ahead | nobody_short

pub type Line = filled(Booking) | empty(Slot, Gap)

// `sections` are as they stand without any of the lines.
pub data Schedule { lines: List<Line>, place: Label, sections: List<SectionProgress> }

export query draft(user: User, db: State, now: Now, piece_id: Text, outline: Outline) -> Schedule {
  _ = access.own_piece(db, user.id, piece_id)
  if db.is_archived(piece_id) { fail calls.invalid("That piece is archived.") }
  clock = db.wall_time(now)
  if times.coming_show(db.show_day(piece_id), clock.day) is some(show_day)
      and outline.last_day > show_day {
    fail calls.invalid("The last day can't be after the show.", field: "last_day")
  }

  spans = spans_in(outline)
  days = days_in(outline, spans.size)
  sections = progress_in(db, user.id, db.sections_of(piece_id), clock)
  candidates = sections.map(it => with_everyone(db, it, clock))
  Schedule {
    lines: fill(db, user.id, candidates, days, spans, clock),
    place: outline.place,
    sections,
  }
}

// Cuts the hours into back-to-back times, and drops any remainder.
fn spans_in(outline: Outline) -> List<Span> {
  hours = times.span_of(outline.from, outline.to)
    else fail calls.invalid("The hours have to end after they start, by midnight.", field: "to")

  length = outline.length
  if length > hours.length() {
    fail calls.invalid("No rehearsal of that length fits in those hours.", field: "length")
  }

  List.filled_by(hours.length() / length, i => {
    Span { from: hours.from + i * length, to: hours.from + (i + 1) * length }
  })
}

// This stops at the limit, so a last day that's centuries off costs nothing.
fn days_in(outline: Outline, times_per_day: Int) -> List<Date> {
  Outline { first_day, last_day, weekdays, .. } = outline
  if last_day < first_day {
    fail calls.invalid("The last day can't be before the first.", field: "last_day")
  }

  if weekdays.is_empty() { fail calls.invalid("Choose at least one day of the week.") }
  var days = List<Date>(), next: Date? = first_day
  while next is some(day) and day <= last_day {
    if weekdays.has(day.weekday()) { days.push(day) }
    if days.size * times_per_day > max_times {
      fail calls.invalid("A draft can have up to {max_times} times, so choose fewer days or hours.")
    }

    next = day.plus_days(1)
  }

  if days.is_empty() {
    fail calls.invalid("None of those dates is on a day that you ticked.")
  }

  days
}

// Each time gets what's best for it alone, so a better schedule may exist.
fn fill(
  db: State,
  user_id: Str,
  take sections: List<Candidate>,
  days: [Date],
  spans: [Span],
  now: WallTime,
) -> List<Line> {
  absences = absences_in(db, user_id, sections)
  var lines = List<Line>()
  for day in days {
    diaries = diaries_on(db, absences, day, now)
    for span in spans {
      line = line_at(db, user_id, sections, diaries, Slot { day, span }, now)
      if line is :filled(booking) { count_as_booked(edit sections, booking) }
      lines.push(line)
    }
  }

  lines
}

fn line_at(
  db: State,
  user_id: Str,
  sections: List<Candidate>,
  diaries: Map<Text, Diary>,
  slot: Slot,
  now: WallTime,
) -> Line {
  if slot.has_begun(now) { return :empty(slot, :has_begun) }
  if db.do_clocks_skip(slot) { return :empty(slot, :clocks_skip) }
  if diaries[user_id].availability(slot.span) != :free { return :empty(slot, :leader_not_free) }

  ranked = rank(during(slot.span, copy sections, diaries))
  best = ranked.first() else return :empty(slot, :none_can_go_ahead)
  if best.need() == 0 { return :empty(slot, :nobody_short) }

  wanted = best.dancers.filter(it => {
    it.member.is_essential or (it.availability is :free and it.short() > 0)
  })

  :filled(Booking { section_id: best.section_id, slot, called: wanted.map(it => it.member.id) })
}

fn count_as_booked(edit sections: List<Candidate>, booking: Booking) {
  for edit section in sections {
    if section.section_id != booking.section_id { continue }
    for edit dancer in section.dancers {
      if booking.called.has(dancer.member.id) { dancer.booked += booking.slot.span.length() }
    }
  }
}
