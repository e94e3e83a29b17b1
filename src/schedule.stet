// Drafting a schedule for the weeks up to a show. Nothing here saves, and booking.stet books it.
import calls
import time { Date, TimeOfDay }
import server/backend { Now, User }
import ../share/times { Slot, Span, WallTime }
import ./access
import ./booking { Booking, max_times, may_book, may_book_all }
import ./candidates {
  absences_of_casts, candidate_with_all_free, candidates_during, knows_who_is_free,
}
import ./diary { Diary, diaries_on, is_diary_of }
import ./progress { SectionProgress, has_whole_cast, progress_in }
import ./ranking { Candidate, has_its_dancers, have_same_casts, rank }
import ./rows { Label, Weekdays }
import ./state { State }

// This is typed into a form, and has to fit in the hours that are typed beside it. `spans_in`
// checks that, so unlike the planner's `PlanLength` it needs no upper limit of its own.
pub type DraftLength = Int where it >= 1, "Enter a length of at least 1 minute."

// What the choreographer asks for, as the form has it.
pub data Outline {
  first_day: Date,
  last_day: Date,
  weekdays: Weekdays,
  from: TimeOfDay,
  to: TimeOfDay,
  length: DraftLength,
  place: Label,
}

// Why a time stays empty.
pub type Gap = has_begun | clocks_skip | leader_not_free | none_can_go_ahead | nobody_short

pub type Line = filled(Booking) | empty(Slot, Gap)

// `sections` are as they stand without any of the lines.
pub data Schedule { lines: List<Line>, place: Label, sections: List<SectionProgress> }

export query draft(user: User, db: State, now: Now, piece_id: Text, outline: Outline) -> Schedule {
  claim if succeeds { is_bookable(db, user.id, db.wall_time(now), result.lines) }

  _ = access.own_piece(db, user.id, piece_id)
  if db.is_archived(piece_id) { fail calls.invalid("That piece is archived.") }
  clock = db.wall_time(now)
  if times.coming_show(db.show_day(piece_id), clock.day) is some(show_day)
      and outline.last_day > show_day {
    fail calls.invalid("The last day can't be after the show.", field: "last_day")
  }

  spans = spans_in(outline)
  days = days_in(outline, spans.size)
  sections = progress_in(db, user.id, db.sections_of(piece_id), clock)
  prove every it in sections {
    db.sections.row(it.id) is some(section)
      and section.piece_id == piece_id
      and has_whole_cast(it, section)
  }

  prove every it in sections {
    every id in (db.sections.row(it.id)?.essential else []) {
      it.dancers.any(dancer => dancer.member.id == id and dancer.member.is_essential)
    }
  }

  candidates = sections.map(it => candidate_with_all_free(db, it, clock))
  Schedule {
    lines: fill(db, user.id, candidates, days, spans, clock),
    place: outline.place,
    sections,
  }
}

// Each filled line would be accepted alone, and no two lines overlap.
spec fn is_bookable(db: State, user_id: Str, now: WallTime, lines: [Line]) -> Bool {
  (every line in lines { may_book_line(db, user_id, now, line) }) and every i in 0..lines.size {
    every j in 0..i { is_before(time_of(lines[j]), time_of(lines[i])) }
  }
}

spec fn may_book_line(db: State, user_id: Str, now: WallTime, line: Line) -> Bool {
  line is not :filled(it) or may_book(db, user_id, now, it.section_id, it.slot, it.called)
}

spec fn is_before(one: Slot, other: Slot) -> Bool {
  one.day < other.day or (one.day == other.day and one.span.to <= other.span.from)
}

spec fn time_of(line: Line) -> Slot {
  match line {
    :filled(booking) => booking.slot
    :empty(slot, _) => slot
  }
}

// So whichever lines are ticked, `book_all` accepts them if nothing has changed and none has begun.
pub proof fn ticked_lines_are_accepted(
  db: State,
  user_id: Str,
  lines: [Line],
  drafted_at: WallTime,
  ticked: [Booking],
  now: WallTime,
) {
  require is_bookable(db, user_id, drafted_at, lines) and ticked.all_distinct(it => it)
  require every it in ticked {
    lines.any(line => line is :filled(booking) and identical(booking, it))
      and not it.slot.has_begun(now)
  }

  claim may_book_all(db, user_id, now, ticked)
}

// Cuts the hours into back-to-back times, and drops any remainder.
fn spans_in(outline: Outline) -> List<Span> {
  claim if succeeds { are_in_order(result) }

  hours = times.span_of(outline.from, outline.to)
    else fail calls.invalid("The hours have to end after they start, by midnight.", field: "to")

  length = outline.length
  if length > hours.length() {
    fail calls.invalid("No rehearsal of that length fits in those hours.", field: "length")
  }

  List.filled_by(hours.length() / length, i => {
    Span { from: hours.from + i * length, to: hours.from + (i + 1) * length }
  })
}

// This stops at the limit, so a last day that's centuries off costs nothing.
fn days_in(outline: Outline, times_per_day: Int) -> List<Date> {
  claim if succeeds {
    are_ascending(result) and result.size * times_per_day <= max_times
  }

  Outline { first_day, last_day, weekdays, .. } = outline
  if last_day < first_day {
    fail calls.invalid("The last day can't be before the first.", field: "last_day")
  }

  if weekdays.is_empty() { fail calls.invalid("Choose at least one day of the week.") }
  var days = List<Date>(), next: Date? = first_day
  while next is some(day) and day <= last_day {
    invariant are_ascending(days) and days.size * times_per_day <= max_times
    invariant every it in days { next is not some(later) or it < later }

    if weekdays.has(day.weekday()) { days.push(day) }
    if days.size * times_per_day > max_times {
      fail calls.invalid("A draft can have up to {max_times} times, so choose fewer days or hours.")
    }

    next = day.plus_days(1)
  }

  if days.is_empty() {
    fail calls.invalid("None of those dates is on a day that you ticked.")
  }

  days
}

spec fn are_in_order(spans: [Span]) -> Bool {
  every i in 0..spans.size {
    every j in 0..i { spans[j].to <= spans[i].from }
  }
}

spec fn are_ascending(days: [Date]) -> Bool {
  every i in 0..days.size {
    every j in 0..i { days[j] < days[i] }
  }
}

// It's a section of one of the user's current pieces, with just its cast.
spec fn is_own_section(db: State, user_id: Str, candidate: Candidate) -> Bool {
  section = db.sections.row(candidate.section_id) else return false
  piece = db.pieces.row(section.piece_id) else return false
  piece.choreographer_id == user_id
    and not piece.is_archived
    and (every it in candidate.dancers { section.dancers.has(it.member.id) })
    and every id in section.essential {
      candidate.dancers.any(it => it.member.id == id and it.member.is_essential)
    }
}

// Each time gets what's best for it alone, so a better schedule may exist.
fn fill(
  db: State,
  user_id: Str,
  take sections: List<Candidate>,
  days: [Date],
  spans: [Span],
  now: WallTime,
) -> List<Line> {
  proved require are_ascending(days) and are_in_order(spans)
  proved require every it in sections { is_own_section(db, user_id, it) }
  claim is_bookable(db, user_id, now, result)

  absences = absences_of_casts(db, user_id, sections)
  var lines = List<Line>()
  for days_done, day in days {
    invariant every it in sections { is_own_section(db, user_id, it) }
    invariant is_bookable(db, user_id, now, lines)
    invariant every line in lines { days_done > 0 and time_of(line).day <= days[days_done - 1] }

    diaries = diaries_on(db, absences, day, now)
    for done, span in spans {
      invariant every it in sections { is_own_section(db, user_id, it) }
      invariant is_bookable(db, user_id, now, lines)
      invariant every it in lines {
        time_of(it).day < day
          or (time_of(it).day == day and done > 0 and time_of(it).span.to <= spans[done - 1].to)
      }

      line = line_at(db, user_id, sections, diaries, Slot { day, span }, now)
      if line is :filled(booking) { count_as_booked(edit sections, booking) }
      lines.push(line)
    }
  }

  lines
}

fn line_at(
  db: State,
  user_id: Str,
  sections: List<Candidate>,
  diaries: Map<Text, Diary>,
  slot: Slot,
  now: WallTime,
) -> Line {
  proved require every it in sections { is_own_section(db, user_id, it) }
  proved require every id, diary in diaries { is_diary_of(diary, db, id, slot.day, now) }
  claim time_of(result) == slot and may_book_line(db, user_id, now, result)

  if slot.has_begun(now) { return :empty(slot, :has_begun) }
  if db.do_clocks_skip(slot) { return :empty(slot, :clocks_skip) }
  if diaries[user_id].availability(slot.span) != :free { return :empty(slot, :leader_not_free) }

  candidates = candidates_during(slot.span, copy sections, diaries)
  prove every it in candidates { is_own_section(db, user_id, it) }
  prove every it in candidates { knows_who_is_free(db, it, slot) }
  ranked = rank(candidates)
  best = ranked.first() else return :empty(slot, :none_can_go_ahead)
  if best.need() == 0 { return :empty(slot, :nobody_short) }
  prove is_own_section(db, user_id, best)
    and knows_who_is_free(db, best, slot)
    and has_its_dancers(best)
  prove any it in best.dancers { it.availability is :free and it.short() > 0 }

  wanted = best.dancers.filter(it => {
    it.member.is_essential or (it.availability is :free and it.short() > 0)
  })

  :filled(Booking { section_id: best.section_id, slot, called: wanted.map(it => it.member.id) })
}

fn count_as_booked(edit sections: List<Candidate>, booking: Booking) {
  claim have_same_casts(old sections, sections)

  for edit section in sections {
    if section.section_id != booking.section_id { continue }
    for edit dancer in section.dancers {
      if booking.called.has(dancer.member.id) { dancer.booked += booking.slot.span.length() }
    }
  }
}
