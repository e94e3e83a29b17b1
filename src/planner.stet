// What a choreographer could rehearse at a chosen time, and at the other times of that week.
import time { Date }
import server/backend { Now, User }
import ../share/times { PlanLength, Slot, Span, Start, WallTime, span_from }
import ./access
import ./candidates {
  absences_of_casts, candidate_with_all_free, candidates_during, knows_who_is_free,
}
import ./diary {
  Absences, Availability, Diary, absences_of_all, are_all_absences, diaries_on, is_free,
}
import ./progress { SectionProgress, progress_in }
import ./ranking { Candidate, Prospect, has_its_dancers, have_same_casts, rank }
import ./rows { Section }
import ./state { State }
import ./studio_clock

// The week is tried at each half hour from 8:00 to 21:30.
const first_start = 8 * 60
const starts_per_day = 28

pub data Offer { candidate: Candidate, need: Int }

// `best` is the title of the top section, or none if nothing could be booked then.
pub data Opening { key from: Start, best: Text? = none, need: Int = 0 }
pub data DayOutlook { key day: Date, openings: List<Opening> }

pub data PersonDay { key id: Text, name: Text, diary: Diary, availability: Availability }

pub data Plan {
  slot: Slot,
  has_passed: Bool,
  do_clocks_skip: Bool,
  own_availability: Availability,
  offers: List<Offer>,
  blocked: List<Candidate>,
  people: List<PersonDay>,
  week: List<DayOutlook>,
}

// This covers all of the user's current pieces, unless they name one.
export query plan(
  user: User,
  db: State,
  now: Now,
  day: Date?,
  from: Start,
  length: PlanLength,
  piece_id: Text,
) -> Plan {
  // For a time that's still to come, the planner is right about who is free.
  claim if succeeds and not result.has_passed {
    every offer in result.offers { knows_who_is_free(db, offer.candidate, result.slot) }
  }

  claim if succeeds and not result.has_passed {
    every held_back in result.blocked { knows_who_is_free(db, held_back, result.slot) }
  }

  claim if succeeds {
    every offer in result.offers { has_its_dancers(offer.candidate) }
  }

  claim if succeeds {
    every held_back in result.blocked { not has_its_dancers(held_back) }
  }

  clock = db.wall_time(now)
  slot = Slot { day: day else next_day_with(from, clock), span: span_from(from, length) }
  sections = own_candidates(db, user.id, piece_id, clock)
  absences = absences_of_casts(db, user.id, sections)
  diaries = diaries_on(db, absences, slot.day, clock)
  candidates = candidates_during(slot.span, sections, diaries)
  prove if not slot.has_begun(clock) {
    every it in candidates { knows_who_is_free(db, it, slot) }
  }

  people = diaries.map((id, diary) => PersonDay {
    id,
    name: db.name_of(id),
    diary,
    availability: diary.availability(slot.span),
  })

  Plan {
    slot,
    has_passed: slot.has_begun(clock),
    do_clocks_skip: db.do_clocks_skip(slot),
    own_availability: diaries[user.id].availability(slot.span),
    offers: rank(candidates).map(candidate => Offer { candidate, need: candidate.need() }),
    blocked: candidates.filter(it => not it.can_go_ahead()),
    people: people.sorted_by(person => (person.id != user.id, person.name.lower_ascii())),
    week: week_with(slot.day, clock.day).map(
      date => outlook(
        db,
        user.id,
        sections,
        diaries_on(db, absences, date, clock),
        date,
        length,
        clock,
      )
    ),
  }
}

fn next_day_with(from: Start, now: WallTime) -> Date {
  if now.minute < from {
    now.day
  } else {
    now.day.plus_days(1) else panic("the calendar has ended")
  }
}

// Weeks are counted from today, so that the first one has no days that are over.
fn week_with(day: Date, today: Date) -> List<Date> {
  offset = time.days_between(today, day).floor_mod(7)
  List.filled_by(7, i => i - offset).filter_map(days => day.plus_days(days))
}

fn own_candidates(db: State, user_id: Str, only_piece_id: Str, now: WallTime) -> List<Candidate> {
  var sections = List<(Text, Section)>()
  for (piece_id, piece) in access.own_pieces(db, user_id) {
    if piece.is_archived or not (only_piece_id.is_empty() or only_piece_id == piece_id) { continue }
    sections += db.sections_of(piece_id)
  }

  progress_in(db, user_id, sections, now).map(it => candidate_with_all_free(db, it, now))
}

fn outlook(
  db: State,
  user_id: Str,
  sections: List<Candidate>,
  diaries: Map<Text, Diary>,
  day: Date,
  length: PlanLength,
  now: WallTime,
) -> DayOutlook {
  skipped = studio_clock.skipped_on(db.company.zone, day)
  openings = List.filled_by(starts_per_day, i => {
    from = first_start + i * 30
    slot = Slot { day, span: span_from(from, length) }
    if slot.has_begun(now)
        or skipped.any(it => it.overlaps(slot.span))
        or diaries[user_id].availability(slot.span) != :free {
      return Opening { from }
    }

    ranked = rank(candidates_during(slot.span, copy sections, diaries))
    best = ranked.first() else return Opening { from }
    Opening { from, best: best.title, need: best.need() }
  })

  DayOutlook { day, openings }
}
