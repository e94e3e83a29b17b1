// What a choreographer could rehearse at a chosen time, and at the other times of that week.
import time { Date }
import server/backend { Now, User }
import ../share/times { Length, Slot, Span, Start, WallTime, span_from }
import ./access
import ./diary {
  Absences, Availability, Diary, absences_of_all, are_all_absences, diaries_on, is_free,
}
import ./progress { SectionProgress, progress_in }
import ./ranking { Candidate, Prospect, has_its_dancers, have_same_casts, rank }
import ./rows { Section }
import ./state { State }
import ./studio_clock

// The week is tried at each half hour from 8:00 to 21:30.
const first_start = 8 * 60
const starts_per_day = 28

pub data Offer { candidate: Candidate, need: Int }

// `best` is the title of the top section, or none if nothing could be booked then.
pub data Opening { key from: Start, best: Text? = none, need: Int = 0 }
pub data DayOutlook { key day: Date, openings: List<Opening> }

pub data PersonDay { key id: Text, name: Text, diary: Diary, availability: Availability }

pub data Plan {
  slot: Slot,
  has_passed: Bool,
  do_clocks_skip: Bool,
  own_availability: Availability,
  offers: List<Offer>,
  blocked: List<Candidate>,
  people: List<PersonDay>,
  week: List<DayOutlook>,
}

// This covers all of the user's current pieces, unless they name one.
export query plan(
  user: User,
  db: State,
  now: Now,
  day: Date?,
  from: Start,
  length: Length,
  piece_id: Text,
) -> Plan {
  // For a time that's still to come, the planner is right about who is free.
  claim if succeeds and not result.has_passed {
    every offer in result.offers { knows_who_is_free(db, offer.candidate, result.slot) }
  }

  claim if succeeds and not result.has_passed {
    every held_back in result.blocked { knows_who_is_free(db, held_back, result.slot) }
  }

  claim if succeeds {
    every offer in result.offers { has_its_dancers(offer.candidate) }
  }

  claim if succeeds {
    every held_back in result.blocked { not has_its_dancers(held_back) }
  }

  clock = db.wall_time(now)
  slot = Slot { day: day else next_day_with(from, clock), span: span_from(from, length) }
  sections = own_candidates(db, user.id, piece_id, clock)
  absences = absences_in(db, user.id, sections)
  diaries = diaries_on(db, absences, slot.day, clock)
  candidates = during(slot.span, sections, diaries)
  prove if not slot.has_begun(clock) {
    every it in candidates { knows_who_is_free(db, it, slot) }
  }

  people = diaries.map((id, diary) => PersonDay {
    id,
    name: db.name_of(id),
    diary,
    availability: diary.availability(slot.span),
  })

  Plan {
    slot,
    has_passed: slot.has_begun(clock),
    do_clocks_skip: db.do_clocks_skip(slot),
    own_availability: diaries[user.id].availability(slot.span),
    offers: rank(candidates).map(candidate => Offer { candidate, need: candidate.need() }),
    blocked: candidates.filter(it => not it.can_go_ahead()),
    people: people.sorted_by(person => (person.id != user.id, person.name.lower_ascii())),
    week: week_with(slot.day, clock.day).map(
      date => outlook(
        db,
        user.id,
        sections,
        diaries_on(db, absences, date, clock),
        date,
        length,
        clock,
      )
    ),
  }
}

pub spec fn knows_who_is_free(db: State, candidate: Candidate, slot: Slot) -> Bool {
  every it in candidate.dancers {
    (it.availability is :free) == is_free(db, it.member.id, slot)
  }
}

fn next_day_with(from: Start, now: WallTime) -> Date {
  if now.minute < from {
    now.day
  } else {
    now.day.plus_days(1) else panic("the calendar has ended")
  }
}

// Weeks are counted from today, so that the first one has no days that are over.
fn week_with(day: Date, today: Date) -> List<Date> {
  offset = time.days_between(today, day).floor_mod(7)
  List.filled_by(7, i => i - offset).filter_map(days => day.plus_days(days))
}

fn own_candidates(db: State, user_id: Str, only_piece_id: Str, now: WallTime) -> List<Candidate> {
  var sections = List<(Text, Section)>()
  for (piece_id, piece) in access.own_pieces(db, user_id) {
    if piece.is_archived or not (only_piece_id.is_empty() or only_piece_id == piece_id) { continue }
    sections += db.sections_of(piece_id)
  }

  progress_in(db, user_id, sections, now).map(it => with_everyone(db, it, now))
}

// Returns the section as it would stand if its whole cast were free.
pub fn with_everyone(db: State, so_far: SectionProgress, now: WallTime) -> Candidate {
  claim result.section_id == so_far.id and result.dancers.size == so_far.dancers.size
  claim every i, it in so_far.dancers {
    identical(result.dancers[i], Prospect {
      member: it.member,
      availability: :free,
      lacking: it.lacking,
      booked: it.booked,
    })
  }

  show_day = db.show_day(so_far.piece_id)
  booked = db.rehearsals_of(so_far.id).filter(row => row.1.counts_as_booked(show_day, now))
  Candidate {
    section_id: so_far.id,
    title: so_far.title,
    piece: so_far.piece,
    minutes_booked: booked.sum(row => row.1.slot.span.length()),
    dancers: so_far.dancers.map(it => Prospect {
      member: it.member,
      availability: :free,
      lacking: it.lacking,
      booked: it.booked,
    }),
  }
}

// Returns the absences of the choreographer and their dancers, by id.
pub fn absences_in(db: State, user_id: Str, sections: [Candidate]) -> Map<Text, Absences> {
  claim are_all_absences(result, db)

  dancer_ids = sections.flat_map(section => section.dancers.map(it => it.member.id))
  absences_of_all(db, dancer_ids + [Text(user_id)])
}

pub fn during(
  span: Span,
  take sections: List<Candidate>,
  diaries: Map<Text, Diary>,
) -> List<Candidate> {
  claim have_same_casts(old sections, result)
  claim every section in result {
    every it in section.dancers {
      diaries.get(it.member.id) is some(diary) and it.availability == diary.availability(span)
    }
  }

  for edit section in sections {
    for edit dancer in section.dancers {
      dancer.availability = diaries[dancer.member.id].availability(span)
    }
  }

  sections
}

fn outlook(
  db: State,
  user_id: Str,
  sections: List<Candidate>,
  diaries: Map<Text, Diary>,
  day: Date,
  length: Length,
  now: WallTime,
) -> DayOutlook {
  skipped = studio_clock.skipped_on(db.company.zone, day)
  openings = List.filled_by(starts_per_day, i => {
    from = first_start + i * 30
    slot = Slot { day, span: span_from(from, length) }
    if slot.has_begun(now)
        or skipped.any(it => it.overlaps(slot.span))
        or diaries[user_id].availability(slot.span) != :free {
      return Opening { from }
    }

    ranked = rank(during(slot.span, copy sections, diaries))
    best = ranked.first() else return Opening { from }
    Opening { from, best: best.title, need: best.need() }
  })

  DayOutlook { day, openings }
}
