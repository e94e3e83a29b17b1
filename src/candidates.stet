// Turns sections into candidates for the ranking, for the planner and for a draft alike.
import ../share/times { Slot, Span, WallTime }
import ./diary { Absences, Diary, absences_of_all, are_all_absences, is_free }
import ./progress { SectionProgress }
import ./ranking { Candidate, Prospect, have_same_casts }
import ./state { State }

// Returns the section as it would stand if its whole cast were free.
pub fn candidate_with_all_free(db: State, so_far: SectionProgress, now: WallTime) -> Candidate {
  claim result.section_id == so_far.id and result.dancers.size == so_far.dancers.size
  claim every i, it in so_far.dancers {
    identical(result.dancers[i], Prospect {
      member: it.member,
      availability: :free,
      lacking: it.lacking,
      booked: it.booked,
    })
  }

  show_day = db.show_day(so_far.piece_id)
  booked = db.rehearsals_of(so_far.id).filter(row => row.1.counts_as_booked(show_day, now))
  Candidate {
    section_id: so_far.id,
    title: so_far.title,
    piece: so_far.piece,
    minutes_booked: booked.sum(row => row.1.slot.span.length()),
    dancers: so_far.dancers.map(it => Prospect {
      member: it.member,
      availability: :free,
      lacking: it.lacking,
      booked: it.booked,
    }),
  }
}

// Returns the absences of the choreographer and their dancers, by id.
pub fn absences_of_casts(db: State, user_id: Str, sections: [Candidate]) -> Map<Text, Absences> {
  claim are_all_absences(result, db)

  dancer_ids = sections.flat_map(section => section.dancers.map(it => it.member.id))
  absences_of_all(db, dancer_ids + [Text(user_id)])
}

// Returns the sections with each dancer marked as free or not for this part of the diaries' day.
pub fn candidates_during(
  span: Span,
  take sections: List<Candidate>,
  diaries: Map<Text, Diary>,
) -> List<Candidate> {
  claim have_same_casts(old sections, result)
  claim every section in result {
    every it in section.dancers {
      diaries.get(it.member.id) is some(diary) and it.availability == diary.availability(span)
    }
  }

  for edit section in sections {
    for edit dancer in section.dancers {
      dancer.availability = diaries[dancer.member.id].availability(span)
    }
  }

  sections
}

pub spec fn knows_who_is_free(db: State, candidate: Candidate, slot: Slot) -> Bool {
  every it in candidate.dancers {
    (it.availability is :free) == is_free(db, it.member.id, slot)
  }
}
