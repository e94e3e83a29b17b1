// How close each section is to having the practice that it needs.
import server/backend { Now, User }
import ../share/times { WallTime }
import ./access
import ./diary { Absences, absences_of_all, are_all_absences }
import ./practice {
  Lacking, minutes_attended, minutes_booked, minutes_lacking, minutes_practiced, minutes_short,
  minutes_to_come,
}
import ./rows { Rehearsal, Section }
import ./rules { has_busy_time }
import ./sections { CastMember, cast_members }
import ./state { State }

pub data DancerProgress {
  member: CastMember,
  practiced: Int,
  lacking: Lacking,
  booked: Size,
  short: Lacking,
}

pub data SectionProgress {
  key id: Text,
  title: Text,
  piece_id: Text,
  piece: Text,
  minutes_needed: Int,
  dancers: List<DancerProgress>,
}

pub fn progress_in(
  db: State,
  user_id: Str,
  sections: [(Text, Section)],
  now: WallTime,
) -> List<SectionProgress> {
  claim result.size == sections.size
  claim every i, (id, section) in sections {
    result[i].id == id
      and if db.choreographs(user_id, section.piece_id) {
        has_whole_cast(result[i], section)
      } else {
        every it in result[i].dancers { it.member.id == user_id }
      }
  }

  absences = absences_of_all(db, sections.flat_map(((_, section)) => {
    section.dancers.filter(id => access.may_see_record(db, user_id, section, id))
  }))

  sections.map(((id, section)) => progress_of(db, user_id, id, section, absences, now))
}

pub spec fn has_whole_cast(so_far: SectionProgress, section: Section) -> Bool {
  (every it in so_far.dancers {
    section.dancers.has(it.member.id)
      and it.member.is_essential == section.essential.has(it.member.id)
  }) and every id in section.dancers { so_far.dancers.any(it => it.member.id == id) }
}

// This has the whole cast for the section's choreographer, and for a dancer just themselves.
fn progress_of(
  db: State,
  user_id: Str,
  id: Str,
  section: Section,
  absences: Map<Text, Absences>,
  now: WallTime,
) -> SectionProgress {
  proved require are_all_absences(absences, db)
  claim result.id == id
  claim every it in result.dancers {
    it.member.id == user_id or db.pieces.row(section.piece_id)?.choreographer_id == user_id
  }

  // Each figure is that dancer's own, from this section's rehearsals.
  spec held = db.rehearsals_of(id).map(row => row.1)
  claim every it in result.dancers {
    it.practiced == minutes_attended(held, it.member.id, now)
      and it.lacking == max(0, section.minutes_needed - it.practiced)
      and it.member.is_essential == section.essential.has(it.member.id)
  }

  claim every it in result.dancers {
    it.booked == booked_in(db, held, section, it.member.id, now)
      and it.short == max(0, it.lacking - it.booked)
  }

  // The choreographer is shown just the cast, and all of it.
  claim every it in result.dancers { section.dancers.has(it.member.id) }
  claim if db.pieces.row(section.piece_id)?.choreographer_id == user_id {
    every dancer_id in section.dancers { result.dancers.any(it => it.member.id == dancer_id) }
  }

  rehearsals = db.rehearsals_of(id).map(row => row.1)
  show_day = db.show_day(section.piece_id)
  visible = cast_members(db, section, section.dancers)
    .filter(it => access.may_see_record(db, user_id, section, it.id))
  SectionProgress {
    id,
    title: section.title,
    piece_id: section.piece_id,
    piece: db.piece_title(section.piece_id),
    minutes_needed: section.minutes_needed,
    dancers: visible.map(member => {
      practiced = minutes_practiced(rehearsals, member.id, now)
      lacking = minutes_lacking(section, rehearsals, member.id, now)
      booked = minutes_booked(rehearsals, member.id, absences[member.id], show_day, now)
      DancerProgress { member, practiced, lacking, booked, short: minutes_short(lacking, booked) }
    }),
  }
}

spec fn booked_in(
  db: State,
  rehearsals: [Rehearsal],
  section: Section,
  dancer_id: Str,
  now: WallTime,
) -> Int {
  rehearsals.sum(it => {
    is_away = db.leavers.has(dancer_id) or has_busy_time(db, dancer_id, it.slot)
    minutes_to_come(it, dancer_id, is_away, db.pieces.row(section.piece_id)?.show_day, now)
  })
}

export query of_piece(user: User, db: State, now: Now, piece_id: Text) -> List<SectionProgress> {
  _ = access.visible_piece(db, user.id, piece_id)
  progress_in(db, user.id, db.sections_of(piece_id), db.wall_time(now))
}
