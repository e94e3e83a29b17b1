// One person's calls, what they've missed, and the practice that they still need.
import server/backend { Now, User }
import ../share/times { WallTime }
import ./access
import ./namesakes { Viewer }
import ./progress { SectionProgress, progress_in }
import ./rehearsals { RehearsalInfo, describe_all }
import ./rows { Rehearsal, Section }
import ./state { database, State }

pub data Agenda {
  upcoming: List<RehearsalInfo>,
  to_record: List<RehearsalInfo>,
  missed: List<RehearsalInfo>,
  practice: List<SectionProgress>,
}

export query mine(user: User, now: Now) -> Agenda {
  (db, viewer) = (database.state(), Viewer(user))
  clock = db.wall_time(now)
  visible = access.visible_pieces(db, user.id).flat_map(row => db.sections_of(row.0))
  own = visible.filter(row => db.choreographs(user.id, row.1.piece_id))
  danced = visible.filter(row => row.1.dancers.has(user.id) and not db.is_archived(row.1.piece_id))

  unrecorded =
    rehearsals_in(db, own).filter(((_, it)) => it.outcome is :booked and it.slot.has_begun(clock))
  missed = rehearsals_in(db, danced).filter(((_, it)) => {
    it.outcome is :held(_)
      and it.slot.has_ended(clock)
      and it.minutes_for(user.id) < it.slot.span.length()
  })

  Agenda {
    upcoming: describe_all(db, viewer, access.current_calls(db, user.id, clock), clock),
    to_record: describe_all(db, viewer, unrecorded, clock),
    missed: describe_all(db, viewer, missed, clock).reversed(),
    practice: progress_in(db, user.id, danced, clock).map(it => only_for(it, user.id)),
  }
}

fn rehearsals_in(db: State, sections: [(Text, Section)]) -> List<(Text, Rehearsal)> {
  sections.flat_map(row => db.rehearsals_of(row.0))
}

// A choreographer who dances in their own section would otherwise get its whole cast.
fn only_for(section: SectionProgress, user_id: Str) -> SectionProgress {
  SectionProgress { ..section, dancers: section.dancers.filter(it => it.member.id == user_id) }
}
