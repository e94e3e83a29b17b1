// One person's calls, what they've missed, and the practice that they still need.
import server/backend { Now, User }
import server/members { Members }
import ../share/times { WallTime }
import ./access
import ./progress { SectionProgress, progress_in }
import ./rehearsals { RehearsalInfo, describe_all }
import ./rows { Rehearsal, Section }
import ./state { database, State }

pub data Agenda {
  upcoming: List<RehearsalInfo>,
  to_record: List<RehearsalInfo>,
  missed: List<RehearsalInfo>,
  practice: List<SectionProgress>,
}

export query mine(user: User, now: Now) -> Agenda {
  (db, accounts) = (database.state(), database.members())
  clock = db.wall_time(now)
  visible = access.visible_pieces(db, user.id).flat_map(row => db.sections_of(row.0))
  own = visible.filter(row => db.choreographs(user.id, row.1.piece_id))
  danced = visible.filter(row => row.1.dancers.has(user.id) and not db.is_archived(row.1.piece_id))

  upcoming = describe_all(db, accounts, user, access.current_calls(db, user.id, clock), clock)
  to_record = matching(
    db,
    accounts,
    user,
    own,
    clock,
    it => it.outcome is :booked and it.slot.has_begun(clock),
  )
  missed = matching(db, accounts, user, danced, clock, it => {
    it.outcome is :held(_)
      and it.slot.has_ended(clock)
      and it.minutes_for(user.id) < it.slot.span.length()
  })

  practice = progress_in(db, user.id, danced, clock)
  Agenda {
    upcoming,
    to_record,
    missed: missed.reversed(),
    practice: practice.map(it => only_for(it, user.id)),
  }
}

// Returns these sections' rehearsals that pass the test, earliest first.
fn matching(
  db: State,
  accounts: Members,
  user: User,
  sections: [(Text, Section)],
  now: WallTime,
  is_wanted: fn(Rehearsal) -> Bool,
) -> List<RehearsalInfo> {
  found = sections.flat_map(row => db.rehearsals_of(row.0)).filter(row => is_wanted(row.1))
  describe_all(db, accounts, user, found, now)
}

// A choreographer who dances in their own section would otherwise get its whole cast.
fn only_for(section: SectionProgress, user_id: Str) -> SectionProgress {
  SectionProgress { ..section, dancers: section.dancers.filter(it => it.member.id == user_id) }
}
