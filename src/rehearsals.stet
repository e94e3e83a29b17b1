// Rehearsals, as their choreographers and dancers see them.
import fields
import server/backend { Now, User }
import server/members { Members }
import ../share/names { with_address }
import ../share/times { Slot, WallTime }
import ./access
import ./booking { Notice }
import ./diary { Absences, absences_of_all, availability_apart_from }
import ./namesakes { addresses_among }
import ./rows { Rehearsal, Section }
import ./sections { CastMember, cast_members }
import ./state { database, State }

pub table Status | label: Str {
  upcoming       | "Upcoming"
  under_way      | "Under way"
  unrecorded     | "Needs attendance"
  held           | "Held"
  canceled       | "Canceled"
}

pub data RehearsalInfo {
  key id: Text,
  section: Text,
  piece: Text,
  piece_id: Text?,  // This is none for a dancer who is no longer in the piece.
  leader: Text,
  slot: Slot,
  notice: Notice,
  status: Status,
  has_ended: Bool,  // It's held from its roll call on, but only counts once it has ended.
  called: List<CastMember>,
  is_mine: Bool,
  is_called: Bool,
  own_minutes: Int,

  // Those who have become busy since they were called. A dancer is only told about themselves.
  // For the choreographer, a name comes with its address if another on the sheet has it too.
  conflicts: List<CastMember>,
}

// Returns them earliest first.
pub fn describe_all(
  db: State,
  accounts: Members,
  user: User,
  found: [(Text, Rehearsal)],
  now: WallTime,
) -> List<RehearsalInfo> {
  absences = absences_of_all(db, found.flat_map(row => watched_by(db, user.id, row.1, now)))
  found
    .map(((id, it)) => describe(db, accounts, absences, user, id, it, now))
    .sorted_by(it => it.slot.start())
}

fn describe(
  db: State,
  accounts: Members,
  absences: Map<Text, Absences>,
  user: User,
  id: Str,
  rehearsal: Rehearsal,
  now: WallTime,
) -> RehearsalInfo {
  claim every it in result.conflicts {
    it.id == user.id or db.choreographs_section(user.id, rehearsal.section_id)
  }

  section = db.sections.get(rehearsal.section_id) else panic("rehearsals go with their section")
  status = status_of(rehearsal, now)
  called = cast_members(db, section, rehearsal.called)
  away =
    watched_by(db, user.id, rehearsal, now).filter(it => absences[it].clash_with(rehearsal.slot))
  conflicts = cast_members(db, section, away)
  is_mine = db.choreographs(user.id, section.piece_id)
  addresses = if is_mine and not conflicts.is_empty() {
    addresses_among(db, accounts, user.role, rehearsal.called + section.dancers)
  } else {
    Map()
  }

  RehearsalInfo {
    id,
    section: section.title,
    piece: db.piece_title(section.piece_id),
    piece_id: if access.is_in_piece(db, user.id, section.piece_id) {
      section.piece_id
    } else {
      none
    },
    leader: db.name_of(rehearsal.leader_id),
    slot: rehearsal.slot,
    notice: Notice { place: rehearsal.place, note: rehearsal.note },
    status,
    has_ended: rehearsal.slot.has_ended(now),
    called,
    is_mine,
    is_called: rehearsal.called.has(user.id),
    own_minutes: rehearsal.minutes_for(user.id),
    conflicts: conflicts.map(it => CastMember {
      ..it,
      name: with_address(it.name, addresses.get(it.id)),
    }),
  }
}

// Returns the ids of those whose conflicts with this rehearsal the user is told of.
fn watched_by(db: State, user_id: Str, rehearsal: Rehearsal, now: WallTime) -> List<Text> {
  if rehearsal.outcome is not :booked or rehearsal.slot.has_ended(now) { return [] }
  access.warned_about(db, user_id, rehearsal)
}

fn status_of(rehearsal: Rehearsal, now: WallTime) -> Status {
  match rehearsal.outcome {
    :canceled => :canceled
    :held(_) => :held
    :booked if rehearsal.slot.has_ended(now) => :unrecorded
    :booked if rehearsal.slot.has_begun(now) => :under_way
    :booked => :upcoming
  }
}

export query one(user: User, now: Now, id: Text) -> RehearsalInfo {
  (db, accounts) = (database.state(), database.members())
  rehearsal = access.visible_rehearsal(db, user.id, id)
  clock = db.wall_time(now)
  absences = absences_of_all(db, watched_by(db, user.id, rehearsal, clock))
  describe(db, accounts, absences, user, id, rehearsal, clock)
}

pub data Uncalled { member: CastMember, is_free: Bool }

// Returns the rest of the section's cast.
export query uncalled(user: User, db: State, id: Text) -> List<Uncalled> {
  rehearsal = access.own_rehearsal(db, user.id, id)
  section = access.own_section(db, user.id, rehearsal.section_id)
  rest = cast_members(db, section, section.dancers.filter(it => not rehearsal.called.has(it)))
  rest.map(member => {
    has_come_anyway = rehearsal.involves(member.id) and not rehearsal.expects(member.id)
    availability = availability_apart_from(db, id, member.id, rehearsal.slot)
    Uncalled { member, is_free: availability is :free and not has_come_anyway }
  })
}

pub data RehearsalRow {
  id: Text,
  section: Text,
  slot: Slot,
  starts: Int,
  place: Text,
  called: Int,
  status: Status,
}

pub RehearsalRow is fields.Fields

// Those that haven't ended come first, soonest first, and then the rest, latest first.
export query of_piece(user: User, db: State, now: Now, piece_id: Text) -> List<RehearsalRow> {
  _ = access.visible_piece(db, user.id, piece_id)
  clock = db.wall_time(now)
  rows = db.sections_of(piece_id).flat_map(((section_id, section)) => {
    db.rehearsals_of(section_id).map(((id, rehearsal)) => row_for(id, rehearsal, section, clock))
  })

  rows.sorted_by(it => if it.slot.has_ended(clock) { (1, -it.starts) } else { (0, it.starts) })
}

fn row_for(id: Str, rehearsal: Rehearsal, section: Section, now: WallTime) -> RehearsalRow {
  Rehearsal { slot, place, called, .. } = rehearsal
  RehearsalRow {
    id,
    section: section.title,
    slot,
    starts: slot.start(),
    place,
    called: called.size,
    status: status_of(rehearsal, now),
  }
}
