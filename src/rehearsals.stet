// Rehearsals, as their choreographers and dancers see them.
import fields
import server/backend { Now, User }
import ../share/times { Slot, WallTime }
import ./access
import ./booking { Notice }
import ./conflicts { Conflict, absences_for_conflicts, conflicts_in }
import ./diary { Absences, availability_apart_from }
import ./namesakes { Viewer }
import ./rows { Rehearsal, Section }
import ./sections { CastMember, cast_members }
import ./state { database, State }

pub table Status | label: Str {
  upcoming       | "Upcoming"
  under_way      | "Under way"
  unrecorded     | "Needs attendance"
  held           | "Held"
  canceled       | "Canceled"
}

pub data RehearsalInfo {
  key id: Text,
  section: Text,
  piece: Text,
  piece_id: Text?,  // This is none for a dancer who is no longer in the piece.
  leader: Text,
  slot: Slot,
  notice: Notice,
  status: Status,
  has_ended: Bool,  // It's held from its roll call on, but only counts once it has ended.
  called: List<CastMember>,
  is_mine: Bool,
  is_called: Bool,
  own_minutes: Int,
  conflicts: List<Conflict>,
}

// Returns them earliest first.
pub fn describe_all(
  db: State,
  viewer: Viewer,
  found: [(Text, Rehearsal)],
  now: WallTime,
) -> List<RehearsalInfo> {
  absences = absences_for_conflicts(db, viewer, found, now)
  found.map(row => describe(db, viewer, absences, row, now)).sorted_by(it => it.slot.start())
}

fn describe(
  db: State,
  viewer: Viewer,
  absences: Map<Text, Absences>,
  row: (Text, Rehearsal),
  now: WallTime,
) -> RehearsalInfo {
  claim every it in result.conflicts {
    it.id == viewer.id or db.choreographs_section(viewer.id, row.1.section_id)
  }

  (id, rehearsal) = row
  section = db.sections.get(rehearsal.section_id) else panic("rehearsals go with their section")
  RehearsalInfo {
    id,
    section: section.title,
    piece: db.piece_title(section.piece_id),
    piece_id: if access.is_in_piece(db, viewer.id, section.piece_id) {
      section.piece_id
    } else {
      none
    },
    leader: db.name_of(rehearsal.leader_id),
    slot: rehearsal.slot,
    notice: Notice { place: rehearsal.place, note: rehearsal.note },
    status: status_of(rehearsal, now),
    has_ended: rehearsal.slot.has_ended(now),
    called: cast_members(db, section, rehearsal.called),
    is_mine: db.choreographs(viewer.id, section.piece_id),
    is_called: rehearsal.called.has(viewer.id),
    own_minutes: rehearsal.minutes_for(viewer.id),
    conflicts: conflicts_in(db, viewer, absences, rehearsal, section, now),
  }
}

fn status_of(rehearsal: Rehearsal, now: WallTime) -> Status {
  match rehearsal.outcome {
    :canceled => :canceled
    :held(_) => :held
    :booked if rehearsal.slot.has_ended(now) => :unrecorded
    :booked if rehearsal.slot.has_begun(now) => :under_way
    :booked => :upcoming
  }
}

export query one(user: User, now: Now, id: Text) -> RehearsalInfo {
  db = database.state()
  rehearsal = access.visible_rehearsal(db, user.id, id)
  describe_all(db, Viewer(user), [(id, rehearsal)], db.wall_time(now))[0]
}

pub data Uncalled { member: CastMember, is_free: Bool }

// Returns the rest of the section's cast.
export query uncalled(user: User, db: State, id: Text) -> List<Uncalled> {
  rehearsal = access.own_rehearsal(db, user.id, id)
  section = access.own_section(db, user.id, rehearsal.section_id)
  rest = cast_members(db, section, section.dancers.filter(it => not rehearsal.called.has(it)))
  rest.map(member => {
    has_come_anyway = rehearsal.involves(member.id) and not rehearsal.expects(member.id)
    availability = availability_apart_from(db, id, member.id, rehearsal.slot)
    Uncalled { member, is_free: availability is :free and not has_come_anyway }
  })
}

pub data RehearsalRow {
  id: Text,
  section: Text,
  slot: Slot,
  starts: Int,
  place: Text,
  called: Int,
  status: Status,
}

pub RehearsalRow is fields.Fields

// Those that haven't ended come first, soonest first, and then the rest, latest first.
export query of_piece(user: User, db: State, now: Now, piece_id: Text) -> List<RehearsalRow> {
  _ = access.visible_piece(db, user.id, piece_id)
  clock = db.wall_time(now)
  rows = db.sections_of(piece_id).flat_map(((section_id, section)) => {
    db.rehearsals_of(section_id).map(((id, rehearsal)) => row_for(id, rehearsal, section, clock))
  })

  rows.sorted_by(it => if it.slot.has_ended(clock) { (1, -it.starts) } else { (0, it.starts) })
}

fn row_for(id: Str, rehearsal: Rehearsal, section: Section, now: WallTime) -> RehearsalRow {
  Rehearsal { slot, place, called, .. } = rehearsal
  RehearsalRow {
    id,
    section: section.title,
    slot,
    starts: slot.start(),
    place,
    called: called.size,
    status: status_of(rehearsal, now),
  }
}
