// Rehearsals, as their choreographers and dancers see them.
import fields
import server/backend { Now, User }
import server/members { Members }
import ../share/names { with_address }
import ../share/times { Slot, WallTime }
import ./access
import ./booking { Notice }
import ./diary { availability_of }
import ./namesakes { addresses_among }
import ./rows { BusyTime, Rehearsal, Section }
import ./rules { is_elsewhere }
import ./sections { CastMember, cast_members }
import ./state { database, State }

pub table Status | label: Str {
  upcoming       | "Upcoming"
  under_way      | "Under way"
  unrecorded     | "Needs attendance"
  held           | "Held"
  canceled       | "Canceled"
}

pub data RehearsalInfo {
  key id: Text,
  section: Text,
  piece: Text,
  piece_id: Text?,  // This is none for a dancer who is no longer in the piece.
  leader: Text,
  slot: Slot,
  notice: Notice,
  status: Status,
  has_ended: Bool,  // It's held from its roll call on, but only counts once it has ended.
  called: List<CastMember>,
  is_mine: Bool,
  is_called: Bool,
  own_minutes: Int,

  // Those who have become busy since they were called. A dancer is only told about themselves.
  // For the choreographer, a name comes with its address if another on the sheet has it too.
  conflicts: List<CastMember>,
}

// Each dancer's busy times, read once for a whole list of rehearsals.
type BusyTimes { by_dancer: Map<Text, List<BusyTime>> = Map() }

fn BusyTimes.keep(edit self, db: State, dancer_id: Str, slot: Slot) -> Bool {
  if not @by_dancer.has(dancer_id) {
    @by_dancer[dancer_id] = db.busy_times.all_with_key(it => it.dancer, dancer_id).values()
  }

  @by_dancer[dancer_id].any(it => it.keeps(dancer_id, slot))
}

// Returns them earliest first.
pub fn describe_all(
  db: State,
  accounts: Members,
  user: User,
  found: [(Text, Rehearsal)],
  now: WallTime,
) -> List<RehearsalInfo> {
  var busy_times = BusyTimes {}
  found
    .map(((id, it)) => describe(db, accounts, edit busy_times, user, id, it, now))
    .sorted_by(it => it.slot.start())
}

fn describe(
  db: State,
  accounts: Members,
  edit busy_times: BusyTimes,
  user: User,
  id: Str,
  rehearsal: Rehearsal,
  now: WallTime,
) -> RehearsalInfo {
  claim every it in result.conflicts {
    it.id == user.id or db.choreographs_section(user.id, rehearsal.section_id)
  }

  section = db.sections.get(rehearsal.section_id) else panic("rehearsals go with their section")
  status = status_of(rehearsal, now)
  called = cast_members(db, section, rehearsal.called)
  conflicts = called.filter(it => {
    status is :upcoming | :under_way
      and access.may_see_record(db, user.id, section, it.id)
      and (db.leavers.has(it.id) or busy_times.keep(db, it.id, rehearsal.slot))
  })

  is_mine = db.choreographs(user.id, section.piece_id)
  addresses = if is_mine and not conflicts.is_empty() {
    addresses_among(db, accounts, user.role, rehearsal.called + section.dancers)
  } else {
    Map()
  }

  RehearsalInfo {
    id,
    section: section.title,
    piece: db.piece_title(section.piece_id),
    piece_id: if access.is_in_piece(db, user.id, section.piece_id) {
      section.piece_id
    } else {
      none
    },
    leader: db.name_of(rehearsal.leader_id),
    slot: rehearsal.slot,
    notice: Notice { place: rehearsal.place, note: rehearsal.note },
    status,
    has_ended: rehearsal.slot.has_ended(now),
    called,
    is_mine,
    is_called: rehearsal.called.has(user.id),
    own_minutes: rehearsal.minutes_for(user.id),
    conflicts: conflicts.map(it => CastMember {
      ..it,
      name: with_address(it.name, addresses.get(it.id)),
    }),
  }
}

fn status_of(rehearsal: Rehearsal, now: WallTime) -> Status {
  match rehearsal.outcome {
    :canceled => :canceled
    :held(_) => :held
    :booked if rehearsal.slot.has_ended(now) => :unrecorded
    :booked if rehearsal.slot.has_begun(now) => :under_way
    :booked => :upcoming
  }
}

export query one(user: User, now: Now, id: Text) -> RehearsalInfo {
  (db, accounts) = (database.state(), database.members())
  rehearsal = access.visible_rehearsal(db, user.id, id)
  var busy_times = BusyTimes {}
  describe(db, accounts, edit busy_times, user, id, rehearsal, db.wall_time(now))
}

pub data Uncalled { member: CastMember, is_free: Bool }

// Returns the rest of the section's cast.
export query uncalled(user: User, db: State, id: Text) -> List<Uncalled> {
  rehearsal = access.own_rehearsal(db, user.id, id)
  section = access.own_section(db, user.id, rehearsal.section_id)
  rest = cast_members(db, section, section.dancers.filter(it => not rehearsal.called.has(it)))
  rest.map(member => Uncalled {
    member,
    is_free: match availability_of(db, member.id, rehearsal.slot) {
      :free => true
      // Its leader is in this very rehearsal, but may also have come uncalled to another.
      :rehearsing => member.id == rehearsal.leader_id
        and not is_elsewhere(db, id, member.id, rehearsal.slot, :calls_and_attendance)
      else => false
    },
  })
}

pub data RehearsalRow {
  id: Text,
  section: Text,
  slot: Slot,
  starts: Int,
  place: Text,
  called: Int,
  status: Status,
}

pub RehearsalRow is fields.Fields

// Those that haven't ended come first, soonest first, and then the rest, latest first.
export query of_piece(user: User, db: State, now: Now, piece_id: Text) -> List<RehearsalRow> {
  _ = access.visible_piece(db, user.id, piece_id)
  clock = db.wall_time(now)
  rows = db.sections_of(piece_id).flat_map(((section_id, section)) => {
    db.rehearsals_of(section_id).map(((id, rehearsal)) => row_for(id, rehearsal, section, clock))
  })

  rows.sorted_by(it => if it.slot.has_ended(clock) { (1, -it.starts) } else { (0, it.starts) })
}

fn row_for(id: Str, rehearsal: Rehearsal, section: Section, now: WallTime) -> RehearsalRow {
  Rehearsal { slot, place, called, .. } = rehearsal
  RehearsalRow {
    id,
    section: section.title,
    slot,
    starts: slot.start(),
    place,
    called: called.size,
    status: status_of(rehearsal, now),
  }
}
