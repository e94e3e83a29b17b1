// A piece's sections, and who dances in them.
import calls { CallError, Edit, Seen }
import time { Date }
import server/backend { Tx, User }
import ../share/times { Slot, WallTime }
import ./access
import ./diary { availability_apart_from, is_away }
import ./namesakes { name_among }
import ./proofs {
  calling_the_free_adds_no_clash, calls_only_the_free, is_fair_recall, only_removes_from,
}
import ./roles { Role }
import ./rows { Cast, MinutesNeeded, Rehearsal, Section, Title }
import ./rules {
  calls_its_essentials, calls_nobody_busy, can_have_essentials, has_no_new_clash, is_in_another,
}
import ./state { database, State }
import ./studio_clock { day_and_time, day_seen_from }

const max_sections = 50

pub data Dancer { key id: Text, name: Text, address: Text?, has_left: Bool }

pub data SectionDetails {
  title: Title,
  minutes_needed: MinutesNeeded = 120,
  dancers: Cast,
  essential: Cast,
}

pub data SectionInfo { key id: Text, details: SectionDetails }

pub data CastMember { key id: Text, name: Text, is_essential: Bool }
pub data ListedSection { section: SectionInfo, cast: List<CastMember> }

fn details_of(section: Section) -> SectionDetails {
  Section { title, minutes_needed, dancers, essential, .. } = section
  SectionDetails { title, minutes_needed, dancers, essential }
}

// Returns the essential dancers and then the rest, each in order of name.
pub fn cast_members(db: State, section: Section, ids: [Text]) -> List<CastMember> {
  cast =
    ids.map(id => CastMember { id, name: db.name_of(id), is_essential: section.essential.has(id) })

  cast.sorted_by(member => (not member.is_essential, member.name.lower_ascii()))
}

export query list(user: User, db: State, piece_id: Text) -> List<ListedSection> {
  _ = access.visible_piece(db, user.id, piece_id)
  db.sections_of(piece_id).map(((id, section)) => ListedSection {
    section: SectionInfo { id, details: details_of(section) },
    cast: cast_members(db, section, section.dancers),
  })
}

// Returns everyone whom the user could cast in a piece, or once could.
export query roster(user: User, piece_id: Text) -> List<Dancer> {
  claim if succeeds and user.role < Role.choreographer.rank() {
    every it in result { it.address is none }
  }

  (db, accounts) = (database.state(), database.members())
  _ = access.own_piece(db, user.id, piece_id)
  everyone = access.castable(db, user.role, piece_id).map(id => Dancer {
    id,
    name: db.name_of(id),
    address: access.address_of(accounts, user.role, id),
    has_left: db.leavers.has(id),
  })

  everyone.sorted_by(dancer => dancer.name.lower_ascii())
}

export mutation add(edit db: State, edit tx: Tx, piece_id: Text, details: SectionDetails) -> Text {
  _ = access.own_piece(db, tx.user_id, piece_id)
  if db.sections.count_by(it => it.piece, piece_id) >= max_sections {
    fail calls.invalid("A piece can have up to {max_sections} sections.")
  }

  id = tx.new_id()
  db.sections.insert(id, checked_section(db, tx.role, piece_id, details))
  id
}

export mutation update(
  edit db: State,
  edit tx: Tx,
  id: Text,
  change: Edit<SectionDetails>,
) -> SectionDetails {
  saved = access.own_section(db, tx.user_id, id)
  section = checked_section(db, tx.role, saved.piece_id, change.over(details_of(saved)))
  db.sections.put(id, section)
  now = db.wall_time(tx.now)
  rehearsal_ids = db.rehearsal_ids_of(id)
  for done, rehearsal_id in rehearsal_ids {
    invariant every i in 0..done { calls_its_essentials(db, rehearsal_ids[i], now) }
    invariant has_no_new_clash(old db, db, :calls)
    invariant has_no_new_clash(old db, db, :calls_and_attendance)
    invariant calls_nobody_busy(old db, db)

    invariant every key: Text {
      is_fair_recall(db, (old db).rehearsals.row(key), db.rehearsals.row(key), now)
    }

    spec earlier = db
    follow_cast(edit db, rehearsal_id, now) catch CantBeEssential(it) {
      fail it.refusal(name_among(db, tx, it.dancer_id, section.dancers), now.day)
    }

    proof calling_the_free_adds_no_clash(old db, earlier, db, rehearsal_id, :calls)
    proof calling_the_free_adds_no_clash(old db, earlier, db, rehearsal_id, :calls_and_attendance)
  }

  for done, rehearsal_id in rehearsal_ids {
    invariant every i in 0..done {
      can_have_essentials(db, rehearsal_ids[i], saved.essential, now)
    }

    check_new_essentials(db, rehearsal_id, saved.essential, now) catch CantBeEssential(it) {
      fail it.refusal(name_among(db, tx, it.dancer_id, section.dancers), now.day)
    }
  }

  prove every key in db.rehearsal_ids_of(id) { can_have_essentials(db, key, saved.essential, now) }
  details_of(section)
}

// One who was called already may have become busy since, or have left.
fn check_new_essentials(db: State, rehearsal_id: Str, were_essential: [Text], now: WallTime) {
  claim succeeds == can_have_essentials(db, rehearsal_id, were_essential, now)

  rehearsal = db.rehearsals.get(rehearsal_id) else return
  section = db.sections.get(rehearsal.section_id) else return
  if not rehearsal.is_upcoming(now) { return }
  promoted = section.essential.filter(id => not were_essential.has(id))
  if promoted.first_where(id => is_away(db, id, rehearsal.slot)) is some(missing) {
    fail CantBeEssential { dancer_id: missing, day: rehearsal.slot.day }
  }
}

// If the rehearsal is upcoming, this releases the dancers who have left the cast, and calls those
// who have become essential.
fn follow_cast(edit db: State, rehearsal_id: Str, now: WallTime) {
  claim if succeeds { calls_its_essentials(db, rehearsal_id, now) }
  claim if succeeds { calls_only_the_free(old db, db, rehearsal_id, :calls) }
  claim if succeeds {
    calls_only_the_free(old db, db, rehearsal_id, :calls_and_attendance)
  }

  claim if succeeds {
    is_fair_recall(db, (old db).rehearsals.row(rehearsal_id), db.rehearsals.row(rehearsal_id), now)
  }

  rehearsal = db.rehearsals.get(rehearsal_id) else return
  section = db.sections.get(rehearsal.section_id) else return
  if not rehearsal.is_upcoming(now) { return }

  added = section.essential.filter(id => not rehearsal.called.has(id))
  if added.first_where(id => availability_apart_from(db, rehearsal_id, id, rehearsal.slot) != :free)
      is some(missing) {
    fail CantBeEssential { dancer_id: missing, day: rehearsal.slot.day }
  }

  called = rehearsal.called.filter(id => section.dancers.has(id)) + added
  if called.is_empty() and not rehearsal.called.is_empty() {
    day = day_seen_from(now.day, rehearsal.slot.day)
    fail calls.invalid(
      "Nobody would be left in the rehearsal on {day}. Call someone else to it, or cancel it first."
    )
  }

  db.rehearsals.put(rehearsal_id, Rehearsal { ..rehearsal, called })
}

// They aren't free for the section's rehearsal on this day.
type CantBeEssential { dancer_id: Text, day: Date }

fn CantBeEssential.refusal(self, name: Str, today: Date) -> CallError {
  calls.invalid(
    "{name} isn't free for the rehearsal on {day_seen_from(today, @day)}. Cancel that before making them essential."
  )
}

fn checked_section(db: State, rank: Int, piece_id: Str, details: SectionDetails) -> Section {
  SectionDetails { title, minutes_needed, dancers, essential } = details
  access.check_may_cast(db, rank, piece_id, dancers)
  if not dancers.all(id => db.names.has(id)) {
    fail calls.invalid("One of those dancers isn't in the company.")
  }

  if not essential.all(id => dancers.has(id)) {
    fail calls.invalid("An essential dancer has to be in the section's cast.")
  }

  Section { piece_id, title, minutes_needed, dancers, essential }
}

// Puts a section just before another, or else last.
export mutation move(edit db: State, edit tx: Tx, id: Text, before: Text?) {
  piece_id = access.own_section(db, tx.user_id, id).piece_id
  var piece = access.own_piece(db, tx.user_id, piece_id)
  var order = db.sections_of(piece_id).map(row => row.0).filter(other => other != id)
  order.insert(order.find_where(other => other == before) else order.size, id)
  piece.running_order = order
  db.pieces.put(piece_id, piece)
}

export mutation delete(edit db: State, edit tx: Tx, seen: Seen<SectionInfo>) {
  id = seen.value.id
  saved = access.own_section(db, tx.user_id, id)
  seen.check_unchanged(SectionInfo { id, details: details_of(saved) })
  now = db.wall_time(tx.now)
  if last_to_end(db, id) is some(last) and not last.has_ended(now) {
    fail calls.invalid(
      "{saved.title} can't be deleted until its last rehearsal has ended, even if that's canceled. That's on {day_and_time(last.day, last.span.to)}."
    )
  }

  rehearsal_ids = db.rehearsal_ids_of(id)
  for done, rehearsal_id in rehearsal_ids {
    invariant every i in 0..done { db.rehearsals.row(rehearsal_ids[i]) is none }
    invariant only_removes_from(old db, db, id)

    db.rehearsals.remove(rehearsal_id)
  }

  db.sections.remove(id)
  prove every key: Text { db.rehearsals.row(key)?.section_id != id }
  prove db.rehearsal_ids_of(id).is_empty()
}

// Returns none if the section has no rehearsals.
fn last_to_end(db: State, section_id: Str) -> Slot? {
  claim every id: Text {
    if db.rehearsals.row(id) is some(it) and it.section_id == section_id {
      result is some(last) and (it.slot.day, it.slot.span.to) <= (last.day, last.span.to)
    }
  }

  db.rehearsals_of(section_id).map(row => row.1.slot).max_by(it => (it.day, it.span.to))
}
