// Booking rehearsals, changing who is called to one, and canceling it.
import calls { CallError, Edit }
import server/backend { Tx }
import ../share/times { Slot, WallTime, clocks_skip_then }
import ./access
import ./diary {
  Absences, Availability, absences_of_all, are_all_absences, availability_among,
  availability_apart_from, is_free,
}
import ./namesakes { name_among }
import ./rows { Cast, Label, Note, Rehearsal, Section }
import ./rules { has_no_new_clash, is_cast }
import ./state { State }
import ./studio_clock { clock_digits, day_in_full }

pub const max_times = 200  // in one draft

const leader_is_taken = "You aren't free then yourself."

pub data Booking { section_id: Text, slot: Slot, called: Cast }

// What the dancers are told.
pub data Notice { place: Label, note: Note }

// `called` is who the choreographer saw as free and chose. If any of them no longer is, nothing is
// booked, since a smaller cast might have led to a different choice.
export mutation book(
  edit db: State,
  edit tx: Tx,
  section_id: Text,
  slot: Slot,
  called: Cast,
  notice: Notice,
) -> Text {
  // The rules on saved rows would all hold if every booking were refused.
  claim succeeds == may_book(
    old db,
    (old tx).user_id,
    (old db).wall_time((old tx).now),
    section_id,
    slot,
    called,
  )
  claim if succeeds {
    db.rehearsals.row(result) is some(it)
      and it.section_id == section_id
      and it.slot == slot
      and it.called == called
      and it.outcome is :booked
  }

  // This is for the proofs of `State.rules`.
  claim if succeeds { has_no_new_clash(old db, db, :calls_and_attendance) }

  booking = Booking { section_id, slot, called }
  absences = absences_of_all(db, [tx.user_id] + called)
  check_booking(db, tx, absences, db.wall_time(tx.now), booking)
  id = tx.new_id()
  db.rehearsals.insert(id, booking.rehearsal(tx.user_id, notice))
  id
}

// Books the ticked lines of a draft, all or none. Each is held to the rules of a single booking.
export mutation book_all(edit db: State, edit tx: Tx, bookings: List<Booking>, place: Label) {
  claim succeeds
    == (1 <= bookings.size <= max_times
      and may_book_all(old db, (old tx).user_id, (old db).wall_time((old tx).now), bookings))
  claim if succeeds { adds_just(old db, db, bookings, (old tx).user_id, place) }

  // These are for the proofs of `State.rules`.
  claim if succeeds {
    has_no_new_clash(old db, db, :calls) and has_no_new_clash(old db, db, :calls_and_attendance)
  }

  claim if succeeds {
    every id: Text {
      if db.rehearsals.row(id) is some(it) and (old db).rehearsals.row(id) is none {
        every dancer_id in it.called {
          is_cast(db, it.section_id, dancer_id) and not db.leavers.has(dancer_id)
        }
      }
    }
  }

  if not (1 <= bookings.size <= max_times) {
    fail calls.invalid("Tick from 1 to {max_times} rehearsals.")
  }

  now = db.wall_time(tx.now)
  absences = absences_of_all(db, [tx.user_id] + bookings.flat_map(it => it.called))
  in_order = bookings.sorted_by(it => it.slot.start())
  proof order_is_no_matter(db, tx.user_id, now, in_order, bookings)
  for done, booking in in_order {
    invariant may_book_all(db, tx.user_id, now, in_order[..done])

    {
      check_booking(db, tx, absences, now, booking)
      if in_order[..done].any(it => it.slot.overlaps(booking.slot)) {
        fail calls.invalid(leader_is_taken)
      }
    } catch refusal {
      fail refusal_at(booking.slot, refusal)
    }
  }

  for done, booking in bookings {
    invariant adds_just(old db, db, bookings[..done], tx.user_id, place)
    invariant has_no_new_clash(old db, db, :calls_and_attendance)

    db.rehearsals.insert(tx.new_id(), booking.rehearsal(tx.user_id, Notice { place, note: "" }))
  }
}

// Each would be accepted alone, and no two overlap.
pub spec fn may_book_all(db: State, user_id: Str, now: WallTime, bookings: [Booking]) -> Bool {
  (every it in bookings {
    may_book(db, user_id, now, it.section_id, it.slot, it.called)
  })
    and every i in 0..bookings.size {
      every j in 0..i { not bookings[j].slot.overlaps(bookings[i].slot) }
    }
}

proof fn order_is_no_matter(
  db: State,
  user_id: Str,
  now: WallTime,
  one: [Booking],
  other: [Booking],
) {
  require is_permutation(one, other)
  claim may_book_all(db, user_id, now, one) == may_book_all(db, user_id, now, other)

  permutation_all_pairs(one, other, (a, b) => not a.slot.overlaps(b.slot))
  permutation_all_pairs(other, one, (a, b) => not a.slot.overlaps(b.slot))
}

// Each booking is a new rehearsal, just as it was sent, and no other is added or changed.
spec fn adds_just(
  before: State,
  after: State,
  bookings: [Booking],
  user_id: Str,
  place: Str,
) -> Bool {
  (every it in bookings {
    any id: Text {
      before.rehearsals.row(id) is none
        and is_saved_as(after.rehearsals.row(id), it, user_id, place)
    }
  })
    and every id: Text {
      identical(after.rehearsals.row(id), before.rehearsals.row(id))
        or (before.rehearsals.row(id) is none
          and any it in bookings { is_saved_as(after.rehearsals.row(id), it, user_id, place) })
    }
}

spec fn is_saved_as(row: Rehearsal?, booking: Booking, user_id: Str, place: Str) -> Bool {
  row is some(it)
    and it.section_id == booking.section_id
    and it.slot == booking.slot
    and identical(it.called, booking.called)
    and it.leader_id == user_id
    and it.place == place
    and it.outcome is :booked
}

// Only the page knows how its reader writes a time, so that's sent as a value for it to replace.
fn refusal_at(slot: Slot, refusal: CallError) -> CallError {
  CallError { ..refusal, message: `Nothing was booked. {day} at {time}: {why}` }
    .with_value("day", day_in_full(slot.day))
    .with_value("time", clock_digits(slot.span.from))
    .with_value("why", refusal.message)
}

fn Booking.rehearsal(self, leader_id: Str, notice: Notice) -> Rehearsal {
  Notice { place, note } = notice
  Rehearsal { section_id: @section_id, leader_id, slot: @slot, place, note, called: @called }
}

// `absences` has the user's, and those of everyone who is called.
fn check_booking(
  db: State,
  tx: Tx,
  absences: Map<Text, Absences>,
  now: WallTime,
  booking: Booking,
) {
  proved require are_all_absences(absences, db)
  claim succeeds == may_book(db, tx.user_id, now, booking.section_id, booking.slot, booking.called)

  Booking { section_id, slot, called } = booking
  user_id = tx.user_id
  section = access.own_section(db, user_id, section_id)
  if db.is_archived(section.piece_id) { fail calls.invalid("That piece is archived.") }
  if slot.has_begun(now) { fail calls.invalid("That time has already passed.") }
  if db.do_clocks_skip(slot) { fail calls.invalid(clocks_skip_then) }

  if section.essential.first_where(id => not called.has(id)) is some(left_out) {
    name = name_among(db, tx, left_out, section.dancers)
    fail calls.invalid("{section.title} can't be booked without {name}.")
  }

  if called.is_empty() { fail calls.invalid("Call at least one dancer.") }
  others = db.rehearsals_during(slot)
  if availability_among(others, absences[user_id], user_id, slot) != :free {
    fail calls.invalid(leader_is_taken)
  }

  for done, dancer_id in called {
    invariant every i in 0..done {
      section.dancers.has(called[i]) and is_free(db, called[i], slot)
    }

    availability = availability_among(others, absences[dancer_id], dancer_id, slot)
    check_can_call(section, dancer_id, availability) catch CantCome(it) {
      fail it.refusal(name_among(db, tx, dancer_id, section.dancers))
    }
  }
}

pub spec fn may_book(
  db: State,
  user_id: Str,
  now: WallTime,
  section_id: Str,
  slot: Slot,
  called: [Text],
) -> Bool {
  section = db.sections.row(section_id) else return false
  piece = db.pieces.row(section.piece_id) else return false
  piece.choreographer_id == user_id
    and not piece.is_archived
    and not slot.has_begun(now)
    and not db.do_clocks_skip(slot)
    and is_free(db, user_id, slot)
    and called.size > 0
    and (every id in section.essential { called.has(id) })
    and (every id in called { section.dancers.has(id) and is_free(db, id, slot) })
}

fn check_can_call(section: Section, dancer_id: Str, availability: Availability) {
  if not section.dancers.has(dancer_id) {
    fail calls.invalid("Only the dancers in {section.title} can be called to it.")
  }

  hindrance = match availability {
    :free => return
    :busy => "is busy then"
    :gone => "has left the company"
    :rehearsing => "is in another rehearsal then"
  }

  fail CantCome { hindrance }
}

type CantCome { hindrance: Text }

fn CantCome.refusal(self, name: Str) -> CallError { calls.invalid("{name} {@hindrance}.") }

// Calls one more dancer, such as one who has become free since the booking.
export mutation call(edit db: State, edit tx: Tx, id: Text, dancer_id: Text) {
  rehearsal = own_upcoming(db, tx.user_id, db.wall_time(tx.now), id)
  if rehearsal.called.has(dancer_id) { return }
  section = access.own_section(db, tx.user_id, rehearsal.section_id)
  availability = availability_apart_from(db, id, dancer_id, rehearsal.slot)
  check_can_call(section, dancer_id, availability) catch CantCome(it) {
    fail it.refusal(name_among(db, tx, dancer_id, section.dancers))
  }

  db.rehearsals.put(id, Rehearsal { ..rehearsal, called: rehearsal.called + [dancer_id] })
}

// Takes these dancers off one rehearsal's call, all or none, and ignores any who aren't on it. The
// page names them even for its warning's button, since more may be busy than it has shown.
export mutation release(edit db: State, edit tx: Tx, id: Text, dancer_ids: List<Text>) {
  claim succeeds
    == may_release(old db, (old tx).user_id, (old db).wall_time((old tx).now), id, dancer_ids)

  // Just those dancers leave the call, and the rest of the rehearsal is as it was.
  claim if succeeds {
    (old db).rehearsals.row(id) is some(was)
      and db.rehearsals.row(id) is some(it)
      and identical(it, Rehearsal { ..was, called: it.called })
      and every person_id: Text {
        it.called.has(person_id) == (was.called.has(person_id) and not dancer_ids.has(person_id))
      }
  }

  // No cast or other rehearsal changes, nor anything else that's saved.
  claim db.rehearsals.differs_only_at((old db).rehearsals, id)
  claim identical(db, State { ..old db, rehearsals: db.rehearsals })

  rehearsal = own_upcoming(db, tx.user_id, db.wall_time(tx.now), id)
  section = access.own_section(db, tx.user_id, rehearsal.section_id)
  released = rehearsal.called.filter(it => dancer_ids.has(it))
  if released.is_empty() { return }
  if released.first_where(it => section.essential.has(it)) is some(needed) {
    name = name_among(db, tx, needed, section.dancers)
    fail calls.invalid("{name} is essential to {section.title}, so can't be released.")
  }

  called = rehearsal.called.filter(it => not dancer_ids.has(it))
  if called.is_empty() {
    fail calls.invalid(
      "Nobody would be left in this rehearsal. Call someone else first, or cancel it."
    )
  }

  db.rehearsals.put(id, Rehearsal { ..rehearsal, called })
}

spec fn may_release(db: State, user_id: Str, now: WallTime, id: Str, dancer_ids: [Text]) -> Bool {
  rehearsal = db.rehearsals.row(id) else return false
  section = db.sections.row(rehearsal.section_id) else return false
  db.pieces.row(section.piece_id)?.choreographer_id == user_id
    and rehearsal.outcome is :booked
    and not rehearsal.slot.has_begun(now)
    and (every it in section.essential { not (rehearsal.called.has(it) and dancer_ids.has(it)) })
    and (rehearsal.called.is_empty() or any it in rehearsal.called { not dancer_ids.has(it) })
}

// Returns a rehearsal whose calls the user may still change.
fn own_upcoming(db: State, user_id: Str, now: WallTime, id: Str) -> Rehearsal {
  rehearsal = access.own_rehearsal(db, user_id, id)
  if not rehearsal.is_upcoming(now) {
    fail calls.invalid("That rehearsal has begun, or has been canceled.")
  }

  rehearsal
}

export mutation update_notice(
  edit db: State,
  edit tx: Tx,
  id: Text,
  change: Edit<Notice>,
) -> Notice {
  saved = access.own_rehearsal(db, tx.user_id, id)
  notice = change.over(Notice { place: saved.place, note: saved.note })
  db.rehearsals.put(id, Rehearsal { ..saved, place: notice.place, note: notice.note })
  notice
}

// The rehearsal is kept, so that its dancers see that it's off.
export mutation cancel(edit db: State, edit tx: Tx, id: Text) {
  saved = access.own_rehearsal(db, tx.user_id, id)
  if saved.outcome is :held(_) {
    fail calls.invalid("Its attendance has been recorded, so it can't be canceled.")
  }

  db.rehearsals.put(id, Rehearsal { ..saved, outcome: :canceled })
}
