// Booking a rehearsal, changing who is called to it, and canceling it.
import calls { Edit }
import server/backend { Tx }
import ../share/times { Slot, WallTime, clocks_skip_then }
import ./access
import ./diary { availability_of, is_free }
import ./rows { Cast, Label, Note, Rehearsal, Section }
import ./state { State }

// What the dancers are told.
pub data Notice { place: Label, note: Note }

// `called` is who the choreographer saw as free and chose. If any of them no longer is, nothing is
// booked, since a smaller cast might have led to a different choice.
export mutation book(
  edit db: State,
  edit tx: Tx,
  section_id: Text,
  slot: Slot,
  called: Cast,
  notice: Notice,
) -> Text {
  // The rules on saved rows would all hold if every booking were refused.
  claim succeeds == may_book(
    old db,
    (old tx).user_id,
    (old db).wall_time((old tx).now),
    section_id,
    slot,
    called,
  )
  claim if succeeds {
    db.rehearsals.row(result) is some(it)
      and it.section_id == section_id
      and it.slot == slot
      and it.called == called
      and it.outcome is :booked
  }

  section = access.own_section(db, tx.user_id, section_id)
  if db.is_archived(section.piece_id) { fail calls.invalid("That piece is archived.") }
  if slot.has_begun(db.wall_time(tx.now)) { fail calls.invalid("That time has already passed.") }
  if db.do_clocks_skip(slot) { fail calls.invalid(clocks_skip_then) }

  if section.essential.first_where(id => not called.has(id)) is some(left_out) {
    fail calls.invalid("{section.title} can't be booked without {db.name_of(left_out)}.")
  }

  if called.is_empty() { fail calls.invalid("Call at least one dancer.") }
  if availability_of(db, tx.user_id, slot) != :free {
    fail calls.invalid("You aren't free then yourself.")
  }

  for done, dancer_id in called {
    invariant every i in 0..done {
      section.dancers.has(called[i]) and is_free(db, called[i], slot)
    }

    check_can_call(db, section, slot, dancer_id)
  }

  Notice { place, note } = notice
  id = tx.new_id()
  db.rehearsals.insert(id, Rehearsal {
    section_id,
    leader_id: tx.user_id,
    slot,
    place,
    note,
    called,
  })

  id
}

spec fn may_book(
  db: State,
  user_id: Str,
  now: WallTime,
  section_id: Str,
  slot: Slot,
  called: [Text],
) -> Bool {
  section = db.sections.row(section_id) else return false
  piece = db.pieces.row(section.piece_id) else return false
  piece.choreographer_id == user_id
    and not piece.is_archived
    and not slot.has_begun(now)
    and not db.do_clocks_skip(slot)
    and is_free(db, user_id, slot)
    and called.size > 0
    and (every id in section.essential { called.has(id) })
    and (every id in called { section.dancers.has(id) and is_free(db, id, slot) })
}

fn check_can_call(db: State, section: Section, slot: Slot, dancer_id: Str) {
  if not section.dancers.has(dancer_id) {
    fail calls.invalid("Only the dancers in {section.title} can be called to it.")
  }

  match availability_of(db, dancer_id, slot) {
    :free => {}
    :busy => fail calls.invalid("{db.name_of(dancer_id)} is busy then.")
    :gone => fail calls.invalid("{db.name_of(dancer_id)} has left the company.")
    :rehearsing => fail calls.invalid("{db.name_of(dancer_id)} is in another rehearsal then.")
  }
}

// Calls one more dancer, such as one who has become free since the booking.
export mutation call(edit db: State, edit tx: Tx, id: Text, dancer_id: Text) {
  rehearsal = access.own_rehearsal(db, tx.user_id, id)
  if not rehearsal.is_upcoming(db.wall_time(tx.now)) {
    fail calls.invalid("That rehearsal has begun, or has been canceled.")
  }

  if rehearsal.called.has(dancer_id) { return }
  section = access.own_section(db, tx.user_id, rehearsal.section_id)

  // It's taken out first, so that it isn't in the way of a choreographer who dances in it.
  db.rehearsals.remove(id)
  check_can_call(db, section, rehearsal.slot, dancer_id)
  db.rehearsals.put(id, Rehearsal { ..rehearsal, called: rehearsal.called + [dancer_id] })
}

export mutation update_notice(
  edit db: State,
  edit tx: Tx,
  id: Text,
  change: Edit<Notice>,
) -> Notice {
  saved = access.own_rehearsal(db, tx.user_id, id)
  notice = change.over(Notice { place: saved.place, note: saved.note })
  db.rehearsals.put(id, Rehearsal { ..saved, place: notice.place, note: notice.note })
  notice
}

// The rehearsal is kept, so that its dancers see that it's off.
export mutation cancel(edit db: State, edit tx: Tx, id: Text) {
  saved = access.own_rehearsal(db, tx.user_id, id)
  if saved.outcome is :held(_) {
    fail calls.invalid("Its attendance has been recorded, so it can't be canceled.")
  }

  db.rehearsals.put(id, Rehearsal { ..saved, outcome: :canceled })
}
