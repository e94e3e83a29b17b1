// What the rules on saved rows mean. guards.stet holds every change to them. They read the tables
// for themselves, so that a slip in diary.stet or booking.stet can't loosen them. The one thing
// here that the app shares is `spare_minutes`, from which attendance.stet gets a sheet's limits. So
// that is proved against `minutes_outside_others`.
//
// Some rules have two halves. A `spec fn`, such as `has_no_new_clash`, speaks of every row and is
// only for proofs. The one with that name and `_check` is what runs, and its claim links the two.
import time { Date }
import ../share/times { Slot, Span, WallTime }
import ./rows { Rehearsal }
import ./state { State }

// ## Who may change what

pub fn is_company_same(before: State, after: State) -> Bool {
  after.company == before.company and after.leavers.all_changes(before.leavers, (_, _, _) => false)
}

pub fn are_names_own(before: State, after: State, user_id: Str) -> Bool {
  after.names.all_changes(before.names, (member_id, _, _) => member_id == user_id)
}

pub fn are_reasons_own(before: State, after: State, user_id: Str) -> Bool {
  after.busy_reasons.all_old_rows(before.busy_reasons, it => it.owner == user_id)
    and after.busy_reasons.all_new_values(before.busy_reasons, it => it.owner, id => id == user_id)
}

pub fn are_busy_times_own(before: State, after: State, user_id: Str) -> Bool {
  after.busy_times.all_old_rows(before.busy_times, it => it.dancer_id == user_id)
    and after.busy_times.all_new_values(before.busy_times, it => it.dancer_id, id => id == user_id)
}

pub fn are_pieces_own(before: State, after: State, user_id: Str) -> Bool {
  after.pieces.all_old_rows(before.pieces, it => it.choreographer_id == user_id)
    and after.pieces.all_new_values(before.pieces, it => it.choreographer_id, id => id == user_id)
}

pub fn are_sections_own(before: State, after: State, user_id: Str) -> Bool {
  after.sections.all_old_rows(before.sections, it => before.choreographs(user_id, it.piece_id))
    and after.sections.all_new_values(
      before.sections,
      it => it.piece_id,
      id => before.choreographs(user_id, id),
    )
}

pub fn is_nobody_brought_in(before: State, after: State) -> Bool {
  after.sections.all_changes(before.sections, (_, _, changed) => {
    section = changed else return true
    already_in = before.dancers_in(section.piece_id)
    section.dancers.all(id => already_in.has(id))
  })
}

// The one exception is that a rehearsal is canceled when its leader leaves the company, and that
// releases nobody from it.
pub fn are_rehearsals_own(before: State, after: State, user_id: Str) -> Bool {
  only_own_edited = after.rehearsals.all_changes(before.rehearsals, (_, earlier, changed) => {
    was = earlier else return true
    is_called_off = was.outcome is :booked
      and changed is some(it)
      and it.outcome is :canceled
      and it.called == was.called
    before.choreographs_section(user_id, was.section_id)
      or (is_called_off and after.leavers.has(was.leader_id))
  })

  only_own_edited
    and after.rehearsals.all_new_values(
      before.rehearsals,
      it => it.section_id,
      id => before.choreographs_section(user_id, id),
    )
}

// ## Essential dancers

// A new rehearsal calls every essential dancer, and an edit never drops one.
pub fn are_essentials_called(before: State, after: State) -> Bool {
  after.rehearsals.all_changes(before.rehearsals, (_, earlier, changed) => {
    rehearsal = changed else return true
    section = after.sections.get(rehearsal.section_id) else return earlier is not none
    section.essential.all(id => {
      rehearsal.called.has(id)
        or (earlier is some(was)
          and was.section_id == rehearsal.section_id
          and not was.called.has(id))
    })
  })
}

pub fn do_calls_follow_casts(before: State, after: State, now: WallTime) -> Bool {
  after.sections.all_changes(before.sections, (section_id, _, changed) => {
    after.rehearsal_ids_of(section_id)
      .all(id => { changed is not none and calls_its_essentials(after, id, now) })
  })
}

// No change leaves a rehearsal upcoming without an essential dancer, whether it edits the
// rehearsal, its section or the clock. Each state is read by its own time zone.
pub spec fn keeps_essentials_called(before: State, after: State, at: Moment) -> Bool {
  every id: Text {
    if calls_its_essentials(before, id, before.wall_time(at)) {
      calls_its_essentials(after, id, after.wall_time(at))
    }
  }
}

// This is the part of that which `are_essentials_called` and `do_calls_follow_casts` don't test.
pub fn keeps_essentials_called_zone_check(before: State, after: State, at: Moment) -> Bool {
  claim if keeps_essentials_called(before, after, at) { result }

  if before.company.zone == after.company.zone { return true }
  (earlier, now) = (before.wall_time(at), after.wall_time(at))
  after.rehearsals.all().keys().all(id => {
    calls_its_essentials(after, id, now) or not calls_its_essentials(before, id, earlier)
  })
}

pub fn calls_its_essentials(db: State, id: Str, now: WallTime) -> Bool {
  rehearsal = db.rehearsals.get(id) else return true
  if not rehearsal.is_upcoming(now) { return true }
  section = db.sections.get(rehearsal.section_id) else return true
  section.essential.all(it => rehearsal.called.has(it))
}

// Being on the call isn't enough, since they may have become busy or left since.
pub fn are_new_essentials_free(before: State, after: State, now: WallTime) -> Bool {
  after.sections.all_changes(before.sections, (section_id, earlier, _) => {
    was = earlier else return true
    after.rehearsal_ids_of(section_id).all(id => can_have_essentials(after, id, was.essential, now))
  })
}

pub fn can_have_essentials(db: State, id: Str, except: [Text], now: WallTime) -> Bool {
  rehearsal = db.rehearsals.get(id) else return true
  if not rehearsal.is_upcoming(now) { return true }
  section = db.sections.get(rehearsal.section_id) else return true
  section.essential.all(
    it => except.has(it) or not (db.leavers.has(it) or has_busy_time_check(db, it, rehearsal.slot))
  )
}

// ## Who is called

// The app's first version could leave one with nobody, and that one can still be edited or
// canceled.
pub fn is_somebody_called(before: State, after: State) -> Bool {
  after.rehearsals.all_changes(before.rehearsals, (_, earlier, changed) => {
    rehearsal = changed else return true
    not rehearsal.called.is_empty() or (earlier is some(was) and was.called.is_empty())
  })
}

pub fn are_new_calls_cast(before: State, after: State) -> Bool {
  after.rehearsals.all_changes(before.rehearsals, (_, earlier, changed) => {
    rehearsal = changed else return true
    rehearsal.called.all(id => {
      (earlier is some(was) and was.called.has(id))
        or (is_cast(after, rehearsal.section_id, id) and not after.leavers.has(id))
    })
  })
}

pub fn is_cast(db: State, section_id: Str, dancer_id: Str) -> Bool {
  db.sections.get(section_id) is some(section) and section.dancers.has(dancer_id)
}

// A call that was made before the dancer became busy stands.
pub spec fn calls_nobody_busy(before: State, after: State) -> Bool {
  every id: Text {
    every dancer_id: Text {
      if after.rehearsals.row(id) is some(it) and it.called.has(dancer_id) {
        (before.rehearsals.row(id) is some(was)
            and was.slot == it.slot
            and was.called.has(dancer_id))
          or not has_busy_time(after, dancer_id, it.slot)
      }
    }
  }
}

pub fn calls_nobody_busy_check(before: State, after: State) -> Bool {
  claim if calls_nobody_busy(before, after) { result }

  after.rehearsals.all_changes(before.rehearsals, (_, earlier, changed) => {
    rehearsal = changed else return true
    rehearsal.called.all(id => {
      had_call = earlier is some(was) and was.slot == rehearsal.slot and was.called.has(id)
      had_call or not has_busy_time_check(after, id, rehearsal.slot)
    })
  })
}

pub spec fn has_busy_time(db: State, dancer_id: Str, slot: Slot) -> Bool {
  any id: Text {
    db.busy_times.row(id) is some(busy) and busy.keeps(dancer_id, slot)
  }
}

fn has_busy_time_check(db: State, dancer_id: Str, slot: Slot) -> Bool {
  claim result == has_busy_time(db, dancer_id, slot)

  db.busy_times
    .all_with_key(it => it.dancer, dancer_id)
    .values()
    .any(it => it.keeps(dancer_id, slot))
}

// ## One place at a time

// What counts as being in a rehearsal. Leading one counts as a call.
pub type Counting = calls | calls_and_attendance

pub fn is_in(rehearsal: Rehearsal, person_id: Str, counting: Counting) -> Bool {
  is_called = rehearsal.leader_id == person_id or rehearsal.called.has(person_id)
  match rehearsal.outcome {
    :canceled => false
    :booked => is_called
    :held(attendance) =>
      is_called or (counting is :calls_and_attendance and attendance.has(person_id))
  }
}

// Whoever is newly called to a rehearsal, or leads a new one, is in no other that overlaps it. A
// server starts with no rehearsals, so nobody ever has two calls at once.
pub spec fn has_no_new_clash(before: State, after: State, counting: Counting) -> Bool {
  every id: Text {
    every person_id: Text {
      if after.rehearsals.row(id) is some(rehearsal) and is_in(rehearsal, person_id, :calls) {
        was_called(before.rehearsals.row(id), person_id, rehearsal.slot)
          or not is_in_another(after, id, person_id, rehearsal.slot, counting)
      }
    }
  }
}

pub fn has_no_new_clash_check(before: State, after: State, counting: Counting) -> Bool {
  claim if has_no_new_clash(before, after, counting) { result }

  after.rehearsals.all_changes(before.rehearsals, (id, earlier, changed) => {
    rehearsal = changed else return true
    newcomers = ([rehearsal.leader_id] + rehearsal.called).filter(it => {
      is_in(rehearsal, it, :calls) and not was_called(earlier, it, rehearsal.slot)
    })

    newcomers.is_empty() or after.rehearsals_during(rehearsal.slot).all(((other_id, other)) => {
      other_id == id or not newcomers.any(it => is_in(other, it, counting))
    })
  })
}

pub fn was_called(earlier: Rehearsal?, person_id: Str, slot: Slot) -> Bool {
  earlier is some(was) and was.slot == slot and is_in(was, person_id, :calls)
}

pub spec fn is_in_another(
  db: State,
  id: Str,
  person_id: Str,
  slot: Slot,
  counting: Counting,
) -> Bool {
  any other_id: Text {
    other_id != id
      and db.rehearsals.row(other_id) is some(other)
      and is_in(other, person_id, counting)
      and other.slot.overlaps(slot)
  }
}

// Someone who came uncalled is given no more than they had, or else than their spare minutes.
pub spec fn gives_only_spare_minutes(before: State, after: State) -> Bool {
  every id: Text {
    every person_id: Text {
      if after.rehearsals.row(id) is some(it) and not is_in(it, person_id, :calls) {
        it.minutes_for(person_id) <= minutes_at(before.rehearsals.row(id), person_id)
          or it.minutes_for(person_id) <= minutes_outside_others(after, id, person_id, it.slot)
      }
    }
  }
}

pub fn gives_only_spare_minutes_check(before: State, after: State) -> Bool {
  claim if gives_only_spare_minutes(before, after) { result }

  after.rehearsals.all_changes(before.rehearsals, (id, earlier, changed) => {
    rehearsal = changed else return true
    raised = rehearsal.attendees().filter(it => {
      not is_in(rehearsal, it, :calls) and rehearsal.minutes_for(it) > minutes_at(earlier, it)
    })

    spare_minutes(after, id, rehearsal.slot, raised)
      .all((it, spare) => rehearsal.minutes_for(it) <= spare)
  })
}

fn minutes_at(rehearsal: Rehearsal?, person_id: Str) -> Int {
  if rehearsal is some(it) { it.minutes_for(person_id) } else { 0 }
}

// How many of the slot's minutes lie outside all the other rehearsals that this person is in.
pub spec fn minutes_outside_others(db: State, id: Str, person_id: Str, slot: Slot) -> Int {
  range_list(slot.span.from, slot.span.to)
    .count(minute => not is_in_another_at(db, id, person_id, slot.day, minute))
}

pub spec fn is_in_another_at(db: State, id: Str, person_id: Str, day: Date, minute: Int) -> Bool {
  any other_id: Text {
    other_id != id
      and db.rehearsals.row(other_id) is some(other)
      and is_in(other, person_id, :calls_and_attendance)
      and other.slot.day == day
      and other.slot.span.from <= minute < other.slot.span.to
  }
}

// Returns `minutes_outside_others` for each of these people, by id.
pub fn spare_minutes(db: State, id: Str, slot: Slot, person_ids: [Text]) -> Map<Text, Int> {
  claim every person_id: Text { result.has(person_id) == person_ids.has(person_id) }
  claim every person_id, minutes in result {
    minutes == minutes_outside_others(db, id, person_id, slot)
  }

  var spare = Map<Text, Int>()
  if person_ids.is_empty() { return spare }
  that_day = db.rehearsals_on(slot.day)
  for person_id in person_ids {
    invariant every done, minutes in spare { minutes == minutes_outside_others(db, id, done, slot) }

    others = that_day.filter(row => row.0 != id and is_in(row.1, person_id, :calls_and_attendance))
    spans = others.map(row => row.1.slot.span)
    prove every minute: Int {
      spans.any(it => it.from <= minute < it.to)
        == is_in_another_at(db, id, person_id, slot.day, minute)
    }

    spare[person_id] = minutes_outside(slot.span, spans)
  }

  spare
}

fn minutes_outside(span: Span, others: [Span]) -> Int {
  claim result == range_list(span.from, span.to)
    .count(minute => not others.any(it => it.from <= minute < it.to))

  var outside = 0
  for minute in span.from..span.to {
    if not others.any(it => it.from <= minute < it.to) { outside += 1 }
  }

  outside
}

// ## Attendance

pub fn is_attendance_own(before: State, after: State, user_id: Str, now: WallTime) -> Bool {
  after.rehearsals.all_changes(before.rehearsals, (_, earlier, changed) => {
    rehearsal = changed else return true
    if earlier is some(was) and was.outcome == rehearsal.outcome { return true }
    rehearsal.outcome is not :held(_)
      or (before.choreographs_section(user_id, rehearsal.section_id)
        and rehearsal.slot.has_begun(now))
  })
}

// A correction may keep someone who has left the cast since they were marked.
pub fn are_attendees_cast(before: State, after: State) -> Bool {
  after.rehearsals.all_changes(before.rehearsals, (_, earlier, changed) => {
    rehearsal = changed else return true
    rehearsal.attendees().all(id => {
      rehearsal.called.has(id)
        or is_cast(after, rehearsal.section_id, id)
        or (earlier is some(was) and was.attendees().has(id))
    })
  })
}

// ## A rehearsal's life

// A rehearsal is booked, and is then either held or canceled for good. It only goes with its
// section.
pub fn are_outcomes_final(before: State, after: State) -> Bool {
  after.rehearsals.all_changes(before.rehearsals, (_, earlier, changed) => {
    was = earlier else return changed?.outcome is some(:booked)
    rehearsal = changed else return not after.sections.has(was.section_id)
    match was.outcome {
      :booked => true
      :canceled => rehearsal.outcome is :canceled
      :held(_) => rehearsal.outcome is :held(_)
    }
  })
}

// Otherwise attendance could be moved to another hour or section, and a call to a past rehearsal
// could be made up, or one to a canceled rehearsal dropped from its dancer's list.
pub fn are_bookings_fixed(before: State, after: State, user_id: Str, now: WallTime) -> Bool {
  after.rehearsals.all_changes(before.rehearsals, (_, earlier, changed) => {
    rehearsal = changed else return true
    was = earlier else return rehearsal.leader_id == user_id and not rehearsal.slot.has_begun(now)
    rehearsal.section_id == was.section_id
      and rehearsal.leader_id == was.leader_id
      and rehearsal.slot == was.slot
      and (rehearsal.called == was.called or was.is_upcoming(now))
  })
}

// Until then it's on its dancers' lists, even if it's canceled.
pub fn are_only_ended_removed(before: State, after: State, now: WallTime) -> Bool {
  after.rehearsals.all_changes(before.rehearsals, (_, earlier, changed) => {
    was = earlier else return true
    changed is not none or was.slot.has_ended(now)
  })
}

// ## Links between rows

// A rehearsal's section exists, and a reason has the same owner as its busy time.
pub spec fn is_linked_up(db: State) -> Bool {
  every id: Text {
    (if db.rehearsals.row(id) is some(it) { db.sections.has(it.section_id) })
      and (if db.busy_reasons.row(id) is some(it) { db.busy_times.row(id)?.dancer_id == it.owner })
  }
}

pub fn is_linked_up_check(db: State) -> Bool {
  claim if result { is_linked_up(db) }

  db.rehearsals.all()
      .keys()
      .all(id => db.rehearsals.get(id) is some(it) and db.sections.has(it.section_id))
    and db.busy_reasons.all().keys().all(id => {
      db.busy_reasons.get(id) is some(it) and db.busy_times.get(id)?.dancer_id == it.owner
    })
}

pub proof fn a_new_server_is_linked_up() { claim is_linked_up(State {}) }
