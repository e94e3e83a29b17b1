// The rules about rehearsals, which `State.rules` tests after every change. They read the tables
// for themselves, so that a slip in diary.stet or booking.stet can't loosen them.
import ../share/times { Slot, WallTime }
import ./rows { Rehearsal }
import ./state { State }

pub fn is_nobody_double_booked(before: State, after: State) -> Bool {
  after.rehearsals.all_changes(before.rehearsals, (id, _, changed) => {
    rehearsal = changed else return true
    same_day = after.rehearsals.all_with_key(it => it.day, rehearsal.slot.day).to_list()
    same_day.all(((other_id, other)) => other_id == id or not clash(rehearsal, other))
  })
}

fn clash(one: Rehearsal, other: Rehearsal) -> Bool {
  shares_someone = other.involves(one.leader_id) or one.called.any(id => other.involves(id))
  one.outcome is not :canceled and one.slot.overlaps(other.slot) and shares_someone
}

// This can be broken by a change to a rehearsal, or by one to its section.
pub fn are_essentials_called(before: State, after: State, now: WallTime) -> Bool {
  in_rehearsals = after.rehearsals.all_changes(before.rehearsals, (_, earlier, changed) => {
    rehearsal = changed else return true
    is_same_call(earlier, rehearsal) or has_essentials(after, rehearsal)
  })

  in_sections = after.sections.all_changes(before.sections, (id, _, _) => {
    after.rehearsals_of(id).all(((_, it)) => not it.is_upcoming(now) or has_essentials(after, it))
  })

  in_rehearsals and in_sections
}

fn is_same_call(earlier: Rehearsal?, rehearsal: Rehearsal) -> Bool {
  earlier is some(was) and was.section_id == rehearsal.section_id and was.called == rehearsal.called
}

fn has_essentials(db: State, rehearsal: Rehearsal) -> Bool {
  db.sections.get(rehearsal.section_id) is some(section)
    and section.essential.all(id => rehearsal.called.has(id))
}

// A call that was made before the dancer became busy stands.
pub fn is_nobody_called_while_busy(before: State, after: State) -> Bool {
  after.rehearsals.all_changes(before.rehearsals, (_, earlier, changed) => {
    rehearsal = changed else return true
    rehearsal.called.all(id => {
      was_called = earlier is some(was) and was.slot == rehearsal.slot and was.called.has(id)
      was_called or not is_busy(after, id, rehearsal.slot)
    })
  })
}

fn is_busy(db: State, dancer_id: Str, slot: Slot) -> Bool {
  busy_times = db.busy_times.all_with_key(it => it.dancer, dancer_id).values()
  busy_times.any(busy => busy.falls_on(slot.day) and busy.span.overlaps(slot.span))
}

// The one exception is that a rehearsal is canceled when its leader leaves the company.
pub fn are_rehearsals_own(before: State, after: State, user_id: Str) -> Bool {
  only_own_edited = after.rehearsals.all_changes(before.rehearsals, (_, earlier, changed) => {
    was = earlier else return true
    is_called_off = was.outcome is :booked and changed is some(it) and it.outcome is :canceled
    before.choreographs_section(user_id, was.section_id)
      or (is_called_off and after.leavers.has(was.leader_id))
  })

  only_own_edited
    and after.rehearsals.all_new_values(
      before.rehearsals,
      it => it.section_id,
      id => before.choreographs_section(user_id, id),
    )
}

pub fn is_attendance_own(before: State, after: State, user_id: Str, now: WallTime) -> Bool {
  after.rehearsals.all_changes(before.rehearsals, (_, earlier, changed) => {
    rehearsal = changed else return true
    if earlier is some(was) and was.outcome == rehearsal.outcome { return true }
    rehearsal.outcome is not :held(_)
      or (before.choreographs_section(user_id, rehearsal.section_id)
        and rehearsal.slot.has_begun(now))
  })
}
