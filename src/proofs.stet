// What the proofs of the rules need to know about loops that edit rehearsals. None of this runs.
import ../share/times { Slot, WallTime }
import ./rows { Rehearsal }
import ./rules {
  Counting, has_busy_time, has_no_new_clash, is_cast, is_in, is_in_another, was_called,
  is_in_another_at, minutes_outside_others,
}
import ./state { State }

// Rehearsals have been canceled or removed, and nothing else has happened to them.
pub spec fn only_calls_off(before: State, after: State) -> Bool {
  every id: Text {
    if after.rehearsals.row(id) is some(it) {
      before.rehearsals.row(id) is some(was)
        and was.section_id == it.section_id
        and was.leader_id == it.leader_id
        and was.slot == it.slot
        and identical(was.called, it.called)
        and (identical(was.outcome, it.outcome)
          or (was.outcome is :booked and it.outcome is :canceled))
    }
  }
}

// Some of this section's rehearsals have been removed, and the rest are as they were.
pub spec fn only_removes_from(before: State, after: State, section_id: Str) -> Bool {
  every id: Text {
    identical(after.rehearsals.row(id), before.rehearsals.row(id))
      or (after.rehearsals.row(id) is none and before.rehearsals.row(id)?.section_id == section_id)
  }
}

// At most the calls of an upcoming rehearsal have changed. It has only gained free dancers from its
// cast, and hasn't lost an essential one or its last.
pub spec fn is_fair_recall(
  db: State,
  earlier: Rehearsal?,
  later: Rehearsal?,
  now: WallTime,
) -> Bool {
  it = later else return earlier is none
  was = earlier else return false
  was.section_id == it.section_id
    and was.leader_id == it.leader_id
    and identical(was.outcome, it.outcome)
    and was.slot == it.slot
    and (identical(was.called, it.called) or was.is_upcoming(now))
    and (was.called.is_empty() or not it.called.is_empty())
    and every id: Text {
      if it.called.has(id) {
        was.called.has(id)
          or (is_cast(db, it.section_id, id)
            and not db.leavers.has(id)
            and not has_busy_time(db, id, it.slot))
      } else {
        not (was.called.has(id)
          and db.sections.row(it.section_id) is some(section)
          and section.essential.has(id))
      }
    }
}

// Just one rehearsal has changed, and whoever has joined it had no other call at that time.
pub spec fn calls_only_the_free(before: State, after: State, id: Str, counting: Counting) -> Bool {
  (every other_id: Text {
    other_id == id or identical(after.rehearsals.row(other_id), before.rehearsals.row(other_id))
  })
    and every person_id: Text {
      if after.rehearsals.row(id) is some(it) and is_in(it, person_id, counting) {
        identical(after.rehearsals.row(id), before.rehearsals.row(id))
          or was_called(before.rehearsals.row(id), person_id, it.slot)
          or not is_in_another(before, id, person_id, it.slot, counting)
      }
    }
}

pub proof fn calling_the_free_adds_no_clash(
  start: State,
  before: State,
  after: State,
  id: Str,
  counting: Counting,
) {
  require has_no_new_clash(start, before, counting)
  require calls_only_the_free(before, after, id, counting)
  claim has_no_new_clash(start, after, counting)
}

// A rehearsal's own sheet makes no difference to anyone's spare minutes in it.
pub proof fn a_sheet_keeps_spare_minutes(
  before: State,
  after: State,
  id: Str,
  person_id: Str,
  slot: Slot,
) {
  require after.rehearsals.differs_only_at(before.rehearsals, id)
  claim minutes_outside_others(after, id, person_id, slot)
    == minutes_outside_others(before, id, person_id, slot)

  prove every minute: Int {
    is_in_another_at(after, id, person_id, slot.day, minute)
      == is_in_another_at(before, id, person_id, slot.day, minute)
  }
}
