// Whether someone is free. The planner and the bookings both ask here, so they agree.
import time { Date }
import ../share/times { Slot, Span, WallTime }
import ./rows { BusyTime, Rehearsal }
import ./rules { has_busy_time }
import ./state { State }

pub type Availability = free | busy | rehearsing | gone

// What one person has on one day.
pub data Diary { has_left: Bool, busy: List<Span>, rehearsing: List<Span> }

pub fn diary_of(db: State, person_id: Str, day: Date, since: WallTime) -> Diary {
  claim is_diary_of(result, db, person_id, day, since)

  Diary {
    has_left: db.leavers.has(person_id),
    busy: busy_spans(db, person_id, day),
    rehearsing: rehearsal_spans(db, person_id, day, since),
  }
}

fn busy_spans(db: State, person_id: Str, day: Date) -> List<Span> {
  claim every span: Span {
    result.has(span) == any id: Text {
      db.busy_times.row(id) is some(it)
        and it.dancer_id == person_id
        and it.falls_on(day)
        and it.span == span
    }
  }

  busy_times = db.busy_times.all_with_key(it => it.dancer, person_id).to_list()
  busy_times.filter(row => row.1.falls_on(day)).map(row => row.1.span)
}

fn rehearsal_spans(db: State, person_id: Str, day: Date, since: WallTime) -> List<Span> {
  claim every span: Span {
    result.has(span) == any id: Text {
      db.rehearsals.row(id) is some(it)
        and is_in_diary(it, person_id, day, since)
        and it.slot.span == span
    }
  }

  rehearsals = db.rehearsals.all_with_key(it => it.day, day).to_list()
  rehearsals.filter(row => is_in_diary(row.1, person_id, day, since)).map(row => row.1.slot.span)
}

// Other choreographers are shown a dancer's diary. So it only has a rehearsal that they came to
// uncalled if that's still going on at `since`, and could be in the way of a booking.
fn is_in_diary(rehearsal: Rehearsal, person_id: Str, day: Date, since: WallTime) -> Bool {
  rehearsal.slot.day == day
    and rehearsal.involves(person_id)
    and (rehearsal.expects(person_id) or not rehearsal.slot.has_ended(since))
}

fn Diary.is_busy(self, span: Span) -> Bool { @busy.any(other => other.overlaps(span)) }
fn Diary.is_rehearsing(self, span: Span) -> Bool { @rehearsing.any(other => other.overlaps(span)) }

pub fn Diary.availability(self, span: Span) -> Availability {
  if @has_left { return :gone }
  if @is_busy(span) { return :busy }
  if @is_rehearsing(span) { :rehearsing } else { :free }
}

pub fn availability_of(db: State, person_id: Str, slot: Slot) -> Availability {
  claim (result is :free) == is_free(db, person_id, slot)

  start = WallTime { day: slot.day, minute: slot.span.from }
  diary_of(db, person_id, slot.day, start).availability(slot.span)
}

// Whether they've left or are busy then, whatever rehearsals they're in.
pub fn is_away(db: State, person_id: Str, slot: Slot) -> Bool {
  claim result == (db.leavers.has(person_id) or has_busy_time(db, person_id, slot))

  db.leavers.has(person_id) or busy_spans(db, person_id, slot.day).any(it => it.overlaps(slot.span))
}

// All that keeps one person away, read once for the many rehearsals that it's compared with.
pub data Absences { has_left: Bool, busy: List<BusyTime> }

pub fn absences_of(db: State, person_id: Str) -> Absences {
  claim are_absences_of(result, db, person_id)

  busy_times = db.busy_times.all_with_key(it => it.dancer, person_id).to_list()
  Absences { has_left: db.leavers.has(person_id), busy: busy_times.map(row => row.1) }
}

pub fn Absences.clash_with(self, slot: Slot) -> Bool {
  @has_left or @busy.any(it => it.span.overlaps(slot.span) and it.falls_on(slot.day))
}

pub spec fn are_absences_of(absences: Absences, db: State, person_id: Str) -> Bool {
  every slot: Slot {
    absences.clash_with(slot) == (db.leavers.has(person_id) or has_busy_time(db, person_id, slot))
  }
}

// They haven't left, and no saved rehearsal or busy time takes any of the slot from them.
pub spec fn is_free(db: State, person_id: Str, slot: Slot) -> Bool {
  not db.leavers.has(person_id) and every id: Text {
    not (db.rehearsals.row(id) is some(other)
        and other.involves(person_id)
        and other.slot.overlaps(slot))
      and not (db.busy_times.row(id) is some(busy) and busy.keeps(person_id, slot))
  }
}

// It says rightly whether they're free, for any time that day which is still to come.
pub spec fn is_diary_of(diary: Diary, db: State, person_id: Str, day: Date, now: WallTime) -> Bool {
  every span: Span {
    slot = Slot { day, span }
    if not slot.has_begun(now) {
      (diary.availability(span) is :free) == is_free(db, person_id, slot)
    }
  }
}
