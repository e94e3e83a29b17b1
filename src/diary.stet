// Whether someone is free. The planner and the bookings both ask here, so they agree.
import time { Date }
import ../share/times { Slot, Span }
import ./state { State }

pub type Availability = free | busy | rehearsing | gone

// What one person has on one day.
pub data Diary { has_left: Bool, busy: List<Span>, rehearsing: List<Span> }

pub fn diary_of(db: State, person_id: Str, day: Date) -> Diary {
  busy_times = db.busy_times.all_with_key(it => it.dancer, person_id).values()
  rehearsals = db.rehearsals.all_with_key(it => it.day, day).values()
  Diary {
    has_left: db.leavers.has(person_id),
    busy: busy_times.filter(busy => busy.falls_on(day)).map(busy => busy.span),
    rehearsing: rehearsals.filter(it => it.involves(person_id)).map(it => it.slot.span),
  }
}

fn Diary.is_busy(self, span: Span) -> Bool { @busy.any(other => other.overlaps(span)) }

pub fn Diary.availability(self, span: Span) -> Availability {
  if @has_left { return :gone }
  if @is_busy(span) { return :busy }
  if @rehearsing.any(other => other.overlaps(span)) { :rehearsing } else { :free }
}

pub fn availability_of(db: State, person_id: Str, slot: Slot) -> Availability {
  claim if result is :free { is_clear(db, person_id, slot) }

  diary_of(db, person_id, slot.day).availability(slot.span)
}

// No saved rehearsal or busy time takes any of the slot from this person.
pub spec fn is_clear(db: State, person_id: Str, slot: Slot) -> Bool {
  every id: Text {
    not (db.rehearsals.row(id) is some(other)
        and other.involves(person_id)
        and other.slot.overlaps(slot))
      and not (db.busy_times.row(id) is some(busy) and busy.keeps(person_id, slot))
  }
}
