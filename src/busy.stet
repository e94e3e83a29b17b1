// A dancer's own busy times.
import calls { Edit, Seen }
import time { Date, TimeOfDay }
import server/backend { Now, Tx, User }
import server/private_rows { Private }
import ../share/times { Span, whole_day }
import ./access
import ./rows { BusyTime, Label, Weekdays }
import ./state { State }

const max_busy_times = 200

// A busy time as its form has it. One that isn't weekly covers every day from the first to the
// last.
pub data BusyDetails {
  reason: Label,
  is_weekly: Bool,
  weekdays: Weekdays,
  first_day: Date,
  last_day: Date?,
  is_all_day: Bool,
  from: TimeOfDay,
  to: TimeOfDay,
}

pub data BusyEntry { key id: Text, details: BusyDetails }

fn details_of(db: State, user_id: Str, id: Str) -> BusyDetails {
  busy = access.own_busy_time(db, user_id, id)
  BusyDetails {
    reason: access.own_reason(db, user_id, id) else "",
    is_weekly: not busy.weekdays.is_empty(),
    weekdays: busy.weekdays,
    first_day: busy.first_day,
    last_day: if busy.weekdays.is_empty() and busy.last_day == busy.first_day {
      none
    } else {
      busy.last_day
    },
    is_all_day: busy.span == whole_day,
    from: times.clock_at(busy.span.from),
    to: times.clock_at(busy.span.to),
  }
}

// Returns the busy times that aren't over.
export query mine(user: User, db: State, now: Now) -> List<BusyEntry> {
  today = db.wall_time(now).day
  current = access.own_busy_times(db, user.id).filter(((_, busy)) => not busy.is_over(today))
  current.map(((id, _)) => BusyEntry { id, details: details_of(db, user.id, id) })
}

export mutation add(edit db: State, edit tx: Tx, details: BusyDetails) {
  // Nothing needs the old ones, and they'd otherwise count toward the limit forever.
  today = db.wall_time(tx.now).day
  for (id, busy) in access.own_busy_times(db, tx.user_id) {
    if busy.is_over(today.monday()) { forget(edit db, id) }
  }

  if db.busy_times.count_by(it => it.dancer, tx.user_id) >= max_busy_times {
    fail calls.invalid("You can have up to {max_busy_times} busy times.")
  }

  new_id = tx.new_id()
  db.busy_times.insert(new_id, current_busy_time(tx.user_id, details, today))
  db.busy_reasons.insert(new_id, Private(tx.user_id, details.reason))
}

export mutation update(
  edit db: State,
  edit tx: Tx,
  id: Text,
  change: Edit<BusyDetails>,
) -> BusyDetails {
  details = change.over(details_of(db, tx.user_id, id))
  busy = current_busy_time(tx.user_id, details, db.wall_time(tx.now).day)
  db.busy_times.put(id, busy)
  db.busy_reasons.put(id, Private(tx.user_id, details.reason))
  details_of(db, tx.user_id, id)
}

export mutation delete(edit db: State, edit tx: Tx, seen: Seen<BusyEntry>) {
  id = seen.value.id
  seen.check_unchanged(BusyEntry { id, details: details_of(db, tx.user_id, id) })
  forget(edit db, id)
}

fn forget(edit db: State, id: Str) {
  db.busy_times.remove(id)
  db.busy_reasons.remove(id)
}

fn current_busy_time(dancer_id: Str, details: BusyDetails, today: Date) -> BusyTime {
  busy = checked_busy_time(dancer_id, details)
  if busy.is_over(today) { fail calls.invalid("That date has already passed.") }
  busy
}

fn checked_busy_time(dancer_id: Str, details: BusyDetails) -> BusyTime {
  BusyDetails { is_weekly, weekdays, first_day, last_day, .. } = details
  if last_day is some(last) and last < first_day {
    fail calls.invalid("The last day can't be before the first.", field: "last_day")
  }

  span = checked_span(details)
  if not is_weekly {
    return BusyTime { dancer_id, weekdays: [], first_day, last_day: last_day else first_day, span }
  }

  if weekdays.is_empty() { fail calls.invalid("Choose at least one day of the week.") }
  BusyTime { dancer_id, weekdays, first_day, last_day, span }
}

fn checked_span(details: BusyDetails) -> Span {
  if details.is_all_day { return whole_day }
  times.span_of(details.from, details.to)
    else fail calls.invalid("It has to end after it starts, by midnight.", field: "to")
}
