// One person's own week, with their busy times and their rehearsals.
import time { Date }
import server/backend { Now, User }
import ../share/times { Span }
import ./access
import ./state { State }

pub data Entry { key id: Text, is_rehearsal: Bool, label: Text, span: Span }
pub data OwnDay { key day: Date, entries: List<Entry> }

// Returns seven days, from `first_day` or else from today.
export query mine(user: User, db: State, now: Now, first_day: Date?) -> List<OwnDay> {
  first = first_day else db.wall_time(now).day
  days = first.through(first.plus_days(6) else first)
  days.map(day => {
    entries = busy_entries(db, user.id, day) + rehearsal_entries(db, user.id, day)
    OwnDay { day, entries: entries.sorted_by(entry => entry.span.from) }
  })
}

fn busy_entries(db: State, user_id: Str, day: Date) -> List<Entry> {
  access.own_busy_times(db, user_id).filter(row => row.1.falls_on(day)).map(((id, busy)) => {
    Entry {
      id,
      is_rehearsal: false,
      label: access.own_reason(db, user_id, id) else "",
      span: busy.span,
    }
  })
}

fn rehearsal_entries(db: State, user_id: Str, day: Date) -> List<Entry> {
  access.own_calls(db, user_id, day).map(((id, rehearsal)) => {
    label: Text = db.sections.get(rehearsal.section_id)?.title else ""
    Entry { id, is_rehearsal: true, label, span: rehearsal.slot.span }
  })
}
