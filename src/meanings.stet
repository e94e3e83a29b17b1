// The rules and the code share these helpers, so a slip in one would leave every rule proved. Each
// lemma here says what a helper has to mean. They aren't the helpers' own claims, since those would
// slow the search in every proof that calls one.
import ../share/times { Slot, WallTime }
import ./rows { BusyTime, Rehearsal }
import ./state { State }

pub proof fn slots_overlap_if_they_share_a_minute(one: Slot, other: Slot) {
  claim one.overlaps(other)
    == (one.day == other.day
      and max(one.span.from, other.span.from) < min(one.span.to, other.span.to))
}

pub proof fn a_booking_is_upcoming_until_its_first_minute(rehearsal: Rehearsal, now: WallTime) {
  spec slot = rehearsal.slot
  claim rehearsal.is_upcoming(now)
    == (rehearsal.outcome is :booked and (now.day, now.minute) < (slot.day, slot.span.from))
}

pub proof fn a_busy_time_covers_its_days(busy: BusyTime, dancer_id: Str, slot: Slot) {
  spec is_in_range = busy.first_day <= slot.day <= (busy.last_day else slot.day)
  spec is_on_weekday = busy.weekdays.size == 0
    or any it in busy.weekdays { it == slot.day.weekday() }
  claim busy.keeps(dancer_id, slot)
    == (busy.dancer_id == dancer_id
      and is_in_range
      and is_on_weekday
      and busy.span.overlaps(slot.span))
}

pub proof fn a_section_is_its_choreographers_alone(db: State, user_id: Str, section_id: Str) {
  claim db.choreographs_section(user_id, section_id)
    == (db.sections.row(section_id) is some(section)
      and db.pieces.row(section.piece_id)?.choreographer_id == user_id)
}

pub proof fn a_piece_is_its_choreographers_alone(db: State, user_id: Str, piece_id: Str) {
  claim db.choreographs(user_id, piece_id) == (db.pieces.row(piece_id)?.choreographer_id == user_id)
}
