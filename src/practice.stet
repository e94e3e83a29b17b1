// How much practice each dancer has had, and has booked. Neither is saved. Practice is added up
// from the attendance at the rehearsals that have ended, and what's booked from those that haven't.
import time { Date }
import ../share/times { Slot, WallTime }
import ./diary { Absences }
import ./rows { Rehearsal, Section }

pub fn minutes_practiced(rehearsals: [Rehearsal], dancer_id: Str, now: WallTime) -> Int {
  claim result == minutes_attended(rehearsals, dancer_id, now)

  // Nobody gets practice by being called, and nobody gets more than the rehearsals have run for.
  claim if rehearsals.all(it => not attended(it, dancer_id)) { result == 0 }
  claim 0 <= result <= rehearsals.sum(it => minutes_run(it, now))

  var total = 0
  for rehearsal in rehearsals {
    if rehearsal.slot.has_ended(now) { total += rehearsal.minutes_for(dancer_id) }
  }

  total
}

pub spec fn minutes_attended(rehearsals: [Rehearsal], dancer_id: Str, now: WallTime) -> Int {
  rehearsals.sum(it => if it.outcome is :held(attendance) and it.slot.has_ended(now) {
    attendance.get(dancer_id) else 0
  } else {
    0
  })
}

spec fn minutes_run(rehearsal: Rehearsal, now: WallTime) -> Int {
  Slot { day, span } = rehearsal.slot
  if now.day < day { return 0 }
  if now.day > day { span.to - span.from } else { max(0, min(now.minute, span.to) - span.from) }
}

spec fn attended(rehearsal: Rehearsal, dancer_id: Str) -> Bool {
  rehearsal.outcome is :held(attendance) and attendance.has(dancer_id)
}

pub type Lacking = Int where 0 <= it <= 6_000

// One dancer's extra practice never makes up for what another lacks.
pub fn minutes_lacking(
  section: Section,
  rehearsals: [Rehearsal],
  dancer_id: Str,
  now: WallTime,
) -> Lacking {
  spec so_far = minutes_attended(rehearsals, dancer_id, now)
  claim if so_far < section.minutes_needed {
    so_far + result == section.minutes_needed
  } else {
    result == 0
  }

  claim 0 <= result <= section.minutes_needed

  // A dancer who has never come is never taken to need less than all of it.
  claim if rehearsals.all(it => not attended(it, dancer_id)) { result == section.minutes_needed }

  max(0, section.minutes_needed - minutes_practiced(rehearsals, dancer_id, now))
}

pub fn minutes_booked(
  rehearsals: [Rehearsal],
  dancer_id: Str,
  absences: Absences,
  show_day: Date?,
  now: WallTime,
) -> Size {
  claim result == rehearsals.sum(
    it => minutes_to_come(it, dancer_id, absences.clash_with(it.slot), show_day, now)
  )

  // No minute is both practiced and booked, and a canceled rehearsal gives neither.
  claim result + minutes_attended(rehearsals, dancer_id, now)
    <= rehearsals.sum(it => if it.outcome is :canceled { 0 } else { it.slot.span.length() })

  var total: Size = 0
  for rehearsal in rehearsals {
    if not rehearsal.counts_as_booked(show_day, now) { continue }
    if rehearsal.outcome is :held(_) {
      total += rehearsal.minutes_for(dancer_id)
    } else if rehearsal.called.has(dancer_id) and not absences.clash_with(rehearsal.slot) {
      total += rehearsal.slot.span.length()
    }
  }

  total
}

pub spec fn minutes_to_come(
  rehearsal: Rehearsal,
  dancer_id: Str,
  is_away: Bool,
  show_day: Date?,
  now: WallTime,
) -> Int {
  Slot { day, span } = rehearsal.slot
  if (day, span.to) <= (now.day, now.minute) { return 0 }
  if show_day is some(show) and now.day <= show < day { return 0 }
  match rehearsal.outcome {
    :canceled => 0
    :held(attendance) => attendance.get(dancer_id) else 0
    :booked => if rehearsal.called.has(dancer_id) and not is_away { span.to - span.from } else { 0 }
  }
}

pub fn minutes_short(lacking: Lacking, booked: Size) -> Lacking {
  claim result == max(0, lacking - booked)

  if booked < lacking { lacking - booked } else { 0 }
}
