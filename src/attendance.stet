// Recording who came to a rehearsal, and for how long.
import calls { CallError, Edit }
import server/backend { Tx, User }
import ../share/times { Minute }
import ./access
import ./namesakes { name_among }
import ./proofs { a_sheet_keeps_spare_minutes }
import ./rows { Rehearsal, Section }
import ./rules { gives_only_spare_minutes, minutes_outside_others, spare_minutes }
import ./state { State }

pub data Mark { key dancer_id: Text, name: Text, is_present: Bool, minutes: Int }

// The sheet has those who were called, and then the rest of the cast, who may have come anyway.
// Nobody is marked present until the choreographer says so.
fn sheet_for(db: State, rehearsal: Rehearsal, section: Section) -> List<Mark> {
  claim every mark in result { may_be_marked(rehearsal, section, mark.dancer_id) }

  var marks = List<Mark>()
  for dancer_id in Set.of(rehearsal.called + rehearsal.attendees() + section.dancers) {
    minutes = rehearsal.minutes_for(dancer_id)
    marks.push(Mark {
      dancer_id,
      name: db.name_of(dancer_id),
      is_present: minutes > 0,
      minutes: if minutes > 0 { minutes } else { rehearsal.slot.span.length() },
    })
  }

  marks.sorted_by(mark => (not rehearsal.called.has(mark.dancer_id), mark.name.lower_ascii()))
}

spec fn may_be_marked(rehearsal: Rehearsal, section: Section, dancer_id: Str) -> Bool {
  rehearsal.called.has(dancer_id)
    or section.dancers.has(dancer_id)
    or (rehearsal.outcome is :held(attendance) and attendance.has(dancer_id))
}

export query sheet(user: User, db: State, id: Text) -> List<Mark> {
  rehearsal = access.own_rehearsal(db, user.id, id)
  sheet_for(db, rehearsal, access.own_section(db, user.id, rehearsal.section_id))
}

// Saving again replaces the attendance, so a correction never counts twice.
export mutation record(
  edit db: State,
  edit tx: Tx,
  id: Text,
  change: Edit<List<Mark>>,
) -> List<Mark> {
  saved = access.own_rehearsal(db, tx.user_id, id)
  section = access.own_section(db, tx.user_id, saved.section_id)
  if saved.outcome is :canceled { fail calls.invalid("That rehearsal was canceled.") }
  if not saved.slot.has_begun(db.wall_time(tx.now)) {
    fail calls.invalid("You can record attendance once the rehearsal has begun.")
  }

  listed = sheet_for(db, saved, section)
  most = most_minutes(db, id, saved, listed.map(it => it.dancer_id))
  attendance = checked_attendance(change.over(listed), most) catch BadMinutes(bad) {
    fail bad.refusal(name_among(db, tx, bad.dancer_id, most.keys()), saved.slot.span.length())
  }

  held = Rehearsal { ..saved, outcome: :held(attendance) }
  db.rehearsals.put(id, held)
  prove every it: Text {
    minutes_outside_others(db, id, it, held.slot)
      == minutes_outside_others(old db, id, it, held.slot)
  } by {
    a_sheet_keeps_spare_minutes(old db, db, id, it, held.slot)
  }

  prove gives_only_spare_minutes(old db, db)
  sheet_for(db, held, section)
}

// Returns the most that each of these dancers can be given, by id.
fn most_minutes(db: State, id: Str, rehearsal: Rehearsal, dancer_ids: [Text]) -> Map<Text, Int> {
  claim every dancer_id: Text { result.has(dancer_id) == dancer_ids.has(dancer_id) }
  claim every dancer_id, most in result {
    most
      == if rehearsal.expects(dancer_id) {
        rehearsal.slot.span.length()
      } else {
        max(
          rehearsal.minutes_for(dancer_id),
          minutes_outside_others(db, id, dancer_id, rehearsal.slot),
        )
      }
  }

  spare = spare_minutes(db, id, rehearsal.slot, dancer_ids.filter(it => not rehearsal.expects(it)))
  var most = Map<Text, Int>()
  for dancer_id in dancer_ids {
    most[dancer_id] = if rehearsal.expects(dancer_id) {
      rehearsal.slot.span.length()
    } else {
      max(rehearsal.minutes_for(dancer_id), spare[dancer_id])
    }
  }

  most
}

fn checked_attendance(marks: [Mark], most: Map<Text, Int>) -> Map<Text, Minute> {
  claim succeeds == every mark in marks {
    if mark.is_present { 1 <= mark.minutes <= (most.get(mark.dancer_id) else 0) }
  }

  // Minutes go to just those who were ticked, and are the ones that were entered for them.
  claim if succeeds {
    every id, minutes in result {
      marks.any(it => it.is_present and it.dancer_id == id and it.minutes == minutes)
    }
  }

  claim if succeeds {
    every mark in marks {
      if mark.is_present { result.has(mark.dancer_id) }
    }
  }

  var attendance = Map<Text, Minute>()
  for mark in marks.filter(it => it.is_present) {
    limit = most.get(mark.dancer_id)
      else fail calls.invalid("Only this section's dancers can be marked present.")

    if not (1 <= mark.minutes <= limit) {
      fail BadMinutes { dancer_id: mark.dancer_id, minutes: mark.minutes, limit }
    }

    attendance[mark.dancer_id] = mark.minutes
  }

  attendance
}

type BadMinutes { dancer_id: Text, minutes: Int, limit: Int }

// `length` is the rehearsal's.
fn BadMinutes.refusal(self, name: Str, length: Int) -> CallError {
  if @limit == length or @minutes < 1 <= @limit {
    return calls.invalid("Enter from 1 to {@limit} minutes for {name}.")
  }

  calls.invalid(
    "{name} can have at most {@limit.with_noun("minute", "minutes")} here, since they were in another rehearsal then, or were called to one."
  )
}
