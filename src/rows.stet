// The rows that the server saves. A form shows the message that follows each `where`.
import time { Date }
import ../share/times { Minute, Slot, Span, WallTime }

pub type UserName = Text
  where not it.is_blank() and it.char_count() <= 100, "Enter a name of up to 100 characters."

pub type Title = Text
  where not it.is_blank() and it.char_count() <= 80, "Enter a title of up to 80 characters."

pub type Label = Text where it.char_count() <= 80, "Keep this to 80 characters."
pub type Note = Text where it.char_count() <= 500, "Keep the note to 500 characters."

// `zone` is a name such as America/Chicago. Until there is one, the studio's clock shows UTC.
pub data Company { name: Title = "Callboard", zone: Text? = none }

pub data Piece {
  choreographer_id: Text,
  title: Title,
  music: Label,
  show_day: Date?,
  is_archived: Bool = false,
  running_order: List<Text> = [],  // Section ids. Any that aren't here come last.
}

// How long each of a section's dancers has to practice it.
pub type MinutesNeeded = Int where 5 <= it <= 6_000, "Enter from 5 to 6,000 minutes."

// Dancers' ids.
pub type Cast = List<Text>
  where it.size <= 100 and Set.of(it).size == it.size, "Choose up to 100 different dancers."

pub data Section {
  piece_id: Text,
  title: Title,
  minutes_needed: MinutesNeeded,
  dancers: Cast,
  essential: Cast,
} where essential.all(id => dancers.has(id))

// Monday is 1, and Sunday is 7.
pub type Weekday = Int where 1 <= it <= 7
pub type Weekdays = List<Weekday> where it.size <= 7

// With no `weekdays` it falls on every day of its range, and with no `last_day` it never ends.
pub data BusyTime {
  dancer_id: Text,
  weekdays: Weekdays,
  first_day: Date,
  last_day: Date?,
  span: Span,
}

pub fn BusyTime.is_over(self, day: Date) -> Bool { @last_day is some(last) and last < day }

pub fn BusyTime.falls_on(self, day: Date) -> Bool {
  @first_day <= day and not @is_over(day) and (@weekdays.is_empty() or @weekdays.has(day.weekday()))
}

// Whether it keeps this dancer from any part of the slot.
pub fn BusyTime.keeps(self, dancer_id: Str, slot: Slot) -> Bool {
  @dancer_id == dancer_id and @falls_on(slot.day) and @span.overlaps(slot.span)
}

// One that was held has the minutes of each dancer who came, by their id.
pub type Outcome = booked | canceled | held(Map<Text, Minute>)

// `leader_id` is the choreographer who booked it, and `called` has the dancers' ids.
pub data Rehearsal {
  section_id: Text,
  leader_id: Text,
  slot: Slot,
  place: Label,
  note: Note,
  called: List<Text>,
  outcome: Outcome = :booked,
}
  where outcome is not :held(attendance)
    or attendance.all((_, minutes) => minutes <= slot.span.length())

pub fn Rehearsal.attendees(self) -> List<Text> {
  if @outcome is :held(attendance) { attendance.keys() } else { [] }
}

pub fn Rehearsal.minutes_for(self, dancer_id: Str) -> Minute {
  :held(attendance) = @outcome else return 0
  attendance.get(dancer_id) else 0
}

// Whether this person is called to it or leads it.
pub fn Rehearsal.expects(self, person_id: Str) -> Bool {
  @outcome is not :canceled and (@leader_id == person_id or @called.has(person_id))
}

// Whether it takes up this person's time, which it also does if they came without being called.
pub fn Rehearsal.involves(self, person_id: Str) -> Bool {
  @expects(person_id) or (@outcome is :held(attendance) and attendance.has(person_id))
}

pub fn Rehearsal.is_upcoming(self, now: WallTime) -> Bool {
  @outcome is :booked and not @slot.has_begun(now)
}

// Whether it can still give practice in time for the show.
pub fn Rehearsal.counts_as_booked(self, show_day: Date?, now: WallTime) -> Bool {
  last_day = times.coming_show(show_day, now.day) else @slot.day
  @outcome is not :canceled and not @slot.has_ended(now) and @slot.day <= last_day
}
