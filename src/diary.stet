// Whether someone is free. The planner, the bookings and the warnings all ask here, so they agree.
import time { Date }
import ../share/times { Slot, Span, WallTime }
import ./rows { BusyTime, Rehearsal }
import ./rules { has_busy_time, is_in_another }
import ./state { State }

pub type Availability = free | busy | rehearsing | gone

// What one person has on one day.
pub data Diary { has_left: Bool, busy: List<Span>, rehearsing: List<Span> }

// All that keeps one person away, read once for the many times that it's compared with.
pub data Absences { has_left: Bool, busy: List<BusyTime> }

// Returns them by id.
pub fn absences_of_all(db: State, person_ids: [Text]) -> Map<Text, Absences> {
  claim are_all_absences(result, db)

  var absences = Map<Text, Absences>()
  for id in person_ids {
    if not absences.has(id) { absences[id] = absences_of(db, id) }
  }

  absences
}

fn absences_of(db: State, person_id: Str) -> Absences {
  claim are_absences_of(result, db, person_id)

  busy = db.busy_times.all_with_key(it => it.dancer, person_id).values()
  Absences { has_left: db.leavers.has(person_id), busy }
}

pub fn Absences.clash_with(self, slot: Slot) -> Bool {
  @has_left or @busy.any(it => it.span.overlaps(slot.span) and it.falls_on(slot.day))
}

// Returns the diaries of those whose absences are given, by id.
pub fn diaries_on(
  db: State,
  absences: Map<Text, Absences>,
  day: Date,
  since: WallTime,
) -> Map<Text, Diary> {
  proved require are_all_absences(absences, db)
  claim every id, diary in result { is_diary_of(diary, db, id, day, since) }

  that_day = db.rehearsals_on(day)
  var diaries = Map<Text, Diary>()
  for id, own in absences {
    invariant every done, diary in diaries { is_diary_of(diary, db, done, day, since) }

    diary = diary_from(own, that_day, id, day, since)
    prove is_diary_of(diary, db, id, day, since)
    diaries[id] = diary
  }

  diaries
}

fn diary_from(
  own: Absences,
  that_day: [(Text, Rehearsal)],
  person_id: Str,
  day: Date,
  since: WallTime,
) -> Diary {
  claim every span: Span {
    (result.availability(span) is :free)
      == not (own.clash_with(Slot { day, span })
        or that_day.any(
          row => is_in_diary(row.1, person_id, since) and row.1.slot.span.overlaps(span)
        ))
  }

  Diary {
    has_left: own.has_left,
    busy: own.busy.filter(it => it.falls_on(day)).map(it => it.span),
    rehearsing: that_day
      .filter(row => is_in_diary(row.1, person_id, since))
      .map(row => row.1.slot.span),
  }
}

// Other choreographers are shown a dancer's diary. So it only has a rehearsal that they came to
// uncalled if that's still going on at `since`, and could be in the way of a booking.
fn is_in_diary(rehearsal: Rehearsal, person_id: Str, since: WallTime) -> Bool {
  rehearsal.involves(person_id)
    and (rehearsal.expects(person_id) or not rehearsal.slot.has_ended(since))
}

// Of the reasons why someone can't come, this gives the first that applies.
fn first_reason(
  has_left: Bool,
  is_busy: fn() -> Bool,
  is_rehearsing: fn() -> Bool,
) -> Availability {
  if has_left { return :gone }
  if is_busy() { return :busy }
  if is_rehearsing() { :rehearsing } else { :free }
}

pub fn Diary.availability(self, span: Span) -> Availability {
  first_reason(
    @has_left,
    () => @busy.any(it => it.overlaps(span)),
    () => @rehearsing.any(it => it.overlaps(span)),
  )
}

// `others` are the rehearsals during the slot, which can be read once for a whole cast.
pub fn availability_among(
  others: [(Text, Rehearsal)],
  own: Absences,
  person_id: Str,
  slot: Slot,
) -> Availability {
  first_reason(
    own.has_left,
    () => own.clash_with(slot),
    () => others.any(row => row.1.involves(person_id)),
  )
}

// Whether they could join the call of the rehearsal with this id. It isn't in their way itself, as
// it otherwise would be for a choreographer who dances in it.
pub fn availability_apart_from(db: State, id: Str, person_id: Str, slot: Slot) -> Availability {
  claim (result is :free)
    == not (db.leavers.has(person_id)
      or has_busy_time(db, person_id, slot)
      or is_in_another(db, id, person_id, slot, :calls_and_attendance))

  var others = db.rehearsals_during(slot)
  others.retain(row => row.0 != id)
  availability_among(others, absences_of(db, person_id), person_id, slot)
}

// Whether they've left or are busy then, whatever rehearsals they're in.
pub fn is_away(db: State, person_id: Str, slot: Slot) -> Bool {
  claim result == (db.leavers.has(person_id) or has_busy_time(db, person_id, slot))

  absences_of(db, person_id).clash_with(slot)
}

pub spec fn are_all_absences(absences: Map<Text, Absences>, db: State) -> Bool {
  every id, own in absences { are_absences_of(own, db, id) }
}

pub spec fn are_absences_of(absences: Absences, db: State, person_id: Str) -> Bool {
  every slot: Slot {
    absences.clash_with(slot) == (db.leavers.has(person_id) or has_busy_time(db, person_id, slot))
  }
}

// They haven't left, and no saved rehearsal or busy time takes any of the slot from them.
pub spec fn is_free(db: State, person_id: Str, slot: Slot) -> Bool {
  not db.leavers.has(person_id) and every id: Text {
    not (db.rehearsals.row(id) is some(other)
        and other.involves(person_id)
        and other.slot.overlaps(slot))
      and not (db.busy_times.row(id) is some(busy) and busy.keeps(person_id, slot))
  }
}

// It says rightly whether they're free, for any time that day which is still to come.
pub spec fn is_diary_of(diary: Diary, db: State, person_id: Str, day: Date, now: WallTime) -> Bool {
  every span: Span {
    slot = Slot { day, span }
    if not slot.has_begun(now) {
      (diary.availability(span) is :free) == is_free(db, person_id, slot)
    }
  }
}
