// Proves that the rules on calls and sheets never give anyone more minutes than their rehearsals
// cover between them. None of this runs.
import time { Date }
import ../share/times { Slot, minutes_in_day }
import ./rules {
  gives_only_spare_minutes, has_no_new_clash, is_in, is_in_another_at, minutes_outside_others,
}
import ./state { State }

pub data Whose { person_id: Text, day: Date }

// Take any of the rehearsals that someone is in on one day. Their minutes there add up to no more
// than the time that those cover, even if they're given all of each one that they're called to.
pub spec fn do_minutes_fit(db: State, whose: Whose) -> Bool {
  every ids: List<Text> {
    if ids.all_distinct(id => id) { fit(db, ids, whose) }
  }
}

spec fn fit(db: State, ids: [Text], whose: Whose) -> Bool {
  ids.sum(id => taken(db, id, whose)) <= covered(db, ids, whose, minutes_in_day)
}

spec fn taken(db: State, id: Str, whose: Whose) -> Int {
  it = db.rehearsals.row(id) else return 0
  if it.slot.day != whose.day { return 0 }
  if is_in(it, whose.person_id, :calls) {
    it.slot.span.length()
  } else {
    it.minutes_for(whose.person_id)
  }
}

spec fn covered(db: State, ids: [Text], whose: Whose, until: Int) -> Int {
  range_list(0, until).count(minute => ids.any(id => is_there(db, id, whose, minute)))
}

spec fn is_there(db: State, id: Str, whose: Whose, minute: Int) -> Bool {
  db.rehearsals.row(id) is some(it)
    and is_in(it, whose.person_id, :calls_and_attendance)
    and it.slot.day == whose.day
    and it.slot.span.from <= minute < it.slot.span.to
}

// `State.rules` proves this of every change.
pub spec fn follows_the_rules(before: State, after: State) -> Bool {
  has_no_new_clash(before, after, :calls_and_attendance)
    and gives_only_spare_minutes(before, after)
    and every id: Text {
      if before.rehearsals.row(id) is some(was) and after.rehearsals.row(id) is some(it) {
        it.slot == was.slot
      }
    }
}

pub proof fn minutes_fit_on_a_new_server(whose: Whose) { claim do_minutes_fit(State {}, whose) }

pub proof fn minutes_still_fit(before: State, after: State, whose: Whose) {
  require follows_the_rules(before, after) and do_minutes_fit(before, whose)
  claim do_minutes_fit(after, whose)

  prove every ids: List<Text> {
    if ids.all_distinct(id => id) { fit(after, ids, whose) }
  } by {
    if ids.all_distinct(id => id) { these_still_fit(before, after, ids, whose) }
  }
}

// ## The steps

// A rehearsal whose minutes have grown has that many to itself, so it can be set aside. So can one
// with none. The rest cover what they did before, and have no more minutes.
proof fn these_still_fit(before: State, after: State, ids: List<Text>, whose: Whose) {
  require follows_the_rules(before, after) and do_minutes_fit(before, whose)
  require ids.all_distinct(id => id)
  claim fit(after, ids, whose)

  if ids.find_where(id => not (0 < taken(after, id, whose) <= taken(before, id, whose)))
      is some(at) {
    these_still_fit(before, after, ids[..at] + ids[at + 1..], whose)
    own_minutes_add_to_cover(after, ids, at, whose, minutes_in_day)
    if taken(after, ids[at], whose) > 0 { grown_minutes_are_its_own(before, after, ids[at], whose) }
  } else {
    the_rest_fit(before, after, ids, whose)
  }
}

proof fn the_rest_fit(before: State, after: State, ids: List<Text>, whose: Whose) {
  require follows_the_rules(before, after) and fit(before, ids, whose)
  require every id in ids { 0 < taken(after, id, whose) <= taken(before, id, whose) }
  claim fit(after, ids, whose)

  prove ids.sum(id => taken(after, id, whose)) <= ids.sum(id => taken(before, id, whose))
  prove every id in ids {
    every minute: Int {
      is_there(after, id, whose, minute) == is_there(before, id, whose, minute)
    }
  }

  prove covered(after, ids, whose, minutes_in_day) == covered(before, ids, whose, minutes_in_day)
}

// The minutes of one rehearsal in which they're in no other.
spec fn own_minutes(db: State, id: Str, whose: Whose, until: Int) -> Int {
  range_list(0, until).count(
    minute => is_there(db, id, whose, minute)
      and not is_in_another_at(db, id, whose.person_id, whose.day, minute)
  )
}

proof fn own_minutes_add_to_cover(db: State, ids: [Text], at: Int, whose: Whose, until: Int) {
  require ids.all_distinct(id => id) and 0 <= at < ids.size and until >= 0
  claim covered(db, ids[..at] + ids[at + 1..], whose, until)
      + own_minutes(db, ids[at], whose, until)
    <= covered(db, ids, whose, until)

  if until > 0 { own_minutes_add_to_cover(db, ids, at, whose, until - 1) }
}

proof fn grown_minutes_are_its_own(before: State, after: State, id: Str, whose: Whose) {
  require follows_the_rules(before, after) and taken(after, id, whose) > taken(before, id, whose)
  claim taken(after, id, whose) <= own_minutes(after, id, whose, minutes_in_day)

  if after.rehearsals.row(id) is some(it) {
    prove taken(after, id, whose) <= minutes_outside_others(after, id, whose.person_id, it.slot)
    own_minutes_are_outside(after, id, whose, it.slot, minutes_in_day)
  }
}

proof fn own_minutes_are_outside(db: State, id: Str, whose: Whose, slot: Slot, until: Int) {
  require db.rehearsals.row(id) is some(it)
    and it.slot == slot
    and is_in(it, whose.person_id, :calls_and_attendance)
  require slot.day == whose.day and until >= 0

  spec so_far = range_list(slot.span.from, max(slot.span.from, min(until, slot.span.to)))
  claim own_minutes(db, id, whose, until)
    == so_far.count(minute => not is_in_another_at(db, id, whose.person_id, slot.day, minute))

  if until > 0 { own_minutes_are_outside(db, id, whose, slot, until - 1) }
}
