// The rules that `State.rules` holds every change to, by topic. rules.stet defines them, under the
// same headings. If one is broken, nothing is saved, and the log names it. Each `proved require`
// also shows that no mutation ever tries to break it.
import server/saved_state { Tx }
import ../share/times { WallTime }
import ./roles { Role }
import ./rules
import ./state { State }

// ## Who may change what

pub fn guard_company(before: State, after: State, edit tx: Tx) {
  kept_company = tx.keeps_rule(
    "only the director changes the company",
    rules.is_company_same(before, after) or tx.role >= Role.director.rank(),
  )
  proved require kept_company

  kept_names = tx.keeps_rule(
    "only a choreographer can set someone else's name",
    rules.are_names_own(before, after, tx.user_id) or tx.role >= Role.choreographer.rank(),
  )
  proved require kept_names
}

pub fn guard_busy_times(before: State, after: State, edit tx: Tx) {
  only_own_reasons = rules.are_reasons_own(before, after, tx.user_id)
  tx.guard_rule("only you can change your reasons for being busy", only_own_reasons)

  // That's proved too, given the links between rows that `State.invariants` establishes.
  if not tx.skips_proof {
    proved require if rules.is_linked_up(before) { only_own_reasons }
  }

  kept_busy_times = tx.keeps_rule(
    "only you can change your busy times",
    rules.are_busy_times_own(before, after, tx.user_id),
  )
  proved require kept_busy_times
}

pub fn guard_pieces(before: State, after: State, edit tx: Tx) {
  kept_pieces = tx.keeps_rule(
    "only its choreographer changes a piece or its sections",
    rules.are_pieces_own(before, after, tx.user_id)
      and rules.are_sections_own(before, after, tx.user_id),
  )
  proved require kept_pieces

  kept_casts = tx.keeps_rule(
    "someone who is only a dancer brings nobody new into a piece",
    tx.role >= Role.choreographer.rank() or rules.is_nobody_brought_in(before, after),
  )
  proved require kept_casts

  kept_rehearsals = tx.keeps_rule(
    "only a section's choreographer changes its rehearsals",
    rules.are_rehearsals_own(before, after, tx.user_id),
  )
  proved require kept_rehearsals
}

// ## Essential dancers

pub fn guard_essential_dancers(before: State, after: State, edit tx: Tx, now: WallTime) {
  kept_essentials = tx.keeps_rule(
    "a section is never booked without its essential dancers",
    rules.are_essentials_called(before, after),
  )
  proved require kept_essentials

  follows_casts = rules.do_calls_follow_casts(before, after, now)
  tx.guard_rule("whoever is made essential is called to the upcoming rehearsals", follows_casts)

  follows_zone = rules.keeps_essentials_called_zone_check(before, after, tx.now)
  tx.guard_rule("a new time zone leaves no rehearsal without an essential dancer", follows_zone)

  // Those two are proved too, given the links between rows that `State.invariants` establishes.
  if not tx.skips_proof {
    proved require if rules.is_linked_up(before) { follows_casts }
    proved require if rules.is_linked_up(before) {
      rules.keeps_essentials_called(before, after, tx.now)
    }

    proved require if rules.is_linked_up(before) { follows_zone }
  }

  kept_essentials_free = tx.keeps_rule(
    "whoever is made essential can come to the upcoming rehearsals",
    rules.are_new_essentials_free(before, after, now),
  )
  proved require kept_essentials_free
}

// ## Who is called

pub fn guard_calls(before: State, after: State, edit tx: Tx) {
  kept_somebody = tx.keeps_rule(
    "a rehearsal always calls at least one dancer",
    rules.is_somebody_called(before, after),
  )
  proved require kept_somebody

  kept_calls_in_cast = tx.keeps_rule(
    "whoever is newly called is in the cast, and still in the company",
    rules.are_new_calls_cast(before, after),
  )
  proved require kept_calls_in_cast

  kept_free_time = tx.keeps_rule(
    "nobody is called for a time when they're busy",
    rules.calls_nobody_busy_check(before, after),
  )
  proved require kept_free_time
}

// ## One place at a time

// That nobody has two calls at once is in `State.invariants`. These two can't be, since a later
// sheet may mark someone present beside a call or beside minutes that are already saved.
pub fn guard_overlaps(before: State, after: State, edit tx: Tx) {
  kept_in_one_place = tx.keeps_rule(
    "nobody is called away from a rehearsal that they're marked present at",
    rules.has_no_new_clash_check(before, after, :calls_and_attendance),
  )
  proved require kept_in_one_place

  kept_spare_minutes = tx.keeps_rule(
    "whoever comes uncalled is only given minutes outside their other rehearsals",
    rules.gives_only_spare_minutes_check(before, after),
  )
  proved require kept_spare_minutes
}

// ## Attendance

pub fn guard_attendance(before: State, after: State, edit tx: Tx, now: WallTime) {
  kept_attendance = tx.keeps_rule(
    "only its choreographer records attendance, once a rehearsal has begun",
    rules.is_attendance_own(before, after, tx.user_id, now),
  )
  proved require kept_attendance

  kept_attendees_in_cast = tx.keeps_rule(
    "whoever is marked present was called, or is in the cast",
    rules.are_attendees_cast(before, after),
  )
  proved require kept_attendees_in_cast
}

// ## A rehearsal's life

pub fn guard_history(before: State, after: State, edit tx: Tx, now: WallTime) {
  kept_outcomes = tx.keeps_rule(
    "a rehearsal that was held or canceled stays so, for as long as its section lasts",
    rules.are_outcomes_final(before, after),
  )
  proved require kept_outcomes

  kept_bookings = tx.keeps_rule(
    "a rehearsal is booked ahead, never moves, and keeps its calls once it isn't upcoming",
    rules.are_bookings_fixed(before, after, tx.user_id, now),
  )
  proved require kept_bookings

  kept_until_ended = tx.keeps_rule(
    "a rehearsal isn't deleted until it has ended",
    rules.are_only_ended_removed(before, after, now),
  )
  proved require kept_until_ended
}
