// A slow and plain company, written from SPEC.md, NOTES.md and README.md, which long_run.tests
// compares the server with. It imports none of the app's code, so that a slip there can't be here.
//
// People go by their names. A time is a count of minutes from the start of Monday, March 1.

pub data Hours { from: Int, to: Int }

fn Hours.share_a_minute(self, other: Hours) -> Bool {
  List.filled_by(@to - @from, i => @from + i).any(minute => other.from <= minute < other.to)
}

pub data Casting { dancers: List<Text>, essential: List<Text>, needed: Int }
pub data Part { title: Text, owner: Text, casting: Casting }

pub data Session {
  part: Int,
  hours: Hours,
  called: List<Text>,
  is_canceled: Bool = false,
  came: Map<Text, Int>? = none,
}

// It comes on so many days in a row.
pub data Absence { person: Text, hours: Hours, days: Int }

pub data Model {
  now: Int,
  parts: List<Part>,
  sessions: List<Session> = [],
  absences: List<Absence> = [],
  gone: List<Text> = [],
  demoted: List<Text> = [],
  archived: List<Text> = [],          // Each choreographer has one piece, which goes by their name.
  show_days: Map<Text, Int> = Map(),  // By piece. March 1 is day 0.
}

fn Model.leader(self, session: Session) -> Text { copy @parts[session.part].owner }

fn Model.is_upcoming(self, session: Session) -> Bool {
  not session.is_canceled and session.came is none and @now < session.hours.from
}

fn Model.is_away(self, person: Str, hours: Hours) -> Bool {
  for absence in @absences.filter(it => it.person == person) {
    for day in 0..absence.days {
      later = Hours { from: absence.hours.from + day * 1440, to: absence.hours.to + day * 1440 }
      if later.share_a_minute(hours) { return true }
    }
  }

  @gone.has(person)
}

fn Model.is_in_other(self, person: Str, hours: Hours, except: Int) -> Bool {
  for at, session in @sessions {
    is_there =
      @leader(session) == person or session.called.has(person) or minutes_at(session, person) > 0
    if at != except
        and is_there
        and not session.is_canceled
        and session.hours.share_a_minute(hours) {
      return true
    }
  }

  false
}

pub fn Model.is_free(self, person: Str, hours: Hours, except: Int = -1) -> Bool {
  not @is_away(person, hours) and not @is_in_other(person, hours, except)
}

pub fn Model.may_cast(self, owner: Str, person: Str) -> Bool {
  not @demoted.has(owner) or @parts.any(it => it.owner == owner and it.casting.dancers.has(person))
}

pub fn Model.most_minutes(self, person: Str, at: Int) -> Int {
  session = @sessions[at]
  Hours { from, to } = session.hours
  if @leader(session) == person or session.called.has(person) { return to - from }
  var outside = 0
  for minute in from..to {
    if not @is_in_other(person, Hours { from: minute, to: minute + 1 }, at) { outside += 1 }
  }

  max(outside, minutes_at(session, person))
}

fn minutes_at(session: Session, person: Str) -> Int {
  if session.came is some(came) { came.get(person) else 0 } else { 0 }
}

// ## Changes
// Each returns whether it's allowed, and changes nothing if it isn't.

pub fn Model.book(edit self, actor: Str, part: Int, hours: Hours, called: List<Text>) -> Bool {
  Part { owner, casting, .. } = copy @parts[part]
  is_allowed = actor == owner
    and not @archived.has(owner)
    and @now < hours.from
    and @is_free(owner, hours)
    and not called.is_empty()
    and casting.essential.all(it => called.has(it))
    and called.all(it => casting.dancers.has(it) and @is_free(it, hours))
  if is_allowed { @sessions.push(Session { part, hours, called }) }

  is_allowed
}

pub fn Model.call(edit self, actor: Str, at: Int, person: Str) -> Bool {
  session = copy @sessions[at]
  if actor != @leader(session) or not @is_upcoming(session) { return false }
  if session.called.has(person) { return true }
  if not @parts[session.part].casting.dancers.has(person) { return false }
  if not @is_free(person, session.hours, except: at) { return false }
  @sessions[at].called.push(person)
  true
}

pub fn Model.release(edit self, actor: Str, at: Int, people: [Text]) -> Bool {
  session = copy @sessions[at]
  if actor != @leader(session) or not @is_upcoming(session) { return false }
  var called = copy session.called
  for person in people {
    place = called.find(person) else continue
    if called.size == 1 or @parts[session.part].casting.essential.has(person) { return false }
    _ = called.remove(place)
  }

  @sessions[at].called = called
  true
}

pub fn Model.cancel(edit self, actor: Str, at: Int) -> Bool {
  if actor != @leader(@sessions[at]) or @sessions[at].came is not none { return false }
  @sessions[at].is_canceled = true
  true
}

pub fn Model.record(edit self, actor: Str, at: Int, came: Map<Text, Int>) -> Bool {
  session = copy @sessions[at]
  if actor != @leader(session) or session.is_canceled or @now < session.hours.from { return false }
  for person, minutes in came {
    is_listed = @parts[session.part].casting.dancers.has(person)
      or session.called.has(person)
      or minutes_at(session, person) > 0
    if not is_listed or minutes > @most_minutes(person, at) { return false }
  }

  @sessions[at].came = came
  true
}

pub fn Model.recast(edit self, actor: Str, part: Int, casting: Casting) -> Bool {
  if actor != @parts[part].owner { return false }
  if not casting.dancers.all(it => @may_cast(actor, it)) { return false }
  var sessions = copy @sessions
  for at, session in @sessions {
    if session.part != part or not @is_upcoming(session) { continue }
    var called = session.called.filter(it => casting.dancers.has(it))
    for person in casting.essential.filter(it => not @parts[part].casting.essential.has(it)) {
      if @is_away(person, session.hours) { return false }
      if called.has(person) { continue }
      if @is_in_other(person, session.hours, at) { return false }
      called.push(person)
    }

    if called.is_empty() { return false }
    sessions[at].called = called
  }

  @sessions = sessions
  @parts[part].casting = casting
  true
}

pub fn Model.disable(edit self, person: Str) {
  @gone.push(person)
  for at in 0..@sessions.size {
    if @leader(@sessions[at]) == person and @is_upcoming(@sessions[at]) {
      @sessions[at].is_canceled = true
    }
  }
}

// Sets the studio's clock to another zone's.
pub fn Model.set_clock(edit self, now: Int) -> Bool {
  for session in @sessions {
    if session.is_canceled or session.came is not none { continue }
    if not (now < session.hours.from <= @now) { continue }
    Part { owner, casting, .. } = @parts[session.part]
    if @gone.has(owner)
        or casting.essential.any(it => not session.called.has(it))
        or session.called.any(it => not casting.dancers.has(it)) {
      return false
    }
  }

  @now = now
  true
}

// ## What people see

fn Model.practiced(self, part: Int, person: Str) -> Int {
  @sessions.filter(it => it.part == part and it.hours.to <= @now).sum(it => minutes_at(it, person))
}

fn Model.lacking(self, part: Int, person: Str) -> Int {
  max(0, @parts[part].casting.needed - @practiced(part, person))
}

fn Model.is_after_show(self, owner: Str, day: Int) -> Bool {
  @show_days.get(owner) is some(show) and show >= @now / 1440 and day > show
}

fn Model.booked(self, part: Int, person: Str) -> Int {
  @sessions.sum(it => {
    if it.part != part or it.is_canceled or it.hours.to <= @now { return 0 }
    if @is_after_show(@leader(it), it.hours.from / 1440) { return 0 }
    if it.came is not none { return minutes_at(it, person) }
    is_coming = it.called.has(person) and not @is_away(person, it.hours)
    if is_coming { it.hours.to - it.hours.from } else { 0 }
  })
}

fn Model.short(self, part: Int, person: Str) -> Int {
  max(0, @lacking(part, person) - @booked(part, person))
}

fn Model.dances(self, person: Str, part: Int) -> Bool {
  Part { owner, casting, .. } = @parts[part]
  casting.dancers.has(person) and not @archived.has(owner) and not @gone.has(owner)
}

// Returns a line for each thing on someone's first screen, sorted.
pub fn Model.agenda(self, person: Str) -> List<Text> {
  var lines = List<Text>()
  for at, session in @sessions {
    leads = @leader(session) == person
    if (leads or session.called.has(person)) and @now < session.hours.to {
      is_live = not session.is_canceled and session.came is none
      clashing = session.called.filter(
        it => is_live and (leads or it == person) and @is_away(it, session.hours)
      )
      called = session.called.sorted().join(" ")
      lines.push("call {at}: {called}, off {session.is_canceled}, {clashing.sorted().join(" ")}")
    }

    if leads and not session.is_canceled and session.came is none and @now >= session.hours.from {
      lines.push("to record {at}")
    }

    minutes = minutes_at(session, person)
    if session.came is not none
        and session.hours.to <= @now
        and @dances(person, session.part)
        and minutes < session.hours.to - session.hours.from {
      lines.push("missed {at}: had {minutes}")
    }
  }

  for at, part in @parts {
    if @dances(person, at) {
      lines.push("{part.title}: had {@practiced(at, person)}, lacks {@lacking(at, person)}")
      lines.push("{part.title}: booked {@booked(at, person)}, short {@short(at, person)}")
    }
  }

  lines.sorted()
}

// Returns the sections that could be rehearsed then, best first, each with its need and free
// dancers.
pub fn Model.ranking(self, owner: Str, hours: Hours) -> List<Text> {
  @ranked(owner, hours).map(it => "{@parts[it.part].title} {it.need}: {it.free.join(" ")}")
}

data Ranked { part: Int, need: Int, free: List<Text> }

fn Model.ranked(self, owner: Str, hours: Hours) -> List<Ranked> {
  var found = List<Ranked>()
  for at, part in @parts {
    free = part.casting.dancers.filter(it => @is_free(it, hours)).sorted()
    if part.owner != owner or @archived.has(owner) or free.is_empty() { continue }
    if not part.casting.essential.all(it => free.has(it)) { continue }
    found.push(Ranked { part: at, need: free.sum(it => @short(at, it)), free })
  }

  found.sorted_by(it => (-it.need, @parts[it.part].casting.dancers.size - it.free.size, it.part))
}

// Returns what a draft has at each of these times, or none if it's refused. It's worked out by
// booking each line in a copy of the company.
pub fn Model.draft(self, owner: Str, last_day: Int, times: [Hours]) -> List<Text>? {
  if @archived.has(owner) or @is_after_show(owner, last_day) or times.is_empty() { return none }
  var trial = copy self, lines = List<Text>()
  for hours in times { lines.push(trial.book_the_best(owner, hours)) }

  lines
}

fn Model.book_the_best(edit self, owner: Str, hours: Hours) -> Text {
  if hours.from <= @now { return "has_begun" }
  if not @is_free(owner, hours) { return "leader_not_free" }
  ranked = @ranked(owner, hours)
  if ranked.is_empty() { return "none_can_go_ahead" }
  if ranked.all(it => it.free.all(person => @short(it.part, person) == 0)) { return "nobody_short" }

  Ranked { part, free, .. } = ranked[0]
  called = free.filter(it => @parts[part].casting.essential.has(it) or @short(part, it) > 0)
  expect @book(owner, part, hours, called)
  "{@parts[part].title}: {called.join(" ")}"
}

// The harm that the rules are there to prevent, whatever they say: some stretch of time holds more
// of someone's minutes than it's long.
pub fn Model.has_practiced_twice_at_once(self, person: Str) -> Bool {
  attended = @sessions.filter(it => minutes_at(it, person) > 0)
  attended.any(first => attended.any(last => {
    (from, to) = (first.hours.from, last.hours.to)
    within = attended.filter(it => from <= it.hours.from and it.hours.to <= to)
    from < to and within.sum(it => minutes_at(it, person)) > to - from
  }))
}
