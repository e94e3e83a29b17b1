// Plays long runs of drawn steps on the server and on the model in model.tests. They have to allow
// the same steps, and then show everyone the same things.
import calls { CallError, Edit, Seen }
import random
import time
import server/scenarios { kill, start, wait }
import ../share/times { Slot, Span, clock_at, march }
import ./agenda
import ./booking { Booking }
import ./busy { BusyDetails }
import ./helpers {
  attend, booked, bookings_in, filling_of, once, recast, section_for, set_clock, set_show_day,
  set_zone, slot_of,
}
import ./logins { signed_in }
import ./main { play }
import ./model { Absence, Casting, Hours, Model, Part }
import ./people
import ./pieces
import ./planner
import ./roles { Role }
import ./schedule { Outline }
import ./sections { CastMember }
import ./troupe { Member, Troupe, director, gather }

with scenarios

// Every kind of step, and how many times it comes in one round of each mix. The usual mix seldom
// drafts, or has an upcoming rehearsal with a dancer to spare, so the other two make up for that.
// Add a new kind last, since each kind's draws are seeded by its row.
table Step              | usual: Int | drafts: Int | releases: Int {
  book                  | 30         | 30          | 69
  call                  | 8          | 8           | 47
  release               | 4          | 4           | 39
  cancel                | 6          | 6           | 6
  record                | 18         | 18          | 18
  recast                | 12         | 12          | 12
  draft                 | 2          | 19          | 2
  move_show             | 12         | 5           | 5
  add_absence           | 5          | 5           | 5
  remove_absence        | 2          | 2           | 2
  disable_or_enable     | 4          | 4           | 4
  demote_or_promote     | 4          | 4           | 4
  archive_or_bring_back | 3          | 3           | 3
  change_zone           | 12         | 12          | 12
  restart               | 1          | 1           | 1
  wait                  | 11         | 11          | 11
}

test "the server agrees with a plain model" (seed: u32) {
  set_time_limit(10m)
  play(() => { long_run(seed, step => step.usual) })
}

test "drafts, and the booking of some of their lines, agree with the model" (seed: u32) {
  set_time_limit(10m)
  play(() => { long_run(seed, step => step.drafts) })
}

test "releases, among all the other steps, agree with the model" (seed: u32) {
  set_time_limit(10m)
  play(() => { long_run(seed, step => step.releases) })
}

// Without the next three, a run in which nearly everything was refused would pass.
test "a longer run has every kind of step both allowed and refused" {
  set_time_limit(10m)
  seed: u32 = each(1, 2, 3)
  counted = ["book", "call", "cancel", "record", "recast", "zone"].flat_map(it => [
    "{it} true",
    "{it} false",
  ])
  play(() => long_run(seed, step => step.usual, rounds: 9, counted: counted))
}

test "a longer run has drafts that are booked, and stale ones that are refused" {
  set_time_limit(10m)
  seed: u32 = each(1, 2, 3)
  counted: List<Text> = ["book all true", "book all false"]
  play(() => long_run(seed, step => step.drafts, rounds: 11, counted: counted))
}

test "a longer run has releases that are refused, and ones that take somebody off a call" {
  set_time_limit(10m)
  seed: u32 = each(1, 2, 3)
  counted: List<Text> = ["release false", "released somebody"]
  play(() => long_run(seed, step => step.releases, rounds: 6, counted: counted))
}

// A long run seldom has a dancer come uncalled to one of several rehearsals that overlap. Here Ann
// is in every cast, and each choreographer fills the morning, mostly without her.
test "sheets that overlap in any way give a dancer just the minutes that the model does" (
  seed: u32,
) {
  set_time_limit(10m)
  play(() => {
    var run = begin_run(seed)
    for (part, partner) in [(0, "Bo"), (2, "Cy")] {
      run.recast_to(run.owner_of(part), part, Casting {
        dancers: ["Ann", partner],
        essential: [],
        needed: 600,
      })

      var from = 10 * 60
      for _ in 0..3 {
        hours = Hours { from: from + run.rng.below(10), to: from + 10 + run.rng.below(50) }
        called: List<Text> = if run.one_in(4) { ["Ann", partner] } else { [partner] }
        run.book_for(run.owner_of(part), part, hours, called)
        from = hours.to
      }
    }

    run.wait_for(5 * 60)
    for _ in 0..20 {
      at = run.rng.below(run.model.sessions.size)
      minutes = run.model.most_minutes("Ann", at) + [-60, -5, 0, 0, 1][run.rng.below(5)]
      var came = Map<Text, Int>()
      if minutes > 0 { came["Ann"] = minutes }
      run.record_for(run.owner_of(run.model.sessions[at].part), at, came)
      expect run.agenda_of("Ann") == run.model.agenda("Ann")
      expect not run.model.has_practiced_twice_at_once("Ann")
    }
  })
}

// ## Running

const names: List<Text> = ["Ann", "Bo", "Cy", "Mara", "Theo"]

// `section_ids` and `rehearsal_ids` are in the order of the model's parts and sessions.
type Run {
  rng: random.Rng,
  turns_left: List<Turn> = [],  // The next is last.
  model: Model,
  office: Member,
  members: Map<Text, Member>,
  piece_ids: Map<Text, Text>,
  section_ids: List<Text>,
  rehearsal_ids: List<Text> = [],
  minutes_ahead_of_utc: Int = 0,
  outcomes: List<Text> = [],
}

// `seed` is for all that the step draws, such as who acts and when.
data Turn { step: Step, place: Int, seed: Int }

// Plays so many rounds of a mix, and expects each counted outcome at least 5 times. If a rare one
// is still short of that, it plays on for up to three times as long, so that no seed has to be
// lucky.
fn long_run(seed: u32, mix: fn(Step) -> Int, rounds: Int = 1, counted: List<Text> = []) {
  var run = begin_run(seed)
  for round in 0..3 * rounds {
    if round >= rounds and run.too_rare(counted).is_empty() { break }
    turns = Step.all.flat_map(step => turns_of(step, mix(step), seed, round))
    run.turns_left = turns.sorted_by(turn => turn.place)
    run.take_turns(turns.size)
  }

  expect run.too_rare(counted) == []
}

fn Run.too_rare(self, counted: [Text]) -> List<Text> {
  counted.filter(outcome => @outcomes.count(it => it == outcome) < 5)
}

// Each kind has a generator of its own, so a new one leaves the others' order and seeds alone.
fn turns_of(step: Step, count: Int, seed: u32, round: Int) -> List<Turn> {
  var rng = random.new((Int(step) << 48) + (round << 32) + seed), turns = List<Turn>()
  for _ in 0..count {
    turns.push(Turn { step, place: rng.below(1 << 32), seed: rng.below(1 << 32) })
  }

  turns
}

fn Run.take_turns(edit self, count: Int) {
  for _ in 0..count {
    turn = @turns_left.pop() else return
    @rng = random.new(turn.seed)
    @play_step(turn.step)
    @compare()
  }
}

fn Run.play_step(edit self, step: Step) {
  match step {
    :book => @book()
    :call => @call()
    :release => @release()
    :cancel => @cancel()
    :record => @record()
    :recast => @recast(@rng.below(3))
    :draft => @draft()
    :move_show => @move_show()
    :add_absence => @add_absence()
    :remove_absence => @remove_absence()
    :disable_or_enable => @disable_or_enable()
    :demote_or_promote => @demote_or_promote()
    :archive_or_bring_back => @archive_or_bring_back()
    :change_zone => @change_zone()
    :restart => {
      kill()
      start([])
    }
    :wait => @wait()
  }
}

fn begin_run(seed: u32) -> Run {
  Troupe { mara, theo, ann, bo, cy, undertow, static, opening, duet, solo, .. } = gather()
  parts: List<Part> = [
    part("Opening", "Mara", Casting {
      dancers: ["Ann", "Bo", "Cy"],
      essential: ["Ann"],
      needed: 120,
    }),
    part("Duet", "Mara", Casting { dancers: ["Bo", "Cy"], essential: ["Bo", "Cy"], needed: 90 }),
    part("Solo", "Theo", Casting { dancers: ["Ann"], essential: ["Ann"], needed: 60 }),
  ]

  Run {
    rng: random.new(seed),
    model: Model { now: 9 * 60, parts },
    office: director(),
    members: Map.of(
      [("Ann", ann), ("Bo", bo), ("Cy", cy), ("Mara", mara), ("Theo", theo)],
      it => (Text(it.0), it.1),
    ),
    piece_ids: Map.of([("Mara", undertow), ("Theo", static)], it => (Text(it.0), it.1)),
    section_ids: [opening, duet, solo],
  }
}

fn part(title: Str, owner: Str, casting: Casting) -> Part { Part { title, owner, casting } }

// ## Drawing

fn Run.one_in(edit self, count: Int) -> Bool { @rng.below(count) == 0 }
fn Run.anyone(edit self) -> Text { copy names[@rng.below(names.size)] }

fn Run.a_choreographer(edit self) -> Text {
  if @one_in(2) { "Mara" } else { "Theo" }
}

fn Run.some_of(edit self, people: [Text], percent: Int) -> List<Text> {
  var chosen = List<Text>()
  for person in people {
    if @rng.below(100) < percent { chosen.push(person) }
  }

  chosen
}

fn Run.owner_of(self, part: Int) -> Text { copy @model.parts[part].owner }

// It's usually the section's choreographer who acts.
fn Run.actor_for(edit self, part: Int) -> Text {
  if @one_in(10) { @anyone() } else { @owner_of(part) }
}

// These are quarters of an hour, close to now, so that they often overlap or just touch.
fn Run.hours(edit self) -> Hours {
  if @one_in(3) and @model.sessions.last() is some(latest) and latest.hours.from > @model.now {
    return latest.hours
  }

  from = @model.now + 15 * (@rng.below(12) - 1)
  Hours { from, to: min(from + 15 * (1 + @rng.below(5)), (from / 1440 + 1) * 1440) }
}

fn Run.recent_session(edit self, among: Int) -> Int? {
  count = @model.sessions.size
  if count == 0 { none } else { count - 1 - @rng.below(min(count, among)) }
}

fn date_of(day: Int) -> time.Date {
  march(1).plus_days(day) else panic("a run only lasts for days")
}

fn slot_at(hours: Hours) -> Slot {
  from = hours.from % 1440
  Slot { day: date_of(hours.from / 1440), span: Span { from, to: from + hours.to - hours.from } }
}

fn Run.members_named(self, people: [Text]) -> List<Member> { people.map(it => copy @members[it]) }

// ## Steps

// A 500 isn't a refusal. It would mean that a mutation had tried to break one of `State.rules`.
fn is_accepted(request: fn() fails CallError) -> Bool {
  request() catch refusal {
    expect refusal.kind is :invalid | :forbidden | :not_found | :signed_out
    return false
  }

  true
}

fn Run.agree(edit self, step: Str, server: Bool, model: Bool) {
  expect "{step} {server}" == "{step} {model}"
  @outcomes.push("{step} {model}")
}

fn Run.book(edit self) {
  part = @rng.below(3)
  (actor, hours, casting) = (@actor_for(part), @hours(), copy @model.parts[part].casting)
  wanted = casting.essential + @some_of(casting.dancers, 35)
  called = if @one_in(8) { @some_of(names, 40) } else { names.filter(it => wanted.has(it)) }
  @book_for(actor, part, hours, called)
}

fn Run.book_for(edit self, actor: Str, part: Int, hours: Hours, called: List<Text>) {
  var id = ""
  server = is_accepted(() => {
    id = booked(@members[actor], @section_ids[part], slot_at(hours), @members_named(called))
  })

  @agree("book", server, not @model.gone.has(actor) and @model.book(actor, part, hours, called))
  if server { @rehearsal_ids.push(id) }
}

// Books some of a draft's lines, perhaps after a few steps that may have spoiled them.
fn Run.draft(edit self) {
  owner = @a_choreographer()
  if @model.gone.has(owner) { return }
  (outline, last_day, times) = @outline()
  request = Server.schedule.draft(@piece_ids[owner], outline)
  expected = @model.draft(owner, last_day, times) else {
    expect not is_accepted(() => { _ = @members[owner].client.send(request) })
    return
  }

  schedule = @members[owner].client.send(request)
  expect schedule.lines.map(slot_of) == times.map(slot_at)
  expect schedule.lines.map(it => filling_of(schedule, it)) == expected

  var ticked = bookings_in(schedule)
  ticked.retain(_ => not @one_in(3))
  is_stale = @one_in(2) and not @turns_left.is_empty()
  if is_stale { @take_turns(4) }

  if not ticked.is_empty() { expect @book_all(owner, ticked) or is_stale }
}

// Returns it with its last day and its times, as the model counts those. It's for up to three days
// from today, at hours that are close to now.
fn Run.outline(edit self) -> (Outline, Int, List<Hours>) {
  (today, length) = (@model.now / 1440, 15 * (1 + @rng.below(5)))
  last_day = today + @rng.below(3)
  from = @hours().from % 1440
  to = min(from + 15 * (1 + @rng.below(12)), 1440)
  var days = List.filled_by(last_day + 1 - today, i => today + i)
  days.retain(_ => not @one_in(5))
  var times = List<Hours>()
  for day in days {
    var at = from
    while at + length <= to {
      times.push(Hours { from: day * 1440 + at, to: day * 1440 + at + length })
      at += length
    }
  }

  outline = Outline {
    first_day: date_of(today),
    last_day: date_of(last_day),
    weekdays: days.map(day => day % 7 + 1),
    from: clock_at(from),
    to: clock_at(to),
    length,
    place: "",
  }

  (outline, last_day, times)
}

fn Run.book_all(edit self, owner: Str, bookings: List<Booking>) -> Bool {
  var trial = copy @model, is_allowed = not @model.gone.has(owner)
  for Booking { section_id, slot, called } in bookings {
    part = @section_ids.find(section_id) else panic("nobody added that")
    start = time.days_between(march(1), slot.day) * 1440 + slot.span.from
    hours = Hours { from: start, to: start + slot.span.length() }
    people = names.filter(it => called.has(@members[it].id))
    if not trial.book(owner, part, hours, people) { is_allowed = false }
  }

  server = is_accepted(() => @members[owner].client.send(Server.booking.book_all(bookings, "")))
  @agree("book all", server, is_allowed)
  if not server { return false }
  @model = trial
  upcoming = @members[owner].client.send(Server.agenda.mine()).upcoming
  @rehearsal_ids += upcoming.map(it => it.id).filter(id => not @rehearsal_ids.has(id))
  true
}

fn Run.call(edit self) {
  at = @recent_session(2) else return
  (actor, person) = (@actor_for(@model.sessions[at].part), @anyone())
  request = Server.booking.call(@rehearsal_ids[at], @members[person].id)
  server = is_accepted(() => @members[actor].client.send(request))
  @agree("call", server, not @model.gone.has(actor) and @model.call(actor, at, person))
}

// It's usually from a rehearsal that's still to come, and has somebody to spare.
fn Run.release(edit self) {
  likely = @model.sessions.find_last_where(it => it.hours.from > @model.now and it.called.size > 1)
  at = (if @one_in(4) { @recent_session(3) } else { likely }) else return
  session = copy @model.sessions[at]
  (actor, people) = (@actor_for(session.part), @some_of(session.called, 50) + @some_of(names, 10))
  request = Server.booking.release(@rehearsal_ids[at], @members_named(people).map(it => it.id))
  server = is_accepted(() => @members[actor].client.send(request))
  @agree("release", server, not @model.gone.has(actor) and @model.release(actor, at, people))
  if @model.sessions[at].called != session.called { @outcomes.push("released somebody") }
}

fn Run.cancel(edit self) {
  at = @recent_session(5) else return
  actor = @actor_for(@model.sessions[at].part)
  server = is_accepted(() => @members[actor].client.send(Server.booking.cancel(@rehearsal_ids[at])))
  @agree("cancel", server, not @model.gone.has(actor) and @model.cancel(actor, at))
}

fn Run.record(edit self) {
  at = @recent_session(6) else return
  session = copy @model.sessions[at]
  (actor, cast) = (@actor_for(session.part), copy @model.parts[session.part].casting.dancers)
  length = session.hours.to - session.hours.from
  var came = Map<Text, Int>()
  for person in @some_of(session.called, 70) + @some_of(cast, 60) + @some_of(names, 3) {
    came[person] = match @rng.below(6) {
      0 | 1 => 1 + @rng.below(length + 1)
      2 => length
      else => max(1, @model.most_minutes(person, at))
    }
  }

  @record_for(actor, at, came)
}

fn Run.record_for(edit self, actor: Str, at: Int, came: Map<Text, Int>) {
  marks = came.map((person, minutes) => (copy @members[person], minutes))
  server = is_accepted(() => attend(@members[actor], @rehearsal_ids[at], marks))
  @agree("record", server, not @model.gone.has(actor) and @model.record(actor, at, came))
}

fn Run.recast(edit self, part: Int) {
  actor = @actor_for(part)
  dancers = @some_of(names[..3], 65) + @some_of(names[3..], 20)
  casting = Casting { dancers, essential: @some_of(dancers, 20), needed: 60 * (1 + @rng.below(4)) }
  @recast_to(actor, part, casting)
}

fn Run.recast_to(edit self, actor: Str, part: Int, casting: Casting) {
  Part { title, owner, .. } = copy @model.parts[part]
  others = casting.dancers.filter(it => not casting.essential.has(it))
  details =
    section_for(title, casting.needed, @members_named(casting.essential), @members_named(others))
  server =
    is_accepted(() => recast(@members[actor], @piece_ids[owner], @section_ids[part], details))
  @agree("recast", server, not @model.gone.has(actor) and @model.recast(actor, part, casting))
}

fn Run.add_absence(edit self) {
  absence = Absence { person: @anyone(), hours: @hours(), days: 1 + @rng.below(2) }
  if @model.gone.has(absence.person) or absence.hours.from < @model.now { return }
  Slot { day, span } = slot_at(absence.hours)
  details = BusyDetails {
    ..once(1, "10:00", "11:00", "{@model.absences.size}"),
    first_day: day,
    last_day: day.plus_days(absence.days - 1),
    from: clock_at(span.from),
    to: clock_at(span.to),
  }

  @members[absence.person].client.send(Server.busy.add(details))
  @model.absences.push(absence)
}

// An absence's reason is its place in the model's list.
fn Run.remove_absence(edit self) {
  person = @anyone()
  if @model.gone.has(person) { return }
  entry = copy @members[person].client.send(Server.busy.mine()).last() else return
  @members[person].client.send(Server.busy.delete(Seen.of(entry)))
  @model.absences[entry.details.reason.to_int() else panic("it's a number")].days = 0
}

fn Run.disable_or_enable(edit self) {
  if @model.gone.pop() is some(back) {
    @office.client.send(Server.people.set_disabled(@members[back].id, false))
    @members[back].client = signed_in(back)
  } else if @one_in(2) {
    person = @anyone()
    @office.client.send(Server.people.set_disabled(@members[person].id, true))
    @model.disable(person)
  }
}

fn Run.demote_or_promote(edit self) {
  owner = copy @model.demoted.first() else @a_choreographer()
  is_demoted = not @model.demoted.has(owner)
  role: Role = if is_demoted { :dancer } else { :choreographer }
  @office.client.send(Server.people.set_role(@members[owner].id, role))
  @model.demoted = if is_demoted { [owner] } else { [] }
}

fn Run.archive_or_bring_back(edit self) {
  owner = copy @model.archived.first() else @a_choreographer()
  is_archived = not @model.archived.has(owner)
  if @model.gone.has(owner) or (is_archived and @one_in(2)) { return }
  @members[owner].client.send(Server.pieces.set_archived(@piece_ids[owner], is_archived))
  @model.archived = if is_archived { [owner] } else { [] }
}

// It's moved to yesterday, today or one of the next two days, or else cleared.
fn Run.move_show(edit self) {
  owner = @a_choreographer()
  if @model.gone.has(owner) { return }
  day = @model.now / 1440 + @rng.below(4) - 1
  is_cleared = @one_in(5)
  if is_cleared { _ = @model.show_days.swap_remove(owner) } else { @model.show_days[owner] = day }
  show_day = if is_cleared { none } else { march(1).plus_days(day) }
  set_show_day(@members[owner], @piece_ids[owner], show_day)
}

const zones: List<(Text, Int)> = [("Etc/GMT+3", -180), ("UTC", 0), ("Etc/GMT-3", 180)]

// It's only refused over a rehearsal whose people have changed since it began. That seldom happens
// by chance, so this often begins by recasting one.
fn Run.change_zone(edit self) {
  begun = @model.sessions.last_where(it => {
    @model.now - 180 < it.hours.from <= @model.now and not it.is_canceled and it.came is none
  })?.part

  if begun is some(part) and @one_in(2) { @recast(part) }

  (name, ahead) = zones[@rng.below(zones.size)]
  server = is_accepted(() => set_zone(@office, name))
  @agree("zone", server, @model.set_clock(@model.now - @minutes_ahead_of_utc + ahead))
  if server { @minutes_ahead_of_utc = ahead }
}

fn Run.wait(edit self) {
  @wait_for(if @one_in(10) { 14 * 60 } else { 15 * (1 + @rng.below(6)) })
}

fn Run.wait_for(edit self, minutes: Int) {
  @model.now += minutes
  utc = @model.now - @minutes_ahead_of_utc
  set_clock(date_of(utc / 1440), "{clock_at(utc % 1440)}")
}

// ## Comparing

fn Run.compare(edit self) {
  for person in names.filter(it => not @model.gone.has(it)) {
    expect @agenda_of(person) == @model.agenda(person)
    expect not @model.has_practiced_twice_at_once(person)
  }

  (owner, hours) = (@a_choreographer(), @hours())
  if @model.gone.has(owner) { return }
  roster = @members[owner].client.send(Server.sections.roster(@piece_ids[owner]))
  expect roster.map(it => it.name)
    == (names + ["Di", "Director"]).sorted().filter(it => @model.may_cast(owner, it))
  expect roster.all(it => (it.address is none) == @model.demoted.has(owner))

  if hours.from <= @model.now { return }
  Slot { day, span } = slot_at(hours)
  plan = @members[owner].client.send(Server.planner.plan(day, span.from, span.length(), ""))
  offers = plan.offers.map(offer => {
    free = offer.candidate.dancers.filter(it => it.availability is :free).map(it => it.member)
    "{offer.candidate.title} {offer.need}: {listed(free)}"
  })

  expect offers == @model.ranking(owner, hours)
  expect (plan.own_availability is :free) == @model.is_free(owner, hours)
}

fn listed(members: [CastMember]) -> Text { members.map(it => it.name).sorted().join(" ") }

fn Run.place_of(self, id: Str) -> Int { @rehearsal_ids.find(id) else panic("nobody booked that") }

fn Run.agenda_of(self, person: Str) -> List<Text> {
  seen = @members[person].client.send(Server.agenda.mine())
  var lines = seen.upcoming.map(it => {
    is_off = it.status is :canceled
    conflicts = it.conflicts.map(conflict => conflict.label).sorted().join(" ")
    "call {@place_of(it.id)}: {listed(it.called)}, off {is_off}, {conflicts}"
  })

  lines += seen.to_record.map(it => "to record {@place_of(it.id)}")
  lines += seen.missed.map(it => "missed {@place_of(it.id)}: had {it.own_minutes}")
  lines += seen.practice.flat_map(section => {
    section.dancers.map(it => "{section.title}: had {it.practiced}, lacks {it.lacking}")
      + section.dancers.map(it => "{section.title}: booked {it.booked}, short {it.short}")
  })

  lines.sorted()
}
