// These tests break each rule in `State.rules` on purpose. The mutations never do, so nothing else
// would notice if a rule were weakened or removed. The same works for a rule that you add.
import ../share/times { Minute, Slot, hours, march, on_march }

// Mara and Theo each have a piece with one section, and it's 9:00 on March 1.
fn sample() -> State {
  var db = State {}
  db.names.insert("mara", "Mara")  // With no names, a change would be taken for a start.
  db.pieces.insert("undertow", piece_by("mara"))
  db.pieces.insert("static", piece_by("theo"))
  db.sections.insert("opening", section_in("undertow"))
  db.sections.insert("solo", section_in("static"))
  db.busy_times.insert("lab", lab_for("bo"))
  db.busy_reasons.insert("lab", Private("bo", "Chemistry"))
  db.rehearsals.insert("first", opening_on(on_march(2, "16:00", "17:00"), ["ann"]))
  db.rehearsals.insert("past", opening_on(on_march(1, "08:00", "09:00"), ["ann"]))
  db
}

// Returns the name of the rule that stops `user_id` from making this edit, or "" if none does. A
// test that names the rule can't pass just because the edit breaks another.
fn refusal(
  user_id: Str,
  role: Int = 0,
  before: State = sample(),
  make_edit: fn(edit State),
) -> Text {
  var after = copy before, tx = saved_state.fake_tx(user_id, march(1).start_of_day() + 9h, role)
  make_edit(edit after)
  saved_state.run_rules(before, after, edit tx)
  tx.broken_rule.map(error => "{error.text()}") else ""
}

fn is_allowed(user_id: Str, role: Int = 0, make_edit: fn(edit State)) -> Bool {
  refusal(user_id, role, make_edit) == ""
}

test "only a choreographer can set someone else's name" {
  expect is_allowed("ann", current => current.names.put("ann", "Ann"))
  expect not is_allowed("bo", current => current.names.put("ann", "Ann"))
  expect is_allowed("bo", Role.choreographer.rank(), current => current.names.put("ann", "Ann"))
}

fn section_in(piece_id: Str) -> Section {
  Section {
    piece_id,
    title: "A section",
    minutes_needed: 60,
    dancers: ["ann", "bo"],
    essential: ["ann"],
  }
}

fn lab_for(dancer_id: Str) -> BusyTime {
  BusyTime {
    dancer_id,
    weekdays: [5],
    first_day: march(1),
    last_day: none,
    span: hours("14:00", "17:00"),
  }
}

fn opening_on(slot: Slot, called: List<Text>) -> Rehearsal {
  Rehearsal { section_id: "opening", leader_id: "mara", slot, place: "", note: "", called }
}

fn piece_by(choreographer_id: Str) -> Piece {
  Piece { choreographer_id, title: "A piece", music: "", show_day: none }
}

test "only its choreographer changes a piece" {
  expect is_allowed("mara", db => db.pieces.put("new", piece_by("mara")))
  expect not is_allowed("theo", db => db.pieces.put("new", piece_by("mara")))
  expect not is_allowed("theo", db => db.pieces.put("undertow", piece_by("theo")))
}

test "only the director changes the company" {
  expect not is_allowed("mara", db => db.leavers.put("theo", Moment.epoch()))
  expect is_allowed("dee", Role.director.rank(), db => { db.company.name = "Orchesis" })
  expect not is_allowed("mara", Role.choreographer.rank(), db => { db.company.name = "Orchesis" })
}

test "only its choreographer changes a piece's sections" {
  expect is_allowed("mara", db => db.sections.put("new", section_in("undertow")))
  expect not is_allowed("theo", db => db.sections.put("new", section_in("undertow")))
  expect not is_allowed("theo", db => db.sections.put("opening", section_in("static")))
  expect not is_allowed("ann", db => db.sections.remove("opening"))
}

test "someone who is only a dancer brings nobody new into a piece" {
  with_cy = Section { ..section_in("undertow"), dancers: ["ann", "cy"] }
  id = each("new", "opening")
  expect is_allowed("mara", Role.choreographer.rank(), db => db.sections.put(id, with_cy))

  // It makes no difference that Cy is in another of her pieces.
  var before = sample()
  before.pieces.insert("ember", piece_by("mara"))
  before.sections.insert("coda", Section { ..with_cy, piece_id: "ember" })
  expect refusal("mara", before: before, db => db.sections.put(id, with_cy))
    == "someone who is only a dancer brings nobody new into a piece"

  before.sections.put("coda", with_cy)
  expect refusal("mara", before: before, db => db.sections.put(id, with_cy)) == ""
}

test "only you can change your busy times" {
  expect is_allowed("bo", db => db.busy_times.remove("lab"))
  expect not is_allowed("mara", db => db.busy_times.remove("lab"))
  expect not is_allowed("mara", db => db.busy_times.put("new", lab_for("ann")))
  expect not is_allowed("mara", db => db.busy_reasons.remove("lab"))
  expect refusal("mara", db => db.busy_times.put("lab", lab_for("mara")))
    == "only you can change your busy times"
  expect refusal("bo", db => db.busy_reasons.put("lab", Private("mara", "Chemistry")))
    == "only you can change your reasons for being busy"
}

test "only a section's choreographer changes its rehearsals" {
  wednesday = opening_on(on_march(3, "16:00", "17:00"), ["ann"])
  expect is_allowed("mara", db => db.rehearsals.put("new", wednesday))
  expect not is_allowed("theo", db => db.rehearsals.put(each("new", "first"), wednesday))
  expect not is_allowed("ann", db => db.rehearsals.remove("first"))
}

test "only its choreographer releases anyone from a rehearsal, and only while it's upcoming" {
  both = opening_on(on_march(2, "16:00", "17:00"), ["ann", "bo"])
  without_bo = Rehearsal { ..both, called: ["ann"] }
  (rank, not_theirs) =
    (Role.director.rank(), "only a section's choreographer changes its rehearsals")
  var before = sample()
  before.rehearsals.put("first", both)
  expect refusal("mara", before: before, db => db.rehearsals.put("first", without_bo)) == ""
  for user_id in ["theo", "bo", "dee"] {
    expect refusal(user_id, rank, before, db => db.rehearsals.put("first", without_bo))
      == not_theirs
  }

  // The director cancels it when Mara leaves, and its dancers all have to see that.
  before.leavers.put("mara", Moment.epoch())
  (off, off_without_bo) =
    (Rehearsal { ..both, outcome: :canceled }, Rehearsal { ..without_bo, outcome: :canceled })
  expect refusal("dee", rank, before, db => db.rehearsals.put("first", off)) == ""
  expect refusal("dee", rank, before, db => db.rehearsals.put("first", off_without_bo))
    == not_theirs

  was = each(off, Rehearsal { ..both, slot: on_march(1, "09:00", "10:00") })
  before = sample()
  before.rehearsals.put("first", was)
  expect refusal("mara", before: before, db => db.rehearsals.put("first", Rehearsal {
    ..was,
    called: ["ann"],
  })) == "a rehearsal is booked ahead, never moves, and keeps its calls once it isn't upcoming"
}

test "a section is never booked without its essential dancers" {
  without_ann = opening_on(on_march(3, "16:00", "17:00"), ["bo"])
  expect not is_allowed("mara", db => db.rehearsals.put(each("new", "first"), without_ann))
}

test "a rehearsal always calls at least one dancer" {
  var before = sample()
  before.sections.put("opening", Section { ..section_in("undertow"), essential: [] })
  (id, day) = each(("new", 3), ("first", 2))
  empty = opening_on(on_march(day, "16:00", "17:00"), [])
  expect refusal("mara", before: before, db => db.rehearsals.put(id, empty))
    == "a rehearsal always calls at least one dancer"
}

test "whoever is made essential is called to the upcoming rehearsals" {
  needing_bo = Section { ..section_in("undertow"), essential: ["ann", "bo"] }
  rule = "whoever is made essential is called to the upcoming rehearsals"
  expect refusal("mara", db => db.sections.put("opening", needing_bo)) == rule
  expect refusal("mara", db => db.sections.remove("opening")) == rule
  expect is_allowed("mara", db => {
    db.sections.put("opening", needing_bo)
    db.rehearsals.put("first", opening_on(on_march(2, "16:00", "17:00"), ["ann", "bo"]))
  })
}

test "whoever is made essential can come to the upcoming rehearsals" {
  needing_bo = Section { ..section_in("undertow"), essential: ["ann", "bo"] }
  var before = sample()
  before.rehearsals.put("first", opening_on(on_march(2, "16:00", "17:00"), ["ann", "bo"]))
  expect refusal("mara", before: before, db => db.sections.put("opening", needing_bo)) == ""

  match each("busy", "left") {
    "busy" => before.busy_times.put("lab", BusyTime { ..lab_for("bo"), weekdays: [2] })
    else => before.leavers.put("bo", Moment.epoch())
  }

  expect refusal("mara", before: before, db => db.sections.put("opening", needing_bo))
    == "whoever is made essential can come to the upcoming rehearsals"
}

test "a new time zone leaves no rehearsal without an essential dancer" {
  rank = Role.director.rank()
  expect is_allowed("dee", rank, db => { db.company.zone = "America/Chicago" })

  var before = sample()
  before.rehearsals.put("past", opening_on(on_march(1, "08:00", "09:00"), ["bo"]))
  expect refusal("dee", rank, before, db => { db.company.zone = "Asia/Tokyo" }) == ""
  expect refusal("dee", rank, before, db => { db.company.zone = "America/Chicago" })
    == "a new time zone leaves no rehearsal without an essential dancer"
}

test "nobody is called for a time when they're busy" {
  friday = on_march(5, "16:00", "17:00")
  expect is_allowed("mara", db => db.rehearsals.put("new", opening_on(friday, ["ann"])))
  expect not is_allowed("mara", db => db.rehearsals.put("new", opening_on(friday, ["ann", "bo"])))
}

test "nobody is in two rehearsals at once" {
  later = Rehearsal {
    ..opening_on(on_march(2, "17:00", "18:00"), ["ann"]),
    section_id: "solo",
    leader_id: "theo",
  }

  expect is_allowed("theo", db => db.rehearsals.put("new", later))
  overlapping = Rehearsal { ..later, slot: on_march(2, "16:59", "18:00") }
  expect not is_allowed("theo", db => db.rehearsals.put("new", overlapping))
}

test "only its choreographer records attendance, once a rehearsal has begun" {
  held = Rehearsal { ..opening_on(on_march(1, "08:00", "09:00"), ["ann"]), outcome: :held(Map()) }
  expect is_allowed("mara", db => db.rehearsals.put("past", held))
  expect not is_allowed(
    each("theo", "ann"),
    Role.director.rank(),
    db => db.rehearsals.put("past", held),
  )
  too_soon = Rehearsal { ..held, slot: on_march(2, "16:00", "17:00") }
  expect not is_allowed("mara", db => db.rehearsals.put("first", too_soon))
}

fn attended_by(rehearsal: Rehearsal, dancer_ids: [Text], minutes: Minute = 30) -> Rehearsal {
  Rehearsal { ..rehearsal, outcome: :held(Map.of(dancer_ids, id => (copy id, minutes))) }
}

const only_spare_minutes =
  "whoever comes uncalled is only given minutes outside their other rehearsals"

test "nobody is marked present uncalled at one rehearsal while they're in another throughout" {
  past = opening_on(on_march(1, "08:00", "09:00"), ["ann"])
  with_bo = attended_by(past, ["ann", "bo"])
  expect is_allowed("mara", db => db.rehearsals.put("past", with_bo))

  theos = Rehearsal { ..past, section_id: "solo", leader_id: "theo", called: ["cy"] }
  var before = sample()
  before.rehearsals.put("theos", each(Rehearsal { ..theos, called: ["bo"] }, attended_by(theos, [
    "bo",
  ])))
  expect refusal("mara", before: before, db => db.rehearsals.put("past", with_bo))
    == only_spare_minutes

  // If the app's first version saved that, it can still be corrected.
  before.rehearsals.put("past", with_bo)
  expect refusal("mara", before: before, db => db.rehearsals.put("past", attended_by(past, ["bo"])))
    == ""
}

test "whoever comes uncalled is only given minutes outside their other rehearsals" {
  past = opening_on(on_march(1, "08:00", "09:00"), ["ann"])
  theos = Rehearsal {
    ..opening_on(on_march(1, "08:45", "09:45"), ["bo"]),
    section_id: "solo",
    leader_id: "theo",
  }

  (saved, given, rule) = each(
    (0, 45, ""),
    (0, 46, only_spare_minutes),
    (50, 50, ""),
    (50, 49, ""),
    (50, 51, only_spare_minutes),
  )
  var before = sample()
  before.rehearsals.put("theos", theos)
  if saved > 0 {
    before.rehearsals.put("past", attended_by(past, ["bo"], saved))
  }

  expect refusal(
    "mara",
    before: before,
    db => db.rehearsals.put("past", attended_by(past, ["bo"], given)),
  ) == rule
}

test "nobody is called away from a rehearsal that they're marked present at" {
  var before = sample()
  before.rehearsals.put("past", attended_by(opening_on(on_march(1, "08:00", "10:00"), ["cy"]), [
    "ann",
  ]))
  theos = Rehearsal {
    ..opening_on(on_march(1, "09:59", "11:00"), ["ann"]),
    section_id: "solo",
    leader_id: "theo",
  }

  expect refusal("theo", before: before, db => db.rehearsals.put("new", theos))
    == "nobody is called away from a rehearsal that they're marked present at"
}

test "whoever is newly called is in the cast, and still in the company" {
  rule = "whoever is newly called is in the cast, and still in the company"
  (id, day) = each(("new", 3), ("first", 2))
  with_bo = opening_on(on_march(day, "16:00", "17:00"), ["ann", "bo"])
  expect is_allowed("mara", db => db.rehearsals.put(id, with_bo))
  with_cy = Rehearsal { ..with_bo, called: ["ann", "cy"] }
  expect refusal("mara", db => db.rehearsals.put(id, with_cy)) == rule

  var before = sample()
  before.leavers.put("bo", Moment.epoch())
  expect refusal("mara", before: before, db => db.rehearsals.put(id, with_bo)) == rule
}

test "whoever is marked present was called, or is in the cast" {
  past = opening_on(on_march(1, "08:00", "09:00"), ["ann"])
  with_cy = attended_by(past, ["ann", "cy"])
  expect refusal("mara", db => db.rehearsals.put("past", with_cy))
    == "whoever is marked present was called, or is in the cast"

  // Cy was called or marked while they were in the cast.
  var before = sample()
  was = each(Rehearsal { ..past, called: ["ann", "cy"] }, attended_by(past, ["cy"]))
  before.rehearsals.put("past", was)
  corrected = attended_by(was, ["ann", "cy"])
  expect refusal("mara", before: before, db => db.rehearsals.put("past", corrected)) == ""
}

test "a rehearsal that was held or canceled stays so, for as long as its section lasts" {
  rule = "a rehearsal that was held or canceled stays so, for as long as its section lasts"
  booked = opening_on(on_march(1, "08:00", "09:00"), ["ann"])
  (held, canceled) = (attended_by(booked, ["ann"]), Rehearsal { ..booked, outcome: :canceled })
  (was, changed) = each((held, canceled), (held, booked), (canceled, held), (canceled, booked))
  var before = sample()
  before.rehearsals.put("past", was)
  expect refusal("mara", before: before, db => db.rehearsals.put("past", changed)) == rule
  expect refusal("mara", before: before, db => db.rehearsals.remove("past")) == rule
}

test "a rehearsal is booked ahead, never moves, and keeps its calls once it isn't upcoming" {
  first = opening_on(on_march(2, "16:00", "17:00"), ["ann"])
  (id, changed) = each(
    ("new", opening_on(on_march(1, "09:00", "10:00"), ["ann"])),
    ("new", Rehearsal { ..opening_on(on_march(3, "16:00", "17:00"), ["ann"]), leader_id: "theo" }),
    ("first", Rehearsal { ..first, slot: on_march(2, "16:00", "18:00") }),
    ("first", Rehearsal { ..first, leader_id: "theo" }),
    ("first", Rehearsal { ..first, section_id: "finale" }),
    ("past", opening_on(on_march(1, "08:00", "09:00"), ["ann", "bo"])),
  )

  var before = sample()
  before.sections.put("finale", section_in("undertow"))
  expect refusal("mara", before: before, db => db.rehearsals.put(id, changed))
    == "a rehearsal is booked ahead, never moves, and keeps its calls once it isn't upcoming"
}

test "a rehearsal isn't deleted until it has ended" {
  (to, rule) = each(("09:00", ""), ("09:01", "a rehearsal isn't deleted until it has ended"))
  booked = Rehearsal {
    ..opening_on(on_march(1, "08:00", to), ["cy"]),
    section_id: "solo",
    leader_id: "theo",
  }

  var before = sample()
  before.rehearsals.put("theos", each(booked, attended_by(booked, ["cy"]), Rehearsal {
    ..booked,
    outcome: :canceled,
  }))

  expect rule == refusal("theo", before: before, db => {
    db.rehearsals.remove("theos")
    db.sections.remove("solo")
  })
}

test "a server doesn't start on rows that have lost their links" {
  var db = sample()
  expect is_linked_up_check(db)
  match each("section", "busy time", "owner") {
    "section" => db.sections.remove("opening")
    "busy time" => db.busy_times.remove("lab")
    else => db.busy_times.put("lab", lab_for("ann"))
  }

  expect not is_linked_up_check(db)
}
