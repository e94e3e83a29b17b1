import tasks
import server/scenarios { Reply }
import ../share/times { march, on_march }
import ./booking
import ./helpers {
  at_most, attend, booked, practice_seen_by, recast, section_for, set_clock, titled,
}
import ./main { play }
import ./pieces
import ./planner
import ./rehearsals
import ./sections
import ./troupe { Member, Troupe, choreographer, director, gather }

with scenarios

test "minutes count only for those who came, in that section, and a correction replaces them" {
  play(() => {
    Troupe { mara, ann, bo, cy, undertow, opening, .. } = gather()
    first = booked(mara, opening, on_march(1, "10:00", "11:00"), [ann, bo, cy])
    second = booked(mara, opening, on_march(1, "11:00", "11:30"), [ann])
    set_clock(march(1), "12:00")
    expect practice_seen_by(mara, undertow) == ["Ann 0, Bo 0, Cy 0", "Bo 0, Cy 0"]
    attend(mara, first, [(ann, 60), (bo, 45)])
    attend(mara, second, [(ann, 30), (cy, 10)])
    expect practice_seen_by(mara, undertow) == ["Ann 90, Bo 45, Cy 10", "Bo 0, Cy 0"]
    attend(mara, first, [(ann, 60)])
    expect practice_seen_by(mara, undertow) == ["Ann 90, Bo 0, Cy 10", "Bo 0, Cy 0"]
    expect practice_seen_by(cy, undertow) == ["Cy 10", "Cy 0"]
  })
}

test "not a dancer, another choreographer or the director can read or record attendance" {
  play(() => {
    Troupe { mara, theo, ann, opening, .. } = gather()
    id = booked(mara, opening, on_march(1, "10:00", "11:00"), [ann])
    set_clock(march(1), "11:00")
    saved = mara.client.send(Server.attendance.sheet(id))
    change = Edit.of(saved, saved.map(mark => Mark { ..mark, is_present: true }))
    for member in [copy ann, theo, director()] {
      kind: calls.CallErrorKind = if member.id == ann.id { :forbidden } else { :not_found }
      expect member.client.send(Server.attendance.sheet(id)) fails e and e.kind == kind
      expect member.client.send(Server.attendance.record(id, change)) fails e and e.kind == kind
    }
  })
}

test "attendance has to be possible" {
  play(() => {
    Troupe { mara, theo, ann, opening, .. } = gather()
    id = booked(mara, opening, on_march(1, "10:00", "11:00"), [ann])
    canceled = booked(mara, opening, on_march(1, "09:30", "10:00"), [ann])
    mara.client.send(Server.booking.cancel(canceled))
    set_clock(march(1), "09:59")
    expect attend(mara, id, [(ann, 60)]) fails e
      and e.message == "You can record attendance once the rehearsal has begun."
    set_clock(march(1), "10:00")
    expect attend(mara, canceled, [(ann, 30)]) fails e
      and e.message == "That rehearsal was canceled."
    for minutes in [-5, 0, 61] {
      expect attend(mara, id, [(ann, minutes)]) fails e
        and e.message == "Enter from 1 to 60 minutes for Ann."
    }

    expect attend(mara, id, [(theo, 60)]) fails e
      and e.message == "Only this section's dancers can be marked present."
    attend(mara, id, [(ann, 60)])
    expect mara.client.send(Server.booking.cancel(id)) fails e
      and e.message == "Its attendance has been recorded, so it can't be canceled."
  })
}

test "a sheet that's out of date can't overwrite a newer one" {
  play(() => {
    Troupe { mara, ann, undertow, opening, .. } = gather()
    id = booked(mara, opening, on_march(1, "10:00", "11:00"), [ann])
    set_clock(march(1), "11:00")
    stale = mara.client.send(Server.attendance.sheet(id))
    attend(mara, id, [(ann, 20)])
    change = Edit.of(stale, stale.map(mark => Mark { ..mark, is_present: true }))
    expect mara.client.send(Server.attendance.record(id, change)) fails _
    expect practice_seen_by(mara, undertow)[0] == "Ann 20, Bo 0, Cy 0"
  })
}

test "a dancer who is called to one rehearsal can't be marked present at another at that time" {
  play(() => {
    Troupe { mara, theo, ann, bo, undertow, static, opening, solo, .. } = gather()
    recast(mara, undertow, opening, section_for("Opening", 120, [], [ann, bo]))
    hers = booked(mara, opening, on_march(1, "10:00", "11:00"), [bo])
    his = booked(theo, solo, on_march(1, "10:59", "11:59"), [ann])
    after_his = booked(mara, opening, on_march(1, "11:59", "12:29"), [bo])
    set_clock(march(1), "13:00")

    // It doesn't matter whether Theo has recorded his yet, or what he recorded.
    match each("unrecorded", "came", "absent") {
      "came" => attend(theo, his, [(ann, 60)])
      "absent" => attend(theo, his, [])
      else => {}
    }

    expect attend(mara, hers, [(bo, 60), (ann, 60)]) fails e
      and e.message == at_most("Ann", "59 minutes")
    attend(theo, his, [(ann, 60)])
    attend(mara, after_his, [(ann, 30)])
    expect practice_seen_by(ann, undertow)[0] == "Ann 30"
    expect practice_seen_by(ann, static) == ["Ann 60"]
  })
}

// Ann is in both sections, and is called to neither of these two rehearsals.
fn two_without_ann(company: Troupe) -> (Text, Text) {
  Troupe { mara, theo, ann, bo, cy, undertow, static, opening, solo, .. } = company
  recast(mara, undertow, opening, section_for("Opening", 120, [], [ann, bo]))
  recast(theo, static, solo, section_for("Solo", 60, [], [ann, cy]))
  hour = on_march(1, "09:05", "10:05")
  (booked(mara, opening, hour, [bo]), booked(theo, solo, hour, [cy]))
}

test "a dancer who came uncalled is in that rehearsal alone, until it's corrected" {
  play(() => {
    company = gather()
    Troupe { mara, theo, ann, static, .. } = company
    (hers, his) = two_without_ann(company)
    set_clock(march(1), "11:00")
    attend(mara, hers, [(ann, 60)])
    attend(mara, hers, [(ann, 50)])
    expect attend(theo, his, [(ann, 60)]) fails e and e.message == at_most("Ann", "0 minutes")
    attend(mara, hers, [])
    attend(theo, his, [(ann, 60)])
    expect practice_seen_by(ann, static) == ["Ann 60"]
  })
}

test "of two choreographers who mark a dancer present at the same moment, exactly one does" {
  play(() => {
    company = gather()
    (hers, his) = two_without_ann(company)
    set_clock(march(1), "09:05")
    sheets = [(copy company.mara, hers), (copy company.theo, his)]
    simulate(only: [], () => {
      for (leader, id) in sheets { attend(leader, id, []) }

      results = tasks.map_index(2, i => {
        attend(sheets[i].0, sheets[i].1, [(company.ann, 60)]) catch e { return e.message }
        "saved"
      })

      expect results.sorted() == [at_most("Ann", "0 minutes"), "saved"]
    })
  })
}

test "a dancer who is marked present at a rehearsal that's under way can't be called out of it" {
  play(() => {
    Troupe { mara, theo, ann, bo, undertow, opening, solo, .. } = gather()
    recast(mara, undertow, opening, section_for("Opening", 120, [], [ann, bo]))
    id = booked(mara, opening, on_march(1, "10:00", "12:00"), [bo])
    set_clock(march(1), "10:00")
    attend(mara, id, [(ann, 120)])
    expect booked(theo, solo, on_march(1, "11:00", "12:00"), [ann]) fails e
      and e.message == "Ann is in another rehearsal then."
    expect theo.client.send(Server.planner.plan(none, 11 * 60, 60, "")).offers.is_empty()
    _ = booked(theo, solo, on_march(1, "12:00", "13:00"), [ann])
  })
}

// ## Coming uncalled beside other rehearsals

// Ann is in the cast of Mara's Opening, and isn't called to this rehearsal of it.
fn opening_without_ann(company: Troupe, from: Str, to: Str) -> Text {
  Troupe { mara, ann, bo, undertow, opening, .. } = company
  recast(mara, undertow, opening, section_for("Opening", 120, [], [ann, bo]))
  booked(mara, opening, on_march(1, from, to), [bo])
}

test "a dancer who leaves for a call has the minutes before it, whatever its sheet says" {
  play(() => {
    company = gather()
    Troupe { mara, theo, ann, bo, undertow, static, solo, .. } = company
    hers = opening_without_ann(company, "17:00", "18:00")
    his = booked(theo, solo, on_march(1, "17:45", "18:45"), [ann])
    set_clock(march(1), "19:00")
    match each("unrecorded", "came", "absent") {
      "came" => attend(theo, his, [(ann, 60)])
      "absent" => attend(theo, his, [])
      else => {}
    }

    for minutes in [46, 60, 61] {
      expect attend(mara, hers, [(bo, 60), (ann, minutes)]) fails e
        and e.message == at_most("Ann", "45 minutes")
    }

    expect practice_seen_by(mara, undertow)[0] == "Ann 0, Bo 0"
    attend(mara, hers, [(bo, 60), (ann, 45)])
    attend(theo, his, [(ann, 60)])
    expect practice_seen_by(mara, undertow)[0] == "Ann 45, Bo 60"
    expect practice_seen_by(ann, static) == ["Ann 60"]
  })
}

test "a call for the same hour leaves a dancer no minutes, unless it's canceled" {
  play(() => {
    company = gather()
    Troupe { mara, theo, ann, solo, .. } = company
    hers = opening_without_ann(company, "17:00", "18:00")
    theo.client.send(Server.booking.cancel(booked(theo, solo, on_march(1, "17:45", "18:45"), [
      ann,
    ])))
    his = booked(theo, solo, on_march(1, "17:00", "18:00"), [ann])
    set_clock(march(1), "19:00")
    expect attend(mara, hers, [(ann, 1)]) fails e and e.message == at_most("Ann", "0 minutes")
    theo.client.send(Server.booking.cancel(his))
    attend(mara, hers, [(ann, 60)])
  })
}

test "a minute that's in two other rehearsals is only lost once" {
  play(() => {
    company = gather()
    Troupe { mara, theo, ann, cy, solo, .. } = company
    hers = opening_without_ann(company, "17:00", "19:00")
    _ = booked(theo, solo, on_march(1, "16:30", "17:15"), [ann])
    _ = booked(theo, solo, on_march(1, "18:00", "18:30"), [ann])
    uma = choreographer("Uma")
    ember = uma.client.send(Server.pieces.add(titled("Ember")))
    spark = uma.client.send(Server.sections.add(ember, section_for("Spark", 60, [], [ann, cy])))
    umas = booked(uma, spark, on_march(1, "18:15", "18:45"), [cy])
    set_clock(march(1), "19:00")
    attend(uma, umas, [(ann, 15)])
    expect attend(mara, hers, [(ann, 61)]) fails e and e.message == at_most("Ann", "60 minutes")
    attend(mara, hers, [(ann, 60)])
  })
}

test "minutes that are saved can be kept or lowered, but only raised into free time" {
  play(() => {
    company = gather()
    Troupe { mara, theo, ann, bo, cy, undertow, static, solo, .. } = company
    hers = opening_without_ann(company, "17:00", "18:00")
    recast(theo, static, solo, section_for("Duet", 60, [], [ann, cy]))
    his = booked(theo, solo, on_march(1, "17:30", "18:30"), [cy])
    set_clock(march(1), "19:00")
    attend(mara, hers, [(ann, 60), (bo, 60)])
    expect attend(theo, his, [(ann, 31)]) fails e and e.message == at_most("Ann", "30 minutes")
    attend(theo, his, [(ann, 30)])
    attend(mara, hers, [(ann, 60), (bo, 50)])
    attend(mara, hers, [(ann, 40), (bo, 50)])
    expect attend(mara, hers, [(ann, 41), (bo, 50)]) fails e
      and e.message == at_most("Ann", "40 minutes")
    expect practice_seen_by(mara, undertow)[0] == "Ann 40, Bo 50"
  })
}

test "a choreographer who dances uncalled before their own rehearsal isn't free to be called to it" {
  play(() => {
    Troupe { mara, theo, ann, bo, undertow, static, opening, solo, .. } = gather()
    recast(mara, undertow, opening, section_for("Opening", 120, [], [bo, theo]))
    recast(theo, static, solo, section_for("Solo", 60, [ann], [theo]))
    hers = booked(mara, opening, on_march(1, "17:00", "18:00"), [bo])
    his = booked(theo, solo, on_march(1, "17:45", "18:45"), [ann])
    set_clock(march(1), "17:05")
    expect theo.client.send(Server.rehearsals.uncalled(his)).map(it => it.is_free) == [true]
    expect attend(mara, hers, [(theo, 46)]) fails e and e.message == at_most("Theo", "45 minutes")
    attend(mara, hers, [(theo, 45)])
    expect theo.client.send(Server.rehearsals.uncalled(his)).map(it => it.is_free) == [false]
    expect theo.client.send(Server.booking.call(his, theo.id)) fails e
      and e.message == "Theo is in another rehearsal then."
  })
}
