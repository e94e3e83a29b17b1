import calls { Seen }
import test_tabs { BrowserTab, css }
import server/scenarios { becomes_true, wait }
import ../share/times { march, on_march }
import ./booking
import ./busy { BusyDetails }
import ./helpers {
  at_most, attend, booked, booked_seen_by, called_to, once, practice_seen_by, recast, section_for,
  set_clock, warnings_for, weekly,
}
import ./main { play }
import ./people
import ./planner
import ./troupe { Member, Troupe, director, gather }

with scenarios, test_tabs

test "the sheet appears when a rehearsal begins, and each dancer sees their own result" {
  play(() => {
    Troupe { mara, ann, bo, cy, undertow, opening, .. } = gather()
    address = "/rehearsals/{booked(mara, opening, on_march(1, "09:05", "10:05"), [ann, bo, cy])}"
    tab = mara.client.open_tab(address)
    expect tab.is_visible("Mon, Mar 1, 9:05 AM – 10:05 AM")
      and not tab.is_visible("Save attendance")
    wait(6m)
    tab.click("Tick everyone called")
    tab.click("Cy came")
    tab.type("Minutes for Bo", "90")
    tab.click("Save attendance")
    expect tab.is_visible("Enter from 1 to 60 minutes for Bo.")
    tab.type("Minutes for Bo", "40")
    tab.set_network(:lost_reply(1))
    tab.click("Save attendance")
    wait(45s)
    expect tab.is_visible("Held") and not tab.is_visible("Cancel rehearsal")
    set_clock(march(1), "10:06")
    expect practice_seen_by(mara, undertow)[0] == "Ann 60, Bo 40, Cy 0"

    expect bo.client.open_tab(address).texts(css(".alert")) == ["You were there for 40 min."]
    absent = cy.client.open_tab(address)
    expect absent.is_visible("You missed this one.") and not absent.is_visible("Save attendance")
  })
}

test "a dancer's open screen follows a new call, a new place and a cancellation" {
  play(() => {
    Troupe { mara, ann, bo, cy, opening, .. } = gather()
    cy.client.send(Server.busy.add(once(2, "16:00", "17:00")))
    address = "/rehearsals/{booked(mara, opening, on_march(2, "16:00", "17:00"), [ann])}"
    (tab, watching) = (mara.client.open_tab(address), bo.client.open_tab(address))
    expect not tab.is_visible("Call Cy") and not watching.is_visible("Cancel rehearsal")
    tab.click("Call Bo")
    tab.click("Edit place and note")
    tab.type("Place", "The gym")
    tab.click("Save")
    tab.click("Cancel rehearsal")
    tab.click("Cancel it")
    wait(5s)
    expect watching.texts(css(".called .dancer")) == ["Ann ★", "Bo"]
    expect watching.is_visible("The gym") and watching.is_visible("Canceled")
  })
}

test "a conflict that comes after a call is shown to that dancer and the choreographer" {
  play(() => {
    Troupe { mara, ann, bo, theo, opening, .. } = gather()
    id = booked(mara, opening, on_march(2, "16:00", "17:00"), [ann, bo])
    ann.client.send(Server.busy.add(once(2, "16:30", "18:00")))
    expect mara.client.open_tab("/rehearsals/{id}").texts(css(".alert"))
      == ["Ann (essential) can no longer come."]
    expect ann.client.open_tab("/rehearsals/{id}").texts(css(".alert"))
      == ["You're busy then. Talk to Mara."]
    expect bo.client.send(Server.rehearsals.one(id)).conflicts.is_empty()
    expect bo.client.send(Server.rehearsals.uncalled(id)) fails e and e.kind is :forbidden
    expect theo.client.send(Server.rehearsals.one(id)) fails e and e.kind is :not_found
  })
}

test "a weekly busy time is a conflict on just its own days, until it's deleted" {
  play(() => {
    Troupe { mara, ann, bo, cy, di, undertow, finale, .. } = gather([:finale])
    for day in [2, 9, 16] {
      _ = booked(mara, finale, on_march(day, "18:00", "19:00"), [ann, bo, cy, di])
    }

    tuesdays = weekly([2], "18:59", "20:00")
    bo.client.send(Server.busy.add(BusyDetails {
      ..tuesdays,
      first_day: march(3),
      last_day: march(15),
    }))

    expect warnings_for(mara) == ["Mar 9: Bo can no longer come."]
    expect warnings_for(bo) == ["Mar 9: You're busy then. Talk to Mara."]
    expect warnings_for(ann).is_empty()
    expect booked_seen_by(mara, undertow) == ["Di 180, Ann 180, Bo 120, Cy 180"]

    delete_busy_times(bo)
    expect warnings_for(mara).is_empty() and warnings_for(bo).is_empty()
    expect booked_seen_by(mara, undertow) == ["Di 180, Ann 180, Bo 180, Cy 180"]
  })
}

test "a choreographer who is busy for her own rehearsal isn't warned, and can't join its call" {
  play(() => {
    Troupe { mara, ann, bo, cy, di, undertow, finale, .. } = gather([:finale])
    recast(mara, undertow, finale, section_for("Finale", 120, [di], [ann, bo, cy, mara]))
    id = booked(mara, finale, on_march(2, "18:00", "19:00"), [ann, bo, cy, di])
    mara.client.send(Server.busy.add(once(2, "18:30", "19:30")))
    expect warnings_for(mara).is_empty()
    tab = mara.client.open_tab("/rehearsals/{id}")
    expect tab.count(css(".alert")) == 0
      and tab.texts(css(".uncalled li")) == ["Mara Not free then"]

    expect mara.client.send(Server.booking.call(id, mara.id)) fails e
      and e.message == "Mara is busy then."
    needing_her = section_for("Finale", 120, [di, mara], [ann, bo, cy])
    expect recast(mara, undertow, finale, needing_her) fails e
      and e.message
        == "Mara isn't free for the rehearsal on Tuesday, March 2. Cancel that before making them essential."

    delete_busy_times(mara)
    recast(mara, undertow, finale, needing_her)
    expect called_to(mara, id) == ["Di", "Mara", "Ann", "Bo", "Cy"]
  })
}

fn delete_busy_times(member: Member) {
  for entry in member.client.send(Server.busy.mine()) {
    member.client.send(Server.busy.delete(Seen.of(entry)))
  }
}

test "of those who came uncalled, only the choreographer is still listed as free" {
  play(() => {
    Troupe { mara, ann, bo, di, undertow, finale, .. } = gather([:finale])
    recast(mara, undertow, finale, section_for("Finale", 120, [di], [ann, bo, mara]))
    id = booked(mara, finale, on_march(1, "10:00", "11:00"), [di])
    set_clock(march(1), "10:00")
    attend(mara, id, [(ann, 60), (mara, 60)])
    expect mara.client.send(Server.rehearsals.uncalled(id)).map(it => (it.member.name, it.is_free))
      == [("Ann", false), ("Bo", true), ("Mara", true)]
  })
}

test "a choreographer who dances in their own section is free to be called to it" {
  play(() => {
    Troupe { mara, theo, ann, bo, undertow, opening, solo, .. } = gather()
    recast(mara, undertow, opening, section_for("Opening", 120, [bo], [ann, mara]))
    id = booked(mara, opening, on_march(2, "16:00", "17:00"), [bo])
    _ = booked(theo, solo, on_march(2, "16:30", "17:30"), [ann])
    tab = mara.client.open_tab("/rehearsals/{id}")
    expect not tab.is_visible("Call Ann")
    tab.click("Call Mara")
    expect tab.texts(css(".called .dancer")) == ["Bo ★", "Mara"]
  })
}

test "a piece lists its own rehearsals, with one that's under way first" {
  play(() => {
    Troupe { mara, theo, ann, bo, cy, undertow, opening, duet, solo, .. } = gather()
    _ = booked(mara, opening, on_march(10, "16:00", "17:00"), [ann])
    _ = booked(mara, opening, on_march(1, "10:00", "11:00"), [ann, bo, cy])
    _ = booked(mara, duet, on_march(1, "11:30", "12:30"), [bo, cy])
    _ = booked(theo, solo, on_march(3, "16:00", "17:00"), [ann])
    set_clock(march(1), "12:00")
    tab = mara.client.open_tab("/pieces/{undertow}")
    tab.click("Rehearsals")
    expect tab.texts(css("tbody td")).chunks(5).map(cells => cells.join(" | ")) == [
      "Mon, Mar 1, 11:30 AM – 12:30 PM | Duet | Studio A | 2 | Under way",
      "Wed, Mar 10, 4:00 PM – 5:00 PM | Opening | Studio A | 1 | Upcoming",
      "Mon, Mar 1, 10:00 AM – 11:00 AM | Opening | Studio A | 3 | Needs attendance",
    ]
  })
}

// Returns the day of each rehearsal in a piece's table, such as "Mar 2".
fn days_listed(tab: BrowserTab) -> List<Text> {
  tab.texts(css(".rehearsals .row-link")).map(it => Text(it.split(',').list()[1].trim()))
}

test "until they're sorted, those to come are listed soonest first, and then the rest latest first" {
  play(() => {
    Troupe { mara, ann, undertow, opening, .. } = gather()
    for day in [2, 4, 11, 9] {
      _ = booked(mara, opening, on_march(day, "18:00", "19:00"), [ann])
    }

    set_clock(march(5), "09:00")
    tab = mara.client.open_tab("/pieces/{undertow}?tab=rehearsals")
    unsorted: List<Text> = ["Mar 9", "Mar 11", "Mar 4", "Mar 2"]
    expect days_listed(tab) == unsorted
    tab.click("When")
    expect days_listed(tab) == ["Mar 2", "Mar 4", "Mar 9", "Mar 11"]
    tab.click("When")
    expect days_listed(tab) == ["Mar 11", "Mar 9", "Mar 4", "Mar 2"]
    tab.click("When")
    expect days_listed(tab) == unsorted
  })
}

test "of 30 rehearsals the next is listed first until it ends, even if it's canceled or held" {
  play(() => {
    Troupe { mara, ann, undertow, opening, .. } = gather()
    ids = List.filled_by(30, i => booked(mara, opening, on_march(1 + i, "10:00", "11:00"), [ann]))
    set_clock(march(1), "10:59")
    if each(true, false) {
      mara.client.send(Server.booking.cancel(ids[0]))
    } else {
      attend(mara, ids[0], [(ann, 60)])
    }

    tab = mara.client.open_tab("/pieces/{undertow}?tab=rehearsals")
    expect days_listed(tab)[..2] == ["Mar 1", "Mar 2"]
    wait(1m)
    expect becomes_true(1m, () => days_listed(tab)[..2] == ["Mar 2", "Mar 3"])
  })
}

test "ticking everyone called leaves out the rest of the cast, and a sheet can be corrected" {
  play(() => {
    Troupe { mara, ann, cy, undertow, opening, .. } = gather()
    id = booked(mara, opening, on_march(1, "10:00", "11:00"), [ann, cy])
    set_clock(march(1), "12:00")
    tab = mara.client.open_tab("/rehearsals/{id}")
    expect tab.texts(css(".sheet label")) == ["Ann", "Cy", "Bo (not called)"]
    expect tab.is_visible("Cancel rehearsal")
    tab.click("Tick everyone called")
    tab.click("Save attendance")
    expect practice_seen_by(mara, undertow)[0] == "Ann 60, Bo 0, Cy 60"

    tab.reload()
    tab.click("Cy came")
    tab.click("Bo came")
    tab.type("Minutes for Bo", "25")
    tab.click("Save attendance")
    expect practice_seen_by(mara, undertow)[0] == "Ann 60, Bo 25, Cy 0"
  })
}

test "a sheet that's refused names the dancer who was elsewhere, and keeps its ticks" {
  play(() => {
    Troupe { mara, theo, ann, bo, static, opening, solo, .. } = gather()
    recast(theo, static, solo, section_for("Solo", 60, [bo]))
    id = booked(mara, opening, on_march(1, "10:00", "11:00"), [ann])
    _ = booked(theo, solo, on_march(1, "10:00", "11:00"), [bo])
    set_clock(march(1), "12:00")
    tab = mara.client.open_tab("/rehearsals/{id}")
    tab.click("Ann came")
    tab.click("Bo came")
    tab.click("Save attendance")
    expect tab.is_visible(at_most("Bo", "0 minutes"))
    tab.click("Bo came")
    tab.click("Save attendance")
    expect tab.is_visible("Held") and tab.is_checked("Ann came")
  })
}

test "a rehearsal is only canceled once that's confirmed, and then can't be changed" {
  play(() => {
    Troupe { mara, ann, bo, cy, undertow, opening, .. } = gather()
    cy.client.send(Server.busy.add(once(2, "16:00", "17:00")))
    id = booked(mara, opening, on_march(2, "16:00", "17:00"), [ann])
    tab = mara.client.open_tab("/pieces/{undertow}?tab=rehearsals")
    tab.click("Tue, Mar 2, 4:00 PM – 5:00 PM")
    expect tab.address() == "/rehearsals/{id}"
    expect tab.attribute(css("hgroup a"), "href") == "/pieces/{undertow}"
    expect tab.texts(css(".list small")) == ["Free then", "Not free then"]
    tab.click("Edit place and note")
    tab.type("Note for the dancers", "Bring knee pads.")
    tab.click("Save")
    expect bo.client.open_tab("/rehearsals/{id}").texts(css(".note")) == ["Bring knee pads."]

    tab.click("Cancel rehearsal")
    tab.click("Keep it")
    expect tab.is_visible("Upcoming")
    tab.click("Cancel rehearsal")
    tab.click("Cancel it")
    expect tab.is_visible("Canceled")
    expect not ["Cancel rehearsal", "Call Bo", "Save attendance"].any(it => tab.is_visible(it))
  })
}

test "an open screen follows the clock, and names each dancer who can no longer come" {
  play(() => {
    Troupe { mara, ann, bo, cy, opening, .. } = gather()
    id = booked(mara, opening, on_march(1, "09:03", "10:00"), [ann, bo, cy])
    ann.client.send(Server.busy.add(once(1, "09:30", "10:30")))
    director().client.send(Server.people.set_disabled(cy.id, true))
    tab = mara.client.open_tab("/rehearsals/{id}")
    expect tab.texts(css(".alert")) == ["Ann (essential) and Cy can no longer come."]
    expect tab.is_visible("Upcoming")
    wait(3m)
    expect becomes_true(1m, () => tab.is_visible("Under way"))
  })
}

test "a sheet can be saved after a dancer's minutes are cleared and they're unticked" {
  play(() => {
    Troupe { mara, ann, bo, undertow, opening, .. } = gather()
    id = booked(mara, opening, on_march(1, "09:01", "10:01"), [ann, bo])
    set_clock(march(1), "10:01")
    tab = mara.client.open_tab("/rehearsals/{id}")
    tab.click("Tick everyone called")
    tab.type("Minutes for Bo", "")
    tab.click("Bo came")
    tab.click("Save attendance")
    expect practice_seen_by(mara, undertow)[0] == "Ann 60, Bo 0, Cy 0"
  })
}

// Each step is a dancer, and what's typed as their minutes. With none, their box is clicked.
type SheetSteps = List<(Bool, u8?)> where it.size <= 8

test "whatever was typed on the way, a sheet saves just what it shows" (steps: SheetSteps) {
  play(() => {
    Troupe { mara, ann, bo, undertow, opening, .. } = gather()
    id = booked(mara, opening, on_march(1, "09:01", "10:01"), [ann, bo])
    set_clock(march(1), "10:01")
    tab = mara.client.open_tab("/rehearsals/{id}")
    tab.click("Tick everyone called")
    for (is_ann, typed) in steps {
      name = if is_ann { "Ann" } else { "Bo" }
      if typed is some(choice) and tab.is_checked("{name} came") {
        tab.type("Minutes for {name}", ["", "x", "1.5", "0", "61", "25"][choice % 6])
      } else {
        tab.click("{name} came")
      }
    }

    var shown = List<Text>()
    for name in ["Ann", "Bo", "Cy"] {
      field: Text = "Minutes for {name}"
      if tab.is_visible(field) and not ["25", "60"].has(tab.value(field)) { tab.type(field, "10") }
      shown.push("{name} {if tab.is_visible(field) { tab.value(field) } else { "0" }}")
    }

    tab.click("Save attendance")
    expect tab.is_visible("Held") and practice_seen_by(mara, undertow)[0] == shown.join(", ")
  })
}

test "a roll call adds no practice, and nobody has missed it, until the rehearsal ends" {
  play(() => {
    Troupe { mara, ann, bo, undertow, opening, .. } = gather()
    recast(mara, undertow, opening, section_for("Opening", 120, [], [ann, bo]))
    id = booked(mara, opening, on_march(1, "17:00", "19:00"), [ann, bo])
    tomorrow = Server.planner.plan(march(2), 17 * 60, 60, "")
    set_clock(march(1), "17:05")
    attend(mara, id, [(ann, 120)])

    set_clock(march(1), "18:59")
    expect practice_seen_by(mara, undertow)[0] == "Ann 0, Bo 0"
    ranked = copy mara.client.send(tomorrow).offers[1]
    expect ranked.candidate.dancers.map(it => (it.lacking, it.booked)) == [(120, 120), (120, 0)]
    expect ranked.need == 120
    home = bo.client.open_tab("/")
    expect home.is_visible("Nothing so far.")
    tabs = [copy mara, copy ann, copy bo].map(it => it.client.open_tab("/rehearsals/{id}"))
    for tab in tabs {
      expect tab.texts(css(".alert")) == ["This rehearsal's minutes will count when it ends."]
    }

    wait(1m)
    expect practice_seen_by(mara, undertow)[0] == "Ann 120, Bo 0"
    expect mara.client.send(tomorrow).offers.map(it => (it.candidate.title, it.need))
      == [("Duet", 180), ("Opening", 120)]
    expect home.texts(css(".missed .badge")) == ["Absent · 120 min"]
    expect tabs.map(tab => tab.texts(css(".alert")).join(""))
      == ["", "You were there for 120 min.", "You missed this one."]
  })
}
