import test_tabs { BrowserTab, css }
import server/scenarios { wait }
import ../share/times { march, on_march }
import ./agenda
import ./booking
import ./helpers {
  attend, booked, not_until, practice_seen_by, recast, saved_section, section_for, set_clock,
  titled,
}
import ./logins { address_of }
import ./main { play }
import ./people
import ./pieces
import ./troupe { Member, Troupe, director, gather, gather_for_show }

with scenarios

test "a piece's dancers can see its sections, but only its choreographer can change them" {
  play(() => {
    Troupe { mara, theo, ann, undertow, duet, .. } = gather()
    expect ann.client.send(Server.sections.list(undertow)).size == 2
    expect theo.client.send(Server.sections.list(undertow)) fails e and e.kind is :not_found

    saved = saved_section(mara, undertow, duet)
    other = section_for("Mine", 30, [ann])
    for (member, kind) in [
      (ann, calls.CallErrorKind.forbidden),
      (theo, calls.CallErrorKind.not_found),
    ] {
      client = member.client
      expect client.send(Server.sections.roster(undertow)) fails e and e.kind == kind
      expect client.send(Server.sections.add(undertow, other)) fails e and e.kind == kind
      expect client.send(Server.sections.update(duet, Edit.of(saved.details, other))) fails e
        and e.kind == kind
      expect client.send(Server.sections.move(duet, none)) fails e and e.kind == kind
      expect client.send(Server.sections.delete(Seen.of(saved))) fails e and e.kind == kind
    }
  })
}

test "a cast is people in the company, and includes its essential dancers" {
  play(() => {
    Troupe { mara, ann, bo, undertow, .. } = gather()
    solo = section_for("Solo", 30, [ann])
    with_stranger = SectionDetails { ..solo, dancers: [ann.id, "nobody"] }
    expect mara.client.send(Server.sections.add(undertow, with_stranger)) fails e
      and e.message == "One of those dancers isn't in the company."
    without_ann = SectionDetails { ..solo, dancers: [bo.id] }
    expect mara.client.send(Server.sections.add(undertow, without_ann)) fails e
      and e.message == "An essential dancer has to be in the section's cast."
  })
}

test "a piece has up to 50 sections" {
  play(() => {
    Troupe { theo, static, .. } = gather()
    adding = Server.sections.add(static, section_for("Another", 30, []))
    for _ in 1..50 { _ = theo.client.send(adding) }

    expect theo.client.send(adding) fails e and e.message == "A piece can have up to 50 sections."
  })
}

test "sections keep the order that they're put in, and a new one goes last" {
  play(() => {
    Troupe { mara, undertow, opening, duet, .. } = gather()
    mara.client.send(Server.sections.move(duet, opening))
    _ = mara.client.send(Server.sections.add(undertow, section_for("Finale", 30, [])))
    expect titles(mara, undertow) == ["Duet", "Opening", "Finale"]
    mara.client.send(Server.sections.move(opening, none))
    expect titles(mara, undertow) == ["Duet", "Finale", "Opening"]
  })
}

fn titles(member: Member, piece_id: Str) -> List<Text> {
  member.client.send(Server.sections.list(piece_id)).map(it => Text(it.section.details.title))
}

test "a screen that's out of date can't overwrite a section, or delete it" {
  play(() => {
    Troupe { mara, ann, bo, undertow, duet, .. } = gather()
    stale = saved_section(mara, undertow, duet)
    recast(mara, undertow, duet, section_for("Duet", 90, [ann, bo]))
    overwrite = Edit.of(stale.details, section_for("Solo", 90, [bo]))
    expect mara.client.send(Server.sections.update(duet, overwrite)) fails _
    expect mara.client.send(Server.sections.delete(Seen.of(stale))) fails e
      and e.message.contains("changed since you saw it")
    expect titles(mara, undertow) == ["Opening", "Duet"]
  })
}

test "a choreographer adds a section, recasts it and deletes it" with test_tabs {
  play(() => {
    Troupe { theo, static, .. } = gather()
    tab = theo.client.open_tab("/pieces/{static}")
    tab.click("New section")
    tab.type("Title", "Trio")
    tab.type("Minutes each dancer needs", "2")
    for name in ["Bo", "Cy", "Mara"] {
      tab.type("Who dances in it", name)
      tab.click(css("[role=option]", text: "{name} ({address_of(name)})"))
    }

    tab.click("Cy is essential")
    tab.click("Add the section")
    expect tab.is_visible("Enter from 5 to 6,000 minutes.")
    tab.type("Minutes each dancer needs", "45")
    tab.click("Add the section")
    expect tab.texts(css(".sections h3")) == ["Solo", "Trio"]
      and tab.is_visible("45 min for each dancer")
    expect tab.texts(css(".dancer")) == ["Ann ★", "Cy ★", "Bo", "Mara"]

    tab.click("Edit Trio")
    tab.click(css(".chip:nth-child(2) .chip-remove"))
    tab.click("Mara is essential")
    tab.click("Save")
    expect tab.texts(css(".dancer")) == ["Ann ★", "Mara ★", "Bo"]

    tab.click("Delete Solo")
    tab.click("Delete it")
    expect tab.texts(css(".sections h3")) == ["Trio"]
  })
}

test "a choreographer moves a section by the keys, and can think better of deleting one"
    with test_tabs {
  play(() => {
    Troupe { mara, undertow, .. } = gather()
    _ = mara.client.send(Server.sections.add(undertow, section_for("Finale", 30, [])))
    tab = mara.client.open_tab("/pieces/{undertow}")
    tab.press_in("Move Finale", "space")
    tab.press("arrowup")
    tab.press("space")
    tab.click("Delete Duet")
    tab.click("Cancel")
    expect titles(mara, undertow) == ["Opening", "Finale", "Duet"]
  })
}

test "someone who has left isn't offered for a cast" with test_tabs {
  play(() => {
    Troupe { theo, ann, static, .. } = gather()
    director().client.send(Server.people.set_disabled(ann.id, true))
    tab = theo.client.open_tab("/pieces/{static}")
    tab.click("New section")
    tab.type("Who dances in it", "a")
    expect tab.texts(css("[role=option]")) == [
      "Bo (bo@example.com)",
      "Cy (cy@example.com)",
      "Di (di@example.com)",
      "Director (admin@example.com)",
      "Mara (mara@example.com)",
      "Theo (theo@example.com)",
    ]
  })
}

test "someone who is demoted keeps their piece, but casts only its dancers" with test_tabs {
  play(() => {
    Troupe { theo, ann, bo, cy, static, .. } = gather()
    _ = theo.client.send(Server.sections.add(static, section_for("Other", 60, [cy])))
    ember = theo.client.send(Server.pieces.add(titled("Ember")))
    solo = theo.client.send(Server.sections.add(ember, section_for("Solo", 60, [ann])))
    duet = theo.client.send(Server.sections.add(ember, section_for("Duet", 60, [ann, bo])))
    director().client.send(Server.people.set_role(theo.id, :dancer))

    refusal = "You're no longer a choreographer, so you can only cast this piece's dancers."
    recast(theo, ember, solo, section_for("Solo", 60, [ann], [bo]))
    expect recast(theo, ember, solo, section_for("Trio", 60, [ann], [bo, cy])) fails e
      and e.message == refusal
    for outsider in [copy cy, copy theo] {
      adding = Server.sections.add(ember, section_for("Coda", 60, [outsider]))
      expect theo.client.send(adding) fails e and e.message == refusal
    }

    expect titles(theo, ember) == ["Solo", "Duet"]

    tab = theo.client.open_tab("/pieces/{ember}")
    tab.click("New section")
    tab.press_in("Who dances in it", "arrowdown")
    expect tab.texts(css("[role=option]")) == ["Ann", "Bo"]
    tab.type("Who dances in it", "Cy")
    expect tab.is_visible("Nobody else in this piece has that name.")
    tab.close()

    id = booked(theo, duet, on_march(1, "09:30", "10:00"), [ann, bo])
    set_clock(march(1), "10:00")
    attend(theo, id, [(ann, 30), (bo, 20)])
    expect practice_seen_by(theo, ember)[1] == "Ann 30, Bo 20"

    director().client.send(Server.people.set_role(theo.id, :choreographer))
    recast(theo, ember, solo, section_for("Trio", 60, [ann], [bo, cy]))
  })
}

test "a form that was open before a demotion adds nobody, and can be put right" with test_tabs {
  play(() => {
    Troupe { theo, static, .. } = gather()
    tab = theo.client.open_tab("/pieces/{static}")
    tab.click("Edit Solo")
    tab.type("Title", "Duet")
    tab.type("Who dances in it", "Cy")
    tab.click(css("[role=option]"))
    director().client.send(Server.people.set_role(theo.id, :dancer))
    wait(5s)
    tab.click("Save")
    expect titles(theo, static) == ["Solo"]

    expect tab.texts(css(".ticks label")) == ["Ann", "Someone outside this piece"]
    tab.click(css(".chip:nth-child(2) .chip-remove"))
    tab.click("Save")
    expect titles(theo, static) == ["Duet"] and tab.texts(css(".dancer")) == ["Ann ★"]
  })
}

test "a form whose essential dancer is taken out elsewhere saves what it then shows"
    with test_tabs {
  play(() => {
    Troupe { mara, ann, cy, di, undertow, finale, .. } = gather_for_show()
    tab = mara.client.open_tab("/pieces/{undertow}")
    tab.click("Edit Finale")
    tab.click("Bo is essential")
    ticks_cy = each(true, false)
    if ticks_cy { tab.click("Cy is essential") }

    // The other save comes before she presses, or else overtakes hers on the way to the server.
    is_overtaken = each(false, true)
    if is_overtaken {
      tab.set_network(:late_request(1s))
      tab.click("Save")
    }

    without_bo = section_for("Finale", 120, [di], [ann, cy])
    recast(mara, undertow, finale, without_bo)
    wait(5s)
    if not is_overtaken { tab.click("Save") }

    expect tab.has_text(
      css("dialog"),
      if is_overtaken { "changed since you saw it" } else { "changed since you opened it" },
    )
    expect saved_section(mara, undertow, finale).details == without_bo

    expect tab.texts(css(".ticks label")) == ["Di", "Ann", "Cy"]
    expect tab.is_checked("Cy is essential") == ticks_cy
    wait(1s)
    tab.click("Save")
    expect tab.count(css("dialog")) == 0
    expect saved_section(mara, undertow, finale).details
      == SectionDetails { ..without_bo, essential: if ticks_cy { [di.id, cy.id] } else { [di.id] } }
  })
}

// Gives the form's cast, as in ["Ann", "Di ★"].
fn cast_in_form(tab: BrowserTab) -> List<Text> {
  tab.texts(css(".ticks label")).sorted().map(name => {
    if tab.is_checked("{name} is essential") { "{name} ★" } else { name }
  })
}

// A cast and its stars are merged apart, and each is asked about if both tabs have changed it.
test "whatever two tabs do to a section, its form then saves just what it shows" with test_tabs {
  set_time_limit(5m)
  answers: List<Text> = ["Keep mine", "Use theirs"]
  (for_stars, for_cast) = (each(answers), each(answers))
  play(() => {
    Troupe { mara, ann, bo, cy, di, undertow, finale, .. } = gather_for_show()
    (remove_di, remove_ann, remove_bo) = (chip_cross(1), chip_cross(2), chip_cross(3))
    her_clicks: List<List<Text>> = [
      ["Bo is essential"],
      ["Di is essential"],
      [remove_di],
      [remove_bo],
      ["Bo is essential", remove_ann],
    ]
    other_saves = [
      section_for("Finale", 120, [di], [ann, cy]),
      section_for("Finale", 120, [], [ann, bo, cy]),
      section_for("Finale", 120, [cy], [di, ann]),
      SectionDetails {
        ..section_for("Finale", 120, [di], [ann, bo, cy]),
        essential: [di.id, bo.id],
      },
    ]

    tab = mara.client.open_tab("/pieces/{undertow}")
    for clicks in her_clicks {
      for other_save in other_saves {
        recast(mara, undertow, finale, section_for("Finale", 120, [di], [ann, bo, cy]))
        wait(5s)
        tab.click("Edit Finale")
        for target in clicks { tab.click(target) }

        recast(mara, undertow, finale, other_save)
        wait(5s)
        tab.click("Save")
        expect saved_section(mara, undertow, finale).details == other_save
        for button in [css("fieldset button", text: for_stars), css("button", text: for_cast)] {
          wait(1s)
          if tab.count(button) > 0 { tab.click(button) }
        }

        wait(1s)
        shown = cast_in_form(tab)
        tab.click("Save")
        expect tab.count(css("dialog")) == 0
        expect tab.texts(css(".sections > li:last-child .dancer")).sorted() == shown
      }
    }
  })
}

fn chip_cross(position: Int) -> Text { css(".chip:nth-child({position}) .chip-remove") }

test "a section isn't deleted while a canceled call is still on a dancer's list" {
  play(() => {
    Troupe { mara, ann, bo, undertow, opening, .. } = gather()
    canceled = booked(mara, opening, on_march(1, "20:00", "21:00"), [ann, bo])
    _ = booked(mara, opening, on_march(1, "17:00", "18:00"), [ann])
    mara.client.send(Server.booking.cancel(canceled))
    deleting = Server.sections.delete(Seen.of(saved_section(mara, undertow, opening)))
    for clock in ["17:30", "20:59"] {
      set_clock(march(1), clock)
      expect mara.client.send(deleting) fails e
        and e.message == not_until("Opening", "Monday, March 1, 2027 at 21:00")
      expect bo.client.send(Server.agenda.mine()).upcoming.map(it => it.id) == [canceled]
    }

    set_clock(march(1), "21:00")
    mara.client.send(deleting)
    expect titles(mara, undertow) == ["Duet"]
  })
}

test "a section isn't deleted while it's being rehearsed, even after the roll call" with test_tabs {
  play(() => {
    Troupe { mara, ann, undertow, opening, .. } = gather()
    id = booked(mara, opening, on_march(1, "17:00", "18:00"), [ann])
    set_clock(march(1), "17:59")
    if each(true, false) { attend(mara, id, [(ann, 60)]) }

    tab = mara.client.open_tab("/pieces/{undertow}")
    tab.click("Delete Opening")
    tab.click("Delete it")
    expect tab.is_visible(not_until("Opening", "Monday, March 1, 2027 at 18:00"))
    wait(1m)
    tab.click("Delete Opening")
    tab.click("Delete it")
    expect titles(mara, undertow) == ["Duet"]
  })
}

test "a deleted section takes its rehearsals, and its dancers' record of them, with it"
    with test_tabs {
  play(() => {
    Troupe { mara, ann, bo, cy, di, undertow, finale, .. } = gather([:finale])
    _ = mara.client.send(Server.sections.add(undertow, section_for("Opening", 60, [], [ann])))
    id = booked(mara, finale, on_march(1, "10:00", "11:00"), [ann, bo, cy, di])
    set_clock(march(1), "11:30")
    attend(mara, id, [(di, 60)])
    tab = ann.client.open_tab("/")
    expect tab.texts(css(".missed a")) == ["Finale · Undertow"]
    expect tab.texts(css(".practice b")) == ["Finale", "Opening"]

    mara.client.send(Server.sections.delete(Seen.of(saved_section(mara, undertow, finale))))
    tab.reload()
    expect tab.is_visible("Nothing so far.") and tab.texts(css(".practice b")) == ["Opening"]
    for member in [mara, ann] {
      expect member.client.open_tab("/rehearsals/{id}")
        .is_visible("That rehearsal has been deleted, or isn't one of yours.")
    }
  })
}
