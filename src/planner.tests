import test_tabs { css }
import server/scenarios { wait }
import ../share/times { march, on_march }
import ./booking
import ./busy
import ./helpers {
  attend, booked, in_studio, once, recast, section_for, set_clock, set_show_day, titled, weekly,
}
import ./main { play }
import ./people
import ./pieces
import ./rehearsals
import ./sections
import ./troupe { Member, Troupe, choreographer, director, gather, gather_for_show }

with scenarios

fn plan_for(member: Member, slot: Slot, piece_id: Str = "") -> Plan {
  member.client.send(Server.planner.plan(slot.day, slot.span.from, slot.span.length(), piece_id))
}

fn ranked_at(member: Member, slot: Slot, piece_id: Str = "") -> List<Text> {
  plan_for(member, slot, piece_id).offers.map(offer => "{offer.candidate.title} {offer.need}")
}

test "sections are ranked by what the free dancers are short" {
  play(() => {
    Troupe { mara, theo, ann, bo, cy, opening, solo, .. } = gather()
    tuesday = on_march(2, "16:00", "17:00")
    id = booked(mara, opening, on_march(1, "10:00", "13:00"), [ann, bo, cy])
    expect ranked_at(mara, tuesday) == ["Duet 180", "Opening 0"]

    // Ann's extra hour doesn't make up for what Bo and Cy lack, which is 30 and 120.
    set_clock(march(1), "14:00")
    attend(mara, id, [(ann, 180), (bo, 90)])
    expect ranked_at(mara, tuesday) == ["Duet 180", "Opening 150"]

    cy.client.send(Server.busy.add(once(2, "16:30", "18:00")))
    expect ranked_at(mara, tuesday) == ["Opening 30"]
    expect ranked_at(theo, tuesday) == ["Solo 60"]
    _ = booked(theo, solo, tuesday, [ann])
    expect ranked_at(mara, tuesday).is_empty() and plan_for(mara, tuesday).blocked.size == 2
  })
}

fn ranked_on_the_11th(member: Member) -> List<Text> {
  ranked_at(member, on_march(11, "18:00", "19:00"))
}

test "a booking lowers the need, for just those who can still come" {
  play(() => {
    Troupe { mara, ann, bo, di, finale, .. } = gather_for_show()
    expect ranked_on_the_11th(mara) == ["Finale 480", "Prelude 180", "Duet 180"]
    id = booked(mara, finale, on_march(2, "18:00", "19:30"), [ann, bo, di])
    expect ranked_on_the_11th(mara)[0] == "Finale 210"
    bo.client.send(Server.busy.add(once(2, "19:00", "20:00")))
    expect ranked_on_the_11th(mara)[0] == "Finale 300"
    mara.client.send(Server.booking.cancel(id))
    expect ranked_on_the_11th(mara)[0] == "Finale 480"
  })
}

test "a rehearsal lowers the need until it ends, and after that only by its sheet" {
  play(() => {
    Troupe { mara, ann, bo, cy, di, finale, .. } = gather_for_show()
    id = booked(mara, finale, on_march(2, "18:00", "19:30"), [ann, bo, di])
    set_clock(march(2), "18:05")
    expect ranked_on_the_11th(mara)[0] == "Finale 210"
    has_sheet = each(false, true)
    if has_sheet {
      attend(mara, id, [(ann, 90), (di, 90), (cy, 30)])
      expect ranked_on_the_11th(mara)[0] == "Finale 270"
    }

    set_clock(march(2), "19:30")
    expect ranked_on_the_11th(mara)[0] == if has_sheet { "Finale 270" } else { "Finale 480" }
  })
}

test "a section that's fully booked before the show is ranked last, and can still be booked" {
  play(() => {
    Troupe { mara, bo, cy, undertow, duet, .. } = gather_for_show()
    thursday = on_march(11, "18:00", "19:00")
    _ = booked(mara, duet, on_march(16, "18:00", "20:00"), [bo, cy])
    last = copy plan_for(mara, thursday).offers[2]
    expect last.need == 180 and last.candidate.minutes_booked == 0
    set_show_day(mara, undertow, march(16))
    expect ranked_on_the_11th(mara) == ["Finale 480", "Prelude 180", "Duet 0"]
    _ = booked(mara, duet, thursday, [bo, cy])
  })
}

test "a tie goes to the fuller cast, and then to the running order" {
  play(() => {
    Troupe { mara, ann, bo, cy, undertow, .. } = gather()
    for details in [
      section_for("Canon", 120, [ann, bo]),
      section_for("Bows", 240, [bo]),
      section_for("Uncast", 60, []),
    ] {
      _ = mara.client.send(Server.sections.add(undertow, details))
    }

    cy.client.send(Server.busy.add(once(2, "16:00", "17:00")))
    expect ranked_at(mara, on_march(2, "16:00", "17:00"))
      == ["Canon 240", "Bows 240", "Opening 240"]
  })
}

test "a plan has only the user's own current pieces, or the one that they name" {
  play(() => {
    Troupe { mara, ann, undertow, static, .. } = gather()
    tuesday = on_march(2, "16:00", "17:00")
    ember = mara.client.send(Server.pieces.add(titled("Ember")))
    _ = mara.client.send(Server.sections.add(ember, section_for("Spark", 200, [ann])))
    expect ranked_at(mara, tuesday) == ["Opening 360", "Spark 200", "Duet 180"]
    expect ranked_at(mara, tuesday, ember) == ["Spark 200"]
    expect ranked_at(mara, tuesday, static).is_empty()
    expect plan_for(ann, tuesday, undertow).people.map(it => it.name) == ["Ann"]
    mara.client.send(Server.pieces.set_archived(undertow, true))
    expect ranked_at(mara, tuesday) == ["Spark 200"]
  })
}

test "the week agrees with each time's own ranking, and just what's offered can be booked" {
  play(() => {
    Troupe { mara, theo, ann, bo, solo, .. } = gather()
    bo.client.send(Server.busy.add(weekly([1], "10:15", "13:00")))
    mara.client.send(Server.busy.add(once(1, "18:00", "19:00")))
    _ = booked(theo, solo, on_march(1, "12:00", "14:45"), [ann])
    for opening in plan_for(mara, on_march(3, "12:00", "13:00")).week[0].openings {
      slot = Slot { day: march(1), span: span_from(opening.from, 60) }
      then = plan_for(mara, slot)
      can_lead = not then.has_passed and then.own_availability is :free
      expect opening.best == (if can_lead { then.offers.first()?.candidate.title } else { none })
      for offer in then.offers { expect can_book(mara, offer.candidate, slot) == can_lead }
      for candidate in then.blocked { expect not can_book(mara, candidate, slot) }
    }
  })
}

fn can_book(leader: Member, candidate: Candidate, slot: Slot) -> Bool {
  free = candidate.dancers.filter(it => it.availability is :free).map(it => it.member.id)
  request = Server.booking.book(candidate.section_id, slot, free, in_studio)
  id = leader.client.send(request) catch refusal {
    expect refusal.kind is :invalid
    return false
  }

  leader.client.send(Server.booking.cancel(id))
  true
}

expect week_with(march(10), march(3)) == march(10).through(march(16))
expect week_with(march(9), march(3)) == march(3).through(march(9))
expect next_day_with(17 * 60, WallTime { day: march(3), minute: 17 * 60 }) == march(4)
expect span_from(23 * 60, 120).length() == 60

// ## Through the page

test "the planner asks for a piece, and then for its sections" with test_tabs {
  play(() => {
    theo = choreographer("Theo")
    tab = theo.client.open_tab("/plan")
    expect tab.texts(css(".empty")) == ["There's nothing to plan until you start a piece."]
    _ = theo.client.send(Server.pieces.add(titled("Ember")))
    tab.reload()
    expect tab.texts(css(".empty")) == ["Add some sections to your piece first."]
  })
}

test "the planner shows the ranking, the week and who is free" with test_tabs {
  play(() => {
    Troupe { mara, theo, ann, bo, cy, opening, duet, solo, .. } = gather()
    id = booked(mara, opening, on_march(1, "09:30", "11:30"), [ann, bo])
    _ = booked(mara, duet, on_march(1, "12:00", "12:30"), [bo, cy])
    _ = booked(mara, opening, on_march(4, "10:00", "10:45"), [ann])
    _ = booked(theo, solo, on_march(2, "08:00", "11:30"), [ann])
    cy.client.send(Server.busy.add(weekly([2], "15:00", "18:30")))
    set_clock(march(1), "11:30")
    attend(mara, id, [(ann, 120), (bo, 90)])

    tab = mara.client.open_tab("/plan")
    expect tab.is_visible("Mon, Mar 1, 5:00 PM – 6:00 PM")
    expect tab.texts(css(".offer h3")) == ["Opening", "Duet"]
    expect tab.texts(css(".need b")) == ["150", "120"]
    expect tab.texts(css(".offer .dancer"))[3] == "Bo ★ lacks 90, 30 booked"
    expect tab.texts(css(".need small"))[0] == "dancer-minutes short"
    expect tab.attribute("Mon, Mar 1, 5:00 PM: Opening, 150 dancer-minutes short", "data-shade")
      == "4"
    expect tab.attribute("Mon, Mar 1, 12:00 PM: can't book", "data-shade") is none

    tab.click("Tue, Mar 2, 2:30 PM: Opening, 30 dancer-minutes short")
    expect tab.attribute(css("[aria-pressed=true]"), "data-shade") == "1"
    expect tab.texts(css(".offer .dancer"))
      == ["Ann ★ ready, 45 booked", "Bo lacks 30, 0 booked", "Cy busy"]
    expect tab.is_visible("Undertow · 2 of 3 free · 45 min already booked")
    expect tab.texts(css(".blocked .muted")) == ["Needs Cy (busy)"]
    expect tab.is_visible("3 of 4, counting you")
    expect tab.attribute(css(".track .busy"), "style") == "left: 50%; width: 25%;"
    expect tab.attribute(css(".track .rehearsing"), "style") == "left: 0%; width: 25%;"

    tab.type("Length", "30 min")
    expect tab.texts(css(".offer h3")) == ["Opening", "Duet"]
    tab.click("A week earlier")
    expect tab.is_visible("That time has already passed.") and tab.is_disabled("Book Duet")
  })
}

test "a booking calls those who are ticked, once, whatever the network does" with test_tabs {
  play(() => {
    Troupe { mara, undertow, .. } = gather()
    tab = mara.client.open_tab("/plan")
    tab.type("Day", "2027-03-03")
    tab.type("Start", "18:15")
    tab.click("Book Opening")
    expect tab.is_disabled("Call Ann")
    tab.click("Call Bo")
    tab.type("Place", "The loft")
    tab.set_network(each(:ok, :lost_request(1), :lost_reply(1), :repeat(5s)))
    tab.click("Book and call them")
    wait(45s)
    expect tab.is_visible("Wed, Mar 3, 6:15 PM – 7:15 PM") and tab.is_visible("The loft")
    expect tab.texts(css(".called .dancer")) == ["Ann ★", "Cy"]
    expect mara.client.send(Server.rehearsals.of_piece(undertow)).size == 1
  })
}

test "a choreographer whose dancer is taken while they're booking is told who" with test_tabs {
  play(() => {
    Troupe { mara, theo, .. } = gather()
    (slower, quicker) = (mara.client.open_tab("/plan"), theo.client.open_tab("/plan"))
    slower.click("Book Opening")
    quicker.click("Book Solo")
    quicker.click("Book and call them")
    wait(5s)
    slower.click("Book and call them")
    expect slower.is_visible("Ann is in another rehearsal then.")
    slower.click("Cancel")
    expect slower.texts(css(".blocked .muted")) == ["Needs Ann (in a rehearsal)"]
  })
}

test "the planner says why each section is held back, and calls only the free" with test_tabs {
  play(() => {
    Troupe { mara, ann, bo, cy, undertow, .. } = gather()
    for details in [
      section_for("Canon", 30, [cy], [bo]),
      section_for("Bows", 30, [], [bo]),
      section_for("Uncast", 30, []),
    ] {
      _ = mara.client.send(Server.sections.add(undertow, details))
    }

    director().client.send(Server.people.set_disabled(cy.id, true))
    mara.client.send(Server.busy.add(once(2, "06:00", "07:00")))
    ann.client.send(Server.busy.add(once(3, "06:00", "07:00")))
    bo.client.send(Server.busy.add(weekly([2, 3, 4], "06:00", "08:00")))

    tab = mara.client.open_tab("/plan?day=2027-03-04&from=360")
    expect tab.texts(css(".blocked .muted")) == [
      "Needs Bo (busy) and Cy (left the company)",
      "Needs Cy (left the company)",
      "None of its dancers is free",
      "Nobody is cast yet",
    ]
    expect tab.texts(css(".offer .place")) == ["1"]
    expect tab.texts(css(".offer .away")) == ["Bo busy", "Cy left the company"]

    // Starting at 6:00 stretches the chart to 16 hours.
    expect tab.attribute(css("[aria-label='Bo: busy'] .busy"), "style") == "left: 0%; width: 12.5%;"
    expect tab.attribute(css("[aria-label='Ann: free'] .chosen"), "style")
      == "left: 0%; width: 6.25%;"
    expect tab.count(css("[aria-label='Cy: left the company'] .busy")) == 1

    tab.type("Day", "2027-03-02")
    expect tab.is_visible("You're busy then, so you can't lead this one.")
    expect tab.is_disabled("Book Opening")
    tab.type("Day", "2027-03-03")
    expect tab.is_visible("No section can go ahead then. Try one of the colored times.")

    tab.type("Day", "2027-03-04")
    tab.click("Book Opening")
    expect tab.texts(css("dialog .ticks label")) == ["Ann ★"]
    tab.click("Book and call them")
    expect tab.texts(css(".called .dancer")) == ["Ann ★"]
  })
}

test "the planner can be narrowed to one of the choreographer's current pieces" with test_tabs {
  play(() => {
    Troupe { mara, theo, ann, undertow, static, .. } = gather()
    _ = theo.client.send(Server.sections.add(static, section_for("Cameo", 30, [mara])))
    ember = mara.client.send(Server.pieces.add(titled("Ember")))
    _ = mara.client.send(Server.sections.add(ember, section_for("Spark", 200, [ann])))
    shelved = mara.client.send(Server.pieces.add(titled("Shelved")))
    mara.client.send(Server.pieces.set_archived(shelved, true))

    tab = mara.client.open_tab("/pieces/{undertow}")
    tab.click("Plan a rehearsal")
    expect tab.texts(css(".offer h3")) == ["Opening", "Duet"]
    expect tab.texts(css(".pair label:last-child option")) == ["All of mine", "Undertow", "Ember"]
    tab.type("Piece", "All of mine")
    expect tab.texts(css(".offer h3")) == ["Opening", "Spark", "Duet"]
  })
}

test "the map has a week of days, each time shaded by its need" with test_tabs {
  play(() => {
    Troupe { mara, ann, bo, cy, undertow, duet, .. } = gather()
    recast(mara, undertow, duet, section_for("Duet", 5, [], [mara]))
    id = booked(mara, duet, on_march(1, "09:05", "09:10"), [mara])
    set_clock(march(1), "09:10")
    attend(mara, id, [(mara, 5)])
    cy.client.send(Server.busy.add(once(2, "10:00", "13:00")))
    bo.client.send(Server.busy.add(once(2, "11:00", "13:00")))
    ann.client.send(Server.busy.add(once(2, "12:00", "13:00")))

    tab = mara.client.open_tab("/plan")
    shades = [
      "9:00 AM: Opening, 360",
      "10:00 AM: Opening, 240",
      "11:00 AM: Opening, 120",
      "12:00 PM: Duet, 0",
    ].map(it => tab.attribute("Tue, Mar 2, {it} dancer-minutes short", "data-shade") else "none")
    expect shades == ["4", "2", "1", "0"]
    expect tab.texts(css(".week-map .hour"))[..2] == ["8:00 AM", "10:00 AM"]
    expect tab.texts(css(".week-map .day")).join(", ")
      == "Mon 1, Tue 2, Wed 3, Thu 4, Fri 5, Sat 6, Sun 7"
    tab.click("A week later")
    expect tab.is_visible("Mon, Mar 8, 5:00 PM – 6:00 PM")
    tab.click("A week earlier")
    expect tab.is_visible("Mon, Mar 1, 5:00 PM – 6:00 PM")
  })
}

test "on a phone the ranking comes before the map, and a tap on the map brings it back"
    with test_tabs {
  play(() => {
    tab = gather().mara.client.open_tab("/plan")
    expect tab.bounding_box(css(".week-map")).y < tab.bounding_box("Book Opening").y
    tab.resize(390, 700)
    expect tab.bounding_box("Book Opening").y < 600.0
    tab.click("See the week's best times")
    expect 60.0 < tab.bounding_box(css(".week-map")).y < 350.0
    tab.click("Tue, Mar 2, 9:00 PM: Opening, 360 dancer-minutes short")
    expect tab.is_visible("Tue, Mar 2, 9:00 PM – 10:00 PM")
    expect 60.0 < tab.bounding_box(css("#ranking")).y < 350.0
  })
}
