import test_tabs { css }
import server/scenarios { wait }
import ../share/times { march, on_march }
import ./agenda
import ./booking { Booking }
import ./busy
import ./helpers {
  attend, booked, once, practice_seen_by, recast, section_for, set_clock, titled, warnings_for,
}
import ./main { play }
import ./people
import ./pieces
import ./sections
import ./troupe {
  Member, Troupe, choreographer, dancer, director, gather, gather_for_show, invitee, newcomer,
}

with scenarios, test_tabs

test "a choreographer tells two Anns apart by their addresses, from casting to the sheet" {
  play(() => {
    (mara, _, bo) = (choreographer("Mara"), dancer("Ann"), dancer("Bo"))
    second = newcomer("ann", "ann.k@example.org")
    (ann, ann_k) = ("Ann (ann@example.com)", "ann (ann.k@example.org)")
    piece = mara.client.send(Server.pieces.add(titled("Undertow")))

    tab = mara.client.open_tab("/pieces/{piece}")
    tab.click("New section")
    tab.type("Title", "Opening")
    tab.press_in("Who dances in it", "arrowdown")
    expect tab.texts(css("[role=option]")) == [
      ann,
      ann_k,
      "Bo (bo@example.com)",
      "Director (admin@example.com)",
      "Mara (mara@example.com)",
    ]
    for (typed, found) in [("ann@", ann), ("ann.k", ann_k), ("Bo", "Bo (bo@example.com)")] {
      tab.type("Who dances in it", typed)
      expect tab.texts(css("[role=option]")) == [found]
      tab.click(css("[role=option]"))
    }

    expect tab.texts(css(".ticks label")) == [ann, ann_k, "Bo"]
    tab.click("{ann} is essential")
    tab.click("Add the section")

    tab.visit("/plan")
    tab.click("Book Opening")
    expect tab.texts(css(".ticks label")) == ["{ann} ★", ann_k, "Bo"]
    tab.click("Call {ann_k}")
    tab.click("Book and call them")
    tab.click("Call {ann_k}")

    set_clock(march(1), "18:00")
    tab.reload()
    expect tab.texts(css(".sheet label")) == [ann, ann_k, "Bo"]
    tab.click("{ann_k} came")
    tab.type("Minutes for {ann_k}", "25")
    tab.click("Save attendance")
    expect practice_seen_by(second, piece) == ["ann 25"]

    for address in ["/", "/pieces/{piece}", tab.address()] {
      expect not bo.client.open_tab(address).screen().contains("@")
    }
  })
}

test "a choreographer tells two Anns apart in the warning, and when she releases one" {
  play(() => {
    (mara, first, bo) = (choreographer("Mara"), dancer("Ann"), dancer("Bo"))
    second = newcomer("Ann", "ann.k@example.org")
    (ann, ann_k) = ("Ann (ann@example.com)", "Ann (ann.k@example.org)")
    piece = mara.client.send(Server.pieces.add(titled("Undertow")))
    cast = [copy first, copy second, copy bo]
    opening = mara.client.send(Server.sections.add(piece, section_for("Opening", 60, [], cast)))
    id = booked(mara, opening, on_march(2, "18:00", "19:00"), cast)
    first.client.send(Server.busy.add(once(2, "18:00", "19:00")))

    tab = mara.client.open_tab("/rehearsals/{id}")
    expect tab.texts(css(".called .dancer")) == [ann, ann_k, "Bo"]
    tab.click("Release {ann_k}")
    expect second.client.send(Server.agenda.mine()).upcoming.is_empty()
    expect tab.texts(css(".called .dancer")) == [ann, "Bo"] and tab.is_visible("Call {ann_k}")
    expect tab.texts(css(".alert")) == ["{ann} can no longer come."]
    expect not bo.client.open_tab("/rehearsals/{id}").screen().contains("@")
  })
}

test "a refusal and the warning on Your calls say which Ann, unless Mara has been demoted" {
  is_demoted = each(false, true)
  play(() => {
    Troupe { mara, ann, bo, cy, di, undertow, finale, .. } = gather_for_show()
    second = newcomer("Ann", "ann.two@example.com")
    recast(mara, undertow, finale, section_for("Finale", 120, [di], [ann, second, bo, cy]))
    tab = mara.client.open_tab("/plan?day=2027-03-02&from=1080")
    tab.click("Book Finale")
    if is_demoted {
      director().client.send(Server.people.set_role(mara.id, :dancer))
    }

    second.client.send(Server.busy.add(once(2, "18:00", "19:00")))
    wait(5s)
    tab.click("Book and call them")
    expect tab.texts(css("dialog .form-error"))
      == [if is_demoted { "Ann is busy then." } else { "Ann (ann.two@example.com) is busy then." }]

    bo.client.send(Server.busy.add(once(3, "18:00", "19:00")))
    everyone = [copy di, copy ann, copy second, copy bo, copy cy]
    expect booked(mara, finale, on_march(3, "18:00", "19:00"), everyone) fails e
      and e.message == "Bo is busy then."

    _ = booked(mara, finale, on_march(4, "18:00", "19:00"), everyone)
    ann.client.send(Server.busy.add(once(4, "18:00", "19:00")))
    tab.visit("/")
    name = if is_demoted { "Ann" } else { "Ann (ann@example.com)" }
    expect tab.texts(css(".upcoming .danger")) == ["{name} can no longer come."]
  })
}

// Has Mara refused in each way that names this dancer, and then reads her warnings about them.
// They're in Finale with the others, and in Theo's Echo.
fn messages_about(dancer: Member, troupe: Troupe, others: List<Member>) -> List<Text> {
  Troupe { mara, theo, di, undertow, finale, echo, .. } = troupe
  var messages = List<Text>()
  both = [copy di, copy dancer]
  (tuesday, wednesday) = (on_march(2, "18:00", "19:00"), on_march(3, "18:00", "19:00"))
  (needed, spare) =
    (section_for("Finale", 120, both, others), section_for("Finale", 120, [di], others + [dancer]))

  // Essential, and left out or released.
  recast(mara, undertow, finale, needed)
  _ = booked(mara, finale, tuesday, [di]) catch e { messages.push(e.message) }
  with_them = booked(mara, finale, tuesday, both)
  mara.client.send(Server.booking.release(with_them, [dancer.id])) catch e {
    messages.push(e.message)
  }

  recast(mara, undertow, finale, spare)

  // Busy for a call that they have, and then in another rehearsal, and made essential.
  dancer.client.send(Server.busy.add(once(2, "18:00", "20:00")))
  recast(mara, undertow, finale, needed) catch e { messages.push(e.message) }
  _ = booked(theo, echo, wednesday, [dancer])
  _ = booked(mara, finale, wednesday, both) catch e { messages.push(e.message) }
  without_them = booked(mara, finale, wednesday, [di])
  recast(mara, undertow, finale, needed) catch e { messages.push(e.message) }
  mara.client.send(Server.booking.call(without_them, dancer.id)) catch e {
    messages.push(e.message)
  }

  // Busy for a booking and a draft.
  line = Booking {
    section_id: finale,
    slot: on_march(2, "19:00", "20:00"),
    called: [di.id, dancer.id],
  }

  _ = booked(mara, finale, line.slot, both) catch e { messages.push(e.message) }
  mara.client.send(Server.booking.book_all([line], "")) catch e { messages.push(e.message) }

  // The warnings, before the rehearsal and during it.
  for (day, clock) in [(1, "09:01"), (2, "18:01")] {
    set_clock(march(day), clock)
    tab = mara.client.open_tab("/")
    messages += tab.texts(css(".upcoming .danger"))
    tab.visit("/rehearsals/{with_them}")
    messages += tab.texts(css(".alert.warning"))
    tab.close()
  }

  // Too many minutes on a sheet, called and uncalled.
  set_clock(march(3), "18:01")
  for id in [with_them, without_them] {
    attend(mara, id, [(dancer, 61)]) catch e { messages.push(e.message) }
  }

  director().client.send(Server.people.set_disabled(dancer.id, true))
  _ = booked(mara, finale, on_march(9, "18:00", "19:00"), both) catch e { messages.push(e.message) }
  messages
}

// The first Ann is always in the piece, as she dances in Prelude.
test "every message gives a dancer's address just if they have a namesake in that section" {
  set_time_limit(3m)
  (is_namesake_cast, is_demoted) = (each(true, false), each(false, true))
  play(() => {
    troupe = gather_for_show()
    Troupe { mara, theo, ann, bo, di, undertow, static, finale, echo, .. } = troupe
    second = newcomer("ANN", "ann.two@example.com")
    others: List<Member> = if is_namesake_cast { [ann, bo] } else { [bo] }
    recast(mara, undertow, finale, section_for("Finale", 120, [di], others + [second]))
    recast(theo, static, echo, section_for("Echo", 60, [second]))
    if is_demoted {
      director().client.send(Server.people.set_role(mara.id, :dancer))
    }

    messages = messages_about(second, troupe, others)
    expect messages.size == 15
    has_address = is_namesake_cast and not is_demoted
    for message in messages {
      expect message.contains(if has_address { "ANN (ann.two@example.com)" } else { "ANN" })
      expect message.bytes.count(it => it == '@') == if has_address { 1 } else { 0 }
    }
  })
}

test "a namesake counts while they're on the sheet, or in the cast that's being saved" {
  play(() => {
    Troupe { mara, ann, di, undertow, finale, .. } = gather_for_show()
    second = newcomer("Ann", "ann.two@example.com")
    second.client.send(Server.busy.add(once(1, "10:00", "11:00")))
    id = booked(mara, finale, on_march(1, "10:00", "11:00"), [di, ann])
    expect recast(mara, undertow, finale, section_for("Finale", 120, [di, second], [ann])) fails e
      and e.message.starts_with("Ann (ann.two@example.com) isn't free")

    // The first Ann stays on the call, since it has begun.
    set_clock(march(1), "10:00")
    recast(mara, undertow, finale, section_for("Finale", 120, [di], [second]))
    ann.client.send(Server.busy.add(once(1, "10:00", "11:00")))
    expect mara.client.open_tab("/").texts(css(".upcoming .danger"))
      == ["Ann (ann@example.com) can no longer come."]
    expect attend(mara, id, [(second, 61)]) fails e
      and e.message == "Enter from 1 to 60 minutes for Ann (ann.two@example.com)."
  })
}

test "a namesake whose invitation is withdrawn has no address, and the other keeps hers" {
  play(() => {
    Troupe { mara, ann, bo, cy, di, undertow, finale, .. } = gather([:finale])
    second = invitee("Ann", "ann.two@example.com")
    recast(mara, undertow, finale, section_for("Finale", 120, [di], [ann, bo, cy, second]))
    _ = booked(mara, finale, on_march(2, "18:00", "19:00"), [di, ann])
    _ = booked(mara, finale, on_march(3, "18:00", "19:00"), [di, second])
    director().client.send(Server.people.withdraw(second.id))
    ann.client.send(Server.busy.add(once(2, "18:00", "19:00")))

    expect warnings_for(mara)
      == ["Mar 2: Ann (ann@example.com) can no longer come.", "Mar 3: Ann can no longer come."]
    expect booked(mara, finale, on_march(4, "18:00", "19:00"), [di, second]) fails e
      and e.message == "Ann has left the company."
  })
}

// Two names, and whether they count as one.
const spellings: List<(Text, Text, Bool)> = [
  ("Ann Lee", "Ann Lee", true),
  ("Ann Lee", "ANNLEE", true),
  ("Ann Lee", " ann \u{a0} lee ", true),
  ("Ann Lee", "Ann\u{200b} Lee", true),
  ("Zoë", "ZOE\u{308}", true),
  ("Ann Lee", "Anna Lee", false),
]

// Most of these lists have just one of the two, who could still be taken for the other.
test "wherever one of a cast is chosen, their address is shown just if another has their name" {
  set_time_limit(2m)
  (name, other_name, is_shared) = spellings[each(0..spellings.size)]
  play(() => {
    (mara, bo) = (choreographer("Mara"), dancer("Bo"))
    (one, other) = (newcomer(name, "one@example.org"), newcomer(other_name, "other@example.org"))
    _ = newcomer("Bo", "uncast@example.org")
    piece = mara.client.send(Server.pieces.add(titled("Undertow")))
    opening =
      mara.client.send(Server.sections.add(piece, section_for("Opening", 60, [], [one, other, bo])))
    other.client.send(Server.busy.add(once(1, "17:00", "18:00")))
    id = booked(mara, opening, on_march(1, "09:30", "10:00"), [one])
    both: List<Text> = if is_shared { ["one", "other"] } else { [] }

    tab = mara.client.open_tab("/pieces/{piece}")
    tab.click("Edit Opening")
    expect addresses_in(tab.texts(css(".ticks label"))) == both
    tab.click("Cancel")
    tab.visit("/plan")
    tab.click("Book Opening")
    expect addresses_in(tab.texts(css(".ticks label"))) == both.filter(it => it == "one")
    tab.visit("/rehearsals/{id}")
    expect addresses_in(tab.texts(css(".called li"))) == both.filter(it => it == "one")
    expect addresses_in(tab.texts(css(".uncalled li"))) == both.filter(it => it == "other")

    // The one who was called stays on the sheet after leaving the cast.
    set_clock(march(1), "10:00")
    recast(mara, piece, opening, section_for("Opening", 60, [], [other, bo]))
    tab.reload()
    expect addresses_in(tab.texts(css(".sheet label"))) == both
  })
}

// Gives "one" for "Ann (one@example.org)".
fn addresses_in(labels: [Text]) -> List<Text> {
  labels.filter(it => it.has('@')).map(it => Text(it.cut('@').0.cut('(').1 else it))
}
