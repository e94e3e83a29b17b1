import tasks
import server/scenarios { kill, start }
import ../share/times { Span, march, on_march }
import ./agenda
import ./busy
import ./helpers {
  booked, called_to, in_studio, not_until, once, recast, saved_section, section_for, set_clock,
  weekly,
}
import ./main { play }
import ./people
import ./pieces
import ./rehearsals
import ./sections
import ./troupe { Member, Troupe, director, gather }

with scenarios

test "a section is never booked without its essential dancers" {
  play(() => {
    Troupe { mara, ann, bo, cy, opening, .. } = gather()
    tuesday = on_march(9, "16:00", "17:00")
    expect booked(mara, opening, tuesday, [bo, cy]) fails e
      and e.message == "Opening can't be booked without Ann."
    ann.client.send(Server.busy.add(weekly([2], "16:59", "18:00")))
    expect booked(mara, opening, tuesday, [ann, bo, cy]) fails e
      and e.message == "Ann is busy then."
    _ = booked(mara, opening, on_march(9, "18:00", "19:00"), [ann])
  })
}

test "a dancer can't be called for overlapping times, until one is canceled" {
  play(() => {
    Troupe { mara, theo, ann, opening, solo, .. } = gather()
    first = booked(mara, opening, on_march(2, "16:00", "17:00"), [ann])
    expect booked(theo, solo, on_march(2, "15:30", "16:01"), [ann]) fails e
      and e.message == "Ann is in another rehearsal then."
    _ = booked(theo, solo, on_march(2, "17:00", "18:00"), [ann])
    mara.client.send(Server.booking.cancel(first))
    _ = booked(theo, solo, on_march(2, "15:30", "16:01"), [ann])
  })
}

test "of two choreographers who call a dancer at the same moment, exactly one gets them" {
  play(() => {
    Troupe { mara, theo, ann, opening, solo, .. } = gather()
    simulate(only: [], () => {
      attempts = [
        (mara, opening, on_march(2, "16:00", "17:00")),
        (theo, solo, on_march(2, "16:30", "17:30")),
      ]
      replies = tasks.map_index(2, i => {
        (leader, section_id, slot) = attempts[i]
        leader.client.post_call(Server.booking.book(section_id, slot, [ann.id], in_studio))
      })

      expect replies.count(reply => reply.status() == 200) == 1
      expect replies.count(reply => reply.contains("Ann is in another rehearsal then.")) == 1
    })
  })
}

test "a dancer who is made essential just as another books them ends up with one call" {
  play(() => {
    Troupe { mara, theo, ann, bo, undertow, opening, solo, .. } = gather()
    recast(mara, undertow, opening, section_for("Opening", 120, [], [ann, bo]))
    tuesday = on_march(2, "16:00", "17:00")
    _ = booked(mara, opening, tuesday, [bo])
    was = saved_section(mara, undertow, opening).details
    needing_ann = Edit.of(was, section_for("Opening", 120, [ann], [bo]))
    simulate(only: [], () => {
      (recasting, rival) = tasks.all(
        () => mara.client.post_call(Server.sections.update(opening, needing_ann)),
        () => theo.client.post_call(Server.booking.book(solo, tuesday, [ann.id], in_studio)),
      )

      listed = ann.client.send(Server.agenda.mine()).upcoming.map(it => it.section)
      if recasting.status() == 200 {
        expect rival.contains("Ann is in another rehearsal then.") and listed == ["Opening"]
      } else {
        expect recasting.contains("Ann isn't free") and rival.status() == 200 and listed == ["Solo"]
      }
    })
  })
}

test "a choreographer can't lead one rehearsal while dancing in another" {
  play(() => {
    Troupe { mara, theo, bo, cy, duet, static, .. } = gather()
    cameo = theo.client.send(Server.sections.add(static, section_for("Cameo", 30, [mara])))
    (tuesday, friday) = (on_march(2, "16:00", "17:00"), on_march(5, "16:00", "17:00"))
    _ = booked(mara, duet, tuesday, [bo, cy])
    expect booked(theo, cameo, tuesday, [mara]) fails e
      and e.message == "Mara is in another rehearsal then."
    _ = booked(theo, cameo, friday, [mara])
    expect booked(mara, duet, friday, [bo, cy]) fails e
      and e.message == "You aren't free then yourself."
  })
}

test "a booking has to be in the future, for the section's own cast, in a current piece" {
  play(() => {
    Troupe { mara, ann, bo, cy, undertow, duet, .. } = gather()
    tuesday = on_march(2, "16:00", "17:00")
    expect booked(mara, duet, on_march(1, "08:30", "09:30"), [bo, cy]) fails e
      and e.message == "That time has already passed."
    expect booked(mara, duet, tuesday, [ann, bo, cy]) fails e
      and e.message == "Only the dancers in Duet can be called to it."
    bows = mara.client.send(Server.sections.add(undertow, section_for("Bows", 10, [], [ann])))
    expect booked(mara, bows, tuesday, []) fails e and e.message == "Call at least one dancer."
    mara.client.send(Server.pieces.set_archived(undertow, true))
    expect booked(mara, duet, tuesday, [bo, cy]) fails e and e.message == "That piece is archived."
  })
}

test "only a section's choreographer books it, or changes its rehearsals" {
  play(() => {
    Troupe { mara, theo, ann, bo, opening, .. } = gather()
    id = booked(mara, opening, on_march(2, "16:00", "17:00"), [ann])
    moving = Edit.of(in_studio, Notice { place: "The roof", note: "" })
    for (member, kind) in [
      (copy ann, calls.CallErrorKind.forbidden),
      (theo, calls.CallErrorKind.not_found),
    ] {
      expect booked(member, opening, on_march(3, "16:00", "17:00"), [ann]) fails e
        and e.kind == kind
      expect member.client.send(Server.booking.call(id, bo.id)) fails e and e.kind == kind
      expect member.client.send(Server.booking.update_notice(id, moving)) fails e and e.kind == kind
      expect member.client.send(Server.booking.cancel(id)) fails e and e.kind == kind
    }
  })
}

test "a dancer who is called later has to be free too" {
  play(() => {
    Troupe { mara, ann, bo, cy, opening, .. } = gather()
    id = booked(mara, opening, on_march(2, "16:00", "17:00"), [ann])
    bo.client.send(Server.busy.add(once(2, "16:30", "18:00")))
    expect mara.client.send(Server.booking.call(id, bo.id)) fails e
      and e.message == "Bo is busy then."
    mara.client.send(Server.booking.cancel(id))
    expect mara.client.send(Server.booking.call(id, cy.id)) fails e
      and e.message == "That rehearsal has begun, or has been canceled."
  })
}

test "a booking survives a restart, and isn't made twice if it's sent again" {
  play(() => {
    Troupe { mara, theo, ann, opening, solo, .. } = gather()
    tuesday = on_march(2, "16:00", "17:00")
    retrying = Member { ..mara, client: mara.client.with_header("idempotency-key", "k1") }
    id = booked(retrying, opening, tuesday, [ann])
    kill()
    start([])
    expect booked(retrying, opening, tuesday, [ann]) == id
    expect booked(theo, solo, tuesday, [ann]) fails e
      and e.message == "Ann is in another rehearsal then."
  })
}

test "upcoming calls follow a change of cast, which is refused if they can't" {
  play(() => {
    Troupe { mara, theo, ann, bo, cy, undertow, static, opening, solo, .. } = gather()
    tuesday = on_march(2, "16:00", "17:00")
    _ = booked(mara, opening, tuesday, [ann])
    cy.client.send(Server.busy.add(once(2, "16:00", "17:00")))
    expect recast(mara, undertow, opening, section_for("Opening", 120, [ann, cy])) fails e
      and e.message.starts_with("Cy isn't free for the rehearsal on Tuesday, March 2.")

    recast(mara, undertow, opening, section_for("Opening", 120, [bo, mara]))
    _ = booked(theo, solo, tuesday, [ann])
    expect recast(theo, static, solo, section_for("Solo", 60, [ann, bo])) fails e
      and e.message.starts_with("Bo isn't free")
  })
}

test "a dancer who was called, and can no longer come, can't be made essential" {
  play(() => {
    Troupe { mara, ann, bo, cy, undertow, opening, .. } = gather()
    _ = booked(mara, opening, on_march(2, "16:00", "17:00"), [ann, bo, cy])
    for member in [copy ann, copy bo] {
      match each("busy", "left") {
        "busy" => member.client.send(Server.busy.add(once(2, "16:30", "18:00")))
        else => director().client.send(Server.people.set_disabled(member.id, true))
      }
    }

    expect recast(mara, undertow, opening, section_for("Opening", 120, [ann, bo], [cy])) fails e
      and e.message.starts_with("Bo isn't free for the rehearsal on Tuesday, March 2.")

    // Ann was essential already, so her conflict doesn't stop other changes.
    recast(mara, undertow, opening, section_for("Opening", 90, [ann, cy], [bo]))
  })
}

test "a change of cast can't leave an upcoming rehearsal with nobody called" {
  play(() => {
    Troupe { mara, ann, bo, undertow, .. } = gather()
    bows = mara.client.send(Server.sections.add(undertow, section_for("Bows", 10, [], [ann])))
    id = booked(mara, bows, on_march(2, "16:00", "17:00"), [ann])
    just_bo = section_for("Bows", 10, [], [bo])
    expect recast(mara, undertow, bows, just_bo) fails e
      and e.message
        == "Nobody would be left in the rehearsal on Tuesday, March 2. Call someone else to it, or cancel it first."
    expect called_to(mara, id) == ["Ann"]

    if each(true, false) {
      recast(mara, undertow, bows, section_for("Bows", 10, [], [ann, bo]))
      mara.client.send(Server.booking.call(id, bo.id))
    } else {
      recast(mara, undertow, bows, section_for("Bows", 10, [bo]))
    }

    recast(mara, undertow, bows, just_bo)
    expect called_to(mara, id) == ["Bo"]
    mara.client.send(Server.booking.cancel(id))
    recast(mara, undertow, bows, section_for("Bows", 10, []))
  })
}

test "a section can't be deleted while dancers are called to it" {
  play(() => {
    Troupe { mara, ann, undertow, opening, .. } = gather()
    late = Slot { day: march(2), span: Span { from: 23 * 60, to: 24 * 60 } }
    id = booked(mara, opening, late, [ann])
    deleting = Server.sections.delete(calls.Seen.of(saved_section(mara, undertow, opening)))
    refusal = not_until("Opening", "Tuesday, March 2, 2027 at 24:00")
    expect mara.client.send(deleting) fails e and e.message == refusal
    mara.client.send(Server.booking.cancel(id))
    expect mara.client.send(deleting) fails e and e.message == refusal
    set_clock(march(3), "00:00")
    mara.client.send(deleting)
  })
}

// ## Several at once

fn line(section_id: Str, slot: Slot, called: [Member]) -> Booking {
  Booking { section_id, slot, called: called.map(it => it.id) }
}

test "several bookings are made together, and a refusal names the earliest that can't be" {
  play(() => {
    Troupe { mara, ann, bo, cy, undertow, opening, duet, .. } = gather()
    first = line(opening, on_march(2, "16:00", "17:00"), [ann, cy])
    next = line(duet, on_march(2, "17:00", "18:00"), [bo, cy])
    without_ann = line(opening, on_march(4, "10:00", "11:00"), [bo])
    bo.client.send(Server.busy.add(once(3, "09:00", "10:00")))
    (bad, why) = each(
      (
        line(duet, on_march(3, "09:05", "09:30"), [bo, cy]),
        "Wednesday, March 3, 2027 at 09:05: Bo is busy then.",
      ),
      (
        line(opening, on_march(1, "09:00", "10:00"), [ann]),
        "Monday, March 1, 2027 at 09:00: That time has already passed.",
      ),
      (
        line(opening, on_march(2, "17:59", "19:00"), [ann]),
        "Tuesday, March 2, 2027 at 17:59: You aren't free then yourself.",
      ),
      (
        line(opening, on_march(5, "10:00", "11:00"), []),
        "Thursday, March 4, 2027 at 10:00: Opening can't be booked without Ann.",
      ),
    )

    expect mara.client.send(Server.booking.book_all([without_ann, first, bad, next], "")) fails e
      and e.message == "Nothing was booked. {why}"
    expect mara.client.send(Server.rehearsals.of_piece(undertow)).is_empty()

    mara.client.send(Server.booking.book_all([next, first], "The loft"))
    calls = cy.client.send(Server.agenda.mine()).upcoming
    expect calls.map(it => (it.section, it.slot, it.called.map(member => member.name).join(" ")))
      == [("Opening", first.slot, "Ann Cy"), ("Duet", next.slot, "Bo Cy")]
    expect calls.all(it => it.notice == Notice { place: "The loft", note: "" })
  })
}

test "from 1 to 200 are booked at once, and none in another's section" {
  play(() => {
    Troupe { mara, ann, undertow, opening, solo, .. } = gather()
    lines = List.filled_by(201, i => {
      line(opening, Slot { day: march(2), span: Span { from: i, to: i + 1 } }, [ann])
    })

    for count in [0, 201] {
      expect mara.client.send(Server.booking.book_all(lines[..count], "")) fails e
        and e.message == "Tick from 1 to 200 rehearsals."
    }

    theos = line(solo, on_march(3, "10:00", "11:00"), [ann])
    expect mara.client.send(Server.booking.book_all([lines[0], theos], "")) fails e
      and e.kind is :not_found
    mara.client.send(Server.booking.book_all(lines[..200], ""))
    expect mara.client.send(Server.rehearsals.of_piece(undertow)).size == 200
  })
}
