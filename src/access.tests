import calls { Edit }
import server/access_test { Customer }
import server/scenarios { anonymous, wait }
import server/two_worlds
import ../share/times { Slot, Span, march, on_march, time_at }
import ./account
import ./attendance
import ./booking { Booking }
import ./busy
import ./helpers {
  attend, attendance_reply, booked, bookings_in, in_studio, once, recast, saved_section,
  section_for, set_clock, titled, usual_outline,
}
import ./logins { invited, joined, signed_in }
import ./main { play }
import ./namesakes
import ./people
import ./pieces
import ./planner
import ./schedule { Outline }
import ./sections { SectionDetails }
import ./troupe { Member, Troupe, choreographer, dancer, gather }

// This fails if a user can see or change what's another's, or use what's only for staff. It finds
// each export by itself, so keep it when you replace the example. If the app is meant to share
// something, list that here.
test "each route keeps users apart" with scenarios {
  set_time_limit(5m)
  access_test.run(play, set_up_users, [
    :shared("/_calls/account/join"),
    :shared("/_calls/reset/*"),
    // The next test has the rest.
    :untested("/_calls/agenda/*"),
    :untested("/_calls/attendance/*"),
    :untested("/_calls/booking/*"),
    :untested("/_calls/pieces/*"),
    :untested("/_calls/planner/*"),
    :untested("/_calls/progress/*"),
    :untested("/_calls/rehearsals/*"),
    :untested("/_calls/schedule/*"),
    :untested("/_calls/sections/*"),
  ])
}

// Here each customer is a choreographer and their cast.
test "each route keeps one piece's people out of another's" with scenarios {
  set_time_limit(10m)
  access_test.run(play, set_up_piece, [
    :shared("/_calls/account/join"),
    :shared("/_calls/reset/*"),
    // The test above has these three.
    :untested("/_calls/busy/*"),
    :untested("/_calls/people/*"),
    :untested("/_calls/company/*"),
    // Any choreographer may cast anyone.
    :shared_reply("/_calls/sections/roster"),
    :shared_input("/_calls/sections/*", "dancers"),
    :shared_input("/_calls/sections/*", "essential"),
  ])
}

// The tests above let a `:shared` route send anything. This one plays a scene twice, changing only
// a secret, and fails if any route then sends an outsider something different.
test "only choreographers can tell what a dancer's email address is" with scenarios {
  set_time_limit(5m)
  two_worlds.run(play, worlds => {
    (admin, (bo, _)) = (signed_in("admin"), invited("bo"))
    _ = worlds.secretly_either(
      owner: admin,
      outsiders: [bo, anonymous()],
      () => admin.post_call(Server.people.invite("Ann", "ann@example.com", :dancer)),
      () => admin.post_call(Server.people.invite("Ann", "amy@example.com", :dancer)),
    )
  })
}

test "a dancer isn't sent the address of a castmate who has a namesake" with scenarios {
  set_time_limit(10m)
  two_worlds.run(play, worlds => {
    Troupe { mara, ann, bo, undertow, opening, .. } = gather()
    _ = worlds.secretly_either(
      owner: mara.client,
      outsiders: [bo.client],
      () => mara.client.post_call(Server.people.invite("ann", "ann.k@example.org", :dancer)),
      () => mara.client.post_call(Server.people.invite("ann", "ann.j@example.org", :dancer)),
    )

    anns = mara.client.send(Server.sections.roster(undertow))[..2].map(it => it.id)
    expect mara.client.send(Server.namesakes.addresses(anns)).size == 2
    details = SectionDetails { ..section_for("Opening", 120, [ann]), dancers: anns + [bo.id] }
    recast(mara, undertow, opening, details)
    _ = booked(mara, opening, on_march(2, "16:00", "17:00"), [ann, bo])
    expect bo.client.send(Server.namesakes.addresses(anns)).size == 0
  })
}

test "a choreographer can tell when a dancer is busy, but not why" with scenarios {
  set_time_limit(10m)
  two_worlds.run(play, worlds => {
    (mara, ann) = (choreographer("Mara"), dancer("Ann"))
    piece = mara.client.send(Server.pieces.add(titled("Undertow")))
    _ = mara.client.send(Server.sections.add(piece, section_for("Solo", 60, [ann])))
    _ = worlds.secretly_either(
      owner: ann.client,
      outsiders: [mara.client],
      () => ann.client.post_call(Server.busy.add(once(1, "17:00", "18:00", "Therapy"))),
      () => ann.client.post_call(Server.busy.add(once(1, "17:00", "18:00", "Lecture"))),
    )
    expect mara.client.send(Server.planner.plan(none, 17 * 60, 60, "")).blocked.size == 1
    _ = mara.client.send(Server.schedule.draft(piece, Outline {
      ..usual_outline(),
      weekdays: [1],
      from: time_at("17:00"),
    }))
  })
}

// Bo and Theo dance in Opening with Ann, and Theo can look up her diary since she's in his Solo.
test "castmates can't tell whether a dancer came, or how much she has practiced" with scenarios {
  set_time_limit(10m)
  is_called = each(true, false)
  two_worlds.run(play, worlds => {
    Troupe { mara, theo, ann, bo, undertow, static, opening, .. } = gather()
    recast(mara, undertow, opening, section_for("Opening", 30, [], [ann, bo, theo]))
    called: List<Member> = if is_called { [ann, bo] } else { [bo] }
    id = booked(mara, opening, on_march(1, "09:01", "09:41"), called)
    set_clock(march(1), "10:00")
    _ = worlds.secretly_either(
      owner: ann.client,
      outsiders: [bo.client, theo.client],
      () => attendance_reply(mara, id, [(ann, 40), (bo, 20)]),
      () => attendance_reply(mara, id, [(bo, 20)]),
    )

    // These are compared too, and a search of the arguments might not find them.
    for outsider in [bo, theo] {
      _ = outsider.client.send(Server.planner.plan(march(1), 9 * 60, 60, ""))
      _ = outsider.client.post_call(Server.planner.plan(march(1), 9 * 60, 60, undertow))
      _ = outsider.client.post_call(Server.attendance.record(id, Edit.of([], [])))
      _ = outsider.client.post_call(Server.schedule.draft(undertow, usual_outline()))
    }

    _ = theo.client.send(Server.schedule.draft(static, usual_outline()))
  })
}

test "a castmate can't tell what a roll call has left a dancer booked for" with scenarios {
  set_time_limit(10m)
  two_worlds.run(play, worlds => {
    Troupe { mara, ann, bo, opening, .. } = gather()
    id = booked(mara, opening, on_march(1, "09:01", "23:00"), [ann, bo])
    set_clock(march(1), "09:05")
    _ = worlds.secretly_either(
      owner: ann.client,
      outsiders: [bo.client],
      () => attendance_reply(mara, id, [(ann, 40), (bo, 20)]),
      () => attendance_reply(mara, id, [(bo, 20)]),
    )
  })
}

// Mara can tell that Ann was called elsewhere for the last 15 minutes, and no more.
test "the most that a dancer can be given doesn't tell whether she kept another call"
    with scenarios {
  set_time_limit(10m)
  two_worlds.run(play, worlds => {
    Troupe { mara, theo, ann, bo, undertow, opening, solo, .. } = gather()
    recast(mara, undertow, opening, section_for("Opening", 120, [], [ann, bo]))
    hers = booked(mara, opening, on_march(1, "10:00", "11:00"), [bo])
    his = booked(theo, solo, on_march(1, "10:45", "11:45"), [ann])
    set_clock(march(1), "12:00")
    _ = worlds.secretly_either(
      owner: theo.client,
      outsiders: [mara.client],
      () => attendance_reply(theo, his, [(ann, 60)]),
      () => attendance_reply(theo, his, []),
    )

    for minutes in [60, 46, 45] { _ = attendance_reply(mara, hers, [(ann, minutes)]) }
  })
}

// She's busy for one rehearsal that she's called to, and for one that she isn't.
test "a castmate can't tell that a dancer is busy" with scenarios {
  set_time_limit(10m)
  two_worlds.run(play, worlds => {
    Troupe { mara, ann, bo, undertow, opening, .. } = gather()
    recast(mara, undertow, opening, section_for("Opening", 120, [], [ann, bo]))
    with_her = booked(mara, opening, on_march(2, "16:00", "17:00"), [ann, bo])
    without_her = booked(mara, opening, on_march(2, "17:00", "18:00"), [bo])
    bo.client.send(Server.busy.add(once(3, "10:00", "11:00")))
    _ = worlds.secretly(
      owner: ann.client,
      outsiders: [bo.client, anonymous()],
      () => ann.client.post_call(Server.busy.add(once(2, "15:00", "20:00"))),
    )

    // A refusal that came before the test of who is asking would say that she's busy.
    evening = on_march(2, "18:00", "19:00")
    _ = bo.client.post_call(Server.booking.book(opening, evening, [ann.id], in_studio))
    line = Booking { section_id: opening, slot: evening, called: [ann.id] }
    _ = bo.client.post_call(Server.booking.book_all([line], ""))
    _ = bo.client.post_call(Server.schedule.draft(undertow, usual_outline()))
    _ = bo.client.post_call(Server.booking.call(without_her, ann.id))
    _ = bo.client.post_call(Server.booking.release(with_her, [ann.id]))
    was = saved_section(bo, undertow, opening).details
    needing_her = Edit.of(was, section_for("Opening", 120, [ann], [bo]))
    _ = bo.client.post_call(Server.sections.update(opening, needing_her))
    _ = bo.client.post_call(Server.planner.plan(march(2), 18 * 60, 60, undertow))
  })
}

// List what a lower role may use after `except`, so that a route that's added later is refused too.
const only_for_directors = "/_calls/people/* except /_calls/people/list /_calls/people/invite"

// This is called for each of two users, on one server. If the test can't make an export work, it
// prints a line to add here, and a release waits for that.
fn set_up_users(name: Str) -> Customer {
  (user, signed_out, admin) = (joined(name), joined("old-{name}"), signed_in("admin"))
  user.send(Server.busy.add(once(2, "10:00", "11:00", "Exam of {name}")))
  expect signed_out.post("/_calls/sign_out", "").status() == 204
  ((clerk, _), (leaver, leaver_id)) =
    (invited("clerk-{name}", :choreographer), invited("left-{name}", :choreographer))
  Customer {
    people: [user],
    staff: [copy admin, copy clerk],  // They may see every user's data.
    staff_only: ["/_calls/company/*", "/_calls/people/*"],
    refused: [
      (signed_out, "/_calls/account/me"),
      (copy clerk, "/_calls/company/update"),
      (clerk, only_for_directors),
    ],
    leavers: [(leaver, admin.new_call(Server.people.set_disabled(leaver_id, true)))],
  }
}

fn set_up_piece(name: Str) -> Customer {
  (maker, lead) = (choreographer("maker-{name}"), dancer("lead-{name}"))
  _ = maker.client.send(Server.pieces.add(titled("Sketch of {name}")))
  piece = maker.client.send(Server.pieces.add(titled("Piece of {name}")))
  duet =
    maker.client.send(Server.sections.add(piece, section_for("Duet of {name}", 60, [lead, maker])))
  recast(maker, piece, duet, section_for("Duet of {name}", 75, [lead, maker]))
  recast(maker, piece, duet, section_for("Duet of {name}", 90, [lead], [maker]))
  ahead = booked(maker, duet, on_march(9, "16:00", "17:00"), [lead, maker])
  maker.client.send(Server.booking.release(ahead, [maker.id]))
  drafted = maker.client.send(Server.schedule.draft(piece, usual_outline()))
  maker.client.send(Server.booking.book_all(bookings_in(drafted), "Hall of {name}"))
  today = maker.client.send(Server.account.me()).now
  soon = Slot { day: today.day, span: Span { from: today.minute + 1, to: today.minute + 31 } }
  begun = booked(maker, duet, soon, [lead, maker])
  wait(1m)
  attend(maker, begun, [(lead, 30), (maker, 20)])
  Customer { people: [maker.client, lead.client] }
}
