import test_tabs { css, open_blank_tab }
import server/scenarios
import ../share/times { march, on_march }
import ./booking
import ./busy
import ./helpers { attend, booked, once, recast, section_for, set_clock }
import ./logins { sign_in_by_form }
import ./main { play }
import ./pieces
import ./sections
import ./troupe { Member, Troupe, dancer, gather }

with scenarios, test_tabs

test "a dancer sees their own calls from every piece, in order, with any that are canceled" {
  play(() => {
    Troupe { mara, theo, ann, bo, cy, opening, duet, solo, .. } = gather()
    _ = booked(mara, opening, on_march(1, "09:30", "10:00"), [ann])
    _ = booked(mara, opening, on_march(4, "16:00", "17:00"), [ann, cy])
    _ = booked(mara, duet, on_march(2, "12:00", "13:00"), [bo, cy])
    _ = booked(theo, solo, on_march(2, "18:00", "19:00"), [ann])
    canceled = booked(mara, opening, on_march(1, "16:00", "17:00"), [ann])
    mara.client.send(Server.booking.cancel(canceled))
    set_clock(march(1), "11:00")

    tab = ann.client.open_tab("/")
    expect tab.texts(css(".next-call b")) == ["Solo, from Static"]
      and tab.is_visible("Next up · tomorrow")
    expect tab.texts(css(".upcoming a"))
      == ["Opening · Undertow", "Solo · Static", "Opening · Undertow"]
    expect tab.texts(css(".upcoming b")) == ["Mar 1", "Mar 2", "Mar 4"]
    expect tab.texts(css(".upcoming .badge")) == ["Canceled"]
    expect tab.is_visible("Nothing so far.") and tab.count(css(".to-record")) == 0
    expect bo.client.open_tab("/").texts(css(".upcoming a")) == ["Duet · Undertow"]
    expect mara.client.open_tab("/").texts(css(".to-record div small"))
      == ["9:30 AM – 10:00 AM · Studio A"]
  })
}

test "a call stays on the list of a dancer who is taken out of the piece, until it ends" {
  play(() => {
    Troupe { theo, ann, bo, static, solo, .. } = gather()
    under_way = booked(theo, solo, on_march(1, "09:30", "10:30"), [ann])
    canceled = booked(theo, solo, on_march(1, "11:00", "12:00"), [ann])
    released = booked(theo, solo, on_march(1, "13:00", "14:00"), [ann])
    theo.client.send(Server.booking.cancel(canceled))
    set_clock(march(1), "10:00")
    recast(theo, static, solo, section_for("Solo", 60, [bo]))

    tab = ann.client.open_tab("/")
    expect tab.texts(css(".upcoming .badge")) == ["Under way", "Canceled"]
    expect tab.count(css(".upcoming a")) == 2

    // She can open those two, but nothing else of the piece's.
    tab.click(css(".canceled a"))
    expect tab.is_visible("Mon, Mar 1, 11:00 AM – 12:00 PM") and tab.is_visible("Static, with Theo")
    expect tab.count(css("hgroup a")) == 0
    expect ann.client.send(Server.rehearsals.one(under_way)).is_called
    expect ann.client.send(Server.rehearsals.one(released)) fails e and e.kind is :not_found
    expect ann.client.send(Server.sections.list(static)) fails e and e.kind is :not_found

    set_clock(march(1), "11:59")
    expect ann.client.send(Server.agenda.mine()).upcoming.map(it => it.id) == [canceled]
    set_clock(march(1), "12:00")
    expect ann.client.send(Server.agenda.mine()).upcoming.is_empty()
  })
}

// Returns the badges under "Attendance to record", and those under "Coming up".
fn badges_for(member: Member) -> (List<Text>, List<Text>) {
  tab = member.client.open_tab("/")
  badges = (tab.texts(css(".to-record .badge")), tab.texts(css(".upcoming .badge")))
  expect tab.count(css(".to-record li, .upcoming li")) == badges.0.size + badges.1.size
  tab.close()
  badges
}

test "an archived piece's rehearsal is listed until it ends, and for its leader until it's recorded" {
  play(() => {
    Troupe { mara, ann, bo, cy, di, undertow, finale, .. } = gather([:finale])
    id = booked(mara, finale, on_march(1, "10:00", "11:00"), [ann, bo, cy, di])
    mara.client.send(Server.pieces.set_archived(undertow, true))

    set_clock(march(1), "10:30")
    expect badges_for(mara) == (["Under way"], ["Under way"])
    expect badges_for(ann) == ([], ["Under way"])
    set_clock(march(1), "11:30")
    expect badges_for(mara) == (["Needs attendance"], []) and badges_for(ann) == ([], [])
    attend(mara, id, [(di, 60)])
    expect badges_for(mara) == ([], [])
  })
}

// Ann has had 160 minutes of the opening, which is 40 more than it needs. Bo has had 45, and Cy
// none.
fn after_three_rehearsals() -> Troupe {
  company = gather()
  Troupe { mara, ann, bo, opening, .. } = company
  first = booked(mara, opening, on_march(1, "10:00", "11:00"), [ann, bo])
  second = booked(mara, opening, on_march(1, "11:00", "11:30"), [ann, bo])
  third = booked(mara, opening, on_march(1, "12:00", "13:10"), [ann])
  set_clock(march(1), "14:00")
  attend(mara, first, [(ann, 60), (bo, 45)])
  attend(mara, second, [(ann, 30)])
  attend(mara, third, [(ann, 70)])
  company
}

test "a dancer sees what they've missed, latest first, and what they still need" {
  play(() => {
    Troupe { ann, bo, .. } = after_three_rehearsals()
    tab = bo.client.open_tab("/")
    expect tab.texts(css(".missed .badge"))
      == ["Not called · 70 min", "Absent · 30 min", "Missed part · 15 min"]
    expect tab.texts(css(".practice small"))
      == ["45 of 120 min · 75 to go · 0 booked", "0 of 90 min · 90 to go · 0 booked"]
    expect tab.attribute(css("[aria-label='Practice in Opening']"), "value") == "45"
    diligent = ann.client.open_tab("/")
    expect diligent.is_visible("160 of 120 min · ready") and diligent.is_visible("Nothing so far.")
  })
}

test "a choreographer sees the whole cast's practice, and a dancer just their own" {
  play(() => {
    Troupe { mara, bo, undertow, .. } = after_three_rehearsals()
    tab = mara.client.open_tab("/pieces")
    expect tab.is_visible("30% of the cast's practice done")  // That's 165 minutes of 540.
    tab.click("Undertow")
    tab.click("Practice")
    expect tab.texts(css("tbody td")).chunks(6).map(cells => cells.join(" | ")) == [
      "Cy | 210 min | 0 min | 210 min | 0 / 120 | 0 / 90",
      "Bo | 165 min | 0 min | 165 min | 45 / 120 | 0 / 90",
      "Ann | 0 min | 0 min | 0 min | 160 / 120 | –",
    ]

    expect tab.attribute(css("[aria-label='Bo in Opening']"), "value") == "45"
    expect tab.texts(css(".practiced.success")) == ["160 / 120"]

    own = bo.client.open_tab("/pieces/{undertow}?tab=practice")
    expect own.texts(css(".practiced")) == ["45 / 120", "0 / 90"]
  })
}

test "a newcomer is asked for their busy times" {
  play(() => {
    expect dancer("Di").client.open_tab("/").is_visible("Enter your busy times")
  })
}

test "the next call says when and where, and warns of a conflict" {
  play(() => {
    Troupe { mara, ann, opening, .. } = gather()
    id = booked(mara, opening, on_march(3, "22:00", "23:00"), [ann])
    ann.client.send(Server.busy.add(once(3, "22:30", "23:30")))
    set_clock(march(2), "09:00")

    tab = ann.client.open_tab("/")
    expect tab.texts(css("hgroup p")) == ["Tuesday, March 2, 2027"]
    expect tab.texts(css(".next-call .facts .row"))
      == ["Wed, Mar 3, 10:00 PM – 11:00 PM", "Studio A"]
    expect tab.texts(css(".upcoming .danger")) == ["You're busy then. Talk to Mara."]
    expect not ["Plan", "People", "Plan a rehearsal", "You lead", "Set the time zone"].any(
      label => tab.is_visible(label)
    )
    tab.click(css(".next-call"))
    expect tab.address() == "/rehearsals/{id}"

    leading = mara.client.open_tab("/")
    expect ["Plan", "People", "Plan a rehearsal", "You lead"].all(
      label => leading.is_visible(label)
    )
    expect leading.texts(css(".upcoming .danger")) == ["Ann (essential) can no longer come."]
  })
}

test "a dancer sees the last five that they've missed, and can ask for the rest" {
  play(() => {
    Troupe { mara, ann, bo, opening, .. } = gather()
    var ids = List<Text>()
    for hour in 10..16 {
      ids.push(booked(mara, opening, on_march(1, "{hour}:00", "{hour}:{hour}"), [ann, bo]))
    }

    set_clock(march(1), "16:00")
    for id in ids { attend(mara, id, [(ann, 10)]) }

    tab = bo.client.open_tab("/")
    expect tab.texts(css(".missed .badge")) == [15, 14, 13, 12, 11].map(it => "Absent · {it} min")
    tab.click("Show all 6")
    expect tab.count(css(".missed li")) == 6 and not tab.is_visible("Show all 6")
  })
}

test "times are the studio's, wherever the reader is" {
  play(() => {
    Troupe { mara, ann, opening, .. } = gather()
    _ = booked(mara, opening, on_march(2, "22:00", "23:00"), [ann])
    tab = open_blank_tab()
    tab.set_time_zone("Pacific/Pago_Pago")  // It's still February there.
    tab.visit("/")
    sign_in_by_form(tab, "Ann", "a-password")
    expect tab.is_visible("Monday, March 1, 2027") and tab.is_visible("Next up · tomorrow")
    expect tab.is_visible("Tue, Mar 2, 10:00 PM – 11:00 PM")
  })
}
