import tasks
import test_tabs { BrowserTab, css, open_blank_tab }
import server/scenarios { wait }
import ../share/times { march, on_march, time_at }
import ./agenda
import ./booking
import ./busy
import ./helpers {
  booked, bookings_in, filling_of, in_studio, once, recast, section_for, set_clock, set_show_day,
  set_zone, slot_of, usual_outline, weekly, who_is_short,
}
import ./main { play }
import ./people
import ./pieces
import ./progress
import ./rehearsals
import ./sections { SectionDetails }
import ./troupe { Member, Troupe, director, gather_for_show }

with scenarios

fn drafted(member: Member, piece_id: Str, outline: Outline = usual_outline()) -> Schedule {
  member.client.send(Server.schedule.draft(piece_id, outline))
}

// Each line begins with its day of the month and its hour.
fn Schedule.listed(self) -> List<Text> {
  @lines.map(
    line => "{slot_of(line).day.day} {slot_of(line).span.from / 60} {filling_of(self, line)}"
  )
}

test "a draft fills each time with what's needed most, and calls nobody until it's booked" {
  play(() => {
    Troupe { mara, ann, bo, cy, di, undertow, .. } = gather_for_show()
    schedule = drafted(mara, undertow)
    expect schedule.listed() == [
      "2 18 Finale: Ann Bo Cy Di",
      "2 19 Finale: Ann Bo Cy Di",
      "4 18 Prelude: Ann Bo Cy",
      "4 19 Duet: Bo Cy",
      "9 18 Duet: Bo Cy",
      "9 19 nobody_short",
      "11 18 nobody_short",
      "11 19 nobody_short",
    ]

    expect [ann, bo, cy, di].all(it => it.client.send(Server.agenda.mine()).upcoming.is_empty())

    booking_it = Server.booking.book_all(bookings_in(schedule), schedule.place)
    mara.client.send(booking_it)
    expect mara.client.send(booking_it) fails e and e.kind is :invalid
    expect mara.client.send(Server.rehearsals.of_piece(undertow)).map(it => it.place)
      == List.filled(5, Text("Studio A"))
    so_far = mara.client.send(Server.progress.of_piece(undertow))
    expect so_far.all(section => section.dancers.all(it => it.practiced == 0))
    expect who_is_short(mara, undertow).is_empty()
      and bookings_in(drafted(mara, undertow)).is_empty()
  })
}

// Bo can't do Tuesdays, and Mara and Cy each have something else on one Thursday.
fn with_clashes() -> Troupe {
  troupe = gather_for_show()
  Troupe { mara, theo, bo, cy, echo, .. } = troupe
  bo.client.send(Server.busy.add(weekly([2], "18:00", "20:00")))
  mara.client.send(Server.busy.add(once(4, "18:00", "19:00")))
  _ = booked(theo, echo, on_march(11, "18:30", "19:30"), [cy])
  troupe
}

test "a draft calls the essential dancers, and just the free ones who are still short" {
  play(() => {
    Troupe { mara, undertow, .. } = with_clashes()
    expect drafted(mara, undertow).listed() == [
      "2 18 Finale: Ann Cy Di",
      "2 19 Finale: Ann Cy Di",
      "4 18 leader_not_free",
      "4 19 Prelude: Ann Bo Cy",
      "9 18 nobody_short",
      "9 19 nobody_short",
      "11 18 Finale: Bo Di",
      "11 19 Finale: Bo Di",
    ]
  })
}

// Chicago's clocks skip from 2:00 to 3:00 on March 14.
test "a time stays empty if it has begun, the clocks skip it or no section can go ahead" {
  play(() => {
    Troupe { mara, ann, bo, di, undertow, .. } = gather_for_show()
    set_zone(director(), "America/Chicago")
    for member in [ann, bo, di] {
      member.client.send(Server.busy.add(once(14, "03:59", "04:00")))
    }

    set_clock(march(14), "06:00")  // It's midnight there, and the show is past.
    night = Outline {
      ..usual_outline(),
      first_day: march(14),
      last_day: march(14),
      weekdays: [7],
      from: time_at("00:00"),
      to: time_at("04:00"),
    }

    expect drafted(mara, undertow, night).listed() == [
      "14 0 has_begun",
      "14 1 Finale: Ann Bo Cy Di",
      "14 2 clocks_skip",
      "14 3 none_can_go_ahead",
    ]
  })
}

test "a draft holds nobody's time, so of it and a rival booking exactly one succeeds" {
  play(() => {
    Troupe { mara, theo, cy, undertow, echo, .. } = gather_for_show()
    schedule = drafted(mara, undertow)
    simulate(only: [], () => {
      (hers, his) = tasks.all(
        () => mara.client.post_call(Server.booking.book_all(bookings_in(schedule), "")),
        () => theo.client.post_call(
          Server.booking.book(echo, on_march(9, "18:30", "19:00"), [cy.id], in_studio)
        ),
      )

      count = mara.client.send(Server.rehearsals.of_piece(undertow)).size
      if hers.status() == 200 {
        expect his.contains("Cy is in another rehearsal then.") and count == 5
      } else {
        expect hers.contains("March 9, 2027 at 18:00: Cy") and his.status() == 200 and count == 0
      }
    })
  })
}

test "a draft needs a current piece, and some times before its show" {
  play(() => {
    Troupe { mara, undertow, .. } = gather_for_show()
    for (outline, why) in [
      (Outline { ..usual_outline(), last_day: march(13) }, "The last day can't be after the show."),
      (
        Outline { ..usual_outline(), first_day: march(13) },
        "The last day can't be before the first.",
      ),
      (
        Outline { ..usual_outline(), first_day: march(12) },
        "None of those dates is on a day that you ticked.",
      ),
      (
        Outline { ..usual_outline(), to: time_at("18:45") },
        "No rehearsal of that length fits in those hours.",
      ),
      (
        Outline { ..usual_outline(), to: time_at("18:00") },
        "The hours have to end after they start, by midnight.",
      ),
      (Outline { ..usual_outline(), weekdays: [] }, "Choose at least one day of the week."),
    ] {
      expect drafted(mara, undertow, outline) fails e and e.message == why
    }

    mara.client.send(Server.pieces.set_archived(undertow, true))
    expect drafted(mara, undertow) fails e and e.message == "That piece is archived."
  })
}

// Every day from March 1, with an hour for each time, until midnight.
fn daily(days: Int, from: Str) -> Outline {
  Outline {
    ..usual_outline(),
    last_day: march(1).plus_days(days - 1) else panic("that's in the calendar"),
    weekdays: [1, 2, 3, 4, 5, 6, 7],
    from: time_at(from),
    to: time_at("00:00"),
  }
}

test "a draft has up to 200 times" {
  play(() => {
    Troupe { mara, undertow, .. } = gather_for_show()
    set_show_day(mara, undertow, none)
    lines = drafted(mara, undertow, daily(20, "14:00")).lines
    expect lines.size == 200
    expect slot_of(lines[199]) == Slot { day: march(20), span: Span { from: 23 * 60, to: 24 * 60 } }
    for outline in [daily(67, "21:00"), daily(2_000_000, "23:00")] {
      expect drafted(mara, undertow, outline) fails e
        and e.message == "A draft can have up to 200 times, so choose fewer days or hours."
    }
  })
}

test "only a piece's choreographer drafts it or books the draft, even once she's demoted" {
  play(() => {
    Troupe { mara, theo, ann, undertow, .. } = gather_for_show()
    booking_it = Server.booking.book_all(bookings_in(drafted(mara, undertow)), "")
    for (member, kind) in [
      (ann, calls.CallErrorKind.forbidden),
      (theo, calls.CallErrorKind.not_found),
      (director(), calls.CallErrorKind.not_found),
    ] {
      expect drafted(member, undertow) fails e and e.kind == kind
      expect member.client.send(booking_it) fails e and e.kind == kind
    }

    director().client.send(Server.people.set_role(mara.id, :dancer))
    mara.client.send(Server.booking.book_all(bookings_in(drafted(mara, undertow)), ""))
    expect mara.client.send(Server.rehearsals.of_piece(undertow)).size == 5
  })
}

// ## Through the page

fn open_usual_draft(mara: Member, undertow: Str) -> BrowserTab {
  tab = mara.client.open_tab("/pieces/{undertow}")
  draft_as_usual(tab)
  tab
}

fn draft_as_usual(tab: BrowserTab) {
  tab.click("Draft a schedule")
  expect tab.value("First day") == "2027-03-01" and tab.value("Last day") == "2027-03-12"
  tab.click("Tue")
  tab.click("Thu")
  tab.type("From", "18:00")
  tab.type("To", "20:30")
  tab.type("Place", "Studio A")
  tab.click("Draft")
}

test "a draft is booked by one press, once, whatever the network does" with test_tabs {
  play(() => {
    Troupe { mara, undertow, .. } = gather_for_show()
    tab = open_usual_draft(mara, undertow)
    expect tab.is_visible("8 times, 5 filled · Studio A")
      and tab.is_visible("Nobody would be short.")

    // A place that hasn't been drafted isn't the one that's shown.
    tab.type("Place", "The loft")
    tab.set_network(each(:ok, :lost_request(1), :lost_reply(1), :repeat(5s)))
    tab.click("Book 5 rehearsals")
    wait(45s)
    expect tab.is_visible("Nobody is short, counting what's booked.")
    expect tab.count(css(".rehearsals td", text: "Studio A")) == 5
    expect mara.client.send(Server.rehearsals.of_piece(undertow)).size == 5
    expect open_usual_draft(mara, undertow).is_disabled("Nothing to book")
  })
}

test "a draft shows its lines and who would be short, which unticking alone changes"
    with test_tabs {
  play(() => {
    Troupe { mara, undertow, .. } = with_clashes()
    tab = open_usual_draft(mara, undertow)
    expect tab.texts(css(".schedule h3"))
      == ["Tue, Mar 2", "Thu, Mar 4", "Tue, Mar 9", "Thu, Mar 11"]
    lines = tab.texts(css(".lines li"))
    nobody = "Empty: no free dancer is short in a section that can go ahead."
    expect lines == [
      "6:00 PM – 7:00 PM · Finale Di ★, Ann, Cy",
      "7:00 PM – 8:00 PM · Finale Di ★, Ann, Cy",
      "6:00 PM – 7:00 PM Empty: you aren't free.",
      "7:00 PM – 8:00 PM · Prelude Ann ★, Bo, Cy",
      "6:00 PM – 7:00 PM {nobody}",
      "7:00 PM – 8:00 PM {nobody}",
      "6:00 PM – 7:00 PM · Finale Di ★, Bo",
      "7:00 PM – 8:00 PM · Finale Di ★, Bo",
    ]

    duet = "Duet: Bo and Cy short 90 min each"
    expect tab.texts(css(".still-short p")) == [duet]
    tab.click("Tue, Mar 2, 7:00 PM – 8:00 PM: Finale")
    expect tab.texts(css(".still-short p")) == [duet, "Finale: Ann and Cy short 60 min each"]
    expect tab.texts(css(".lines li")) == lines and tab.count(css(".lines :checked")) == 4
    tab.click("Book 4 rehearsals")
    expect who_is_short(mara, undertow) == ["Duet: Bo 90, Cy 90", "Finale: Ann 60, Cy 60"]
  })
}

test "a stale draft books nothing, and can be unticked or drafted again" with test_tabs {
  play(() => {
    Troupe { mara, theo, cy, undertow, echo, .. } = gather_for_show()
    tab = open_usual_draft(mara, undertow)
    _ = booked(theo, echo, on_march(9, "18:30", "19:00"), [cy])
    wait(2m)
    tab.click("Book 5 rehearsals")
    refusal =
      "Nothing was booked. Tuesday, March 9, 2027 at 6:00 PM: Cy is in another rehearsal then."
    expect tab.is_visible(refusal)
    expect mara.client.send(Server.rehearsals.of_piece(undertow)).is_empty()

    tab.click("Tue, Mar 9, 6:00 PM – 7:00 PM: Duet")
    if each(true, false) {
      expect tab.texts(css(".still-short p")) == ["Duet: Bo and Cy short 30 min each"]
      tab.click("Book 4 rehearsals")
      expect who_is_short(mara, undertow) == ["Duet: Bo 30, Cy 30"]
    } else {
      tab.click("Draft again")
      expect tab.is_checked("Tue, Mar 9, 7:00 PM – 8:00 PM: Duet") and not tab.is_visible(refusal)
      tab.click("Book 5 rehearsals")
      expect who_is_short(mara, undertow).is_empty()
    }
  })
}

// Her title for the section is given as she wrote it, though it looks like a time and a
// placeholder.
test "a refusal writes its time as the lines do, in the reader's format" with test_tabs {
  (language, start) = each(("en-US", "6:00 PM"), ("en-GB", "18:00"))
  play(() => {
    Troupe { mara, ann, bo, cy, undertow, duet, .. } = gather_for_show()
    mara.client.open_tab("/", browser: "laptop").close()  // This signs that browser in.
    tab = open_blank_tab(browser: "laptop")
    tab.set_language(language)
    tab.visit("/pieces/{undertow}")
    draft_as_usual(tab)
    expect tab.texts(css(".lines li"))[4].starts_with("{start} – ")
    tab.click(css(".lines input[aria-label*='4'][aria-label$='Duet']"))
    recast(mara, undertow, duet, section_for(`18:00 {time}`, 90, [ann, bo, cy]))
    tab.click("Book 4 rehearsals")
    expect tab.is_visible(
      "Nothing was booked. Tuesday, March 9, 2027 at {start}: 18:00 \{time} can't be booked without Ann."
    )
  })
}

test "the form says why it's refused, forgets a past show, and is only the choreographer's"
    with test_tabs {
  play(() => {
    Troupe { mara, ann, undertow, .. } = gather_for_show()
    tab = open_usual_draft(mara, undertow)
    tab.type("Last day", "2027-03-13")
    tab.click("Draft")
    expect tab.is_visible("The last day can't be after the show.") and tab.count(css(".lines")) == 0
    tab.close()

    own = ann.client.open_tab("/pieces/{undertow}")
    expect not own.is_visible("Draft a schedule")
    own.visit("/pieces/{undertow}/schedule")
    expect own.is_visible("Only this piece's choreographer can do that.")

    set_show_day(mara, undertow, march(1).plus_days(-1))
    expect mara.client.open_tab("/pieces/{undertow}/schedule").value("Last day") == ""
  })
}

test "a draft tells namesakes apart" with test_tabs {
  play(() => {
    Troupe { mara, bo, undertow, duet, .. } = gather_for_show()
    _ = mara.client.send(Server.people.invite("Bo", "bo.k@example.org", :dancer))
    bos = mara.client.send(Server.sections.roster(undertow))
      .filter(it => it.name == "Bo")
      .map(it => it.id)
    recast(mara, undertow, duet, SectionDetails { ..section_for("Duet", 600, [bo]), dancers: bos })
    tab = open_usual_draft(mara, undertow)
    expect tab.texts(css(".lines small"))[0] == "Bo (bo@example.com) ★, Bo (bo.k@example.org)"
    expect tab.has_text(
      css(".still-short"),
      "Duet: Bo (bo@example.com) and Bo (bo.k@example.org) short",
    )
  })
}

test "on a phone, a new draft comes into view, and nothing in it is cut off" with test_tabs {
  play(() => {
    Troupe { mara, undertow, .. } = with_clashes()
    tab = open_usual_draft(mara, undertow)
    tab.resize(360, 640)
    tab.click("Draft again")
    expect 60.0 < tab.bounding_box(css(".schedule hgroup")).y < 320.0
    expect not tab.overflows_horizontally(css("main"))
  })
}
