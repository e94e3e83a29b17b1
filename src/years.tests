// A day that isn't in the studio's current year is written with its own.
import test_tabs { css }
import server/scenarios
import ../share/times { Slot, hours, on_date }
import ./busy { BusyDetails }
import ./helpers { attend, booked, once, recast, section_for, set_clock, set_show_day, set_zone }
import ./logins { signed_in }
import ./main { play }
import ./troupe { Member, Troupe, director, gather_for_show }

with scenarios, test_tabs

fn evening_of(day: Str) -> Slot { Slot { day: on_date(day), span: hours("18:00", "19:00") } }

fn busy_on(day: Str) -> BusyDetails {
  BusyDetails { ..once(1, "18:00", "19:00", "Exam"), first_day: on_date(day) }
}

test "a busy time in another year is listed with that year" {
  play(() => {
    ann = gather_for_show().ann
    for day in ["2027-03-15", "2028-02-15"] { ann.client.send(Server.busy.add(busy_on(day))) }

    expect ann.client.open_tab("/week").texts(css(".busy-times small"))
      == ["Mon, Mar 15, 6:00 PM – 7:00 PM", "Tue, Feb 15, 2028, 6:00 PM – 7:00 PM"]
  })
}

test "a rehearsal has its year until that year comes, and again once it's over" {
  play(() => {
    Troupe { mara, ann, di, undertow, finale, .. } = gather_for_show()
    first = booked(mara, finale, evening_of("2027-12-30"), [ann, di])
    second = booked(mara, finale, evening_of("2028-01-04"), [ann, di])
    written: List<Text> = ["Thu, Dec 30, 6:00 PM – 7:00 PM", "Tue, Jan 4, 2028, 6:00 PM – 7:00 PM"]

    tab = ann.client.open_tab("/")
    expect tab.texts(css(".upcoming b")) == ["Dec 30", "Jan 4, 2028"]
    tab.visit("/pieces/{undertow}?tab=rehearsals")
    expect tab.texts(css(".row-link")) == written
    for i, id in [first, second] {
      tab.visit("/rehearsals/{id}")
      expect tab.is_visible(written[i])
    }

    tab.close()
    set_clock(on_date("2028-01-01"), "09:00")
    attend(Member { ..mara, client: signed_in("Mara") }, first, [(di, 60)])
    later = signed_in("Ann").open_tab("/")
    expect later.texts(css(".missed b")) == ["Dec 30, 2027"]
    expect later.texts(css(".upcoming b")) == ["Jan 4"]
    expect later.is_visible("Tue, Jan 4, 6:00 PM – 7:00 PM")
  })
}

// Whether each day of February in this text is followed by the year 2028.
fn years_in(text: Str) -> List<Bool> {
  text.split_text("Feb").list()[1..].map(it => it.cut(',').1?.starts_with(" 2028") == true)
}

// The studio's zone, the day and time in UTC, and whether it's 2028 there. In the last two, UTC and
// the reader are in the other year.
const clocks: List<(Text, Text, Text, Bool)> = [
  ("UTC", "2027-03-01", "10:00", false),
  ("Pacific/Auckland", "2027-12-31", "11:30", true),
  ("America/Chicago", "2028-01-01", "05:30", false),
]

test "every screen and refusal gives a day's year, just if the studio is in another" {
  set_time_limit(3m)
  (zone, day, clock, is_2028) = clocks[each(0..clocks.size)]
  play(() => {
    troupe = gather_for_show()
    Troupe { ann, bo, di, undertow, finale, .. } = troupe
    set_zone(director(), zone)
    set_show_day(troupe.mara, undertow, on_date("2028-02-25"))
    id = booked(troupe.mara, finale, evening_of("2028-02-15"), [ann, di])
    bo.client.send(Server.busy.add(busy_on("2028-02-15")))
    trip = BusyDetails { ..busy_on("2028-02-16"), last_day: on_date("2028-02-17") }
    troupe.mara.client.send(Server.busy.add(trip))
    set_clock(on_date(day), clock)

    mara = Member { ..troupe.mara, client: signed_in("Mara") }
    tab = mara.client.open_tab("/pieces/{undertow}/schedule")
    tab.type("First day", "2028-02-21")
    tab.click("Mon")
    tab.click("Draft")
    var texts: List<Text> = [tab.screen()]
    for address in [
      "/",
      "/week?from=2028-02-14",
      "/pieces",
      "/pieces/{undertow}?tab=rehearsals",
      "/rehearsals/{id}",
      "/plan?day=2028-02-14",
    ] {
      tab.visit(address)
      texts.push(tab.screen())
    }

    tab.click("Book Finale")
    texts += tab.texts(css("dialog"))
    for cast in [
      section_for("Finale", 120, [di, bo], [ann]),
      section_for("Finale", 120, [], [bo]),
    ] {
      recast(mara, undertow, finale, cast) catch refusal { texts.push(refusal.message) }
    }

    expect texts.size == 10
    for text in texts { expect Set.of(years_in(text)).keys() == [not is_2028] }
  })
}
