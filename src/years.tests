// A day that isn't in the studio's current year is written with its own.
import test_tabs { css }
import time { Date }
import server/scenarios { move_clock }
import ../share/times { Slot, hours }
import ./account { signed_in }
import ./attendance { attend }
import ./booking { booked }
import ./busy { BusyDetails, once }
import ./main { play }
import ./troupe { Member, Season, begin_season }

with scenarios, test_tabs

fn on_date(text: Str) -> Date { Date.parse(text) else panic("that isn't a date") }

fn evening_of(day: Str) -> Slot { Slot { day: on_date(day), span: hours("18:00", "19:00") } }

fn busy_on(day: Str) -> BusyDetails {
  BusyDetails { ..once(1, "18:00", "19:00", "Exam"), first_day: on_date(day) }
}

// Months outlast a session, so everyone has to sign in again afterward.
fn move_clock_to(moment: Str) {
  move_clock((time.parse(moment) else panic("that isn't a moment")) - Clock.now())
}

test "a busy time in another year is listed with that year" {
  play(() => {
    ann = begin_season().ann
    for day in ["2027-03-15", "2028-02-15"] { ann.client.send(Server.busy.add(busy_on(day))) }

    expect ann.client.open_tab("/week").texts(css(".busy-times small"))
      == ["Mon, Mar 15, 6:00 PM – 7:00 PM", "Tue, Feb 15, 2028, 6:00 PM – 7:00 PM"]
  })
}

test "a rehearsal has its year until that year comes, and again once it's over" {
  play(() => {
    Season { mara, ann, di, undertow, finale, .. } = begin_season()
    first = booked(mara, finale, evening_of("2027-12-30"), [ann, di])
    second = booked(mara, finale, evening_of("2028-01-04"), [ann, di])
    written: List<Text> = ["Thu, Dec 30, 6:00 PM – 7:00 PM", "Tue, Jan 4, 2028, 6:00 PM – 7:00 PM"]

    tab = ann.client.open_tab("/")
    expect tab.texts(css(".upcoming b")) == ["Dec 30", "Jan 4, 2028"]
    tab.visit("/pieces/{undertow}?tab=rehearsals")
    expect tab.texts(css(".row-link")) == written
    for i, id in [first, second] {
      tab.visit("/rehearsals/{id}")
      expect tab.is_visible(written[i])
    }

    tab.close()
    move_clock_to("2028-01-01T09:00:00Z")
    attend(Member { ..mara, client: signed_in("Mara") }, first, [(di, 60)])
    later = signed_in("Ann").open_tab("/")
    expect later.texts(css(".missed b")) == ["Dec 30, 2027"]
    expect later.texts(css(".upcoming b")) == ["Jan 4"]
    expect later.is_visible("Tue, Jan 4, 6:00 PM – 7:00 PM")
  })
}
