// The planner's fields, and the day and time that it books.
import test_tabs { BrowserTab, css }
import time { Date }
import server/scenarios { move_clock, wait }
import ../share/times { Slot, hours, on_march }
import ./main { play }
import ./rehearsals
import ./troupe { Season, begin_season }

with scenarios, test_tabs

// Books Finale from the ranking, and returns the times of all that's booked.
fn book_finale(tab: BrowserTab, season: Season) -> List<Slot> {
  tab.click("Book Finale")
  tab.click("Book and call them")
  season.mara.client.send(Server.rehearsals.of_piece(season.undertow)).map(it => it.slot)
}

test "a new start leaves the day that Plan opened on" {
  play(() => {
    season = begin_season()
    move_clock(9h + 30m)
    tab = season.mara.client.open_tab("/plan")
    expect (tab.value("Day"), tab.value("Start")) == ("2027-03-02", "17:00")
    tab.type("Start", "20:00")
    expect tab.value("Day") == "2027-03-02"
    expect book_finale(tab, season) == [on_march(2, "20:00", "21:00")]
  })
}

test "the day stays when its time passes" {
  play(() => {
    season = begin_season()
    move_clock(7h + 58m)
    tab = season.mara.client.open_tab("/plan")
    expect (tab.value("Day"), tab.value("Start")) == ("2027-03-01", "17:00")
    wait(4m)
    expect tab.value("Day") == "2027-03-01" and tab.is_visible("That time has already passed.")
    tab.type("Start", "18:00")
    expect book_finale(tab, season) == [on_march(1, "18:00", "19:00")]
  })
}

test "late replies don't alter a day that's being typed" {
  set_time_limit(2m)
  play(() => {
    season = begin_season()
    tab = season.mara.client.open_tab("/plan")
    tab.point_at("Day", 20.0, 18.0)  // That's the month.
    tab.pointer_down()
    tab.pointer_up()
    delay = each(200ms, 250ms)
    for key in "03202028".chars {
      tab.set_network(:late_reply(delay), only: "/_calls/", optional: true)
      tab.press("{key}")
      wait(150ms)
    }

    wait(2s)
    expect tab.value("Day") == "2028-03-20"
    expect book_finale(tab, season) == [
      Slot { day: Date.of(2028, 3, 20) else panic("no such day"), span: hours("17:00", "18:00") },
    ]
  })
}

test "Book waits for the ranking of the day that's shown, and for a whole day" {
  play(() => {
    season = begin_season()
    tab = season.mara.client.open_tab("/plan")
    tab.set_network(:late_reply(5s), only: "2027-03-04")
    tab.type("Day", "2027-03-04")
    wait(1s)
    expect tab.is_visible("Mon, Mar 1, 5:00 PM – 6:00 PM") and tab.is_disabled("Book Finale")
    wait(5s)
    expect tab.is_visible("Thu, Mar 4, 5:00 PM – 6:00 PM") and tab.is_enabled("Book Finale")

    tab.type("Day", "")
    wait(2m)
    expect tab.value("Day") == "" and tab.is_disabled("Book Finale")
    tab.type("Day", "2027-03-04")
    expect book_finale(tab, season) == [on_march(4, "17:00", "18:00")]
  })
}
