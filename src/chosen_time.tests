// The planner's fields, and the day and time that it books.
import random
import test_tabs { BrowserTab, css }
import time { Date, TimeOfDay }
import zone
import server/scenarios { wait }
import ../share/times { Slot, Span, hours, march, minute_of, on_date, on_march }
import ./helpers { booked_seen_by, set_clock }
import ./main { play }
import ./rehearsals
import ./troupe { Troupe, gather, gather_for_show }

with scenarios, test_tabs

// Books Finale from the ranking, and returns the times of all that's booked.
fn book_finale(tab: BrowserTab, troupe: Troupe) -> List<Slot> {
  tab.click("Book Finale")
  tab.click("Book and call them")
  troupe.mara.client.send(Server.rehearsals.of_piece(troupe.undertow)).map(it => it.slot)
}

test "a new start leaves the day that Plan opened on" {
  play(() => {
    troupe = gather_for_show()
    set_clock(march(1), "18:30")
    tab = troupe.mara.client.open_tab("/plan")
    expect (tab.value("Day"), tab.value("Start")) == ("2027-03-02", "17:00")
    tab.type("Start", "20:00")
    expect tab.value("Day") == "2027-03-02"
    expect book_finale(tab, troupe) == [on_march(2, "20:00", "21:00")]
  })
}

test "the day stays when its time passes" {
  play(() => {
    troupe = gather_for_show()
    set_clock(march(1), "16:58")
    tab = troupe.mara.client.open_tab("/plan")
    expect (tab.value("Day"), tab.value("Start")) == ("2027-03-01", "17:00")
    wait(4m)
    expect tab.value("Day") == "2027-03-01" and tab.is_visible("That time has already passed.")
    tab.type("Start", "18:00")
    expect book_finale(tab, troupe) == [on_march(1, "18:00", "19:00")]
  })
}

test "late replies don't alter a day that's being typed" {
  set_time_limit(2m)
  play(() => {
    troupe = gather_for_show()
    tab = troupe.mara.client.open_tab("/plan")
    tab.point_at("Day", 20.0, 18.0)  // That's the month.
    tab.pointer_down()
    tab.pointer_up()
    delay = each(200ms, 250ms)
    for key in "03202028".chars {
      tab.set_network(:late_reply(delay), only: "/_calls/", optional: true)
      tab.press("{key}")
      wait(150ms)
    }

    wait(2s)
    expect tab.value("Day") == "2028-03-20"
    written = "Mon, Mar 20, 2028, 5:00 PM – 6:00 PM"
    expect tab.texts(css("#ranking h2")) == [written]
    tab.click("Book Finale")
    expect tab.texts(css("dialog hgroup p")) == [written]
    tab.click("Cancel")
    expect book_finale(tab, troupe)
      == [Slot { day: on_date("2028-03-20"), span: hours("17:00", "18:00") }]
  })
}

test "Book waits for the ranking of the day that's shown, and for a whole day" {
  play(() => {
    troupe = gather_for_show()
    tab = troupe.mara.client.open_tab("/plan")
    tab.set_network(:late_reply(5s), only: "2027-03-04")
    tab.type("Day", "2027-03-04")
    wait(1s)
    expect tab.is_visible("Mon, Mar 1, 5:00 PM – 6:00 PM") and tab.is_disabled("Book Finale")
    wait(5s)
    expect tab.is_visible("Thu, Mar 4, 5:00 PM – 6:00 PM") and tab.is_enabled("Book Finale")

    tab.type("Day", "")
    wait(2m)
    expect tab.value("Day") == "" and tab.is_disabled("Book Finale")
    tab.type("Day", "2027-03-04")
    expect book_finale(tab, troupe) == [on_march(4, "17:00", "18:00")]
  })
}

test "a week later is counted from Day, even while the map is behind" {
  play(() => {
    tab = gather_for_show().mara.client.open_tab("/plan")
    tab.set_network(:late_reply(5s), only: "2027-03-20")
    tab.type("Day", "2027-03-20")
    tab.click("A week later")
    wait(10s)
    expect tab.value("Day") == "2027-03-27" and tab.is_visible("Sat, Mar 27, 5:00 PM – 6:00 PM")
  })
}

test "the fields follow the address, and a link to Plan opens it afresh" {
  play(() => {
    tab = gather_for_show().mara.client.open_tab("/plan?day=2027-03-20&from=1200&length=50")
    fields = ["Day", "Start", "Length"]
    expect fields.map(it => tab.value(it)) == ["2027-03-20", "20:00", "50"]
    tab.click("Plan")
    expect fields.map(it => tab.value(it)) == ["2027-03-01", "17:00", "60"]
    tab.back()
    expect fields.map(it => tab.value(it)) == ["2027-03-20", "20:00", "50"]
    expect tab.is_visible("Sat, Mar 20, 8:00 PM – 8:50 PM") and tab.is_enabled("Book Finale")
  })
}

test "a length that would run past midnight is booked until midnight" {
  play(() => {
    troupe = gather([:finale])
    tab = troupe.mara.client.open_tab("/plan?day=2027-03-02")
    tab.type("Start", "23:30")
    expect tab.value("Length") == "60" and tab.is_enabled("Book Finale")
    expect tab.texts(css("#ranking h2")) == ["Tue, Mar 2, 11:30 PM – 12:00 AM"]
    expect book_finale(tab, troupe)
      == [Slot { day: march(2), span: Span { from: 23 * 60 + 30, to: 24 * 60 } }]
    expect booked_seen_by(troupe.mara, troupe.undertow) == ["Di 30, Ann 30, Bo 30, Cy 30"]
  })
}

// ## Drawn runs

// What Mara has entered, as the fields hold it. A field that she has emptied is "".
data Entered { day: Text, start: Text }

type Move =
  | day
  | no_day
  | start
  | no_start
  | length
  | map
  | slow_network
  | short_pause
  | long_pause
  | reload

const days: List<Date> = [march(1), march(2), march(4), march(20)]
const starts: List<Text> = ["08:00", "17:00", "20:00"]

// Gives the heading of the ranking or the dialog that goes with the fields.
fn heading_for(tab: BrowserTab) -> Text? {
  day = try Date.parse(tab.value("Day"))
  start = day.start_of_day()
    + Duration.from_ms(minute_of(try TimeOfDay.parse(tab.value("Start"))) * 60_000)
  end = start + 1m * try tab.value("Length").to_int()
  "{zone.format("%a, %b %-d, %-I:%M %p", start)} – {zone.format("%-I:%M %p", end)}"
}

// The runs begin just before Plan's first time passes, and before midnight.
test "whatever she does and however late the replies, Book is for the time that she entered" {
  set_time_limit(5m)
  seed = each(0..6)
  play(() => {
    mara = gather_for_show().mara
    set_clock(march(1), if seed % 2 == 0 { "16:58" } else { "23:58" })
    tab = mara.client.open_tab("/plan")
    var entered = Entered { day: tab.value("Day"), start: tab.value("Start") }
    var rng = random.new(seed), times_offered = 0
    for _ in 0..60 {
      match Move.all[rng.below(Move.all.size)] {
        :day => {
          entered.day = "{days[rng.below(days.size)]}"
          tab.type("Day", entered.day)
        }
        :no_day => {
          entered.day = ""
          tab.type("Day", "")
        }
        :start => {
          entered.start = starts[rng.below(starts.size)]
          tab.type("Start", entered.start)
        }
        :no_start => {
          entered.start = ""
          tab.type("Start", "")
        }
        :length => tab.type("Length", if rng.below(2) == 0 { "30 min" } else { "90 min" })
        :map => {
          cell = css(".week-map > button:last-child")  // That's the last day's 9:30 PM.
          label = tab.name_of(cell)
          day = march(1).through(march(31)).first_where(it => label.contains("Mar {it.day},"))
            else panic("the map has left March")
          entered = Entered { day: "{day}", start: "21:30" }
          tab.click(cell)
        }
        :slow_network =>
          tab.set_network(:late_reply(3s), only: "/_calls/planner/plan", optional: true)
        :short_pause => wait(1s)
        :long_pause => wait(1m)
        :reload => if entered.day != "" and entered.start != "" {
          tab.set_network(:ok)
          tab.reload()
        }
      }

      expect Entered { day: tab.value("Day"), start: tab.value("Start") } == entered
      if tab.is_enabled("Book Finale") {
        times_offered += 1
        tab.click("Book Finale")
        expect tab.texts(css("dialog hgroup p")).first() == heading_for(tab)
        tab.click("Cancel")
      }
    }

    expect times_offered > 0
  })
}
