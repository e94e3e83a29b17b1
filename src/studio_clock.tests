import test_tabs
import server/scenarios
import ../share/times { Slot, hours, march, on_date, on_march }
import ./busy
import ./helpers { attend, booked, set_clock, set_zone, weekly }
import ./main { play }
import ./planner
import ./rehearsals
import ./troupe { Troupe, director, gather }

fn moment(text: Str) -> Moment { time.parse(text) else panic("that isn't a moment") }

fn shown(zone_name: Str, utc: Str) -> Text {
  WallTime { day, minute } = reading(zone_name, moment(utc))
  "{day} {minute / 60}:{(minute % 60).zero_pad(2)}"
}

// In 2027, Chicago goes forward at 2:00 on March 14, and back at 2:00 on November 7. Santiago goes
// back at the midnight that ends April 3, and Lord Howe goes back by half an hour on April 4.
test shown {
  "America/Chicago", "2027-03-14T05:59:59Z"     => "2027-03-13 23:59"
  "America/Chicago", "2027-03-14T07:59:59Z"     => "2027-03-14 1:59"
  "America/Chicago", "2027-03-14T08:00:00Z"     => "2027-03-14 3:00"
  "America/Chicago", "2027-03-15T05:00:00Z"     => "2027-03-15 0:00"
  "America/Chicago", "2027-11-07T06:00:00Z"     => "2027-11-07 1:00"
  "America/Chicago", "2027-11-07T06:30:00Z"     => "2027-11-07 1:30"
  "America/Chicago", "2027-11-07T07:00:00Z"     => "2027-11-07 1:59"
  "America/Chicago", "2027-11-07T07:30:00Z"     => "2027-11-07 1:59"
  "America/Chicago", "2027-11-07T08:00:00Z"     => "2027-11-07 2:00"
  "America/Chicago", "2127-07-01T17:00:00Z"     => "2127-07-01 12:00"
  "America/Santiago", "2027-04-04T03:30:00Z"    => "2027-04-03 23:59"
  "America/Santiago", "2027-04-04T04:00:00Z"    => "2027-04-04 0:00"
  "Australia/Lord_Howe", "2027-04-03T15:10:00Z" => "2027-04-04 1:59"
  "Australia/Lord_Howe", "2027-04-03T15:40:00Z" => "2027-04-04 2:10"
}

fn skipped_hours(zone_name: Str, day: Str) -> Text {
  spans = skipped_on(zone_name, on_date(day))
  spans.map(it => "{it.from} to {it.to}").join(", ")
}

test skipped_hours {
  "America/Chicago", "2027-03-13"     => ""
  "America/Chicago", "2027-03-14"     => "120 to 180"
  "America/Chicago", "2027-03-15"     => ""
  "America/Chicago", "2027-11-07"     => ""
  "America/Chicago", "0000-01-01"     => ""
  "America/Chicago", "9999-12-31"     => ""
  "America/Santiago", "2027-09-05"    => "0 to 60"
  "America/Nuuk", "2027-03-27"        => "1380 to 1440"
  "Australia/Lord_Howe", "2027-10-03" => "120 to 150"
  "Pacific/Apia", "2011-12-30"        => "0 to 1440"
}

test "at each zone's changes in 2027, the clock never goes back, and only jumps what's skipped" {
  for name in tzdata.names() {
    var at = moment("2027-01-01T00:00:00Z")
    while load(name).next_change(at) is some(change) and time.date(change).year == 2027 {
      at = change
      readings = List.filled_by(12, i => reading(name, change + 15m * (i - 2)))
      for i in 1..readings.size {
        (earlier, later) = (readings[i - 1], readings[i])
        passed = time.days_between(earlier.day, later.day) * 1440 + later.minute - earlier.minute
        skipped = earlier.day.through(later.day).flat_map(day => skipped_on(name, day))
        expect 0 <= passed <= 15 or passed == 15 + skipped.sum(it => it.length())
      }
    }
  }
}

// ## In a scene

fn gather_in(zone_name: Str) -> Troupe {
  set_zone(director(), zone_name)
  gather()
}

test "a class and a rehearsal keep their hours when the clocks go forward" with scenarios {
  play(() => {
    Troupe { theo, ann, solo, .. } = gather_in("America/Chicago")
    ann.client.send(Server.busy.add(weekly([7], "10:00", "11:00")))
    expect booked(theo, solo, on_march(each(7, 14), "10:59", "12:00"), [ann]) fails e
      and e.message == "Ann is busy then."
    id = booked(theo, solo, on_march(14, "11:00", "12:00"), [ann])
    set_clock(march(14), "15:59")  // That's 10:59 in Chicago.
    expect attend(theo, id, [(ann, 60)]) fails e
      and e.message == "You can record attendance once the rehearsal has begun."
    set_clock(march(14), "16:00")
    attend(theo, id, [(ann, 60)])
  })
}

test "no rehearsal is offered or booked over the hour that the clocks skip"
    with scenarios, test_tabs {
  play(() => {
    Troupe { theo, ann, solo, .. } = gather_in("America/Chicago")
    for (from, to) in [("01:00", "04:00"), ("01:00", "02:01"), ("02:59", "04:00")] {
      expect booked(theo, solo, on_march(14, from, to), [ann]) fails e
        and e.message == "The clocks go forward then, so choose a time before or after that."
    }

    tab = theo.client.open_tab("/plan?day=2027-03-14&from=90")
    expect tab.is_visible("The clocks go forward then, so choose a time before or after that.")
    expect tab.is_disabled("Book Solo")
    _ = booked(theo, solo, on_march(14, "01:00", "02:00"), [ann])
    _ = booked(theo, solo, on_march(14, "03:00", "04:00"), [ann])
  })
}

test "the week's map leaves out the times that would run into a skipped hour" with scenarios {
  play(() => {
    // Nuuk skips from 23:00 to midnight.
    plan = gather_in("America/Nuuk").theo.client.send(Server.planner.plan(march(27), 600, 120, ""))
    closed = plan.week.flat_map(outlook => {
      outlook.openings.filter(it => it.best is none).map(it => (outlook.day, Int(it.from)))
    })

    expect closed == [(march(27), 21 * 60 + 30)]
  })
}

test "a rehearsal that has begun isn't upcoming again when the clocks go back" with scenarios {
  play(() => {
    set_clock(on_date("2027-11-06"), "12:00")
    Troupe { theo, ann, solo, .. } = gather_in("America/Chicago")
    sunday = on_date("2027-11-07")
    id = booked(theo, solo, Slot { day: sunday, span: hours("01:15", "01:45") }, [ann])
    set_clock(sunday, "07:05")  // It's 1:05 for the second time.
    expect theo.client.send(Server.rehearsals.one(id)).status is :unrecorded
    attend(theo, id, [(ann, 30)])
  })
}
