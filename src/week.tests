import test_tabs { css }
import server/scenarios { wait }
import ../share/times { march, on_march }
import ./booking
import ./busy { BusyDetails }
import ./helpers { booked, once, set_clock, weekly }
import ./main { play }
import ./troupe { Troupe, dancer, gather }

with scenarios, test_tabs

test "a dancer enters a weekly class, changes it, deletes it and brings it back" {
  play(() => {
    tab = dancer("Ann").client.open_tab("/week")
    tab.click("Busy on Tue, Mar 2 at 2:00 PM")
    tab.type("What is it?", "Chemistry")
    tab.click("Every week")
    tab.click("Thu")
    tab.type("To", "13:00")
    tab.click("Save")
    expect tab.has_text(css("dialog"), "It has to end after it starts, by midnight.")
    tab.type("To", "15:30")
    tab.click("Save")
    expect tab.texts(css(".busy-times small"))
      == ["Every Tue and Thu from Tue, Mar 2, 2:00 PM – 3:30 PM"]
    expect tab.texts(css(".entry b")) == ["Chemistry", "Chemistry"]

    tab.click("Edit Chemistry")
    tab.type("Last day (optional)", "2027-03-10")
    tab.click("Save")
    tab.click("A week later")
    expect tab.count(css(".entry")) == 1
    tab.click("Delete Chemistry")
    expect tab.count(css(".entry")) == 0
    tab.click("Undo")
    expect tab.count(css(".entry")) == 1
  })
}

test "a trip covers whole days" {
  play(() => {
    tab = dancer("Ann").client.open_tab("/week")
    tab.click("New busy time")
    tab.click("All day")
    tab.type("First day", "2027-03-05")
    tab.type("Last day (optional)", "2027-03-06")
    tab.click("Save")
    expect tab.texts(css(".busy-times small")) == ["Fri, Mar 5 to Sat, Mar 6, all day"]
    expect tab.texts(css(".entry small")) == ["All day", "All day"]
  })
}

test "the calendar has just the dancer's own times and calls, each in its place" {
  play(() => {
    Troupe { mara, ann, bo, cy, opening, duet, .. } = gather()
    ann.client.send(Server.busy.add(once(2, "06:00", "08:00", "Rowing")))
    bo.client.send(Server.busy.add(once(2, "10:00", "11:00", "Dentist")))
    _ = booked(mara, opening, on_march(3, "14:00", "16:00"), [ann])
    _ = booked(mara, duet, on_march(4, "14:00", "16:00"), [bo, cy])
    mara.client.send(Server.booking.cancel(booked(mara, opening, on_march(5, "14:00", "16:00"), [
      ann,
    ])))
    tab = ann.client.open_tab("/week")
    expect tab.texts(css(".entry b")) == ["Rowing", "Opening"]

    // Rowing stretches the calendar to the 16 hours from 6:00.
    expect tab.attribute(css(".entry:has(a)"), "style") == "top: 50%; height: 12.5%; left: 0%;"
  })
}

test "the calendar moves by weeks, and only offers the days that aren't over" {
  play(() => {
    tab = dancer("Ann").client.open_tab("/week")
    expect tab.texts(css(".calendar > p b")) == [1, 2, 3, 4, 5, 6, 7].map(day => "Mar {day}")
    tab.click("A week later")
    tab.click("A week later")
    expect tab.texts(css(".calendar > p b"))[0] == "Mar 15"
    tab.visit("/week?from=2027-03-02")
    tab.click("A week earlier")
    expect tab.is_disabled("Busy on Sun, Feb 28 at 2:00 PM")

    tab.click("Busy on Mon, Mar 1 at 2:00 PM")
    tab.click("Every week")
    tab.click("Sun")
    tab.click("Save")
    expect tab.texts(css(".busy-times small"))
      == ["Every Mon and Sun from Mon, Mar 1, 2:00 PM – 3:00 PM"]
    expect tab.texts(css(".entry b")) == ["Busy"]
  })
}

test "each block on the calendar opens its own busy time or rehearsal" {
  play(() => {
    Troupe { mara, ann, opening, .. } = gather()
    id = booked(mara, opening, on_march(2, "20:00", "21:00"), [ann])
    ann.client.send(Server.busy.add(weekly([5, 3], "10:00", "11:00", "Lab")))
    ann.client.send(Server.busy.add(once(2, "20:00", "23:30", "Shift")))
    tab = ann.client.open_tab("/week")
    expect tab.texts(css(".busy-times small"))[0].starts_with("Every Wed and Fri")

    // The shift stretches the day to midnight, and the rehearsal lies on top of it.
    expect tab.attribute(css(".entry:has(a)"), "style") == "top: 75%; height: 6.25%; left: 20%;"
    tab.click(css(".entry b", text: "Shift"))
    expect tab.value("What is it?") == "Shift"
    tab.click("Cancel")
    tab.click("Delete Shift")
    wait(1m)
    expect tab.texts(css(".entry b")) == ["Opening", "Lab", "Lab"]
    tab.click(css(".entry a"))
    expect tab.address() == "/rehearsals/{id}"
  })
}

test "a busy time on the calendar can be opened until it's over, and then isn't offered" {
  play(() => {
    ann = dancer("Ann").client
    (details, is_over) = each(
      (once(1, "10:00", "11:00", "Lab"), true),
      (BusyDetails { ..weekly([1], "10:00", "11:00", "Lab"), last_day: march(2) }, true),
      (once(3, "08:00", "09:00", "Lab"), false),
      (weekly([1], "10:00", "11:00", "Lab"), false),
    )

    ann.send(Server.busy.add(details))
    set_clock(march(3), "09:00")
    tab = ann.open_tab("/week?from=2027-03-01")
    expect tab.is_disabled(css(".entry button")) == is_over
    if is_over { return }
    tab.click(css(".entry button"))
    expect tab.value("What is it?") == "Lab"
  })
}

test "a busy time can be saved after its hours are cleared and it's made all day" {
  play(() => {
    tab = dancer("Ann").client.open_tab("/week")
    tab.click("New busy time")
    tab.type("From", "")
    tab.click("All day")
    tab.click("Save")
    expect tab.texts(css(".busy-times small")) == ["Mon, Mar 1, all day"]
  })
}

type FormStep = clear_from | clear_to | end_too_soon | switch_all_day | switch_weekly
type FormSteps = List<FormStep> where it.size <= 8

test "whatever was typed on the way, a busy time saves just what it shows" (steps: FormSteps) {
  play(() => {
    tab = dancer("Ann").client.open_tab("/week")
    tab.click("New busy time")
    for step in steps {
      match step {
        :switch_all_day => tab.click("All day")
        :switch_weekly => tab.click("Every week")
        _ if tab.is_checked("All day") => {}
        :clear_from => tab.type("From", "")
        :clear_to => tab.type("To", "")
        :end_too_soon => tab.type("To", "00:30")
      }
    }

    days = if tab.is_checked("Every week") { "Every Mon from Mon, Mar 1" } else { "Mon, Mar 1" }
    hours = if tab.is_checked("All day") { "all day" } else { "2:00 PM – 3:00 PM" }
    if not tab.is_checked("All day") {
      tab.type("From", "14:00")
      tab.type("To", "15:00")
    }

    tab.click("Save")
    expect tab.texts(css(".busy-times small")) == ["{days}, {hours}"]
  })
}

test "on a phone, the list of busy times has all of a weekly one's hours" {
  play(() => {
    ann = dancer("Ann").client
    ann.send(Server.busy.add(BusyDetails {
      ..weekly([1, 3, 5], "10:00", "11:30"),
      last_day: march(31),
    }))

    tab = ann.open_tab("/week")
    tab.resize(360, 700)
    expect not tab.overflows_horizontally(css(".busy-times small"))
  })
}

test "busy times that overlap a call hide none of its hours" {
  play(() => {
    Troupe { mara, ann, opening, .. } = gather()
    _ = booked(mara, opening, on_march(1, "10:00", "11:00"), [ann])
    starts: List<Text> = each(["10:15"], ["09:00"], ["09:00", "10:00", "10:15", "10:30"])
    for from in starts { ann.client.send(Server.busy.add(once(1, from, "12:00"))) }

    tab = ann.client.open_tab("/week")
    tab.resize(each(360, 1280), 700)
    expect tab.texts(css(".entry:last-child small")) == ["10:00 AM – 11:00 AM"]
    expect not tab.overflows_horizontally(css(".entry a small"))
    tab.click(css(".entry a small"))
    expect tab.address().starts_with("/rehearsals/")
  })
}
