import test_tabs { css }
import server/scenarios
import ../share/times { on_march }
import ./booking { booked }
import ./busy { once }
import ./main { play }
import ./troupe { Troupe, dancer, gather }

with scenarios, test_tabs

test "a dancer enters a weekly class, changes it, deletes it and brings it back" {
  play(() => {
    tab = dancer("Ann").client.open_tab("/week")
    tab.click("Busy on Tue, Mar 2 at 2:00 PM")
    tab.type("What is it?", "Chemistry")
    tab.click("Every week")
    tab.click("Thu")
    tab.type("To", "13:00")
    tab.click("Save")
    expect tab.has_text(css("dialog"), "It has to end after it starts, by midnight.")
    tab.type("To", "15:30")
    tab.click("Save")
    expect tab.texts(css(".busy-times small"))
      == ["Every Tue and Thu from Tue, Mar 2, 2:00 PM – 3:30 PM"]
    expect tab.texts(css(".entry b")) == ["Chemistry", "Chemistry"]

    tab.click("Edit Chemistry")
    tab.type("Last day (optional)", "2027-03-10")
    tab.click("Save")
    tab.click("A week later")
    expect tab.count(css(".entry")) == 1
    tab.click("Delete Chemistry")
    expect tab.count(css(".entry")) == 0
    tab.click("Undo")
    expect tab.count(css(".entry")) == 1
  })
}

test "a trip covers whole days" {
  play(() => {
    tab = dancer("Ann").client.open_tab("/week")
    tab.click("New busy time")
    tab.click("All day")
    tab.type("First day", "2027-03-05")
    tab.type("Last day (optional)", "2027-03-06")
    tab.click("Save")
    expect tab.texts(css(".busy-times small")) == ["Fri, Mar 5 to Sat, Mar 6, all day"]
    expect tab.texts(css(".entry small")) == ["All day", "All day"]
  })
}

test "the calendar has just the dancer's own times and calls, each in its place" {
  play(() => {
    Troupe { mara, ann, bo, cy, opening, duet, .. } = gather()
    ann.client.send(Server.busy.add(once(2, "06:00", "08:00", "Rowing")))
    bo.client.send(Server.busy.add(once(2, "10:00", "11:00", "Dentist")))
    _ = booked(mara, opening, on_march(3, "14:00", "16:00"), [ann])
    _ = booked(mara, duet, on_march(4, "14:00", "16:00"), [bo, cy])
    mara.client.send(Server.booking.cancel(booked(mara, opening, on_march(5, "14:00", "16:00"), [
      ann,
    ])))
    tab = ann.client.open_tab("/week")
    expect tab.texts(css(".entry b")) == ["Rowing", "Opening"]

    // Rowing stretches the calendar to the 16 hours from 6:00.
    expect tab.attribute(css(".entry:has(a)"), "style") == "top: 50%; height: 12.5%; left: 0%;"
  })
}
