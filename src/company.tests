import test_tabs
import server/scenarios
import ../share/times { WallTime, march, on_march }
import ./account
import ./helpers { booked, recast, section_for, set_clock, set_zone }
import ./logins { invited, signed_in }
import ./main { play }
import ./people
import ./rehearsals
import ./troupe { Member, Troupe, director, gather }

test "the director is asked for the time zone, which decides what time it is"
    with scenarios, test_tabs {
  play(() => {
    director = signed_in("admin")
    expect director.send(Server.account.me()).now == WallTime { day: march(1), minute: 9 * 60 }
    tab = director.open_tab("/")
    tab.click("Set the time zone")
    tab.type("Time zone", "Tokyo")
    tab.click("Asia/Tokyo")
    tab.click("Save company")
    expect not tab.is_visible("Set the time zone")
    expect director.send(Server.account.me()).now == WallTime { day: march(1), minute: 18 * 60 }
  })
}

test "only the director changes the company, and only to a zone that exists" with scenarios {
  play(() => {
    saved = details_of(State {})
    moving = Server.company.update(Edit.of(saved, CompanyDetails { ..saved, zone: "Mars/Olympus" }))
    expect invited("Mara", :choreographer).0.send(moving) fails e and e.kind is :forbidden
    expect signed_in("admin").send(moving) fails e
      and e.message == "Choose a time zone from the list."
  })
}

// It's 10:00 on the studio's clock, and 4:00 in Chicago.
test "a new time zone can't bring back a rehearsal whose people have changed since it began"
    with scenarios {
  play(() => {
    (Troupe { mara, ann, bo, cy, undertow, opening, .. }, office) = (gather(), director())
    id = booked(mara, opening, on_march(1, "10:00", "11:00"), [ann, bo])
    set_clock(march(1), "10:00")
    match each("made essential", "taken out", "leader left") {
      "made essential" =>
        recast(mara, undertow, opening, section_for("Opening", 120, [ann, cy], [bo]))
      "taken out" => recast(mara, undertow, opening, section_for("Opening", 120, [ann]))
      else => office.client.send(Server.people.set_disabled(mara.id, true))
    }

    expect set_zone(office, "America/Chicago") fails e
      and e.message.ends_with("Try again later, once that time has passed there too.")
    set_clock(march(1), "16:00")  // That's 10:00 in Chicago.
    set_zone(office, "America/Chicago")
    expect ann.client.send(Server.rehearsals.one(id)).status is :under_way
  })
}

test "a rehearsal that only began on the wrong zone's clock is upcoming again" with scenarios {
  play(() => {
    Troupe { mara, ann, opening, .. } = gather()
    id = booked(mara, opening, on_march(1, "10:00", "11:00"), [ann])
    set_clock(march(1), "10:00")
    set_zone(director(), "America/Chicago")
    expect ann.client.send(Server.rehearsals.one(id)).status is :upcoming
  })
}
