import test_tabs
import server/scenarios
import ../share/times { WallTime, march }
import ./account { signed_in }
import ./main { play }
import ./people { invited }

test "the director is asked for the time zone, which decides what time it is"
    with scenarios, test_tabs {
  play(() => {
    director = signed_in("admin")
    expect director.send(Server.account.me()).now == WallTime { day: march(1), minute: 9 * 60 }
    tab = director.open_tab("/")
    tab.click("Set the time zone")
    tab.type("Time zone", "Tokyo")
    tab.click("Asia/Tokyo")
    tab.click("Save company")
    expect not tab.is_visible("Set the time zone")
    expect director.send(Server.account.me()).now == WallTime { day: march(1), minute: 18 * 60 }
  })
}

test "only the director changes the company, and only to a zone that exists" with scenarios {
  play(() => {
    saved = details_of(State {})
    moving = Server.company.update(Edit.of(saved, CompanyDetails { ..saved, zone: "Mars/Olympus" }))
    expect invited("Mara", :choreographer).0.send(moving) fails e and e.kind is :forbidden
    expect signed_in("admin").send(moving) fails e
      and e.message == "Choose a time zone from the list."
  })
}
