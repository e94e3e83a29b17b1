import test_tabs { css, open_tab }
import server/scenarios { TestClient, anonymous, checkpoint }
import ../share/times { on_march }
import ./account
import ./helpers { booked, booked_seen_by, recast, section_for, warnings_for }
import ./logins { id_of, invited, mailed_code, signed_in }
import ./main { play }
import ./people
import ./reset
import ./troupe { Troupe, director, gather, invitee }
import ./booking

test "a director invites a choreographer, demotes them, and disables them"
    with scenarios, test_tabs {
  play(() => {
    (office, since) = (signed_in("admin").open_tab("/people"), checkpoint())
    office.click("Invite someone")
    office.type("Their name", "ann")
    office.type("Their email", "ann@example.com")
    office.type("Their role", "choreographer")
    office.click("Invite")
    anonymous().send(Server.reset.set_password(mailed_code("ann", since), "a-password"))

    ann = signed_in("ann")
    expect ann.send(Server.people.list()).size == 2
    office.click("Change ann@example.com")
    office.click("Make dancer")
    expect ann.send(Server.people.list()) fails e and e.kind is :forbidden
    office.click("Change ann@example.com")
    office.click("Disable")
    office.click("Cancel")
    expect ann.send(Server.people.list()) fails e and e.kind is :forbidden
    office.click("Change ann@example.com")
    office.click("Disable")
    office.click("Disable them")
    expect ann.send(Server.people.list()) fails e and e.kind is :signed_out
    office.click("Change ann@example.com")
    office.click("Enable")
    expect signed_in("ann").send(Server.account.me()).name == "ann"
  })
}

test "a choreographer invites a dancer, and only the director can withdraw that"
    with scenarios, test_tabs {
  play(() => {
    tab = invited("Mara", :choreographer).0.open_tab("/people")
    tab.click("Invite someone")
    expect tab.texts(css("dialog option")) == ["dancer"]
    tab.type("Their name", "Di")
    tab.type("Their email", "di@example.com")
    tab.click("Invite")
    expect tab.is_visible("di@example.com") and not tab.is_visible("Change di@example.com")

    office = signed_in("admin").open_tab("/people")
    office.click("Change di@example.com")
    office.click("Withdraw invitation")
    expect not office.is_visible("di@example.com")
  })
}

test "a choreographer can't give a role, or disable anyone" with scenarios {
  play(() => {
    ((ann, _), _, _) =
      (invited("ann", :choreographer), invited("bo", :choreographer), invited("cy"))
    inviting = Server.people.invite("cy", "cy@example.com", :choreographer)
    expect ann.send(inviting) fails e and e.kind is :forbidden
    for person in ann.send(Server.people.list()) {
      expect ann.send(Server.people.set_disabled(person.id, true)) fails e and e.kind is :forbidden
    }
  })
}

test "a director can disable another, even the first, but not themselves" with scenarios {
  play(() => {
    ((ann, ann_id), first) = (invited("ann", :director), signed_in("admin"))
    ann.send(Server.people.set_disabled(id_of(ann, "admin"), true))
    expect first.send(Server.people.list()) fails e and e.kind is :signed_out
    expect ann.send(Server.people.set_disabled(ann_id, true)) fails e and e.kind is :forbidden
  })
}

test "someone who has left can't be called, and doesn't hold on to their dancers" with scenarios {
  play(() => {
    Troupe { mara, theo, ann, bo, opening, solo, .. } = gather()
    tuesday = on_march(2, "16:00", "17:00")
    _ = booked(theo, solo, tuesday, [ann])
    for id in [theo.id, bo.id] {
      signed_in("admin").send(Server.people.set_disabled(id, true))
    }

    expect booked(mara, opening, tuesday, [ann, bo]) fails e
      and e.message == "Bo has left the company."
    signed_in("admin").send(Server.people.set_disabled(bo.id, false))
    _ = booked(mara, opening, tuesday, [ann, bo])
  })
}

test "a dancer whose invitation is withdrawn has left, and their calls stand"
    with scenarios, test_tabs {
  play(() => {
    Troupe { mara, ann, bo, cy, di, undertow, finale, .. } = gather([:finale])
    eve = invitee("Eve", "eve@example.com")
    recast(mara, undertow, finale, section_for("Finale", 120, [di], [ann, bo, cy, eve]))
    _ = booked(mara, finale, on_march(2, "18:00", "19:00"), [ann, bo, cy, di, eve])
    without_eve = booked(mara, finale, on_march(3, "18:00", "19:00"), [ann, bo, cy, di])
    expect booked_seen_by(mara, undertow) == ["Di 120, Ann 120, Bo 120, Cy 120, Eve 60"]

    director().client.send(Server.people.withdraw(eve.id))
    expect booked_seen_by(mara, undertow) == ["Di 120, Ann 120, Bo 120, Cy 120, Eve 0"]
    expect warnings_for(mara) == ["Mar 2: Eve can no longer come."]
    tab = mara.client.open_tab("/plan?day=2027-03-04&from=1080")
    expect tab.is_visible("Undertow · 4 of 5 free · 120 min already booked")
    expect tab.texts(css(".offer .away")) == ["Eve left the company"]

    refusal = "Eve has left the company."
    expect booked(mara, finale, on_march(4, "18:00", "19:00"), [di, eve]) fails e
      and e.message == refusal
    expect mara.client.send(Server.booking.call(without_eve, eve.id)) fails e
      and e.message == refusal
  })
}
