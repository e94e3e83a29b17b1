// Releasing dancers from one rehearsal.
import calls { CallErrorKind, Edit }
import tasks
import test_tabs { BrowserTab, css }
import server/scenarios { kill, start, wait }
import ../share/times { march, on_march }
import ./agenda
import ./booking
import ./busy
import ./helpers {
  at_most, attend, booked, called_to, in_studio, once, practice_seen_by, recast, saved_section,
  section_for, set_clock,
}
import ./main { play }
import ./people
import ./pieces
import ./planner
import ./progress
import ./rehearsals
import ./sections
import ./troupe { Member, Troupe, director, gather }
import ./week

with scenarios

const all_four: List<Text> = ["Di", "Ann", "Bo", "Cy"]

// Mara calls all of Finale for March 2 and March 4, from 18:00 to 19:00. This returns those ids
// too.
fn with_two_evenings() -> (Troupe, Text, Text) {
  troupe = gather([:finale, :echo])
  Troupe { mara, ann, bo, cy, di, finale, .. } = troupe
  tuesday = booked(mara, finale, on_march(2, "18:00", "19:00"), [ann, bo, cy, di])
  thursday = booked(mara, finale, on_march(4, "18:00", "19:00"), [ann, bo, cy, di])
  (troupe, tuesday, thursday)
}

fn release(leader: Member, id: Str, dancers: [Member]) {
  leader.client.send(Server.booking.release(id, dancers.map(it => it.id)))
}

// Returns the ids of the rehearsals in someone's calls, which have to be those in their week.
fn calls_of(member: Member) -> List<Text> {
  ids = member.client.send(Server.agenda.mine()).upcoming.map(it => it.id)
  entries = member.client.send(Server.week.mine(none)).flat_map(it => it.entries)
  expect entries.filter(it => it.is_rehearsal).map(it => it.id) == ids
  ids
}

// Returns each dancer's booked and short minutes, and Finale's figure in the ranking for March 11.
fn standing(mara: Member, undertow: Str) -> (List<Text>, Int) {
  finale = copy mara.client.send(Server.progress.of_piece(undertow))[0]
  plan = mara.client.send(Server.planner.plan(march(11), 18 * 60, 60, ""))
  (finale.dancers.map(it => "{it.member.name} {it.booked} {it.short}"), plan.offers[0].need)
}

test "it's as if a released dancer had never been called, until they're called again" {
  play(() => {
    (Troupe { mara, cy, undertow, finale, .. }, tuesday, thursday) = with_two_evenings()
    (before, cast) = (standing(mara, undertow), saved_section(mara, undertow, finale))
    expect before == (["Di 120 0", "Ann 120 0", "Bo 120 0", "Cy 120 0"], 0)

    release(mara, tuesday, [cy])
    expect called_to(mara, tuesday) == ["Di", "Ann", "Bo"] and called_to(mara, thursday) == all_four
    rest = mara.client.send(Server.rehearsals.uncalled(tuesday))
    expect rest.map(it => (it.member.name, it.is_free)) == [("Cy", true)]
    expect calls_of(cy) == [thursday] and saved_section(mara, undertow, finale) == cast
    expect standing(mara, undertow) == (["Di 120 0", "Ann 120 0", "Bo 120 0", "Cy 60 60"], 60)

    mara.client.send(Server.booking.call(tuesday, cy.id))
    expect called_to(mara, tuesday) == all_four and calls_of(cy) == [tuesday, thursday]
    expect standing(mara, undertow) == before
  })
}

test "another choreographer can have a released dancer's time" {
  play(() => {
    (Troupe { mara, theo, cy, echo, .. }, tuesday, _) = with_two_evenings()
    (overlapping, taken) = (on_march(2, "18:30", "19:30"), "Cy is in another rehearsal then.")
    expect booked(theo, echo, overlapping, [cy]) fails e and e.message == taken
    release(mara, tuesday, [cy])
    _ = booked(theo, echo, overlapping, [cy])
    expect mara.client.send(Server.booking.call(tuesday, cy.id)) fails e and e.message == taken

    // If Cy comes anyway, only the first half hour is left to give.
    set_clock(march(2), "20:00")
    expect attend(mara, tuesday, [(cy, 31)]) fails e and e.message == at_most("Cy", "30 minutes")
  })
}

test "a released dancer isn't absent, and can still be marked present" with test_tabs {
  play(() => {
    (Troupe { mara, ann, bo, cy, di, undertow, .. }, tuesday, _) = with_two_evenings()
    release(mara, tuesday, [bo])
    set_clock(march(2), "19:00")
    attend(mara, tuesday, [(ann, 60), (cy, 60), (di, 60)])
    expect bo.client.open_tab("/").texts(css(".missed .badge")) == ["Not called · 60 min"]
    attend(mara, tuesday, [(ann, 60), (bo, 60), (cy, 60), (di, 60)])
    expect practice_seen_by(bo, undertow) == ["Bo 60"]
  })
}

test "only its own choreographer releases anyone, and only while a rehearsal is upcoming" {
  play(() => {
    (Troupe { mara, theo, bo, .. }, tuesday, thursday) = with_two_evenings()
    for (member, kind) in [
      (theo, CallErrorKind.not_found),
      (bo, CallErrorKind.forbidden),
      (director(), CallErrorKind.not_found),
    ] {
      expect release(member, tuesday, [bo]) fails e and e.kind == kind
    }

    mara.client.send(Server.booking.cancel(thursday))
    set_clock(march(2), "18:00")
    for id in [tuesday, thursday] {
      expect release(mara, id, [bo]) fails e
        and e.message == "That rehearsal has begun, or has been canceled."
      expect called_to(mara, id) == all_four
    }
  })
}

test "she can release someone once she's demoted, with the piece archived, or at the last minute" {
  play(() => {
    (Troupe { mara, bo, undertow, .. }, tuesday, _) = with_two_evenings()
    match each("demoted", "archived", "17:59") {
      "demoted" => director().client.send(Server.people.set_role(mara.id, :dancer))
      "archived" => mara.client.send(Server.pieces.set_archived(undertow, true))
      else => set_clock(march(2), "17:59")
    }

    release(mara, tuesday, [bo])
    expect called_to(mara, tuesday) == ["Di", "Ann", "Cy"]
  })
}

test "releasing someone who isn't called does nothing, and a release outlasts a restart and a recast" {
  play(() => {
    (Troupe { mara, theo, ann, bo, cy, di, undertow, finale, .. }, tuesday, _) = with_two_evenings()
    release(mara, tuesday, [bo])
    after_one = mara.client.send(Server.rehearsals.one(tuesday))
    expect after_one.called.map(it => it.name) == ["Di", "Ann", "Cy"]
    mara.client.send(
      Server.booking.release(tuesday, each([bo.id], [bo.id, bo.id, theo.id, "nobody"], []))
    )
    kill()
    start([])
    recast(mara, undertow, finale, section_for("Finale", 90, [di], [ann, bo, cy]))
    expect mara.client.send(Server.rehearsals.one(tuesday)) == after_one
  })
}

test "a release is refused whole if it has an essential dancer, or would leave nobody called" {
  play(() => {
    (Troupe { mara, theo, ann, bo, cy, di, echo, .. }, tuesday, _) = with_two_evenings()
    expect release(mara, tuesday, [bo, di]) fails e
      and e.message == "Di is essential to Finale, so can't be released."
    expect called_to(mara, tuesday) == all_four

    id = booked(theo, echo, on_march(3, "18:00", "19:00"), [ann, cy])
    nobody_left = "Nobody would be left in this rehearsal. Call someone else first, or cancel it."
    expect release(theo, id, [ann, cy]) fails e and e.message == nobody_left
    release(theo, id, [ann])
    expect release(theo, id, [cy]) fails e and e.message == nobody_left
    expect called_to(theo, id) == ["Cy"]
  })
}

test "a choreographer who releases herself still leads the rehearsal" {
  play(() => {
    (Troupe { mara, di, undertow, finale, .. }, tuesday, thursday) = with_two_evenings()
    recast(mara, undertow, finale, section_for("Finale", 120, [di], [mara]))
    mara.client.send(Server.booking.call(tuesday, mara.id))
    release(mara, tuesday, [mara])
    expect called_to(mara, tuesday) == ["Di"] and calls_of(mara) == [tuesday, thursday]
  })
}

// ## At the same moment

test "of two releases that would leave nobody between them, exactly one succeeds" {
  play(() => {
    (Troupe { theo, ann, cy, echo, .. }, _, _) = with_two_evenings()
    id = booked(theo, echo, on_march(3, "18:00", "19:00"), [ann, cy])
    simulate(only: [], () => {
      (first, second) = tasks.all(
        () => theo.client.post_call(Server.booking.release(id, [ann.id])),
        () => theo.client.post_call(Server.booking.release(id, [cy.id])),
      )

      if first.status() == 200 {
        expect second.contains("Nobody would be left") and called_to(theo, id) == ["Cy"]
      } else {
        expect first.contains("Nobody would be left") and called_to(theo, id) == ["Ann"]
      }
    })
  })
}

test "a dancer who is released, made essential and booked by another at once has one call then" {
  play(() => {
    (Troupe { mara, theo, ann, bo, cy, di, undertow, finale, echo, .. }, tuesday, _) =
      with_two_evenings()
    was = saved_section(mara, undertow, finale).details
    needing_cy = Edit.of(was, section_for("Finale", 120, [cy, di], [ann, bo]))
    rival = Server.booking.book(echo, on_march(2, "18:30", "19:30"), [cy.id], in_studio)
    simulate(only: [], () => {
      (_, recasting, booking) = tasks.all(
        () => mara.client.post_call(Server.booking.release(tuesday, [cy.id])),
        () => mara.client.post_call(Server.sections.update(finale, needing_cy)),
        () => theo.client.post_call(rival),
      )

      listed = cy.client.send(Server.agenda.mine()).upcoming.map(it => it.section)
      if recasting.status() == 200 {
        expect booking.contains("Cy is in another rehearsal") and listed == ["Finale", "Finale"]
      } else {
        expect recasting.contains("Cy isn't free") and listed == ["Echo", "Finale"]
      }
    })
  })
}

// ## Through the page

fn make_busy(dancers: [Member]) {
  for member in dancers {
    member.client.send(Server.busy.add(once(2, "18:30", "20:00")))
  }
}

fn shown_as_called(tab: BrowserTab) -> List<Text> { tab.texts(css(".called .dancer")) }

test "a dancer who is released moves to the other list, and can be called back" with test_tabs {
  play(() => {
    (Troupe { mara, cy, .. }, tuesday, _) = with_two_evenings()
    (tab, own) = (mara.client.open_tab("/rehearsals/{tuesday}"), cy.client.open_tab("/"))
    expect tab.texts(css(".called li"))
      == ["Di ★ Essential, so can't be released", "Ann Release", "Bo Release", "Cy Release"]
    tab.click("Release Cy")
    expect shown_as_called(tab) == ["Di ★", "Ann", "Bo"]
    expect tab.texts(css(".uncalled li")) == ["Cy Free then Call"]
    wait(5s)
    expect own.texts(css(".upcoming .date-tile b")) == ["Mar 4"]
    tab.click("Call Cy")
    expect shown_as_called(tab) == ["Di ★", "Ann", "Bo", "Cy"] and not tab.is_visible("Not called")
  })
}

test "one press releases those whom the warning names, whatever the network does" with test_tabs {
  play(() => {
    (Troupe { mara, ann, bo, .. }, tuesday, thursday) = with_two_evenings()
    make_busy([ann, bo])
    tab = mara.client.open_tab("/rehearsals/{tuesday}")
    expect tab.texts(css(".alert")) == ["Ann and Bo can no longer come."]
    tab.set_network(each(:ok, :lost_request(1), :lost_reply(1), :repeat(5s)))
    tab.click("Release them")
    wait(45s)
    expect shown_as_called(tab) == ["Di ★", "Cy"] and tab.count(css(".alert")) == 0
    expect tab.texts(css(".uncalled li")) == ["Ann Not free then", "Bo Not free then"]
    expect called_to(mara, thursday) == all_four
    for member in [mara, ann, bo] {
      expect member.client.send(Server.agenda.mine()).upcoming.all(it => it.conflicts.is_empty())
    }
  })
}

test "the press doesn't release a dancer whom the warning hadn't named yet" with test_tabs {
  play(() => {
    (Troupe { mara, ann, bo, .. }, tuesday, _) = with_two_evenings()
    make_busy([ann])
    tab = mara.client.open_tab("/rehearsals/{tuesday}")
    tab.set_network(:offline)
    make_busy([bo])
    expect tab.texts(css(".alert")) == ["Ann can no longer come."]
    tab.click("Release them")
    tab.set_network(:ok)
    wait(45s)
    expect shown_as_called(tab) == ["Di ★", "Bo", "Cy"]
    expect tab.texts(css(".alert")) == ["Bo can no longer come."]
  })
}

test "the press releases a dancer who has left, but an essential one stays in the warning"
    with test_tabs {
  play(() => {
    (Troupe { mara, bo, di, .. }, tuesday, _) = with_two_evenings()
    make_busy([di])
    director().client.send(Server.people.set_disabled(bo.id, true))
    tab = mara.client.open_tab("/rehearsals/{tuesday}")
    expect tab.texts(css(".alert")) == ["Di (essential) and Bo can no longer come."]
    tab.click("Release those who aren't essential")
    expect shown_as_called(tab) == ["Di ★", "Ann", "Cy"]
    expect tab.texts(css(".conflicts")) == ["Di (essential) can no longer come."]
  })
}

test "if the warning names everyone called, the press says why it's refused" with test_tabs {
  play(() => {
    (Troupe { theo, ann, cy, echo, .. }, _, _) = with_two_evenings()
    id = booked(theo, echo, on_march(2, "19:00", "20:00"), [ann, cy])
    make_busy([ann, cy])
    tab = theo.client.open_tab("/rehearsals/{id}")
    tab.click("Release them")
    expect tab.screen().contains("Nobody would be left in this rehearsal.")
    expect shown_as_called(tab) == ["Ann", "Cy"]
  })
}

test "only the choreographer is offered a release, until the rehearsal begins or is canceled"
    with test_tabs {
  play(() => {
    (Troupe { mara, bo, .. }, tuesday, thursday) = with_two_evenings()
    make_busy([bo])
    own = bo.client.open_tab("/rehearsals/{tuesday}")
    expect own.is_visible("You're busy then. Talk to Mara.")
      and not own.screen().contains("Release")
    own.close()

    mara.client.send(Server.booking.cancel(thursday))
    set_clock(march(2), "18:00")
    tab = mara.client.open_tab("/rehearsals/{tuesday}")
    expect tab.is_visible("Bo can no longer come.") and not tab.screen().contains("Release")
    tab.visit("/rehearsals/{thursday}")
    expect tab.is_visible("Canceled") and not tab.screen().contains("Release")
  })
}
