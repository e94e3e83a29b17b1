import test_tabs { css }
import server/scenarios
import ../share/times { march, on_march }
import ./booking
import ./busy
import ./helpers { attend, booked, once, set_clock, set_show_day, who_is_short }
import ./main { play }
import ./people
import ./pieces
import ./troupe { Member, Troupe, director, gather_for_show }

with scenarios

// Returns the minutes that a dancer has practiced and booked in Undertow's last section.
fn in_finale(dancer: Member, undertow: Str) -> (Int, Int) {
  own = copy dancer.client.send(Server.progress.of_piece(undertow))[2].dancers
  expect own.map(it => it.member.id) == [dancer.id]
  (own[0].practiced, own[0].booked)
}

test "a call is booked time, until the dancer is busy for any of it or leaves, or it's canceled" {
  play(() => {
    Troupe { mara, ann, bo, cy, di, undertow, finale, .. } = gather_for_show()
    id = booked(mara, finale, on_march(2, "18:00", "19:30"), [ann, bo, di])
    expect in_finale(ann, undertow) == (0, 90) and in_finale(cy, undertow) == (0, 0)

    ann.client.send(Server.busy.add(once(2, "19:30", "20:00")))
    bo.client.send(Server.busy.add(once(2, "19:29", "20:00")))
    expect who_is_short(mara, undertow)[2] == "Finale: Ann 30, Bo 120, Cy 120, Di 30"
    director().client.send(Server.people.set_disabled(di.id, true))
    expect who_is_short(mara, undertow)[2] == "Finale: Ann 30, Bo 120, Cy 120, Di 120"
    mara.client.send(Server.booking.cancel(id))
    expect in_finale(ann, undertow) == (0, 0)
  })
}

test "a roll call replaces the calls, and becomes practice when the rehearsal ends" {
  play(() => {
    Troupe { mara, ann, bo, cy, di, undertow, finale, .. } = gather_for_show()
    id = booked(mara, finale, on_march(2, "18:00", "19:30"), [ann, bo, di])
    ann.client.send(Server.busy.add(once(2, "19:00", "20:00")))
    set_clock(march(2), "18:05")
    attend(mara, id, [(ann, 90), (di, 90), (cy, 30)])
    expect [ann, bo, cy].map(it => in_finale(it, undertow)) == [(0, 90), (0, 0), (0, 30)]
    set_clock(march(2), "19:29")
    expect in_finale(ann, undertow) == (0, 90)
    set_clock(march(2), "19:30")
    expect [ann, bo, cy].map(it => in_finale(it, undertow)) == [(90, 0), (0, 0), (30, 0)]
  })
}

test "a rehearsal after the show gives nothing, unless that's moved, cleared or past" {
  play(() => {
    Troupe { mara, bo, cy, undertow, duet, .. } = gather_for_show()
    _ = booked(mara, duet, on_march(16, "18:00", "20:00"), [bo, cy])
    expect who_is_short(mara, undertow).has("Duet: Bo 90, Cy 90")
    match each("moved", "cleared", "past") {
      "moved" => set_show_day(mara, undertow, march(16))
      "cleared" => set_show_day(mara, undertow, none)
      else => {
        set_clock(march(12), "23:59")
        expect who_is_short(mara, undertow).has("Duet: Bo 90, Cy 90")
        set_clock(march(13), "00:00")
      }
    }

    expect who_is_short(mara, undertow)
      == ["Prelude: Ann 60, Bo 60, Cy 60", "Finale: Ann 120, Bo 120, Cy 120, Di 120"]
  })
}

// Bo's extra 30 minutes of Duet don't make up for Prelude.
test "what's booked is shown beside what a dancer lacks" with test_tabs {
  play(() => {
    Troupe { mara, ann, bo, cy, di, undertow, duet, finale, .. } = gather_for_show()
    _ = booked(mara, finale, on_march(2, "18:00", "19:30"), [ann, bo, di])
    _ = booked(mara, duet, on_march(3, "18:00", "20:00"), [bo, cy])
    expect ann.client.open_tab("/").texts(css(".practice small")) == [
      "0 of 60 min · 60 to go · 0 booked",
      "0 of 120 min · 120 to go · 90 booked",
      "0 of 60 min · 60 to go · 0 booked",
    ]

    tab = mara.client.open_tab("/pieces/{undertow}?tab=practice")
    expect tab.texts(css("tbody td")).chunks(7).map(cells => cells[..4].join(" | ")) == [
      "Bo | 270 min | 210 min | 90 min",
      "Cy | 270 min | 120 min | 180 min",
      "Ann | 180 min | 90 min | 90 min",
      "Di | 120 min | 90 min | 30 min",
    ]

    own = bo.client.open_tab("/pieces/{undertow}?tab=practice")
    expect own.texts(css(".booked")) == ["120 booked", "90 booked"]
  })
}

test "a piece's page tells its choreographer who is short, or that nobody is" with test_tabs {
  play(() => {
    Troupe { mara, ann, bo, cy, di, undertow, prelude, duet, finale, .. } = gather_for_show()
    _ = booked(mara, prelude, on_march(2, "17:00", "18:00"), [ann, bo, cy])
    _ = booked(mara, finale, on_march(2, "18:00", "19:30"), [ann, bo, di])
    tab = mara.client.open_tab("/pieces/{undertow}")
    expect tab.texts(css(".outlook"))
      == ["4 dancers are short in 2 sections, counting what's booked."]
    expect tab.texts(css(".short")) == [
      "Nobody is short",
      "Bo and Cy short 90 min each",
      "Cy short 120 min; Di, Ann, and Bo short 30 min each",
    ]

    expect bo.client.open_tab("/pieces/{undertow}").count(css(".outlook, .short")) == 0

    _ = booked(mara, duet, on_march(3, "18:00", "19:30"), [bo, cy])
    _ = booked(mara, finale, on_march(4, "18:00", "20:00"), [ann, bo, cy, di])
    tab.reload()
    expect tab.texts(css(".outlook")) == ["Nobody is short, counting what's booked."]
    mara.client.send(Server.pieces.set_archived(undertow, true))
    tab.reload()
    expect tab.count(css(".outlook, .short")) == 0
  })
}
