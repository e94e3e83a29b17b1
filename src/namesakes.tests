// Telling apart people who have the same name.
import test_tabs { css }
import server/scenarios { wait }
import ./account { joined_at, signed_in }
import ./attendance { practice_seen_by }
import ./main { play }
import ./people
import ./pieces { titled }
import ./troupe { Member, choreographer, dancer }

with scenarios, test_tabs

fn newcomer(name: Str, address: Str) -> Member {
  client = joined_at(name, address)
  everyone = signed_in("admin").send(Server.people.list())
  Member {
    id: (everyone.first_where(it => it.email == address) else panic("not listed")).id,
    client,
  }
}

test "a choreographer tells two Anns apart by their addresses, from casting to the sheet" {
  play(() => {
    (mara, _, bo) = (choreographer("Mara"), dancer("Ann"), dancer("Bo"))
    second = newcomer("ann", "ann.k@example.org")
    (ann, ann_k) = ("Ann (ann@example.com)", "ann (ann.k@example.org)")
    piece = mara.client.send(Server.pieces.add(titled("Undertow")))

    tab = mara.client.open_tab("/pieces/{piece}")
    tab.click("New section")
    tab.type("Title", "Opening")
    tab.press_in("Who dances in it", "arrowdown")
    expect tab.texts(css("[role=option]")) == [
      ann,
      ann_k,
      "Bo (bo@example.com)",
      "Director (admin@example.com)",
      "Mara (mara@example.com)",
    ]
    for (typed, found) in [("ann@", ann), ("ann.k", ann_k), ("Bo", "Bo (bo@example.com)")] {
      tab.type("Who dances in it", typed)
      expect tab.texts(css("[role=option]")) == [found]
      tab.click(css("[role=option]"))
    }

    expect tab.texts(css(".ticks label")) == [ann, ann_k, "Bo"]
    tab.click("{ann} is essential")
    tab.click("Add the section")

    tab.visit("/plan")
    tab.click("Book Opening")
    expect tab.texts(css(".ticks label")) == ["{ann} ★", ann_k, "Bo"]
    tab.click("Call {ann_k}")
    tab.click("Book and call them")
    tab.click("Call {ann_k}")

    wait(9h)
    tab.reload()
    expect tab.texts(css(".sheet label")) == [ann, ann_k, "Bo"]
    tab.click("{ann_k} came")
    tab.type("Minutes for {ann_k}", "25")
    tab.click("Save attendance")
    expect practice_seen_by(second, piece) == ["ann 25"]

    for address in ["/", "/pieces/{piece}", tab.address()] {
      expect not bo.client.open_tab(address).screen().contains("@")
    }
  })
}
