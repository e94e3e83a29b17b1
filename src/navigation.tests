import test_tabs { BrowserTab, css }
import server/scenarios
import ../share/times { on_march }
import ./helpers { booked }
import ./main { play }
import ./troupe { Troupe, director, gather_for_show }

with scenarios, test_tabs

test "Calls opens Your calls, and is then the current link" {
  play(() => {
    Troupe { mara, ann, .. } = gather_for_show()
    for (member, address) in [
      (copy ann, "/week"),
      (copy ann, "/pieces"),
      (copy ann, "/account"),
      (copy mara, "/plan"),
      (copy mara, "/people"),
    ] {
      tab = member.client.open_tab(address)
      tab.click(css("header nav a", text: "Calls"))
      expect tab.texts(css("h1")) == ["Your calls"]
      expect tab.texts(css("header nav [aria-current=page]")) == ["Calls"]
      tab.close()
    }
  })
}

// A link that isn't here fails the tests below, until it's added.
table heading_for(label: Str) -> Str? {
  "Calls"     => "Your calls"
  "Your week" => "Your week"
  "Plan"      => "Plan a rehearsal"
  "Pieces"    => "Pieces"
  "People"    => "People"
  else        => none
}

fn expect_screen_for(tab: BrowserTab, label: Str) {
  expect tab.texts(css("h1")).first() == heading_for(label)
  expect tab.texts(css("header nav [aria-current=page]")) == [label]
}

test "every link in the navigation opens its screen, from every screen" {
  set_time_limit(3m)
  play(() => {
    Troupe { mara, ann, di, undertow, finale, .. } = gather_for_show()
    id = booked(mara, finale, on_march(2, "18:00", "19:00"), [ann, di])
    is_dancer = each(true, false)
    var addresses: List<Text> = [
      "/",
      "/week",
      "/pieces",
      "/account",
      "/pieces/{undertow}",
      "/rehearsals/{id}",
    ]
    if not is_dancer {
      addresses += ["/plan", "/people", "/pieces/{undertow}/schedule"]
    }

    tab = (if is_dancer { ann } else { mara }).client.open_tab("/")
    labels = tab.texts(css("header nav a"))
    expect labels.size == if is_dancer { 3 } else { 5 }
    for address in addresses {
      for label in labels {
        tab.visit(address)
        expect tab.count(css("a:not([href])")) == 0
        tab.click(css("header nav a", text: label))
        expect_screen_for(tab, label)
      }
    }
  })
}

test "Tab reaches every link in the navigation, and each opens by Enter or by a tap on a phone" {
  set_time_limit(3m)
  play(() => {
    tab = director().client.open_tab("/account")
    is_phone = each(false, true)
    if is_phone { tab.resize(390, 800) }

    for i, label in tab.texts(css("header nav a")) {
      link = css("header nav a", text: label)
      tab.visit("/account")
      tab.focus(css(".brand"))
      for _ in 0..=i { tab.press("tab") }

      expect tab.is_focused(link)
      if is_phone { tab.tap(link) } else { tab.press("enter") }
      expect_screen_for(tab, label)
    }
  })
}
