// The example in README.md, step by step. If this has to change, so does that.
import test_tabs { BrowserTab, css, open_tab }
import server/scenarios { checkpoint }
import ../share/times { march }
import ./helpers { set_clock }
import ./logins { address_of, mailed_code, sign_in_by_form }
import ./main { play }

with scenarios, test_tabs

fn add_section(tab: BrowserTab, title: Str, minutes: Str, dancers: [Str]) {
  tab.click("New section")
  tab.type("Title", title)
  tab.type("Minutes each dancer needs", minutes)
  for name in dancers {
    tab.type("Who dances in it", name)
    tab.click(css("[role=option]", text: "{name} ({address_of(name)})"))
  }

  tab.click("Ann is essential")
  tab.click("Add the section")
}

test "the README's example runs from an empty server" {
  play(() => {
    (tab, since) = (open_tab("/"), checkpoint())
    sign_in_by_form(tab, "admin", "a-password")
    tab.click("Set the time zone")
    tab.type("Time zone", "London")
    tab.click("Europe/London")
    tab.click("Save company")

    tab.click("People")
    for name in ["Ann", "Bo", "Cy"] {
      tab.click("Invite someone")
      tab.type("Their name", name)
      tab.type("Their email", address_of(name))
      tab.click("Invite")
    }

    tab.click("Pieces")
    tab.click("New piece")
    tab.type("Title", "Undertow")
    tab.click("Start the piece")
    add_section(tab, "Opening", "80", ["Ann", "Bo", "Cy"])
    add_section(tab, "Duet", "90", ["Ann", "Cy"])

    bo = open_tab("/reset#{mailed_code("Bo", since)}", browser: "private")
    bo.type("Password", "a-password")
    bo.click("Set password")
    bo.click("Sign in with it")
    sign_in_by_form(bo, "Bo", "a-password")
    bo.click("Your week")
    bo.click("New busy time")
    bo.click("All day")
    bo.click("Save")

    tab.click("Plan")
    tab.type("Day", "2027-03-02")
    expect tab.texts(css(".offer h3")) == ["Opening", "Duet"]
    expect tab.texts(css(".need b")) == ["240", "180"]
    tab.type("Day", "2027-03-01")
    tab.type("Start", "09:03")
    tab.type("Length", "15 min")
    expect tab.texts(css(".offer h3")) == ["Duet", "Opening"]
    expect tab.texts(css(".need b")) == ["180", "160"]
    expect tab.texts(css(".offer .away")) == ["Bo busy"]
    tab.click("Book Duet")
    tab.click("Book and call them")
    expect tab.texts(css(".called .dancer")) == ["Ann ★", "Cy"]

    set_clock(march(1), "09:03")
    tab.reload()
    tab.click("Ann came")
    tab.click("Save attendance")

    set_clock(march(1), "09:18")
    tab.click("Undertow")
    tab.click("Practice")
    expect tab.texts(css("tbody td")).chunks(6).map(cells => "{cells[0]} {cells[5]}")
      == ["Cy 0 / 90", "Ann 15 / 90", "Bo –"]
  })
}
