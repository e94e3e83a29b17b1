import test_tabs { css, open_tab }
import server/scenarios { TestClient, anonymous }
import ./account { join_by_form, joined }
import ./main { play }
import ./people { invited }

pub fn titled(title: Title) -> PieceDetails { PieceDetails { title, music: "", show_day: none } }

test "a choreographer starts a piece, and a dancer can't" with scenarios, test_tabs {
  play(() => {
    tab = invited("Mara", :choreographer).0.open_tab("/pieces")
    tab.click("New piece")
    tab.type("Title", "Undertow")
    tab.click("Start the piece")
    tab.click("Pieces")
    expect tab.texts(css(".piece h2")) == ["Undertow"]

    ann = joined("Ann")
    expect not ann.open_tab("/pieces").is_visible("New piece")
    expect ann.send(Server.pieces.add(titled("Mine"))) fails e and e.kind is :forbidden
    expect ann.send(Server.pieces.list()).is_empty()
    expect anonymous().send(Server.pieces.list()) fails e and e.kind is :signed_out
  })
}

test "a sign-out clears every tab" with scenarios, test_tabs {
  play(() => {
    tab = open_tab("/pieces")
    join_by_form(tab, "Ann")
    expect tab.is_visible("Ann")
    open_tab("/pieces").click("Sign out")
    expect tab.is_visible("Sign in") and not tab.is_visible("Ann")
  })
}
