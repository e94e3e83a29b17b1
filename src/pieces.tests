import test_tabs { css, open_tab }
import server/scenarios { TestClient, anonymous }
import ./helpers { section_for, titled }
import ./logins { invited, join_by_form, joined }
import ./main { play }
import ./sections
import ./troupe { Member, Troupe, gather }

test "a choreographer starts a piece, and a dancer can't" with scenarios, test_tabs {
  play(() => {
    tab = invited("Mara", :choreographer).0.open_tab("/pieces")
    tab.click("New piece")
    tab.type("Title", "Undertow")
    tab.click("Start the piece")
    tab.click("Pieces")
    expect tab.texts(css(".piece h2")) == ["Undertow"]

    ann = joined("Ann")
    expect not ann.open_tab("/pieces").is_visible("New piece")
    expect ann.send(Server.pieces.add(titled("Mine"))) fails e and e.kind is :forbidden
    expect ann.send(Server.pieces.list()).is_empty()
    expect anonymous().send(Server.pieces.list()) fails e and e.kind is :signed_out
  })
}

test "a choreographer renames a piece, archives it, and can only delete an empty one"
    with scenarios, test_tabs {
  play(() => {
    Troupe { mara, undertow, .. } = gather()
    tab = mara.client.open_tab("/pieces/{undertow}")
    tab.click("Change this piece")
    tab.click("Edit details")
    tab.type("Title", "Riptide")
    tab.type("Show date, if you know it", "2027-04-16")
    tab.click("Save")
    expect tab.texts(css("h1")) == ["Riptide"] and tab.is_visible("By Mara · On stage Apr 16")
    tab.click("Change this piece")
    tab.click("Archive")
    saved = mara.client.send(Server.pieces.one(undertow))
    expect saved.is_archived
    expect mara.client.send(Server.pieces.delete(Seen.of(saved))) fails e
      and e.message == "Delete its sections first, or archive it instead."

    tab.visit("/pieces/{mara.client.send(Server.pieces.add(titled("Oops")))}")
    tab.click("Change this piece")
    tab.click("Delete")
    tab.click("Cancel")
    expect mara.client.send(Server.pieces.list()).size == 2
    tab.click("Change this piece")
    tab.click("Delete")
    tab.click("Delete it")
    expect tab.texts(css(".piece h2")) == ["Riptide"]
  })
}

test "an archived piece is listed last and can't be planned, until it's brought back"
    with scenarios, test_tabs {
  play(() => {
    Troupe { mara, theo, undertow, static, .. } = gather()
    _ = theo.client.send(Server.sections.add(static, section_for("Cameo", 30, [mara])))
    mara.client.send(Server.pieces.set_archived(undertow, true))
    tab = mara.client.open_tab("/pieces")
    expect tab.texts(css(".piece .badge")) == ["You dance", "Archived"]
    tab.click("Undertow")
    notice = "This piece is archived, so it needs no more practice."
    expect tab.is_visible(notice) and not tab.is_visible("Plan a rehearsal")
    tab.click("Change this piece")
    expect not tab.is_visible("Delete")
    tab.click("Bring back")
    expect tab.is_visible("Plan a rehearsal") and not tab.is_visible(notice)
  })
}

test "a dancer sees the pieces that they're in, and can't change them" with scenarios, test_tabs {
  play(() => {
    Troupe { ann, bo, undertow, .. } = gather()
    expect ann.client.open_tab("/pieces").texts(css(".piece h2")) == ["Undertow", "Static"]
    tab = bo.client.open_tab("/pieces")
    expect tab.texts(css(".piece h2")) == ["Undertow"]
    tab.click("Undertow")
    expect tab.texts(css(".sections h3")) == ["Opening", "Duet"]
    expect not ["Change this piece", "New section", "Edit Duet"].any(label => tab.is_visible(label))

    seen = bo.client.send(Server.pieces.one(undertow))
    renaming = Server.pieces.update(undertow, Edit.of(seen.details, titled("Mine")))
    expect bo.client.send(renaming) fails e and e.kind is :forbidden
    expect bo.client.send(Server.pieces.set_archived(undertow, true)) fails e
      and e.kind is :forbidden
    expect bo.client.send(Server.pieces.delete(Seen.of(seen))) fails e and e.kind is :forbidden
  })
}

test "a sign-out clears every tab" with scenarios, test_tabs {
  play(() => {
    tab = open_tab("/pieces")
    join_by_form(tab, "Ann")
    expect tab.is_visible("Ann")
    open_tab("/pieces").click("Sign out")
    expect tab.is_visible("Sign in") and not tab.is_visible("Ann")
  })
}
