// The small company that most scenes start from.
import server/scenarios { TestClient, anonymous }
import ../share/times { march }
import ./helpers { section_for, set_show_day, titled }
import ./logins { id_at, id_of, invited, joined_at, signed_in }
import ./people
import ./pieces
import ./sections

pub data Member { id: Text, client: TestClient }

pub fn dancer(name: Str) -> Member {
  (client, id) = invited(name)
  Member { id, client }
}

pub fn choreographer(name: Str) -> Member {
  (client, id) = invited(name, :choreographer)
  Member { id, client }
}

// Someone who has been invited, and hasn't chosen a password. They can be cast, but can't sign in.
pub fn invitee(name: Str, address: Str) -> Member {
  office = signed_in("admin")
  office.send(Server.people.invite(name, address, :dancer))
  Member { id: id_at(office, address), client: anonymous() }
}

// Someone who has joined by themselves, and may have a name that's taken.
pub fn newcomer(name: Str, address: Str) -> Member {
  client = joined_at(name, address)
  Member { id: id_at(signed_in("admin"), address), client }
}

pub fn director() -> Member {
  client = signed_in("admin")
  Member { id: id_of(client, "admin"), client }
}

// Mara's piece is Undertow, and Theo's is Static. A scene chooses which of these sections they
// have, and each always starts as it is here. Essential dancers have a star.
//
//     Undertow: Opening  120 minutes  Ann*  Bo   Cy
//     Undertow: Prelude   60 minutes  Ann*  Bo   Cy
//     Undertow: Duet      90 minutes        Bo*  Cy*
//     Undertow: Finale   120 minutes  Ann   Bo   Cy   Di*
//     Static: Solo        60 minutes  Ann*
//     Static: Echo        60 minutes  Ann        Cy
pub type Repertory = opening | prelude | duet | finale | solo | echo

// The pieces and sections are ids. A section that the scene didn't choose has "".
pub data Troupe {
  mara: Member,
  theo: Member,
  ann: Member,
  bo: Member,
  cy: Member,
  di: Member,
  undertow: Text,
  static: Text,
  opening: Text,
  prelude: Text,
  duet: Text,
  finale: Text,
  solo: Text,
  echo: Text,
}

pub fn gather(chosen: List<Repertory> = [:opening, :duet, :solo]) -> Troupe {
  (mara, theo) = (choreographer("Mara"), choreographer("Theo"))
  (ann, bo, cy, di) = (dancer("Ann"), dancer("Bo"), dancer("Cy"), dancer("Di"))
  undertow = mara.client.send(Server.pieces.add(titled("Undertow")))
  static = theo.client.send(Server.pieces.add(titled("Static")))

  [opening, prelude, duet, finale, solo, echo] = Repertory.all.map(section => {
    if not chosen.has(section) { return Text("") }
    details = match section {
      :opening => section_for("Opening", 120, [ann], [bo, cy])
      :prelude => section_for("Prelude", 60, [ann], [bo, cy])
      :duet => section_for("Duet", 90, [bo, cy])
      :finale => section_for("Finale", 120, [di], [ann, bo, cy])
      :solo => section_for("Solo", 60, [ann])
      :echo => section_for("Echo", 60, [], [ann, cy])
    }

    if section is :solo | :echo {
      theo.client.send(Server.sections.add(static, details))
    } else {
      mara.client.send(Server.sections.add(undertow, details))
    }
  }) else panic("each section has a field")

  Troupe {
    mara,
    theo,
    ann,
    bo,
    cy,
    di,
    undertow,
    static,
    opening,
    prelude,
    duet,
    finale,
    solo,
    echo,
  }
}

// The same company in the weeks before Undertow's show, which is on March 12.
pub fn gather_for_show() -> Troupe {
  troupe = gather([:prelude, :duet, :finale, :echo])
  set_show_day(troupe.mara, troupe.undertow, march(12))
  troupe
}
