// A small company, which most scenes start from.
import server/scenarios { TestClient }
import ../share/times { march }
import ./helpers { section_for, titled }
import ./logins { id_of, invited, signed_in }
import ./pieces { PieceDetails }
import ./sections { SectionDetails }

pub data Member { id: Text, client: TestClient }

// Mara's piece is Undertow, and Theo's is Static. Essential dancers have a star.
//
//     Undertow: Opening  120 minutes  Ann*  Bo   Cy
//     Undertow: Duet      90 minutes        Bo*  Cy*
//     Static: Solo        60 minutes  Ann*
pub data Troupe {
  mara: Member,
  theo: Member,
  ann: Member,
  bo: Member,
  cy: Member,
  undertow: Text,
  static: Text,
  opening: Text,
  duet: Text,
  solo: Text,
}

pub fn dancer(name: Str) -> Member {
  (client, id) = invited(name)
  Member { id, client }
}

pub fn choreographer(name: Str) -> Member {
  (client, id) = invited(name, :choreographer)
  Member { id, client }
}

pub fn director() -> Member {
  client = signed_in("admin")
  Member { id: id_of(client, "admin"), client }
}

pub fn gather() -> Troupe {
  (mara, theo) = (choreographer("Mara"), choreographer("Theo"))
  (ann, bo, cy) = (dancer("Ann"), dancer("Bo"), dancer("Cy"))
  undertow = mara.client.send(Server.pieces.add(titled("Undertow")))
  static = theo.client.send(Server.pieces.add(titled("Static")))
  opening =
    mara.client.send(Server.sections.add(undertow, section_for("Opening", 120, [ann], [bo, cy])))
  duet = mara.client.send(Server.sections.add(undertow, section_for("Duet", 90, [bo, cy])))
  solo = theo.client.send(Server.sections.add(static, section_for("Solo", 60, [ann])))
  Troupe { mara, theo, ann, bo, cy, undertow, static, opening, duet, solo }
}

// The company in the weeks before a show. Mara's Undertow is on March 12, and Theo has Ember.
//
//     Undertow: Opening   60 minutes  Ann*  Bo   Cy
//     Undertow: Duet      90 minutes        Bo*  Cy*
//     Undertow: Finale   120 minutes  Ann   Bo   Cy   Di*
//     Ember: Solo         60 minutes             Cy*
pub data Season {
  mara: Member,
  theo: Member,
  ann: Member,
  bo: Member,
  cy: Member,
  di: Member,
  undertow: Text,
  opening: Text,
  duet: Text,
  finale: Text,
  solo: Text,
}

pub fn begin_season() -> Season {
  (mara, theo) = (choreographer("Mara"), choreographer("Theo"))
  (ann, bo, cy, di) = (dancer("Ann"), dancer("Bo"), dancer("Cy"), dancer("Di"))
  details = PieceDetails { ..titled("Undertow"), show_day: march(12) }
  undertow = mara.client.send(Server.pieces.add(details))
  ember = theo.client.send(Server.pieces.add(titled("Ember")))
  opening =
    mara.client.send(Server.sections.add(undertow, section_for("Opening", 60, [ann], [bo, cy])))
  duet = mara.client.send(Server.sections.add(undertow, section_for("Duet", 90, [bo, cy])))
  finale =
    mara.client.send(Server.sections.add(undertow, section_for("Finale", 120, [di], [ann, bo, cy])))
  solo = theo.client.send(Server.sections.add(ember, section_for("Solo", 60, [cy])))
  Season { mara, theo, ann, bo, cy, di, undertow, opening, duet, finale, solo }
}
