// A piece's sections, and who dances in them.
import calls { Edit, Seen }
import server/backend { Tx, User }
import ./access
import ./rows { Cast, MinutesNeeded, Section, Title }
import ./state { State }

const max_sections = 50

pub data Dancer { key id: Text, name: Text }

pub data SectionDetails {
  title: Title,
  minutes_needed: MinutesNeeded = 120,
  dancers: Cast,
  essential: Cast,
}

pub data SectionInfo { key id: Text, details: SectionDetails }

pub data CastMember { key id: Text, name: Text, is_essential: Bool }
pub data ListedSection { section: SectionInfo, cast: List<CastMember> }

fn details_of(section: Section) -> SectionDetails {
  Section { title, minutes_needed, dancers, essential, .. } = section
  SectionDetails { title, minutes_needed, dancers, essential }
}

// Returns the essential dancers and then the rest, each in order of name.
pub fn cast_of(db: State, section: Section) -> List<CastMember> {
  cast = section.dancers.map(id => CastMember {
    id,
    name: db.name_of(id),
    is_essential: section.essential.has(id),
  })

  cast.sorted_by(member => (not member.is_essential, member.name.lower_ascii()))
}

export query list(user: User, db: State, piece_id: Text) -> List<ListedSection> {
  _ = access.visible_piece(db, user.id, piece_id)
  db.sections_of(piece_id).map(((id, section)) => ListedSection {
    section: SectionInfo { id, details: details_of(section) },
    cast: cast_of(db, section),
  })
}

// Returns everyone who could be cast in a piece.
export query roster(user: User, db: State, piece_id: Text) -> List<Dancer> {
  _ = access.own_piece(db, user.id, piece_id)
  everyone = db.names.all().map(row => Dancer { id: row.key(), name: row.value() })
  everyone.sorted_by(dancer => dancer.name.lower_ascii())
}

export mutation add(edit db: State, edit tx: Tx, piece_id: Text, details: SectionDetails) -> Text {
  _ = access.own_piece(db, tx.user_id, piece_id)
  if db.sections.count_by(it => it.piece, piece_id) >= max_sections {
    fail calls.invalid("A piece can have up to {max_sections} sections.")
  }

  id = tx.new_id()
  db.sections.insert(id, checked_section(db, piece_id, details))
  id
}

export mutation update(
  edit db: State,
  edit tx: Tx,
  id: Text,
  change: Edit<SectionDetails>,
) -> SectionDetails {
  saved = access.own_section(db, tx.user_id, id)
  section = checked_section(db, saved.piece_id, change.over(details_of(saved)))
  db.sections.put(id, section)
  details_of(section)
}

fn checked_section(db: State, piece_id: Str, details: SectionDetails) -> Section {
  SectionDetails { title, minutes_needed, dancers, essential } = details
  if not dancers.all(id => db.names.has(id)) {
    fail calls.invalid("One of those dancers isn't in the company.")
  }

  if not essential.all(id => dancers.has(id)) {
    fail calls.invalid("An essential dancer has to be in the section's cast.")
  }

  Section { piece_id, title, minutes_needed, dancers, essential }
}

// Puts a section just before another, or else last.
export mutation move(edit db: State, edit tx: Tx, id: Text, before: Text?) {
  piece_id = access.own_section(db, tx.user_id, id).piece_id
  var piece = access.own_piece(db, tx.user_id, piece_id)
  var order = db.sections_of(piece_id).map(row => row.0).filter(other => other != id)
  order.insert(order.find_where(other => other == before) else order.size, id)
  piece.running_order = order
  db.pieces.put(piece_id, piece)
}

export mutation delete(edit db: State, edit tx: Tx, seen: Seen<SectionInfo>) {
  id = seen.value.id
  saved = access.own_section(db, tx.user_id, id)
  seen.check_unchanged(SectionInfo { id, details: details_of(saved) })
  db.sections.remove(id)
}
