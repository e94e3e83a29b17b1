// Who may see and do what. Queries and mutations get their rows from these functions, and don't
// test the user themselves.
import calls
import time { Date }
import server/backend { Staff }
import server/members { Members }
import server/private_rows
import ../share/times { WallTime }
import ./roles { Role }
import ./rows { BusyTime, Label, Piece, Rehearsal, Section }
import ./state { State }

// ## Roles

pub fn is_choreographer(rank: Int) -> Bool { rank >= Role.choreographer.rank() }
pub fn is_director(rank: Int) -> Bool { rank >= Role.director.rank() }

pub fn check_director(staff: Staff) {
  if not is_director(staff.role) { fail calls.forbidden("Only the director can do that.") }
}

// Returns none to a dancer, and for someone whose invitation was withdrawn.
pub fn address_of(accounts: Members, rank: Int, id: Str) -> Text? {
  claim if result is not none { rank >= Role.choreographer.rank() }

  if is_choreographer(rank) { accounts.get(id)?.name } else { none }
}

// ## Pieces and sections

// Returns the pieces that the user choreographs, with their ids.
pub fn own_pieces(db: State, user_id: Str) -> List<(Text, Piece)> {
  db.pieces.all_with_key(it => it.choreographer, user_id).to_list()
}

// Returns the pieces that the user choreographs or dances in, with their ids.
pub fn visible_pieces(db: State, user_id: Str) -> List<(Text, Piece)> {
  var ids = Set.of(own_pieces(db, user_id).map(row => row.0))
  for (_, section) in danced_sections(db, user_id) { ids.add(section.piece_id) }

  var pieces = List<(Text, Piece)>()
  for id in ids { pieces.push((id, visible_piece(db, user_id, id))) }

  pieces
}

pub fn danced_sections(db: State, user_id: Str) -> List<(Text, Section)> {
  db.sections.all_with_key(it => it.dancer, user_id).to_list()
}

pub fn is_in_piece(db: State, user_id: Str, piece_id: Str) -> Bool {
  db.choreographs(user_id, piece_id)
    or danced_sections(db, user_id).any(((_, section)) => section.piece_id == piece_id)
}

pub fn visible_piece(db: State, user_id: Str, id: Str) -> Piece {
  if db.pieces.get(id) is some(piece) and is_in_piece(db, user_id, id) { return piece }
  fail calls.not_found("That piece isn't one of yours.")
}

pub fn own_piece(db: State, user_id: Str, id: Str) -> Piece {
  piece = visible_piece(db, user_id, id)
  check_choreographer(db, user_id, id)
  piece
}

pub fn own_section(db: State, user_id: Str, id: Str) -> Section {
  if db.sections.get(id) is some(section) and is_in_piece(db, user_id, section.piece_id) {
    check_choreographer(db, user_id, section.piece_id)
    return section
  }

  fail calls.not_found("That section has been deleted, or isn't one of yours.")
}

// Returns the ids of those who are offered for a piece's casts.
pub fn castable(db: State, rank: Int, piece_id: Str) -> List<Text> {
  claim rank >= Role.choreographer.rank() or every id in result { db.dancers_in(piece_id).has(id) }

  if is_choreographer(rank) { db.names.all().keys() } else { db.dancers_in(piece_id).keys() }
}

// The refusal names nobody, since they aren't shown the company's names.
pub fn check_may_cast(db: State, rank: Int, piece_id: Str, ids: [Text]) {
  if is_choreographer(rank) { return }
  already_in = db.dancers_in(piece_id)
  if not ids.all(id => already_in.has(id)) {
    fail calls.forbidden(
      "You're no longer a choreographer, so you can only cast this piece's dancers."
    )
  }
}

fn check_choreographer(db: State, user_id: Str, piece_id: Str) {
  if not db.choreographs(user_id, piece_id) {
    fail calls.forbidden("Only this piece's choreographer can do that.")
  }
}

// ## Rehearsals

// Returns the rehearsals that the user is called to or leads on this day, with their ids.
pub fn own_calls(db: State, user_id: Str, day: Date) -> List<(Text, Rehearsal)> {
  db.rehearsals.all_with_key(it => it.day, day).to_list().filter(row => row.1.expects(user_id))
}

// Returns the user's rehearsals that haven't ended, with their ids. A canceled one is there too, so
// that nobody turns up for it, even if they've since been taken out of the piece.
pub fn current_calls(db: State, user_id: Str, now: WallTime) -> List<(Text, Rehearsal)> {
  db.rehearsals.all_by(it => it.day).from(now.day).to_list().filter(((_, it)) => {
    (it.leader_id == user_id or it.called.has(user_id)) and not it.slot.has_ended(now)
  })
}

pub fn visible_rehearsal(db: State, user_id: Str, id: Str) -> Rehearsal {
  if db.rehearsals.get(id) is some(rehearsal)
      and db.sections.get(rehearsal.section_id) is some(section)
      and (rehearsal.called.has(user_id) or is_in_piece(db, user_id, section.piece_id)) {
    return rehearsal
  }

  fail calls.not_found("That rehearsal has been deleted, or isn't one of yours.")
}

pub fn own_rehearsal(db: State, user_id: Str, id: Str) -> Rehearsal {
  rehearsal = visible_rehearsal(db, user_id, id)
  _ = own_section(db, user_id, rehearsal.section_id)
  rehearsal
}

// A dancer's attendance and practice are between them and the section's choreographer.
pub fn may_see_record(db: State, user_id: Str, section: Section, dancer_id: Str) -> Bool {
  user_id == dancer_id or db.choreographs(user_id, section.piece_id)
}

// Returns those on the call whom the user may be warned about, if they can no longer come.
pub fn warned_about(db: State, user_id: Str, rehearsal: Rehearsal) -> List<Text> {
  is_own = db.choreographs_section(user_id, rehearsal.section_id)
  rehearsal.called.filter(id => is_own or id == user_id)
}

// ## Busy times

pub fn own_busy_times(db: State, user_id: Str) -> List<(Text, BusyTime)> {
  db.busy_times.all_with_key(it => it.dancer, user_id).to_list()
}

pub fn own_busy_time(db: State, user_id: Str, id: Str) -> BusyTime {
  if db.busy_times.get(id) is some(busy) and busy.dancer_id == user_id { return busy }
  fail calls.not_found("That busy time has been deleted.")
}

// Returns none if the busy time is someone else's.
pub fn own_reason(db: State, user_id: Str, id: Str) -> Label? {
  claim if result is not none { db.busy_reasons.row(id)?.owner == user_id }

  stored = try db.busy_reasons.get(id)
  copy stored.read(private_rows.read_as(user_id))
}
