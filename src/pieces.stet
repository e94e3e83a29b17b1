// The pieces that someone choreographs or dances in.
import calls { Edit, Seen }
import time { Date }
import server/backend { Staff, Tx, User }
import ./access
import ./rows { Label, Piece, Title }
import ./state { State }

pub data PieceDetails { title: Title, music: Label, show_day: Date? }

pub data PieceSummary {
  key id: Text,
  details: PieceDetails,
  choreographer: Text,
  is_mine: Bool,
  is_archived: Bool,
}

fn details_of(piece: Piece) -> PieceDetails {
  PieceDetails { title: piece.title, music: piece.music, show_day: piece.show_day }
}

fn summary(db: State, user_id: Str, id: Str, piece: Piece) -> PieceSummary {
  PieceSummary {
    id,
    details: details_of(piece),
    choreographer: db.name_of(piece.choreographer_id),
    is_mine: db.choreographs(user_id, id),
    is_archived: db.is_archived(id),
  }
}

export query list(user: User, db: State) -> List<PieceSummary> {
  access.visible_pieces(db, user.id).map(((id, piece)) => summary(db, user.id, id, piece))
}

export query one(user: User, db: State, id: Text) -> PieceSummary {
  summary(db, user.id, id, access.visible_piece(db, user.id, id))
}

export mutation add(_: Staff, edit db: State, edit tx: Tx, details: PieceDetails) -> Text {
  PieceDetails { title, music, show_day } = details
  id = tx.new_id()
  db.pieces.insert(id, Piece { choreographer_id: tx.user_id, title, music, show_day })
  id
}

export mutation update(
  edit db: State,
  edit tx: Tx,
  id: Text,
  change: Edit<PieceDetails>,
) -> PieceDetails {
  saved = access.own_piece(db, tx.user_id, id)
  details = change.over(details_of(saved))
  PieceDetails { title, music, show_day } = details
  db.pieces.put(id, Piece { ..saved, title, music, show_day })
  details
}

export mutation set_archived(edit db: State, edit tx: Tx, id: Text, is_archived: Bool) {
  saved = access.own_piece(db, tx.user_id, id)
  db.pieces.put(id, Piece { ..saved, is_archived })
}

export mutation delete(edit db: State, edit tx: Tx, seen: Seen<PieceSummary>) {
  id = seen.value.id
  seen.check_unchanged(summary(db, tx.user_id, id, access.own_piece(db, tx.user_id, id)))
  if db.sections.count_by(it => it.piece, id) > 0 {
    fail calls.invalid("Delete its sections first, or archive it instead.")
  }

  db.pieces.remove(id)
}
