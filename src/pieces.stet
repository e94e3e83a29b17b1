// The pieces that someone choreographs or dances in.
import time { Date }
import server/backend { Staff, Tx, User }
import ./access
import ./rows { Label, Piece, Title }
import ./state { State }

pub data PieceDetails { title: Title, music: Label, show_day: Date? }

pub data PieceSummary { key id: Text, details: PieceDetails, choreographer: Text }

fn details_of(piece: Piece) -> PieceDetails {
  PieceDetails { title: piece.title, music: piece.music, show_day: piece.show_day }
}

fn summary(db: State, id: Str, piece: Piece) -> PieceSummary {
  PieceSummary { id, details: details_of(piece), choreographer: db.name_of(piece.choreographer_id) }
}

export query list(user: User, db: State) -> List<PieceSummary> {
  access.visible_pieces(db, user.id).map(((id, piece)) => summary(db, id, piece))
}

export mutation add(_: Staff, edit db: State, edit tx: Tx, details: PieceDetails) -> Text {
  PieceDetails { title, music, show_day } = details
  id = tx.new_id()
  db.pieces.insert(id, Piece { choreographer_id: tx.user_id, title, music, show_day })
  id
}
