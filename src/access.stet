// Who may see and do what. Queries and mutations get their rows from these functions, and don't
// test the user themselves.
import calls
import server/backend { User }
import ./rows { Piece }
import ./state { State }

// Returns the pieces that the user choreographs, with their ids.
pub fn own_pieces(db: State, user: User) -> List<(Text, Piece)> {
  db.pieces.all_with_key(it => it.choreographer, user.id).to_list()
}
