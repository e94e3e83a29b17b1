// Who may see and do what. Queries and mutations get their rows from these functions, and don't
// test the user themselves.
import calls
import server/backend { Staff, User }
import ./roles { Role }
import ./rows { Piece }
import ./state { State }

// ## Roles

pub fn is_choreographer(rank: Int) -> Bool { rank >= Role.choreographer.rank() }
pub fn is_director(rank: Int) -> Bool { rank >= Role.director.rank() }

pub fn check_director(staff: Staff) {
  if not is_director(staff.role) { fail calls.forbidden("Only the director can do that.") }
}

// ## Pieces

// Returns the pieces that the user choreographs, with their ids.
pub fn own_pieces(db: State, user: User) -> List<(Text, Piece)> {
  db.pieces.all_with_key(it => it.choreographer, user.id).to_list()
}
