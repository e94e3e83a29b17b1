// What the server saves, and the rules that it follows. Rows are held in memory, and each change is
// synced to a log on disk before the reply is sent.
import tzdata
import server/members
import server/saved_state
import server/store
import ../share/times { WallTime }
import ./roles { Role }
import ./rows { Company, Piece, UserName }

pub data PieceIndexes { choreographer: store.Index<Text> }

pub PieceIndexes is store.Indexes<Text, Piece> {
  fn add_keys(edit self, _id: Text, piece: Piece) { @choreographer.add(piece.choreographer_id) }
}

pub type State {
  pub company: Company = Company {},

  // By user id. Show these to others, and not email addresses.
  pub names: store.Table<Text, UserName> = store.Table(),
  pub pieces: store.Table<Text, Piece, store.InMemory, PieceIndexes> = store.Table(),
}

pub State is store.Tables

// Returns what the studio's clock shows at this moment.
pub fn State.wall_time(self, at: Moment) -> WallTime { wall_time_in(@company, at) }

fn wall_time_in(company: Company, at: Moment) -> WallTime {
  zone = tzdata.load(company.zone else "UTC") else panic("only known zones are saved")
  local = zone.to_local(at)
  WallTime { day: local.date, minute: times.minute_of(local.time) }
}

pub const database = saved_state.Database<State>.new()

// Users sign in with an email address that they've shown is theirs. Their session is in a cookie.
pub const store_options: saved_state.Options = saved_state.Options {
  members: members.Options {
    token_transport: :cookie,
    names: :confirmed_emails,
    // So that an admin who leaves can be removed by another. Any admin can then demote or disable
    // the rest, so say that in your README.
    top_role: Role.director.rank(),
  },
}

pub State is saved_state.Stored {
  keeps_members = true
  keeps_jobs = true
  staff_role = Role.choreographer.rank()  // The lowest rank for an export that takes `Staff`.

  // This runs after every change, whichever mutation, job or sign-up made it. If a rule is broken,
  // nothing is saved. To add a rule, copy one of these, and test it in state.tests.
  fn rules(before: State, after: State, edit tx: saved_state.Tx) {
    // A new table won't compile until it's listed here. Give it a rule, or write `name: _`.
    State { company, names, pieces } = after
    tx.guard_rule(
      "only the director changes the company",
      company == before.company or tx.role >= Role.director.rank(),
    )

    only_own_name = names.all_changes(before.names, (member_id, _, _) => member_id == tx.user_id)
    tx.guard_rule(
      "only a choreographer can set someone else's name",
      only_own_name or tx.role >= Role.choreographer.rank(),
    )

    only_own_pieces = pieces.all_old_rows(
      before.pieces,
      piece => piece.choreographer_id == tx.user_id,
    )
      and pieces.all_new_values(
        before.pieces,
        piece => piece.choreographer_id,
        id => id == tx.user_id,
      )
    tx.guard_rule("only its choreographer changes a piece", only_own_pieces)
  }
}
