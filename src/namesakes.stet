// Telling apart people who have the same name.
import unicode
import server/backend { Tx, User }
import server/members { Members }
import ../share/names { with_address }
import ./access
import ./roles { Role }
import ./state { database, State }

// The user that a query is answering, with what it takes to give them addresses.
pub type Viewer { pub readonly id: Text, rank: Int, accounts: Frozen<Members> }

pub fn Viewer.new(user: User) -> Viewer {
  Viewer { id: user.id, rank: user.role, accounts: database.members() }
}

pub fn Viewer.addresses_among(self, db: State, ids: [Text]) -> Map<Text, Text> {
  addresses_among(db, @accounts, @rank, ids)
}

export query addresses(user: User, ids: List<Text>) -> Map<Text, Text> {
  claim if succeeds and user.role < Role.choreographer.rank() { result.size == 0 }

  Viewer(user).addresses_among(database.state(), ids)
}

// Names a dancer in a refusal, so that they can be told from the rest of their cast or sheet. A
// check that has no `tx` fails with what's wrong, and its caller words that.
pub fn name_among(db: State, tx: Tx, id: Str, ids: [Text]) -> Text {
  claim if tx.role < Role.choreographer.rank() { result == db.name_of(id) }

  with_address(db.name_of(id), addresses_among(db, tx.members, tx.role, ids).get(id))
}

// Returns the addresses of those who share a name with another of these, by id. A dancer gets none.
fn addresses_among(db: State, accounts: Members, rank: Int, ids: [Text]) -> Map<Text, Text> {
  claim if rank < Role.choreographer.rank() { result.size == 0 }

  var ids_by_name = Map<Text, List<Text>>()
  for id in Set.of(ids) {
    ids_by_name.get_or_insert(name_key(db.name_of(id)), []).push(id)
  }

  var found = Map<Text, Text>()
  for id in ids_by_name.values().filter(it => it.size > 1).flat_map(it => it) {
    if access.address_of(accounts, rank, id) is some(address) { found[id] = address }
  }

  found
}

// This ignores case and spaces, including those that have no width.
fn name_key(name: Str) -> Text {
  visible = unicode.split_where(name, unicode.is_default_ignorable).join("")
  unicode.name_key(unicode.words(visible).join(""))
}
