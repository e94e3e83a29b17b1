// Telling apart people who have the same name.
import unicode
import server/backend { User }
import ./access
import ./roles { Role }
import ./state { database }

// Returns the addresses of those who share a name with another of these, by id. A dancer gets none.
export query addresses(user: User, ids: List<Text>) -> Map<Text, Text> {
  claim if succeeds and user.role < Role.choreographer.rank() { result.size == 0 }

  (db, accounts) = (database.state(), database.members())
  var ids_by_name = Map<Text, List<Text>>()
  for id in Set.of(ids) {
    ids_by_name.get_or_insert(name_key(db.name_of(id)), []).push(id)
  }

  var found = Map<Text, Text>()
  for id in ids_by_name.values().filter(it => it.size > 1).flat_map(it => it) {
    if access.address_of(accounts, user.role, id) is some(address) { found[id] = address }
  }

  found
}

// This ignores case and spaces, including those that have no width.
fn name_key(name: Str) -> Text {
  visible = unicode.split_where(name, unicode.is_default_ignorable).join("")
  unicode.name_key(unicode.words(visible).join(""))
}
