// How a person is labeled, so that two with one name can be told apart.
import ../../share/names { with_address }
import ../../src/namesakes

// Labels the people of one cast or sheet, with an address for each whose name isn't theirs alone.
pub helper labels_for(ids: List<Text>) {
  live addresses = Server.namesakes.addresses(ids)

  pub fn label(id: Str, name: Str) -> Text {
    with_address(name, if @addresses is some(known) { copy known.get(id) } else { none })
  }
}
