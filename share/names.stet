// How a name is written beside an address, in a form's label and in the server's messages alike.

pub fn with_address(name: Str, address: Text?) -> Text {
  if address is some(it) { "{name} ({it})" } else { name }
}
