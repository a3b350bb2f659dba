// Records which work holds which key, so that no key is given out twice.

// Two works have the same key in the previous map.
pub data SharedKey { key: Text, first_id: Text, second_id: Text }

SharedKey is Shown {
  fn text(self) -> Text {
    "the works {@first_id} and {@second_id} both had the key {@key}"
  }
}

// keys maps each id to its key, and holders maps each key back to its id.
pub type Register { pub readonly keys: Map<Text, Text> = Map(), holders: Map<Text, Text> = Map() }

pub fn Register.of(keys: Map<Text, Text>) -> Register fails SharedKey {
  var holders = Map<Text, Text>()
  for id, key in keys {
    if holders.get(key) is some(first_id) { fail SharedKey { key, first_id, second_id: id } }
    holders[key] = id
  }

  Register { keys, holders }
}
