// Records which work holds which key, so that no key is given out twice.

import ./suffix

// Two works have the same key in the previous map.
pub data SharedKey { key: Text, first_id: Text, second_id: Text }

SharedKey is Shown {
  fn text(self) -> Text {
    "the works {@first_id} and {@second_id} both had the key {@key}"
  }
}

pub type Register {
  pub readonly keys: Map<Text, Text>,  // from each id to its key
  holders: Map<Text, Text>,            // from each key back to its id

  // For each bare key, the suffixes from 1 up to this number are all taken. Without it, a large
  // group would take quadratic time.
  taken_up_to: Map<Text, Size>,
}

pub fn Register.of(keys: Map<Text, Text>) -> Register fails SharedKey {
  var holders = Map<Text, Text>()
  for id, key in keys {
    if holders.get(key) is some(first_id) { fail SharedKey { key, first_id, second_id: id } }
    holders[key] = id
  }

  Register { keys, holders, taken_up_to: Map() }
}

// Gives a new work the bare key if it's alone in its group and that key is free, and otherwise the
// first letters that are free.
pub fn Register.add(edit self, id: Str, bare_key: Str, is_alone: Bool) {
  var key: Text = bare_key
  if not is_alone or @holders.has(key) {
    number = @first_free_number(bare_key)
    key += suffix.letters(number)
    @taken_up_to[bare_key] = number
  }

  @holders[key] = id
  @keys[id] = key
}

fn Register.first_free_number(self, bare_key: Str) -> Int {
  var number = (@taken_up_to.get(bare_key) else 0) + 1
  while @holders.has(bare_key + suffix.letters(number)) { number += 1 }

  number
}
