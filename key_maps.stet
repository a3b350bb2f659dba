// Refuses a map from ids to keys in which two works share a key, or finds who holds each key.

// One of the two maps that an update is given.
pub type WhichMap = old_map | new_map

// Two works have the same key in a map. in_map is none if the call was only given one.
pub data SharedKey { key: Text, first_id: Text, second_id: Text, in_map: WhichMap? = none }

SharedKey is Shown {
  fn text(self) -> Text {
    works = "the works {@first_id} and {@second_id}"
    match @in_map {
      none => "{works} both had the key {@key}"
      some(:old_map) => "{works} both have the key {@key} in the old map"
      some(:new_map) => "{works} both have the key {@key} in the new map"
    }
  }
}

// Returns the id of the work that has each key, byte for byte.
pub fn holders_of(keys: Map<Text, Text>, in_map: WhichMap? = none) -> Map<Str, Str>
    fails SharedKey {
  claim fails == not are_unique(keys)
  claim if fails SharedKey(problem) { is_shared(keys, problem) and problem.in_map == in_map }
  claim if succeeds { are_holders(result, keys) }

  var holders = Map<Str, Str>()
  for id, key in keys {
    invariant every held, holder in holders { keys.get(holder) == held and not _rest.has(holder) }

    if holders.get(key) is some(first_id) {
      fail SharedKey { key, first_id, second_id: id, in_map }
    }

    holders[key] = id
  }

  holders
}

// For a caller that looks nothing up. Naming both works takes the holders all the same.
pub fn refuse_shared_key(keys: Map<Text, Text>) fails SharedKey {
  claim fails == not are_unique(keys)
  claim if fails SharedKey(problem) { is_shared(keys, problem) }

  _ = holders_of(keys)
}

// No two works share a key.
pub spec fn are_unique(keys: Map<Text, Text>) -> Bool {
  every id, key in keys {
    every other_id, other_key in keys { id == other_id or key != other_key }
  }
}

// The problem names two different works, and a key that they both hold.
pub spec fn is_shared(keys: Map<Text, Text>, problem: SharedKey) -> Bool {
  problem.first_id != problem.second_id
    and keys.get(problem.first_id) == problem.key
    and keys.get(problem.second_id) == problem.key
}

pub spec fn are_holders(holders: Map<Str, Str>, keys: Map<Text, Text>) -> Bool {
  (every id, key in keys { holders.get(key) == id })
    and every key, id in holders { keys.get(id) == key }
}
