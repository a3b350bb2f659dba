// Records which work holds which key, so that no key is given out twice.

import ./names
import ./suffix

// One of the two maps that an update is given.
pub type WhichMap = old_map | new_map

// Two works have the same key in a map. in_map is none if the call was only given one.
pub data SharedKey { key: Text, first_id: Text, second_id: Text, in_map: WhichMap? = none }

SharedKey is Shown {
  fn text(self) -> Text {
    works = "the works {@first_id} and {@second_id}"
    match @in_map {
      none => "{works} both had the key {@key}"
      some(:old_map) => "{works} both have the key {@key} in the old map"
      some(:new_map) => "{works} both have the key {@key} in the new map"
    }
  }
}

// Returns the id of the work that has each key, byte for byte.
pub fn holders_of(keys: Map<Text, Text>, in_map: WhichMap? = none) -> Map<Str, Str>
    fails SharedKey {
  claim fails == not are_unique(keys)
  claim if fails SharedKey(problem) { is_shared(keys, problem) and problem.in_map == in_map }
  claim if succeeds { are_holders(result, keys) }

  var holders = Map<Str, Str>()
  for id, key in keys {
    invariant every held, holder in holders { keys.get(holder) == held and not _rest.has(holder) }

    if holders.get(key) is some(first_id) {
      fail SharedKey { key, first_id, second_id: id, in_map }
    }

    holders[key] = id
  }

  holders
}

pub type Register {
  pub readonly keys: Map<Text, Text>,  // from each id to its key
  taken: Set<Text>,                    // those keys, as they would be spelled today

  // For each bare key, the suffixes from 1 up to this number are all taken. Without it, a large
  // group would take quadratic time.
  taken_up_to: Map<Text, Size>,
}
  claim are_unique(@keys)
  claim every key in @taken { is_taken(@keys, key) }
  claim every _, held in @keys {
    any key in @taken { key == names.as_spelled_today(held) }
  }
  claim every bare_key, last in @taken_up_to { all_taken(@keys, bare_key, last) }

pub fn Register.of(keys: Map<Text, Text>) -> Register fails SharedKey {
  claim fails == not are_unique(keys)
  claim if fails SharedKey(problem) { is_shared(keys, problem) }
  claim if succeeds { identical(result.keys, keys) }

  _ = holders_of(keys)
  var taken = Set<Text>()
  for _, key in keys { taken.add(names.respelled(key)) }

  Register { keys, taken, taken_up_to: Map() }
}

// Gives a new work the bare key if it's alone in its group and that key is free, and otherwise the
// first letters that are free. A work that has a key already keeps it.
pub fn Register.add(edit self, id: Str, author: Str, year: Int, is_alone: Bool) {
  spec group = names.name_in_key(author) + signed_decimal(year)

  claim @keys.has(id) and if (old @keys).has(id) { identical(self, old self) }
  claim if not (old @keys).has(id) {
    is_next_key(@keys, group, @keys[id])
      and names.as_spelled_today(@keys[id]) == @keys[id]
      and not is_taken(old @keys, @keys[id])
      and (suffix.number_of(@keys[id]) == 0) == (is_alone and not is_taken(old @keys, group))
  }

  claim every other: Text { other == id or @keys.get(other) == (old @keys).get(other) }

  if @keys.has(id) { return }
  var key = names.bare_key(author, year)
  if not is_alone or @taken.has(key) {
    number = @first_free_number(key)
    proof suffix.number_reads_back_from_key(key, number)
    proof names.suffix_stays(key, number)
    @taken_up_to[key] = number
    key += suffix.letters(number)
  }

  @taken.add(key)
  @keys[id] = key
}

fn Register.first_free_number(self, bare_key: Str) -> Size {
  claim result >= 1 and all_taken(@keys, bare_key, result - 1)
  claim not is_taken(@keys, bare_key.bytes + suffix.spelling(result))

  last = @taken_up_to.get(bare_key) else 0
  for number in last + 1..@keys.size + 1 {
    if not @taken.has(bare_key + suffix.letters(number)) { return number }
  }

  // Every work holds one of those suffixes, so none is left to hold the next.
  prove not all_taken(@keys, bare_key, @keys.size + 1) by {
    if all_taken(@keys, bare_key, @keys.size + 1) { taken_are_few(@keys, bare_key, @keys.size + 1) }
  }

  @keys.size + 1
}

// No two works share a key.
pub spec fn are_unique(keys: Map<Text, Text>) -> Bool {
  every id, key in keys {
    every other_id, other_key in keys { id == other_id or key != other_key }
  }
}

// The problem names two different works, and a key that they both hold.
pub spec fn is_shared(keys: Map<Text, Text>, problem: SharedKey) -> Bool {
  problem.first_id != problem.second_id
    and keys.get(problem.first_id) == problem.key
    and keys.get(problem.second_id) == problem.key
}

pub spec fn are_holders(holders: Map<Str, Str>, keys: Map<Text, Text>) -> Bool {
  (every id, key in keys { holders.get(key) == id })
    and every key, id in holders { keys.get(id) == key }
}

// Some work's key would be this one in today's spelling.
pub spec fn is_taken(keys: Map<Text, Text>, key: [u8]) -> Bool {
  any _, held in keys { names.as_spelled_today(held) == key }
}

// The suffixes from 1 to last are all taken.
pub spec fn all_taken(keys: Map<Text, Text>, bare_key: [u8], last: Int) -> Bool {
  every number in 1..=last { is_taken(keys, bare_key + suffix.spelling(number)) }
}

// The key is the bare key and a suffix, and no earlier letters are free.
pub spec fn is_next_key(keys: Map<Text, Text>, bare_key: [u8], key: [u8]) -> Bool {
  number = suffix.number_of(key)
  key == bare_key + suffix.spelling(number) and all_taken(keys, bare_key, number)
}

// Each suffix that's taken needs a work of its own, so the search for a free one has a limit.
proof fn taken_are_few(keys: Map<Text, Text>, bare_key: [u8], last: Int) {
  require last >= 0, all_taken(keys, bare_key, last)
  claim last <= keys.size

  pigeonhole(
    range_list(1, last + 1),
    number => bare_key + suffix.spelling(number),
    keys.values().map(key => names.as_spelled_today(key)),
  )
}
