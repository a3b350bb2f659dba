// Hands out keys, and remembers which are taken, so that none is given out twice.

import ./key_maps { SharedKey }
import ./names
import ./suffix

pub type Register {
  pub readonly keys: Map<Text, Text>,  // from each id to its key
  taken: Set<Text>,                    // those keys, as they would be spelled today

  // For each bare key, the suffixes from 1 up to this number are all taken. Without it, a large
  // group would take quadratic time.
  taken_up_to: Map<Text, Size>,
}
  claim key_maps.are_unique(@keys)
  claim every key in @taken { is_taken(@keys, key) }
  claim every _, held in @keys {
    any key in @taken { key == names.as_spelled_today(held) }
  }
  claim every bare_key, last in @taken_up_to { all_taken(@keys, bare_key, last) }

pub fn Register.of(keys: Map<Text, Text>) -> Register fails SharedKey {
  claim fails == not key_maps.are_unique(keys)
  claim if fails SharedKey(problem) { key_maps.is_shared(keys, problem) }
  claim if succeeds { identical(result.keys, keys) }

  key_maps.refuse_shared_key(keys)
  var taken = Set<Text>()
  for _, key in keys { taken.add(names.respelled(key)) }

  Register { keys, taken, taken_up_to: Map() }
}

// Gives a new work the bare key if it's alone in its group and that key is free, and otherwise the
// first letters that are free.
//
// The register's claims need the bare key to be in today's spelling, and the work to be new. Asking
// for either with a `proved require` would have every importer prove it again for its own sort key.
// So this spells the bare key itself, and leaves alone a work that has a key, though it's never
// passed such a work.
pub fn Register.add(edit self, id: Str, author: Str, year: Int, is_alone: Bool) {
  spec group = names.name_in_key(author) + signed_decimal(year)

  claim @keys.has(id) and if (old @keys).has(id) { identical(self, old self) }
  claim if not (old @keys).has(id) {
    is_next_key(@keys, group, @keys[id])
      and names.as_spelled_today(@keys[id]) == @keys[id]
      and not is_taken(old @keys, @keys[id])
      and (suffix.number_of(@keys[id]) == 0) == (is_alone and not is_taken(old @keys, group))
  }

  claim every other: Text { other == id or @keys.get(other) == (old @keys).get(other) }

  if @keys.has(id) { return }
  var key = names.bare_key(author, year)
  if not is_alone or @taken.has(key) {
    number = @first_free_number(key)
    proof suffix.number_reads_back_from_key(key, number)
    proof names.suffix_stays(key, number)
    @taken_up_to[key] = number
    key += suffix.letters(number)
  }

  @taken.add(key)
  @keys[id] = key
}

fn Register.first_free_number(self, bare_key: Str) -> Size {
  claim result >= 1 and all_taken(@keys, bare_key, result - 1)
  claim not is_taken(@keys, bare_key.bytes + suffix.spelling(result))

  last = @taken_up_to.get(bare_key) else 0
  for number in last + 1..@keys.size + 1 {
    if not @taken.has(bare_key + suffix.letters(number)) { return number }
  }

  // Every work holds one of those suffixes, so none is left to hold the next.
  prove not all_taken(@keys, bare_key, @keys.size + 1) by {
    if all_taken(@keys, bare_key, @keys.size + 1) { taken_are_few(@keys, bare_key, @keys.size + 1) }
  }

  @keys.size + 1
}

// Some work's key would be this one in today's spelling.
pub spec fn is_taken(keys: Map<Text, Text>, key: [u8]) -> Bool {
  any _, held in keys { names.as_spelled_today(held) == key }
}

// The suffixes from 1 to last are all taken.
pub spec fn all_taken(keys: Map<Text, Text>, bare_key: [u8], last: Int) -> Bool {
  every number in 1..=last { is_taken(keys, bare_key + suffix.spelling(number)) }
}

// The key is the bare key and a suffix, and no earlier letters are free.
pub spec fn is_next_key(keys: Map<Text, Text>, bare_key: [u8], key: [u8]) -> Bool {
  number = suffix.number_of(key)
  key == bare_key + suffix.spelling(number) and all_taken(keys, bare_key, number)
}

// Each suffix that's taken needs a work of its own, so the search for a free one has a limit.
proof fn taken_are_few(keys: Map<Text, Text>, bare_key: [u8], last: Int) {
  require last >= 0, all_taken(keys, bare_key, last)
  claim last <= keys.size

  pigeonhole(
    range_list(1, last + 1),
    number => bare_key + suffix.spelling(number),
    keys.values().map(key => names.as_spelled_today(key)),
  )
}
