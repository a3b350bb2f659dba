// What the programs in test/ and bench/ share, to check the package at its largest sizes.
import citekeys { read_manuscript, update_manuscript }

pub const count = 200_000    // works
pub const size = 10_000_000  // bytes of manuscript

pub fn check(is_right: Bool, what: Str) {
  if not is_right { panic("wrong at size: {what}") }
}

// A busy machine can slow any one call, so a tight limit needs more than one try.
pub data Limit { time: Duration, tries: Int }

// The call has to be right each time, and in time once.
pub fn check_call<E>(what: Str, limit: Limit, is_right: fn() -> Bool fails E) fails E {
  for _ in 0..limit.tries {
    started = Clock.monotonic()
    check(is_right(), what)
    took = Clock.monotonic() - started
    Console.print("{what}: {took.ms()} ms, of {limit.time.ms()} allowed")
    if took < limit.time { return }
  }

  panic("too slow: {what}")
}

// The id of work number n is that number.
pub fn keys_by(key_of: fn(Int) -> Text) -> Map<Text, Text> {
  Map.of_pairs(List.filled_by(count, n => ("{n}", key_of(n))))
}

// Each work takes the next one's key.
pub fn rotated_keys_by(key_of: fn(Int) -> Text) -> Map<Text, Text> {
  keys_by(n => key_of((n + 1) % count))
}

// Goes through the works out of order, and again if more ids are needed.
pub fn scattered_ids(times: Int) -> List<Text> { List.filled_by(times, n => "{n * 7919 % count}") }

// Cites one work on each line.
pub fn citing(ids: [Text], keys: Map<Text, Text>) -> Text { ids.map(id => keys[id]).join("\n") }

// Reads a manuscript that cites these works, and then updates it to the rotated keys.
pub fn check_rotation(what: Str, limit: Limit, ids: [Text], key_of: fn(Int) -> Text) {
  old_keys = keys_by(key_of)
  new_keys = rotated_keys_by(key_of)
  text = citing(ids, old_keys)
  uncited_count = count - Set.of(ids).size
  check_call("reading {what}", limit, () => {
    reading = read_manuscript(text, old_keys)
    reading.citations.map(cited => cited.id) == ids
      and reading.citations.last()?.line == ids.size
      and reading.strays.is_empty()
      and reading.uncited.size == uncited_count
  })

  updated = citing(ids, new_keys)
  check_call("updating {what}", limit, () => update_manuscript(text, old_keys, new_keys) == updated)
}
