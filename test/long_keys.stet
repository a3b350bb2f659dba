// Reads and updates manuscripts with 200,000 long keys. Machines differ in speed, so each call is
// timed against an update with short keys, which takes about two seconds.
import citekeys { read_manuscript, update_manuscript }

const count = 200_000
const size = 10_000_000

fn check(is_right: Bool, what: Str) {
  if not is_right { panic("wrong at size: {what}") }
}

fn keys_by(key_of: fn(Int) -> Text) -> Map<Text, Text> {
  Map.of_pairs(List.filled_by(count, n => ("{n}", key_of(n))))
}

fn time_with_short_keys() -> Duration {
  keys = keys_by(n => "L{n}")
  text = List.filled_by(size / 8, n => "L{n * 7919 % count}").join("\n")
  started = Clock.monotonic()
  check(update_manuscript(text, keys, keys) == text, "short keys")
  Clock.monotonic() - started
}

// A busy machine can slow any one call, so a call that's late is tried again.
fn check_call<E>(what: Str, limit: Duration, is_right: fn() -> Bool fails E) fails E {
  for _ in 0..3 {
    started = Clock.monotonic()
    check(is_right(), what)
    took = Clock.monotonic() - started
    Console.print("{what}: {took.ms()} ms, of {limit.ms()} allowed")
    if took < limit { return }
  }

  panic("too slow: {what}")
}

fn numbered_key(n: Int) -> Text { "{"x".repeat(244)}{n.zero_pad(6)}2019" }

// Each work takes the next one's key.
fn check_numbered_keys(limit: Duration) {
  old_keys = keys_by(numbered_key)
  new_keys = keys_by(n => numbered_key((n + 1) % count))
  check_call("reading hi", limit, () => read_manuscript("hi", old_keys).uncited == old_keys.keys())
  check_call("updating hi", limit, () => update_manuscript("hi", old_keys, new_keys) == "hi")

  text = List.filled_by(39_000, numbered_key).join("\n")
  updated = List.filled_by(39_000, n => numbered_key(n + 1)).join("\n")
  check_call(
    "reading 39,000 keys",
    limit,
    () => read_manuscript(text, old_keys).citations.size == 39_000,
  )
  check_call(
    "updating 39,000 keys",
    limit,
    () => update_manuscript(text, old_keys, new_keys) == updated,
  )
}

fn main() {
  usual = time_with_short_keys()
  check_numbered_keys(limit: usual * 2)
}
