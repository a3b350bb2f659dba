// Reads and updates manuscripts with 200,000 long keys. Machines differ in speed, so each call is
// timed against an update with short keys, which takes a second or two.
import citekeys { read_manuscript, update_manuscript }
import random

const count = 200_000
const size = 10_000_000

fn check(is_right: Bool, what: Str) {
  if not is_right { panic("wrong at size: {what}") }
}

fn keys_by(key_of: fn(Int) -> Text) -> Map<Text, Text> {
  Map.of_pairs(List.filled_by(count, n => ("{n}", key_of(n))))
}

fn time_with_short_keys() -> Duration {
  keys = keys_by(n => "L{n}")
  text = List.filled_by(size / 8, n => "L{n * 7919 % count}").join("\n")
  started = Clock.monotonic()
  check(update_manuscript(text, keys, keys) == text, "short keys")
  Clock.monotonic() - started
}

// A busy machine can slow any one call, so a call that's late is tried again.
fn check_call<E>(what: Str, limit: Duration, is_right: fn() -> Bool fails E) fails E {
  for _ in 0..3 {
    started = Clock.monotonic()
    check(is_right(), what)
    took = Clock.monotonic() - started
    Console.print("{what}: {took.ms()} ms, of {limit.ms()} allowed")
    if took < limit { return }
  }

  panic("too slow: {what}")
}

fn numbered_key(n: Int) -> Text { "{"x".repeat(244)}{n.zero_pad(6)}2019" }

// Each work takes the next one's key.
fn check_numbered_keys(limit: Duration) {
  old_keys = keys_by(numbered_key)
  new_keys = keys_by(n => numbered_key((n + 1) % count))
  check_call("reading hi", limit, () => read_manuscript("hi", old_keys).uncited == old_keys.keys())
  check_call("updating hi", limit, () => update_manuscript("hi", old_keys, new_keys) == "hi")

  text = List.filled_by(39_000, numbered_key).join("\n")
  updated = List.filled_by(39_000, n => numbered_key(n + 1)).join("\n")
  check_call(
    "reading 39,000 keys",
    limit,
    () => read_manuscript(text, old_keys).citations.size == 39_000,
  )
  check_call(
    "updating 39,000 keys",
    limit,
    () => update_manuscript(text, old_keys, new_keys) == updated,
  )
}

// Random words, with spaces, punctuation and digits among them.
fn drawn_text(text_size: Int, seed: u64) -> Text {
  chars = "abcdefgh ,.A1"
  var rng = random.new(seed), text = ""
  for _ in 0..text_size { text.push_char(Char(chars[rng.below(chars.size)])) }

  text
}

// The manuscript cites the works out of order, and each work takes the next one's key.
fn check_cited(what: Str, limit: Duration, key_of: fn(Int) -> Text) {
  old_keys = keys_by(key_of)
  new_keys = keys_by(n => key_of((n + 1) % count))
  ids = List.filled_by(size / 301, n => "{n * 7919 % count}")
  text = ids.map(id => old_keys[id]).join("\n")
  updated = ids.map(id => new_keys[id]).join("\n")
  check_call(
    "reading {what}",
    limit,
    () => read_manuscript(text, old_keys).citations.map(cited => cited.id) == ids,
  )
  check_call("updating {what}", limit, () => update_manuscript(text, old_keys, new_keys) == updated)
}

// The keys keep their works, so the text has to come back as it was.
fn check_kept(what: Str, limit: Duration, text: Str, key_of: fn(Int) -> Text) {
  keys = keys_by(key_of)
  check_call("updating {what}", limit, () => update_manuscript(text, keys, keys) == text)
}

// Keys of up to 300 bytes have to be quick however much they share with each other or the text.
fn check_drawn_keys(usual: Duration) {
  words = drawn_text(size + 300, seed: 1)
  check_cited(
    "keys that share nothing",
    usual * 4,
    n => "{words[n * 50..n * 50 + 290 - n % 40]}{n.zero_pad(6)}2019",
  )
  check_cited(
    "keys that differ at any one place",
    usual * 4,
    n => "{words[..n % 289]}#{n.zero_pad(6)}{words[n % 289..289]}2019",
  )
  check_kept(
    "near misses",
    usual * 4,
    "a ".repeat(size / 2),
    n => "{"a ".repeat(n % 146)}b{n}{" a".repeat(146 - n % 146)}",
  )

  // This is far harder, since every key is in the text, where it overlaps several others.
  check_kept("keys that overlap", usual * 8, words[..size], n => "{words[n * 50..n * 50 + 300]}")

  // Longer keys have to work too.
  check_cited(
    "some keys of 20 KB",
    usual * 4,
    n => "{words[n..n + if n % 100 == 0 { 20_000 } else { 0 }]}Lee{n}",
  )
}

fn main() {
  usual = time_with_short_keys()
  check_drawn_keys(usual)
  check_numbered_keys(limit: usual * 2)
}
