// Reads and updates manuscripts with 200,000 long keys. Machines differ in speed, so each call is
// timed against an update with short keys, which takes a second or two.
import citekeys { read_manuscript, update_manuscript }
import random
import /test/support/at_size {
  Limit, check, check_call, check_rotation, keys_by, scattered_ids, size,
}

fn time_with_short_keys() -> Duration {
  keys = keys_by(n => "L{n}")
  text = at_size.citing(scattered_ids(size / 8), keys)
  started = Clock.monotonic()
  check(update_manuscript(text, keys, keys) == text, "short keys")
  Clock.monotonic() - started
}

fn limit_of(time: Duration) -> Limit { Limit { time, tries: 3 } }

fn numbered_key(n: Int) -> Text { "{"x".repeat(244)}{n.zero_pad(6)}2019" }

fn check_numbered_keys(limit: Limit) {
  old_keys = keys_by(numbered_key)
  new_keys = at_size.rotated_keys_by(numbered_key)
  check_call("reading hi", limit, () => read_manuscript("hi", old_keys).uncited == old_keys.keys())
  check_call("updating hi", limit, () => update_manuscript("hi", old_keys, new_keys) == "hi")
  check_rotation("39,000 keys", limit, List.filled_by(39_000, n => "{n}"), numbered_key)
}

// Random words, with spaces, punctuation and digits among them.
fn drawn_text(text_size: Int, seed: u64) -> Text {
  chars = "abcdefgh ,.A1"
  var rng = random.new(seed), text = ""
  for _ in 0..text_size { text.push_char(Char(chars[rng.below(chars.size)])) }

  text
}

// The keys keep their works, so the text has to come back as it was.
fn check_kept(what: Str, limit: Limit, text: Str, key_of: fn(Int) -> Text) {
  keys = keys_by(key_of)
  check_call("updating {what}", limit, () => update_manuscript(text, keys, keys) == text)
}

// Keys of up to 300 bytes have to be quick however much they share with each other or the text.
fn check_drawn_keys(usual: Duration) {
  words = drawn_text(size + 300, seed: 1)
  limit = limit_of(usual * 4)
  ids = scattered_ids(size / 301)
  check_rotation(
    "keys that share nothing",
    limit,
    ids,
    n => "{words[n * 50..n * 50 + 290 - n % 40]}{n.zero_pad(6)}2019",
  )
  check_rotation(
    "keys that differ at any one place",
    limit,
    ids,
    n => "{words[..n % 289]}#{n.zero_pad(6)}{words[n % 289..289]}2019",
  )
  check_kept(
    "near misses",
    limit,
    "a ".repeat(size / 2),
    n => "{"a ".repeat(n % 146)}b{n}{" a".repeat(146 - n % 146)}",
  )

  // This is far harder, since every key is in the text, where it overlaps several others.
  check_kept(
    "keys that overlap",
    limit_of(usual * 8),
    words[..size],
    n => "{words[n * 50..n * 50 + 300]}",
  )

  // Longer keys have to work too.
  check_rotation(
    "some keys of 20 KB",
    limit,
    ids,
    n => "{words[n..n + if n % 100 == 0 { 20_000 } else { 0 }]}Lee{n}",
  )
}

fn main() {
  usual = time_with_short_keys()
  check_drawn_keys(usual)
  check_numbered_keys(limit_of(usual * 2))
}
