// Reads and updates manuscripts of 10 MB with 200,000 keys. The last few have shapes on which a
// search that went over the same text again would take hours.
import citekeys

const count = 200_000
const size = 10_000_000

// Each call takes a few seconds at most, and this leaves room for a slow or busy machine.
const time_limit = 60s

fn check(is_right: Bool, what: Str) {
  if not is_right { panic("wrong at size: {what}") }
}

fn keys_by(key_of: fn(Int) -> Text) -> Map<Text, Text> {
  Map.of_pairs(List.filled_by(count, n => ("{n}", key_of(n))))
}

// Cites the works out of order, again and again, until the text is large enough.
fn citing(keys: Map<Text, Text>, times: Int) -> Text {
  List.filled_by(times, n => keys["{n * 7919 % count}"]).join("\n")
}

// Each work takes the next one's key.
fn check_rotation(what: Str, key_of: fn(Int) -> Text) {
  old_keys = keys_by(key_of)
  new_keys = keys_by(n => key_of((n + 1) % count))
  times = max(count, size / key_of(count / 2).size)
  text = citing(old_keys, times)

  started = Clock.monotonic()
  reading = citekeys.read_manuscript(text, old_keys)
  updated = citekeys.update_manuscript(text, old_keys, new_keys)
  check(Clock.monotonic() - started < time_limit * 2, "the time for {what}")
  check(reading.citations.size == times and reading.citations.last()?.line == times, what)
  check(reading.strays.is_empty() and reading.uncited.is_empty(), what)
  check(updated == citing(new_keys, times), what)
}

// Every key is only a number, so the update is refused for every citation.
fn check_numbers() {
  old_keys = keys_by(n => "{n}")
  times = size / 6
  text = citing(old_keys, times)

  started = Clock.monotonic()
  citations = citekeys.read_manuscript(text, old_keys).citations
  check(citations.size == times and citations.last()?.line == times, "numbers")
  _ = citekeys.update_manuscript(
    text,
    old_keys,
    keys_by(n => "{n + 1}"),
  ) catch citekeys.NumericKeys(problem) {
    check(Clock.monotonic() - started < time_limit * 2, "the time for numbers")
    check(problem.citations == citations, "the numbers that are refused")
    return
  }

  check(false, "the refusal of numbers")
}

// The text nearly matches the key at every place, and only cites another work at its very end.
fn check_near_miss(what: Str, filler: Str, key: Str) {
  old_keys = keys_by(n => if n == 0 { "{key}" } else { "Lee{n}" })
  new_keys = keys_by(n => if n == 0 { "{key}" } else { "Kim{n}" })
  body = filler.repeat(size / filler.size)

  started = Clock.monotonic()
  updated = citekeys.update_manuscript("{body} Lee7", old_keys, new_keys)
  check(Clock.monotonic() - started < time_limit, "the time for {what}")
  check(updated == "{body} Kim7", what)
}

fn main() {
  check_rotation("one group", n => "Lee2019" + citekeys.suffix_letters(n))
  check_rotation("short keys", n => "L{n}")
  check_rotation("long names", n => "de la {citekeys.suffix_letters(n)} Müller and others2019")
  check_numbers()

  check_near_miss("a key with a wrong end", "a ", "a ".repeat(50_000) + "b1")
  check_near_miss("a key with a wrong start", "-", "b" + "-".repeat(100_000))
  check_near_miss("one long word", "1" + "a".repeat(size / 2 - 2) + "B", "1")
}
