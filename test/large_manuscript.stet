// Reads and updates manuscripts of 10 MB with 200,000 keys. The last few have shapes on which a
// search that went over the same text again would take hours.
import citekeys { NumericKeys, read_manuscript, update_manuscript }
import ./support/at_size { Limit, check_call, citing, count, keys_by, scattered_ids, size }

// Each call takes a few seconds at most, and this leaves room for a slow or busy machine.
const limit = Limit { time: 60s, tries: 1 }

// Cites every work, again and again, until the text is large enough.
fn check_all_cited(what: Str, key_of: fn(Int) -> Text) {
  ids = scattered_ids(max(count, size / key_of(count / 2).size))
  at_size.check_rotation(what, limit, ids, key_of)
}

// Every key is only a number, so the update is refused for every citation.
fn check_numbers() {
  old_keys = keys_by(n => "{n}")
  new_keys = keys_by(n => "{n + 1}")
  times = size / 6
  text = citing(scattered_ids(times), old_keys)

  var citations = List<citekeys.Citation>()
  check_call("reading numbers", limit, () => {
    citations = read_manuscript(text, old_keys).citations
    citations.size == times and citations.last()?.line == times
  })

  check_call("refusing numbers", limit, () => {
    _ = update_manuscript(text, old_keys, new_keys) catch NumericKeys(problem) {
      return problem.citations == citations
    }

    false
  })
}

// The text nearly matches the key at every place, and only cites another work at its very end.
fn check_near_miss(what: Str, filler: Str, key: Str) {
  old_keys = keys_by(n => if n == 0 { "{key}" } else { "Lee{n}" })
  new_keys = keys_by(n => if n == 0 { "{key}" } else { "Kim{n}" })
  body = filler.repeat(size / filler.size)
  check_call(
    "updating {what}",
    limit,
    () => update_manuscript("{body} Lee7", old_keys, new_keys) == "{body} Kim7",
  )
}

fn main() {
  check_all_cited("one group", n => "Lee2019" + citekeys.suffix_letters(n))
  check_all_cited("short keys", n => "L{n}")
  check_all_cited("long names", n => "de la {citekeys.suffix_letters(n)} Müller and others2019")
  check_numbers()

  check_near_miss("a key with a wrong end", "a ", "a ".repeat(50_000) + "b1")
  check_near_miss("a key with a wrong start", "-", "b" + "-".repeat(100_000))
  check_near_miss("one long word", "1" + "a".repeat(size / 2 - 2) + "B", "1")
}
