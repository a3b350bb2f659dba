// Assigns keys to 200,000 works, first in one group and then in groups of their own. A search that
// started again from "a" for each work would take hours on the first. Then it tries names that have
// much to leave out.
import citekeys { Work }
import ./support/at_size { check, count }

fn position(work: Work) -> Int { work.id.to_int() else panic("each id is a number") }

fn main() {
  works = List.filled_by(count, n => Work { id: "{n}", author: "Lee", year: 2019 })
  draft = citekeys.fresh(works[count / 2..], Map(), position)
  revision = citekeys.stable(works, draft.keys, position)
  check(revision.keys["{count / 2}"] == "Lee2019a", "an old key")
  check(revision.keys["0"] == "Lee2019" + citekeys.suffix_letters(count / 2 + 1), "a new key")

  published = citekeys.fresh(works, revision.keys, position)
  check(published.changes.size == count, "the changes")
  for n, work in works {
    check(published.keys[work.id] == "Lee2019" + citekeys.suffix_letters(n + 1), "a fresh key")
  }

  lone_works = List.filled_by(count, year => Work { id: "{year}", author: "Lee", year })
  keys = citekeys.fresh(lone_works, Map(), position).keys
  check(lone_works.all(work => keys[work.id] == "Lee{work.id}"), "the bare keys")

  check_punctuated_names()
}

fn check_punctuated_names() {
  // These are 1,000 different names, which are all spelled OBrien in a key.
  works = List.filled_by(count, n => {
    author = "O{"'".repeat(n % 10)}Bri{"-".repeat(n / 10 % 10)}en{" ".repeat(n / 100 % 10)}"
    Work { id: "{n}", author, year: 2019 }
  })

  keys = citekeys.fresh(works, Map(), position).keys
  for n, work in works {
    check(keys[work.id] == "OBrien2019" + citekeys.suffix_letters(n + 1), "a punctuated name")
  }

  // The first half of them already have keys, in the old spelling.
  previous = Map.of(
    works[..count / 2],
    work => (work.id, "{work.author}2019{citekeys.suffix_letters(position(work) + 1)}"),
  )
  revised = citekeys.stable(works, previous, position).keys
  check(
    works.all(work => revised[work.id] == (previous.get(work.id) else keys[work.id])),
    "the old spelling",
  )

  long_work = Work { id: "0", author: "é, ".repeat(2_500_000), year: 2019 }
  long_key = citekeys.fresh([long_work], Map(), position).keys["0"]
  check(long_key == "é".repeat(2_500_000) + "2019", "a name of 10 MB")
}
