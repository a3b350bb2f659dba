// Assigns keys to 200,000 works, first in one group and then in groups of their own. A search that
// started again from "a" for each work would take hours on the first.
import citekeys { Work }

const count = 200_000

fn check(is_right: Bool, what: Str) {
  if not is_right { panic("wrong at size: {what}") }
}

fn position(work: Work) -> Int { work.id.to_int() else panic("each id is a number") }

fn main() {
  works = List.filled_by(count, n => Work { id: "{n}", author: "Lee", year: 2019 })
  draft = citekeys.fresh(works[count / 2..], Map(), position)
  revision = citekeys.stable(works, draft.keys, position)
  check(revision.keys["{count / 2}"] == "Lee2019a", "an old key")
  check(revision.keys["0"] == "Lee2019" + citekeys.suffix_letters(count / 2 + 1), "a new key")

  published = citekeys.fresh(works, revision.keys, position)
  check(published.changes.size == count, "the changes")
  for n, work in works {
    check(published.keys[work.id] == "Lee2019" + citekeys.suffix_letters(n + 1), "a fresh key")
  }

  lone_works = List.filled_by(count, year => Work { id: "{year}", author: "Lee", year })
  keys = citekeys.fresh(lone_works, Map(), position).keys
  check(lone_works.all(work => keys[work.id] == "Lee{work.id}"), "the bare keys")
}
