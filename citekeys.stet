// Assigns author-year citation keys, such as Lee2019a and Lee2019b, and reads and updates the
// manuscripts that cite them.

pub module

part groups, lettering, ordering, reading, refusals, updating

must be proved
must only panic explicitly
must terminate

import ./key_maps
import ./mentions
import ./names
import ./register { Register }
import ./suffix
import ./text_spans { Replacement, Span, are_in_order, are_whole_characters, is_written_at }

// The id is the caller's own name for a work, and has to stay the same from one assignment to the
// next.
pub data Work { id: Text, author: Text, year: Int }

// The work's key without any suffix, such as vanderBerg2020 for "van der Berg" in 2020. Works that
// have the same bare key make up a group.
pub fn Work.bare_key(self) -> Text {
  claim result == group_of(self) and suffix.ends_in_digit(result)

  names.bare_key(@author, @year)
}

pub data RepeatedId { id: Text }

RepeatedId is Shown {
  fn text(self) -> Text { "more than one work has the id {@id}" }
}

pub type SharedKey = key_maps.SharedKey
pub type WhichMap = key_maps.WhichMap

// new_key is none for a work that's no longer listed. Its old key may now belong to another work.
pub data Change { id: Text, old_key: Text, new_key: Text? }

// keys has each work's key, by its id. changes is in the order of the previous map. Two works may
// have swapped their keys, so use update_manuscript to carry them into a text.
pub data Assignment { keys: Map<Text, Text>, changes: List<Change> }

// Keeps every key in previous, even that of a work that's no longer listed, so there are never any
// changes. New works take the first letters that are free, in the order of sort_key, which is only
// asked about those works. A kept key counts as it would be spelled today, so "de Wit2019a" uses up
// deWit2019a.
pub fn stable<K: Ordered, E>(
  works: [Work],
  previous: Map<Text, Text>,
  sort_key: readonly fn(Work) -> K fails E,
) -> Assignment fails RepeatedId | SharedKey | E {
  // Only bad input is refused, and it always is, even if sort_key would have failed too.
  claim if succeeds { is_valid_input(works, previous) }
  claim (fails RepeatedId(_) or fails SharedKey(_)) == not is_valid_input(works, previous)

  // A refusal names works that are really at fault.
  claim if fails RepeatedId(problem) { is_repeated(works, problem.id) }
  claim if fails SharedKey(problem) { key_maps.is_shared(previous, problem) }

  // A sort key's failure is never swallowed, and only a new work's can stop the call.
  claim if is_valid_input(works, previous) {
    succeeds == every work in works { previous.has(work.id) or sort_key(work) succeeds }
  }

  // No two works share a key, every old key is kept, and every work has one.
  claim if succeeds { key_maps.are_unique(result.keys) }
  claim if succeeds {
    every id, key in previous { result.keys.get(id) == key }
  }

  claim if succeeds {
    every id: Text {
      result.keys.has(id) == (previous.has(id) or is_listed(works, id))
    }
  }

  claim if succeeds { result.changes.is_empty() }

  // A new work never gets a key that a kept key would be in today's spelling.
  claim if succeeds {
    every id, key in result.keys {
      previous.has(id) or every _, kept in previous { key != as_spelled_today(kept) }
    }
  }

  // No letters are skipped.
  claim if succeeds {
    every work in works { previous.has(work.id) or has_next_key(result.keys, work) }
  }

  // A new work has no suffix exactly when it's alone and its bare key was free.
  claim if succeeds {
    every work in works {
      if not previous.has(work.id) {
        (number_in(result.keys, work) == 0)
          == (is_alone(work, works, previous) and not register.is_taken(previous, group_of(work)))
      }
    }
  }

  // The letters follow the sort key, and then the order of the list.
  claim if succeeds {
    every i, a in works {
      every j, b in works {
        if i != j
            and not previous.has(a.id)
            and not previous.has(b.id)
            and group_of(a) == group_of(b)
            and goes_first(sort_key(a), sort_key(b), is_listed_first: i < j) {
          number_in(result.keys, a) < number_in(result.keys, b)
        }
      }
    }
  }

  ids = distinct_ids(works)
  var given = Register.of(previous)
  new_works = sorted_new_works(works, previous, sort_key)
  add_in_order(edit given, new_works, lone_ids(works, ids, previous))
  Assignment { keys: given.keys, changes: [] }
}

// Gives every work a key, whatever it had before. The letters in each group follow sort_key, and
// works that tie stay in the order that they're listed in. previous is only used to list the
// changes, and is empty the first time.
pub fn fresh<K: Ordered, E>(
  works: [Work],
  previous: Map<Text, Text>,
  sort_key: readonly fn(Work) -> K fails E,
) -> Assignment fails RepeatedId | SharedKey | E {
  // Only bad input is refused, and it always is, even if sort_key would have failed too.
  claim if succeeds { is_valid_input(works, previous) }
  claim (fails RepeatedId(_) or fails SharedKey(_)) == not is_valid_input(works, previous)

  // A refusal names works that are really at fault.
  claim if fails RepeatedId(problem) { is_repeated(works, problem.id) }
  claim if fails SharedKey(problem) { key_maps.is_shared(previous, problem) }

  // A sort key's failure is never swallowed, even for a work that's alone in its group.
  claim if is_valid_input(works, previous) {
    succeeds == every work in works { sort_key(work) succeeds }
  }

  // No two works share a key, and just the listed works have one.
  claim if succeeds { key_maps.are_unique(result.keys) }
  claim if succeeds {
    every id: Text { result.keys.has(id) == is_listed(works, id) }
  }

  // No letters are skipped.
  claim if succeeds {
    every work in works { has_next_key(result.keys, work) }
  }

  // A work has no suffix exactly when it's alone.
  claim if succeeds {
    every work in works {
      (number_in(result.keys, work) == 0) == is_only_one_listed(work, works)
    }
  }

  // The letters follow the sort key, and then the order of the list.
  claim if succeeds {
    every i, a in works {
      every j, b in works {
        if i != j
            and group_of(a) == group_of(b)
            and goes_first(sort_key(a), sort_key(b), is_listed_first: i < j) {
          number_in(result.keys, a) < number_in(result.keys, b)
        }
      }
    }
  }

  claim if succeeds { lists_the_changes(result.changes, previous, result.keys) }

  // No find-and-replace could tell apart the citations of two works that shared a key.
  key_maps.refuse_shared_key(previous)

  keys = stable(works, Map(), sort_key).keys
  changes = changes_between(previous, keys)
  Assignment { keys, changes }
}

// Returns the letters for a suffix's number: none for 0, then a to z, aa, ab and so on.
pub fn suffix_letters(number: Size) -> Text {
  claim result == suffix.spelling(number)

  suffix.letters(number)
}

fn distinct_ids(works: [Work]) -> Set<Text> fails RepeatedId {
  claim fails == not works.all_distinct(work => work.id)
  claim if fails RepeatedId(problem) { is_repeated(works, problem.id) }
  claim if succeeds {
    every id: Text { result.has(id) == is_listed(works, id) }
  }

  var ids = Set<Text>()
  for work in works {
    if not ids.add(work.id) { fail RepeatedId { id: work.id } }
  }

  ids
}

fn changes_between(previous: Map<Text, Text>, keys: Map<Text, Text>) -> List<Change> {
  claim lists_the_changes(result, previous, keys)

  var changes = List<Change>()
  for id, old_key in previous {
    new_key = keys.get(id)
    if new_key != old_key { changes.push(Change { id, old_key, new_key }) }
  }

  changes
}

// The claims above are written in terms of these definitions, which are never compiled.

pub spec fn is_valid_input(works: [Work], previous: Map<Text, Text>) -> Bool {
  works.all_distinct(work => work.id) and key_maps.are_unique(previous)
}

pub spec fn is_listed(works: [Work], id: Text) -> Bool {
  any work in works { work.id == id }
}

pub spec fn is_repeated(works: [Work], id: Text) -> Bool {
  any at, work in works { work.id == id and is_listed(works[..at], id) }
}

// A group is named by its author and year, as they're written in a key.
pub spec fn group_of(work: Work) -> [u8] { name_in_key(work.author) + signed_decimal(work.year) }

// These two are here so that an importer's claims can use them.
pub spec fn name_in_key(name: [u8]) -> [u8] { names.name_in_key(name) }
pub spec fn as_spelled_today(key: [u8]) -> [u8] { names.as_spelled_today(key) }

// The work's key is its author, its year and a suffix, and no earlier letters are free.
pub spec fn has_next_key(keys: Map<Text, Text>, work: Work) -> Bool {
  keys.get(work.id) is some(key) and register.is_next_key(keys, group_of(work), key)
}

// The number of the work's suffix, which is 0 for a bare key.
pub spec fn number_in(keys: Map<Text, Text>, work: Work) -> Int {
  suffix.number_of(keys.get(work.id) else "")
}

// Whether a work with the sort key a gets its letters before one with b. A sort key that is or
// holds a NaN isn't equal to itself. Those go last, and tie with each other.
pub spec fn goes_first<K: Ordered + Exact>(a: K, b: K, is_listed_first: Bool) -> Bool {
  if a != a { return b != b and is_listed_first }
  b != b or a < b or (a == b and is_listed_first)
}

pub spec fn is_only_one_listed(work: Work, works: [Work]) -> Bool {
  every other in works { other.id == work.id or group_of(other) != group_of(work) }
}

// A work that's only in previous counts as one of the group that its key names, in today's
// spelling.
pub spec fn is_alone(work: Work, works: [Work], previous: Map<Text, Text>) -> Bool {
  is_only_one_listed(work, works) and every id, key in previous {
    is_listed(works, id) or not suffix.has_stem(as_spelled_today(key), group_of(work))
  }
}

// Each key that changed is listed once, with what it became, and nothing else is listed.
pub spec fn lists_the_changes(
  changes: [Change],
  previous: Map<Text, Text>,
  keys: Map<Text, Text>,
) -> Bool {
  changes.all_distinct(change => change.id)
    and (every change in changes {
      previous.get(change.id) == change.old_key
        and keys.get(change.id) == change.new_key
        and change.new_key != change.old_key
    })
    and every id, old_key in previous {
      keys.get(id) == old_key or any change in changes { change.id == id }
    }
}
