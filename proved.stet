// This file is only here for its proofs. Its laws state the harm that must never come to a
// manuscript, and come in this order. The rules about a single call are claims on that call.
//
//   Rule                                                Law
//   Every work has a key of its own                     revise_and_publish
//   A key that's in circulation keeps its work          two_editions_later
//   A key in the old spelling isn't given out again     revise_beside_old_key
//   The changes lead each citation to its work          replaced_citation
//   A new key is one word                               keys_to_cite
//   A sort key's failure is never swallowed             revise_by_date, publish_by_date
//   An update keeps the cited works, and plain numbers  readings_around_update

// This has the generic laws, and the claims of stable and fresh, proved for the usual sort keys.
part proofs/sort_keys

import ./citekeys { Reading, RepeatedId, SharedKey, Work }
import ./names
import ./suffix

// Returns the keys of a revision in stable mode, and of the fresh assignment that follows it.
// Whatever the sort key is, no citation is left without a key or could mean two works, and none
// that's in circulation changes before publication.
fn revise_and_publish<K: Ordered, E>(
  works: [Work],
  circulated: Map<Text, Text>,
  sort_key: readonly fn(Work) -> K fails E,
) -> (Map<Text, Text>, Map<Text, Text>) fails RepeatedId | SharedKey | E {
  claim if fails RepeatedId(_) or fails SharedKey(_) {
    not citekeys.is_valid_input(works, circulated)
  }

  claim if succeeds {
    (revised, published) = result
    can_be_cited(works, revised) and can_be_cited(works, published)
  }

  claim if succeeds {
    every id, key in circulated { result.0.get(id) == key }
  }

  revised = citekeys.stable(works, circulated, sort_key).keys
  published = citekeys.fresh(works, revised, sort_key).keys
  (revised, published)
}

// Each work has a key that leads to it alone.
spec fn can_be_cited(works: [Work], keys: Map<Text, Text>) -> Bool {
  every work in works {
    keys.get(work.id) is some(cited) and every id, key in keys { (key == cited) == (id == work.id) }
  }
}

// After two more editions, each with any list of works, a key that was cited in the first still
// leads to the same work, and to no other.
pub fn two_editions_later(
  first: Map<Text, Text>,
  second_works: [Work],
  third_works: [Work],
  month: readonly fn(Work) -> Int,
) -> Map<Text, Text> {
  claim succeeds
    == (citekeys.is_valid_input(second_works, first) and third_works.all_distinct(work => work.id))
  claim if succeeds {
    every cited_id, cited_key in first {
      result.has(cited_id) and every id, key in result { (key == cited_key) == (id == cited_id) }
    }
  }

  second = citekeys.stable(second_works, first, month).keys
  citekeys.stable(third_works, second, month).keys
}

// Earlier versions of the package wrote the name in a key as it was given. If such a key is kept,
// no new work gets the same author, year and suffix, unless a hyphen was taken for a minus sign.
pub fn revise_beside_old_key(
  old_work: Work,
  number: Size,
  works: [Work],
  previous: Map<Text, Text>,
  month: readonly fn(Work) -> Int,
) -> Map<Text, Text> {
  spec old_stem = old_work.author.bytes + signed_decimal(old_work.year)
  spec is_kept =
    previous.get(old_work.id) is some(key) and key == old_stem + suffix.spelling(number)
  spec is_plain = old_work.year < 0 or not names.ends_in_minus_sign(old_work.author)

  claim succeeds == citekeys.is_valid_input(works, previous)
  claim if succeeds and is_kept and is_plain {
    every id, key in result {
      previous.has(id) or key != citekeys.group_of(old_work) + suffix.spelling(number)
    }
  } by {
    names.name_is_respelled(old_work.author, old_work.year)
    names.suffix_stays(old_stem, number)
  }

  citekeys.stable(works, previous, month).keys
}

// Returns what an old citation becomes after a fresh assignment, going by the changes alone, along
// with the new keys. It leads to the same work as before, or to none if that work was dropped.
fn replaced_citation<K: Ordered, E>(
  cited_key: Text,
  works: [Work],
  previous: Map<Text, Text>,
  sort_key: readonly fn(Work) -> K fails E,
) -> (Text?, Map<Text, Text>) fails RepeatedId | SharedKey | E {
  claim succeeds
    == (citekeys.is_valid_input(works, previous)
      and every work in works { sort_key(work) succeeds })
  claim if succeeds {
    (citation, keys) = result
    every id, old_key in previous {
      if old_key == cited_key { citation == keys.get(id) }
    }
  }

  assignment = citekeys.fresh(works, previous, sort_key)
  change = assignment.changes.first_where(change => change.old_key == cited_key)
    else return (cited_key, assignment.keys)

  (change.new_key, assignment.keys)
}

// Returns the keys of a revision and of a fresh assignment, whatever the authors are called. No key
// that either of them makes could be cut short or taken for two in a citation.
pub fn keys_to_cite(
  works: [Work],
  previous: Map<Text, Text>,
  month: readonly fn(Work) -> Int,
) -> (Map<Text, Text>, Map<Text, Text>) {
  claim succeeds == citekeys.is_valid_input(works, previous)
  claim if succeeds {
    (revised, published) = result
    every work in works {
      is_one_word(published[work.id], work.year)
        and (previous.has(work.id) or is_one_word(revised[work.id], work.year))
    }
  }

  (citekeys.stable(works, previous, month).keys, citekeys.fresh(works, previous, month).keys)
}

// The key has no ASCII space, punctuation or control character, apart from the minus sign of a
// year.
spec fn is_one_word(key: [u8], year: Int) -> Bool {
  every byte in key {
    byte is 'A'..='Z' | 'a'..='z' | '0'..='9' | 128..=255 or (byte == '-' and year < 0)
  }
}

// A sort key's own failure.
pub data Undated { id: Text }

// Looks up each work's month and title. A work that's missing from the dates stops the revision
// exactly when it's new, so a failure is never swallowed, and an old work is never asked about.
pub fn revise_by_date(
  works: [Work],
  previous: Map<Text, Text>,
  dates: Map<Text, (Int, Text)>,
) -> Map<Text, Text> {
  claim succeeds
    == (citekeys.is_valid_input(works, previous)
      and every work in works { previous.has(work.id) or dates.has(work.id) })
  claim if fails Undated(undated) {
    citekeys.is_listed(works, undated.id)
      and not previous.has(undated.id)
      and not dates.has(undated.id)
  }

  citekeys.stable(works, previous, work => dates.get(work.id)
    else fail Undated { id: work.id }).keys
}

// A fresh assignment needs the date of every work, even one that's alone in its group.
pub fn publish_by_date(
  works: [Work],
  previous: Map<Text, Text>,
  dates: Map<Text, (Int, Text)>,
) -> Map<Text, Text> {
  claim succeeds
    == (citekeys.is_valid_input(works, previous) and every work in works { dates.has(work.id) })
  claim if fails Undated(undated) {
    citekeys.is_listed(works, undated.id) and not dates.has(undated.id)
  }

  citekeys.fresh(works, previous, work => dates.get(work.id) else fail Undated { id: work.id }).keys
}

// Returns what a copy editor reads before and after an update, whatever the two maps are. The same
// works are cited, as often and in the same order, and whatever was a plain number still reads so.
pub fn readings_around_update(
  manuscript: Str,
  old_keys: Map<Text, Text>,
  new_keys: Map<Text, Text>,
) -> (Reading, Reading) {
  claim if succeeds {
    (before, after) = result
    after.citations.map(citation => citation.id) == before.citations.map(citation => citation.id)
  }

  claim if succeeds {
    (before, after) = result
    every at, citation in before.citations {
      if citekeys.is_only_a_number(citation.key) { after.citations[at].key == citation.key }
    }
  }

  updated = citekeys.update_manuscript(manuscript, old_keys, new_keys)
  (citekeys.read_manuscript(manuscript, old_keys), citekeys.read_manuscript(updated, new_keys))
}
