// This file is only here for its proofs. It states the harm that must never come to a manuscript,
// and has the claims of stable and fresh proved for the sort keys that it passes them.

import ./citekeys { Work }

// After two more editions, each with any list of works, a key that was cited in the first still
// leads to the same work, and to no other.
pub fn two_editions_later(
  first: Map<Text, Text>,
  second_works: [Work],
  third_works: [Work],
  month: readonly fn(Work) -> Int,
) -> Map<Text, Text> {
  claim succeeds
    == (citekeys.is_valid_input(second_works, first) and third_works.all_distinct(work => work.id))
  claim if succeeds {
    every cited_id, cited_key in first {
      result.has(cited_id) and every id, key in result { (key == cited_key) == (id == cited_id) }
    }
  }

  second = citekeys.stable(second_works, first, month).keys
  citekeys.stable(third_works, second, month).keys
}

// Returns what an old citation becomes after a fresh assignment, going by the changes alone, along
// with the new keys. It leads to the same work as before, or to none if that work was dropped.
pub fn replaced_citation(
  cited_key: Text,
  works: [Work],
  previous: Map<Text, Text>,
  title: readonly fn(Work) -> Text,
) -> (Text?, Map<Text, Text>) {
  claim succeeds == citekeys.is_valid_input(works, previous)
  claim if succeeds {
    (citation, keys) = result
    every id, old_key in previous {
      if old_key == cited_key { citation == keys.get(id) }
    }
  }

  assignment = citekeys.fresh(works, previous, title)
  change = assignment.changes.first_where(change => change.old_key == cited_key)
    else return (cited_key, assignment.keys)

  (change.new_key, assignment.keys)
}
