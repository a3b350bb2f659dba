// Finds out which works are alone in their author-year groups.

part of citekeys

// Returns the ids of the works that are alone in their groups.
fn lone_ids(works: [Work], ids: Set<Text>, previous: Map<Text, Text>) -> Set<Text> {
  spec has_right_ids = works.all_distinct(work => work.id)
    and every id: Text { ids.has(id) == is_listed(works, id) }

  claim if has_right_ids {
    every work in works { result.has(work.id) == is_alone(work, works, previous) }
  }

  bare_keys = works.map(work => work.bare_key())
  sizes = group_sizes(bare_keys)
  unlisted = unlisted_groups(ids, previous)
  var lone = Set<Text>()
  for at, work in works {
    invariant if has_right_ids {
      every i, other in works {
        lone.has(other.id) == (i < at and is_alone(other, works, previous))
      }
    }

    bare_key = bare_keys[at]
    prove if has_right_ids {
      (sizes.get(bare_key) == 1) == is_only_one_listed(work, works)
    }

    if sizes.get(bare_key) == 1 and not unlisted.has(bare_key) { lone.add(work.id) }
  }

  lone
}

// Counts the works that have each bare key.
fn group_sizes(bare_keys: [Text]) -> Map<Text, Int> {
  claim every bare_key: Text {
    (result.get(bare_key) else 0) == bare_keys.count(other => other == bare_key)
  }

  var sizes = Map<Text, Int>()
  for bare_key in bare_keys { sizes.increment(bare_key) }

  sizes
}

// Returns the bare keys of the works that are in previous, but are no longer listed. A work whose
// key has no stem is in no group.
fn unlisted_groups(ids: Set<Text>, previous: Map<Text, Text>) -> Set<Text> {
  claim every bare_key: Text {
    result.has(bare_key) == any id, key in previous {
      not ids.has(id) and suffix.has_stem(as_spelled_today(key), bare_key)
    }
  }

  var groups = Set<Text>()
  for id, key in previous {
    invariant every bare_key: Text {
      groups.has(bare_key) == any seen, seen_key in previous {
        not _rest.has(seen)
          and not ids.has(seen)
          and suffix.has_stem(as_spelled_today(seen_key), bare_key)
      }
    }

    if ids.has(id) { continue }
    today = names.respelled(key)
    if suffix.stem_of(today) is some(bare_key) { groups.add(bare_key) }
  }

  groups
}
