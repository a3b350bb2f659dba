// Hands out keys to works that have been put in order.

part of citekeys

// Gives the new works their keys, so that each group's letters rise in the order of the list.
fn add_in_order(edit given: Register, new_works: [Work], lone: Set<Text>) {
  // This isn't a `proved require`, since each importer would have to prove that for its sort key.
  spec is_ready = are_ready(new_works, old given.keys, lone)

  claim every id, key in old given.keys { given.keys.get(id) == key }
  claim every id: Text {
    given.keys.has(id) == ((old given.keys).has(id) or is_listed(new_works, id))
  }

  claim every id, key in given.keys {
    (old given.keys).has(id) or not register.is_taken(old given.keys, key)
  }

  claim if is_ready { are_lettered(new_works, old given.keys, given.keys, lone) }

  for at, work in new_works {
    invariant every id, key in old given.keys { given.keys.get(id) == key }
    invariant every id: Text {
      given.keys.has(id) == ((old given.keys).has(id) or is_listed(new_works[..at], id))
    }

    invariant every id, key in given.keys {
      (old given.keys).has(id) or as_spelled_today(key) == key
    }

    invariant every id, key in given.keys {
      (old given.keys).has(id) or not register.is_taken(old given.keys, key)
    }

    invariant if is_ready {
      are_lettered(new_works[..at], old given.keys, given.keys, lone)
    }

    spec before = given.keys
    prove if is_ready { not before.has(work.id) }
    prove if is_ready and lone.has(work.id) {
      register.is_taken(before, group_of(work)) == register.is_taken(old given.keys, group_of(work))
    } by {
      prove every earlier in new_works[..at] {
        as_spelled_today(before[earlier.id]) != group_of(work)
      } by {
        prove has_next_key(before, earlier) and group_of(earlier) != group_of(work)
      }
    }

    given.add(work.id, work.author, work.year, is_alone: lone.has(work.id))
    prove if is_ready { has_next_key(given.keys, work) }
    prove if is_ready {
      every earlier in new_works[..at] {
        has_next_key(given.keys, earlier)
          and number_in(given.keys, earlier) == number_in(before, earlier)
      }
    }
  }
}

// The works are distinct and have no keys yet, and those in lone share a group with no other.
spec fn are_ready(works: [Work], keys: Map<Text, Text>, lone: Set<Text>) -> Bool {
  works.all_distinct(work => work.id) and every work in works {
    not keys.has(work.id) and if lone.has(work.id) { is_only_one_listed(work, works) }
  }
}

spec fn are_lettered(
  works: [Work],
  before: Map<Text, Text>,
  after: Map<Text, Text>,
  lone: Set<Text>,
) -> Bool {
  letters_rise(after, works) and every work in works {
    has_next_key(after, work)
      and (number_in(after, work) == 0)
        == (lone.has(work.id) and not register.is_taken(before, group_of(work)))
  }
}

// In each group, a work has later letters than those that are listed before it.
spec fn letters_rise(keys: Map<Text, Text>, works: [Work]) -> Bool {
  every j, later in works {
    every i in 0..j {
      group_of(works[i]) != group_of(later) or number_in(keys, works[i]) < number_in(keys, later)
    }
  }
}
