// Hands out keys to works that have been put in order.

part of citekeys

// Gives the new works their keys, so that each group's letters rise in the order of the list.
fn add_in_order(edit given: Register, new_works: [Work], lone: Set<Text>) {
  proved require every work in new_works {
    every other in new_works {
      if lone.has(work.id) and other.id != work.id { group_of(other) != group_of(work) }
    }
  }

  proved require new_works.all_distinct(work => work.id)
  proved require every work in new_works { not given.keys.has(work.id) }
  claim every id, key in old given.keys { given.keys.get(id) == key }
  claim every id: Text {
    given.keys.has(id) == ((old given.keys).has(id) or is_listed(new_works, id))
  }

  claim every work in new_works { has_next_key(given.keys, work) }
  claim every work in new_works {
    (number_in(given.keys, work) == 0)
      == (lone.has(work.id) and not register.is_taken(old given.keys, group_of(work)))
  }

  claim letters_rise(given.keys, new_works)

  for at, work in new_works {
    invariant letters_rise(given.keys, new_works[..at])
    invariant every done in new_works[..at] {
      (number_in(given.keys, done) == 0)
        == (lone.has(done.id) and not register.is_taken(old given.keys, group_of(done)))
    }

    invariant every done in new_works[..at] { has_next_key(given.keys, done) }
    invariant every id, key in old given.keys { given.keys.get(id) == key }
    invariant every id: Text {
      given.keys.has(id) == ((old given.keys).has(id) or is_listed(new_works[..at], id))
    }

    given.add(work.id, work.bare_key(), is_alone: lone.has(work.id))
  }
}

// In each group, a work has later letters than those that are listed before it.
spec fn letters_rise(keys: Map<Text, Text>, works: [Work]) -> Bool {
  every j, later in works {
    every i in 0..j {
      group_of(works[i]) != group_of(later) or number_in(keys, works[i]) < number_in(keys, later)
    }
  }
}
