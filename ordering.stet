// Puts the new works in the order of the caller's sort key.

part of citekeys

// Returns the works that have no key yet, in the order that they get their letters. Nothing else
// calls sort_key, so it can only affect the keys through this order.
fn sorted_new_works<K: Ordered, E>(
  works: [Work],
  previous: Map<Text, Text>,
  sort_key: readonly fn(Work) -> K fails E,
) -> List<Work> fails E {
  claim succeeds == every work in works { previous.has(work.id) or sort_key(work) succeeds }

  // It has each new work once, and no others.
  claim if succeeds {
    every work in result { works.has(work) and not previous.has(work.id) }
  }

  claim if succeeds {
    every work in works { previous.has(work.id) or result.has(work) }
  }

  claim if succeeds and works.all_distinct(work => work.id) { result.all_distinct(work => work.id) }

  // They follow the sort key, and then the order of the list.
  claim if succeeds and works.all_distinct(work => work.id) {
    every i, a in works {
      every j, b in works {
        if i != j
            and not previous.has(a.id)
            and not previous.has(b.id)
            and goes_first(sort_key(a), sort_key(b), is_listed_first: i < j) {
          comes_before(result, a, b)
        }
      }
    }
  }

  works.filter(work => not previous.has(work.id)).sorted_by(sort_key)
}

spec fn comes_before(works: [Work], a: Work, b: Work) -> Bool {
  every i, first in works {
    every j, second in works {
      if first == a and second == b { i < j }
    }
  }
}
