// Tests both modes of assignment. tests/names.tests has how a name is spelled.
import ./tests/helpers { added_keys, by_id, key_map }

fn lee(id: Str) -> Work { Work { id, author: "Lee", year: 2019 } }

fn first_keys<K: Ordered, E>(
  works: [Work],
  sort_key: readonly fn(Work) -> K fails E,
) -> Map<Text, Text> {
  fresh(works, Map(), sort_key).keys
}

// A fresh assignment

test "letters follow the sort key, and not the order of the list" {
  months = Map.of_pairs([("bees", 9), ("moths", 2), ("wasps", 5)])
  keys = first_keys([lee("bees"), lee("moths"), lee("wasps")], work => months[work.id])
  expect keys == key_map([("moths", "Lee2019a"), ("wasps", "Lee2019b"), ("bees", "Lee2019c")])
}

test "a work alone in its group has no suffix" {
  works = [lee("ants"), Work { ..lee("bees"), year: 2020 }, Work { ..lee("moths"), author: "lee" }]
  expect first_keys(works, by_id)
    == key_map([("ants", "Lee2019"), ("bees", "Lee2020"), ("moths", "lee2019")])
}

test "works that tie stay in the order of the list" {
  expect first_keys([lee("wasps"), lee("ants")], _ => 0)
    == key_map([("wasps", "Lee2019a"), ("ants", "Lee2019b")])
}

test "letters carry on past z" {
  keys = first_keys(List.filled_by(28, n => lee((n + 1).zero_pad(2))), by_id)
  expect keys["26"] == "Lee2019z" and keys["27"] == "Lee2019aa" and keys["28"] == "Lee2019ab"
}

expect [0, 1, 26, 27].map(number => suffix_letters(number)) == ["", "a", "z", "aa"]

test "authors and years that read the same are one group" {
  works = [Work { id: "1", author: "R2", year: 19 }, Work { id: "2", author: "R", year: 219 }]
  expect first_keys(works, by_id) == key_map([("1", "R219a"), ("2", "R219b")])
}

test "any author and year make a key" {
  works = [
    Work { id: "1", author: "Plato", year: -380 },
    Work { id: "2", author: "de Brún", year: 2019 },
    Work { id: "3", author: "", year: 0 },
  ]

  expect first_keys(works, by_id) == key_map([("1", "Plato-380"), ("2", "deBrún2019"), ("3", "0")])
}

expect first_keys([], by_id).is_empty()

test "the changes list the keys that moved, and not those that stayed or are new" {
  previous = key_map([("bees", "Lee2019a"), ("ants", "Lee2019b"), ("moths", "Lee2019c")])
  expect fresh([lee("ants"), lee("bees"), lee("moths"), lee("wasps")], previous, by_id).changes == [
    Change { id: "bees", old_key: "Lee2019a", new_key: "Lee2019b" },
    Change { id: "ants", old_key: "Lee2019b", new_key: "Lee2019a" },
  ]
}

test "a fresh assignment drops a work that's no longer listed, and says so" {
  assignment = fresh([lee("bees")], key_map([("ants", "Lee2019"), ("bees", "Lee2019a")]), by_id)
  expect assignment.keys == key_map([("bees", "Lee2019")])
  expect assignment.changes == [
    Change { id: "ants", old_key: "Lee2019", new_key: none },
    Change { id: "bees", old_key: "Lee2019a", new_key: "Lee2019" },
  ]
}

// Stable mode

test "new works take the next letters, even if they sort before the old ones" {
  works = [lee("moths"), lee("wasps"), lee("bees"), lee("ants")]
  added = added_keys(works, [("moths", "Lee2019a"), ("wasps", "Lee2019b")])
  expect added == key_map([("ants", "Lee2019c"), ("bees", "Lee2019d")])
}

test "a bare key stays bare when its group grows" {
  added = added_keys([lee("ants"), lee("bees")], [("bees", "Lee2019")])
  expect added == key_map([("ants", "Lee2019a")])
}

test "a new work that's alone in its group has no suffix" {
  works = [lee("ants"), Work { ..lee("bees"), year: 2020 }]
  expect added_keys(works, [("ants", "Lee2019b")]) == key_map([("bees", "Lee2020")])
}

test "new works fill the gaps between old letters, and step over handwritten keys" {
  works = [lee("ants"), lee("bees")]
  added = added_keys(works, [
    ("x", "Lee2019a"),
    ("y", "Lee2019c"),
    ("z", "Lee2019deeplearningforinsects"),
  ])
  expect added == key_map([("ants", "Lee2019b"), ("bees", "Lee2019d")])
}

test "a work that's no longer listed keeps its key, and its place in its group" {
  expect added_keys([lee("ants")], [("gone", "Lee2019")]) == key_map([("ants", "Lee2019a")])
  expect added_keys([lee("ants")], [("gone", "Lee2019a")]) == key_map([("ants", "Lee2019b")])
}

test "a work whose year was corrected keeps its key, and joins its new group" {
  works = [Work { ..lee("moved"), year: 2020 }, lee("ants"), Work { ..lee("bees"), year: 2020 }]
  expect added_keys(works, [("moved", "Lee2019")])
    == key_map([("ants", "Lee2019a"), ("bees", "Lee2020a")])
  expect added_keys(works, [("moved", "Lee2019a")])
    == key_map([("ants", "Lee2019"), ("bees", "Lee2020a")])
}

test "stable mode only asks for the sort keys of new works" {
  months = Map.of_pairs([("ants", 9), ("bees", 2)])
  works = [lee("old"), lee("ants"), lee("bees")]
  keys = stable(works, key_map([("old", "Lee2019")]), work => months[work.id]).keys
  expect keys == key_map([("old", "Lee2019"), ("bees", "Lee2019a"), ("ants", "Lee2019b")])
}

test "in stable mode, new works follow a pair of month and title, and ties follow the list" {
  dates: Map<Text, (Int, Text)> = Map.of_pairs([
    ("wasps", (10, "Nests")),
    ("bees", (9, "Swarms")),
    ("moths", (9, "Flames")),
    ("ants", (9, "Swarms")),
    ("old", (12, "Winter")),
  ])

  works = dates.keys().map(id => lee(id))
  keys = stable(works, key_map([("old", "Lee2019b")]), work => dates[work.id]).keys
  expect keys == key_map([
    ("moths", "Lee2019a"),
    ("old", "Lee2019b"),
    ("bees", "Lee2019c"),
    ("ants", "Lee2019d"),
    ("wasps", "Lee2019e"),
  ])
}

// Kinds of sort key

test "a sort key can be a borrowed title, a tuple or a float" {
  titles = key_map([("ants", "Zoology"), ("bees", "Apiaries")])
  works = [lee("ants"), lee("bees")]
  expected = key_map([("bees", "Lee2019a"), ("ants", "Lee2019b")])
  expect first_keys(works, work => titles[work.id][..]) == expected
  expect first_keys(works, work => (work.year, titles[work.id])) == expected
  expect first_keys(works, work => if work.id == "ants" { 0.0 / 0.0 } else { 1.5 }) == expected
}

test "titles sort by their bytes" {
  titles: List<Text> = ["Part 2", "eLife", "\u{c9}tudes", "Zebrafish", "Part 10"]
  expect first_keys(titles.map(title => lee(title)), by_id) == key_map([
    ("Part 10", "Lee2019a"),
    ("Part 2", "Lee2019b"),
    ("Zebrafish", "Lee2019c"),
    ("eLife", "Lee2019d"),
    ("\u{c9}tudes", "Lee2019e"),
  ])
}

test "sort keys that have a NaN in them go last, in the order of the list" {
  nan = 0.0 / 0.0
  scores = Map.of_pairs([("ants", (2, nan)), ("bees", (1, nan)), ("moths", (3, 1.5))])
  expect first_keys([lee("ants"), lee("bees"), lee("moths")], work => scores[work.id])
    == key_map([("moths", "Lee2019a"), ("ants", "Lee2019b"), ("bees", "Lee2019c")])
}

// std sorts more than 20 items in another way.
test "keys are unique and kept even if the sort key gives a new answer each time" {
  count = each(3, 20, 21, 60)
  works = List.filled_by(count, n => lee("{n}"))
  all_keys = Set.of(List.filled_by(count, n => "Lee2019" + suffix_letters(n + 1)))

  draft = fresh(works[..2], Map(), _ => Random.below(9)).keys
  revision = stable(works, draft, _ => Random.below(9)).keys
  published = fresh(works, revision, _ => Random.below(9)).keys
  expect draft.all((id, key) => revision[id] == key)
  expect Set.of(works.map(work => revision[work.id])) == all_keys
  expect Set.of(works.map(work => published[work.id])) == all_keys
}

// Each row has sort keys that tie, and the rows are in the order that their works must be lettered.
fn check_order<K: Ordered + Copy>(rows: [List<K>]) {
  pool = rows.flat_map(row => row)
  ranks = List.filled_by(rows.size, rank => List.filled(rows[rank].size, rank)).flat_map(row => row)
  picks = List.filled_by(each(7, 20, 21, 60), n => (100 - n) % pool.size)
  works = List.filled_by(picks.size, n => lee("{n}"))
  pick_of = Map.of_pairs(List.filled_by(picks.size, n => ("{n}", picks[n])))
  expect first_keys(works, work => pool[pick_of[work.id]])
    == first_keys(works, work => ranks[pick_of[work.id]])
}

data Rating { stars: Int, score: F64 }

Rating is Ordered

test "sort keys of types that no proof covers give the same letters as their ranks" {
  nan = 0.0 / 0.0
  match each(0..5) {
    0 => check_order<Bool>([[false], [true]])
    1 => check_order<u64>([[0], [1], [u64.max_value()]])
    2 => check_order<Duration>([[0s], [1s, 1000ms], [2h]])
    3 => check_order<List<F64>>([
      [[]],
      [[1.0]],
      [[1.0, 0.0], [1.0, -0.0]],
      [[2.0]],
      [[1.0, nan], [nan]],
    ])
    else => check_order<Rating>([
      [Rating { stars: 1, score: 9.0 }],
      [Rating { stars: 2, score: 0.5 }],
      [Rating { stars: 1, score: nan }, Rating { stars: 0, score: nan }],
    ])
  }
}

// Refusals, and sort keys that fail

test "an id that's listed twice is refused" {
  works = [lee("ants"), lee("bees"), Work { ..lee("ants"), year: 2020 }]
  expect first_keys(works, by_id) fails RepeatedId { id: "ants" }
  expect "{RepeatedId { id: "ants" }}" == "more than one work has the id ants"
}

test "a previous map in which two works share a key is refused" {
  previous = key_map([("ants", "Lee2019"), ("bees", "Lee2019")])
  problem = SharedKey { key: "Lee2019", first_id: "ants", second_id: "bees" }
  expect fresh([lee("ants")], previous, by_id) fails SharedKey {
    key: "Lee2019",
    first_id: "ants",
    second_id: "bees",
    in_map: none,
  }

  expect "{problem}" == "the works ants and bees both had the key Lee2019"
}

test "stable mode refuses a repeated id or a shared key" {
  expect stable(
    [lee("ants"), lee("ants")],
    key_map([("ants", "Lee2019")]),
    by_id,
  ) fails RepeatedId { id: "ants" }
  expect stable([], key_map([("ants", "X"), ("bees", "X")]), by_id) fails SharedKey { key: "X", .. }
}

data Undated { id: Text }

fn no_date(work: Work) -> Int { fail Undated { id: work.id } }

test "a sort key's own failure reaches the caller" {
  months = Map.of_pairs([("ants", 9)])
  works = [lee("ants"), lee("bees")]
  expect first_keys(works, work => months.get(work.id)
    else fail Undated { id: work.id }) fails Undated { id: "bees" }
}

test "a sort key's failure stops either mode, even if there's only one work to sort" {
  previous = key_map([("old", "Lee2019")])
  expect stable([lee("old"), lee("ants")], previous, no_date) fails Undated { id: "ants" }
  expect fresh([lee("old")], previous, no_date) fails Undated { id: "old" }
  expect stable([lee("old")], previous, no_date).keys == previous
}

test "bad input is refused before the sort key is asked" {
  twice = [lee("ants"), lee("ants")]
  shared_key = key_map([("bees", "X"), ("moths", "X")])
  expect stable(twice, Map(), no_date) fails RepeatedId { id: "ants" }
  expect fresh(twice, Map(), no_date) fails RepeatedId { id: "ants" }
  expect stable([lee("ants")], shared_key, no_date) fails SharedKey { key: "X", .. }
  expect fresh([lee("ants")], shared_key, no_date) fails SharedKey { key: "X", .. }
}
