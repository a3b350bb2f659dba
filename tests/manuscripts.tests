import citekeys {
  Citation, Misread, MissingKeys, NumericKeys, Reading, SharedKey, Stray, read_manuscript,
  update_manuscript,
}
import ./helpers { key_map }

fn old_keys() -> Map<Text, Text> {
  key_map([
    ("bees", "Lee2019a"),
    ("wasps", "Lee2019b"),
    ("ants", "Lee2019c"),
    ("moths", "Ok2021"),
    ("flies", "Ok2021a"),
  ])
}

fn citation(id: Str, key: Str, line: Int) -> Citation { Citation { id, key, line } }

fn stray(spelling: Str, line: Int) -> Stray { Stray { spelling, line } }

const mixed = "Lee2019b and Lee2019\nMcLee2019a Lee2019aB Lee20190 lee2019a Kim2020\n见Ok2021的 _Lee2019b_ Lee2019ab"

test "reading lists the citations, the strays and the works that are never cited" {
  expect read_manuscript(mixed, old_keys()) == Reading {
    citations: [
      citation("wasps", "Lee2019b", 1),
      citation("moths", "Ok2021", 3),
      citation("wasps", "Lee2019b", 3),
    ],
    strays: [stray("Lee2019", 1), stray("Lee2019ab", 3)],
    uncited: ["bees", "ants", "flies"],
  }
}

test "a key with no stem has no strays, and an empty key is never cited" {
  expect read_manuscript("knuth, not knuths", key_map([("k", "knuth"), ("e", "")]))
    == Reading { citations: [citation("k", "knuth", 1)], strays: [], uncited: ["e"] }
}

test "an empty manuscript cites nothing" {
  expect read_manuscript("", old_keys())
    == Reading { citations: [], strays: [], uncited: ["bees", "wasps", "ants", "moths", "flies"] }
}

test "reading refuses a shared key, even an empty one" {
  key = each("X1", "")
  expect read_manuscript("", key_map([("a", key), ("b", key)])) fails SharedKey {
    first_id: "a",
    second_id: "b",
    in_map: none,
    ..,
  }
}

test "the longest citation or stray is taken, and hides those that begin inside it" {
  keys = key_map([("x", "Lee2019"), ("y", "van Lee2019"), ("z", "van"), ("w", "Lee2019 II")])
  reading = read_manuscript("van Lee2019 II, van Lee2019b, van Lee2019B, Lee2019 III", keys)
  expect reading.citations.map(found => found.id) == ["y", "z", "x"]
  expect reading.strays == [stray("van Lee2019b", 1)]
}

test "a key that begins or ends with punctuation still has to stand whole" {
  keys = key_map([("x", "-380"), ("y", "(é)")])
  expect read_manuscript("Plato-380 a(é) (é)1\n-380 (é)(é)", keys).citations
    == [citation("x", "-380", 2), citation("y", "(é)", 2), citation("y", "(é)", 2)]
}

test "only line feeds end lines, and one in a key counts too" {
  keys = key_map([("x", "van\nLee2019"), ("y", "Ok2021")])
  expect read_manuscript("\r\r\nvan\nLee2019\rOk2021", keys).citations
    == [citation("x", "van\nLee2019", 2), citation("y", "Ok2021", 3)]
}

test "shorthand cites only its whole key, and a key in an address counts" {
  expect read_manuscript("Lee2019a,b\nhttps://example.org/Ok2021.pdf", old_keys()).citations
    == [citation("bees", "Lee2019a", 1), citation("moths", "Ok2021", 2)]
}

test "a character outside ASCII never joins a word, so a key is read inside a longer name" {
  expect read_manuscript("[@小林2020]", key_map([("x", "林2020")])).citations
    == [citation("x", "林2020", 1)]
}

test "a suffix in another script, or set apart, leaves a citation of the bare key" {
  keys = key_map([("x", "Иванов2020"), ("y", "Иванов2020a"), ("z", "Lee2019"), ("w", "Lee2019a")])
  expect read_manuscript("Иванов2020\u{430} Lee2019*a*", keys) == Reading {
    citations: [citation("x", "Иванов2020", 1), citation("z", "Lee2019", 1)],
    strays: [],
    uncited: ["y", "w"],
  }
}

test "a mistyped name or year is neither a citation nor a stray" {
  text = "VanderBerg2020a vanderBerg2020A vanderBerg2002a vanderBerg2020b"
  expect read_manuscript(text, key_map([("x", "vanderBerg2020a")]))
    == Reading { citations: [], strays: [stray("vanderBerg2020b", 1)], uncited: ["x"] }
}

test "the end of a name can be another work's key" {
  expect read_manuscript("Smith-Jones2021", key_map([("x", "SmithJones2021"), ("y", "Jones2021")]))
    == Reading { citations: [citation("y", "Jones2021", 1)], strays: [], uncited: ["x"] }
}

fn new_keys() -> Map<Text, Text> {
  key_map([
    ("ants", "Lee2019a"),
    ("bees", "Lee2019b"),
    ("wasps", "Lee2019c"),
    ("moths", "Ok2021a"),
    ("flies", "Ok2021b"),
  ])
}

test "keys that trade places are updated in any markup, and can be changed back" {
  draft = "\\cite\{Lee2019a,Lee2019b}\r\n[@Lee2019c; @Ok2021], “Ok2021a”"
  published = "\\cite\{Lee2019b,Lee2019c}\r\n[@Lee2019a; @Ok2021a], “Ok2021b”"
  expect update_manuscript(draft, old_keys(), new_keys()) == published
  expect update_manuscript(published, new_keys(), old_keys()) == draft
}

test "updating leaves strays and near misses alone" {
  expect update_manuscript(mixed, old_keys(), new_keys())
    == "Lee2019c and Lee2019\nMcLee2019a Lee2019aB Lee20190 lee2019a Kim2020\n见Ok2021a的 _Lee2019c_ Lee2019ab"
}

test "a key inside a longer key or a stray isn't updated" {
  before = key_map([("x", "Lee2019"), ("y", "van Lee2019")])
  after = key_map([("x", "Lee2019b"), ("y", "van Lee2019"), ("z", "Lee2019a")])
  expect update_manuscript("van Lee2019, Lee2019, van Lee2019b", before, after)
    == "van Lee2019, Lee2019b, van Lee2019b"
}

test "handwritten keys and empty manuscripts are updated" {
  before = key_map([("k", "knuth"), ("e", "")])
  expect update_manuscript("knuth, not knuths", before, key_map([("k", "Knuth1984")]))
    == "Knuth1984, not knuths"
  expect update_manuscript("", old_keys(), new_keys()) == ""
}

test "a key inside Chinese prose is updated" {
  before = key_map([("x", "王明2020")])
  after = key_map([("x", "王明2020b")])
  expect update_manuscript("王明2020年加入本校", before, after) == "王明2020b年加入本校"
}

test "a key in a file name is updated, but not a letter in shorthand or a key after an escape" {
  before = key_map([("x", "Lee2019a"), ("y", "Lee2019b")])
  after = key_map([("x", "Lee2019b"), ("y", "Lee2019a")])
  expect update_manuscript("[@Lee2019a,b] figures/Lee2019a.png", before, after)
    == "[@Lee2019b,b] figures/Lee2019b.png"
  expect update_manuscript(`See\nLee2019a and %20Lee2019a and Lee2019b`, before, after)
    == `See\nLee2019a and %20Lee2019a and Lee2019a`
}

test "only a work that's cited needs a new key" {
  fewer = key_map([("wasps", "Lee2019a"), ("ants", "Lee2019b"), ("moths", "Ok2021")])
  expect update_manuscript("Lee2019b", old_keys(), fewer) == "Lee2019a"

  _ = update_manuscript(
    "Lee2019a Lee2019b\n\nOk2021a Lee2019a",
    old_keys(),
    fewer,
  ) catch MissingKeys(problem) {
    expect problem.citations == [
      citation("bees", "Lee2019a", 1),
      citation("flies", "Ok2021a", 3),
      citation("bees", "Lee2019a", 3),
    ]

    return
  }

  panic("the update should have been refused")
}

test "an update is refused if a citation would be gained" {
  expect update_manuscript("Ok2021\nOk2021b", old_keys(), new_keys()) fails Misread { line: 2 }
}

test "an update after a revision changes nothing, but refuses a typo that would cite the new work" {
  before = key_map([("ants", "Lee2019a"), ("bees", "Lee2019b")])
  works = ["ants", "bees", "wasps"].map(id => citekeys.Work { id, author: "Lee", year: 2019 })
  after = citekeys.stable(works, before, _ => 0).keys
  expect update_manuscript("Bees swarm [Lee2019c].", before, after) fails Misread { line: 1 }
  expect update_manuscript("Bees swarm [Lee2019b].", before, after) == "Bees swarm [Lee2019b]."
}

test "an update is refused if a citation would become another work's" {
  after = key_map([("x", "Lee2019a"), ("y", "van Lee2019a")])
  expect update_manuscript("van Lee2019", key_map([("x", "Lee2019")]), after) fails Misread {
    line: 1,
  }
}

test "an update is refused if a citation would be lost, to an empty key or in a stray" {
  before = key_map([("x", "Lee2019")])
  after = each(key_map([("x", "")]), key_map([("x", "Lee2019b"), ("y", "van\nLee2019a")]))
  expect update_manuscript("\nvan\nLee2019", before, after) fails Misread { line: 3 }
}

test "a misread line is the result's, and is where the first wrong citation begins" {
  before = key_map([("x", "X1"), ("y", "Y1")])
  after = key_map([("x", "two\nlines"), ("y", "Y2"), ("z", "van\nY2")])
  expect update_manuscript("X1 X1\nvan\nY1\nY2", before, after) fails Misread { line: 4 }
}

test "an update is refused for the first reason that applies" {
  text = "Ok2021b\nLee2019a"
  shared_old = key_map([("c", "Y1"), ("d", "Y1")])
  shared_new = key_map([("a", "X1"), ("b", "X1")])
  expect update_manuscript(text, shared_old, shared_new) fails SharedKey { key: "Y1", .. }
  expect update_manuscript(each(text, ""), old_keys(), shared_new) fails SharedKey { key: "X1", .. }
  expect update_manuscript(text, old_keys(), key_map([("flies", "Ok2021b")])) fails MissingKeys {
    ..,
  }
}

test "each refusal has a readable message" {
  missing = MissingKeys {
    citations: [citation("bees", "Lee2019a", 1), citation("flies", "Ok2021a", 3)],
  }

  expect "{missing}"
    == "the new map has no key for bees (cited as Lee2019a on line 1), flies (cited as Ok2021a on line 3)"
  expect "{NumericKeys { citations: [citation("x", "1999", 1), citation("y", "-380", 2)] }}"
    == "a key that's only a number may be a year or a price, so it can't be changed for x (cited as 1999 on line 1), y (cited as -380 on line 2)"
  expect "{Misread { line: 2 }}"
    == "with the new keys, a citation would be gained, lost or changed on line 2"
}

const priced = "In 1999 it cost $1999.50\n[@1999; @Lee2019]"

fn nameless_keys() -> Map<Text, Text> { key_map([("x", "1999"), ("y", "Lee2019")]) }

fn refused_numbers(text: Str, before: Map<Text, Text>, after: Map<Text, Text>) -> List<Citation> {
  updated = update_manuscript(text, before, after) catch NumericKeys(problem) {
    return problem.citations
  }

  panic("the update should have been refused, and gave {updated}")
}

test "an update doesn't rewrite a year or a price" {
  after =
    each(key_map([("x", "1999a"), ("y", "Lee2019a")]), key_map([("x", "Anon1999"), ("y", "1999")]))
  expect refused_numbers(priced, nameless_keys(), after)
    == [citation("x", "1999", 1), citation("x", "1999", 1), citation("x", "1999", 2)]
}

test "a number that stays the same, or is never cited, doesn't stop an update" {
  expect update_manuscript(priced, nameless_keys(), key_map([("x", "1999"), ("y", "Lee2019a")]))
    == "In 1999 it cost $1999.50\n[@1999; @Lee2019a]"
  expect update_manuscript(
    "[@Lee2019]",
    nameless_keys(),
    key_map([("x", "Anon1999"), ("y", "Lee2019a")]),
  ) == "[@Lee2019a]"
}

test "a number is refused after a work with no new key, and before a misreading" {
  _ = update_manuscript(
    priced,
    nameless_keys(),
    key_map([("x", "1999a")]),
  ) catch MissingKeys(problem) {
    expect problem.citations == [citation("y", "Lee2019", 2)]
    expect refused_numbers("1999 1999a", nameless_keys(), key_map([("x", "1999a")]))
      == [citation("x", "1999", 1)]
    return
  }

  panic("the update should have been refused")
}

test "a number may have one minus sign before it" {
  key = each("-380", "0", "007", "-0", "123456789012345678901234567890")
  expect refused_numbers("[@{key}]", key_map([("x", key)]), key_map([("x", "Anon-380")]))
    == [citation("x", key, 1)]
}

test "a key with anything else in it isn't a number" {
  key = each("-", "--380", "+380", "380-", "3-80", "3.80", " 380", "\u{2212}380", "３８０")
  expect update_manuscript("[@{key}]", key_map([("x", key)]), key_map([("x", "Anon")])) == "[@Anon]"
}

test "a year with a letter is updated, and the plain year beside it isn't" {
  before = key_map([("x", "1999a"), ("y", "1999b")])
  after = key_map([("x", "1999b"), ("y", "1999a")])
  expect update_manuscript("In 1999 [@1999a]", before, after) == "In 1999 [@1999b]"
}

test "a key can become a number, unless that number is already in the text" {
  before = key_map([("x", "1999a")])
  after = key_map([("x", "1999")])
  expect update_manuscript("[@1999a]", before, after) == "[@1999]"
  expect update_manuscript("In 1999\n[@1999a]", before, after) fails Misread { line: 1 }
}

test "a writer gets past the refusal by renaming the real citations by hand, as README.md says" {
  renamed = key_map([("x", "Anon1999"), ("y", "Lee2019")])
  after = key_map([("x", "1999a"), ("y", "Lee2019a")])
  expect update_manuscript(priced.replace("@1999", "@Anon1999"), renamed, after)
    == "In 1999 it cost $1999.50\n[@1999a; @Lee2019a]"
}

fn shared_key_refusal(before: Map<Text, Text>, after: Map<Text, Text>) -> SharedKey {
  updated = update_manuscript("hi", before, after) catch SharedKey(problem) { return problem }
  panic("the update should have been refused, and gave {updated}")
}

test "an update says which map has a shared key, and names the old one if both do" {
  unique_keys = key_map([("a", "x"), ("b", "y")])
  shared_keys = key_map([("a", "z"), ("b", "z")])
  expect "{shared_key_refusal(unique_keys, shared_keys)}"
    == "the works a and b both have the key z in the new map"
  expect "{shared_key_refusal(shared_keys, each(unique_keys, shared_keys))}"
    == "the works a and b both have the key z in the old map"

  problem = SharedKey { key: "z", first_id: "a", second_id: "b" }
  expect shared_key_refusal(unique_keys, shared_keys)
    == SharedKey { ..problem, in_map: citekeys.WhichMap.new_map }
  expect shared_key_refusal(shared_keys, unique_keys) == SharedKey { ..problem, in_map: :old_map }
  expect shared_key_refusal(shared_keys, shared_keys) == SharedKey { ..problem, in_map: :old_map }
}
