// Tests what reading finds in a manuscript.
import citekeys { Reading, SharedKey, Stray, read_manuscript }
import ./helpers { citation, key_map, mixed, old_keys }

fn stray(spelling: Str, line: Int) -> Stray { Stray { spelling, line } }

test "reading lists the citations, the strays and the works that are never cited" {
  expect read_manuscript(mixed, old_keys()) == Reading {
    citations: [
      citation("wasps", "Lee2019b", 1),
      citation("moths", "Ok2021", 3),
      citation("wasps", "Lee2019b", 3),
    ],
    strays: [stray("Lee2019", 1), stray("Lee2019ab", 3)],
    uncited: ["bees", "ants", "flies"],
  }
}

test "a key with no stem has no strays, and an empty key is never cited" {
  expect read_manuscript("knuth, not knuths", key_map([("k", "knuth"), ("e", "")]))
    == Reading { citations: [citation("k", "knuth", 1)], strays: [], uncited: ["e"] }
}

test "an empty manuscript cites nothing" {
  expect read_manuscript("", old_keys())
    == Reading { citations: [], strays: [], uncited: ["bees", "wasps", "ants", "moths", "flies"] }
}

test "the longest citation or stray is taken, and hides those that begin inside it" {
  keys = key_map([("x", "Lee2019"), ("y", "van Lee2019"), ("z", "van"), ("w", "Lee2019 II")])
  reading = read_manuscript("van Lee2019 II, van Lee2019b, van Lee2019B, Lee2019 III", keys)
  expect reading.citations.map(found => found.id) == ["y", "z", "x"]
  expect reading.strays == [stray("van Lee2019b", 1)]
}

test "a key that begins or ends with punctuation still has to stand whole" {
  keys = key_map([("x", "-380"), ("y", "(é)")])
  expect read_manuscript("Plato-380 a(é) (é)1\n-380 (é)(é)", keys).citations
    == [citation("x", "-380", 2), citation("y", "(é)", 2), citation("y", "(é)", 2)]
}

test "only line feeds end lines, and one in a key counts too" {
  keys = key_map([("x", "van\nLee2019"), ("y", "Ok2021")])
  expect read_manuscript("\r\r\nvan\nLee2019\rOk2021", keys).citations
    == [citation("x", "van\nLee2019", 2), citation("y", "Ok2021", 3)]
}

test "shorthand cites only its whole key, and a key in an address counts" {
  expect read_manuscript("Lee2019a,b\nhttps://example.org/Ok2021.pdf", old_keys()).citations
    == [citation("bees", "Lee2019a", 1), citation("moths", "Ok2021", 2)]
}

test "a character outside ASCII never joins a word, so a key is read inside a longer name" {
  expect read_manuscript("[@小林2020]", key_map([("x", "林2020")])).citations
    == [citation("x", "林2020", 1)]
}

test "a suffix in another script, or set apart, leaves a citation of the bare key" {
  keys = key_map([("x", "Иванов2020"), ("y", "Иванов2020a"), ("z", "Lee2019"), ("w", "Lee2019a")])
  expect read_manuscript("Иванов2020\u{430} Lee2019*a*", keys) == Reading {
    citations: [citation("x", "Иванов2020", 1), citation("z", "Lee2019", 1)],
    strays: [],
    uncited: ["y", "w"],
  }
}

test "a mistyped name or year is neither a citation nor a stray" {
  text = "VanderBerg2020a vanderBerg2020A vanderBerg2002a vanderBerg2020b"
  expect read_manuscript(text, key_map([("x", "vanderBerg2020a")]))
    == Reading { citations: [], strays: [stray("vanderBerg2020b", 1)], uncited: ["x"] }
}

test "the end of a name can be another work's key" {
  expect read_manuscript("Smith-Jones2021", key_map([("x", "SmithJones2021"), ("y", "Jones2021")]))
    == Reading { citations: [citation("y", "Jones2021", 1)], strays: [], uncited: ["x"] }
}

test "reading refuses a shared key, even an empty one" {
  key = each("X1", "")
  expect read_manuscript("", key_map([("a", key), ("b", key)])) fails SharedKey {
    first_id: "a",
    second_id: "b",
    in_map: none,
    ..,
  }
}
