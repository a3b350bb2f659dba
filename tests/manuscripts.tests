import citekeys { Citation, Reading, SharedKey, Stray, read_manuscript }

fn key_map(take pairs: List<(Text, Text)>) -> Map<Text, Text> { Map.of_pairs(pairs) }

fn old_keys() -> Map<Text, Text> {
  key_map([
    ("bees", "Lee2019a"),
    ("wasps", "Lee2019b"),
    ("ants", "Lee2019c"),
    ("moths", "Ok2021"),
    ("flies", "Ok2021a"),
  ])
}

fn citation(id: Str, key: Str, line: Int) -> Citation { Citation { id, key, line } }

fn stray(spelling: Str, line: Int) -> Stray { Stray { spelling, line } }

const mixed = "Lee2019b and Lee2019\nMcLee2019a Lee2019aB Lee20190 lee2019a Kim2020\n见Ok2021的 _Lee2019b_ Lee2019ab"

test "reading lists the citations, the strays and the works that are never cited" {
  expect read_manuscript(mixed, old_keys()) == Reading {
    citations: [
      citation("wasps", "Lee2019b", 1),
      citation("moths", "Ok2021", 3),
      citation("wasps", "Lee2019b", 3),
    ],
    strays: [stray("Lee2019", 1), stray("Lee2019ab", 3)],
    uncited: ["bees", "ants", "flies"],
  }
}

test "a key with no stem has no strays, and an empty key is never cited" {
  expect read_manuscript("knuth, not knuths", key_map([("k", "knuth"), ("e", "")]))
    == Reading { citations: [citation("k", "knuth", 1)], strays: [], uncited: ["e"] }
}

test "an empty manuscript cites nothing" {
  expect read_manuscript("", old_keys())
    == Reading { citations: [], strays: [], uncited: ["bees", "wasps", "ants", "moths", "flies"] }
}

test "reading refuses a shared key, even an empty one" {
  key = each("X1", "")
  expect read_manuscript("", key_map([("a", key), ("b", key)])) fails SharedKey {
    first_id: "a",
    second_id: "b",
    ..,
  }
}

test "the longest citation or stray is taken, and hides those that begin inside it" {
  keys = key_map([("x", "Lee2019"), ("y", "van Lee2019"), ("z", "van"), ("w", "Lee2019 II")])
  reading = read_manuscript("van Lee2019 II, van Lee2019b, van Lee2019B, Lee2019 III", keys)
  expect reading.citations.map(found => found.id) == ["y", "z", "x"]
  expect reading.strays == [stray("van Lee2019b", 1)]
}

test "a key that begins or ends with punctuation still has to stand whole" {
  keys = key_map([("x", "-380"), ("y", "(é)")])
  expect read_manuscript("Plato-380 a(é) (é)1\n-380 (é)(é)", keys).citations
    == [citation("x", "-380", 2), citation("y", "(é)", 2), citation("y", "(é)", 2)]
}

test "only line feeds end lines, and one in a key counts too" {
  keys = key_map([("x", "van\nLee2019"), ("y", "Ok2021")])
  expect read_manuscript("\r\r\nvan\nLee2019\rOk2021", keys).citations
    == [citation("x", "van\nLee2019", 2), citation("y", "Ok2021", 3)]
}

test "shorthand cites only its whole key, and a key in an address counts" {
  expect read_manuscript("Lee2019a,b\nhttps://example.org/Ok2021.pdf", old_keys()).citations
    == [citation("bees", "Lee2019a", 1), citation("moths", "Ok2021", 2)]
}
