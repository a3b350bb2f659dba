// Tests what an update changes, and what it leaves alone. Its refusals are in refusals.tests.
import citekeys { update_manuscript }
import ./helpers { key_map, mixed, new_keys, old_keys }

test "keys that trade places are updated in any markup, and can be changed back" {
  draft = "\\cite\{Lee2019a,Lee2019b}\r\n[@Lee2019c; @Ok2021], “Ok2021a”"
  published = "\\cite\{Lee2019b,Lee2019c}\r\n[@Lee2019a; @Ok2021a], “Ok2021b”"
  expect update_manuscript(draft, old_keys(), new_keys()) == published
  expect update_manuscript(published, new_keys(), old_keys()) == draft
}

test "updating leaves strays and near misses alone" {
  expect update_manuscript(mixed, old_keys(), new_keys())
    == "Lee2019c and Lee2019\nMcLee2019a Lee2019aB Lee20190 lee2019a Kim2020\n见Ok2021a的 _Lee2019c_ Lee2019ab"
}

test "a key inside a longer key or a stray isn't updated" {
  before = key_map([("x", "Lee2019"), ("y", "van Lee2019")])
  after = key_map([("x", "Lee2019b"), ("y", "van Lee2019"), ("z", "Lee2019a")])
  expect update_manuscript("van Lee2019, Lee2019, van Lee2019b", before, after)
    == "van Lee2019, Lee2019b, van Lee2019b"
}

test "handwritten keys and empty manuscripts are updated" {
  before = key_map([("k", "knuth"), ("e", "")])
  expect update_manuscript("knuth, not knuths", before, key_map([("k", "Knuth1984")]))
    == "Knuth1984, not knuths"
  expect update_manuscript("", old_keys(), new_keys()) == ""
}

test "a key inside Chinese prose is updated" {
  before = key_map([("x", "王明2020")])
  after = key_map([("x", "王明2020b")])
  expect update_manuscript("王明2020年加入本校", before, after) == "王明2020b年加入本校"
}

test "a key in a file name is updated, but not a letter in shorthand or a key after an escape" {
  before = key_map([("x", "Lee2019a"), ("y", "Lee2019b")])
  after = key_map([("x", "Lee2019b"), ("y", "Lee2019a")])
  expect update_manuscript("[@Lee2019a,b] figures/Lee2019a.png", before, after)
    == "[@Lee2019b,b] figures/Lee2019b.png"
  expect update_manuscript(`See\nLee2019a and %20Lee2019a and Lee2019b`, before, after)
    == `See\nLee2019a and %20Lee2019a and Lee2019a`
}
