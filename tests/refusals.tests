// Tests an update's four refusals in the order that they're tried, and what each lets through. Then
// it tests that order, and their messages.
import citekeys { Misread, MissingKeys, NumericKeys, SharedKey, WhichMap, Work }
import ./helpers { citation, key_map, new_keys, old_keys, update_outcome }

// SharedKey

fn sharing(key: Str) -> Map<Text, Text> { key_map([("a", key), ("b", key)]) }

fn shared_in(in_map: WhichMap, key: Str) -> SharedKey {
  SharedKey { key, first_id: "a", second_id: "b", in_map }
}

test "an update says which map has a shared key, and names the old one if both do" {
  unique_keys = key_map([("a", "x"), ("b", "y")])
  expect update_outcome("hi", unique_keys, sharing("z")) == :shared_key(shared_in(:new_map, "z"))
  expect update_outcome("hi", sharing("z"), each(unique_keys, sharing("z")))
    == :shared_key(shared_in(:old_map, "z"))
}

// MissingKeys

test "only a work that's cited needs a new key" {
  fewer = key_map([("wasps", "Lee2019a"), ("ants", "Lee2019b"), ("moths", "Ok2021")])
  expect update_outcome("Lee2019b", old_keys(), fewer) == :updated("Lee2019a")
  expect update_outcome("Lee2019a Lee2019b\n\nOk2021a Lee2019a", old_keys(), fewer) == :missing([
    citation("bees", "Lee2019a", 1),
    citation("flies", "Ok2021a", 3),
    citation("bees", "Lee2019a", 3),
  ])
}

// NumericKeys

const priced = "In 1999 it cost $1999.50\n[@1999; @Lee2019]"

fn nameless_keys() -> Map<Text, Text> { key_map([("x", "1999"), ("y", "Lee2019")]) }

test "an update doesn't rewrite a year or a price" {
  after =
    each(key_map([("x", "1999a"), ("y", "Lee2019a")]), key_map([("x", "Anon1999"), ("y", "1999")]))
  expect update_outcome(priced, nameless_keys(), after)
    == :numeric([citation("x", "1999", 1), citation("x", "1999", 1), citation("x", "1999", 2)])
}

test "a number that stays the same, or is never cited, doesn't stop an update" {
  expect update_outcome(priced, nameless_keys(), key_map([("x", "1999"), ("y", "Lee2019a")]))
    == :updated("In 1999 it cost $1999.50\n[@1999; @Lee2019a]")

  renamed = key_map([("x", "Anon1999"), ("y", "Lee2019a")])
  expect update_outcome("[@Lee2019]", nameless_keys(), renamed) == :updated("[@Lee2019a]")
}

test "a number may have one minus sign before it" {
  key = each("-380", "0", "007", "-0", "123456789012345678901234567890")
  expect update_outcome("[@{key}]", key_map([("x", key)]), key_map([("x", "Anon-380")]))
    == :numeric([citation("x", key, 1)])
}

test "a key with anything else in it isn't a number" {
  key = each("-", "--380", "+380", "380-", "3-80", "3.80", " 380", "\u{2212}380", "３８０")
  expect update_outcome("[@{key}]", key_map([("x", key)]), key_map([("x", "Anon")]))
    == :updated("[@Anon]")
}

test "a year with a letter is updated, and the plain year beside it isn't" {
  before = key_map([("x", "1999a"), ("y", "1999b")])
  after = key_map([("x", "1999b"), ("y", "1999a")])
  expect update_outcome("In 1999 [@1999a]", before, after) == :updated("In 1999 [@1999b]")
}

test "a writer gets past the refusal by renaming the real citations by hand, as README.md says" {
  renamed = key_map([("x", "Anon1999"), ("y", "Lee2019")])
  after = key_map([("x", "1999a"), ("y", "Lee2019a")])
  expect update_outcome(priced.replace("@1999", "@Anon1999"), renamed, after)
    == :updated("In 1999 it cost $1999.50\n[@1999a; @Lee2019a]")
}

// Misread

test "an update is refused if a citation would be gained" {
  expect update_outcome("Ok2021\nOk2021b", old_keys(), new_keys()) == :misread(2)
}

test "an update after a revision changes nothing, but refuses a typo that would cite the new work" {
  before = key_map([("ants", "Lee2019a"), ("bees", "Lee2019b")])
  works = ["ants", "bees", "wasps"].map(id => Work { id, author: "Lee", year: 2019 })
  after = citekeys.stable(works, before, _ => 0).keys
  expect update_outcome("Bees swarm [Lee2019c].", before, after) == :misread(1)
  expect update_outcome("Bees swarm [Lee2019b].", before, after)
    == :updated("Bees swarm [Lee2019b].")
}

test "a key can become a number, unless that number is already in the text" {
  before = key_map([("x", "1999a")])
  after = key_map([("x", "1999")])
  expect update_outcome("[@1999a]", before, after) == :updated("[@1999]")
  expect update_outcome("In 1999\n[@1999a]", before, after) == :misread(1)
}

test "an update is refused if a citation would become another work's" {
  after = key_map([("x", "Lee2019a"), ("y", "van Lee2019a")])
  expect update_outcome("van Lee2019", key_map([("x", "Lee2019")]), after) == :misread(1)
}

test "an update is refused if a citation would be lost, to an empty key or in a stray" {
  before = key_map([("x", "Lee2019")])
  after = each(key_map([("x", "")]), key_map([("x", "Lee2019b"), ("y", "van\nLee2019a")]))
  expect update_outcome("\nvan\nLee2019", before, after) == :misread(3)
}

test "a misread line is the result's, and is where the first wrong citation begins" {
  before = key_map([("x", "X1"), ("y", "Y1")])
  after = key_map([("x", "two\nlines"), ("y", "Y2"), ("z", "van\nY2")])
  expect update_outcome("X1 X1\nvan\nY1\nY2", before, after) == :misread(4)
}

// All four

test "an update is refused for the first reason that applies" {
  text = "Ok2021b\nLee2019a"
  expect update_outcome(text, sharing("Y1"), sharing("X1"))
    == :shared_key(shared_in(:old_map, "Y1"))
  expect update_outcome(each(text, ""), old_keys(), sharing("X1"))
    == :shared_key(shared_in(:new_map, "X1"))
  expect update_outcome(text, old_keys(), key_map([("flies", "Ok2021b")]))
    == :missing([citation("bees", "Lee2019a", 2)])
}

test "a number is refused after a work with no new key, and before a misreading" {
  after = key_map([("x", "1999a")])
  expect update_outcome(priced, nameless_keys(), after) == :missing([citation("y", "Lee2019", 2)])
  expect update_outcome("1999 1999a", nameless_keys(), after)
    == :numeric([citation("x", "1999", 1)])
}

test "each refusal has a readable message" {
  expect "{shared_in(:old_map, "z")}" == "the works a and b both have the key z in the old map"
  expect "{shared_in(:new_map, "z")}" == "the works a and b both have the key z in the new map"

  missing = MissingKeys {
    citations: [citation("bees", "Lee2019a", 1), citation("flies", "Ok2021a", 3)],
  }

  expect "{missing}"
    == "the new map has no key for bees (cited as Lee2019a on line 1), flies (cited as Ok2021a on line 3)"
  expect "{NumericKeys { citations: [citation("x", "1999", 1), citation("y", "-380", 2)] }}"
    == "a key that's only a number may be a year or a price, so it can't be changed for x (cited as 1999 on line 1), y (cited as -380 on line 2)"
  expect "{Misread { line: 2 }}"
    == "with the new keys, a citation would be gained, lost or changed on line 2"
}
