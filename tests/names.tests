// Tests how an author's name is spelled in a key.
import citekeys { Change, Work, fresh, stable, update_manuscript }

fn work(id: Str, author: Str, year: Int) -> Work { Work { id, author, year } }

fn key_map(take pairs: List<(Text, Text)>) -> Map<Text, Text> { Map.of_pairs(pairs) }

// Each row has an author, a year and the key that such a work gets in either mode.
fn check_keys(rows: [(Str, Int, Str)]) {
  works = rows.map(((author, year, _)) => work(author, author, year))
  expected = key_map(rows.map(((author, _, key)) => ("{author}", "{key}")))
  expect fresh(works, Map(), _ => 0).keys == expected
  expect stable(works, Map(), _ => 0).keys == expected
  expect works.all(listed => listed.bare_key() == expected[listed.id])
}

test "spaces and punctuation are left out" {
  check_keys([
    ("van der Berg", 2020, "vanderBerg2020"),
    ("O'Neil", 2018, "ONeil2018"),
    ("Smith-Jones", 2021, "SmithJones2021"),
    ("Lee, J.", 2019, "LeeJ2019"),
  ])
}

test "digits, characters outside ASCII and a year's minus sign stay" {
  check_keys([
    ("de Brún", 2019, "deBrún2019"),
    ("李 明", 2020, "李明2020"),
    ("3M Co.", 2001, "3MCo2001"),
    ("O\u{2019}Hara", 2018, "O\u{2019}Hara2018"),
    ("Pseudo-Plato", -380, "PseudoPlato-380"),
    ("Le\u{a0}Guin", 1969, "Le\u{a0}Guin1969"),
    ("\u{7f}\u{80} \u{1f41d}.", 0, "\u{80}\u{1f41d}0"),
  ])
}

test "control characters are left out, and a name may leave nothing" {
  check_keys([("\{R_Core\tTeam}\n", 2023, "RCoreTeam2023"), ("?", 1999, "1999")])
}

test "of all the ASCII characters, just the letters and digits stay" {
  ascii = Text.from_chars(List.filled_by(128, code => Char(u8(code))))
  check_keys([(ascii, 1, "0123456789ABCDEFGHIJKLMNOPQRSTUVWXYZabcdefghijklmnopqrstuvwxyz1")])
}

test "works by a name with spaces are lettered, and a new one takes the next letter" {
  months = Map.of_pairs([("malaria", 9), ("measles", 3), ("polio", 1)])
  works = months.keys().map(id => work(id, "World Health Organization", 2022))
  draft = fresh(works[..2], Map(), listed => months[listed.id]).keys
  expect draft == key_map([
    ("measles", "WorldHealthOrganization2022a"),
    ("malaria", "WorldHealthOrganization2022b"),
  ])

  revision = stable(works, draft, listed => months[listed.id])
  expect revision.keys == key_map([
    ("measles", "WorldHealthOrganization2022a"),
    ("malaria", "WorldHealthOrganization2022b"),
    ("polio", "WorldHealthOrganization2022c"),
  ])

  expect revision.changes.is_empty()
}

fn y_first(listed: Work) -> Int {
  if listed.author == "St. John" and listed.id == "y" { 1 } else { 2 }
}

test "the sort key sees the author as the caller wrote it" {
  works = [work("x", "St. John", 2015), work("y", "St. John", 2015)]
  expected = key_map([("y", "StJohn2015a"), ("x", "StJohn2015b")])
  expect fresh(works, Map(), y_first).keys == expected
  expect stable(works, Map(), y_first).keys == expected
}

test "names that are spelled the same in a key are one group" {
  works = [work("x", "O'Neil", 2018), work("y", "ONeil", 2018), work("z", "O Neil", 2018)]
  expect fresh(works, Map(), _ => 0).keys
    == key_map([("x", "ONeil2018a"), ("y", "ONeil2018b"), ("z", "ONeil2018c")])
  expect stable(works, key_map([("y", "ONeil2018")]), _ => 0).keys
    == key_map([("y", "ONeil2018"), ("x", "ONeil2018a"), ("z", "ONeil2018b")])
  expect fresh([work("x", "?", 1999), work("y", "", 1999)], Map(), _ => 0).keys
    == key_map([("x", "1999a"), ("y", "1999b")])
}

test "a hyphen at the end of a name isn't a year's minus sign" {
  check_keys([("Plato-", 380, "Plato380"), ("Plato", -380, "Plato-380")])
}

test "a fresh assignment respells an old key, and an update carries that into the text" {
  works = [work("x", "van der Berg", 2020), work("y", "Lee", 2019)]
  previous = key_map([("x", "van der Berg2020"), ("y", "Lee2019")])
  published = fresh(works, previous, _ => 0)
  expect published.changes
    == [Change { id: "x", old_key: "van der Berg2020", new_key: "vanderBerg2020" }]
  expect update_manuscript("\\cite\{van der Berg2020,Lee2019}", previous, published.keys)
    == "\\cite\{vanderBerg2020,Lee2019}"
}

// See the open question in NOTES.md.
test "stable mode keeps a key in the old spelling, which uses up no letter of the new one" {
  old_key: Text = each("van der Berg2020", "van der Berg2020a")
  previous = key_map([("x", old_key)])
  works = [work("x", "van der Berg", 2020), work("y", "van der Berg", 2020)]
  revision = stable(works, previous, _ => 0)
  expect revision.keys == key_map([("x", old_key), ("y", "vanderBerg2020a")])
  expect revision.changes.is_empty()
  expect stable(works[1..], previous, _ => 0).keys
    == key_map([("x", old_key), ("y", "vanderBerg2020")])
}
