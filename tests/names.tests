// Tests how an author's name is spelled in a key, and then the keys that are spelled another way.
import citekeys { Change, Work, fresh, stable, update_manuscript }
import ./helpers { added_keys, key_map }

fn work(id: Str, author: Str, year: Int) -> Work { Work { id, author, year } }

// Each row has an author, a year and the key that such a work gets in either mode.
fn check_keys(rows: [(Str, Int, Str)]) {
  works = rows.map(((author, year, _)) => work(author, author, year))
  expected = key_map(rows.map(((author, _, key)) => ("{author}", "{key}")))
  expect fresh(works, Map(), _ => 0).keys == expected
  expect stable(works, Map(), _ => 0).keys == expected
  expect works.all(listed => listed.bare_key() == expected[listed.id])
}

test "spaces and punctuation are left out" {
  check_keys([
    ("van der Berg", 2020, "vanderBerg2020"),
    ("O'Neil", 2018, "ONeil2018"),
    ("Smith-Jones", 2021, "SmithJones2021"),
    ("Lee, J.", 2019, "LeeJ2019"),
  ])
}

test "digits, characters outside ASCII and a year's minus sign stay" {
  check_keys([
    ("de Brún", 2019, "deBrún2019"),
    ("李 明", 2020, "李明2020"),
    ("3M Co.", 2001, "3MCo2001"),
    ("O\u{2019}Hara", 2018, "O\u{2019}Hara2018"),
    ("Pseudo-Plato", -380, "PseudoPlato-380"),
    ("Le\u{a0}Guin", 1969, "Le\u{a0}Guin1969"),
    ("\u{7f}\u{80} \u{1f41d}.", 0, "\u{80}\u{1f41d}0"),
  ])
}

test "control characters are left out, and a name may leave nothing" {
  check_keys([("\{R_Core\tTeam}\n", 2023, "RCoreTeam2023"), ("?", 1999, "1999")])
}

test "of all the ASCII characters, just the letters and digits stay" {
  ascii = Text.from_chars(List.filled_by(128, code => Char(u8(code))))
  check_keys([(ascii, 1, "0123456789ABCDEFGHIJKLMNOPQRSTUVWXYZabcdefghijklmnopqrstuvwxyz1")])
}

test "works by a name with spaces are lettered, and a new one takes the next letter" {
  months = Map.of_pairs([("malaria", 9), ("measles", 3), ("polio", 1)])
  works = months.keys().map(id => work(id, "World Health Organization", 2022))
  draft = fresh(works[..2], Map(), listed => months[listed.id]).keys
  expect draft == key_map([
    ("measles", "WorldHealthOrganization2022a"),
    ("malaria", "WorldHealthOrganization2022b"),
  ])

  revision = stable(works, draft, listed => months[listed.id])
  expect revision.keys == key_map([
    ("measles", "WorldHealthOrganization2022a"),
    ("malaria", "WorldHealthOrganization2022b"),
    ("polio", "WorldHealthOrganization2022c"),
  ])

  expect revision.changes.is_empty()
}

fn y_first(listed: Work) -> Int {
  if listed.author == "St. John" and listed.id == "y" { 1 } else { 2 }
}

test "the sort key sees the author as the caller wrote it" {
  works = [work("x", "St. John", 2015), work("y", "St. John", 2015)]
  expected = key_map([("y", "StJohn2015a"), ("x", "StJohn2015b")])
  expect fresh(works, Map(), y_first).keys == expected
  expect stable(works, Map(), y_first).keys == expected
}

test "names that are spelled the same in a key are one group" {
  works = [work("x", "O'Neil", 2018), work("y", "ONeil", 2018), work("z", "O Neil", 2018)]
  expect fresh(works, Map(), _ => 0).keys
    == key_map([("x", "ONeil2018a"), ("y", "ONeil2018b"), ("z", "ONeil2018c")])
  expect stable(works, key_map([("y", "ONeil2018")]), _ => 0).keys
    == key_map([("y", "ONeil2018"), ("x", "ONeil2018a"), ("z", "ONeil2018b")])
  expect fresh([work("x", "?", 1999), work("y", "", 1999)], Map(), _ => 0).keys
    == key_map([("x", "1999a"), ("y", "1999b")])
}

test "a hyphen at the end of a name isn't a year's minus sign" {
  check_keys([("Plato-", 380, "Plato380"), ("Plato", -380, "Plato-380")])
}

// Keys in the old spelling, and handwritten ones

test "a fresh assignment respells an old key, and an update carries that into the text" {
  works = [work("x", "van der Berg", 2020), work("y", "Lee", 2019)]
  previous = key_map([("x", "van der Berg2020"), ("y", "Lee2019")])
  published = fresh(works, previous, _ => 0)
  expect published.changes
    == [Change { id: "x", old_key: "van der Berg2020", new_key: "vanderBerg2020" }]
  expect update_manuscript("\\cite\{van der Berg2020,Lee2019}", previous, published.keys)
    == "\\cite\{vanderBerg2020,Lee2019}"
}

// What's added when z is the only new work.
fn z_gets(key: Str) -> Map<Text, Text> { key_map([("z", key)]) }

// z is always listed, and each of the others is tried both listed and not.
fn de_wit_works(others: [Str]) -> List<Work> {
  var works: List<Work> = [work("z", "de Wit", 2019)]
  for id in others {
    if each(false, true) { works.push(work(id, "de Wit", 2019)) }
  }

  works
}

test "a key in the old spelling uses up its letter" {
  expect added_keys(de_wit_works(["x", "y"]), [("x", "de Wit2019a"), ("y", "de Wit2019b")])
    == z_gets("deWit2019c")
}

test "a key in the old spelling keeps its work in the group" {
  expect added_keys(de_wit_works(["x"]), [("x", each("de Wit2019", "de Wit2019b"))])
    == z_gets("deWit2019a")
}

test "stable mode keeps a key in the old spelling, and goes on from its letter" {
  (old_key, expected) =
    each(("van der Berg2020", "vanderBerg2020a"), ("van der Berg2020a", "vanderBerg2020b"))
  works = [work("x", "van der Berg", 2020), work("z", "van der Berg", 2020)]
  expect added_keys(works[each(0, 1)..], [("x", old_key)]) == z_gets(expected)
}

test "a hyphen right before a kept key's last digits is a minus sign" {
  expect added_keys([work("z", "Pseudo-Plato", -380)], [("x", "Pseudo-Plato-380a")])
    == z_gets("PseudoPlato-380b")
  expect added_keys([work("z", "Plato", 380)], [("x", "Plato-380")]) == z_gets("Plato380")
  expect added_keys([work("z", "Plato", -380)], [("x", "Plato--380")]) == z_gets("Plato-380a")
  expect added_keys([work("z", "R-2", 19)], [("x", "R-2 19")]) == z_gets("R219a")
}

test "a handwritten Lee-2019a is of the year -2019, so only listing its work puts it in 2019" {
  works = [work("x", "Lee", 2019), work("z", "Lee", 2019)]
  expect added_keys(works[1..], [("x", "Lee-2019a")]) == z_gets("Lee2019")
  expect added_keys(works, [("x", "Lee-2019a")]) == z_gets("Lee2019a")
}

test "two kept keys that now read alike aren't a shared key" {
  expect added_keys([work("z", "O'Neil", 2018)], [("x", "O'Neil2018a"), ("y", "ONeil2018a")])
    == z_gets("ONeil2018b")
}

test "a kept key is only respelled if it has a stem" {
  expect added_keys([work("z", "Lee", 2019)], [("x", "Lee_2019a")]) == z_gets("Lee2019b")
  expect added_keys([work("z", "Lee", 2019)], [("x", "Lee2019-a")]) == z_gets("Lee2019")
}

test "a corrected work with a key in the old spelling leaves its group, but still holds that key" {
  works = [work("x", "de Wit", 2020), work("z", "de Wit", 2019)]
  expect added_keys(works, [("x", "de Wit2019a")]) == z_gets("deWit2019")
  expect added_keys(works, [("x", "de Wit2019")]) == z_gets("deWit2019a")
}
