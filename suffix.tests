expect letters(0) == ""
expect letters(1) == "a"
expect letters(26) == "z"
expect letters(27) == "aa"
expect letters(28) == "ab"
expect letters(52) == "az"
expect letters(53) == "ba"
expect letters(702) == "zz"
expect letters(703) == "aaa"
expect letters(Int.max_value()) == "crpxnlskvljfhg"

test "every suffix of up to three letters comes in its turn" {
  var expected = List<Text>(), shorter: List<Text> = [""]
  for _ in 0..3 {
    shorter =
      shorter.flat_map(start => "abcdefghijklmnopqrstuvwxyz".char_list().map(c => "{start}{c}"))
    expected.extend(shorter)
  }

  expect expected.size == 18_278
  for at, suffix in expected { expect letters(at + 1) == suffix }
}

expect stem_of("Lee2019ab") == "Lee2019"
expect stem_of("lee2019") == "lee2019"
expect stem_of("de Wit2019b") == "de Wit2019"
expect ["knuth", "Knuth", "Lee2019-a", ""].all(key => stem_of(key) is none)
