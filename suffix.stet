// Takes a key's suffix off, and turns a suffix's number into its letters.
//
// A key such as deWit2019b is a stem, deWit2019, and a suffix, b. These words are used throughout:
// - A stem is what's left of any key without its last letters a to z, if that ends in a digit. So
//   "de Wit2019b" has one, and the handwritten key knuth has none.
// - A bare key is the stem that's made from a work's author and year (names.bare_key).
// - A group is the works that have the same bare key. A work that's no longer listed has only a
//   key, so it counts in the group whose bare key is that key's stem, in today's spelling.
// - A pattern is what a manuscript is searched for (mentions.stet). It's a key's stem, or the whole
//   key if it has none.

// 1 is a, 26 is z, 27 is aa and 28 is ab. Number 0 has no letters, and stands for a bare key.
pub fn letters(number: Int) -> Text {
  require number >= 0
  claim result == spelling(number)

  var text = "", left = number
  while left > 0 {
    invariant spelling(left) + text.bytes == spelling(number)

    text = "{Char(u8('a' + (left - 1) % 26))}" + text
    left = (left - 1) / 26
  }

  text
}

pub const lowercase = ascii_set("abcdefghijklmnopqrstuvwxyz")

// Returns a key without its suffix, or none if what's left doesn't end in a digit.
pub fn stem_of(key: Str) -> Str? {
  claim if result is some(stem) { has_stem(key, stem) }
  claim every stem: Text {
    if has_stem(key, stem) { result == stem }
  }

  stem = key.trim_end_chars(lowercase)
  if stem.bytes.last() is some(last) and last.is_digit() { stem } else { none }
}

// The letters are digits in base 26, where a is 1, z is 26 and there's no zero.
pub spec fn spelling(number: Int) -> [u8] {
  claim every letter in result { 'a' <= letter <= 'z' }
  claim if number >= 0 { number_of(result) == number }

  if number <= 0 { return [] }
  spelling((number - 1) / 26) + [u8('a' + (number - 1) % 26)]
}

// The number of the suffix that a key ends with.
pub spec fn number_of(key: [u8]) -> Int {
  claim result >= 0

  last = key.last() else return 0
  if 'a' <= last <= 'z' { number_of(key[..key.size - 1]) * 26 + (last - 'a' + 1) } else { 0 }
}

pub spec fn ends_in_digit(text: [u8]) -> Bool {
  text.size > 0 and '0' <= text[text.size - 1] <= '9'
}

// The stem ends in a digit, and the key is that stem and any number of letters.
pub spec fn has_stem(key: [u8], stem: [u8]) -> Bool {
  ends_in_digit(stem)
    and stem.is_prefix_of(key)
    and every at in stem.size..key.size { 'a' <= key[at] <= 'z' }
}

// A suffix can't run into the year before it.
pub proof fn number_reads_back_from_key(bare_key: [u8], number: Int) {
  require number >= 0
  claim if ends_in_digit(bare_key) {
    number_of(bare_key + spelling(number)) == number
      and ends_in_digit(bare_key + spelling(number)) == (number == 0)
  }

  if number > 0 { number_reads_back_from_key(bare_key, (number - 1) / 26) }
}

pub proof fn different_numbers_have_different_letters(a: Int, b: Int) {
  require a >= 0, b >= 0, a != b
  claim letters(a) != letters(b)
}

pub proof fn larger_numbers_come_later(a: Int, b: Int) {
  require 0 <= a < b
  claim spelling(a).size < spelling(b).size
    or (spelling(a).size == spelling(b).size and spelling(a) < spelling(b))
}

// No letters are passed over, so with the order above, z is followed by aa, and az by ba.
pub proof fn all_letters_have_a_number(suffix: [u8]) {
  require every letter in suffix { 'a' <= letter <= 'z' }
  claim spelling(number_of(suffix)) == suffix
}
