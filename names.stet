// Spells an author's name in a key, and respells the keys that have a name written another way.

import ./suffix

// What a key leaves out of a name. No byte of a character outside ASCII is in this set.
const left_out = ascii_set_where(byte => not byte.is_letter() and not byte.is_digit())
const digits = ascii_set("0123456789")

pub fn bare_key(name: Str, year: Int) -> Text {
  claim result == name_in_key(name) + signed_decimal(year) and suffix.ends_in_digit(result)
  claim as_spelled_today(result) == result

  var key = ""
  key.reserve(name.size + 4)  // Most years have four digits.
  add_name(edit key, name)
  key.add_int(year)
  key
}

fn add_name(edit key: Text, name: Str) {
  claim key == old key.bytes + name_in_key(name)

  var rest = name
  while rest.bytes.find_in(left_out) is some(at) {
    invariant key.bytes + name_in_key(rest) == old key.bytes + name_in_key(name)

    prove name_in_key(rest[..at]) == rest.bytes[..at]
    key.add(rest[..at])
    rest = rest[at + 1..]
  }

  key.add(rest)
}

// Returns a kept key as it would be spelled today, such as deWit2019a for "de Wit2019a".
pub fn respelled(key: Str) -> Text {
  claim result == as_spelled_today(key)

  stem = suffix.stem_of(key) else return key
  name = stem.trim_end_chars(digits).trim_suffix("-")
  var today = ""
  today.reserve(key.size)
  add_name(edit today, name)
  today.add(key[name.size..])
  today
}

// A name's ASCII letters, its digits and the bytes of its characters outside ASCII, in their order.
pub spec fn name_in_key(name: [u8]) -> [u8] {
  name.filter(byte => byte.is_letter() or byte.is_digit() or byte >= 128)
}

// A key with a stem keeps its last run of digits, a minus sign right before them and the letters
// after them, and what comes before is spelled as a name. A key with no stem is taken as it is.
pub spec fn as_spelled_today(key: [u8]) -> [u8] {
  opaque

  stem_end = run_start(key, key.size, 'a', 'z')
  digits_start = run_start(key, stem_end, '0', '9')
  if digits_start == stem_end { return key }
  year_start = if key[..digits_start].last() == '-' { digits_start - 1 } else { digits_start }
  name_in_key(key[..year_start]) + key[year_start..]
}

// Where the bytes from low to high that come right before end begin.
spec fn run_start(key: [u8], end: Int, low: u8, high: u8) -> Int {
  require 0 <= end <= key.size
  claim 0 <= result <= end and every at in result..end { low <= key[at] <= high }
  claim result == 0 or not low <= key[result - 1] <= high

  if end > 0 and low <= key[end - 1] <= high { run_start(key, end - 1, low, high) } else { end }
}

// Respelling leaves a suffix alone.
pub proof fn suffix_stays(bare_key: [u8], number: Int) {
  require suffix.ends_in_digit(bare_key)
  claim as_spelled_today(bare_key + suffix.spelling(number))
    == as_spelled_today(bare_key) + suffix.spelling(number)
}

// A name and a year are respelled as a key for that name and year, unless a hyphen at the end of
// the name, or before the digits that it ends with, is taken for a minus sign.
pub proof fn name_is_respelled(name: [u8], year: Int) {
  require year < 0 or not ends_in_minus_sign(name)
  claim as_spelled_today(name + signed_decimal(year)) == name_in_key(name) + signed_decimal(year)
}

pub spec fn ends_in_minus_sign(name: [u8]) -> Bool {
  name[..run_start(name, name.size, '0', '9')].last() == '-'
}
