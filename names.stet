// Spells an author's name in a key, and respells the keys that have a name written another way.

import ./suffix

// A name's ASCII letters, its digits and the bytes of its characters outside ASCII, in their order.
pub spec fn name_in_key(name: [u8]) -> [u8] {
  name.filter(byte => byte.is_letter() or byte.is_digit() or byte >= 128)
}

// A key with a stem keeps its last run of digits, a minus sign right before them and the letters
// after them, and what comes before is spelled as a name. A key with no stem is taken as it is.
pub spec fn as_spelled_today(key: [u8]) -> [u8] {
  stem_end = run_start(key, key.size, 'a', 'z')
  digits_start = run_start(key, stem_end, '0', '9')
  if digits_start == stem_end { return key }
  year_start = if key[..digits_start].last() == '-' { digits_start - 1 } else { digits_start }
  name_in_key(key[..year_start]) + key[year_start..]
}

// Where the bytes from low to high that come right before end begin.
spec fn run_start(key: [u8], end: Int, low: u8, high: u8) -> Int {
  require 0 <= end <= key.size
  claim 0 <= result <= end and every at in result..end { low <= key[at] <= high }
  claim result == 0 or not low <= key[result - 1] <= high

  if end > 0 and low <= key[end - 1] <= high { run_start(key, end - 1, low, high) } else { end }
}
