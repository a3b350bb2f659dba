// Finds a manuscript's mentions, which are its citations and its strays.

import ./matcher
import ./suffix

// start and end are offsets in bytes.
pub data Place { start: Size, end: Int }

pub data Mention { place: Place, spelling: Str, line: Int }

// Reads from the start, takes the longest mention that begins at each place, and goes on after it.
pub fn find(text: Str, keys: Map<Text, Text>) -> List<Mention> {
  patterns = keys.map((_, key) => marked(stem_or_key(key)))
  sizes = matcher.longest_matches(patterns, marked(text))

  var found = List<Mention>(), next = 0, line = 1
  for start, size in sizes {
    if start >= next and size > 0 and not is_word_byte(text, start - 1) {
      end = end_of_suffix(text, start + size)
      found.push(Mention { place: Place { start, end }, spelling: between(text, start, end), line })
      next = end
    }

    if text[start] == '\n' { line += 1 }
  }

  found
}

// The slice is never none. A panic in its place would be reported to every importer, since
// `stet add` doesn't read the claims that rule it out.
pub fn between(text: Str, start: Int, end: Int) -> Str {
  proved require start <= end, text.is_boundary(start), text.is_boundary(end)
  claim result == text.bytes[start..end]

  text.slice(start, end) else ""
}

// Searching for a stem finds its keys and its strays alike.
fn stem_or_key(key: Str) -> Str {
  stem = suffix.strip(key)
  if stem.bytes.last() is some(last) and last.is_digit() { stem } else { key }
}

// Marks each byte that a stem, or a key that has none, could end with and still stand whole. A
// pattern's last byte is always marked, so it only matches where nothing else runs on from it.
fn marked(text: [u8]) -> List<u16> {
  claim result.size == text.size

  List.filled_by(text.size, at => {
    can_end = not is_word_byte(text, end_of_suffix(text, at + 1))
    u16(text[at]) + if can_end { 256 } else { 0 }
  })
}

// Steps over the letters a to z, if they follow a digit.
fn end_of_suffix(text: [u8], at: Int) -> Int {
  if 0 < at <= text.size and text[at - 1].is_digit() { text.skip(at, suffix.lowercase) } else { at }
}

fn is_word_byte(text: [u8], at: Int) -> Bool {
  text.get(at) is some(byte) and (byte.is_letter() or byte.is_digit())
}
