// Finds a manuscript's mentions, which are its citations and its strays.

part proofs/mentions

import ./matcher
import ./suffix
import ./text_spans { Offset, Span, are_in_order, end_of }

pub data Mention { span: Span, line: Int }

// Reads from the start, takes the longest mention that begins at each place, and goes on after it.
pub fn find(text: Str, keys: Map<Text, Text>) -> List<Mention> {
  claim result.map(mention => mention.span) == mentions_in(text, keys)
  claim every mention in result { is_described(text, mention) }

  patterns = patterns_for(keys)
  symbols = marked(text)
  sizes = matcher.longest_matches(patterns, symbols)

  var found = List<Mention>(), next = 0, line = 1
  for start, size in sizes {
    invariant found.map(mention => mention.span) == mentions_before(text, keys, start)
    invariant every mention in found { is_described(text, mention) }
    invariant next == end_of(mentions_before(text, keys, start))
    invariant line == line_at(text, start)

    proof longest_match_is_longest_mention(text, keys, patterns, symbols, start, size)
    if start >= next and size > 0 and not is_word_byte(text, start - 1) {
      end = end_of_suffix(text, start + size)
      proof mention_is_between_characters(text, keys, start, end)
      found.push(Mention { span: Span { start, end }, line })
      next = end
    }

    if text[start] == '\n' { line += 1 }
  }

  found
}

fn patterns_for(keys: Map<Text, Text>) -> List<List<u16>> {
  claim are_patterns_for(result, keys)

  keys.map((_, key) => marked(pattern_for(key)))
}

// Searching for a stem finds its keys and its strays alike. A key with no stem has no strays.
fn pattern_for(key: Str) -> Str {
  claim result == pattern_of(key)

  suffix.stem_of(key) else key
}

// A mark is added to a byte's value. It's the first number that no byte has.
const end_mark: u16 = 256

// Marks each byte that a pattern could end with and still stand whole. A pattern's last byte is
// always marked, so it only matches where nothing else runs on from it.
fn marked(text: [u8]) -> List<u16> {
  claim result.size == text.size
  claim is_marked(result, text)

  List.filled_by(text.size, at => {
    can_end = not is_word_byte(text, end_of_suffix(text, at + 1))
    u16(text[at]) + if can_end { end_mark } else { 0 }
  })
}

// Steps over the letters a to z, if they follow a digit.
fn end_of_suffix(text: [u8], at: Offset) -> Offset {
  claim result == suffix_end(text, at)

  if 0 < at <= text.size and text[at - 1].is_digit() { text.skip(at, suffix.lowercase) } else { at }
}

fn is_word_byte(text: [u8], at: Int) -> Bool {
  text.get(at) is some(byte) and (byte.is_letter() or byte.is_digit())
}

// These say what a mention is, in the words of README.md, and share no code with the search above.

// A proof's texts can be of any size, so this asks for one whose offsets fit, as any real one's do.
pub spec fn mentions_in(text: Str, keys: Map<Text, Text>) -> [Span] {
  require text.size <= Int.max_value()
  claim are_in_order(text, result)

  mentions_before(text, keys, text.size)
}

// The mentions that begin before an offset.
spec fn mentions_before(text: Str, keys: Map<Text, Text>, offset: Int) -> [Span] {
  require offset <= text.size <= Int.max_value()
  claim are_in_order(text, result)

  if offset <= 0 { return [] }
  start = offset - 1
  earlier = mentions_before(text, keys, start)
  end = longest_end(text, keys, start, limit: text.size)
  if end_of(earlier) <= start < end { earlier + [Span { start, end }] } else { earlier }
}

// Where the longest mention from start ends, or start if there's none.
spec fn longest_end(text: Str, keys: Map<Text, Text>, start: Int, limit: Int) -> Int {
  decreases limit - start
  claim result == start or is_mention(text, keys, start, result)
  claim every end in result + 1..limit + 1 { not is_mention(text, keys, start, end) }

  if limit <= start { return start }
  if is_mention(text, keys, start, limit) {
    limit
  } else {
    longest_end(text, keys, start, limit - 1)
  }
}

spec fn is_mention(text: [u8], keys: Map<Text, Text>, start: Int, end: Int) -> Bool {
  0 <= start < end <= text.size
    and not is_letter_or_digit(text, start - 1)
    and not is_letter_or_digit(text, end)
    and any _, key in keys { is_key_or_stray(text[start..end], key) }
}

spec fn is_key_or_stray(spelling: [u8], key: [u8]) -> Bool {
  spelling == key or suffix.has_stem(spelling, without_letters(key))
}

spec fn without_letters(key: [u8]) -> [u8] {
  claim result.is_prefix_of(key) and every at in result.size..key.size { 'a' <= key[at] <= 'z' }
  claim result.size == 0 or not 'a' <= result[result.size - 1] <= 'z'

  if key.last() is some('a'..='z') { without_letters(key[..key.size - 1]) } else { key }
}

spec fn is_letter_or_digit(text: [u8], at: Int) -> Bool {
  0 <= at < text.size and text[at] is 'a'..='z' | 'A'..='Z' | '0'..='9'
}

pub spec fn line_at(text: [u8], offset: Int) -> Int {
  require 0 <= offset <= text.size

  1 + text[..offset].count(byte => byte == '\n')
}

pub spec fn is_described(text: Str, mention: Mention) -> Bool {
  Span { start, end } = mention.span
  start < end
    and text.is_boundary(start)
    and text.is_boundary(end)
    and mention.line == line_at(text, start)
}
