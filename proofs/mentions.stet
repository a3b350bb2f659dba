// Shows that searching marked bytes for marked patterns finds just the mentions.

part of mentions

spec fn pattern_of(key: [u8]) -> [u8] {
  if suffix.ends_in_digit(without_letters(key)) { without_letters(key) } else { key }
}

spec fn suffix_end(text: [u8], at: Int) -> Int {
  if 0 < at <= text.size and '0' <= text[at - 1] <= '9' {
    text.skip(at, suffix.lowercase)
  } else {
    at
  }
}

spec fn can_end(text: [u8], at: Int) -> Bool { not is_letter_or_digit(text, suffix_end(text, at)) }

spec fn is_marked(symbols: [u16], text: [u8]) -> Bool {
  symbols.size == text.size and every at, byte in text {
    symbols[at] == byte + if can_end(text, at + 1) { end_mark } else { 0 }
  }
}

spec fn are_patterns_for(patterns: [List<u16>], keys: Map<Text, Text>) -> Bool {
  (every _, key in keys {
    any pattern in patterns { is_marked(pattern, pattern_of(key)) }
  })
    and every pattern in patterns {
      any _, key in keys { is_marked(pattern, pattern_of(key)) }
    }
}

spec fn matches_at(text: [u8], key: [u8], start: Int) -> Bool {
  size = pattern_of(key).size
  size > 0 and appears_at(text, pattern_of(key), start) and can_end(text, start + size)
}

// A pattern never ends in a suffix, so what follows it can only affect the mark on its last byte.
proof fn suffix_ends_inside(text: [u8], key: [u8], start: Int, at: Int) {
  require appears_at(text, pattern_of(key), start), 0 < at < pattern_of(key).size
  claim suffix_end(pattern_of(key), at) < pattern_of(key).size
  claim suffix_end(text, start + at) == start + suffix_end(pattern_of(key), at)
}

proof fn marks_match(text: [u8], symbols: [u16], key: [u8], pattern: [u16], start: Int) {
  require is_marked(symbols, text), is_marked(pattern, pattern_of(key)), 0 <= start <= text.size
  claim (pattern.size > 0 and pattern.is_prefix_of(symbols[start..]))
    == matches_at(text, key, start)
}

proof fn mention_is_match(text: [u8], key: [u8], start: Int, end: Int) {
  require 0 <= start < end <= text.size, not is_letter_or_digit(text, end)
  require is_key_or_stray(text[start..end], key)
  claim matches_at(text, key, start) and end == suffix_end(text, start + pattern_of(key).size)
}

proof fn longest_match_is_longest_mention(
  text: Str,
  keys: Map<Text, Text>,
  patterns: [List<u16>],
  symbols: [u16],
  start: Int,
  size: Int,
) {
  require are_patterns_for(patterns, keys), is_marked(symbols, text), 0 <= start < text.size
  require matcher.is_longest_match(patterns, size, symbols[start..])

  spec end = longest_end(text, keys, start, text.size)

  claim if size > 0 and not is_letter_or_digit(text, start - 1) {
    start < end and end == suffix_end(text, start + size)
  } else {
    end == start
  }

  // The longest match is a mention.
  prove every pattern in patterns {
    every _, key in keys {
      if is_marked(pattern, pattern_of(key)) {
        (pattern.size > 0 and pattern.is_prefix_of(symbols[start..]))
          == matches_at(text, key, start)
      }
    }
  } by {
    marks_match(text, symbols, key, pattern, start)
  }

  prove every _, key in keys {
    if matches_at(text, key, start)
        and pattern_of(key).size == size
        and not is_letter_or_digit(text, start - 1) {
      is_mention(text, keys, start, suffix_end(text, start + size))
    }
  }

  // And no mention is longer.
  if start < end {
    prove every _, key in keys {
      if is_key_or_stray(text.bytes[start..end], key) {
        size > 0 and end <= suffix_end(text, start + size)
      }
    } by {
      mention_is_match(text, key, start, end)
      prove pattern_of(key).size <= size
      prove every _, longer in keys {
        if matches_at(text, longer, start) and pattern_of(key).size < pattern_of(longer).size {
          end < start + pattern_of(longer).size
        }
      } by {
        suffix_ends_inside(text, longer, start, pattern_of(key).size)
      }
    }
  }
}

proof fn mention_is_between_characters(text: Str, keys: Map<Text, Text>, start: Int, end: Int) {
  require is_mention(text, keys, start, end)
  claim text.is_boundary(start) and text.is_boundary(end)
}
