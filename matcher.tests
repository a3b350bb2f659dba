fn symbols(text: Str) -> List<u16> { text.bytes.map(byte => u16(byte)) }

fn sizes_in(text: Str, patterns: [Str]) -> List<Size> {
  longest_matches(patterns.map(pattern => symbols(pattern)), symbols(text))
}

expect sizes_in("ushers", ["he", "she", "hers", "his"]) == [0, 3, 4, 0, 0, 0]
expect sizes_in("aaaa", ["a", "aaa", "aaa"]) == [3, 3, 1, 1]
expect sizes_in("ab", [""]) == [0, 0]
expect sizes_in("ab", []) == [0, 0]
expect sizes_in("", ["a"]) == []

// The search has read "abc" as the tail of a longer pattern, and still has to see "ab".
expect sizes_in("abc", ["xabc", "ab"]) == [2, 0, 0]

// With so few symbols, patterns often overlap.
type Symbol = u16 where it < 3

test "agrees with trying every pattern at every place" (
  drawn: List<List<Symbol>>,
  filler: List<Symbol>,
) {
  patterns = drawn.map(pattern => pattern.map(symbol => u16(symbol)))
  text = patterns.join(filler.map(symbol => u16(symbol)))
  for at, size in longest_matches(patterns, text) {
    matches = patterns.filter(pattern => text[at..].starts_with(pattern))
    expect size == (matches.map(pattern => pattern.size).max() else 0)
  }
}
