// Finds the longest pattern that begins at each place in a text. It's the Aho-Corasick search, run
// backward, so it takes linear time however long the patterns are, and however they overlap.
// Searching forward from each place would read the same text again for each long near miss.

import ./trie { Trie }

// fallback is the node for the longest tail that a node's own begins with, other than itself.
// longest is the size of the longest pattern that the node's tail begins with, or 0.
data Link { fallback: Size, longest: Size }

type Matcher { trie: Trie, links: List<Link> }
  where links.size == trie.nodes.size and links.all(link => link.fallback < links.size)

// Returns the size of the longest pattern that begins at each place, or 0 where none does.
pub fn longest_matches(patterns: [List<u16>], text: [u16]) -> List<Size> {
  claim result.size == text.size

  matcher = Matcher.of(Trie.of(patterns))
  var sizes = List<Size>.filled(text.size, 0), node: Size = 0
  for at, symbol in reverse text {
    invariant node < matcher.links.size

    node = matcher.step(node, symbol)
    sizes[at] = matcher.links[node].longest
  }

  sizes
}

fn Matcher.of(take trie: Trie) -> Matcher {
  // A node's link is worked out from those of shorter tails.
  order = trie.nodes.sorted_indexes((a, b) => a.size < b.size)
  links = List.filled(trie.nodes.size, Link { fallback: 0, longest: 0 })
  var matcher = Matcher { trie, links }
  for node in order { matcher.links[node] = matcher.link_for(node) }

  matcher
}

fn Matcher.link_for(self, node: Size) -> Link {
  require node < @links.size
  claim result.fallback < @links.size

  tail = @trie.nodes[node]
  fallback = if tail.size > 1 { @step(@links[tail.rest].fallback, tail.first) } else { 0 }
  Link { fallback, longest: if tail.is_pattern { tail.size } else { @links[fallback].longest } }
}

// Puts the symbol before a node's tail, and returns the longest tail that the result begins with.
fn Matcher.step(self, from: Size, symbol: u16) -> Size {
  require from < @links.size
  claim result < @links.size

  // Each fallback is shorter than the last, so this many are enough to reach the root.
  var node = from
  for _ in 0..@trie.nodes[from].size {
    invariant node < @links.size

    if node == 0 { break }
    if @trie.child(node, symbol) is some(child) { return child }
    node = @links[node].fallback
  }

  @trie.child(0, symbol) else 0
}
