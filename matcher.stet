// Finds the longest pattern that begins at each place in a text. It's the Aho-Corasick search, run
// backward, so it takes linear time however long the patterns are, and however they overlap.
// Searching forward from each place would read the same text again for each long near miss.

import ./trie { Trie }

// fallback is the node for the longest tail that a node's own begins with, other than itself.
// longest is the size of the longest pattern that the node's tail begins with, or 0.
data Link { fallback: Size, longest: Size }

type Matcher { trie: Trie, links: List<Link> }
  where links.size == trie.nodes.size and links.all(link => link.fallback < links.size)

// Returns the size of the longest pattern that begins at each place, or 0 where none does.
pub fn longest_matches(patterns: [List<u16>], text: [u16]) -> List<Size> {
  claim result.size == text.size
  claim every at, size in result { is_longest_match(patterns, size, text[at..]) }

  matcher = Matcher.of(Trie.of(patterns))
  var sizes = List<Size>.filled(text.size, 0), node: Size = 0
  for at, symbol in reverse text {
    invariant node < matcher.links.size
    invariant is_longest_tail(matcher.trie, node, text[at..])
    invariant every done in at..text.size { is_longest_match(patterns, sizes[done], text[done..]) }

    spec before = node
    node = matcher.step(node, symbol)
    proof step_sees_enough(matcher.trie, before, node, symbol, text[at + 1..])
    prove [symbol] + text[at + 1..] == text[at..]
    prove is_linked(matcher.trie, node, matcher.links[node])
    proof tail_has_longest_pattern(matcher.trie, node, matcher.links[node].longest, text[at..])
    prove is_longest_match(patterns, matcher.links[node].longest, text[at..])
    sizes[at] = matcher.links[node].longest
  }

  sizes
}

// The size is that of the longest pattern that the text begins with, or 0 if there's none.
pub spec fn is_longest_match(patterns: [List<u16>], size: Int, text: [u16]) -> Bool {
  (size == 0 or any pattern in patterns { pattern.size == size and pattern.is_prefix_of(text) })
    and every pattern in patterns { not pattern.is_prefix_of(text) or pattern.size <= size }
}

fn Matcher.of(take trie: Trie) -> Matcher {
  claim identical(result.trie, old trie)
  claim every node, link in result.links { is_linked(result.trie, node, link) }

  // A node's link is worked out from those of shorter tails.
  order = trie.nodes.sorted_indexes((a, b) => a.size < b.size)
  links = List.filled(trie.nodes.size, Link { fallback: 0, longest: 0 })
  var matcher = Matcher { trie, links }
  for at, node in order {
    invariant every done in order[..at] { is_linked(matcher.trie, done, matcher.links[done]) }

    prove matcher.is_linked_below(matcher.trie.nodes[node].size)
    matcher.links[node] = matcher.link_for(node)
  }

  matcher
}

fn Matcher.link_for(self, node: Size) -> Link {
  require node < @links.size
  proved require @is_linked_below(@trie.nodes[node].size) and @links[0].longest == 0
  claim result.fallback < @links.size
  claim is_linked(@trie, node, result)
  claim node != 0 or result.longest == 0

  own = @trie.nodes[node]
  fallback = if own.size > 1 { @step(@links[own.rest].fallback, own.first) } else { 0 }
  prove if own.size > 1 { is_longest_tail(@trie, fallback, own.tail[..own.size - 1]) } by {
    rest = @trie.nodes[own.rest].tail
    step_sees_enough(@trie, @links[own.rest].fallback, fallback, own.first, rest[..rest.size - 1])
    prove own.tail[..own.size - 1] == [own.first] + rest[..rest.size - 1]
  }

  Link { fallback, longest: if own.is_pattern { own.size } else { @links[fallback].longest } }
}

// Puts the symbol before a node's tail, and returns the longest tail that the result begins with.
fn Matcher.step(self, from: Size, symbol: u16) -> Size {
  require from < @links.size
  proved require @is_linked_below(@trie.nodes[from].size + 1)
  spec text = [symbol] + @trie.nodes[from].tail

  claim result < @links.size
  claim is_longest_tail(@trie, result, text)

  // Each fallback is shorter than the last, so this many are enough to reach the root.
  var node = from
  for tries in 0..@trie.nodes[from].size {
    invariant node < @links.size
    invariant @trie.nodes[node].size + tries <= @trie.nodes[from].size
    invariant @trie.nodes[node].tail.is_prefix_of(@trie.nodes[from].tail)
    invariant every other in @trie.nodes {
      if other.tail.is_prefix_of(text) { other.size <= @trie.nodes[node].size + 1 }
    }

    if node == 0 { break }
    if @trie.child(node, symbol) is some(child) { return child }
    prove is_linked(@trie, node, @links[node])
    prove every other in @trie.nodes {
      if other.size > 0 and other.tail.is_prefix_of(text) {
        other.size <= @trie.nodes[@links[node].fallback].size + 1
      }
    } by {
      own = @trie.nodes[node].tail
      prove other.tail != [symbol] + own
      prove other.size <= own.size
      prove @trie.nodes[other.rest].tail == other.tail[1..]
      prove @trie.nodes[other.rest].tail.is_prefix_of(own[..own.size - 1])
    }

    node = @links[node].fallback
  }

  @trie.child(0, symbol) else 0
}

spec fn is_longest_tail(trie: Trie, node: Int, text: [u16]) -> Bool {
  0 <= node < trie.nodes.size
    and trie.nodes[node].tail.is_prefix_of(text)
    and every other in trie.nodes {
      not other.tail.is_prefix_of(text) or other.size <= trie.nodes[node].size
    }
}

spec fn is_longest_pattern(trie: Trie, size: Int, text: [u16]) -> Bool {
  (size == 0 or any node in trie.nodes {
    node.is_pattern and node.size == size and node.tail.is_prefix_of(text)
  })
    and every node in trie.nodes {
      if node.is_pattern and node.tail.is_prefix_of(text) { node.size <= size }
    }
}

spec fn is_linked(trie: Trie, node: Int, link: Link) -> Bool {
  if not 0 <= node < trie.nodes.size { return false }
  tail = trie.nodes[node].tail
  is_longest_pattern(trie, link.longest, tail)
    and (tail.size == 0 or is_longest_tail(trie, link.fallback, tail[..tail.size - 1]))
}

spec fn Matcher.is_linked_below(self, size: Int) -> Bool {
  every node, link in @links {
    @trie.nodes[node].size >= size or is_linked(@trie, node, link)
  }
}

// A step needs only the longest tail of the text, since a tail less its first symbol is a tail.
proof fn step_sees_enough(trie: Trie, from: Int, to: Int, symbol: u16, text: [u16]) {
  require is_longest_tail(trie, from, text)
  require is_longest_tail(trie, to, [symbol] + trie.nodes[from].tail)
  claim is_longest_tail(trie, to, [symbol] + text)
}

// Every pattern is a tail, so the longest tail that a text begins with holds its longest pattern.
proof fn tail_has_longest_pattern(trie: Trie, node: Int, size: Int, text: [u16]) {
  require is_longest_tail(trie, node, text), is_longest_pattern(trie, size, trie.nodes[node].tail)
  claim is_longest_pattern(trie, size, text)
}
