// Finds the longest pattern that begins at each place in a text. It's the Aho-Corasick search, run
// backward, so it takes linear time however long the patterns are, and however they overlap.
// Searching forward from each place would read the same text again for each long near miss.
//
// A node is only linked when its tail is met in the text. Linking them all first is slow for long
// patterns, and most of them are never met.

import ./trie { Trie }

// fallback is the node for the longest tail that a node's own begins with, other than itself.
// longest is the size of the longest pattern that the node's tail begins with, or 0.
data Link { fallback: Size, longest: Size }

type Matcher { trie: Trie, links: List<Link>, is_linked: List<Bool> }
  where links.size == trie.nodes.size
    and is_linked.size == links.size
    and links.all(link => link.fallback < links.size)
  claim @is_linked[0]
  claim every node, link in @links {
    if @is_linked[node] {
      is_right_link(@trie, node, link) and @is_linked[link.fallback]
    }
  }

// Returns the size of the longest pattern that begins at each place, or 0 where none does.
pub fn longest_matches(patterns: [List<u16>], text: [u16]) -> List<Size> {
  claim result.size == text.size
  claim every at, size in result { is_longest_match(patterns, size, text[at..]) }

  var matcher = Matcher.of(Trie.of(patterns))
  spec trie = matcher.trie
  var sizes = List<Size>.filled(text.size, 0), node: Size = 0
  for at, symbol in reverse text {
    // This is what the search keeps track of.
    invariant is_longest_tail(trie, node, text[at..])

    node = matcher.follow_and_link(node, symbol)
    proof tail_has_longest_pattern(trie, node, matcher.links[node].longest, text[at..])
    prove is_longest_match(patterns, matcher.links[node].longest, text[at..])
    sizes[at] = matcher.links[node].longest
  }

  sizes
}

// The size is that of the longest pattern that the text begins with, or 0 if there's none.
pub spec fn is_longest_match(patterns: [List<u16>], size: Int, text: [u16]) -> Bool {
  (size == 0 or any pattern in patterns { pattern.size == size and pattern.is_prefix_of(text) })
    and every pattern in patterns { not pattern.is_prefix_of(text) or pattern.size <= size }
}

fn Matcher.of(take trie: Trie) -> Matcher {
  claim identical(result.trie, old trie)

  links = List.filled(trie.nodes.size, Link { fallback: 0, longest: 0 })
  var is_linked = List.filled(trie.nodes.size, false)
  is_linked[0] = true
  Matcher { trie, links, is_linked }
}

// Follows the next edge, and returns the node that it leads to, having linked it. The two methods
// that find edges only read the links, and this is where new ones are made.
fn Matcher.follow_and_link(edit self, from: Size, symbol: u16) -> Size {
  require from < @links.size
  proved require @is_linked[from]
  spec text = [symbol] + (old @trie).nodes[from].tail

  claim result < @links.size
  claim identical(@trie, old @trie) and @is_linked[result]
  claim is_longest_tail(@trie, result, text)

  // A node is linked after its fallback, so this first follows the fallbacks to one that's linked.
  var unlinked = List<Size>(), edge = @next_edge(from, symbol)
  spec first = edge.node
  for tries in 0..@links.size {
    invariant @trie.nodes[edge.node].tail.size + tries < @links.size
    invariant first == (unlinked.first() else edge.node)
    invariant every at, node in unlinked {
      is_fallback(@trie, node, unlinked.get(at + 1) else edge.node)
    }

    if @is_linked[edge.node] { break }
    unlinked.push(edge.node)
    edge = @fallback_edge(edge, symbol)
  }

  var reached = edge.node
  for at, node in reverse unlinked {
    invariant reached == (unlinked.get(at) else edge.node)

    @link(node, fallback: reached)
    reached = node
  }

  reached
}

fn Matcher.link(edit self, node: Size, fallback: Size) {
  require node < @links.size, fallback < @links.size
  proved require @is_linked[fallback] and is_fallback(@trie, node, fallback)
  claim @links.size == old @links.size
  claim identical(@trie, old @trie) and @is_linked[node]

  longest = @trie.pattern_size(node) else @links[fallback].longest
  prove is_right_link(@trie, fallback, @links[fallback])
  @links[node] = Link { fallback, longest }
  @is_linked[node] = true
}

// Leads to a node from its parent. The root is its own parent.
data Edge { parent: Size, node: Size }

// Returns the edge that leads to the fallback of this one's node, which needn't be linked yet.
fn Matcher.fallback_edge(self, edge: Edge, symbol: u16) -> Edge {
  require edge.parent < @links.size
  proved require edge.node < @links.size
    and @is_linked[edge.parent]
    and is_child(@trie, edge, symbol)
  claim result.parent < @links.size and result.node < @links.size
  claim result.node == 0 or (@is_linked[result.parent] and is_child(@trie, result, symbol))
  claim is_fallback(@trie, edge.node, result.node)

  if edge.parent == 0 { return Edge { parent: 0, node: 0 } }
  prove is_right_link(@trie, edge.parent, @links[edge.parent])
  @next_edge(@links[edge.parent].fallback, symbol)
}

// Puts the symbol before a node's tail, and returns the edge that leads to the longest tail that
// the result begins with.
fn Matcher.next_edge(self, from: Size, symbol: u16) -> Edge {
  require from < @links.size
  proved require @is_linked[from]
  spec text = [symbol] + @trie.nodes[from].tail

  claim result.parent < @links.size and result.node < @links.size
  claim result.node == 0 or (@is_linked[result.parent] and is_child(@trie, result, symbol))
  claim is_longest_tail(@trie, result.node, text)

  // Each fallback is shorter than the last, so this many are enough to reach the root.
  var node = from
  for tries in 0..@links.size {
    invariant node < @links.size
    invariant @is_linked[node] and @trie.nodes[node].tail.size + tries < @links.size
    invariant @trie.nodes[node].tail.is_prefix_of(@trie.nodes[from].tail)
    invariant every other in @trie.nodes {
      if other.tail.is_prefix_of(text) { other.tail.size <= @trie.nodes[node].tail.size + 1 }
    }

    if node == 0 { break }
    if @trie.child(node, symbol) is some(child) { return Edge { parent: node, node: child } }
    prove is_right_link(@trie, node, @links[node])
    prove every other in @trie.nodes {
      if other.tail.size > 0 and other.tail.is_prefix_of(text) {
        other.tail.size <= @trie.nodes[@links[node].fallback].tail.size + 1
      }
    } by {
      own = @trie.nodes[node].tail
      prove other.tail != [symbol] + own
      prove other.tail.size <= own.size
      prove @trie.nodes[other.rest].tail == other.tail[1..]
      prove @trie.nodes[other.rest].tail.is_prefix_of(own[..own.size - 1])
    }

    node = @links[node].fallback
  }

  Edge { parent: 0, node: @trie.child(0, symbol) else 0 }
}

spec fn is_child(trie: Trie, edge: Edge, symbol: u16) -> Bool {
  edge.parent < trie.nodes.size
    and edge.node < trie.nodes.size
    and trie.nodes[edge.node].tail == [symbol] + trie.nodes[edge.parent].tail
}

spec fn is_fallback(trie: Trie, node: Int, fallback: Int) -> Bool {
  if not 0 <= node < trie.nodes.size { return false }
  tail = trie.nodes[node].tail
  tail.size > 0 and is_longest_tail(trie, fallback, tail[..tail.size - 1])
}

spec fn is_longest_tail(trie: Trie, node: Int, text: [u16]) -> Bool {
  0 <= node < trie.nodes.size
    and trie.nodes[node].tail.is_prefix_of(text)
    and every other in trie.nodes {
      not other.tail.is_prefix_of(text) or other.tail.size <= trie.nodes[node].tail.size
    }
}

spec fn is_longest_pattern(trie: Trie, size: Int, text: [u16]) -> Bool {
  (size == 0 or any node in trie.nodes {
    node.is_pattern and node.tail.size == size and node.tail.is_prefix_of(text)
  })
    and every node in trie.nodes {
      if node.is_pattern and node.tail.is_prefix_of(text) { node.tail.size <= size }
    }
}

spec fn is_right_link(trie: Trie, node: Int, link: Link) -> Bool {
  if not 0 <= node < trie.nodes.size { return false }
  tail = trie.nodes[node].tail
  is_longest_pattern(trie, link.longest, tail)
    and (tail.size == 0 or is_fallback(trie, node, link.fallback))
}

// Every pattern is a tail, so the longest tail that a text begins with holds its longest pattern.
proof fn tail_has_longest_pattern(trie: Trie, node: Int, size: Int, text: [u16]) {
  require is_longest_tail(trie, node, text), is_longest_pattern(trie, size, trie.nodes[node].tail)
  claim is_longest_pattern(trie, size, text)
}
