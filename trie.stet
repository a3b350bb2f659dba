// Stores patterns from their last symbol backward. Each node stands for one tail, which is a run of
// symbols that some pattern ends with. Node 0 is the root, and stands for the empty tail.

// A node's tail is the symbol first, followed by the tail of the node rest.
pub data Node { first: u16, rest: Size, size: Size, is_pattern: Bool = false }

pub type Trie {
  pub readonly nodes: List<Node>,

  // From a node and a symbol to their child. Most children come right after their parents in nodes.
  // Those are left out, which keeps this map no larger than the list of patterns.
  branches: Map<(Size, u16), Size>,
} where nodes.size > 0 and nodes.all(node => node.rest < nodes.size)

pub fn Trie.of(patterns: [List<u16>]) -> Trie {
  var trie = Trie { nodes: [Node { first: 0, rest: 0, size: 0 }], branches: Map() }
  for pattern in patterns { trie.add(pattern) }

  trie
}

// Returns the node whose tail is the symbol, followed by the parent's tail.
pub fn Trie.child(self, parent: Size, symbol: u16) -> Size? {
  claim if result is some(child) { child < @nodes.size }

  if @is_child(parent + 1, parent, symbol) { return parent + 1 }
  child = try @branches.get((parent, symbol))
  if @is_child(child, parent, symbol) { child } else { none }
}

fn Trie.is_child(self, child: Int, parent: Size, symbol: u16) -> Bool {
  child < @nodes.size
    and @nodes.get(child) is some(node)
    and node.rest == parent
    and node.first == symbol
}

fn Trie.add(edit self, pattern: [u16]) {
  var node: Size = 0
  for at, symbol in reverse pattern {
    invariant node < @nodes.size

    node = @child(node, symbol) else @add_child(node, symbol, size: pattern.size - at)
  }

  @nodes[node].is_pattern = true
}

fn Trie.add_child(edit self, parent: Size, symbol: u16, size: Size) -> Size {
  require parent < @nodes.size
  claim result < @nodes.size

  child = @nodes.size
  if child != parent + 1 { @branches[(parent, symbol)] = child }
  @nodes.push(Node { first: symbol, rest: parent, size })
  child
}
