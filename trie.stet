// Stores patterns from their last symbol backward. Each node stands for one tail, which is a run of
// symbols that some pattern ends with. Node 0 is the root, and stands for the empty tail.

// A node's tail is the symbol first, followed by the tail of the node rest.
pub data Node {
  first: u16,
  rest: Size,
  size: Size,
  is_pattern: Bool = false,
  tail: ProofOnly<List<u16>>,
}

pub type Trie {
  pub readonly nodes: List<Node>,

  // From a node and a symbol to their child. Most children come right after their parents in nodes.
  // Those are left out, which keeps this map no larger than the list of patterns.
  branches: Map<(Size, u16), Size>,
} where nodes.size > 0 and nodes.all(node => node.rest < nodes.size)
  claim @nodes[0].size == 0
  claim every node in @nodes { node.tail.size == node.size }
  claim every at, node in @nodes {
    at == 0 or node.tail == [node.first] + @nodes[node.rest].tail
  }
  claim every i, a in @nodes {
    every j, b in @nodes { i == j or a.tail != b.tail }
  }

  claim every at, node in @nodes {
    at == 0 or at == node.rest + 1 or @branches.get((node.rest, node.first)) == at
  }

  claim every _, child in @branches { child > 0 }

pub fn Trie.of(patterns: [List<u16>]) -> Trie {
  claim every node in result.nodes { not node.is_pattern or patterns.has(node.tail) }
  claim every pattern in patterns { result.has(pattern) }

  root = Node { first: 0, rest: 0, size: 0, tail: proof_only([]) }
  var trie = Trie { nodes: [root], branches: Map() }
  for pattern in patterns { trie.add(pattern) }

  trie
}

pub spec fn Trie.has(self, pattern: [u16]) -> Bool {
  any node in @nodes { node.is_pattern and node.tail == pattern }
}

// Returns the node whose tail is the symbol, followed by the parent's tail.
pub fn Trie.child(self, parent: Size, symbol: u16) -> Size? {
  proved require parent < @nodes.size
  claim if result is some(child) { child < @nodes.size }
  claim match result {
    some(child) => @nodes[child].tail == [symbol] + @nodes[parent].tail
    none => every node in @nodes { node.tail != [symbol] + @nodes[parent].tail }
  }

  if @is_child(parent + 1, parent, symbol) { return parent + 1 }
  child = try @branches.get((parent, symbol))
  if @is_child(child, parent, symbol) { child } else { none }
}

fn Trie.is_child(self, child: Int, parent: Size, symbol: u16) -> Bool {
  child < @nodes.size
    and @nodes.get(child) is some(node)
    and node.rest == parent
    and node.first == symbol
}

fn Trie.add(edit self, pattern: [u16]) {
  claim @has(pattern) and @nodes.size >= old @nodes.size
  claim every at, node in old @nodes {
    @nodes[at].tail == node.tail and (@nodes[at].is_pattern or not node.is_pattern)
  }

  claim every at, node in @nodes {
    if node.is_pattern {
      node.tail == pattern or (at < old @nodes.size and (old @nodes)[at].is_pattern)
    }
  }

  var node: Size = 0
  for at, symbol in reverse pattern {
    invariant @nodes[node].tail == pattern[at..]

    node = @child(node, symbol) else @add_child(node, symbol, size: pattern.size - at)
  }

  @nodes[node].is_pattern = true
}

fn Trie.add_child(edit self, parent: Size, symbol: u16, size: Size) -> Size {
  require parent < @nodes.size
  proved require size == @nodes[parent].size + 1
  proved require every node in @nodes { node.tail != [symbol] + @nodes[parent].tail }
  claim result < @nodes.size
  claim result == old @nodes.size and @nodes.size == result + 1
  claim every at, node in old @nodes { identical(@nodes[at], node) }
  claim @nodes[result].tail == [symbol] + @nodes[parent].tail and not @nodes[result].is_pattern

  child = @nodes.size
  spec tail = [symbol] + @nodes[parent].tail
  if child != parent + 1 { @branches[(parent, symbol)] = child }
  @nodes.push(Node { first: symbol, rest: parent, size, tail: proof_only(tail) })
  child
}
