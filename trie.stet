// Stores patterns from their last symbol backward. Each node stands for one tail, which is a run of
// symbols that some pattern ends with. Node 0 is the root, and stands for the empty tail.

// A node's tail is the symbol first, followed by the tail of its parent, rest. There may be a node
// for each byte of each key, so a build keeps only a few bytes of one.
pub data Node {
  first: u16,
  is_pattern: Bool = false,
  is_after_parent: Bool,       // it's the next node after its parent
  has_branches: Bool = false,  // it has a child that isn't
  rest: ProofOnly<Size>,
  tail: ProofOnly<List<u16>>,
}

pub type Trie {
  pub readonly nodes: List<Node>,

  // From a node and a symbol to their child. Most children come right after their parents in nodes.
  // Those are left out, which keeps this map no larger than the list of patterns.
  branches: Map<(Size, u16), Size>,

  pattern_sizes: Map<Size, Size>,  // from each node that's a pattern to its size
} where nodes.size > 0
  claim every at, node in @nodes { node.tail.size <= at }
  claim every at, node in @nodes {
    not node.is_pattern or @pattern_sizes.get(at) == node.tail.size
  }
  claim every at, node in @nodes {
    at == 0 or (node.rest < at and node.tail == [node.first] + @nodes[node.rest].tail)
  }
  claim every i, a in @nodes {
    every j, b in @nodes { i == j or a.tail != b.tail }
  }

  claim every at, node in @nodes { at == 0 or node.is_after_parent == (at == node.rest + 1) }
  claim every at, node in @nodes {
    at == 0
      or node.is_after_parent
      or (@nodes[node.rest].has_branches and @branches.get((node.rest, node.first)) == at)
  }

  claim every edge, child in @branches {
    0 < child < @nodes.size and @nodes[child].rest == edge.0 and @nodes[child].first == edge.1
  }

pub fn Trie.of(patterns: [List<u16>]) -> Trie {
  claim every node in result.nodes { not node.is_pattern or patterns.has(node.tail) }
  claim every pattern in patterns { result.has(pattern) }

  root = Node { first: 0, is_after_parent: false, rest: proof_only(0), tail: proof_only([]) }
  var trie = Trie { nodes: [root], branches: Map(), pattern_sizes: Map() }
  for pattern in patterns { trie.add(pattern) }

  trie
}

pub spec fn Trie.has(self, pattern: [u16]) -> Bool {
  any node in @nodes { node.is_pattern and node.tail == pattern }
}

// Returns the node whose tail is the symbol, followed by the parent's tail.
pub fn Trie.child(self, parent: Size, symbol: u16) -> Size? {
  require parent < @nodes.size
  claim if result is some(child) { child < @nodes.size }
  claim match result {
    some(child) => @nodes[child].tail == [symbol] + @nodes[parent].tail
    none => every node in @nodes { node.tail != [symbol] + @nodes[parent].tail }
  }

  if @nodes.get(parent + 1) is some(next) and next.is_after_parent and next.first == symbol {
    return parent + 1
  }

  if not @nodes[parent].has_branches { return none }
  child = try @branches.get((parent, symbol))

  // This always holds. Testing it spares each importer a guard, since `stet add` reads no claims.
  if child < @nodes.size { child } else { none }
}

// Returns the size of the node's tail, if that's a pattern.
pub fn Trie.pattern_size(self, node: Size) -> Size? {
  require node < @nodes.size
  claim match result {
    some(size) => @nodes[node].is_pattern and size == @nodes[node].tail.size
    none => not @nodes[node].is_pattern
  }

  if @nodes[node].is_pattern { @pattern_sizes.get(node) } else { none }
}

fn Trie.add(edit self, pattern: [u16]) {
  claim @has(pattern) and @nodes.size >= old @nodes.size
  claim every at, node in old @nodes {
    @nodes[at].tail == node.tail and (@nodes[at].is_pattern or not node.is_pattern)
  }

  claim every at, node in @nodes {
    if node.is_pattern {
      node.tail == pattern or (at < old @nodes.size and (old @nodes)[at].is_pattern)
    }
  }

  var node: Size = 0
  for at, symbol in reverse pattern {
    invariant @nodes[node].tail == pattern[at..]

    node = @child(node, symbol) else @add_child(node, symbol)
  }

  @nodes[node].is_pattern = true
  @pattern_sizes[node] = pattern.size
}

fn Trie.add_child(edit self, parent: Size, symbol: u16) -> Size {
  require parent < @nodes.size
  proved require every node in @nodes { node.tail != [symbol] + @nodes[parent].tail }
  claim result < @nodes.size
  claim result == old @nodes.size and @nodes.size == result + 1
  claim every at, node in old @nodes {
    @nodes[at].tail == node.tail and @nodes[at].is_pattern == node.is_pattern
  }

  claim @nodes[result].tail == [symbol] + @nodes[parent].tail and not @nodes[result].is_pattern

  child = @nodes.size
  is_after_parent = child == parent + 1
  spec tail = [symbol] + @nodes[parent].tail
  if not is_after_parent {
    @branches[(parent, symbol)] = child
    @nodes[parent].has_branches = true
  }

  @nodes.push(Node {
    first: symbol,
    is_after_parent,
    rest: proof_only(parent),
    tail: proof_only(tail),
  })

  child
}
