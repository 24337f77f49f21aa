// The plain version of storage/max_tree, which is a binary tree. Its shape settles which of several
// equal numbers is found, and so which sectors a volume uses.

// The numbers are the second half of `nodes`. In the first half, node n has the greater of nodes
// 2n and 2n + 1, so node 1 has the greatest of all. Node 0 is unused.
pub type PlainTree { nodes: List<Int> }

pub fn PlainTree.new(size: Size) -> PlainTree { PlainTree { nodes: List.filled(2 * size, 0) } }

pub fn PlainTree.set(edit self, index: Size, value: Size) {
  var node = @first_leaf() + index
  @nodes[node] = value
  while node > 1 {
    @nodes[node / 2] = max(@nodes[node], @nodes[node ^ 1])
    node /= 2
  }
}

pub fn PlainTree.find_max(self) -> Size? { @find_max_under(1) }

pub fn PlainTree.find_max_except(self, skipped: Size) -> Size? {
  // Every other number is under a sibling of a node on the path from this one to the root.
  var node = @first_leaf() + skipped
  if node == 1 { return none }

  var best = node ^ 1
  while node > 1 {
    if @nodes[node ^ 1] > @nodes[best] { best = node ^ 1 }
    node /= 2
  }

  @find_max_under(best)
}

fn PlainTree.find_max_under(self, top: Size) -> Size? {
  if @nodes[top] == 0 { return none }

  var node = top
  while node < @first_leaf() { node = 2 * node + Int(@nodes[2 * node] != @nodes[top]) }
  node - @first_leaf()
}

fn PlainTree.first_leaf(self) -> Size { @nodes.size / 2 }
