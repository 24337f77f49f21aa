// A fixed list of numbers that can say where its greatest one is, in logarithmic time.

// The numbers are the second half of `nodes`. In the first half, node n has the greater of nodes
// 2n and 2n + 1, so node 1 has the greatest of all. Node 0 is unused.
pub type MaxTree { nodes: List<u32> }

// Makes a list of zeros.
pub fn MaxTree.new(size: Size) -> MaxTree { MaxTree { nodes: List.filled(2 * size, u32(0)) } }

pub fn MaxTree.get(self, index: Size) -> Size { @nodes[@first_leaf() + index] }

pub fn MaxTree.set(edit self, index: Size, value: Size) {
  var node = @first_leaf() + index, greatest = u32(value)
  while @nodes[node] != greatest {
    @nodes[node] = greatest
    if node <= 1 { break }
    greatest = max(greatest, @nodes[node ^ 1])
    node /= 2
  }
}

// Returns the index of a greatest number, or none if they're all 0.
pub fn MaxTree.find_max(self) -> Size? { @find_max_under(1) }

// The same, as if the number at `skipped` were 0.
pub fn MaxTree.find_max_except(self, skipped: Size) -> Size? {
  // Every other number is under a sibling of a node on the path from this one to the root.
  var node = @first_leaf() + skipped
  if node == 1 { return none }

  var best = node ^ 1
  while node > 1 {
    if @nodes[node ^ 1] > @nodes[best] { best = node ^ 1 }
    node /= 2
  }

  @find_max_under(best)
}

fn MaxTree.find_max_under(self, top: Size) -> Size? {
  require top >= 1

  greatest = @nodes[top]
  if greatest == 0 { return none }

  var node = top
  while node < @first_leaf() { node = 2 * node + Int(@nodes[2 * node] != greatest) }
  node - @first_leaf()
}

fn MaxTree.first_leaf(self) -> Size { @nodes.size / 2 }
