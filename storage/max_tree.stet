// A fixed list of numbers that can say where its greatest one is, in logarithmic time.
//
// The numbers are the leaves of a tree, and each node above them has the greatest of a group of 32
// in the level below. A group is the size of a cache line, and is searched with vectors.

import masks

const group_size = 32

pub type MaxTree {
  size: Size,

  // The size, rounded up to a power of two.
  leaf_count: Size,

  // The levels lie end to end, from the leaves up to a single group.
  nodes: List<u16>,
  level_starts: List<Size>,
  pub readonly greatest: u16 = 0,
}

// Makes a list of zeros.
pub fn MaxTree.new(size: Size) -> MaxTree {
  require size > 0

  leaf_count = 1 << u64(size - 1).bit_width()
  var level_starts = List<Size>(), node_count: Size = 0, groups = leaf_count
  loop {
    decreases groups

    groups = groups.ceil_div(group_size)
    level_starts.push(node_count)
    node_count += groups * group_size
    if groups <= 1 { break }
  }

  MaxTree { size, leaf_count, nodes: List.filled(node_count, u16(0)), level_starts }
}

pub fn MaxTree.get(self, index: Size) -> u16 { @nodes[@leaf_of(index)] }

pub fn MaxTree.prefetch(self, index: Size) { @nodes.prefetch(@leaf_of(index)) }

pub simd fn MaxTree.set(edit self, index: Size, value: u16) {
  var node = @leaf_of(index), greatest = value
  for start in @level_starts {
    others = greatest_except(@group_of(start, node), node % group_size)
    @nodes[start + node] = greatest
    greatest = max(greatest, others)
    node /= group_size
  }

  @greatest = greatest
}

// Adds to a number. That's faster than `set`, since it needn't look at any others.
pub fn MaxTree.increase(edit self, index: Size, amount: u16) {
  var node = @leaf_of(index)
  value = @nodes[node] + amount
  for start in @level_starts {
    @nodes[start + node] = max(@nodes[start + node], value)
    node /= group_size
  }

  @greatest = max(@greatest, value)
}

// Returns the index of a greatest number, or none if they're all 0.
pub simd fn MaxTree.find_max(self) -> Size? {
  if @greatest == 0 { none } else { @find_under(@level_starts.size, 0, @greatest) }
}

// The same, as if the number at `skipped` were 0. Of equal ones, it prefers those that are near it.
pub simd fn MaxTree.find_max_except(self, skipped: Size) -> Size? {
  // Every other number is under a sibling of a node on the path from this one to the top.
  var node = @leaf_of(skipped), best: u16 = 0, best_level: Size = 0, best_node = node
  for level, start in @level_starts {
    others = greatest_except(@group_of(start, node), node % group_size)
    if others > best { (best, best_level, best_node) = (others, level, node) }
    node /= group_size
  }

  if best == 0 { return none }

  lane = best_node % group_size
  holders = lanes_with(@group_of(@level_starts[best_level], best_node), best)
  @find_under(best_level, best_node - lane + nearest_other(holders, lane), best)
}

// Returns the index of the first leaf under a node that has the node's value.
inline fn MaxTree.find_under(self, level: Size, top: Size, value: u16) -> Size {
  var node = top
  for start in reverse @level_starts[..level] {
    node *= group_size
    node += lanes_with(@group_of(start, node), value).trailing_zeros()
  }

  @index_of(node)
}

// The leaves are placed where a binary heap of this size would have them, with a gap after each one
// that would be a level higher. That order settles ties, and so which sectors a volume uses.
inline fn MaxTree.leaf_of(self, index: Size) -> Size {
  heap_node = @size + index
  (heap_node << Int(heap_node < @leaf_count)) - @leaf_count
}

inline fn MaxTree.index_of(self, leaf: Size) -> Size {
  heap_node = @leaf_count + leaf
  (heap_node >> Int(heap_node >= 2 * @size)) - @size
}

inline fn MaxTree.group_of(self, level_start: Size, node: Size) -> [u16] {
  first = level_start + node - node % group_size
  @nodes[first..first + group_size]
}

inline fn greatest_except(group: [u16], lane: masks.Lane32) -> u16 {
  require group.size == group_size

  var greatest: u16 = 0
  for k in 0..group_size {
    greatest = max(greatest, if u16(k) == u16(lane) { 0 } else { group[k] })
  }

  greatest
}

inline fn lanes_with(group: [u16], value: u16) -> u32 {
  require group.size == group_size

  masks.bitmask_x32(k => group[k] == value)
}

// Returns another lane of the mask, which is the first in the smallest aligned span around this one
// that has any.
inline fn nearest_other(mask: u32, lane: masks.Lane32) -> Int {
  others = u64(mask) & ~(u64(1) << lane)
  for span in [2, 4, 8, 16] {
    near = others & (((u64(1) << span) - 1) << (lane - lane % span))
    if near != 0 { return near.trailing_zeros() }
  }

  others.trailing_zeros()
}
