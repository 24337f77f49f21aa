// A fixed list of numbers that can say where its greatest one is, or the next that's great enough,
// in logarithmic time.
//
// The numbers are the leaves of a tree, and each node above them has the greatest of a group of 32
// in the level below. A group is the size of a cache line, and is searched with vectors.

part proofs/max_tree

import masks

const group_size = 32

pub type MaxTree {
  size: Size,

  // The size, rounded up to a power of two.
  leaf_count: Size,

  // The levels lie end to end, from the leaves up to a single group.
  nodes: List<u16>,
  level_starts: List<Size>,
  pub readonly greatest: u16 = 0,

  // The list itself, for claims.
  pub readonly numbers: ProofOnly<List<u16>>,
}
  claim @numbers.size == @size, @size <= 1 << 32
  claim is_tree_of(levels_of(@nodes, @level_starts, @greatest), @numbers, @leaf_count)

// Makes a list of zeros.
pub fn MaxTree.new(size: Size) -> MaxTree {
  require 0 < size <= 1 << 32
  claim result.numbers.size == size and every number in result.numbers { number == 0 }

  leaf_count = 1 << u64(size - 1).bit_width()
  var level_starts = List<Size>(), node_count: Size = 0, groups = leaf_count
  loop {
    decreases groups

    groups = groups.ceil_div(group_size)
    level_starts.push(node_count)
    node_count += groups * group_size
    if groups <= 1 { break }
  }

  nodes = List.filled(node_count, u16(0))
  spec zeros = range_list(0, size).map(_ => u16(0))
  proof zeros_are_a_tree(levels_of(nodes, level_starts, 0), zeros, leaf_count)
  MaxTree { size, leaf_count, nodes, level_starts, numbers: proof_only(zeros) }
}

pub fn MaxTree.get(self, index: Size) -> u16 {
  proved require index < @size
  claim never panics
  claim result == @numbers[index]

  @nodes[@leaf_of(index)]
}

pub fn MaxTree.prefetch(self, index: Size) { @nodes.prefetch(@leaf_of(index)) }

pub simd fn MaxTree.set(edit self, index: Size, value: u16) {
  proved require index < @size
  claim never panics
  claim @numbers == (old @numbers).with_item_at(index, value)

  var node = @leaf_of(index), greatest = value
  spec (first, leaf) = (@levels(), node)
  spec var levels = first
  for level, start in @level_starts {
    // Only this node is out of date.
    invariant is_mending(first, leaf, value, levels, level, node, greatest)

    others = greatest_except(group_of(@nodes, start, node), node % group_size)
    @nodes[start + node] = greatest
    spec was = levels
    spec levels = levels_of(@nodes, @level_starts, @greatest)
    proof set_mends_a_level(first, leaf, value, was, levels, level, node, greatest, others)
    greatest = max(greatest, others)
    node /= group_size
  }

  @greatest = greatest
  spec last = levels_of(@nodes, @level_starts, @greatest)
  proof mending_ends(first, @numbers, @leaf_count, index, value, levels, last, node)
  @numbers = proof_only(@numbers.with_item_at(index, value))
}

// Adds to a number. That's faster than `set`, since it needn't look at any others.
pub fn MaxTree.increase(edit self, index: Size, amount: u16) {
  proved require index < @size
  proved require @numbers[index] + amount <= u16.max_value()
  claim never panics
  claim @numbers[index] == (old @numbers)[index] + amount
  claim @numbers == (old @numbers).with_item_at(index, @numbers[index])

  var node = @leaf_of(index)
  value = @nodes[node] + amount
  prove value == @numbers[index] + amount
  spec (first, leaf) = (@levels(), node)
  spec var levels = first
  for level, start in @level_starts {
    @nodes[start + node] = max(@nodes[start + node], value)
    spec was = levels
    spec levels = levels_of(@nodes, @level_starts, @greatest)
    proof increase_mends_a_level(first, leaf, value, was, levels, level, node)
    node /= group_size
  }

  @greatest = max(@greatest, value)
  spec last = levels_of(@nodes, @level_starts, @greatest)
  proof mending_ends(first, @numbers, @leaf_count, index, value, levels, last, node)
  @numbers = proof_only(@numbers.with_item_at(index, value))
}

// Returns the index of a greatest number, or none if they're all 0.
pub simd fn MaxTree.find_max(self) -> Size? {
  claim never panics
  claim match result {
    some(index) => index < @numbers.size and @numbers[index] == @greatest and @greatest > 0
    none => @greatest == 0
  }

  if @greatest == 0 { none } else { @find_under(@level_starts.size, 0, @greatest) }
}

// The same, as if the number at `skipped` were 0. Of equal ones, it prefers those that are near it.
pub simd fn MaxTree.find_max_except(self, skipped: Size) -> Size? {
  proved require skipped < @size
  claim never panics
  claim if result is some(index) {
    index < @numbers.size and index != skipped and @numbers[index] > 0
  }

  claim every other, number in @numbers {
    other == skipped or number <= if result is some(index) { @numbers[index] } else { 0 }
  }

  // Every other number is under a sibling of a node on the path from this one to the top.
  var node = @leaf_of(skipped), best: u16 = 0, best_level: Size = 0, best_node = node
  spec (levels, leaf) = (@levels(), node)
  for level, start in @level_starts {
    invariant levels.has(level, node) and node == ancestor(leaf, level)

    // `best` is the greatest of the other numbers under this node.
    invariant levels.bounds_others_under(level, leaf, best)
    invariant if best > 0 {
      best_level < level
        and levels.has(best_level, best_node)
        and best_node == ancestor(leaf, best_level)
        and is_greatest_except(levels.group(best_level, best_node), best_node % group_size, best)
    }

    others = greatest_except(group_of(@nodes, start, node), node % group_size)
    proof siblings_bound_others(levels, level, leaf, best, others)
    if others > best { (best, best_level, best_node) = (others, level, node) }
    node /= group_size
  }

  proof @others_are_bounded(skipped, best)
  if best == 0 { return none }

  proof group_has_nodes(levels, best_level, best_node)
  lane = best_node % group_size
  holders = lanes_with(group_of(@nodes, @level_starts[best_level], best_node), best)
  @find_under(best_level, best_node - lane + nearest_other(holders, lane), best)
}

// Returns the first index from `from` on whose number is at least `least`, or else the list's size.
pub fn MaxTree.skip_less(self, from: Size, least: Int) -> Size {
  proved require from <= @size
  claim never panics
  claim from <= result <= @size, result == @size or @numbers[result] >= least
  claim every index in from..result { @numbers[index] < least }

  proof @greatest_is_a_bound()
  if least <= 0 { return from }
  if from == @size or least > @greatest { return @size }

  // The leaves hold the list rotated: the indexes from `leftmost` on, and then those before it.
  // With five numbers, their order is 3, 4, 0, 1, 2. So the indexes before `leftmost` are searched
  // first, from this one's leaf to the last.
  leftmost = @leaf_count - @size
  if from < leftmost and @find_leaf(@leaf_of(from), u16(least)) is some(leaf) {
    return @index_of(leaf)
  }

  // A search of the others runs on into those leaves, and what it finds there doesn't count.
  leaf = @find_leaf(@leaf_of(max(from, leftmost)), u16(least)) else return @size
  if @index_of(leaf) < leftmost { @size } else { @index_of(leaf) }
}

// Returns the first leaf from `from` on whose number is at least `least`.
simd fn MaxTree.find_leaf(self, from: Size, least: u16) -> Size? {
  proved require @levels().has(0, from), least > 0
  claim never panics
  claim if result is some(leaf) { @levels().is_first_with(from, leaf, least) }
  claim if result is none {
    every leaf in from..width(@level_starts, @nodes.size, 0) { @levels().at(0, leaf) < least }
  }

  if @nodes[from] >= least { return from }

  var node = from
  spec levels = @levels()
  for level, start in @level_starts {
    invariant levels.has(level, node) and node == ancestor(from, level)

    // Each leaf from `from` to the last under this node has been ruled out.
    invariant levels.are_less_before(from, level, node + 1, least)

    lane = node % group_size
    later = first_lane(group_of(@nodes, start, node), lane + 1, least)
    proof group_has_nodes(levels, level, node)
    proof lesser_nodes_are_passed(levels, from, level, node + 1, node - lane + later, least)
    if later < group_size {
      return @find_leaf_under(level, node - lane + later, least, proof_only(from))
    }

    node /= group_size
  }

  none
}

inline fn MaxTree.find_leaf_under(
  self,
  level: Size,
  top: Size,
  least: u16,
  from: ProofOnly<Size>,
) -> Size {
  spec levels = @levels()
  proved require level <= @level_starts.size, 0 < least <= levels.at(level, top)
  proved require ancestor(from, level) < top, levels.are_less_before(from, level, top, least)
  claim never panics
  claim levels.is_first_with(from, result, least)

  var node = top
  for below, start in reverse @level_starts[..level] {
    invariant levels.at(below, node) >= least, ancestor(from, below) < node
    invariant levels.are_less_before(from, below, node, least)

    proof some_child_is_equal(levels, below, node)
    node *= group_size
    lane = first_lane(group_of(@nodes, start, node), 0, least)
    proof group_has_nodes(levels, below, node)
    proof lesser_nodes_are_passed(levels, from, below, node, node + lane, least)
    node += lane
  }

  node
}

// Returns the index of the first leaf under a node that has the node's value.
inline fn MaxTree.find_under(self, level: Size, top: Size, value: u16) -> Size {
  proved require level <= @level_starts.size, value > 0, @levels().at(level, top) == value
  claim never panics
  claim result < @numbers.size and @numbers[result] == value
  claim ancestor(leaf_for(result, @size, @leaf_count), level) == top

  var node = top
  for below, start in reverse @level_starts[..level] {
    invariant @levels().at(below, node) == value and ancestor(node, level - below) == top

    proof some_child_is_equal(@levels(), below, node)
    node *= group_size
    node += lanes_with(group_of(@nodes, start, node), value).trailing_zeros()
  }

  @index_of(node)
}

// The leaves are placed where a binary heap of this size would have them, with a gap after each one
// that would be a level higher. That order settles ties, and so which sectors a volume uses.
inline fn MaxTree.leaf_of(self, index: Size) -> Size {
  heap_node = @size + index
  (heap_node << Int(heap_node < @leaf_count)) - @leaf_count
}

inline fn MaxTree.index_of(self, leaf: Size) -> Size {
  heap_node = @leaf_count + leaf
  (heap_node >> Int(heap_node >= 2 * @size)) - @size
}

inline fn group_of(nodes: [u16], level_start: Size, node: Size) -> [u16] {
  first = level_start + node - node % group_size
  nodes[first..first + group_size]
}

inline fn greatest_except(group: [u16], lane: masks.Lane32) -> u16 {
  require group.size == group_size
  claim is_greatest_except(group, lane, result)

  var greatest: u16 = 0
  for k in 0..group_size {
    greatest = max(greatest, if u16(k) == u16(lane) { 0 } else { group[k] })
  }

  greatest
}

inline fn lanes_with(group: [u16], value: u16) -> u32 {
  require group.size == group_size
  claim every k in 0..group_size { has_bit32(result, k) == (group[k] == value) }

  masks.bitmask_x32(k => group[k] == value)
}

// Returns the first lane from `from` on that has at least `least`, or else the group's size.
inline fn first_lane(group: [u16], from: Size, least: u16) -> Size {
  require group.size == group_size, from <= group_size
  claim from <= result <= group_size, result == group_size or group[result] >= least
  claim every k in from..result { group[k] < least }

  masks.bitmask_x32(k => u16(k) >= u16(from) and group[k] >= least).trailing_zeros()
}

// Returns another lane of the mask, which is the first in the smallest aligned span around this one
// that has any.
inline fn nearest_other(mask: u32, lane: masks.Lane32) -> Int {
  claim if any k in 0..group_size { k != lane and has_bit32(mask, k) } {
    0 <= result < group_size and result != lane and has_bit32(mask, result)
  }

  others = u64(mask) & ~(u64(1) << lane)
  for span in [2, 4, 8, 16] {
    near = others & (((u64(1) << span) - 1) << (lane - lane % span))
    if near != 0 { return near.trailing_zeros() }
  }

  others.trailing_zeros()
}
