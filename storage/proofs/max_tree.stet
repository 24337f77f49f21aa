// What a MaxTree's nodes hold, and why its searches are right.

part of max_tree

// A tree's parts, which a proof can look at halfway through a change.
spec data Levels { nodes: List<u16>, starts: List<Size>, top: u16 }

spec fn levels_of(nodes: [u16], starts: [Size], top: u16) -> Levels {
  Levels { nodes, starts, top }
}

spec fn MaxTree.levels(self) -> Levels { levels_of(@nodes, @level_starts, @greatest) }

// How many nodes a level has. The level above the last one is just the tree's greatest number.
spec fn width(starts: [Size], node_count: Int, level: Int) -> Int {
  if not 0 <= level < starts.size { return 1 }
  (if level + 1 < starts.size { starts[level + 1] } else { node_count }) - starts[level]
}

// The levels are whole groups that lie end to end, and each has a node for every group below it.
spec fn is_laid_out(starts: [Size], node_count: Int) -> Bool { is_stacked(starts, node_count, 1) }

// The same for the levels of a tree that's being built, the last of which has this many groups.
spec fn is_stacked(starts: [Size], node_count: Int, groups: Int) -> Bool {
  starts.size > 0
    and starts[0] == 0
    and width(starts, node_count, starts.size - 1) == group_size * groups
    and (every level in 0..starts.size {
      count = width(starts, node_count, level)
      count > 0
        and (level + 1 == starts.size or count <= group_size * width(starts, node_count, level + 1))
        and count % group_size == 0
        and starts[level] + count <= node_count
    })
    and every high in 0..starts.size {
      every low in 0..high { starts[low] + width(starts, node_count, low) <= starts[high] }
    }
}

spec fn Levels.has(self, level: Int, node: Int) -> Bool {
  0 <= level <= @starts.size and 0 <= node < width(@starts, @nodes.size, level)
}

// A node's number, or 0 if there's no such node.
spec fn Levels.at(self, level: Int, node: Int) -> Int {
  opaque

  claim result >= 0, @has(level, node) or result == 0

  if not @has(level, node) { return 0 }
  if level == @starts.size { @top } else { @nodes.get(@starts[level] + node) else 0 }
}

// Whether `value` is the greatest number in one of a level's groups.
spec fn Levels.is_greatest(self, level: Int, group: Int, value: Int) -> Bool {
  opaque
  (every child in group_size * group..group_size * (group + 1) { @at(level, child) <= value })
    and any child in group_size * group..group_size * (group + 1) { @at(level, child) == value }
}

// Each node above the leaves has the greatest number of its group, except perhaps for this one.
spec fn Levels.is_right_but_for(self, stale_level: Int, stale_node: Int) -> Bool {
  every level in 0..@starts.size {
    every group in 0..width(@starts, @nodes.size, level + 1) {
      (level + 1 == stale_level and group == stale_node)
        or @is_greatest(level, group, @at(level + 1, group))
    }
  }
}

spec fn Levels.is_right(self) -> Bool {
  is_laid_out(@starts, @nodes.size) and @is_right_but_for(0, 0)
}

// The numbers are in the leaves that `leaf_of` gives, and the other leaves are 0.
spec fn Levels.holds(self, numbers: [u16], leaf_count: Int) -> Bool {
  size = numbers.size
  0 < size <= leaf_count < 2 * size
    and leaf_count <= width(@starts, @nodes.size, 0)
    and (every index in 0..size { @at(0, leaf_for(index, size, leaf_count)) == numbers[index] })
    and every leaf in 0..width(@starts, @nodes.size, 0) {
      @at(0, leaf) == 0 or is_used(leaf, size, leaf_count)
    }
}

spec fn leaf_for(index: Int, size: Int, leaf_count: Int) -> Int {
  (if size + index < leaf_count { 2 * (size + index) } else { size + index }) - leaf_count
}

spec fn is_used(leaf: Int, size: Int, leaf_count: Int) -> Bool {
  0 <= leaf < leaf_count and (leaf_count + leaf < 2 * size or (leaf_count + leaf) % 2 == 0)
}

spec fn is_tree_of(levels: Levels, numbers: [u16], leaf_count: Int) -> Bool {
  opaque
  levels.is_right() and levels.holds(numbers, leaf_count)
}

// `now` is `was` with a new number in one node.
spec fn is_changed(was: Levels, now: Levels, level: Int, node: Int, value: Int) -> Bool {
  was.has(level, node)
    and now.starts == was.starts
    and now.nodes.size == was.nodes.size
    and every any_level in 0..=was.starts.size {
      every any_node in 0..width(was.starts, was.nodes.size, any_level) {
        now.at(any_level, any_node)
          == if any_level == level and any_node == node {
            value
          } else {
            was.at(any_level, any_node)
          }
      }
    }
}

// Once the stale node is mended, only its parent can be wrong.
proof fn mending_moves_up(was: Levels, now: Levels, level: Int, node: Int, value: Int) {
  require is_changed(was, now, level, node, value), was.is_right_but_for(level, node)
  require level == 0 or was.is_greatest(level - 1, node, value)
  claim now.is_right_but_for(level + 1, node / group_size)
}

// A group's greatest number is that of one node, or else the greatest of the others.
proof fn greatest_of_group(levels: Levels, level: Int, node: Int, others: u16) {
  require is_laid_out(levels.starts, levels.nodes.size), level < levels.starts.size
  require levels.has(level, node)
  require is_greatest_except(levels.group(level, node), node % group_size, others)
  claim levels.is_greatest(level, node / group_size, max(levels.at(level, node), others))
}

spec fn Levels.group(self, level: Int, node: Int) -> [u16] {
  require is_laid_out(@starts, @nodes.size), level < @starts.size, @has(level, node)

  first = @starts[level] + node - node % group_size
  @nodes[first..first + group_size]
}

proof fn group_has_nodes(levels: Levels, level: Int, node: Int) {
  require is_laid_out(levels.starts, levels.nodes.size), level < levels.starts.size
  require levels.has(level, node)
  claim every child in node - node % group_size..node - node % group_size + group_size {
    levels.at(level, child) == levels.group(level, node)[child % group_size]
  }

  claim every lane in 0..group_size {
    levels.group(level, node)[lane] == levels.at(level, node - node % group_size + lane)
  }
}

spec fn is_greatest_except(group: [u16], lane: Int, value: Int) -> Bool {
  (every k in 0..group.size { k == lane or group[k] <= value })
    and (value == 0 or any k in 0..group.size { k != lane and group[k] == value })
}

// A node with a positive number has a child with the same number.
proof fn some_child_is_equal(levels: Levels, level: Int, node: Int) {
  require levels.is_right(), 0 <= level < levels.starts.size, levels.at(level + 1, node) > 0
  claim levels.has(level, group_size * node)
  claim any lane in 0..group_size {
    levels.group(level, group_size * node)[lane] == levels.at(level + 1, node)
  }

  prove levels.is_greatest(level, node, levels.at(level + 1, node))
}

// A leaf of `first` is being set, from the bottom up. This node is next, and has to get `greatest`.
spec fn is_mending(
  first: Levels,
  leaf: Int,
  value: u16,
  now: Levels,
  level: Int,
  node: Int,
  greatest: Int,
) -> Bool {
  first.is_right()
    and now.starts == first.starts
    and now.nodes.size == first.nodes.size
    and now.has(level, node)
    and now.is_right_but_for(level, node)
    and if level == 0 {
      now == first and node == leaf and greatest == value
    } else {
      now.is_greatest(level - 1, node, greatest)
        and every other in 0..width(now.starts, now.nodes.size, 0) {
          now.at(0, other) == if other == leaf { value } else { first.at(0, other) }
        }
    }
}

proof fn set_mends_a_level(
  first: Levels,
  leaf: Int,
  value: u16,
  was: Levels,
  now: Levels,
  level: Int,
  node: Int,
  greatest: u16,
  others: u16,
) {
  require is_mending(first, leaf, value, was, level, node, greatest), level < was.starts.size
  require now == Levels { ..was, nodes: was.nodes.with_item_at(was.starts[level] + node, greatest) }
  require is_greatest_except(was.group(level, node), node % group_size, others)
  claim is_mending(first, leaf, value, now, level + 1, node / group_size, max(greatest, others))

  mending_moves_up(was, now, level, node, greatest)
  greatest_of_group(now, level, node, others)
}

proof fn increase_mends_a_level(
  first: Levels,
  leaf: Int,
  value: u16,
  was: Levels,
  now: Levels,
  level: Int,
  node: Int,
) {
  require is_mending(first, leaf, value, was, level, node, max(was.at(level, node), value))
  require level < was.starts.size

  spec place = was.starts[level] + node

  require now
    == Levels { ..was, nodes: was.nodes.with_item_at(place, max(was.nodes[place], value)) }

  spec parent = node / group_size
  claim is_mending(
    first,
    leaf,
    value,
    now,
    level + 1,
    parent,
    max(now.at(level + 1, parent), value),
  )

  greatest = max(was.nodes[place], value)
  mending_moves_up(was, now, level, node, greatest)
  prove was.is_greatest(level, parent, was.at(level + 1, parent))
}

proof fn mending_ends(
  first: Levels,
  numbers: [u16],
  leaf_count: Int,
  index: Size,
  value: u16,
  was: Levels,
  now: Levels,
  node: Int,
) {
  require is_tree_of(first, numbers, leaf_count), index < numbers.size

  spec leaf = leaf_for(index, numbers.size, leaf_count)

  require is_mending(first, leaf, value, was, was.starts.size, node, now.top)
  require now.nodes == was.nodes, now.starts == was.starts

  claim is_tree_of(now, numbers.with_item_at(index, value), leaf_count)

  mending_moves_up(was, now, was.starts.size, node, now.top)
}

proof fn zeros_are_a_tree(levels: Levels, numbers: [u16], leaf_count: Int) {
  require is_laid_out(levels.starts, levels.nodes.size), levels.top == 0
  require every node in levels.nodes + numbers { node == 0 }
  require 0 < numbers.size <= leaf_count < 2 * numbers.size
  require leaf_count <= width(levels.starts, levels.nodes.size, 0)
  claim is_tree_of(levels, numbers, leaf_count)
}

// The node that's this many levels above another.
spec fn ancestor(node: Int, height: Int) -> Int {
  decreases height
  claim if height > 0 { result == ancestor(node / group_size, height - 1) }

  if height <= 0 { node } else { ancestor(node, height - 1) / group_size }
}

// No leaf has more than a node above it.
proof fn ancestor_is_a_bound(levels: Levels, leaf: Int, level: Int) {
  require levels.is_right(), levels.has(0, leaf), 0 <= level <= levels.starts.size
  decreases level
  claim levels.has(level, ancestor(leaf, level))
  claim levels.at(0, leaf) <= levels.at(level, ancestor(leaf, level))

  if level > 0 { ancestor_is_a_bound(levels, leaf, level - 1) }
}

pub proof fn MaxTree.greatest_is_a_bound(self) {
  claim every number in @numbers { number <= @greatest }

  prove every index in 0..@size { @numbers[index] <= @greatest } by {
    ancestor_is_a_bound(@levels(), leaf_for(index, @size, @leaf_count), @level_starts.size)
  }
}

// No other leaf under this one's ancestor has more than `bound`.
spec fn Levels.bounds_others_under(self, level: Int, leaf: Int, bound: Int) -> Bool {
  every other in 0..width(@starts, @nodes.size, 0) {
    if other != leaf and ancestor(other, level) == ancestor(leaf, level) { @at(0, other) <= bound }
  }
}

proof fn siblings_bound_others(levels: Levels, level: Int, leaf: Int, best: Int, others: Int) {
  spec node = ancestor(leaf, level)

  require levels.is_right(), level < levels.starts.size, levels.has(level, node)
  require levels.bounds_others_under(level, leaf, best)
  require is_greatest_except(levels.group(level, node), node % group_size, others)

  claim levels.bounds_others_under(level + 1, leaf, max(best, others))

  prove every other in 0..width(levels.starts, levels.nodes.size, 0) {
    if other != leaf and ancestor(other, level + 1) == ancestor(leaf, level + 1) {
      levels.at(0, other) <= max(best, others)
    }
  } by {
    ancestor_is_a_bound(levels, other, level)
  }
}

proof fn MaxTree.others_are_bounded(self, skipped: Size, bound: Int) {
  spec leaf = leaf_for(skipped, @size, @leaf_count)

  require skipped < @size, @levels().bounds_others_under(@level_starts.size, leaf, bound)

  claim every index, number in @numbers { index == skipped or number <= bound }

  prove every index in 0..@size { index == skipped or @numbers[index] <= bound } by {
    ancestor_is_a_bound(@levels(), leaf_for(index, @size, @leaf_count), @level_starts.size)
  }
}

// Each leaf from `from` on has less than `least`, if it's under a node that comes before this one.
spec fn Levels.are_less_before(self, from: Int, level: Int, node: Int, least: Int) -> Bool {
  every leaf in from..width(@starts, @nodes.size, 0) {
    if ancestor(leaf, level) < node { @at(0, leaf) < least }
  }
}

spec fn Levels.is_first_with(self, from: Int, leaf: Int, least: Int) -> Bool {
  from <= leaf and @at(0, leaf) >= least and every other in from..leaf { @at(0, other) < least }
}

proof fn lesser_nodes_are_passed(
  levels: Levels,
  from: Size,
  level: Int,
  first: Int,
  end: Int,
  least: Int,
) {
  require levels.is_right(), 0 <= level < levels.starts.size
  require levels.are_less_before(from, level, first, least)
  require every node in first..end { levels.at(level, node) < least }
  claim levels.are_less_before(from, level, end, least)

  prove every leaf in from..width(levels.starts, levels.nodes.size, 0) {
    if ancestor(leaf, level) < end { levels.at(0, leaf) < least }
  } by {
    ancestor_is_a_bound(levels, leaf, level)
  }
}
