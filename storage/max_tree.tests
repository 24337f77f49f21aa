import random
import /tests/plain_tree { PlainTree }

fn expect_max(found: Size?, numbers: [Int]) {
  expect (found is none) == numbers.all(number => number == 0)
  if found is some(index) { expect numbers[index] == numbers.max() }
}

// The numbers are few, so that ties and zeros are common.
test "a MaxTree agrees with a search of a plain list" (last: u8, changes: List<(u8, u8)>) {
  size = Int(last) % 20 + 1
  var tree = MaxTree.new(size), model = List.filled(size, 0)
  expect tree.find_max() is none
  for (index, value) in changes {
    tree.set(index % size, value % 5)
    model[index % size] = value % 5
    expect_max(tree.find_max(), model)
    for skipped in 0..size {
      expect tree.get(skipped) == model[skipped]
      others = List.filled_by(size, i => if i == skipped { 0 } else { model[i] })
      expect_max(tree.find_max_except(skipped), others)
    }
  }
}

test "at every depth, a MaxTree settles ties as the binary tree does" (seed: u32) {
  var rng = random.new(seed)
  size = [1, 2, 31, 32, 33, 1023, 1024, 1025, rng.between(1, 3000), 33_000][rng.below(10)]
  var tree = MaxTree.new(size), plain = PlainTree.new(size)
  scale = [1, 21_845][rng.below(2)]
  for _ in 0..200 {
    // Neighbors are chosen often, so that there are ties within a group too.
    index = if rng.below(2) == 0 { rng.below(size) } else { min(rng.below(70), size - 1) }
    value = u16(scale * rng.below(4))
    if value >= tree.get(index) and rng.below(2) == 0 {
      tree.increase(index, value - tree.get(index))
    } else {
      tree.set(index, value)
    }

    plain.set(index, value)
    expect tree.get(index) == value and tree.find_max() == plain.find_max()
    for skipped in [index, rng.below(size), tree.find_max() else 0] {
      expect tree.find_max_except(skipped) == plain.find_max_except(skipped)
    }
  }
}

test "at every depth, a MaxTree skips just the numbers that are too small" (seed: u32) {
  var rng = random.new(seed)
  size = [1, 2, 31, 32, 33, 1023, 1024, 1025, rng.between(1, 3000), 33_000][rng.below(10)]
  var tree = MaxTree.new(size), model = List.filled(size, u16(0))
  for _ in 0..30 {
    (index, value) = (rng.below(size), u16(21_845 * rng.below(4)))
    tree.set(index, value)
    model[index] = value
    least = u16(21_845 * rng.between(1, 3))
    for from in [0, index, index + 1, rng.below(size), size] {
      skipped = model[from..].find_where(number => number >= least) else { size - from }
      expect tree.skip_less(from, least) == from + skipped
    }
  }
}
