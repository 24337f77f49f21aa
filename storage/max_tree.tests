fn expect_max(found: Size?, numbers: [Int]) {
  expect (found is none) == numbers.all(number => number == 0)
  if found is some(index) { expect numbers[index] == numbers.max() }
}

// The numbers are few, so that ties and zeros are common.
test "it agrees with a search of a plain list" (last: u8, changes: List<(u8, u8)>) {
  size = Int(last) % 20 + 1
  var tree = MaxTree.new(size), model = List.filled(size, 0)
  expect tree.find_max() is none
  for (index, value) in changes {
    tree.set(index % size, value % 5)
    model[index % size] = value % 5
    expect_max(tree.find_max(), model)
    for skipped in 0..size {
      expect tree.get(skipped) == model[skipped]
      others = List.filled_by(size, i => if i == skipped { 0 } else { model[i] })
      expect_max(tree.find_max_except(skipped), others)
    }
  }
}
