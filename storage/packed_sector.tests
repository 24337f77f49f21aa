fn new_map() -> BlockMap { BlockMap.new(10, Location { sector: 3, slot: 7, size: 32 }) }

test "the layout, worked by hand" {
  var sector = OpenSector.new(3, 20), map = new_map()
  sector.append(9, "abc", edit map)
  expect sector.can_append(5) and not sector.can_append(6)
  sector.append(4, "de", edit map)

  expect sector.bytes == concat(["abcde", [0, 0, 0], [4, 0, 0, 0, 3, 0], [9, 0, 0, 0, 0, 0]])
  expect map.get(4) == Location { sector: 3, slot: 1, size: 2 }
  expect fragment_at(sector.bytes, try map.get(4)) == "de"
}

test "compacting keeps only the fragments that the map points to" {
  var sector = OpenSector.new(3, 32), map = new_map()
  sector.append(1, "old", edit map)
  sector.append(2, "x", edit map)
  sector.append(1, "ne", edit map)
  sector.append(5, "w!", edit map)
  elsewhere = Location { sector: 2, slot: 1, size: 1 }
  map.set(2, elsewhere)

  sector.compact(16, edit map)
  expect sector.can_append(10) and not sector.can_append(11)
  expect map.get(1)?.slot == 0 and map.get(5)?.slot == 1 and map.get(2) == elsewhere
  expect fragment_at(sector.bytes, try map.get(1)) == "ne"
  expect fragment_at(sector.bytes, try map.get(5)) == "w!"
}
