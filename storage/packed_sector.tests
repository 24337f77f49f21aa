type Bench { sector: OpenSector, disk: Disk, map: BlockMap }

fn Bench.new(size: Size) -> Bench {
  map = BlockMap.new(10, Location { sector: 3, slot: 7, size: 32 })
  var disk = Disk.new(size)
  disk.open_blank(3)
  Bench { sector: OpenSector.new(3), disk, map }
}

fn Bench.bytes(self) -> [u8] { @disk.buffered(3) }

fn Bench.append(edit self, block: Size, fragment: [u8]) {
  offset = @sector.append(edit @disk, block, fragment.size, edit @map)
  @disk.write_at(Place { sector: 3, offset }, fragment)
}

fn Bench.can_append(self, size: Size) -> Bool { @sector.can_append(@disk.sector_size, size) }

fn Bench.fragment_of(self, block: Size) -> [u8]? {
  location = try @map.get(block)
  @bytes()[fragment_start(@bytes(), location.slot)..][..location.size]
}

test "a packed sector has the layout that was worked out by hand" {
  var bench = Bench.new(20)
  bench.append(9, "abc")
  expect bench.can_append(5) and not bench.can_append(6)
  bench.append(4, "de")

  expect bench.bytes() == concat(["abcde", [0, 0, 0], [4, 0, 0, 0, 3, 0], [9, 0, 0, 0, 0, 0]])
  expect bench.map.get(4) == Location { sector: 3, slot: 1, size: 2 }
  expect (try bench.fragment_of(4)) == "de"
}

test "compacting keeps only the fragments that the map points to" {
  var bench = Bench.new(32), live = List<Fragment>()
  bench.append(1, "old")
  bench.append(2, "x")
  bench.append(1, "ne")
  bench.append(5, "w!")
  elsewhere = Location { sector: 2, slot: 1, size: 1 }
  bench.map.set(2, elsewhere)

  expect list_live(bench.bytes(), 3, 16, bench.map, edit live)
  bench.sector.compact(edit bench.disk, live, edit bench.map)
  expect bench.can_append(10) and not bench.can_append(11)
  expect bench.map.get(1)?.slot == 0 and bench.map.get(5)?.slot == 1
  expect bench.map.get(2) == elsewhere
  expect (try bench.fragment_of(1)) == "ne" and (try bench.fragment_of(5)) == "w!"
}

test "bytes that don't agree with the map are noticed" {
  var bench = Bench.new(32), live = List<Fragment>()
  bench.append(1, "abc")
  expect list_live(bench.bytes(), 3, 9, bench.map, edit live)
  for live_bytes in [8, 10] {
    expect not list_live(bench.bytes(), 3, live_bytes, bench.map, edit live)
  }

  for other in ["", "dxnew!"] { expect not list_live(other, 3, 9, bench.map, edit live) }
}
