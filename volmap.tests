const block_size = 100

fn new_volume(sector_count: Count, open_sectors: Count = 2) -> Volume {
  Volume.new(Options { block_count: 50, sector_count, block_size, open_sectors })
}

fn zeros() -> List<u8> { List.filled(block_size, u8(0)) }

// Returns a block that has no runs. Each seed gives a different one.
fn noise(seed: Int) -> List<u8> { List.filled_by(block_size, i => u8((seed + i) % 251 + 1)) }

// Returns a block of text and then padding, that takes exactly `cost` bytes of the disk: 6 for its
// slot, and the rest for a literal and a run. A header takes a second byte from a length of 64.
fn page(cost: Int, seed: Int = 0) -> List<u8> {
  require 11 <= cost <= 105, cost != 73

  text_size = if cost < 47 { cost - 10 } else if cost < 73 { cost - 9 } else { cost - 10 }
  noise(seed)[..text_size] + List.filled(block_size - text_size, u8(255))
}

fn Volume.sector_of(self, block: Size) -> Size? { @store.map.get(block)?.sector }

test "a block reads as zeros until it's written, and after it's discarded" {
  var volume = new_volume(1)
  expect volume.read(49) == zeros()
  volume.write(49, noise(1))
  expect volume.read(49) == noise(1) and volume.read(48) == zeros()

  volume.discard(49)
  var buffer = noise(2)
  volume.read_into(49, edit buffer)
  expect buffer == zeros()
  expect volume.space() == Space { used_bytes: 0, free_bytes: 100, free_sectors: 1 }
}

test "a read owes nothing to the padding of the one before, or to what its buffer held" {
  size = each(300, max_early_fill, max_early_fill + 1)
  var volume = Volume.new(Options { block_count: 5, sector_count: 5, block_size: size })
  blocks = [
    List.filled(size, u8(0)),
    noise(1) + List.filled(size - 100, u8(0)),
    noise(2) + List.filled(size - 100, u8(' ')),
    List.filled(size - 100, u8(' ')) + noise(3),
    List.filled_by(size, i => u8(i % 251)),
  ]

  for block, contents in blocks { volume.write(block, contents) }
  for first in 0..5 {
    for second in 0..5 {
      var buffer = List.filled(size, u8(7))
      volume.read_into(first, edit buffer)
      expect buffer == blocks[first] and volume.read(second) == blocks[second]
    }
  }
}

test "a block that doesn't shrink is stored as it is, and takes one read" {
  var volume = new_volume(2)
  volume.write(7, noise(1))
  expect volume.space() == Space { used_bytes: 100, free_bytes: 100, free_sectors: 1 }
  expect volume.read(7) == noise(1)
  expect volume.sector_reads() == 1 and volume.sector_writes() == 1

  var disk = copy volume.store.disk
  disk.read(0, sector => { expect sector == noise(1) })
}

test "a full disk refuses a new block, but not an overwrite of the same size" {
  var volume = new_volume(1)
  volume.write(0, noise(1))
  expect volume.write(1, noise(2)) fails NoRoom { needed_bytes: 100, free_bytes: 0 }
  expect volume.read(0) == noise(1) and volume.read(1) == zeros()
  volume.write(0, noise(3))
  expect volume.read(0) == noise(3)
}

test "a block number outside the volume is refused" {
  var volume = new_volume(1), buffer = zeros()
  block = each(-1, 50, Int.min_value(), Int.max_value())
  expect volume.read(block) fails NoSuchBlock { .. }
  expect volume.read_into(block, edit buffer) fails NoSuchBlock { .. }
  expect volume.write(block, noise(1)) fails NoSuchBlock { .. }
  expect volume.discard(block) fails NoSuchBlock { .. }
}

test "contents or a buffer of the wrong size are refused" {
  var volume = new_volume(1), buffer = List.filled(each(0, 99, 101), u8(1))
  volume.write(0, noise(1))
  expect volume.write(0, buffer) fails WrongSize { .. }
  expect volume.read_into(0, edit buffer) fails WrongSize { .. }
  expect volume.read(0) == noise(1)
}

test "each failure says what went wrong" {
  expect "{NoSuchBlock { block: 9, block_count: 4 }}" == "there's no block 9 in a volume of 4"
  expect "{WrongSize { size: 3, block_size: 512 }}" == "a block has 512 bytes, and not 3"
  expect "{OverLimit { needed_bytes: 70, left_bytes: 20 }}"
    == "a new listing needs 70 bytes, and the fill limit leaves 20"
  expect "{NoRoom { needed_bytes: 70, free_bytes: 90 }}"
    == "no sector has room for 70 bytes (90 are free on the whole disk)"
}

test "fragments share a sector, which they can fill to its last byte" {
  var volume = new_volume(2)
  costs = [11, 40, 49]
  for block, cost in costs { volume.write(block, page(cost, block)) }
  expect volume.space() == Space { used_bytes: 100, free_bytes: 100, free_sectors: 1 }
  for block, cost in costs { expect volume.read(block) == page(cost, block) }
}

test "a block is only stored as a fragment if that saves room" {
  var volume = new_volume(1)
  cost = each(98..=105)
  volume.write(0, page(cost))
  expect volume.space().used_bytes == min(cost, 100)
  expect volume.store.map.get(0)?.size == if cost < 100 { cost - 6 } else { 100 }
  expect volume.read(0) == page(cost)
}

test "a block of zeros takes no room, even on a full disk" {
  var volume = new_volume(1)
  volume.write(0, noise(1))
  volume.write(1, zeros())
  volume.write(0, zeros())
  expect volume.read(0) == zeros() and volume.space().free_sectors == 1
}

test "a block with one byte that isn't zero is kept, wherever that is" {
  var volume = new_volume(1)
  for at in 0..volume.options.block_size {
    var contents = zeros()
    contents[at] = 1
    volume.write(0, contents)
    expect volume.read(0) == contents
  }
}

test "a fragment goes to the open sector that it fits most tightly" {
  var volume = new_volume(4, open_sectors: 3)
  for block, cost in [60, 80, 70] { volume.write(block, page(cost)) }
  (cost, neighbor) = each((11, 1), (20, 1), (21, 2), (30, 2), (31, 0), (40, 0))
  volume.write(3, page(cost))
  expect volume.sector_of(3) == volume.sector_of(neighbor)
}

test "the fullest open sector is closed to make way, and then takes one read" {
  var volume = new_volume(3)
  costs = [60, 80, 70]
  for block, cost in costs { volume.write(block, page(cost)) }
  expect volume.sector_writes() == 1
  expect volume.read(0) == page(60) and volume.read(2) == page(70) and volume.sector_reads() == 0
  expect volume.read(1) == page(80) and volume.sector_reads() == 1
}

test "overwrites in an open sector reuse its dead bytes" {
  var volume = new_volume(2)
  volume.write(0, page(30))
  for seed in 1..20 { volume.write(1, page(50 + seed, seed)) }
  expect volume.read(0) == page(30) and volume.read(1) == page(69, 19)
  expect volume.space() == Space { used_bytes: 99, free_bytes: 101, free_sectors: 1 }
}

// Returns a volume with no free sector. Each list is what one sector's blocks cost, and they're
// numbered in that order from 0. The sectors' other bytes are dead, and only the last one is open.
fn volume_of(sectors: [List<Int>]) -> Volume {
  var volume = new_volume(sectors.size, open_sectors: 1), block = 0, filler = 49
  for costs in sectors {
    for cost in costs {
      volume.write(block, page(cost, block))
      block += 1
    }

    if costs.sum() < block_size {
      volume.write(filler, page(block_size - costs.sum()))
      filler -= 1
    }
  }

  for dead in block..50 { volume.discard(dead) }
  expect volume.space().free_sectors == 0
  volume
}

fn Volume.expect_pages(edit self, costs: [Int]) {
  for block, cost in costs { expect @read(block) == page(cost, block) }
}

test "with no free sector, the dead bytes of a closed one are reused" {
  var volume = volume_of([[30, 30], [80], [50, 50]])
  volume.write(5, page(40, 5))
  expect volume.sector_of(5) == volume.sector_of(0)
  volume.expect_pages([30, 30, 80, 50, 50, 40])
}

test "an overwrite can use the room of the contents that it replaces" {
  var volume = volume_of([[30, 55], [50, 50]])
  volume.write(0, page(45))
  volume.expect_pages([45, 55, 50, 50])
  expect volume.space().free_bytes == 0
}

test "an overwrite that can't find room fails, and leaves the previous contents" {
  var volume = volume_of([[30, 55], [50, 50]])
  expect volume.write(0, page(46, 9)) fails NoRoom { needed_bytes: 46, free_bytes: 15 }
  expect volume.write(2, noise(9)) fails NoRoom { needed_bytes: 100, free_bytes: 15 }
  volume.expect_pages([30, 55, 50, 50])
  expect volume.space() == Space { used_bytes: 185, free_bytes: 15, free_sectors: 0 }
}

test "repacking frees the sectors that overwrites have left mostly dead" {
  var volume = new_volume(10)
  for block in 0..40 { volume.write(block, page(25, block)) }
  kept = List.filled_by(10, i => 4 * i + i % 4)
  for block in 0..40 {
    if not kept.has(block) { volume.write(block, zeros()) }
  }

  expect volume.space() == Space { used_bytes: 250, free_bytes: 750, free_sectors: 0 }
  expect volume.repack(max_sectors: 0) == 0 and volume.repack(max_sectors: 2) == 2
  expect volume.repack() == 5 and volume.repack() == 0
  expect volume.space() == Space { used_bytes: 250, free_bytes: 750, free_sectors: 7 }
  for block in kept { expect volume.read(block) == page(25, block) }
}

test "repacking leaves alone the sectors that are at least half live" {
  var volume = volume_of([[50], [25, 25], [50]])
  (reads, writes) = (volume.sector_reads(), volume.sector_writes())
  expect volume.repack() == 0
  expect volume.sector_reads() == reads and volume.sector_writes() == writes
}

test "repacking spreads a sector's fragments over the gaps in several others" {
  var volume = volume_of([[80], [20, 29], [71]])
  expect volume.repack() == 1
  expect volume.space() == Space { used_bytes: 200, free_bytes: 100, free_sectors: 1 }
  volume.expect_pages([80, 20, 29, 71])
}

test "a sector that can only be partly emptied keeps the rest" {
  var volume = volume_of([[80], [15, 30]])
  expect volume.repack() == 0
  volume.expect_pages([80, 15, 30])
}

test "a write empties the roomiest sector for a block that doesn't shrink" {
  var volume = volume_of([[55], [40], [20, 20, 20, 20, 20]])
  volume.write(7, noise(7))
  expect volume.read(7) == noise(7)
  volume.expect_pages([55, 40, 20, 20, 20, 20, 20])
}

test "a write moves no more fragments than it has to" {
  var volume = volume_of([[20, 20, 20], [75], [75]])
  volume.write(5, page(60, 5))
  expect [0, 1, 2].count(block => volume.sector_of(block) == volume.sector_of(5)) == 2
  volume.expect_pages([20, 20, 20, 75, 75, 60])
}

test "a block that grows can push its neighbor out" {
  var volume = volume_of([[60], [70, 30], [25, 25, 25, 25]])
  volume.write(1, noise(1))
  expect volume.read(1) == noise(1) and volume.read(2) == page(30, 2)
}

test "small fragments make way when the roomiest sectors' large ones can't" {
  var volume = volume_of([[51], [51], [20, 20, 20], [51]])
  volume.write(6, noise(6))
  expect volume.read(6) == noise(6)
  volume.expect_pages([51, 51, 20, 20, 20, 51])
}

test "a write that moves fragments and still fails loses nothing" {
  var volume = volume_of([[15, 45], [60], [50, 20]])
  expect volume.write(4, noise(4)) fails NoRoom { needed_bytes: 100, free_bytes: 110 }
  expect volume.sector_of(0) != volume.sector_of(1)
  volume.expect_pages([15, 45, 60, 50, 20])
}

// These two show where the search for room stops.
test "a refused write's moves can let a second try succeed" {
  var volume = volume_of([[15, 60], [30, 50], [50]])
  expect volume.write(0, noise(0)) fails NoRoom { needed_bytes: 100, free_bytes: 95 }
  volume.write(0, noise(0))
  expect volume.read(0) == noise(0)
}

test "a repack that frees nothing can still make way for a write" {
  var volume = volume_of([[20, 25], [40, 40], [60, 20]])
  var repacked = copy volume
  expect volume.write(0, noise(0)) fails NoRoom { needed_bytes: 100, free_bytes: 95 }

  expect repacked.repack() == 0
  repacked.write(0, noise(0))
  expect repacked.read(0) == noise(0)
}

test "a sector has enough slots to be filled with the smallest fragments" {
  (size, cost) = each((63, 8), (512, 9), (4096, 9))
  block_count = size / cost
  var volume = Volume.new(Options { block_count, sector_count: 1, block_size: size })
  for block in 0..block_count { volume.write(block, List.filled(size, u8(block % 255 + 1))) }
  expect volume.space().free_bytes == size % cost

  volume.write(0, List.filled(size, u8(1)))  // This moves every other fragment to a new slot.
  for block in 0..block_count {
    expect volume.read(block) == List.filled(size, u8(block % 255 + 1))
  }
}

test "the map has only the bits that the disk's shape needs" {
  // A sector of 10 takes 4 bits, a slot takes 4 and a size takes 7. There's one spare word.
  volume = Volume.new(Options { block_count: 640, sector_count: 10, block_size })
  expect volume.map_bytes() == 640 * 15 / 8 + 8
}
