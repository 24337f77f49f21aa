import ./tests/blocks { page, small_size, whole_page, zeros }
import ./tests/volumes { small_volume }

fn Volume.sector_of(self, block: Size) -> Size? { @store.map.get(block)?.sector }

test "a block reads as zeros until it's written, and after it's discarded" {
  var volume = small_volume(1)
  expect volume.read(49) == zeros(small_size)
  volume.write(49, whole_page(1))
  expect volume.read(49) == whole_page(1) and volume.read(48) == zeros(small_size)

  volume.discard(49)
  var buffer = whole_page(2)
  volume.read_into(49, edit buffer)
  expect buffer == zeros(small_size)
  expect volume.space() == Space { used_bytes: 0, free_bytes: 100, free_sectors: 1 }
}

test "a read owes nothing to the padding of the one before, or to what its buffer held" {
  size = each(300, max_early_fill, max_early_fill + 1)
  var volume = Volume.new(Options { block_count: 5, sector_count: 5, block_size: size })
  blocks = [
    List.filled(size, u8(0)),
    whole_page(1) + List.filled(size - 100, u8(0)),
    whole_page(2) + List.filled(size - 100, u8(' ')),
    List.filled(size - 100, u8(' ')) + whole_page(3),
    List.filled_by(size, i => u8(i % 251)),
  ]

  for block, contents in blocks { volume.write(block, contents) }
  for first in 0..5 {
    for second in 0..5 {
      var buffer = List.filled(size, u8(7))
      volume.read_into(first, edit buffer)
      expect buffer == blocks[first] and volume.read(second) == blocks[second]
    }
  }
}

test "a block that doesn't shrink is stored as it is, and takes one read" {
  var volume = small_volume(2)
  volume.write(7, whole_page(1))
  expect volume.space() == Space { used_bytes: 100, free_bytes: 100, free_sectors: 1 }
  expect volume.read(7) == whole_page(1)
  expect volume.sector_reads() == 1 and volume.sector_writes() == 1

  var disk = copy volume.store.disk
  disk.read(0, sector => { expect sector == whole_page(1) })
}

test "a full disk refuses a new block, but not an overwrite of the same size" {
  var volume = small_volume(1)
  volume.write(0, whole_page(1))
  expect volume.write(1, whole_page(2)) fails NoRoom { needed_bytes: 100, free_bytes: 0 }
  expect volume.read(0) == whole_page(1) and volume.read(1) == zeros(small_size)
  volume.write(0, whole_page(3))
  expect volume.read(0) == whole_page(3)
}

test "a block number outside the volume is refused" {
  var volume = small_volume(1), buffer = zeros(small_size)
  block = each(-1, 50, Int.min_value(), Int.max_value())
  expect volume.read(block) fails NoSuchBlock { .. }
  expect volume.read_into(block, edit buffer) fails NoSuchBlock { .. }
  expect volume.write(block, whole_page(1)) fails NoSuchBlock { .. }
  expect volume.discard(block) fails NoSuchBlock { .. }
}

test "contents or a buffer of the wrong size are refused" {
  var volume = small_volume(1), buffer = List.filled(each(0, 99, 101), u8(1))
  volume.write(0, whole_page(1))
  expect volume.write(0, buffer) fails WrongSize { .. }
  expect volume.read_into(0, edit buffer) fails WrongSize { .. }
  expect volume.read(0) == whole_page(1)
}

test "each failure says what went wrong" {
  expect "{NoSuchBlock { block: 9, block_count: 4 }}" == "there's no block 9 in a volume of 4"
  expect "{WrongSize { size: 3, block_size: 512 }}" == "a block has 512 bytes, and not 3"
  expect "{OverLimit { needed_bytes: 70, left_bytes: 20 }}"
    == "a new listing needs 70 bytes, and the fill limit leaves 20"
  expect "{NoRoom { needed_bytes: 70, free_bytes: 90 }}"
    == "no sector has room for 70 bytes (90 are free on the whole disk)"
}

test "fragments share a sector, which they can fill to its last byte" {
  var volume = small_volume(2)
  costs = [11, 40, 49]
  for block, cost in costs { volume.write(block, page(cost, block)) }
  expect volume.space() == Space { used_bytes: 100, free_bytes: 100, free_sectors: 1 }
  for block, cost in costs { expect volume.read(block) == page(cost, block) }
}

test "a block is only stored as a fragment if that saves room" {
  var volume = small_volume(1)
  cost = each(98..=105)
  volume.write(0, page(cost))
  expect volume.space().used_bytes == min(cost, 100)
  expect volume.store.map.get(0)?.size == if cost < 100 { cost - 6 } else { 100 }
  expect volume.read(0) == page(cost)
}

test "a block of zeros takes no room, even on a full disk" {
  var volume = small_volume(1)
  volume.write(0, whole_page(1))
  volume.write(1, zeros(small_size))
  volume.write(0, zeros(small_size))
  expect volume.read(0) == zeros(small_size) and volume.space().free_sectors == 1
}

test "a block with one byte that isn't zero is kept, wherever that is" {
  var volume = small_volume(1)
  for at in 0..volume.options.block_size {
    var contents = zeros(small_size)
    contents[at] = 1
    volume.write(0, contents)
    expect volume.read(0) == contents
  }
}

test "a fragment goes to the open sector that it fits most tightly" {
  var volume = small_volume(4, open_sectors: 3)
  for block, cost in [60, 80, 70] { volume.write(block, page(cost)) }
  (cost, neighbor) = each((11, 1), (20, 1), (21, 2), (30, 2), (31, 0), (40, 0))
  volume.write(3, page(cost))
  expect volume.sector_of(3) == volume.sector_of(neighbor)
}

test "the fullest open sector is closed to make way, and then takes one read" {
  var volume = small_volume(3)
  costs = [60, 80, 70]
  for block, cost in costs { volume.write(block, page(cost)) }
  expect volume.sector_writes() == 1
  expect volume.read(0) == page(60) and volume.read(2) == page(70) and volume.sector_reads() == 0
  expect volume.read(1) == page(80) and volume.sector_reads() == 1
}

test "overwrites in an open sector reuse its dead bytes" {
  var volume = small_volume(2)
  volume.write(0, page(30))
  for seed in 1..20 { volume.write(1, page(50 + seed, seed)) }
  expect volume.read(0) == page(30) and volume.read(1) == page(69, 19)
  expect volume.space() == Space { used_bytes: 99, free_bytes: 101, free_sectors: 1 }
}

test "a sector has enough slots to be filled with the smallest fragments" {
  (size, cost) = each((63, 8), (512, 9), (4096, 9))
  block_count = size / cost
  var volume = Volume.new(Options { block_count, sector_count: 1, block_size: size })
  for block in 0..block_count { volume.write(block, List.filled(size, u8(block % 255 + 1))) }
  expect volume.space().free_bytes == size % cost

  volume.write(0, List.filled(size, u8(1)))  // This moves every other fragment to a new slot.
  for block in 0..block_count {
    expect volume.read(block) == List.filled(size, u8(block % 255 + 1))
  }
}

test "the map has only the bits that the disk's shape needs" {
  // A sector of 10 takes 4 bits, a slot takes 4 and a size takes 7. There's one spare word.
  volume = Volume.new(Options { block_count: 640, sector_count: 10, block_size: small_size })
  expect volume.map_bytes() == 640 * 15 / 8 + 8
}
