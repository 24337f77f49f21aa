const block_size = 100

fn new_volume(sector_count: Count) -> Volume {
  Volume.new(Options { block_count: 50, sector_count, block_size })
}

fn zeros() -> List<u8> { List.filled(block_size, u8(0)) }

// Returns a block that has no runs. Each seed gives a different one.
fn noise(seed: Int) -> List<u8> { List.filled_by(block_size, i => u8((seed + i) % 251 + 1)) }

test "a block reads as zeros until it's written, and after it's discarded" {
  var volume = new_volume(1)
  expect volume.read(49) == zeros()
  volume.write(49, noise(1))
  expect volume.read(49) == noise(1) and volume.read(48) == zeros()

  volume.discard(49)
  var buffer = noise(2)
  volume.read_into(49, edit buffer)
  expect buffer == zeros()
  expect volume.space() == Space { used_bytes: 0, free_bytes: 100, free_sectors: 1 }
}

test "a block that doesn't shrink is stored as it is, and takes one read" {
  var volume = new_volume(2)
  volume.write(7, noise(1))
  expect volume.space() == Space { used_bytes: 100, free_bytes: 100, free_sectors: 1 }
  expect volume.read(7) == noise(1)
  expect volume.sector_reads() == 1 and volume.sector_writes() == 1

  var disk = copy volume.store.disk
  disk.read(0, sector => { expect sector == noise(1) })
}

test "a full disk refuses a new block, but not an overwrite of the same size" {
  var volume = new_volume(1)
  volume.write(0, noise(1))
  expect volume.write(1, noise(2)) fails NoRoom { needed_bytes: 100, free_bytes: 0 }
  expect volume.read(0) == noise(1) and volume.read(1) == zeros()
  volume.write(0, noise(3))
  expect volume.read(0) == noise(3)
}

test "a block number outside the volume is refused" {
  var volume = new_volume(1), buffer = zeros()
  block = each(-1, 50, Int.min_value(), Int.max_value())
  expect volume.read(block) fails NoSuchBlock { .. }
  expect volume.read_into(block, edit buffer) fails NoSuchBlock { .. }
  expect volume.write(block, noise(1)) fails NoSuchBlock { .. }
  expect volume.discard(block) fails NoSuchBlock { .. }
}

test "contents or a buffer of the wrong size are refused" {
  var volume = new_volume(1), buffer = List.filled(each(0, 99, 101), u8(1))
  volume.write(0, noise(1))
  expect volume.write(0, buffer) fails WrongSize { .. }
  expect volume.read_into(0, edit buffer) fails WrongSize { .. }
  expect volume.read(0) == noise(1)
}

test "each failure says what went wrong" {
  expect "{NoSuchBlock { block: 9, block_count: 4 }}" == "there's no block 9 in a volume of 4"
  expect "{WrongSize { size: 3, block_size: 512 }}" == "a block has 512 bytes, and not 3"
  expect "{NoRoom { needed_bytes: 70, free_bytes: 90 }}"
    == "no sector has room for 70 bytes (90 are free on the whole disk)"
}
