// Writes that have room once one other block's fragment has moved.

import random
import volmap { NoRoom, Options, OverLimit, Space, Volume }
import ./blocks { text_of, zeros }
import ./plain_image { PlainImage }
import ./volumes { image_of, opened, space }

// Writes texts of these sizes to the first blocks, and then discards those of the `gone` sizes.
fn volume_with(options: Options, sizes: [Int], gone: [Int]) -> Volume {
  var volume = Volume.new(options)
  for block, size in sizes { volume.write(block, text_of(size, block)) }
  for block, size in sizes {
    if gone.has(size) { volume.discard(block) }
  }

  volume
}

fn three_sectors(gone: [Int]) -> Volume {
  sizes = [1979, 1979, 105, 2139, 1935, 1989, 189, 1885]
  volume_with(Options { block_count: 20, sector_count: 3 }, sizes, gone)
}

fn expect_only_change(edit volume: Volume, take was: Volume, block: Size, contents: [u8]) {
  for other in 0..volume.options.block_count {
    expect volume.read(other) == if other == block { contents } else { was.read(other) }
  }
}

fn expect_write(edit volume: Volume, block: Size, contents: [u8]) {
  was = copy volume
  volume.write(block, contents)
  expect_only_change(edit volume, was, block, contents)
}

test "a new listing gets the room that one move makes, to its last byte" {
  var volume = three_sectors([105, 1935, 1885])
  expect volume.space() == space(8330, 3958, 0)
  (size, after) = each((1989, space(10_330, 1958, 0)), (2085, space(10_426, 1862, 0)))
  expect_write(edit volume, 8, text_of(size))
  expect volume.space() == after
}

test "a byte more is refused" {
  was = three_sectors([105, 1935, 1885])
  var volume = copy was
  (size, needed_bytes) = each((2086, 2097), (2096, 2107))
  expect volume.write(8, text_of(size)) fails NoRoom(refusal)
    and refusal == NoRoom { needed_bytes, free_bytes: 3958 }
  expect_only_change(edit volume, was, 8, zeros())
}

test "an edit gets that room too, even on a volume that has just been opened" {
  var volume = three_sectors([1935, 1885])
  if each(false, true) { volume = opened(image_of(edit volume)) }
  expect_write(edit volume, 2, text_of(1989))
  expect volume.space() == space(10_330, 1958, 0)
}

test "so does a listing on a disk that's 54% full" {
  var sizes: List<Int> = [1979, 1979, 105, 2139, 1935]
  for _ in 0..998 { sizes.extend([1989, 189, 1885]) }
  options = Options { block_count: 3000, sector_count: 1000 }
  var volume = volume_with(options, sizes, [105, 1935, 1885])
  expect_write(edit volume, 2999, text_of(1989))
  expect volume.space() == space(2_203_730, 1_892_270, 0)
}

test "an edit moves the smallest fragment that would do" {
  var volume =
    volume_with(Options { block_count: 20, sector_count: 2 }, [989, 289, 489, 2285, 3085], [])
  (size, after, sectors) = each<(Size, Space, List<List<Size>>)>(
    (1189, space(7392, 800, 0), [[0, 2, 3], [1, 4]]),
    (1389, space(7592, 600, 0), [[0, 1, 3], [2, 4]]),
  )

  expect_write(edit volume, 0, text_of(size))
  expect volume.space() == after
  expect PlainImage.parse(image_of(edit volume)).sectors().map(blocks => blocks.sorted()) == sectors
}

fn four_halves(fill_limit: Int) -> Volume {
  options = Options { block_count: 20, sector_count: 2, fill_limit }
  volume_with(options, [1989, 1889, 2089, 1685], [])
}

test "a fragment can't move into the room of a block's old contents until they're discarded" {
  var volume = four_halves(fill_limit: 100)
  expect volume.write(0, text_of(2289)) fails NoRoom { needed_bytes: 2300, free_bytes: 496 }
  volume.discard(0)
  expect_write(edit volume, 0, text_of(2289))
  expect volume.space() == space(7996, 196, 0)
}

test "a listing that the limit refuses moves nothing, though one move would make room" {
  var volume = four_halves(fill_limit: 96)
  volume.discard(0)
  image = image_of(edit volume)
  counts = (volume.sector_reads(), volume.sector_writes())
  expect volume.write(0, text_of(2289)) fails OverLimit { needed_bytes: 2300, left_bytes: 2168 }
  expect (volume.sector_reads(), volume.sector_writes()) == counts
  expect image_of(edit volume) == image
}

// Each sector has 1,274 bytes of room, which is too little for any of the fragments.
fn crowded(sector_count: Size) -> Volume {
  options = Options { block_count: 2 * sector_count + 1, sector_count }
  volume_with(options, List.filled(2 * sector_count, 1400), [])
}

test "refusals don't read a sector again until it changes, whatever their sizes are" {
  var volume = crowded(1000)
  expect volume.write(2000, text_of(1400)) fails NoRoom { .. }
  expect volume.sector_reads() <= 1000 + 2

  // Each round changes one sector, which some later refusal reads, and its drains read two.
  var refusal_reads = 0
  for round in 0..100 {
    volume.write(20 * round, text_of(1400 + round))
    reads = volume.sector_reads()
    expect volume.write(2000, text_of(1300 + 997 * round % 2700)) fails NoRoom { .. }
    refusal_reads += volume.sector_reads() - reads
    expect refusal_reads <= 3 * (round + 1)
  }
}

test "nor when discards keep making room for their fragments, and new listings take it" {
  var volume = crowded(1000)
  expect volume.write(2000, text_of(1400)) fails NoRoom { .. }
  reads = volume.sector_reads()
  for block in 0..100 {
    volume.discard(block)
    expect volume.write(2000, text_of(2700)) fails NoRoom { .. }
    volume.write(block, text_of(1400))
    expect volume.write(2000, text_of(1400)) fails NoRoom { .. }
  }

  // Each refusal reads the sector that changed and drains two, and the listing may reopen one.
  expect volume.sector_reads() - reads <= 100 * 7
}

test "a sector that was ruled out is tried again once another has room for its fragment" {
  var volume = crowded(40)
  expect volume.write(80, text_of(1400)) fails NoRoom { .. }

  // The two fragments of this one's sector then leave 1,411 bytes, and neither fits elsewhere.
  block = each(0, 40, 78)
  for shrunk, size in [1331, 1332] { volume.write(block + shrunk, text_of(size)) }
  expect_write(edit volume, 80, text_of(2674))
}

// Tries every move, on the disk that the volume's image shows. It knows nothing of the search.
fn one_move_would_do(take volume: Volume, block: Size, needed_bytes: Size) -> Bool {
  size = volume.options.block_size
  image = PlainImage.parse(image_of(edit volume))
  costs = Map.of(image.records, record => (record.block, min(record.stored.size + 6, size)))
  sectors = image.sectors()
  rooms = sectors.map(blocks => size - blocks.sum(other => costs[other]))
  for source, blocks in sectors {
    room = rooms[source] + if blocks.has(block) { costs[block] } else { 0 }
    for moved in blocks {
      if moved == block or room + costs[moved] < needed_bytes { continue }
      for target in 0..rooms.size {
        if target != source and costs[moved] <= rooms[target] { return true }
      }
    }
  }

  false
}

// Some runs have only a few sizes, so that there are ties and exact fits.
test "no write is refused if any one move would make room" (seed: u32) {
  var rng = random.new(seed)
  (sector_count, open_sectors) = (rng.between(2, 40), rng.between(1, 4))
  block_count = 4 * sector_count
  var volume = Volume.new(Options { block_count, sector_count, block_size: 128, open_sectors })
  sizes = List.filled_by(rng.between(2, 40), _ => rng.between(1, 128))
  for _ in 0..400 {
    block = rng.below(block_count)
    if rng.below(10) == 0 {
      volume.discard(block)
      continue
    }

    was = copy volume
    page = rng.bytes(sizes[rng.below(sizes.size)]) + [u8(' '); 128]
    volume.write(block, page[..128]) catch NoRoom(refusal) {
      expect not one_move_would_do(was, block, refusal.needed_bytes)
    }
  }
}
