// How a write finds room on a disk with no free sector, and when it's refused.

import random
import volmap { NoRoom, Options, OverLimit, Space, Volume }
import ./blocks { page, text_of, whole_page, zeros }
import ./plain_image { PlainImage }
import ./volumes { disk_of_pages, disk_of_texts, expect_pages, image_of, opened, space }

// Returns the blocks of each sector in use. It saves a copy, so the volume's counts don't change.
fn sectors_of(take volume: Volume) -> List<List<Size>> {
  PlainImage.parse(image_of(edit volume)).sectors()
}

fn share_a_sector(volume: Volume, first: Size, second: Size) -> Bool {
  sectors_of(volume).any(blocks => blocks.has(first) and blocks.has(second))
}

test "with no free sector, the dead bytes of a closed one are reused" {
  var volume = disk_of_pages([[30, 30], [80], [50, 50]])
  volume.write(5, page(40, 5))
  expect share_a_sector(volume, 5, 0)
  expect_pages(edit volume, [30, 30, 80, 50, 50, 40])
}

test "an overwrite can use the room of the contents that it replaces" {
  var volume = disk_of_pages([[30, 55], [50, 50]])
  volume.write(0, page(45))
  expect_pages(edit volume, [45, 55, 50, 50])
  expect volume.space().free_bytes == 0
}

test "an overwrite that can't find room fails, and leaves the previous contents" {
  var volume = disk_of_pages([[30, 55], [50, 50]])
  expect volume.write(0, page(46, 9)) fails NoRoom { needed_bytes: 46, free_bytes: 15 }
  expect volume.write(2, whole_page(9)) fails NoRoom { needed_bytes: 100, free_bytes: 15 }
  expect_pages(edit volume, [30, 55, 50, 50])
  expect volume.space() == Space { used_bytes: 185, free_bytes: 15, free_sectors: 0 }
}

test "a write empties the roomiest sector for a block that doesn't shrink" {
  var volume = disk_of_pages([[55], [40], [20, 20, 20, 20, 20]])
  volume.write(7, whole_page(7))
  expect volume.read(7) == whole_page(7)
  expect_pages(edit volume, [55, 40, 20, 20, 20, 20, 20])
}

test "a write moves no more fragments than it has to" {
  var volume = disk_of_pages([[20, 20, 20], [75], [75]])
  volume.write(5, page(60, 5))
  expect [0, 1, 2].count(block => share_a_sector(volume, block, 5)) == 2
  expect_pages(edit volume, [20, 20, 20, 75, 75, 60])
}

test "a block that grows can push its neighbor out" {
  var volume = disk_of_pages([[60], [70, 30], [25, 25, 25, 25]])
  volume.write(1, whole_page(1))
  expect volume.read(1) == whole_page(1) and volume.read(2) == page(30, 2)
}

test "small fragments make way when the roomiest sectors' large ones can't" {
  var volume = disk_of_pages([[51], [51], [20, 20, 20], [51]])
  volume.write(6, whole_page(6))
  expect volume.read(6) == whole_page(6)
  expect_pages(edit volume, [51, 51, 20, 20, 20, 51])
}

test "a write that moves fragments and still fails loses nothing" {
  var volume = disk_of_pages([[15, 45], [60], [50, 20]])
  expect volume.write(4, whole_page(4)) fails NoRoom { needed_bytes: 100, free_bytes: 110 }
  expect not share_a_sector(volume, 0, 1)
  expect_pages(edit volume, [15, 45, 60, 50, 20])
}

// These two show where the search for room stops.
test "a refused write's moves can let a second try succeed" {
  var volume = disk_of_pages([[15, 60], [30, 50], [50]])
  expect volume.write(0, whole_page(0)) fails NoRoom { needed_bytes: 100, free_bytes: 95 }
  volume.write(0, whole_page(0))
  expect volume.read(0) == whole_page(0)
}

test "a repack that frees nothing can still make way for a write" {
  var volume = disk_of_pages([[20, 25], [40, 40], [60, 20]])
  var repacked = copy volume
  expect volume.write(0, whole_page(0)) fails NoRoom { needed_bytes: 100, free_bytes: 95 }

  expect repacked.repack() == 0
  repacked.write(0, whole_page(0))
  expect repacked.read(0) == whole_page(0)
}

fn three_sectors(gone: [Int]) -> Volume {
  sizes = [1979, 1979, 105, 2139, 1935, 1989, 189, 1885]
  disk_of_texts(Options { block_count: 20, sector_count: 3 }, sizes, gone)
}

fn expect_only_change(edit volume: Volume, take was: Volume, block: Size, contents: [u8]) {
  for other in 0..volume.options.block_count {
    expect volume.read(other) == if other == block { contents } else { was.read(other) }
  }
}

fn expect_write(edit volume: Volume, block: Size, contents: [u8]) {
  was = copy volume
  volume.write(block, contents)
  expect_only_change(edit volume, was, block, contents)
}

test "a new listing gets the room that one move makes, to its last byte" {
  var volume = three_sectors([105, 1935, 1885])
  expect volume.space() == space(8330, 3958, 0)
  (size, after) = each((1989, space(10_330, 1958, 0)), (2085, space(10_426, 1862, 0)))
  expect_write(edit volume, 8, text_of(size))
  expect volume.space() == after
}

test "a new listing that needs more room than one move makes is refused, even by a byte" {
  was = three_sectors([105, 1935, 1885])
  var volume = copy was
  (size, needed_bytes) = each((2086, 2097), (2096, 2107))
  expect volume.write(8, text_of(size)) fails NoRoom(refusal)
    and refusal == NoRoom { needed_bytes, free_bytes: 3958 }
  expect_only_change(edit volume, was, 8, zeros())
}

test "an edit gets the room that one move makes, even on a volume that has just been opened" {
  var volume = three_sectors([1935, 1885])
  if each(false, true) { volume = opened(image_of(edit volume)) }
  expect_write(edit volume, 2, text_of(1989))
  expect volume.space() == space(10_330, 1958, 0)
}

test "a new listing gets the room that one move makes on a large disk that's 54% full" {
  var sizes: List<Int> = [1979, 1979, 105, 2139, 1935]
  for _ in 0..998 { sizes.extend([1989, 189, 1885]) }
  options = Options { block_count: 3000, sector_count: 1000 }
  var volume = disk_of_texts(options, sizes, [105, 1935, 1885])
  expect_write(edit volume, 2999, text_of(1989))
  expect volume.space() == space(2_203_730, 1_892_270, 0)
}

test "an edit moves the smallest fragment that would do" {
  var volume =
    disk_of_texts(Options { block_count: 20, sector_count: 2 }, [989, 289, 489, 2285, 3085], [])
  (size, after, sectors) = each<(Size, Space, List<List<Size>>)>(
    (1189, space(7392, 800, 0), [[0, 2, 3], [1, 4]]),
    (1389, space(7592, 600, 0), [[0, 1, 3], [2, 4]]),
  )

  expect_write(edit volume, 0, text_of(size))
  expect volume.space() == after
  expect sectors_of(volume).map(blocks => blocks.sorted()) == sectors
}

fn four_halves(fill_limit: Int) -> Volume {
  options = Options { block_count: 20, sector_count: 2, fill_limit }
  disk_of_texts(options, [1989, 1889, 2089, 1685], [])
}

test "a fragment can't move into the room of a block's old contents until they're discarded" {
  var volume = four_halves(fill_limit: 100)
  expect volume.write(0, text_of(2289)) fails NoRoom { needed_bytes: 2300, free_bytes: 496 }
  volume.discard(0)
  expect_write(edit volume, 0, text_of(2289))
  expect volume.space() == space(7996, 196, 0)
}

test "a listing that the limit refuses moves nothing, though one move would make room" {
  var volume = four_halves(fill_limit: 96)
  volume.discard(0)
  image = image_of(edit volume)
  counts = (volume.sector_reads(), volume.sector_writes())
  expect volume.write(0, text_of(2289)) fails OverLimit { needed_bytes: 2300, left_bytes: 2168 }
  expect (volume.sector_reads(), volume.sector_writes()) == counts
  expect image_of(edit volume) == image
}

// Each sector has 1,274 bytes of room, which is too little for any of the fragments.
fn crowded(sector_count: Size) -> Volume {
  options = Options { block_count: 2 * sector_count + 1, sector_count }
  disk_of_texts(options, List.filled(2 * sector_count, 1400), [])
}

test "refusals don't read a sector again until it changes, whatever their sizes are" {
  var volume = crowded(1000)
  expect volume.write(2000, text_of(1400)) fails NoRoom { .. }
  expect volume.sector_reads() <= 1000 + 2

  // Each round changes one sector, which some later refusal reads, and its drains read two.
  var refusal_reads = 0
  for round in 0..100 {
    volume.write(20 * round, text_of(1400 + round))
    reads = volume.sector_reads()
    expect volume.write(2000, text_of(1300 + 997 * round % 2700)) fails NoRoom { .. }
    refusal_reads += volume.sector_reads() - reads
    expect refusal_reads <= 3 * (round + 1)
  }
}

test "refusals read few sectors while discards keep making room and new listings take it" {
  var volume = crowded(1000)
  expect volume.write(2000, text_of(1400)) fails NoRoom { .. }
  reads = volume.sector_reads()
  for block in 0..100 {
    volume.discard(block)
    expect volume.write(2000, text_of(2700)) fails NoRoom { .. }
    volume.write(block, text_of(1400))
    expect volume.write(2000, text_of(1400)) fails NoRoom { .. }
  }

  // Each refusal reads the sector that changed and drains two, and the listing may reopen one.
  expect volume.sector_reads() - reads <= 100 * 7
}

test "a sector that was ruled out is tried again once another has room for its fragment" {
  var volume = crowded(40)
  expect volume.write(80, text_of(1400)) fails NoRoom { .. }

  // The two fragments of this one's sector then leave 1,411 bytes, and neither fits elsewhere.
  block = each(0, 40, 78)
  for shrunk, size in [1331, 1332] { volume.write(block + shrunk, text_of(size)) }
  expect_write(edit volume, 80, text_of(2674))
}

// Tries every move, on the disk that the volume's image shows. It knows nothing of the search.
fn one_move_would_do(take volume: Volume, block: Size, needed_bytes: Size) -> Bool {
  size = volume.options.block_size
  image = PlainImage.parse(image_of(edit volume))
  costs = Map.of(image.records, record => (record.block, min(record.stored.size + 6, size)))
  sectors = image.sectors()
  rooms = sectors.map(blocks => size - blocks.sum(other => costs[other]))
  for source, blocks in sectors {
    room = rooms[source] + if blocks.has(block) { costs[block] } else { 0 }
    for moved in blocks {
      if moved == block or room + costs[moved] < needed_bytes { continue }
      for target in 0..rooms.size {
        if target != source and costs[moved] <= rooms[target] { return true }
      }
    }
  }

  false
}

// Some runs have only a few sizes, so that there are ties and exact fits.
test "no write is refused if any one move would make room" (seed: u32) {
  var rng = random.new(seed)
  (sector_count, open_sectors) = (rng.between(2, 40), rng.between(1, 4))
  block_count = 4 * sector_count
  var volume = Volume.new(Options { block_count, sector_count, block_size: 128, open_sectors })
  sizes = List.filled_by(rng.between(2, 40), _ => rng.between(1, 128))
  for _ in 0..400 {
    block = rng.below(block_count)
    if rng.below(10) == 0 {
      volume.discard(block)
      continue
    }

    was = copy volume
    contents = rng.bytes(sizes[rng.below(sizes.size)]) + [u8(' '); 128]
    volume.write(block, contents[..128]) catch NoRoom(refusal) {
      expect not one_move_would_do(was, block, refusal.needed_bytes)
    }
  }
}
