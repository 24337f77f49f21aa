// Which writes the fill limit refuses.

import random
import sim
import tasks
import volmap { NoRoom, NoSuchBlock, Options, OverLimit, Volume, WrongSize }
import ./blocks { noise, text_of, zeros }
import ./volumes { empty_volume, space }

test "a new listing is refused at the limit, and changes nothing" {
  var volume = empty_volume(sector_count: 10, fill_limit: 50)
  for block in 0..5 { volume.write(block, noise()) }
  expect volume.space() == space(20_480, 20_480, 5)

  counts = (volume.sector_reads(), volume.sector_writes())
  expect volume.write(5, text_of(89)) fails OverLimit { needed_bytes: 100, left_bytes: 0 }
  expect (volume.sector_reads(), volume.sector_writes()) == counts
  expect volume.space() == space(20_480, 20_480, 5) and volume.read(5) == zeros()

  volume.write(5, zeros())
  expect volume.write(20, noise()) fails NoSuchBlock { .. }
  expect volume.write(5, noise()[..4095]) fails WrongSize { .. }
}

test "the allowance is rounded down, and can be used to its last byte" {
  var volume = empty_volume(sector_count: 1, fill_limit: 30)
  expect volume.write(0, text_of(1218)) fails OverLimit { needed_bytes: 1229, left_bytes: 1228 }
  volume.write(0, text_of(1217))
  expect volume.space() == space(1228, 2868, 0)
}

test "an edit may pass the allowance, but a block that's zeros again is a new listing" {
  var volume = empty_volume(sector_count: 1, fill_limit: 30)
  volume.write(0, text_of(1217))
  volume.write(0, text_of(2989))
  expect volume.space() == space(3000, 1096, 0)
  expect volume.write(1, text_of(89)) fails OverLimit { needed_bytes: 100, left_bytes: 0 }

  if each(true, false) { volume.discard(0) } else { volume.write(0, zeros()) }
  expect volume.write(0, text_of(2989)) fails OverLimit { needed_bytes: 3000, left_bytes: 1228 }
}

test "the limit ranks before lack of room" {
  var volume = empty_volume(sector_count: 2, fill_limit: 90)
  for block in 0..2 { volume.write(block, text_of(2089)) }
  expect volume.write(2, text_of(2089)) fails NoRoom { needed_bytes: 2100, free_bytes: 3992 }
  expect volume.write(2, noise()) fails OverLimit { needed_bytes: 4096, left_bytes: 3172 }
}

test "with no limit, even a listing that's more than the free bytes lacks only room" {
  var volume = Volume.new(Options { block_count: 20, sector_count: 2 })
  expect volume.options.fill_limit == 100
  for block in 0..2 { volume.write(block, text_of(2089)) }
  expect volume.write(2, text_of(2089)) fails NoRoom { needed_bytes: 2100, free_bytes: 3992 }
  expect volume.write(2, noise()) fails NoRoom { needed_bytes: 4096, free_bytes: 3992 }
}

test "a tiny disk can have no allowance at all" {
  var volume =
    Volume.new(Options { block_count: 1, sector_count: 1, block_size: 1, fill_limit: 99 })
  expect volume.write(0, "a") fails OverLimit { needed_bytes: 1, left_bytes: 0 }
}

test "a limit that's out of range panics, as any such option does" {
  fill_limit = each(-1, 0, 101)
  sim.allow_panics(1)
  expect tasks.isolated(() => empty_volume(1, fill_limit).options) fails tasks.StopReport { .. }
}

test "the limit counts only bytes, so large pages can take every sector before it acts" {
  var volume = Volume.new(Options { block_count: 201, sector_count: 100, fill_limit: 87 })
  for block in 0..200 { volume.write(block, text_of(1400)) }
  expect volume.space() == space(282_200, 127_400, 0)
  expect volume.write(200, text_of(1400)) fails NoRoom { .. }
  for block in 0..200 {
    expect volume.write(block, text_of(2700)) fails NoRoom { .. }
  }
}

// The limit that README.md gives for pages that take from `smallest` to `largest` bytes.
fn advised_limit(smallest: Size, largest: Size) -> Int { 100 * (4096 / largest) * smallest / 4096 }

test "the limit that's advised for README.md's large pages lets every one of them be edited" {
  expect advised_limit(1411, 2711) == 34 and advised_limit(1411, 2011) == 68
  var volume = Volume.new(Options { block_count: 201, sector_count: 100, fill_limit: 34 })
  for block in 0..98 { volume.write(block, text_of(1400)) }
  expect volume.write(98, text_of(1400)) fails OverLimit { .. }
  for block in 0..98 { volume.write(block, text_of(2700)) }
}

test "the limit that's advised for pages of any sizes lets every one of them be edited" (
  seed: u32,
) {
  var rng = random.new(seed)
  smallest = rng.between(200, 3000)
  largest = rng.between(smallest, rng.between(smallest, 4000))
  fill_limit = advised_limit(smallest, largest)
  var volume = Volume.new(Options { block_count: 200, sector_count: 8, fill_limit })

  // The smallest pages let the most listings in.
  var listings = 0
  loop {
    volume.write(listings, text_of(smallest - 11)) catch OverLimit(_) { break }
    listings += 1
  }

  for block in 0..listings {
    volume.write(block, text_of(rng.between(smallest, largest) - 11))
  }

  for block in 0..listings { volume.write(block, text_of(largest - 11)) }
}
