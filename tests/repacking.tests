// Which sectors repacking frees.

import volmap { Space }
import ./blocks { page, small_size, zeros }
import ./volumes { disk_of_pages, expect_pages, small_volume }

test "repacking frees the sectors that overwrites have left mostly dead" {
  var volume = small_volume(10)
  for block in 0..40 { volume.write(block, page(25, block)) }
  kept = List.filled_by(10, i => 4 * i + i % 4)
  for block in 0..40 {
    if not kept.has(block) { volume.write(block, zeros(small_size)) }
  }

  expect volume.space() == Space { used_bytes: 250, free_bytes: 750, free_sectors: 0 }
  expect volume.repack(max_sectors: 0) == 0 and volume.repack(max_sectors: 2) == 2
  expect volume.repack() == 5 and volume.repack() == 0
  expect volume.space() == Space { used_bytes: 250, free_bytes: 750, free_sectors: 7 }
  for block in kept { expect volume.read(block) == page(25, block) }
}

test "repacking leaves alone the sectors that are at least half live" {
  var volume = disk_of_pages([[50], [25, 25], [50]])
  (reads, writes) = (volume.sector_reads(), volume.sector_writes())
  expect volume.repack() == 0
  expect volume.sector_reads() == reads and volume.sector_writes() == writes
}

test "repacking spreads a sector's fragments over the gaps in several others" {
  var volume = disk_of_pages([[80], [20, 29], [71]])
  expect volume.repack() == 1
  expect volume.space() == Space { used_bytes: 200, free_bytes: 100, free_sectors: 1 }
  expect_pages(edit volume, [80, 20, 29, 71])
}

test "a sector that repacking can only partly empty keeps the rest" {
  var volume = disk_of_pages([[80], [15, 30]])
  expect volume.repack() == 0
  expect_pages(edit volume, [80, 15, 30])
}
