// The real volumes that tests share, and how they save and open one.

import volmap { Count, Options, Space, Volume }
import ./blocks { noise, padded, page, small_size, text_of }

// Saves a volume, and checks what every save promises of its pieces and of the volume's figures.
pub fn image_of(edit volume: Volume) -> List<u8> {
  (space, reads, writes) = (volume.space(), volume.sector_reads(), volume.sector_writes())
  var image = List<u8>()
  volume.save(piece => {
    expect 0 < piece.size <= 1 << 20
    image.extend(piece)
  })

  expect volume.space() == space and volume.sector_writes() == writes
  expect volume.sector_reads() <= reads + volume.options.sector_count - space.free_sectors
  image
}

pub fn opened(
  image: [u8],
  piece_size: Size = 1000,
  sector_count: Count? = none,
  block_count: Count? = none,
) -> Volume {
  var pieces = image.chunks(piece_size)
  Volume.open(() => copy try pieces.next(), sector_count, block_count)
}

pub fn space(used_bytes: Size, free_bytes: Size, free_sectors: Size) -> Space {
  Space { used_bytes, free_bytes, free_sectors }
}

pub fn empty_volume(sector_count: Int, fill_limit: Int = 100) -> Volume {
  Volume.new(Options { block_count: 20, sector_count, fill_limit })
}

pub fn small_volume(sector_count: Count, open_sectors: Count = 2) -> Volume {
  Volume.new(Options { block_count: 50, sector_count, block_size: small_size, open_sectors })
}

// Returns a small volume with no free sector. Each list is what one sector's blocks cost, and
// they're numbered in that order from 0. The sectors' other bytes are dead, and only the last one
// is open.
pub fn disk_of_pages(sectors: [List<Int>]) -> Volume {
  var volume = small_volume(sectors.size, open_sectors: 1), block = 0, filler = 49
  for costs in sectors {
    for cost in costs {
      volume.write(block, page(cost, block))
      block += 1
    }

    if costs.sum() < small_size {
      volume.write(filler, page(small_size - costs.sum()))
      filler -= 1
    }
  }

  for dead in block..50 { volume.discard(dead) }
  expect volume.space().free_sectors == 0
  volume
}

// Checks that the first blocks still have the pages that `disk_of_pages` gave them.
pub fn expect_pages(edit volume: Volume, costs: [Int]) {
  for block, cost in costs { expect volume.read(block) == page(cost, block) }
}

// Writes texts of these sizes to the first blocks, and then discards those of the `gone` sizes.
pub fn disk_of_texts(options: Options, sizes: [Int], gone: [Int]) -> Volume {
  var volume = Volume.new(options)
  for block, size in sizes { volume.write(block, text_of(size, block)) }
  for block, size in sizes {
    if gone.has(size) { volume.discard(block) }
  }

  volume
}

pub fn one_listing(fill_limit: Int = 100) -> Volume {
  var volume = Volume.new(Options { block_count: 1000, sector_count: 100, fill_limit })
  volume.write(7, padded("Bicycle, hardly used"))
  volume
}

// Its blocks wouldn't fit again if they were written in the order of their numbers.
pub fn tightly_packed() -> Volume {
  var volume = Volume.new(Options { block_count: 5, sector_count: 2 })
  for (block, size) in [(0, 989), (3, 3085), (1, 1989), (2, 2085)] {
    volume.write(block, text_of(size))
  }

  volume
}

pub fn mostly_discarded() -> Volume {
  var volume = Volume.new(Options { block_count: 100, sector_count: 50 })
  for block in 0..40 { volume.write(block, noise()) }
  for block in 0..40 {
    if not [5, 20, 39].has(block) { volume.discard(block) }
  }

  volume
}

pub fn full_of_noise() -> Volume {
  var volume = Volume.new(Options { block_count: 600, sector_count: 600 })
  for block in 0..600 { volume.write(block, noise()) }
  volume
}
