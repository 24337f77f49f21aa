// The blocks and volumes that the tests of images and of the fill limit share.

import volmap { Options, Space, Volume }

pub fn zeros() -> List<u8> { List.filled(4096, u8(0)) }
pub fn noise() -> List<u8> { List.filled_by(4096, i => u8(i % 251)) }
pub fn padded(text: Str) -> List<u8> { text.pad_end(4096).into_bytes() }

// Returns this many bytes with no runs, and then padding. At the sizes used, that takes 11 more.
pub fn text_of(size: Size, seed: Size = 0) -> List<u8> {
  List.filled_by(4096, i => if i < size { u8('a' + (seed + i) % 26) } else { ' ' })
}

pub fn space(used_bytes: Size, free_bytes: Size, free_sectors: Size) -> Space {
  Space { used_bytes, free_bytes, free_sectors }
}

pub fn one_listing(fill_limit: Int = 100) -> Volume {
  var volume = Volume.new(Options { block_count: 1000, sector_count: 100, fill_limit })
  volume.write(7, padded("Bicycle, hardly used"))
  volume
}

// Its blocks wouldn't fit again if they were written in the order of their numbers.
pub fn tightly_packed() -> Volume {
  var volume = Volume.new(Options { block_count: 5, sector_count: 2 })
  for (block, size) in [(0, 989), (3, 3085), (1, 1989), (2, 2085)] {
    volume.write(block, text_of(size))
  }

  volume
}

pub fn mostly_discarded() -> Volume {
  var volume = Volume.new(Options { block_count: 100, sector_count: 50 })
  for block in 0..40 { volume.write(block, noise()) }
  for block in 0..40 {
    if not [5, 20, 39].has(block) { volume.discard(block) }
  }

  volume
}

pub fn full_of_noise() -> Volume {
  var volume = Volume.new(Options { block_count: 600, sector_count: 600 })
  for block in 0..600 { volume.write(block, noise()) }
  volume
}

pub fn limited(sector_count: Int, fill_limit: Int) -> Volume {
  Volume.new(Options { block_count: 20, sector_count, fill_limit })
}
