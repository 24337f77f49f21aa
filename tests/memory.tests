// How much memory a volume takes, which no claim covers.

import volmap { Options, Volume }

test "a disk can be larger than memory, while little is on it" {
  var volume = Volume.new(Options { block_count: 1000, sector_count: 1 << 24, block_size: 1 << 16 })
  page = "Bicycle, hardly used".pad_end(1 << 16).into_bytes()
  volume.write(7, page)
  expect volume.read(7) == page
  expect volume.space().free_sectors == (1 << 24) - 1
}
