// Opening an image with other counts than it was saved with.

import volmap { Damaged, NoSuchBlock, Options, TooSmall, Volume }
import ./plain_image { PlainImage, header_numbers, image_of, opened }
import ./samples { mostly_discarded, noise, space, tightly_packed, zeros }

test "a full disk can grow, and added blocks are zeros" {
  var saved = tightly_packed()
  var volume = opened(image_of(edit saved), sector_count: 3, block_count: 10)
  expect volume.options == Options { block_count: 10, sector_count: 3 }
  expect volume.space() == space(8192, 4096, 1) and volume.read(9) == zeros()
  volume.write(9, noise())
  expect volume.space() == space(12_288, 0, 0) and volume.read(9) == noise()
}

test "a volume can shrink to its least counts" {
  var saved = mostly_discarded()
  var volume = opened(image_of(edit saved), sector_count: 3, block_count: 40)
  expect volume.space() == space(12_288, 0, 0)
  for block in [5, 20, 39] { expect volume.read(block) == noise() }
  expect volume.read(40) fails NoSuchBlock { .. }
}

test "a count that isn't given is the saved one" {
  var saved = mostly_discarded()
  image = image_of(edit saved)
  expect opened(image, sector_count: 3).options == Options { block_count: 100, sector_count: 3 }
  expect opened(image, block_count: 40).options == Options { block_count: 40, sector_count: 50 }
}

test "smaller counts are refused, with both of the least that would do" {
  var saved = mostly_discarded()
  image = image_of(edit saved)
  refusal = TooSmall { least_sector_count: 3, least_block_count: 40 }
  expect opened(image, sector_count: 2) fails TooSmall(found) and found == refusal
  expect opened(image, block_count: 39) fails TooSmall(found) and found == refusal
  expect opened(image, sector_count: 1, block_count: 1) fails TooSmall(found) and found == refusal
  expect "{refusal}" == "the image needs at least 3 sectors and 40 blocks"
}

test "a damaged image is refused as damaged, even if the counts are too small as well" {
  var saved = mostly_discarded(), image = image_of(edit saved)
  image[5000] ^= 1
  expect opened(image, sector_count: 2) fails Damaged {}
}

test "an empty volume opens with one sector and one block" {
  var saved = Volume.new(Options { block_count: 1_000_000, sector_count: 1_000_000 })
  expect opened(image_of(edit saved), sector_count: 1, block_count: 1).space() == space(0, 4096, 1)
}

test "a volume that's too large for this machine can be opened smaller" {
  largest = Options { block_count: 1 << 32, sector_count: 1 << 32, block_size: 1 << 16 }
  image = PlainImage { numbers: header_numbers(largest, 0, 0) }.bytes()
  expect opened(image, sector_count: 1, block_count: 1).space() == space(0, 1 << 16, 1)
}
