// Opening an image with other counts than it was saved with.

import volmap { Count, Damaged, ImageInfo, NoSuchBlock, Options, OverLimit, TooSmall, Volume }
import ./blocks { noise, text_of, zeros }
import ./plain_image { PlainImage, header_numbers }
import ./volumes { empty_volume, image_of, mostly_discarded, opened, space, tightly_packed }

test "a full disk can grow, and added blocks are zeros" {
  var saved = tightly_packed()
  var volume = opened(image_of(edit saved), sector_count: 3, block_count: 10)
  expect volume.options == Options { block_count: 10, sector_count: 3 }
  expect volume.space() == space(8192, 4096, 1) and volume.read(9) == zeros()
  volume.write(9, noise())
  expect volume.space() == space(12_288, 0, 0) and volume.read(9) == noise()
}

test "a volume can shrink to its least counts" {
  var saved = mostly_discarded()
  var volume = opened(image_of(edit saved), sector_count: 3, block_count: 40)
  expect volume.space() == space(12_288, 0, 0)
  for block in [5, 20, 39] { expect volume.read(block) == noise() }
  expect volume.read(40) fails NoSuchBlock { .. }
}

test "sectors that are all over half live can't be repacked, but their blocks can be copied" {
  var volume = Volume.new(Options { block_count: 10_000, sector_count: 1000 })
  for block in 0..10_000 { volume.write(block, text_of(389)) }
  for block in 0..10_000 {
    if block % 10 < 4 { volume.discard(block) }
  }

  expect volume.repack() == 0 and volume.space() == space(2_400_000, 1_696_000, 0)
  expect ImageInfo.read(image_of(edit volume)).least_sector_count == 1000

  var smaller = Volume.new(Options { block_count: 10_000, sector_count: 600 })
  for block in 0..10_000 { smaller.write(block, volume.read(block)) }
  expect smaller.space() == space(2_400_000, 57_600, 0)
}

test "a count that isn't given is the saved one" {
  var saved = mostly_discarded()
  image = image_of(edit saved)
  expect opened(image, sector_count: 3).options == Options { block_count: 100, sector_count: 3 }
  expect opened(image, block_count: 40).options == Options { block_count: 40, sector_count: 50 }
}

test "smaller counts are refused, with both of the least that would do" {
  var saved = mostly_discarded()
  image = image_of(edit saved)
  refusal = TooSmall { least_sector_count: 3, least_block_count: 40 }
  expect opened(image, sector_count: 2) fails TooSmall(found) and found == refusal
  expect opened(image, block_count: 39) fails TooSmall(found) and found == refusal
  expect opened(image, sector_count: 1, block_count: 1) fails TooSmall(found) and found == refusal
  expect "{refusal}" == "the image needs at least 3 sectors and 40 blocks"
}

test "a damaged image is refused as damaged, even if the counts are too small as well" {
  var saved = mostly_discarded(), image = image_of(edit saved)
  image[5000] ^= 1
  expect opened(image, sector_count: 2) fails Damaged {}
}

test "an empty volume opens with one sector and one block" {
  var saved = Volume.new(Options { block_count: 1_000_000, sector_count: 1_000_000 })
  expect opened(image_of(edit saved), sector_count: 1, block_count: 1).space() == space(0, 4096, 1)
}

test "a volume that's too large for this machine can be opened smaller" {
  largest = Options { block_count: 1 << 32, sector_count: 1 << 32, block_size: 1 << 16 }
  image = PlainImage { numbers: header_numbers(largest, 0, 0) }.bytes()
  expect opened(image, sector_count: 1, block_count: 1).space() == space(0, 1 << 16, 1)
}

test "the fill limit applies to the new disk, whose allowance has to cover the used bytes" {
  var saved = empty_volume(sector_count: 10, fill_limit: 50)
  for block in 0..3 { saved.write(block, noise()) }
  image = image_of(edit saved)
  expect ImageInfo.read(image[..256])
    == ImageInfo { options: saved.options, least_sector_count: 6, least_block_count: 3 }
  expect opened(image, sector_count: 5) fails TooSmall {
    least_sector_count: 6,
    least_block_count: 3,
  }

  var volume = opened(image, sector_count: 6)
  expect volume.space() == space(12_288, 12_288, 3)
  expect volume.write(3, noise()) fails OverLimit { needed_bytes: 4096, left_bytes: 0 }

  volume = opened(image, sector_count: 8)
  volume.write(3, noise())
  expect volume.write(4, noise()) fails OverLimit { needed_bytes: 4096, left_bytes: 0 }
}

test "the least sector count goes by an allowance that's rounded down" {
  (size, least) = each((1217, 1), (1218, 2))
  var saved = empty_volume(sector_count: 10, fill_limit: 30)
  saved.write(0, text_of(size))
  expect ImageInfo.read(image_of(edit saved)).least_sector_count == least
}

test "a volume that edits took past its allowance opens on its own disk, or any larger one" {
  var saved = empty_volume(sector_count: 1, fill_limit: 30)
  for size in [1217, 2989] { saved.write(0, text_of(size)) }
  image = image_of(edit saved)
  expect ImageInfo.read(image).least_sector_count == 1

  var grown = opened(image, sector_count: 2)
  expect grown.space() == space(3000, 5192, 1)
  expect grown.write(1, text_of(89)) fails OverLimit { needed_bytes: 100, left_bytes: 0 }
  grown.write(0, noise())

  var volume =
    opened(image, sector_count: each<Count?>(none, 1, 2, 3), block_count: each<Count?>(none, 2))
  expect volume.space().used_bytes == 3000 and volume.read(0) == text_of(2989)
  expect volume.write(1, text_of(989)) fails OverLimit { .. }
  volume.write(0, noise())
}

test "once a volume that's past its allowance has grown, it can't shrink back" {
  var saved = empty_volume(sector_count: 1, fill_limit: 30)
  for size in [1217, 2989] { saved.write(0, text_of(size)) }
  (sector_count, least) = each((2, 2), (4, 3))
  var grown = opened(image_of(edit saved), sector_count: sector_count)
  image = image_of(edit grown)
  expect ImageInfo.read(image).least_sector_count == least
  expect opened(image, sector_count: 1) fails TooSmall(refusal)
    and refusal == TooSmall { least_sector_count: least, least_block_count: 1 }
}

// Returns the image of 100 sectors with a limit of 80, where edits have given each listing a
// sector.
fn edited_to_noise(listings: Size) -> List<u8> {
  var volume = Volume.new(Options { block_count: 100, sector_count: 100, fill_limit: 80 })
  for contents in [text_of(89), noise()] {
    for block in 0..listings { volume.write(block, contents) }
  }

  image_of(edit volume)
}

test "a volume that edits took past its allowance can't shrink, though it has free sectors" {
  image = edited_to_noise(90)
  expect ImageInfo.read(image) is ImageInfo { least_sector_count: 100, least_block_count: 90, .. }
  expect opened(image, sector_count: 99) fails TooSmall {
    least_sector_count: 100,
    least_block_count: 90,
  }

  expect opened(image, sector_count: 101).space() == space(368_640, 45_056, 11)
  expect opened(image, sector_count: 112).space() == space(368_640, 90_112, 22)
  expect ImageInfo.read(edited_to_noise(40)).least_sector_count == 50
}

test "the least sector count is the saved one, even if no disk has the allowance" {
  options = Options { block_count: 1 << 26, sector_count: 1 << 31, block_size: 100 }
  header = PlainImage { numbers: header_numbers(options, 1 << 26, 1 << 26) }
  image = header.with_limit(1, each<u64>(1 << 32, (1 << 32) + 1)).bytes()
  expect ImageInfo.read(image).least_sector_count == 1 << 31
  expect opened(image, sector_count: (1 << 31) - 1) fails TooSmall { .. }
}
