// What an image's first bytes tell, and which of them are refused.

import volmap { Damaged, ImageInfo, Options, UnknownVersion }
import ./plain_image { PlainImage, header_numbers, with_checksums }

const options = Options { block_count: 100, sector_count: 50, block_size: 512, open_sectors: 3 }

fn sample() -> PlainImage { PlainImage { numbers: header_numbers(options, 3, 40) } }

test "a header gives the options and the least counts" {
  expect ImageInfo.read(sample().bytes())
    == ImageInfo { options, least_sector_count: 3, least_block_count: 40 }
}

test "each least count is at least 1" {
  expect ImageInfo.read(PlainImage { numbers: header_numbers(options, 0, 0) }.bytes())
    == ImageInfo { options, least_sector_count: 1, least_block_count: 1 }
}

test "a header can give the largest options" {
  most = 1 << 32
  largest = Options {
    block_count: most,
    sector_count: most,
    block_size: 1 << 16,
    open_sectors: most,
  }

  expect ImageInfo.read(PlainImage { numbers: header_numbers(largest, most, most) }.bytes())
    == ImageInfo { options: largest, least_sector_count: most, least_block_count: most }
}

test "a header that's cut short or has a byte changed is damaged" {
  image = each(sample(), sample().with_limit(50, 700)).bytes()
  for at in 0..76 {
    expect ImageInfo.read(image[..at]) fails Damaged {}
    for change in 1..256 {
      var changed = copy image
      changed[at] ^= u8(change)
      expect ImageInfo.read(changed) fails Damaged {}
    }
  }
}

test "a forged header with a number above its range is damaged" {
  (index, limit) = each((0, 1 << 32), (1, 1 << 32), (2, 1 << 16), (3, 1 << 32), (4, 50), (5, 100))
  var forged = sample()
  forged.numbers[index] = each(u64(limit + 1), u64(1) << 63, u64.max_value())
  expect ImageInfo.read(forged.bytes()) fails Damaged {}
}

test "a forged header with an option of 0 is damaged" {
  var forged = PlainImage { numbers: header_numbers(options, 0, 0) }
  forged.numbers[each(0..4)] = 0
  expect ImageInfo.read(forged.bytes()) fails Damaged {}
}

test "a forged header with an impossible fill limit or too many used bytes is damaged" {
  expect ImageInfo.read(sample().with_limit(99, 1536).bytes()).options.fill_limit == 99
  (fill_limit, used_bytes) =
    each<(u64, u64)>((0, 700), (100, 700), (101, 700), (306, 700), (50, 1537), (50, 1 << 63))
  expect ImageInfo.read(sample().with_limit(fill_limit, used_bytes).bytes()) fails Damaged {}
}

test "a forged header with another magic is damaged" {
  var forged = sample().bytes()
  forged[each(0..8)] ^= 1
  expect ImageInfo.read(with_checksums(forged)) fails Damaged {}
}

test "a header of an unknown version has its own refusal, whatever its numbers are" {
  unknown = each(u64(0), 3, u64.max_value())
  image = PlainImage { version: unknown, numbers: [0, 0, 0, 0, 9, 9] }.bytes()
  expect ImageInfo.read(image) fails UnknownVersion { version: unknown }
}

test "each refusal of an image says what's wrong" {
  expect "{Damaged {}}" == "the image is damaged, or isn't an image of a volume"
  expect "{UnknownVersion { version: 3 }}"
    == "the image has format version 3, and this release only opens versions 1 and 2"
}
