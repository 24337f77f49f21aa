// The image format, written from FORMAT.md alone. It can spell images that no volume would save.

import crc
import volmap { Options }

pub data Record { starts_sector: u8, block: Int, stored: List<u8> }

pub data PlainImage {
  version: u64 = 1,

  // The header's numbers after the body's size. Version 2 has eight, and any other has six.
  numbers: List<u64>,
  records: List<Record> = [],
}

pub fn header_numbers(options: Options, sectors_in_use: Int, blocks_end: Int) -> List<u64> {
  Options { block_count, sector_count, block_size, open_sectors, .. } = options
  [block_count, sector_count, block_size, open_sectors, sectors_in_use, blocks_end].map(n => u64(n))
}

fn widths(version: u64) -> List<Size> {
  if version == 2 { [6, 6, 6, 6, 6, 6, 4, 8] } else { [8, 8, 8, 8, 8, 8] }
}

// Turns an image of version 1 into one of version 2.
pub fn PlainImage.with_limit(self, fill_limit: u64, used_bytes: u64) -> PlainImage {
  PlainImage { ..self, version: 2, numbers: @numbers + [fill_limit, used_bytes] }
}

pub fn PlainImage.bytes(self) -> List<u8> {
  var body = List<u8>()
  for record in @records {
    body.push(record.starts_sector)
    body.put_le32(u32(record.block))
    body.put_le16(u16(record.stored.size - 1))
    body.extend(record.stored)
  }

  var image = copy "volmap\r\n".bytes
  for number in [@version, u64(body.size)] { image.put_le64(number) }
  for i, width in widths(@version) { image.extend(@numbers[i].le_bytes()[..width]) }
  with_checksums(image + [0, 0, 0, 0] + body + [0, 0, 0, 0])
}

// Makes both of an image's checksums right, as a forger would.
pub fn with_checksums(take image: List<u8>) -> List<u8> {
  end = image.size - 4
  image.store_le32(72, crc.crc32(0, image[..72]))
  image.store_le32(end, crc.crc32(0, image[..72] + image[76..end]))
  image
}

// Takes apart an image that's intact.
pub fn PlainImage.parse(image: [u8]) -> PlainImage {
  var plain = PlainImage { version: image.load_le64(8), numbers: [] }, at = 24
  for width in widths(plain.version) {
    plain.numbers.push(concat([image[at..at + width], [0; 8]]).load_le64(0))
    at += width
  }

  at = 76
  while at < image.size - 4 {
    end = at + 7 + image.load_le16(at + 5) + 1
    stored = image[at + 7..end]
    plain.records.push(Record { starts_sector: image[at], block: image.load_le32(at + 1), stored })
    at = end
  }

  expect plain.bytes() == image
  plain
}

// Returns the blocks of each sector.
pub fn PlainImage.sectors(self) -> List<List<Size>> {
  var sectors = List<List<Size>>()
  for record in @records {
    if record.starts_sector == 1 { sectors.push([]) }
    sectors[sectors.size - 1].push(record.block)
  }

  sectors
}
