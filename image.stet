// Saves a volume as an image, and opens it again. README.md gives the format.

part of volmap

import crc

// What an image says of itself in its first bytes.
pub data ImageInfo {
  options: Options,

  // The smallest disk and the fewest blocks that it can be opened with.
  least_sector_count: Count,
  least_block_count: Count,
}

pub data Damaged {}
pub data UnknownVersion { version: u64 }

Damaged is Shown {
  fn text(self) -> Text { "the image is damaged, or isn't an image of a volume" }
}

UnknownVersion is Shown {
  fn text(self) -> Text {
    "the image has format version {@version}, and this release only opens version {image_version}"
  }
}

const magic = "volmap\r\n"
const image_version = 1
const checksum_size = 4

// The magic, eight numbers of 8 bytes, and a checksum.
const header_size = 76

// Reads an image's first 256 bytes, or all of a shorter one. It doesn't vouch for the rest.
pub fn ImageInfo.read(start: [u8]) -> ImageInfo fails Damaged | UnknownVersion {
  Header.decode(start).info()
}

data Header {
  // How many bytes of records lie between the header and the last checksum.
  body_size: u64,
  options: Options,
  sectors_in_use: Size,

  // One more than the last block that isn't zeros, or 0 if there's none.
  blocks_end: Size,
} where sectors_in_use <= options.sector_count, blocks_end <= options.block_count

fn Header.info(self) -> ImageInfo {
  ImageInfo {
    options: @options,
    least_sector_count: max(@sectors_in_use, 1),
    least_block_count: max(@blocks_end, 1),
  }
}

fn Header.decode(bytes: [u8]) -> Header fails Damaged | UnknownVersion {
  if not starts_with_header(bytes) { fail Damaged {} }
  version = bytes.load_le64(8)
  if version != image_version { fail UnknownVersion { version } }

  options = Options {
    block_count: number_at(bytes, 24, 1, 1 << 32),
    sector_count: number_at(bytes, 32, 1, 1 << 32),
    block_size: number_at(bytes, 40, 1, 1 << 16),
    open_sectors: number_at(bytes, 48, 1, 1 << 32),
  }

  Header {
    body_size: bytes.load_le64(16),
    options,
    sectors_in_use: number_at(bytes, 56, 0, options.sector_count),
    blocks_end: number_at(bytes, 64, 0, options.block_count),
  }
}

// The header has a checksum of its own, so that a damaged count never sizes a volume.
fn starts_with_header(bytes: [u8]) -> Bool {
  end = header_size - checksum_size
  bytes.size >= header_size
    and bytes.starts_with(magic)
    and bytes.load_le32(end) == crc.crc32(0, bytes[..end])
}

fn number_at(bytes: [u8], at: Size, least: Size, most: Size) -> Size fails Damaged {
  number = bytes.load_le64(at)
  if not least <= number <= most { fail Damaged {} }
  Int(number)
}
