// The header that an image starts with. README.md gives the format.

part of volmap

import crc

// What an image says of itself in its first bytes.
pub data ImageInfo {
  options: Options,

  // It can be opened with these counts, or any that are larger. They're never above the saved ones.
  least_sector_count: Count,
  least_block_count: Count,
}

pub data Damaged {}
pub data UnknownVersion { version: u64 }

Damaged is Shown {
  fn text(self) -> Text { "the image is damaged, or isn't an image of a volume" }
}

UnknownVersion is Shown {
  fn text(self) -> Text {
    "the image has format version {@version}, and this release only opens versions 1 and 2"
  }
}

const magic = "volmap\r\n"
const checksum_size = 4

// The magic, the version, the body's size, 48 bytes that depend on the version, and a checksum.
const header_size = 76

// Reads an image's first 256 bytes, or all of a shorter one. It doesn't vouch for the rest.
pub fn ImageInfo.read(start: [u8]) -> ImageInfo fails Damaged | UnknownVersion {
  claim never panics

  Header.decode(start).info()
}

data Header {
  // How many bytes of records lie between the header and the last checksum.
  body_size: u64,
  options: Options,
  sectors_in_use: Size,

  // One more than the last block that isn't zeros, or 0 if there's none.
  blocks_end: Size,

  // It's only saved with a fill limit, which is all that needs it.
  used_bytes: Size?,
}
  where sectors_in_use <= options.sector_count,
    blocks_end <= options.block_count,
    (used_bytes else 0) <= options.sector_count * options.block_size

// The fewest sectors that hold the blocks and have the allowance for them. That can be more than
// the volume has, since edits may pass the allowance.
fn Header.sectors_needed(self) -> Size {
  used_bytes = @used_bytes else return max(@sectors_in_use, 1)
  for_allowance = (100 * used_bytes).ceil_div(@options.block_size * @options.fill_limit)
  max(max(@sectors_in_use, 1), for_allowance)
}

spec fn Header.fits_on(self, sector_count: Int) -> Bool {
  allowance = sector_count * @options.block_size * @options.fill_limit / 100
  sector_count >= @options.sector_count
    or (@sectors_in_use <= sector_count and (@used_bytes else 0) <= allowance)
}

fn Header.info(self) -> ImageInfo {
  claim never panics
  claim every count: Count { @fits_on(count) == (count >= result.least_sector_count) }

  // No disk is too small if it's as large as the one that the volume was saved from.
  claim result.least_sector_count <= @options.sector_count
  claim result.least_block_count <= @options.block_count

  ImageInfo {
    options: @options,
    least_sector_count: min(@sectors_needed(), @options.sector_count),
    least_block_count: max(@blocks_end, 1),
  }
}

// How many bytes each of the six numbers after the body's size takes. Version 2 narrows them, to
// make room for the fill limit and the used bytes.
fn number_width(version: u64) -> Size {
  if version == 1 { 8 } else { 6 }
}

// A volume with no limit is saved as version 1, which an older release can open too.
fn Header.encode(self) -> List<u8> {
  claim never panics
  claim result.size == header_size

  Options { block_count, sector_count, block_size, open_sectors, fill_limit } = @options
  version: u64 = if @used_bytes is none { 1 } else { 2 }
  var bytes = copy magic.bytes
  bytes.put_le64(version)
  bytes.put_le64(@body_size)
  for number in [
    block_count,
    sector_count,
    block_size,
    open_sectors,
    @sectors_in_use,
    @blocks_end,
  ] {
    bytes.extend(u64(number).le_bytes()[..number_width(version)])
  }

  if @used_bytes is some(used_bytes) {
    bytes.put_le32(u32(fill_limit))
    bytes.put_le64(u64(used_bytes))
  }

  bytes.put_le32(header_checksum(bytes))
  bytes
}

fn Header.decode(bytes: [u8]) -> Header fails Damaged | UnknownVersion {
  body_size = body_size_in(bytes)
  version = bytes.load_le64(8)
  if not 1 <= version <= 2 { fail UnknownVersion { version } }

  width = number_width(version)
  options = Options {
    block_count: number_at(bytes, 24, width, 1, 1 << 32),
    sector_count: number_at(bytes, 24 + width, width, 1, 1 << 32),
    block_size: number_at(bytes, 24 + 2 * width, width, 1, 1 << 16),
    open_sectors: number_at(bytes, 24 + 3 * width, width, 1, 1 << 32),
    fill_limit: if version == 1 { no_limit } else { number_at(bytes, 60, 4, 1, no_limit - 1) },
  }

  sectors_in_use = number_at(bytes, 24 + 4 * width, width, 0, options.sector_count)
  most_used = sectors_in_use * options.block_size
  Header {
    body_size,
    options,
    sectors_in_use,
    blocks_end: number_at(bytes, 24 + 5 * width, width, 0, options.block_count),
    used_bytes: if version == 1 { none } else { number_at(bytes, 64, 8, 0, most_used) },
  }
}

// Checks the parts of a header that every version has, and returns the size that it gives the body.
// The header has a checksum of its own, so that a damaged count never sizes a volume.
fn body_size_in(bytes: [u8]) -> u64 fails Damaged {
  is_intact = bytes.size >= header_size
    and bytes.starts_with(magic)
    and bytes.load_le32(header_size - checksum_size) == header_checksum(bytes)
  if not is_intact { fail Damaged {} }
  bytes.load_le64(16)
}

// The image's last checksum carries on from this one. If it took in this one's own bytes too, it
// would come out the same for any header.
fn header_checksum(header: [u8]) -> u32 { crc.crc32(0, header[..header_size - checksum_size]) }

fn number_at(bytes: [u8], at: Size, width: Size, least: Size, most: Size) -> Size fails Damaged {
  number = bytes.load_le64(at) & (u64.max_value() >> (64 - 8 * width))
  if not least <= number <= most { fail Damaged {} }
  Int(number)
}
