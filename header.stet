// The header that an image starts with. FORMAT.md gives the format.

part of volmap

import crc

// What an image says of itself in its first bytes.
pub data ImageInfo {
  options: Options,

  // It can be opened with these counts, or any that are larger. They're never above the saved ones.
  least_sector_count: Count,
  least_block_count: Count,
}

pub data Damaged {}
pub data UnknownVersion { version: u64 }

Damaged is Shown {
  fn text(self) -> Text { "the image is damaged, or isn't an image of a volume" }
}

UnknownVersion is Shown {
  fn text(self) -> Text {
    "the image has format version {@version}, and this release only opens versions 1 and 2"
  }
}

const magic = "volmap\r\n"
const checksum_size = 4

// Every version has the magic, the version, the body's size, 48 bytes of fields and a checksum.
const version_at = 8
const body_size_at = 16
const fields_at = 24
const header_size = 76

table Version | number: u64 {
  one         | 1
  two         | 2
}

// A volume with no limit is saved as version 1, which the release before fill limits can open too.
fn Options.version(self) -> Version {
  if @has_limit() { :two } else { :one }
}

// The fields in order, and how many bytes each takes. One that takes none is left out, and reads as
// 0. Version 2 narrows the first six, to make room for the others.
table Field      | size_in_one: Size | size_in_two: Size {
  block_count    | 8                 | 6
  sector_count   | 8                 | 6
  block_size     | 8                 | 6
  open_sectors   | 8                 | 6
  sectors_in_use | 8                 | 6
  blocks_end     | 8                 | 6
  fill_limit     | 0                 | 4
  used_bytes     | 0                 | 8
}

fn Version.size_of(self, field: Field) -> Size {
  match self {
    :one => field.size_in_one
    :two => field.size_in_two
  }
}

fn Version.has(self, field: Field) -> Bool { @size_of(field) > 0 }

inline fn Version.offset_of(self, field: Field) -> Size {
  fields_at + Field.all[..Int(field)].sum(earlier => @size_of(earlier))
}

inline fn Version.write(self, edit header: [u8], field: Field, number: u64) {
  (at, size) = (@offset_of(field), @size_of(field))
  header[at..at + size].copy_from(number.le_bytes()[..size])
}

inline fn Version.read(self, header: [u8], field: Field) -> u64 {
  (at, size) = (@offset_of(field), @size_of(field))
  var number = [u8(0); 8]
  number[..size].copy_from(header[at..at + size])
  number.load_le64(0)
}

// Reads an image's first 256 bytes, or all of a shorter one. It doesn't vouch for the rest.
pub fn ImageInfo.read(start: [u8]) -> ImageInfo fails Damaged | UnknownVersion {
  claim never panics

  Header.decode(start).info()
}

data Header {
  // How many bytes of records lie between the header and the last checksum.
  body_size: u64,
  options: Options,
  sectors_in_use: Size,

  // One more than the last block that isn't zeros, or 0 if there's none.
  blocks_end: Size,

  // It's 0 if it was read from a version that lacks it. Only a fill limit needs it.
  used_bytes: Size,
}
  where sectors_in_use <= options.sector_count,
    blocks_end <= options.block_count,
    used_bytes <= options.sector_count * options.block_size

// The fewest sectors that hold the blocks and have the allowance for them. That can be more than
// the volume has, since edits may pass the allowance.
fn Header.sectors_needed(self) -> Size {
  for_allowance = (100 * @used_bytes).ceil_div(@options.block_size * @options.fill_limit)
  max(max(@sectors_in_use, 1), for_allowance)
}

spec fn Header.fits_on(self, sector_count: Int) -> Bool {
  allowance = sector_count * @options.block_size * @options.fill_limit / 100
  sector_count >= @options.sector_count
    or (@sectors_in_use <= sector_count and @used_bytes <= allowance)
}

fn Header.info(self) -> ImageInfo {
  claim never panics
  claim every count: Count { @fits_on(count) == (count >= result.least_sector_count) }

  // No disk is too small if it's as large as the one that the volume was saved from.
  claim result.least_sector_count <= @options.sector_count
  claim result.least_block_count <= @options.block_count

  ImageInfo {
    options: @options,
    least_sector_count: min(@sectors_needed(), @options.sector_count),
    least_block_count: max(@blocks_end, 1),
  }
}

fn Header.get(self, field: Field) -> Size {
  match field {
    :block_count => @options.block_count
    :sector_count => @options.sector_count
    :block_size => @options.block_size
    :open_sectors => @options.open_sectors
    :sectors_in_use => @sectors_in_use
    :blocks_end => @blocks_end
    :fill_limit => @options.fill_limit
    :used_bytes => @used_bytes
  }
}

fn Header.encode(self) -> List<u8> {
  claim never panics
  claim result.size == header_size

  version = @options.version()
  var bytes = List.filled(header_size, u8(0))
  bytes[..version_at].copy_from(magic)
  bytes.store_le64(version_at, version.number)
  bytes.store_le64(body_size_at, @body_size)
  for field in Field.all { version.write(edit bytes, field, u64(@get(field))) }
  bytes.store_le32(header_size - checksum_size, header_checksum(bytes))
  bytes
}

fn Header.decode(bytes: [u8]) -> Header fails Damaged | UnknownVersion {
  body_size = body_size_in(bytes)
  number = bytes.load_le64(version_at)
  version = Version.all.first_where(known => known.number == number)
    else fail UnknownVersion { version: number }

  header_in(bytes, version, body_size) else fail Damaged {}
}

// Returns none if a field is out of its range, or the options would be saved as another version.
fn header_in(bytes: [u8], version: Version, body_size: u64) -> Header? {
  require bytes.size >= header_size
  claim never panics

  options = Options {
    block_count: try Count.of(version.read(bytes, :block_count)),
    sector_count: try Count.of(version.read(bytes, :sector_count)),
    block_size: try BlockSize.of(version.read(bytes, :block_size)),
    open_sectors: try Count.of(version.read(bytes, :open_sectors)),
    fill_limit: if version.has(:fill_limit) {
      try FillLimit.of(version.read(bytes, :fill_limit))
    } else {
      no_limit
    },
  }

  sectors_in_use = try Size.of(version.read(bytes, :sectors_in_use))
  blocks_end = try Size.of(version.read(bytes, :blocks_end))
  used_bytes = try Size.of(version.read(bytes, :used_bytes))
  is_possible = options.version() == version
    and sectors_in_use <= options.sector_count
    and blocks_end <= options.block_count
    and used_bytes <= sectors_in_use * options.block_size
  if not is_possible { return none }
  prove sectors_in_use * options.block_size <= options.sector_count * options.block_size
  Header { body_size, options, sectors_in_use, blocks_end, used_bytes }
}

// Checks the parts of a header that every version has, and returns the size that it gives the body.
// The header has a checksum of its own, so that a damaged count never sizes a volume.
fn body_size_in(bytes: [u8]) -> u64 fails Damaged {
  is_intact = bytes.size >= header_size
    and bytes.starts_with(magic)
    and bytes.load_le32(header_size - checksum_size) == header_checksum(bytes)
  if not is_intact { fail Damaged {} }
  bytes.load_le64(body_size_at)
}

// The image's last checksum carries on from this one. If it took in this one's own bytes too, it
// would come out the same for any header.
fn header_checksum(header: [u8]) -> u32 { crc.crc32(0, header[..header_size - checksum_size]) }
