// Opens an image. Anyone can make a checksum right, so every record is checked as well.

part of volmap

import ./storage/piece_reader { PieceReader }

// The counts that were given are too small for an image, which would open with these.
pub data TooSmall { least_sector_count: Count, least_block_count: Count }

TooSmall is Shown {
  fn text(self) -> Text {
    sectors = @least_sector_count.with_noun("sector", "sectors")
    "the image needs at least {sectors} and {@least_block_count.with_noun("block", "blocks")}"
  }
}

// Makes a volume from an image. `source` returns the image's next piece, or none at its end, and
// 1,000 empty pieces in a row count as the end too. If it fails, so does this. A count that isn't
// given is the saved one.
pub fn Volume.open<E>(
  source: fn() -> List<u8>? fails E,
  sector_count: Count? = none,
  block_count: Count? = none,
) -> Volume fails E | Damaged | UnknownVersion | TooSmall {
  claim if succeeds { result.sector_reads() == 0 and result.sector_writes() == 0 }

  var pieces = PieceReader.new(), start = [u8(0); header_size]
  if not pieces.read(edit start, source) { fail Damaged {} }

  var body = Body { pieces, unread: body_size_in(start), checksum: header_checksum(start) }
  header = Header.decode(start) catch UnknownVersion(refusal) {
    body.expect_intact(source)
    fail refusal
  }

  ImageInfo { options: saved, least_sector_count, least_block_count } = header.info()
  options = Options {
    ..saved,
    sector_count: sector_count else saved.sector_count,
    block_count: block_count else saved.block_count,
  }

  if options.sector_count < least_sector_count or options.block_count < least_block_count {
    body.expect_intact(source)  // No counts would do for a damaged image.
    fail TooSmall { least_sector_count, least_block_count }
  }

  var volume = Volume.new(options)
  volume.restore_all(header, edit body, source)
  body.expect_intact(source)
  volume
}

fn Volume.restore_all<E>(
  edit self,
  header: Header,
  edit body: Body,
  source: fn() -> List<u8>? fails E,
) fails E | Damaged {
  proved require header.blocks_end <= @options.block_count

  var head_bytes = [u8(0); record.head_size], stored = List.filled(@options.block_size, u8(0))
  var contents = copy stored, sectors_in_use: Size = 0, blocks_end: Size = 0
  while body.unread > 0 {
    body.read(edit head_bytes, source)
    head = record.read_head(head_bytes) else fail Damaged {}
    sectors_in_use += Int(head.starts_sector)
    blocks_end = max(blocks_end, head.block + 1)

    // The last checksum is still to come, and until then damage mustn't add sectors to the disk.
    if sectors_in_use > header.sectors_in_use or blocks_end > header.blocks_end { fail Damaged {} }
    if head.size > stored.size { fail Damaged {} }
    body.read(edit stored[..head.size], source)
    if not @restore(head, stored, edit contents) { fail Damaged {} }
  }

  if sectors_in_use < header.sectors_in_use or blocks_end < header.blocks_end { fail Damaged {} }
  if header.options.version().has(:used_bytes) and header.used_bytes != @space().used_bytes {
    fail Damaged {}
  }

  @store.end_restored_sector()
}

// Adds a record's block, whose bytes are at the start of `bytes`. Returns false unless those are
// just what a write would have stored, and fit. `contents` is scratch space.
fn Volume.restore(edit self, head: record.Head, bytes: [u8], edit contents: [u8]) -> Bool {
  proved require head.block < @options.block_count, 0 < head.size <= bytes.size
  proved require bytes.size == @options.block_size, contents.size == @options.block_size
  claim never panics
  claim @keeps_all_but(head.block, old self)
  claim if result { @contents(head.block) == contents }

  if head.size == contents.size {
    contents.copy_from(bytes)
  } else if not run_coder.decode(bytes, head.size, edit contents) {
    return false
  }

  size = run_coder.encode(contents, edit @code, edit @edges, () => {})
  stored = bytes_to_store(contents, @code, size) else return false
  if stored != bytes[..head.size] { return false }
  @store.restore(head.block, stored, head.starts_sector)
}

// What follows an image's header, and the checksum of all that's been read.
type Body { pieces: PieceReader, unread: u64, checksum: u32 }

fn Body.read<E>(edit self, edit out: [u8], source: fn() -> List<u8>? fails E) fails E | Damaged {
  if out.size > @unread or not @pieces.read(edit out, source) { fail Damaged {} }
  @unread -= u64(out.size)
  @checksum = crc.crc32(@checksum, out)
}

// Reads whatever is left of the body, which has to be followed by its checksum and nothing else.
fn Body.expect_intact<E>(edit self, source: fn() -> List<u8>? fails E) fails E | Damaged {
  var skipped = [u8(0); 4096], last = [u8(0); checksum_size]
  while @unread > 0 {
    @read(edit skipped[..Int(min(@unread, u64(skipped.size)))], source)
  }

  is_intact =
    @pieces.read(edit last, source) and last == @checksum.le_bytes() and @pieces.is_at_end(source)
  if not is_intact { fail Damaged {} }
}
