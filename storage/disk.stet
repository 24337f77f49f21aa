// A simulated disk, which counts each time that a sector is read or written.
//
// Only `read` can look at a closed sector, and it counts each look. Whatever else takes a sector's
// bytes makes its caller prove that the sector is open or held, so keep that true of any new
// method.

import ./cache

pub data Place { sector: Size, offset: Size }

pub type Disk {
  // It ends after the last sector that has been used, so that the rest take no memory.
  bytes: List<u8>,
  pub readonly sector_size: Size,
  pub readonly reads: Size = 0,
  pub readonly writes: Size = 0,

  // The sectors that a real disk's user would have in buffers. A held one can only be read.
  pub readonly open_sectors: ProofOnly<SpecSet<Int>> = proof_only(SpecSet<Int>()),
  pub readonly held: ProofOnly<Size?> = proof_only(none),
}

// The bytes of each sector, as far as the last that has been used.
pub spec fn Disk.sectors(self) -> [List<u8>] { split(@bytes, @sector_size) }

spec fn split(bytes: [u8], size: Size) -> [List<u8>] {
  opaque

  claim result.size == if size == 0 { 0 } else { bytes.size / size }
  claim every sector in result { sector.size == size }

  if size == 0 { return [] }
  range_list(0, bytes.size / size).map(sector => bytes[sector * size..(sector + 1) * size])
}

// Whether `now` is `was` with these bytes at one place.
pub spec fn is_overwritten(was: [List<u8>], now: [List<u8>], place: Place, bytes: [u8]) -> Bool {
  Place { sector, offset } = place
  sector < was.size
    and offset + bytes.size <= was[sector].size
    and now == was.with_item_at(
      sector,
      was[sector][..offset] + bytes + was[sector][offset + bytes.size..],
    )
}

pub spec fn Disk.is_open(self, sector: Int) -> Bool { @open_sectors.has(sector) }
pub spec fn Disk.is_buffered(self, sector: Size) -> Bool { @is_open(sector) or @held == sector }

pub fn Disk.new(sector_size: Size) -> Disk { Disk { bytes: [], sector_size } }

// Lends a sector's bytes to `visit`, which saves copying those that it doesn't need.
pub fn Disk.read(edit self, sector: Size, visit: fn([u8])) {
  proved require sector < @sectors().size
  claim @reads == old @reads + 1

  add_one(edit @reads)
  visit(@bytes_of(sector))
}

// Replaces a whole sector. The caller calls `count_write` too, unless it's setting up a new disk.
pub fn Disk.write_uncounted(edit self, sector: Size, contents: [u8]) {
  require contents.size == @sector_size
  proved require 0 < @sector_size <= 1 << 16, sector < 1 << 32
  claim @sectors().size == max((old self).sectors().size, sector + 1),
    @sectors()[sector] == contents
  claim every other, bytes in (old self).sectors() { other == sector or @sectors()[other] == bytes }

  @make_usable(sector)
  @overwrite(Place { sector, offset: 0 }, contents)
}

pub fn Disk.count_write(edit self) { add_one(edit @writes) }

// A sector can also be opened, and then used where it lies, as on a memory-mapped disk. That saves
// copying it to a buffer and back. It counts as one read, and as one write when it's closed.
pub fn Disk.open(edit self, sector: Size) {
  claim @reads == old @reads + 1, @open_sectors == (old @open_sectors).with_key(sector)

  add_one(edit @reads)
  @open_sectors = proof_only(@open_sectors.with_key(sector))
}

pub fn Disk.close(edit self, sector: Size) {
  claim @writes == old @writes + 1, @open_sectors == (old @open_sectors).without(sector)

  @count_write()
  @close_uncounted(sector)
}

// Opens a sector without reading it, for a caller that has no use for what it holds.
pub fn Disk.open_blank(edit self, sector: Size) {
  proved require 0 < @sector_size <= 1 << 16, sector < 1 << 32
  claim sector < @sectors().size, (old self).sectors().is_prefix_of(@sectors())

  @make_usable(sector)
  @open_sectors = proof_only(@open_sectors.with_key(sector))
}

// Closes a sector without counting a write, and keeps its bytes. It's for one that has nothing live
// to write, or that was filled to set up a new disk.
pub fn Disk.close_uncounted(edit self, sector: Size) {
  @open_sectors = proof_only(@open_sectors.without(sector))
}

// Keeps one sector readable until `let_go`, even if it's closed meanwhile. That takes a read unless
// it's open.
pub fn Disk.hold(edit self, sector: Size, is_open: Bool) {
  proved require is_open == @is_open(sector)
  claim @reads == old @reads + Int(not is_open), @held == sector

  if not is_open { add_one(edit @reads) }
  @held = proof_only(sector)
}

pub fn Disk.let_go(edit self) { @held = proof_only(none) }

pub fn Disk.buffered(self, sector: Size) -> [u8] {
  proved require @is_buffered(sector), sector < @sectors().size

  @bytes_of(sector)
}

pub inline fn Disk.write_at(edit self, place: Place, bytes: [u8]) {
  require place.offset + bytes.size <= @sector_size
  proved require @is_open(place.sector), place.sector < @sectors().size

  @overwrite(place, bytes)
}

pub inline fn Disk.copy_between(edit self, from: Place, to: Place, size: Size) {
  require from.offset + size <= @sector_size, to.offset + size <= @sector_size
  proved require @is_buffered(from.sector), @is_open(to.sector)
  proved require from.sector < @sectors().size, to.sector < @sectors().size
  spec bytes = (old self).sectors()[from.sector][from.offset..from.offset + size]
  claim never panics
  claim is_overwritten((old self).sectors(), @sectors(), to, bytes)

  @bytes.copy_items(@address(from), @address(to), size)
}

// These two start to bring part of a sector into the processor's cache. They show nothing of it.
pub fn Disk.prefetch(self, place: Place, size: Size) {
  proved require place.sector < @sectors().size, place.offset + size <= 1 << 32
  claim never panics

  start = @address(place)
  cache.prefetch(@bytes, start, start + size)
}

pub fn Disk.prefetch_line(self, sector: Size, offset: Int) {
  @bytes.prefetch(sector * @sector_size + offset)
}

inline fn Disk.bytes_of(self, sector: Size) -> [u8] {
  proved require sector < @sectors().size
  claim never panics
  claim result == @sectors()[sector]

  @bytes.chunk(sector, @sector_size)
}

inline fn Disk.overwrite(edit self, place: Place, bytes: [u8]) {
  proved require place.sector < @sectors().size, place.offset + bytes.size <= @sector_size
  claim never panics
  claim is_overwritten((old self).sectors(), @sectors(), place, bytes)

  @bytes.chunk(place.sector, @sector_size)[place.offset..place.offset + bytes.size].copy_from(bytes)
}

fn Disk.make_usable(edit self, sector: Size) {
  proved require 0 < @sector_size <= 1 << 16, sector < 1 << 32
  claim never panics
  claim @sectors().size == max((old self).sectors().size, sector + 1)
  claim (old self).sectors().is_prefix_of(@sectors())

  @bytes.grow_to((sector + 1) * @sector_size, 0)
}

fn Disk.address(self, place: Place) -> Size { place.sector * @sector_size + place.offset }

// A count would overflow after 2^56 reads or writes, which is the one panic that claims allow.
pub fn add_one(edit count: Size) { count += 1 }
