// A simulated disk, which counts each time that a sector is read or written.

import ./cache

pub data Place { sector: Size, offset: Size }

pub type Disk {
  // It ends after the last sector that has been used, so that the rest take no memory.
  bytes: List<u8>,
  pub readonly sector_size: Size,
  pub readonly reads: Size = 0,
  pub readonly writes: Size = 0,
}

pub fn Disk.new(sector_count: Size, sector_size: Size) -> Disk {
  // Reserved memory gets huge pages, which a list of zeros doesn't. They make random reads faster.
  var bytes = List<u8>()
  bytes.reserve(sector_count * sector_size)
  Disk { bytes, sector_size }
}

// Lends a sector's bytes to `visit`, which saves copying those that it doesn't need.
pub fn Disk.read(edit self, sector: Size, visit: fn([u8])) {
  claim @reads == old @reads + 1

  @reads += 1
  visit(@bytes.chunk(sector, @sector_size))
}

pub fn Disk.write(edit self, sector: Size, contents: [u8]) {
  @open_blank(sector)
  @opened(sector).copy_from(contents)
  @close()
}

// A sector can also be opened, and then used where it lies, as on a memory-mapped disk. That saves
// copying it to a buffer and back. It counts as one read, and as one write when it's closed.
pub fn Disk.open(edit self) { @reads += 1 }
pub fn Disk.close(edit self) { @writes += 1 }

// Opens a sector without reading it, for a caller that has no use for what it holds.
pub fn Disk.open_blank(edit self, sector: Size) { @bytes.grow_to((sector + 1) * @sector_size, 0) }

// These two are only for sectors that are open.
pub fn Disk.opened(self, sector: Size) -> edit [u8] { @bytes.chunk(sector, @sector_size) }

pub fn Disk.copy_between(edit self, from: Place, to: Place, size: Size) {
  require from.offset + size <= @sector_size, to.offset + size <= @sector_size

  @bytes.copy_items(@address(from), @address(to), size)
}

// These two start to bring part of a sector into the processor's cache.
pub fn Disk.prefetch(self, place: Place, size: Size) {
  start = @address(place)
  cache.prefetch(@bytes, start, start + size)
}

pub fn Disk.prefetch_line(self, sector: Size, offset: Int) {
  @bytes.prefetch(sector * @sector_size + offset)
}

fn Disk.address(self, place: Place) -> Size { place.sector * @sector_size + place.offset }
