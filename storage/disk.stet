// A simulated disk, which is read and written in whole sectors and counts each time.

pub type Disk {
  // It ends after the last sector that has been written, so that the rest take no memory.
  bytes: List<u8>,
  pub readonly sector_size: Size,
  pub readonly reads: Size = 0,
  pub readonly writes: Size = 0,
}

pub fn Disk.new(sector_count: Size, sector_size: Size) -> Disk {
  // Reserved memory gets huge pages, which a list of zeros doesn't. They make random reads faster.
  var bytes = List<u8>()
  bytes.reserve(sector_count * sector_size)
  Disk { bytes, sector_size }
}

// Lends a sector's bytes to `visit`, which saves copying those that it doesn't need.
pub fn Disk.read(edit self, sector: Size, visit: fn([u8])) {
  claim @reads == old @reads + 1

  @reads += 1
  visit(@bytes.chunk(sector, @sector_size))
}

pub fn Disk.write(edit self, sector: Size, contents: [u8]) {
  @bytes.grow_to((sector + 1) * @sector_size, 0)
  @bytes.chunk(sector, @sector_size).copy_from(contents)
  @writes += 1
}
