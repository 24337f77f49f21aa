// A simulated disk, which is read and written in whole sectors and counts each time.

pub type Disk {
  bytes: List<u8>,
  pub readonly sector_size: Size,
  pub readonly reads: Size = 0,
  pub readonly writes: Size = 0,
}

pub fn Disk.new(sector_count: Size, sector_size: Size) -> Disk {
  Disk { bytes: List.filled(sector_count * sector_size, u8(0)), sector_size }
}

// Lends a sector's bytes to `visit`, which saves copying those that it doesn't need.
pub fn Disk.read(edit self, sector: Size, visit: fn([u8])) {
  claim @reads == old @reads + 1

  @reads += 1
  visit(@bytes.chunk(sector, @sector_size))
}

pub fn Disk.write(edit self, sector: Size, contents: [u8]) {
  @bytes.chunk(sector, @sector_size).copy_from(contents)
  @writes += 1
}
