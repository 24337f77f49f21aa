// Accounts for the disk's space. A sector's room is every byte of it that isn't live, whether that
// was never filled or has been overwritten. A sector with nothing live in it is free.

import ./max_tree { MaxTree }

pub type Ledger {
  sector_count: Size,
  sector_size: Size,

  // The free sectors are those listed, and this many at the disk's end that were never used.
  freed: List<u32> = [],
  never_used: Size,

  // The room in each sector that's in use. A free sector has 0, so that searches pass over it.
  rooms: MaxTree,

  // How much smaller than a sector its largest fragment is, or 0 if it has no fragments. It's only
  // a hint, since that fragment may have died.
  fineness: MaxTree,

  // The free sectors and the room in the others, added up.
  pub readonly free_bytes: Size,
}

pub fn Ledger.new(sector_count: Size, sector_size: Size) -> Ledger {
  Ledger {
    sector_count,
    sector_size,
    never_used: sector_count,
    rooms: MaxTree.new(sector_count),
    fineness: MaxTree.new(sector_count),
    free_bytes: sector_count * sector_size,
  }
}

pub fn Ledger.free_sectors(self) -> Size { @freed.size + @never_used }

// These two are only for a sector that's in use.
pub fn Ledger.room(self, sector: Size) -> Size { @rooms.get(sector) }
pub fn Ledger.live_bytes(self, sector: Size) -> Size { @sector_size - @room(sector) }

pub fn Ledger.prefetch(self, sector: Size) {
  @rooms.prefetch(sector)
  @fineness.prefetch(sector)
}

// The most room that a sector in use has.
pub fn Ledger.most_room(self) -> Size { @rooms.greatest }

// Returns the sector in use that has the most room, or none if they're all full.
pub fn Ledger.roomiest(self) -> Size? { @rooms.find_max() }
pub fn Ledger.roomiest_except(self, sector: Size) -> Size? { @rooms.find_max_except(sector) }

// Returns the sector whose largest fragment is the smallest, or none if no sector has fragments.
pub fn Ledger.finest(self) -> Size? { @fineness.find_max() }

pub fn Ledger.note_largest(edit self, sector: Size, fragment_size: Size) {
  @fineness.set(sector, u16(@sector_size - fragment_size))
}

// Puts a free sector to use, if there is one, and charges its first bytes.
pub fn Ledger.allocate(edit self, bytes: Size) -> Size? {
  require 0 < bytes <= @sector_size

  sector = try @take_free()
  @rooms.set(sector, u16(@sector_size - bytes))
  @free_bytes -= bytes
  sector
}

pub fn Ledger.charge(edit self, sector: Size, bytes: Size) {
  require bytes <= @room(sector)

  @rooms.set(sector, u16(@room(sector) - bytes))
  @free_bytes -= bytes
}

// Records that some bytes are dead, and returns whether that has freed their sector.
pub fn Ledger.refund(edit self, sector: Size, bytes: Size) -> Bool {
  require bytes <= @live_bytes(sector)

  is_freed = bytes == @live_bytes(sector)
  if is_freed {
    @rooms.set(sector, 0)
    @fineness.set(sector, 0)
    @freed.push(u32(sector))
  } else {
    @rooms.increase(sector, u16(bytes))
  }

  @free_bytes += bytes
  is_freed
}

// It prefers a sector that has been used before, since the disk has no memory for the others yet.
fn Ledger.take_free(edit self) -> Size? {
  if @freed.pop() is some(sector) { return Int(sector) }
  if @never_used == 0 { return none }

  @never_used -= 1
  @sector_count - 1 - @never_used
}
