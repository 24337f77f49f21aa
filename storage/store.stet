// Keeps each block's bytes in a sector of the disk.

import ./block_map { BlockMap, Location }
import ./disk { Disk }
import ./ledger { Ledger }

pub type Store { pub readonly disk: Disk, pub readonly map: BlockMap, pub readonly ledger: Ledger }

pub fn Store.new(block_count: Size, sector_count: Size, sector_size: Size) -> Store {
  largest = Location { sector: sector_count - 1, slot: 0, size: sector_size }
  Store {
    disk: Disk.new(sector_count, sector_size),
    map: BlockMap.new(block_count, largest),
    ledger: Ledger.new(sector_count, sector_size),
  }
}

// Calls `visit` with the bytes that were put for a block, which are empty if there are none.
pub fn Store.get(edit self, block: Size, visit: fn([u8])) {
  location = @map.get(block) else return visit([])
  @disk.read(location.sector, visit)
}

// Replaces a block's bytes. If there's no room, it returns false, and the block keeps its old ones.
pub fn Store.put(edit self, block: Size, bytes: [u8]) -> Bool {
  if @ledger.free_sectors() == 0 and @map.get(block) is none { return false }

  // Nothing can fail from here on, so the old bytes can give up their room first.
  @remove(block)
  sector = @ledger.allocate() else panic("a sector is free, or has just been freed")
  @disk.write(sector, bytes)
  @ledger.charge(sector, bytes.size)
  @map.set(block, Location { sector, slot: 0, size: bytes.size })
  true
}

pub fn Store.remove(edit self, block: Size) {
  location = @map.get(block) else return
  @map.clear(block)
  _ = @ledger.refund(location.sector, location.size)
}
