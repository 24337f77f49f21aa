// Takes a store's blocks out a sector at a time.
//
// Packing the same blocks afresh could need more sectors, so those that share one are kept
// together.

part of store

import ./record

// Adds a record for each block that's in the same sector as this one, and for nothing that's dead.
pub fn Store.save_sector_of(edit self, block: Size, edit out: List<u8>) {
  proved require @is_valid(), block < @map.block_count, @map.locations[block] is not none

  Location { sector, size, .. } = @map.get(block) else panic("the block is stored")
  @disk.hold(sector, is_open: @find_open(sector) is not none)
  bytes = @disk.buffered(sector)
  if @is_whole(size) {
    record.put(edit out, true, block, bytes)
  } else {
    find_live(sector, @disk, @ledger, @map, edit @live)
    for i, fragment in @live {
      record.put(edit out, i == 0, fragment.block, bytes[fragment.start..][..fragment.size])
    }
  }

  @disk.let_go()
}
