// Takes a store's blocks out a sector at a time, and puts them into a new store in the same way.
//
// Packing the same blocks afresh could need more sectors, so those that share one are kept
// together.

part of store

import ./record

// Adds a record for each block that's in the same sector as this one, and for nothing that's dead.
pub fn Store.save_sector_of(edit self, block: Size, edit out: List<u8>) {
  proved require @is_valid(), block < @map.block_count, @map.locations[block] is not none

  Location { sector, size, .. } = @map.get(block) else panic("the block is stored")
  @disk.hold(sector, is_open: @find_open(sector) is not none)
  bytes = @disk.buffered(sector)
  if @is_whole(size) {
    record.put(edit out, true, block, bytes)
  } else {
    find_live(sector, @disk, @ledger, @map, edit @live)
    for i, fragment in @live {
      record.put(edit out, i == 0, fragment.block, bytes[fragment.start..][..fragment.size])
    }
  }

  @disk.let_go()
}

// Gives a block its bytes, in a free sector or else in the sector of the one before it. Returns
// false if it has some already, or if they don't fit there. This sets a new disk up, and so counts
// as neither a read nor a write.
pub fn Store.restore(edit self, block: Size, bytes: [u8], starts_sector: Bool) -> Bool {
  proved require @is_valid(), block < @map.block_count, is_storable(bytes.size, @disk.sector_size)

  if @map.get(block) is not none { return false }
  if starts_sector { @end_restored_sector() }
  if starts_sector and @is_whole(bytes.size) { return @restore_whole(block, bytes) }

  place = @place_restored(block, bytes.size, starts_sector) else return false
  @disk.write_at(place, bytes)
  true
}

// Closes the sector that `restore` was filling, if there is one.
pub fn Store.end_restored_sector(edit self) {
  while @open.pop() is some(sector) { @disk.abandon(sector.number) }
}

fn Store.restore_whole(edit self, block: Size, bytes: [u8]) -> Bool {
  sector = @allocate(bytes.size) else return false
  @disk.open_blank(sector)
  @disk.write_at(Place { sector, offset: 0 }, bytes)
  @disk.abandon(sector)
  @map.set(block, Location { sector, slot: 0, size: bytes.size })
  true
}

fn Store.place_restored(edit self, block: Size, size: Size, starts_sector: Bool) -> Place? {
  if not starts_sector {
    if @open.is_empty() or @cost(size) > @ledger.room(@open[0].number) { return none }
    return @append(0, block, size)
  }

  sector = try @allocate(@cost(size))
  @open.push(OpenSector.new(sector))
  @disk.open_blank(sector)
  @add_slot(0, block, size)
}
