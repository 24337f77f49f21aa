// Takes a store's blocks out a sector at a time, and puts them into a new store in the same way.
//
// Packing the same blocks afresh could need more sectors, so those that share one are kept
// together.

part of store

import ./record

pub spec fn Store.are_current(self, records: [u8]) -> Bool {
  record.are_current(records, @layout())
}

// Adds a record for each block that's in the same sector as this one, and for nothing that's dead.
pub fn Store.save_sector_of(edit self, block: Size, edit out: List<u8>) {
  proved require @is_valid(), block < @map.block_count, @map.locations[block] is not none
  proved require @are_current(out)
  claim never panics except [add_one]
  claim @is_valid(), @has_shape_of(old self), @layout() == (old self).layout()
  claim @are_current(out), out.size <= old out.size + 8 * @disk.sector_size
  claim @disk.reads <= old @disk.reads + 1

  proof @block_is_stored(block)
  proof @block_is_charged(block)
  layout: ProofOnly<Layout> = proof_only(@layout())
  Location { sector, size, .. } = @map.get(block) else panic("the block is stored")
  if @is_whole(size) {
    return @disk.read(sector, bytes => record.put(edit out, true, block, bytes, layout))
  }

  @hold(sector)
  bytes = @disk.buffered(sector)
  for i, fragment in @held_fragments {
    invariant record.are_current(out, layout),
      out.size <= old out.size + 2 * total_cost(@held_fragments[..i])

    proof @block_is_charged(fragment.block)
    stored = bytes[fragment.start..fragment.start + fragment.size]
    record.put(edit out, i == 0, fragment.block, stored, layout)
  }

  @disk.let_go()
}

// Gives a block its bytes, in a free sector or else in the sector of the one before it. Returns
// false if it has some already, or if they don't fit there. This sets a new disk up, and so counts
// as neither a read nor a write.
pub fn Store.restore(edit self, block: Size, bytes: [u8], starts_sector: Bool) -> Bool {
  proved require @is_valid(), block < @map.block_count, is_storable(bytes.size, @disk.sector_size)
  claim never panics
  claim @is_valid(), @has_shape_of(old self), @keeps_all_but(block, old self)
  claim @stored(block) == if result { bytes } else { (old self).stored(block) }

  if @map.get(block) is not none { return false }
  if starts_sector { @end_restored_sector() }
  if starts_sector and @is_whole(bytes.size) { return @restore_whole(block, bytes) }

  place = @place_restored(block, bytes.size, starts_sector) else return false
  prove place.offset + bytes.size <= @disk.sector_size
  spec placed = self
  @disk.write_at(place, bytes)
  proof @is_filled_safely(placed, block, place, bytes, 0, 0)
  true
}

// Closes the sector that `restore` was filling, if there is one.
pub fn Store.end_restored_sector(edit self) {
  proved require @is_valid()
  claim never panics
  claim @is_valid(), @has_shape_of(old self), @open.is_empty()

  while @open.pop() is some(sector) {
    invariant @is_valid()

    @disk.abandon(sector.number)
  }
}

fn Store.restore_whole(edit self, block: Size, bytes: [u8]) -> Bool {
  proved require @is_sound(), bytes.size == @disk.sector_size
  proved require block < @map.block_count, @map.homes()[block] is none
  claim never panics
  claim @is_sound(), @has_shape_of(old self), @keeps_all_but(block, old self)
  claim @stored(block) == if result { bytes } else { (old self).stored(block) }

  proof @open_is_tracked()
  sector = @allocate(bytes.size) else return false
  @disk.open_blank(sector)
  @disk.write_at(Place { sector, offset: 0 }, bytes)
  @disk.abandon(sector)
  prove @disk.open_sectors == old @disk.open_sectors
  spec home = Home { sector, size: bytes.size }
  proof moving_swaps_the_debt(@map.homes(), @ledger.live, @disk.sector_size, block, home)
  @map.set(block, Location { sector, slot: 0, size: bytes.size })
  proof layout_stays_valid((old self).layout(), @layout(), sector, @open)
  prove is_tracked(@open, @disk.open_sectors, @ledger.live)

  // Without this step, the proof needs the longer search.
  prove are_notes_true(@notes, @map.homes(), @ledger.live, @disk.sector_size)
  true
}

fn Store.place_restored(edit self, block: Size, size: Size, starts_sector: Bool) -> Place? {
  proved require @is_sound(), 0 < size and is_storable(size, @disk.sector_size)
  proved require block < @map.block_count, @map.homes()[block] is none
  proved require if starts_sector { @open.is_empty() and size < @disk.sector_size }
  claim never panics
  claim @is_sound(), @has_shape_of(old self), @keeps_all_but(block, old self)
  claim match result {
    some(place) => @disk.is_open(place.sector)
      and place.sector < @disk.sectors().size
      and @layout().is_placed(block, place, size)
      and @map.homes()[block] == Home { sector: place.sector, size }
      and size < @disk.sector_size
    none => identical(self, old self)
  }

  proof @open_is_tracked()
  if not starts_sector {
    if @open.is_empty() or @cost(size) > @ledger.room(@open[0].number) { return none }
    return @append(0, block, size)
  }

  sector = try @allocate(@cost(size))
  @open.push(OpenSector.new(sector))
  @disk.open_blank(sector)
  proof layout_stays_valid((old self).layout(), @layout(), sector, @open)
  proof empty_sector_is_described(@layout(), sector)
  @add_slot(0, block, size)
}
