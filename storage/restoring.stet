// Puts an image's blocks into a new store, by the same steps as a write.
//
// It differs from a write in two ways. The image says which blocks share a sector, since packing
// them afresh could need more sectors. And it sets a new disk up, so it counts no read or write.

part of store

// Gives a block its bytes, in a free sector or else in the sector of the one before it. Returns
// false if it has some already, or if they don't fit there.
pub fn Store.restore(edit self, block: Size, bytes: [u8], starts_sector: Bool) -> Bool {
  proved require @is_valid(), block < @map.block_count, is_storable(bytes.size, @disk.sector_size)
  claim never panics
  claim @is_valid(), @has_shape_of(old self), @keeps_all_but(block, old self)
  claim @stored(block) == if result { bytes } else { (old self).stored(block) }

  if @map.get(block) is not none { return false }
  if starts_sector { return @restore_first(block, bytes) }

  if @open.is_empty() or @cost(bytes.size) > @ledger.room(@open[0].number) { return false }
  place = @append(0, block, bytes.size)
  @fill(block, place, bytes)
  true
}

// Restores the first block of a sector. If that's a fragment, its sector is then the only open one.
fn Store.restore_first(edit self, block: Size, bytes: [u8]) -> Bool {
  proved require @is_valid(), is_storable(bytes.size, @disk.sector_size)
  proved require block < @map.block_count, @map.homes()[block] is none
  claim never panics
  claim @is_valid(), @has_shape_of(old self), @keeps_all_but(block, old self)
  claim @stored(block) == if result { bytes } else { (old self).stored(block) }

  @end_restored_sector()
  if @is_whole(bytes.size) { return @put_whole(block, bytes) }

  proof @open_is_tracked()
  sector = @allocate(@cost(bytes.size)) else return false
  @open.push(OpenSector.new(sector))
  place = @add_first_slot(0, block, bytes.size)
  @fill(block, place, bytes)
  true
}

// Closes the sector that `restore` was filling, if there is one.
pub fn Store.end_restored_sector(edit self) {
  proved require @is_valid()
  claim never panics
  claim @is_valid(), @has_shape_of(old self), @open.is_empty()

  while @open.pop() is some(sector) {
    invariant @is_valid()

    @disk.close_uncounted(sector.number)
  }
}
