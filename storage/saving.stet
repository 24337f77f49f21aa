// Takes a store's blocks out as an image's records, a sector at a time.

part of store

import ./record

pub spec fn Store.are_current(self, records: [u8]) -> Bool {
  record.are_current(records, @layout())
}

// Adds a record for each block that's in the same sector as this one, and for nothing that's dead.
pub fn Store.save_sector_of(edit self, block: Size, edit out: List<u8>) {
  proved require @is_valid(), block < @map.block_count, @map.locations[block] is not none
  proved require @are_current(out)
  claim never panics except [add_one]
  claim @is_valid(), @has_shape_of(old self), @layout() == (old self).layout()
  claim @are_current(out), out.size <= old out.size + 8 * @disk.sector_size
  claim @disk.reads <= old @disk.reads + 1

  proof @block_is_stored(block)
  proof @block_is_charged(block)
  proof @open_is_tracked()
  spec layout = @layout()
  Location { sector, size, .. } = @map.get(block) else panic("the block is stored")
  if @is_whole(size) {
    proof if @disk.is_open(sector) { no_whole_is_packed(layout, sector) }
    @disk.hold(sector, is_open: false)
    record.put(edit out, true, block, @disk.buffered(sector), proof_only(layout))
  } else {
    @hold(sector)
    bytes = @disk.buffered(sector)
    for i, fragment in @held_fragments {
      invariant record.are_current(out, layout),
        out.size <= old out.size + 2 * total_cost(@held_fragments[..i])

      stored = bytes[fragment.start..fragment.start + fragment.size]
      record.put(edit out, i == 0, fragment.block, stored, proof_only(layout))
    }
  }

  @disk.let_go()
}
