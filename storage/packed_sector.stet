// The layout of a sector that holds fragments.
//
// The fragments grow from its start, and their slots grow back from its end, so slot 0 is last.
// A slot has the number of the fragment's block (4 bytes) and the fragment's offset (2 bytes), both
// little-endian. The map has the fragment's size.
//
// Nothing in a sector changes when a fragment dies. It's live while the map points to its slot.

part proofs/packed_sector

import ./block_map { BlockMap, Home, Location }
import ./disk { Disk, Place, is_overwritten }

pub const slot_size = 6

pub data Fragment { block: Size, start: Size, size: Size }

pub spec fn Fragment.is_at_home(self, number: Size, homes: [Home?]) -> Bool {
  @block < homes.size and homes[@block] == Home { sector: number, size: @size }
}

// Whether these are fragments of different blocks, which the map has in the sector with this
// number.
pub spec fn are_at_home(fragments: [Fragment], number: Size, homes: [Home?]) -> Bool {
  (every fragment in fragments { fragment.is_at_home(number, homes) })
    and every j in 0..fragments.size {
      every i in 0..j { fragments[i].block != fragments[j].block }
    }
}

// Lists the live fragments of the sector that has this number, in the order of their slots.
// `live_bytes` is what they and their slots add up to, which says when they've all been found. It
// returns false if they don't add up to that, since these bytes then aren't that sector's.
pub fn list_live(
  sector: [u8],
  number: Size,
  live_bytes: Size,
  map: BlockMap,
  edit fragments: List<Fragment>,
) -> Bool {
  spec locations = map.locations
  proved require is_packed(sector, number, locations), live_bytes == load_from(locations, number, 0)
  claim never panics
  claim result, are_at_home(fragments, number, map.homes())
  claim are_live(fragments, sector, number, locations), total_cost(fragments) == live_bytes

  fragments.clear()
  var found_bytes = 0, slot = 0
  while found_bytes < live_bytes and slot_offset(sector.size, slot) >= 0 {
    invariant fragments.size <= slot, are_listed(fragments, sector, number, locations, slot)
    invariant found_bytes == total_cost(fragments)
    invariant found_bytes + load_from(locations, number, slot) == live_bytes

    proof load_of_one_slot(sector, number, locations, slot)
    block = fragment_owner(sector, slot)
    if block >= map.block_count { return false }
    if map.get(block) is some(location) and location.sector == number and location.slot == slot {
      fragments.push(Fragment { block, start: fragment_start(sector, slot), size: location.size })
      found_bytes += location.size + slot_size
    }

    slot += 1
  }

  proof listing_ends(fragments, sector, number, locations, slot)
  found_bytes == live_bytes
}

// How far a sector that's open has been filled.
pub type OpenSector {
  pub readonly number: Size,
  pub readonly largest_fragment: Size = 0,
  slot_count: Size = 0,
  fragments_end: Size = 0,
}
  claim @slot_count <= @fragments_end, @largest_fragment <= @fragments_end

pub spec fn OpenSector.filled(self) -> Int { @fragments_end + slot_size * @slot_count }

pub spec fn total_cost(fragments: [Fragment]) -> Int {
  fragments.sum(fragment => fragment.size + slot_size)
}

// Whether the map has bits for any fragment in this sector.
pub spec fn can_map(map: BlockMap, number: Int, sector_size: Int) -> Bool {
  number <= map.largest.sector
    and map.largest.slot == sector_size / (slot_size + 1)
    and map.largest.size == sector_size
    and sector_size <= 1 << 16
}

// Starts with no fragments.
pub fn OpenSector.new(number: Size) -> OpenSector { OpenSector { number } }

// Whether a fragment of this size can be appended without compacting first.
pub fn OpenSector.can_append(self, sector_size: Size, size: Size) -> Bool {
  @fragments_end + size <= slot_offset(sector_size, @slot_count)
}

// Gives the next slot to a block, and points the map to it. Returns where the caller has to put the
// fragment.
pub inline fn OpenSector.append(
  edit self,
  edit disk: Disk,
  block: Size,
  size: Size,
  edit map: BlockMap,
) -> Size {
  require size > 0, @can_append(disk.sector_size, size)
  proved require disk.is_open(@number), @number < disk.sectors().size
  proved require block < map.block_count, can_map(map, @number, disk.sector_size)
  claim never panics
  claim result == old @fragments_end, @largest_fragment > 0
  claim is_appended(old self, self, (old disk).sectors(), disk.sectors(), block, size)
  claim map.locations == (old map.locations).with_item_at(block, Location {
    sector: @number,
    slot: old @slot_count,
    size,
  })

  claim map.homes() == (old map).homes().with_item_at(block, Home { sector: @number, size })

  (start, at) = (@fragments_end, slot_offset(disk.sector_size, @slot_count))
  var slot = [u8(0); slot_size]
  slot.store_le32(0, u32(block))
  slot.store_le16(4, u16(start))
  disk.write_at(Place { sector: @number, offset: at }, slot)
  map.set(block, Location { sector: @number, slot: @slot_count, size }, start)
  @slot_count += 1
  @fragments_end += size
  @largest_fragment = max(@largest_fragment, size)
  start
}

// Slides the live fragments together over the dead ones, and points the map to their new slots.
pub fn OpenSector.compact(edit self, edit disk: Disk, live: [Fragment], edit map: BlockMap) {
  proved require disk.is_open(@number), are_at_home(live, @number, map.homes())
  proved require can_map(map, @number, disk.sector_size)
  spec first = layout_of(old disk, old map)
  proved require first.is_packed(@number),
    are_live(live, first.sector(@number), @number, first.locations)
  claim never panics
  claim map.homes() == (old map).homes()
  claim @filled() == total_cost(live)
  claim @describes(layout_of(disk, map)), layout_of(disk, map).changes_only(@number, first)
  claim every block, location in first.locations {
    if location?.sector == @number { layout_of(disk, map).stored(block) == first.stored(block) }
  }

  (@largest_fragment, @slot_count, @fragments_end) = (0, 0, 0)

  // The layout without the fragments that are still to move. Each pass appends one to it.
  spec var placed = first.without(@number)
  for done, Fragment { block, start, size } in live {
    invariant is_compacting(self, live, done, first, placed), @filled() == total_cost(live[..done])
    invariant placed.sectors == disk.sectors(),
      placed.sector_size == disk.sector_size,
      @number < disk.sectors().size
    invariant placed.locations.size == map.locations.size
    invariant every other, location in map.locations {
      if location?.sector == @number and not has_block(live[..done], other) {
        placed.locations[other] is none
      } else {
        placed.locations[other] == location
      }
    }

    invariant every other, location in first.locations {
      has_block(live, other) or map.locations[other] == location
    }

    spec (was, before) = (self, placed)
    new_start = @append(edit disk, block, size, edit map)
    spec appended = Layout {
      ..before,
      sectors: disk.sectors(),
      locations: before.locations.with_item_at(block, map.locations[block]),
    }

    if new_start != start {
      disk.copy_between(
        Place { sector: @number, offset: start },
        Place { sector: @number, offset: new_start },
        size,
      )
    }

    spec placed = Layout { ..appended, sectors: disk.sectors() }
    proof one_more_is_compacted(was, self, live, done, first, before, appended, placed)
  }

  prove placed.locations == map.locations

  proof compacting_ends(self, live, first, placed)
}

fn fragment_owner(sector: [u8], slot: Size) -> Size {
  claim result == owner_in(sector, slot)

  sector.load_le32(slot_offset(sector.size, slot))
}

pub fn fragment_start(sector: [u8], slot: Size) -> Size {
  require slot_offset(sector.size, slot) >= 0
  claim result == start_in(sector, slot)

  sector.load_le16(slot_offset(sector.size, slot) + 4)
}

pub fn slot_offset(sector_size: Size, slot: Size) -> Int { sector_size - (slot + 1) * slot_size }
