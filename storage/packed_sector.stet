// The layout of a sector that holds fragments.
//
// The fragments grow from its start, and their slots grow back from its end, so slot 0 is last.
// A slot has the number of the fragment's block (4 bytes) and the fragment's offset (2 bytes), both
// little-endian. The map has the fragment's size.
//
// Nothing in a sector changes when a fragment dies. It's live while the map points to its slot.

import ./block_map { BlockMap, Location }

pub const slot_size = 6

// Returns the fragment at a location, given the bytes of its sector.
pub fn fragment_at(sector: [u8], location: Location) -> [u8] {
  require slot_offset(sector.size, location.slot) >= 0
  require fragment_start(sector, location.slot) + location.size <= sector.size

  start = fragment_start(sector, location.slot)
  sector[start..start + location.size]
}

pub data Fragment { block: Size, location: Location }

// Lists the live fragments of the sector that has this number, in the order of their slots.
// `live_bytes` is what they and their slots add up to, which says when they've all been found.
pub fn live_fragments(
  sector: [u8],
  number: Size,
  live_bytes: Size,
  map: BlockMap,
) -> List<Fragment> {
  var fragments = List<Fragment>(), found_bytes = 0, slot = 0
  while found_bytes < live_bytes {
    block = fragment_owner(sector, slot)
    if map.get(block) is some(location) and location.sector == number and location.slot == slot {
      fragments.push(Fragment { block, location })
      found_bytes += location.size + slot_size
    }

    slot += 1
  }

  fragments
}

// A sector that's being filled in memory. Its place on the disk is out of date until it's closed.
pub type OpenSector {
  pub readonly number: Size,
  pub readonly bytes: List<u8>,
  pub readonly largest_fragment: Size = 0,
  slot_count: Size = 0,
  fragments_end: Size = 0,
}

pub fn OpenSector.new(number: Size, size: Size) -> OpenSector {
  OpenSector { number, bytes: List.filled(size, u8(0)) }
}

// Starts on another sector, in the same memory.
pub fn OpenSector.restart(edit self, number: Size) {
  (@number, @largest_fragment, @slot_count, @fragments_end) = (number, 0, 0, 0)
}

// Takes up the live fragments from the sector's bytes on the disk.
pub fn OpenSector.load(edit self, bytes: [u8], live_bytes: Size, edit map: BlockMap) {
  @bytes.copy_from(bytes)
  @compact(live_bytes, edit map)
}

// Whether a fragment of this size can be appended without compacting first.
pub fn OpenSector.can_append(self, size: Size) -> Bool {
  @fragments_end + size <= slot_offset(@bytes.size, @slot_count)
}

// Adds a block's fragment, and points the map to it.
pub fn OpenSector.append(edit self, block: Size, fragment: [u8], edit map: BlockMap) {
  require fragment.size > 0, @can_append(fragment.size)

  @bytes[@fragments_end..@fragments_end + fragment.size].copy_from(fragment)
  @add_slot(block, fragment.size, edit map)
}

// Slides the live fragments together over the dead ones, and points the map to their new slots.
pub fn OpenSector.compact(edit self, live_bytes: Size, edit map: BlockMap) {
  fragments = live_fragments(@bytes, @number, live_bytes, map)
  @restart(@number)
  for Fragment { block, location } in fragments {
    @bytes.copy_items(fragment_start(@bytes, location.slot), @fragments_end, location.size)
    @add_slot(block, location.size, edit map)
  }
}

// Gives the next slot to the fragment that has just been put at `fragments_end`.
fn OpenSector.add_slot(edit self, block: Size, size: Size, edit map: BlockMap) {
  at = slot_offset(@bytes.size, @slot_count)
  @bytes.store_le32(at, u32(block))
  @bytes.store_le16(at + 4, u16(@fragments_end))
  map.set(block, Location { sector: @number, slot: @slot_count, size })
  @slot_count += 1
  @fragments_end += size
  @largest_fragment = max(@largest_fragment, size)
}

fn fragment_owner(sector: [u8], slot: Size) -> Size {
  sector.load_le32(slot_offset(sector.size, slot))
}

pub fn fragment_start(sector: [u8], slot: Size) -> Size {
  sector.load_le16(slot_offset(sector.size, slot) + 4)
}

fn slot_offset(sector_size: Size, slot: Size) -> Int { sector_size - (slot + 1) * slot_size }
