// Where each block's bytes lie, and why a change to one sector harms no other block.

part of packed_sector

// The disk's bytes and the map's locations, which between them say what each block has.
pub spec data Layout { sector_size: Size, sectors: List<List<u8>>, locations: List<Location?> }

pub spec fn layout_of(disk: Disk, map: BlockMap) -> Layout {
  Layout { sector_size: disk.sector_size, sectors: disk.sectors(), locations: map.locations }
}

pub spec fn Layout.sector(self, number: Int) -> [u8] { @sectors.get(number) else [] }

// The bytes that a block's location points to.
pub spec fn Layout.stored(self, block: Int) -> [u8] {
  some(some(at)) = @locations.get(block) else return []
  if at.size == @sector_size { @sector(at.sector) } else { fragment_in(@sector(at.sector), at) }
}

spec fn fragment_in(sector: [u8], at: Location) -> [u8] {
  sector.slice(start_in(sector, at.slot), start_in(sector, at.slot) + at.size) else []
}

spec fn slot_byte(sector: [u8], slot: Int, index: Int) -> Int {
  sector.get(slot_at(sector.size, slot) + index) else 0
}

spec fn slot_at(sector_size: Int, slot: Int) -> Int { sector_size - (slot + 1) * slot_size }

spec fn owner_in(sector: [u8], slot: Int) -> Int {
  opaque
  slot_byte(sector, slot, 0)
    + (slot_byte(sector, slot, 1) << 8)
    + (slot_byte(sector, slot, 2) << 16)
    + (slot_byte(sector, slot, 3) << 24)
}

spec fn start_in(sector: [u8], slot: Int) -> Int {
  opaque

  claim result >= 0

  slot_byte(sector, slot, 4) + (slot_byte(sector, slot, 5) << 8)
}

// Each of a sector's blocks owns its slot. Their fragments are in the slots' order, and overlap
// neither each other nor a slot.
spec fn is_packed(sector: [u8], number: Int, locations: [Location?]) -> Bool {
  opaque
  every block, location in locations {
    if location is some(at) and at.sector == number {
      end = start_in(sector, at.slot) + at.size
      has_owners(sector, at.slot, locations.size)
        and owner_in(sector, at.slot) == block
        and every other in locations {
          if other is some(next) and next.sector == number {
            end <= slot_at(sector.size, next.slot)
              and (next.slot <= at.slot or end <= start_in(sector, next.slot))
          }
        }
    }
  }
}

// The first `count` slots name real blocks, though those may since have moved.
spec fn has_owners(sector: [u8], count: Int, block_count: Int) -> Bool {
  every slot in 0..count { owner_in(sector, slot) < block_count }
}

pub spec fn Layout.is_packed(self, number: Int) -> Bool {
  0 <= number < @sectors.size
    and @sectors[number].size == @sector_size
    and is_packed(@sectors[number], number, @locations)
}

// Each block has a whole sector, or is in one that's packed.
pub spec fn Layout.is_valid(self) -> Bool {
  opaque
  every location in @locations {
    if location is some(at) {
      at.sector < @sectors.size and (at.size == @sector_size or @is_packed(at.sector))
    }
  }
}

// The sector is packed, and has nothing live beyond what's been filled.
pub spec fn OpenSector.describes(self, layout: Layout) -> Bool {
  opaque

  claim if result { layout.is_packed(@number) }

  layout.is_packed(@number)
    and @fragments_end <= slot_at(layout.sector_size, @slot_count - 1)
    and has_owners(layout.sector(@number), @slot_count, layout.locations.size)
    and every location in layout.locations {
      if location is some(at) and at.sector == @number {
        at.slot < @slot_count
          and start_in(layout.sector(@number), at.slot) + at.size <= @fragments_end
      }
    }
}

// No other sector's bytes have changed since `was`, and no block has moved to one.
pub spec fn Layout.changes_only(self, number: Int, was: Layout) -> Bool {
  @sector_size == was.sector_size
    and @sectors.size >= was.sectors.size
    and (every other, bytes in was.sectors { other == number or @sectors[other] == bytes })
    and @locations.size == was.locations.size
    and every block, location in @locations {
      if location is some(at) and at.sector != number { location == was.locations[block] }
    }
}

// Every block but this one has the bytes that it had.
pub spec fn Layout.keeps_all_but(self, block: Int, was: Layout) -> Bool {
  @locations.size == was.locations.size
    and every other in 0..@locations.size { other == block or @stored(other) == was.stored(other) }
}

pub spec fn Layout.keeps_all(self, was: Layout) -> Bool { @keeps_all_but(-1, was) }

// Whether a block's fragment has this place and size.
pub spec fn Layout.is_placed(self, block: Int, place: Place, size: Int) -> Bool {
  @locations.get(block) is some(some(at))
    and at.sector == place.sector
    and at.size == size
    and start_in(@sector(at.sector), at.slot) == place.offset
}

// A change that leaves one sector in order leaves them all in order.
pub proof fn layout_stays_valid(was: Layout, now: Layout, number: Int, open: [OpenSector]) {
  require was.is_valid(), now.changes_only(number, was)
  require now.is_packed(number) or every location in now.locations {
    if location is some(at) and at.sector == number {
      number < now.sectors.size and at.size == now.sector_size
    }
  }

  claim now.is_valid()
  claim every other in open {
    if other.number != number and other.describes(was) { other.describes(now) }
  }

  claim every block, location in now.locations {
    if location is some(at) and at.sector != number { now.stored(block) == was.stored(block) }
  }
}

// A fragment lies inside its sector, before its slot.
pub spec fn Layout.is_inside(self, at: Location) -> Bool {
  start_in(@sector(at.sector), at.slot) + at.size <= slot_at(@sector_size, at.slot)
}

pub proof fn fragment_is_inside(layout: Layout, block: Size) {
  require layout.locations.get(block) is some(some(at)) and layout.is_packed(at.sector)
  claim layout.locations[block] is some(at)
    and layout.is_inside(at)
    and layout.stored(block).size == at.size
}

pub proof fn no_whole_is_packed(layout: Layout, number: Size) {
  require layout.is_packed(number)
  claim every location in layout.locations {
    if location is some(at) and at.sector == number { at.size < layout.sector_size }
  }
}

pub proof fn empty_sector_is_described(layout: Layout, number: Size) {
  require number < layout.sectors.size, layout.sectors[number].size == layout.sector_size
  require every location in layout.locations { location?.sector != number }
  claim OpenSector.new(number).describes(layout)
}

proof fn slots_stay(was: [u8], now: [u8], count: Int) {
  require now.size == was.size
  require every i in max(slot_at(was.size, count - 1), 0)..was.size { now[i] == was[i] }
  claim every slot in 0..count { owner_in(now, slot) == owner_in(was, slot) }

  claim every slot in 0..count { start_in(now, slot) == start_in(was, slot) }
}

// `now` is `was` with one more slot, and `after` is `before` with that slot written.
spec fn is_appended(
  was: OpenSector,
  now: OpenSector,
  before: [List<u8>],
  after: [List<u8>],
  block: Size,
  size: Size,
) -> Bool {
  (number, slot) = (was.number, was.slot_count)
  if number >= before.size or after.size != before.size { return false }
  (from, to) = (before[number], after[number])
  at = slot_at(from.size, slot)
  now.number == number
    and now.slot_count == slot + 1
    and now.fragments_end == was.fragments_end + size
    and now.fragments_end <= at
    and after == before.with_item_at(number, to)
    and to.size == from.size
    and (every i in 0..to.size { at <= i < at + slot_size or to[i] == from[i] })
    and owner_in(to, slot) == block
    and start_in(to, slot) == was.fragments_end
}

pub proof fn appending_harms_nothing(
  was: OpenSector,
  now: OpenSector,
  before: Layout,
  after: Layout,
  block: Size,
  size: Size,
) {
  require was.describes(before), is_appended(was, now, before.sectors, after.sectors, block, size)
  require block < before.locations.size, after.sector_size == before.sector_size
  require after.locations == before.locations.with_item_at(block, Location {
    sector: was.number,
    slot: was.slot_count,
    size,
  })

  claim now.describes(after),
    after.changes_only(was.number, before),
    after.keeps_all_but(block, before)
  claim after.is_placed(block, Place { sector: was.number, offset: was.fragments_end }, size)
}

pub proof fn filling_harms_nothing(
  sector: OpenSector,
  before: Layout,
  after: Layout,
  block: Size,
  offset: Size,
  bytes: [u8],
) {
  spec number = sector.number

  require sector.describes(before),
    before.is_placed(block, Place { sector: number, offset }, bytes.size)
  require is_overwritten(before.sectors, after.sectors, Place { sector: number, offset }, bytes)
  require after.locations == before.locations, after.sector_size == before.sector_size

  claim sector.describes(after), after.changes_only(number, before)
  claim after.keeps_all_but(block, before), after.stored(block) == bytes

  (from, to) = (before.sectors[number], after.sectors[number])
  slots_stay(from, to, sector.slot_count)
}

// What a sector's fragments take with their slots, from one slot on.
pub spec fn load_from(locations: [Location?], number: Int, slot: Int) -> Int {
  opaque

  claim result >= 0

  locations.sum(location => share_from(location, number, slot))
}

pub spec fn share_from(location: Location?, number: Int, slot: Int) -> Int {
  if location is some(at) and at.sector == number and at.slot >= slot {
    at.size + slot_size
  } else {
    0
  }
}

// Only a slot's owner can be in it.
proof fn load_of_one_slot(sector: [u8], number: Int, locations: [Location?], slot: Size) {
  require is_packed(sector, number, locations)

  spec owned = locations.get(owner_in(sector, slot)) else none
  claim load_from(locations, number, slot) - load_from(locations, number, slot + 1)
    == share_from(owned, number, slot) - share_from(owned, number, slot + 1)
  claim every block, location in locations {
    if location is some(at) and at.sector == number and at.slot == slot {
      block == owner_in(sector, slot)
    }
  }
}

// These are all of a sector's fragments below a slot, in order.
spec fn are_listed(
  fragments: [Fragment],
  sector: [u8],
  number: Int,
  locations: [Location?],
  slot: Int,
) -> Bool {
  (every i, fragment in fragments {
    locations.get(fragment.block) is some(some(at))
      and at.sector == number
      and at.size == fragment.size
      and i <= at.slot < slot
      and fragment.start == start_in(sector, at.slot)
  })
    and (every j in 0..fragments.size {
      every i in 0..j {
        slot_of(fragments[i], locations) < slot_of(fragments[j], locations)
      }
    })
    and every block, location in locations {
      if location is some(at) and at.sector == number and at.slot < slot {
        has_block(fragments, block)
      }
    }
}

spec fn slot_of(fragment: Fragment, locations: [Location?]) -> Int {
  if locations.get(fragment.block) is some(some(at)) { at.slot } else { 0 }
}

pub spec fn has_block(fragments: [Fragment], block: Int) -> Bool {
  fragments.any(fragment => fragment.block == block)
}

// These are all of a sector's fragments, in order, and there's room after them for as many slots.
pub spec fn are_live(
  fragments: [Fragment],
  sector: [u8],
  number: Int,
  locations: [Location?],
) -> Bool {
  opaque
  (every fragment in fragments {
    locations.get(fragment.block) is some(some(at))
      and at.sector == number
      and at.size == fragment.size
      and fragment.start == start_in(sector, at.slot)
      and fragment.start + fragment.size <= slot_at(sector.size, fragments.size - 1)
  })
    and (every j in 0..fragments.size {
      every i in 0..j {
        fragments[i].start + fragments[i].size <= fragments[j].start
          and fragments[i].block != fragments[j].block
      }
    })
    and every block, location in locations {
      if location is some(at) and at.sector == number { has_block(fragments, block) }
    }
}

proof fn listing_ends(
  fragments: [Fragment],
  sector: [u8],
  number: Int,
  locations: [Location?],
  slot: Size,
) {
  require is_packed(sector, number, locations),
    are_listed(fragments, sector, number, locations, slot)
  require load_from(locations, number, slot) == 0
  claim are_live(fragments, sector, number, locations)
}

// The first `done` live fragments of `first` have been moved. `placed` is the layout now, without
// the others.
spec fn is_compacting(
  sector: OpenSector,
  live: [Fragment],
  done: Int,
  first: Layout,
  placed: Layout,
) -> Bool {
  opaque
  number = sector.number
  limit = slot_at(first.sector_size, live.size - 1)
  0 <= done <= live.size
    and first.is_packed(number)
    and are_live(live, first.sector(number), number, first.locations)
    and sector.describes(placed)
    and sector.slot_count == done
    and placed.changes_only(number, first)
    and (every i in done..live.size { sector.fragments_end <= live[i].start })
    and (every i in sector.fragments_end..limit {
      placed.sector(number).get(i) == first.sector(number).get(i)
    })
    and (every fragment in live[..done] {
      placed.stored(fragment.block) == first.stored(fragment.block)
    })
}

proof fn one_more_is_compacted(
  was: OpenSector,
  now: OpenSector,
  live: [Fragment],
  done: Size,
  first: Layout,
  before: Layout,
  appended: Layout,
  after: Layout,
) {
  require is_compacting(was, live, done, first, before), done < live.size

  spec (block, start, size) = (live[done].block, live[done].start, live[done].size)
  spec number = was.number

  require is_appended(was, now, before.sectors, appended.sectors, block, size),
    block < before.locations.size
  require appended.locations
    == before.locations.with_item_at(block, Location { sector: number, slot: was.slot_count, size })
  require after.locations == appended.locations
  require appended.sector_size == before.sector_size, after.sector_size == before.sector_size
  require appended.sector(number).slice(start, start + size) is some(bytes)
    and is_overwritten(
      appended.sectors,
      after.sectors,
      Place { sector: number, offset: was.fragments_end },
      bytes,
    )

  claim is_compacting(now, live, done + 1, first, after)

  bytes = appended.sector(number)[start..start + size]
  prove bytes == first.sector(number)[start..start + size]
  appending_harms_nothing(was, now, before, appended, block, size)
  filling_harms_nothing(now, appended, after, block, was.fragments_end, bytes)
}

// The layout as if a sector had no blocks.
spec fn Layout.without(self, number: Int) -> Layout {
  Layout {
    ..self,
    locations: @locations.map(location => if location is some(at) and at.sector == number {
      none
    } else {
      location
    }),
  }
}

proof fn compacting_ends(sector: OpenSector, live: [Fragment], first: Layout, last: Layout) {
  require is_compacting(sector, live, live.size, first, last)
  require every block, location in first.locations {
    has_block(live, block) or last.locations.get(block) == some(location)
  }

  claim sector.describes(last), last.changes_only(sector.number, first)
  claim every block, location in first.locations {
    if location?.sector == sector.number { last.stored(block) == first.stored(block) }
  }
}
