// Why the store's steps leave every block's bytes where the map says they are.

part of store

import ../packed_sector {
  appending_harms_nothing, are_at_home, are_live, can_map, empty_sector_is_described,
  filling_harms_nothing, fragment_is_inside, has_block, layout_of, layout_stays_valid, load_from,
  no_whole_is_packed, share_from, total_cost,
}

spec fn Store.layout(self) -> Layout { layout_of(@disk, @map) }

// The ledger never offers a whole block's sector as one to drain, since it has no slots to read.
spec fn are_wholes_unlisted(homes: [Home?], ledger: Ledger) -> Bool {
  every home in homes {
    if home is some(at) and at.size == ledger.sector_size { not ledger.has_fragments(at.sector) }
  }
}

// Each of the open sectors but this one is as its record says.
spec fn Store.describes_all_but(self, number: Int) -> Bool {
  every sector in @open { sector.number == number or sector.describes(@layout()) }
}

// A sector that isn't in use has no blocks.
proof fn Store.free_sector_is_empty(self, sector: Size) {
  require @is_sound(), not @ledger.is_in_use(sector)
  claim every location in @map.locations { location?.sector != sector }

  prove every block, location in @map.locations { location?.sector != sector } by {
    @block_is_charged(block)
  }
}

// A sector that's in use has a block, which isn't whole if there's room or a fragment on record.
proof fn Store.sector_is_packed(self, sector: Size) {
  require @is_sound(),
    @ledger.is_in_use(sector),
    @ledger.room_in(sector) > 0 or @ledger.has_fragments(sector)
  claim @layout().is_packed(sector)

  @empty_is_free(sector)
  if @map.homes().find_where(home => is_in(home, sector)) is some(block) {
    @block_is_charged(block)
  }
}

pub proof fn Store.block_is_stored(self, block: Size) {
  require @is_sound(), block < @map.block_count
  claim match @map.locations[block] {
    some(at) => at.sector < @disk.sectors().size
      and is_storable(at.size, @disk.sector_size)
      and @stored(block).size == at.size
      and (at.size == @disk.sector_size
        or @layout().is_packed(at.sector) and @layout().is_inside(at))
    none => @stored(block).is_empty()
  }

  @block_is_charged(block)
  if @map.locations[block] is some(at) and at.size != @disk.sector_size {
    fragment_is_inside(@layout(), block)
  }
}

// A packed sector has only fragments, which add up to its live bytes.
proof fn Store.fragments_add_up(self, sector: Size) {
  require @is_consistent(0, 0), @layout().is_packed(sector), sector < @ledger.live.size
  claim @ledger.live[sector] == load_from(@map.locations, sector, 0)

  (homes, locations, sector_size) = (@map.homes(), @map.locations, @disk.sector_size)
  no_whole_is_packed(@layout(), sector)

  prove load(homes, sector, sector_size) == load_from(locations, sector, 0)
}

// A fragment's bytes have been written to the place that it was given.
proof fn Store.is_filled_safely(
  self,
  was: Store,
  block: Size,
  place: Place,
  bytes: [u8],
  debtor: Int,
  debt: Int,
) {
  require was.is_sound_but_for(debtor, debt),
    was.disk.is_open(place.sector),
    block < was.map.block_count
  require was.layout().is_placed(block, place, bytes.size)
  require is_overwritten(was.disk.sectors(), @disk.sectors(), place, bytes)
  require identical(self, Store { ..was, disk: @disk })
  require @disk.sector_size == was.disk.sector_size, @disk.open_sectors == was.disk.open_sectors
  claim @is_sound_but_for(debtor, debt), @keeps_all_but(block, was), @stored(block) == bytes
  claim @layout().changes_only(place.sector, was.layout())

  was.open_is_tracked()
  prove place.sector < @ledger.live.size

  if @open.first_where(open => open.number == place.sector) is some(sector) {
    filling_harms_nothing(sector, was.layout(), @layout(), block, place.offset, bytes)
    layout_stays_valid(was.layout(), @layout(), place.sector, @open)
  }
}

// These fragments are still in the source, at the places where they were found.
spec fn Store.has_waiting(self, fragments: [Fragment], source: Size) -> Bool {
  are_at_home(fragments, source, @map.homes())
    and source < @disk.sectors().size
    and every fragment in fragments {
      @disk.sectors()[source].slice(fragment.start, fragment.start + fragment.size)
        == @stored(fragment.block)
    }
}

// The disk holds this sector, and `held_fragments` has just its live fragments.
spec fn Store.is_holding(self, sector: Size) -> Bool {
  @disk.held == sector
    and @ledger.is_in_use(sector)
    and @has_waiting(@held_fragments, sector)
    and @is_emptied_by(@held_fragments, sector)
    and every fragment in @held_fragments { fragment.size + slot_size <= @ledger.live[sector] }
}
