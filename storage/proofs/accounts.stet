// Why the ledger agrees with the map.

part of store

// This holds between the steps of a call too, when a sector may be held.
spec fn Store.is_sound(self) -> Bool { @is_sound_but_for(0, 0) }

// The same, with a debt as in `is_accounted`.
spec fn Store.is_sound_but_for(self, debtor: Int, debt: Int) -> Bool {
  @is_consistent(debtor, debt) and every sector in @open { sector.describes(@layout()) }
}

// All that but the open sectors' own records, one of which is wrong while its sector is reopened.
spec fn Store.is_consistent(self, debtor: Int, debt: Int) -> Bool {
  @is_consistent_with(@disk.open_sectors, debtor, debt)
}

// A sector that was free has been charged and listed as open, but the disk hasn't opened it yet.
spec fn Store.is_about_to_open(self, sector: OpenSector, debt: Int) -> Bool {
  number = sector.number
  @is_consistent_with(@disk.open_sectors.with_key(number), number, debt)
    and @describes_all_but(number)
    and @ledger.is_in_use(number)
    and sector == OpenSector.new(number)
    and every location in @map.locations { location?.sector != number }
}

spec fn Store.is_consistent_with(self, open_on_disk: SpecSet<Int>, debtor: Int, debt: Int) -> Bool {
  @ledger.sector_size == @disk.sector_size
    and 0 < @disk.sector_size <= 1 << 16
    and @ledger.live.size <= 1 << 32
    and @layout().is_valid()
    and are_wholes_unlisted(@map.homes(), @ledger)
    and are_notes_true(@notes, @map.homes(), @ledger.live, @disk.sector_size)
    and is_accounted(@map.homes(), @ledger.live, @disk.sector_size, debtor, debt)
    and is_tracked(@open, open_on_disk, @ledger.live)
    and @open.size <= @max_open
    and 0 < @max_open <= 1 << 32
    and can_map(@map, @ledger.live.size - 1, @disk.sector_size)
}

// The ledger is still charging for a block's old bytes.
spec fn Store.is_sound_but_owes(self, home: Home?) -> Bool {
  @is_sound_but_for(home_sector(home), home_cost(home, @disk.sector_size))
}

// The ledger has charged each sector for its blocks, and one sector for `debt` bytes more. Those
// are bytes that the map doesn't point to yet, or no longer does.
spec fn is_accounted(
  homes: [Home?],
  live: [Size],
  sector_size: Int,
  debtor: Int,
  debt: Int,
) -> Bool {
  opaque
  (every home in homes { is_possible(home, live.size, sector_size) })
    and (every sector, bytes in live {
      bytes == load(homes, sector, sector_size) + if sector == debtor { debt } else { 0 }
    })
    and live.sum() == homes.sum(home => home_cost(home, sector_size)) + debt
}

spec fn is_possible(home: Home?, sector_count: Int, sector_size: Int) -> Bool {
  some(Home { sector, size }) = home else return true
  sector < sector_count and is_storable(size, sector_size)
}

// What a sector's blocks take, by the map alone.
spec fn load(homes: [Home?], sector: Int, sector_size: Int) -> Int {
  opaque
  homes.sum(home => share(home, sector, sector_size))
}

spec fn share(home: Home?, sector: Int, sector_size: Int) -> Int {
  if home is some(at) and at.sector == sector { cost_of(at.size, sector_size) } else { 0 }
}

proof fn load_has_each_share(homes: [Home?], block: Size, sector: Int, sector_size: Int) {
  require block < homes.size
  claim share(homes[block], sector, sector_size) <= load(homes, sector, sector_size)
}

// A block's sector is in use, and has been charged for it.
proof fn home_is_charged(
  homes: [Home?],
  live: [Size],
  sector_size: Int,
  debtor: Int,
  debt: Size,
  block: Size,
) {
  require is_accounted(homes, live, sector_size, debtor, debt), block < homes.size
  claim is_possible(homes[block], live.size, sector_size)
  claim if homes[block] is some(Home { sector, size }) {
    cost_of(size, sector_size) + (if sector == debtor { debt } else { 0 }) <= live[sector]
  }

  if homes[block] is some(home) { load_has_each_share(homes, block, home.sector, sector_size) }
}

proof fn charging_makes_a_debt(homes: [Home?], was: Ledger, now: Ledger, sector: Size, cost: Size) {
  require is_accounted(homes, was.live, was.sector_size, 0, 0), now.is_charged(was, sector, cost)
  claim is_accounted(homes, now.live, now.sector_size, sector, cost)
}

proof fn refunding_pays_the_debt(
  homes: [Home?],
  was: Ledger,
  now: Ledger,
  sector: Size,
  cost: Size,
) {
  require is_accounted(homes, was.live, was.sector_size, sector, cost),
    now.is_charged(was, sector, -cost)
  claim is_accounted(homes, now.live, now.sector_size, 0, 0)
}

// A block takes up the debt in its new home, and leaves one in its old home.
proof fn moving_swaps_the_debt(
  homes: [Home?],
  live: [Size],
  sector_size: Int,
  block: Size,
  home: Home?,
) {
  require block < homes.size, is_possible(home, live.size, sector_size)
  require is_accounted(homes, live, sector_size, home_sector(home), home_cost(home, sector_size))
  claim is_accounted(
    homes.with_item_at(block, home),
    live,
    sector_size,
    home_sector(homes[block]),
    home_cost(homes[block], sector_size),
  )
}

spec fn home_sector(home: Home?) -> Int {
  if home is some(at) { at.sector } else { 0 }
}

proof fn nothing_is_charged(homes: [Home?], live: [Size], sector_size: Int) {
  require (every home in homes { home is none }), every bytes in live { bytes == 0 }
  claim is_accounted(homes, live, sector_size, 0, 0)
}

pub proof fn Store.block_is_charged(self, block: Size) {
  require @is_sound(), block < @map.block_count
  claim @map.homes()[block] is none
    or (@map.homes()[block] is some(Home { sector, size })
      and is_storable(size, @disk.sector_size)
      and @ledger.is_in_use(sector)
      and cost_of(size, @disk.sector_size) <= @ledger.live[sector])

  home_is_charged(@map.homes(), @ledger.live, @disk.sector_size, 0, 0, block)
}

// The ledger's totals are those of the map.
pub proof fn Store.space_is_true(self) {
  require @is_valid()
  claim @ledger.free_bytes == @ledger.live.size * @disk.sector_size - @used_bytes()
  claim @ledger.free_count() == @empty_sectors()

  (homes, live, sector_size) = (@map.homes(), @ledger.live, @disk.sector_size)
  prove every sector in 0..live.size { (live[sector] == 0) == @is_empty(sector) } by {
    @empty_is_free(sector)
  }
}

// The other blocks cost what they did, wherever they've been moved.
pub proof fn Store.only_its_cost_changes(self, block: Size, was: Store) {
  require @is_valid(), was.is_valid(), @has_shape_of(was), block < @map.block_count
  require @keeps_all_but(block, was)
  claim @used_bytes() - @cost_of_block(block) == was.used_bytes() - was.cost_of_block(block)

  (homes, old_homes, size) = (@map.homes(), was.map.homes(), @disk.sector_size)
  prove every other in 0..homes.size {
    other == block or home_cost(homes[other], size) == home_cost(old_homes[other], size)
  } by {
    @block_is_stored(other)
    was.block_is_stored(other)
  }
}

proof fn Store.live_is_load(self) {
  require @is_sound()
  claim every sector, bytes in @ledger.live {
    bytes == load(@map.homes(), sector, @disk.sector_size)
  }
}

proof fn Store.no_fit_is_too_full(self, request: Request) {
  require @is_sound(), request.block < @map.block_count
  claim @can_fit(request) or @is_too_full_for(request.block, request.cost)
}

proof fn Store.empty_is_free(self, sector: Size) {
  require @is_sound(), sector < @ledger.live.size
  claim (@ledger.live[sector] == 0) == @is_empty(sector)

  no_load_is_no_block(@map.homes(), sector, @disk.sector_size)
}

proof fn no_load_is_no_block(homes: [Home?], sector: Int, sector_size: Int) {
  require every home in homes { home is none or home?.size != 0 }
  claim (load(homes, sector, sector_size) == 0) == homes.all(home => not is_in(home, sector))
}
