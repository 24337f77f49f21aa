// Finds each block's bytes a place on the disk.
//
// Bytes of a sector's size get a sector to themselves. Anything smaller is a fragment, and is
// packed with others into one of a few open sectors, which count as written when they're closed.

part making_room
part repacking
part restoring
part saving
part terms
part proofs/accounts
part proofs/contents
part proofs/making_room
part proofs/open_sectors

import ./block_map { BlockMap, Home, Location }
import ./cache
import ./disk { Disk, Place, add_one, is_overwritten }
import ./notes { Notes }
import ./ledger { Ledger }
import ./packed_sector {
  Fragment, Layout, OpenSector, fragment_start, list_live, slot_offset, slot_size,
}

pub type Store {
  pub readonly disk: Disk,
  pub readonly map: BlockMap,
  pub readonly ledger: Ledger,
  notes: Notes,
  open: List<OpenSector> = [],
  pub readonly max_open: Size,

  // Scratch space, for `hold` and for `compact`. They can't share a list, since moving a fragment
  // out of the held sector may compact the one that it goes to.
  held_fragments: List<Fragment> = [],
  kept_fragments: List<Fragment> = [],
}

pub fn Store.new(
  block_count: Size,
  sector_count: Size,
  sector_size: Size,
  max_open: Size,
) -> Store {
  proved require block_count <= 1 << 32,
    0 < sector_count <= 1 << 32,
    0 < sector_size <= 1 << 16,
    0 < max_open <= 1 << 32
  claim every block in 0..block_count { result.stored(block).is_empty() }
  claim result.is_valid(), result.max_open == max_open, result.map.block_count == block_count
  claim result.ledger.live.size == sector_count, result.disk.sector_size == sector_size

  slot = sector_size / (slot_size + 1)
  store = Store {
    disk: Disk.new(sector_size),
    map: BlockMap.new(block_count, Location { sector: sector_count - 1, slot, size: sector_size }),
    ledger: Ledger.new(sector_count, sector_size),
    notes: Notes.new(sector_count),
    max_open,
  }

  proof nothing_is_charged(store.map.homes(), store.ledger.live, sector_size)
  store
}

// A larger fragment and its slot would take a whole sector or more, and so save nothing.
pub fn Store.max_fragment_size(self) -> Size { max(@disk.sector_size - slot_size - 1, 0) }

// Returns the room that bytes of this size take.
pub fn Store.cost(self, size: Size) -> Size {
  if @is_whole(size) { size } else { size + slot_size }
}

// Calls `visit` with the bytes that were put for a block, and their size, which is 0 if there are
// none. The rest of their sector follows them, so that they can be read in whole vectors.
pub fn Store.get(edit self, block: Size, visit: fn([u8], Size)) {
  proved require @is_valid(), block < @map.block_count

  proof @block_is_stored(block)
  proof @block_is_charged(block)
  location = @map.get(block) else return visit([], 0)
  Location { sector, slot, size } = location
  if @is_whole(size) { return @disk.read(sector, bytes => visit(bytes, size)) }

  // A fragment is seldom in the cache, and each of its lines would otherwise be a separate wait.
  wanted = min(size + cache.line_size, cache.lookahead) + cache.line_size
  rough_offset = @map.rough_offset(block)
  if rough_offset is some(offset) {
    @prefetch_slot(sector, slot)
    @disk.prefetch(Place { sector, offset }, wanted)
  }

  @read_packed(sector, bytes => {
    start = fragment_start(bytes, slot)
    if rough_offset is none { cache.prefetch(bytes, start, start + wanted) }
    visit(bytes[start..], size)
  })
}

// Asks for the memory that replacing a block's bytes will need.
pub fn Store.prefetch_for_put(self, block: Size) {
  proved require block < @map.block_count

  location = @map.get(block) else return
  @ledger.prefetch(location.sector)
  @prefetch_slot(location.sector, 0)  // The sector may be the next to be reopened.
}

// Replaces a block's bytes. If there's no room, it returns false, and the block keeps its old ones.
pub fn Store.put(edit self, block: Size, bytes: [u8]) -> Bool {
  require @is_whole(bytes.size) or 0 < bytes.size <= @max_fragment_size()
  spec cost = cost_of(bytes.size, old @disk.sector_size)
  proved require @is_valid(), block < @map.block_count, bytes.size > 0
  claim never panics except [add_one]
  claim @is_valid(), @has_shape_of(old self)
  claim if (old self).ledger.free_count() > 0 { result }
  claim if cost <= (old self).cost_of_block(block) { result }
  claim if result { @cost_of_block(block) == cost }
  claim @ledger.free_count() >= (old self).ledger.free_count() - 1
  claim if result { @is_best_fit(old self, block) }
  claim @keeps_all_but(block, old self)
  claim @stored(block) == if result { bytes } else { (old self).stored(block) }
  claim if not result {
    (old self).is_too_full_for(block, cost) and @is_too_full_for(block, cost)
  }

  claim if not result { (old self).no_move_makes_room(block, cost) }

  proof @block_is_charged(block)
  needed = @cost(bytes.size)
  spec request = @request(block, needed)
  if not @ledger.can_take(needed) and not @make_room(@request(block, needed)) {
    proof @no_fit_is_too_full(request)
    return false
  }

  // Nothing can fail from here on, so the old bytes can give up their room first.
  prove @can_fit(request)
  @remove(block)
  if @is_whole(bytes.size) {
    if not @put_whole(block, bytes) { panic("only a free sector has room for a whole one") }
    @disk.count_write()
  } else {
    place = @place_fragment(block, bytes.size)
    @fill(block, place, bytes)
  }

  true
}

pub fn Store.remove(edit self, block: Size) {
  proved require @is_valid(), block < @map.block_count
  claim never panics
  claim @is_valid(), @has_shape_of(old self)
  claim @map.homes() == (old self).map.homes().with_item_at(block, none)
  claim @keeps_all_but(block, old self), @stored(block).is_empty()
  claim @ledger.free_count() >= (old self).ledger.free_count()
  claim every sector in 0..@ledger.live.size {
    @disk.is_open(sector) == ((old @disk).is_open(sector) and @ledger.is_in_use(sector))
  }

  claim match (old self).map.homes()[block] {
    some(own) => @ledger.is_charged(old @ledger, own.sector, -cost_of(own.size, @disk.sector_size))
    none => identical(self, old self)
  }

  location = @map.get(block) else return
  proof @block_is_charged(block)
  proof moving_swaps_the_debt(@map.homes(), @ledger.live, @disk.sector_size, block, none)
  @map.clear(block)
  proof layout_stays_valid((old self).layout(), @layout(), -1, @open)
  _ = @release(location.sector, location.size)
}

inline fn Store.prefetch_slot(self, sector: Size, slot: Size) {
  @disk.prefetch_line(sector, slot_offset(@disk.sector_size, slot))
}

fn Store.read_packed(edit self, number: Size, visit: fn([u8])) {
  proved require @is_valid(), number < @disk.sectors().size

  proof @open_is_tracked()
  if @find_open(number) is not none {
    visit(@disk.buffered(number))
  } else {
    @disk.read(number, visit)
  }
}

// Gives up the room of bytes that the map no longer points to. Returns whether that freed their
// sector.
fn Store.release(edit self, sector: Size, size: Size) -> Bool {
  spec cost = cost_of(size, old @disk.sector_size)
  proved require @is_sound_but_for(sector, cost),
    @ledger.is_in_use(sector),
    cost <= @ledger.live[sector]
  claim never panics
  claim @is_sound(), @has_shape_of(old self)
  claim @ledger.is_charged(old @ledger, sector, -cost), result == not @ledger.is_in_use(sector)
  claim @ledger.free_count() == (old self).ledger.free_count() + Int(result)
  claim every other in 0..@ledger.live.size {
    @disk.is_open(other) == ((old @disk).is_open(other) and @ledger.is_in_use(other))
  }

  proof @open_is_tracked()
  @notes.forget(sector)
  is_freed = @ledger.refund(sector, @cost(size))
  proof refunding_pays_the_debt(@map.homes(), old @ledger, @ledger, sector, cost)

  // Without this step, the proof needs the longer search.
  prove are_notes_true(@notes, @map.homes(), @ledger.live, @disk.sector_size)
  if is_freed and @find_open(sector) is some(index) {
    @open.swap_remove(index)
    @disk.close_uncounted(sector)
  }

  is_freed
}

// Gives a block a free sector to itself, or returns false if there's none. It counts no write.
inline fn Store.put_whole(edit self, block: Size, bytes: [u8]) -> Bool {
  proved require @is_sound(), bytes.size == @disk.sector_size
  proved require block < @map.block_count, @map.homes()[block] is none
  claim never panics
  claim @is_sound(), @has_shape_of(old self), result == ((old self).ledger.free_count() > 0)
  claim @ledger.free_count() == (old self).ledger.free_count() - Int(result)
  claim if result { @map.homes()[block]?.size == bytes.size }
  claim @keeps_all_but(block, old self)
  claim @stored(block) == if result { bytes } else { (old self).stored(block) }

  proof @open_is_tracked()
  sector = @allocate(bytes.size) else return false
  @disk.write_uncounted(sector, bytes)
  spec home = Home { sector, size: bytes.size }
  proof moving_swaps_the_debt(@map.homes(), @ledger.live, @disk.sector_size, block, home)
  @map.set(block, Location { sector, slot: 0, size: bytes.size })
  proof layout_stays_valid((old self).layout(), @layout(), sector, @open)

  // Without this step, the proof needs the longer search.
  prove are_notes_true(@notes, @map.homes(), @ledger.live, @disk.sector_size)
  true
}

// Copies a block's fragment to the place that it has just been given.
inline fn Store.fill(edit self, block: Size, place: Place, bytes: [u8]) {
  proved require @is_sound(),
    block < @map.block_count,
    @layout().is_placed(block, place, bytes.size)
  proved require @disk.is_open(place.sector), place.sector < @disk.sectors().size
  proved require bytes.size < @disk.sector_size
  claim never panics
  claim @is_sound(), @keeps_all_but(block, old self), @stored(block) == bytes

  proof @block_is_stored(block)
  @disk.write_at(place, bytes)
  proof @is_filled_safely(old self, block, place, bytes, 0, 0)
}

// Puts a free sector to use, if there is one, and charges it for bytes that are about to be put
// there.
fn Store.allocate(edit self, cost: Size) -> Size? {
  proved require @is_sound(), 0 < cost <= @disk.sector_size
  claim never panics
  claim @has_shape_of(old self), (result is none) == ((old self).ledger.free_count() == 0)
  claim match result {
    some(sector) => @is_sound_but_for(sector, cost)
      and cost > 0
      and (every location in @map.locations { location?.sector != sector })
      and @ledger.is_charged(old @ledger, sector, cost)
      and not (old @ledger).is_in_use(sector)
      and @ledger.free_count() == (old self).ledger.free_count() - 1
    none => identical(self, old self)
  }

  sector = try @ledger.allocate(cost)
  proof { (old self).free_sector_is_empty(sector) }
  proof charging_makes_a_debt(@map.homes(), old @ledger, @ledger, sector, cost)
  sector
}

// Gives a block's new fragment a slot, and returns where the caller has to put it.
fn Store.place_fragment(edit self, block: Size, size: Size) -> Place {
  proved require @is_sound(), 0 < size < @disk.sector_size - slot_size
  proved require block < @map.block_count, @map.homes()[block] is none
  proved require @ledger.has_room(size + slot_size)
  claim never panics except [add_one]
  claim @is_sound(), @has_shape_of(old self)
  claim @ledger.free_count() >= (old self).ledger.free_count() - 1
  claim @disk.is_open(result.sector)
  claim @map.homes()[block] == Home { sector: result.sector, size }
  claim @is_best_fit(old self, block)
  claim @keeps_all_but(block, old self),
    @layout().is_placed(block, result, size),
    result.sector < @disk.sectors().size

  cost = @cost(size)
  proof @open_is_tracked()
  if best_fit(@open, @ledger, cost) is some(index) { return @append(index, block, size) }

  prove every other in 0..@ledger.live.size {
    not @disk.is_open(other) or @ledger.room_in(other) < cost
  }

  // A free sector is preferred, since it needs no read.
  if @allocate(cost) is some(sector) { return @add_first_slot(@open_empty(sector), block, size) }

  roomiest = @ledger.roomiest() else panic("has_room found a sector with room")
  @append(@reopen(roomiest), block, size)
}

// Does that in an open sector that has room for it, though some of that may be dead bytes.
fn Store.append(edit self, index: Size, block: Size, size: Size) -> Place {
  proved require @is_sound(), 0 < size < @disk.sector_size - slot_size
  proved require index < @open.size,
    size + slot_size <= @ledger.room_in(@open[index].number),
    block < @map.block_count
  claim never panics
  claim @is_sound_but_owes((old self).map.homes()[block]), @has_shape_of(old self)
  claim result.sector == (old @open)[index].number
  claim @map.homes()
    == (old self).map.homes().with_item_at(block, Home { sector: result.sector, size })
  claim @disk.is_open(result.sector), @disk.open_sectors == old @disk.open_sectors
  claim @ledger.live == (old @ledger.live).with_item_at(result.sector, @ledger.live[result.sector])
  claim @ledger.live[result.sector] == (old @ledger.live)[result.sector] + size + slot_size
  claim @keeps_all_but(block, old self), @layout().is_placed(block, result, size)
  claim @layout().changes_only(result.sector, (old self).layout()),
    result.sector < @disk.sectors().size
  claim @ledger.free_count() == (old self).ledger.free_count()

  number = @open[index].number
  if not @open[index].can_append(@disk.sector_size, size) { @compact(index) }
  @ledger.charge(number, @cost(size))
  proof charging_makes_a_debt(@map.homes(), old @ledger, @ledger, number, size + slot_size)
  @add_slot(index, block, size)
}

// Opens a sector that was free, once it has been allocated and listed, and gives its first slot to
// a block.
inline fn Store.add_first_slot(edit self, index: Size, block: Size, size: Size) -> Place {
  proved require index < @open.size, @is_about_to_open(@open[index], size + slot_size)
  proved require block < @map.block_count, @map.homes()[block] is none
  proved require 0 < size < @disk.sector_size - slot_size
  claim @is_sound(), @keeps_all_but(block, old self), @layout().is_placed(block, result, size)

  sector = @open[index].number
  @disk.open_blank(sector)
  proof @open_is_tracked()
  proof layout_stays_valid((old self).layout(), @layout(), sector, @open)
  proof empty_sector_is_described(@layout(), sector)
  @add_slot(index, block, size)
}

fn Store.add_slot(edit self, index: Size, block: Size, size: Size) -> Place {
  proved require index < @open.size,
    @ledger.is_in_use(@open[index].number),
    block < @map.block_count
  proved require 0 < size < @disk.sector_size - slot_size
  proved require @is_sound_but_for(@open[index].number, size + slot_size)
  proved require @open[index].filled() + size + slot_size <= @disk.sector_size
  claim never panics
  claim @is_sound_but_owes((old self).map.homes()[block]), @has_shape_of(old self)
  claim result.sector == (old @open)[index].number, @ledger.live == old @ledger.live
  claim @disk.is_open(result.sector)
  claim @map.homes()
    == (old self).map.homes().with_item_at(block, Home { sector: result.sector, size })
  claim @keeps_all_but(block, old self), @layout().is_placed(block, result, size)
  claim @layout().changes_only(result.sector, (old self).layout()),
    result.sector < @disk.sectors().size

  spec home = Home { sector: @open[index].number, size }
  proof moving_swaps_the_debt(@map.homes(), @ledger.live, @disk.sector_size, block, home)
  proof @open_is_tracked()
  edit sector = @open[index]
  offset = sector.append(edit @disk, block, size, edit @map)
  proof appending_harms_nothing(
    (old @open)[index],
    sector,
    (old self).layout(),
    layout_of(@disk, @map),
    block,
    size,
  )
  proof layout_stays_valid((old self).layout(), layout_of(@disk, @map), sector.number, old @open)
  proof no_whole_is_packed(layout_of(@disk, @map), sector.number)
  @ledger.set_largest_fragment(sector.number, sector.largest_fragment)
  @notes.forget(sector.number)

  // Without these steps, the proof needs a longer search than a caller's release gives it.
  prove are_notes_true(@notes, @map.homes(), @ledger.live, @disk.sector_size)
  prove are_wholes_unlisted(@map.homes(), @ledger)
  prove is_tracked(@open, @disk.open_sectors, @ledger.live)
  Place { sector: sector.number, offset }
}

fn Store.compact(edit self, index: Size) {
  proved require @is_consistent(0, 0), index < @open.size
  proved require @layout().is_packed(@open[index].number), @describes_all_but(@open[index].number)
  claim never panics
  claim @keeps_all(old self), @layout().changes_only(@open[index].number, (old self).layout())
  claim @is_sound(), @has_shape_of(old self), @map.homes() == (old self).map.homes()
  claim @open.size == old @open.size, @open[index].number == (old @open)[index].number
  claim @open[index].filled() == @ledger.live[@open[index].number]

  proof @open_is_tracked()
  proof @fragments_add_up(@open[index].number)
  edit sector = @open[index]
  find_live(sector.number, @disk, @ledger, @map, edit @kept_fragments)
  sector.compact(edit @disk, @kept_fragments, edit @map)
  proof layout_stays_valid((old self).layout(), layout_of(@disk, @map), sector.number, old @open)
}

// Has the disk hold a sector of fragments, and lists the live ones in `held_fragments`. Until the
// caller has the disk let go, the sector's bytes can be read, even if it's closed meanwhile.
inline fn Store.hold(edit self, sector: Size) {
  proved require @is_valid(), @ledger.is_in_use(sector), @layout().is_packed(sector)
  claim @is_holding(sector)

  proof @fragments_add_up(sector)
  @disk.hold(sector, is_open: @find_open(sector) is not none)
  find_live(sector, @disk, @ledger, @map, edit @held_fragments)
}

// Lists the live fragments of a sector that the disk has open or is holding.
fn find_live(number: Size, disk: Disk, ledger: Ledger, map: BlockMap, edit found: List<Fragment>) {
  proved require disk.is_buffered(number), layout_of(disk, map).is_packed(number)
  proved require ledger.is_in_use(number),
    ledger.live[number] == load_from(map.locations, number, 0)
  claim never panics
  claim are_live(found, disk.sectors()[number], number, map.locations),
    total_cost(found) == ledger.live[number]
  claim are_at_home(found, number, map.homes())

  if not list_live(disk.buffered(number), number, ledger.live_bytes(number), map, edit found) {
    panic("a sector's slots agree with the map and the ledger")
  }
}

// Returns the index of the open sector with the least room that's enough, passing over `skipped`.
fn best_fit(open: [OpenSector], ledger: Ledger, cost: Size, skipped: Size? = none) -> Size? {
  proved require every sector in open { sector.number < ledger.live.size }
  claim never panics
  claim (result is none) == open.all(sector => not can_take(sector, ledger, cost, skipped))
  claim if result is some(index) {
    index < open.size and can_take(open[index], ledger, cost, skipped) and every other in open {
      if can_take(other, ledger, cost, skipped) {
        ledger.room_in(open[index].number) <= ledger.room_in(other.number)
      }
    }
  }

  var best: Size? = none, best_room = Int.max_value()
  for index, sector in open {
    invariant best_room
      == if best is some(at) { ledger.room_in(open[at].number) } else { Int.max_value() }

    room = ledger.room(sector.number)
    if cost <= room < best_room and sector.number != skipped { (best, best_room) = (index, room) }
  }

  best
}

spec fn can_take(sector: OpenSector, ledger: Ledger, cost: Int, skipped: Size?) -> Bool {
  sector.number != skipped and cost <= ledger.room_in(sector.number)
}

// Opens a closed sector again without its dead fragments, and returns its index. That's done in
// place, so it works on a disk with no free sector.
fn Store.reopen(edit self, number: Size) -> Size {
  proved require @is_sound(), @ledger.room_in(number) > 0, not is_listed(@open, number)
  claim never panics except [add_one]
  claim @keeps_all(old self), @layout().changes_only(number, (old self).layout())
  claim @is_sound(), @has_shape_of(old self), @map.homes() == (old self).map.homes()
  claim result < @open.size and @open[result].number == number
  claim every other in 0..@ledger.live.size {
    if @disk.is_open(other) { other == number or (old @disk).is_open(other) }
  }

  proof @sector_is_packed(number)
  index = @open_empty(number)
  @disk.open(number)
  @compact(index)
  index
}

// Opens a sector with no fragments, and returns its index. If too many would be open, it closes the
// fullest, which is the least likely to be of use.
fn Store.open_empty(edit self, number: Size) -> Size {
  proved require is_tracked(@open, @disk.open_sectors, @ledger.live),
    @open.size <= @max_open,
    0 < @max_open <= 1 << 32
  proved require @ledger.is_in_use(number), not is_listed(@open, number)
  claim never panics except [add_one]
  claim is_tracked(@open, @disk.open_sectors.with_key(number), @ledger.live),
    @open.size <= @max_open
  claim result < @open.size and @open[result] == OpenSector.new(number)
  claim every i, sector in @open { i == result or (old @open).get(i) == sector }

  if @open.size < @max_open {
    @open.push(OpenSector.new(number))
    return @open.size - 1
  }

  fullest = best_fit(@open, @ledger, 0) else panic("at least one sector may be open")
  @disk.close(@open[fullest].number)
  @open[fullest] = OpenSector.new(number)
  fullest
}

fn Store.find_open(self, number: Size) -> Size? { @open.find_where(open => open.number == number) }
fn Store.is_whole(self, size: Size) -> Bool { size == @disk.sector_size }
