// Finds each block's bytes a place on the disk.
//
// Bytes of a sector's size get a sector to themselves. Anything smaller is a fragment, and is
// packed with others into one of a few open sectors, which count as written when they're closed.

part repacking

import ./block_map { BlockMap, Location }
import ./cache
import ./disk { Disk, Place }
import ./ledger { Ledger }
import ./packed_sector { Fragment, OpenSector, fragment_start, list_live, slot_offset, slot_size }

pub type Store {
  pub readonly disk: Disk,
  pub readonly map: BlockMap,
  pub readonly ledger: Ledger,
  open: List<OpenSector> = [],
  max_open: Size,

  // Scratch space for compacting a sector, and for draining one.
  live: List<Fragment> = [],
  leaving: List<Fragment> = [],
}

// A block that's about to be written, and the room that its new bytes need.
data Request { block: Size, cost: Size }

pub fn Store.new(
  block_count: Size,
  sector_count: Size,
  sector_size: Size,
  max_open: Size,
) -> Store {
  slot = sector_size / (slot_size + 1)
  Store {
    disk: Disk.new(sector_count, sector_size),
    map: BlockMap.new(block_count, Location { sector: sector_count - 1, slot, size: sector_size }),
    ledger: Ledger.new(sector_count, sector_size),
    max_open,
  }
}

// A larger fragment and its slot would take a whole sector or more, and so save nothing.
pub fn Store.max_fragment_size(self) -> Size { max(@disk.sector_size - slot_size - 1, 0) }

// Returns the room that bytes of this size take.
pub fn Store.cost(self, size: Size) -> Size {
  if @is_whole(size) { size } else { size + slot_size }
}

// Calls `visit` with the bytes that were put for a block, and their size, which is 0 if there are
// none. The rest of their sector follows them, so that they can be read in whole vectors.
pub fn Store.get(edit self, block: Size, visit: fn([u8], Size)) {
  location = @map.get(block) else return visit([], 0)
  Location { sector, slot, size } = location
  if @is_whole(size) { return @disk.read(sector, bytes => visit(bytes, size)) }

  // A fragment is seldom in the cache, and each of its lines would otherwise be a separate wait.
  wanted = min(size + cache.line_size, cache.lookahead) + cache.line_size
  rough_offset = @map.rough_offset(block)
  if rough_offset is some(offset) {
    @prefetch_slot(sector, slot)
    @disk.prefetch(Place { sector, offset }, wanted)
  }

  @read_packed(sector, bytes => {
    start = fragment_start(bytes, slot)
    if rough_offset is none { cache.prefetch(bytes, start, start + wanted) }
    visit(bytes[start..], size)
  })
}

// Asks for the memory that replacing a block's bytes will need.
pub fn Store.prefetch_for_put(self, block: Size) {
  location = @map.get(block) else return
  @ledger.prefetch(location.sector)
  @prefetch_slot(location.sector, 0)  // The sector may be the next to be reopened.
}

// Replaces a block's bytes. If there's no room, it returns false, and the block keeps its old ones.
pub fn Store.put(edit self, block: Size, bytes: [u8]) -> Bool {
  require @is_whole(bytes.size) or 0 < bytes.size <= @max_fragment_size()

  request = Request { block, cost: @cost(bytes.size) }
  if not @has_room(request) and not @make_room(request) { return false }

  // Nothing can fail from here on, so the old bytes can give up their room first.
  @remove(block)
  if @is_whole(bytes.size) {
    @put_whole(block, bytes)
  } else {
    Place { sector, offset } = @place_fragment(block, bytes.size)
    @disk.opened(sector)[offset..offset + bytes.size].copy_from(bytes)
  }

  true
}

pub fn Store.remove(edit self, block: Size) {
  location = @map.get(block) else return
  @map.clear(block)
  _ = @release(location.sector, location.size)
}

inline fn Store.prefetch_slot(self, sector: Size, slot: Size) {
  @disk.prefetch_line(sector, slot_offset(@disk.sector_size, slot))
}

fn Store.read_packed(edit self, number: Size, visit: fn([u8])) {
  if @find_open(number) is not none {
    visit(@disk.opened(number))
  } else {
    @disk.read(number, visit)
  }
}

// Gives up the room of bytes that the map no longer points to. Returns whether that freed their
// sector.
fn Store.release(edit self, sector: Size, size: Size) -> Bool {
  is_freed = @ledger.refund(sector, @cost(size))
  if is_freed and @find_open(sector) is some(index) { @open.swap_remove(index) }
  is_freed
}

// Whether there's room for a block's new bytes, counting what its old ones would give up.
fn Store.has_room(self, request: Request) -> Bool {
  Request { block, cost } = request
  if @ledger.free_sectors() > 0 or cost <= @ledger.most_room() { return true }
  @map.get(block) is some(own) and cost <= @ledger.room(own.sector) + @cost(own.size)
}

fn Store.put_whole(edit self, block: Size, bytes: [u8]) {
  sector = @ledger.allocate(bytes.size) else panic("only a free sector has room for a whole one")
  @disk.write(sector, bytes)
  @map.set(block, Location { sector, slot: 0, size: bytes.size })
}

// Gives a block's new fragment a slot, and returns where the caller has to put it.
fn Store.place_fragment(edit self, block: Size, size: Size) -> Place {
  cost = @cost(size)
  if best_fit(@open, @ledger, cost) is some(index) { return @append(index, block, size) }

  // A free sector is preferred, since it needs no read.
  if @ledger.allocate(cost) is some(sector) {
    @disk.open_blank(sector)
    return @add_slot(@open_empty(sector), block, size)
  }

  roomiest = @ledger.roomiest() else panic("has_room found a sector with room")
  @append(@reopen(roomiest), block, size)
}

// Does that in an open sector that has room for it, though some of that may be dead bytes.
fn Store.append(edit self, index: Size, block: Size, size: Size) -> Place {
  number = @open[index].number
  if not @open[index].can_append(@disk.opened(number), size) { @compact(index) }
  @ledger.charge(number, @cost(size))
  @add_slot(index, block, size)
}

fn Store.add_slot(edit self, index: Size, block: Size, size: Size) -> Place {
  edit sector = @open[index]
  offset = sector.append(edit @disk.opened(sector.number), block, size, edit @map)
  @ledger.note_largest(sector.number, sector.largest_fragment)
  Place { sector: sector.number, offset }
}

fn Store.compact(edit self, index: Size) {
  edit sector = @open[index]
  find_live(sector.number, @disk, @ledger, @map, edit @live)
  sector.compact(edit @disk.opened(sector.number), @live, edit @map)
}

// Lists the live fragments of a sector that the disk has open.
fn find_live(number: Size, disk: Disk, ledger: Ledger, map: BlockMap, edit found: List<Fragment>) {
  if not list_live(disk.opened(number), number, ledger.live_bytes(number), map, edit found) {
    panic("a sector's slots agree with the map and the ledger")
  }
}

// Returns the index of the open sector with the least room that's enough, passing over `skipped`.
fn best_fit(open: [OpenSector], ledger: Ledger, cost: Size, skipped: Size? = none) -> Size? {
  claim (result is none) == open.all(sector => not can_take(sector, ledger, cost, skipped))
  claim if result is some(index) {
    index < open.size and can_take(open[index], ledger, cost, skipped) and every other in open {
      if can_take(other, ledger, cost, skipped) {
        ledger.room(open[index].number) <= ledger.room(other.number)
      }
    }
  }

  var best: Size? = none, best_room = Int.max_value()
  for index, sector in open {
    invariant best_room
      == if best is some(at) { ledger.room(open[at].number) } else { Int.max_value() }

    room = ledger.room(sector.number)
    if cost <= room < best_room and sector.number != skipped { (best, best_room) = (index, room) }
  }

  best
}

spec fn can_take(sector: OpenSector, ledger: Ledger, cost: Int, skipped: Size?) -> Bool {
  sector.number != skipped and cost <= ledger.room(sector.number)
}

// Opens a closed sector again without its dead fragments, and returns its index. That's done in
// place, so it works on a disk with no free sector.
fn Store.reopen(edit self, number: Size) -> Size {
  index = @open_empty(number)
  @disk.open()
  @compact(index)
  index
}

// Opens a sector with no fragments, and returns its index. If too many would be open, it closes the
// fullest, which is the least likely to be of use.
fn Store.open_empty(edit self, number: Size) -> Size {
  if @open.size < @max_open {
    @open.push(OpenSector.new(number))
    return @open.size - 1
  }

  fullest = best_fit(@open, @ledger, 0) else panic("at least one sector may be open")
  @disk.close()
  @open[fullest] = OpenSector.new(number)
  fullest
}

fn Store.find_open(self, number: Size) -> Size? { @open.find_where(open => open.number == number) }
fn Store.is_whole(self, size: Size) -> Bool { size == @disk.sector_size }
