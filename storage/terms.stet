// The terms that claims about a Store are written in. None of this is built.

part of store

// The helpers break this halfway through a change, so it can't be a claim on the type.
pub spec fn Store.is_valid(self) -> Bool {
  opaque
  @is_sound() and @disk.held is none
}

// The bytes on the disk that a block's entry in the map points to, which are empty if it has none.
pub spec fn Store.stored(self, block: Int) -> [u8] { @layout().stored(block) }

pub spec fn Store.keeps_all_but(self, block: Int, was: Store) -> Bool {
  @layout().keeps_all_but(block, was.layout())
}

pub spec fn Store.keeps_all(self, was: Store) -> Bool { @layout().keeps_all(was.layout()) }

// Bytes are stored whole, or as a fragment that takes less than a sector with its slot.
pub spec fn is_storable(size: Int, sector_size: Int) -> Bool {
  size > 0 and (size == sector_size or size + slot_size < sector_size)
}

pub spec fn cost_of(size: Int, sector_size: Int) -> Int {
  if size == sector_size { size } else { size + slot_size }
}

pub spec fn home_cost(home: Home?, sector_size: Int) -> Int {
  if home is some(at) { cost_of(at.size, sector_size) } else { 0 }
}

spec fn is_in(home: Home?, sector: Int) -> Bool { home is some(at) and at.sector == sector }

// These go by the map alone, and not by the ledger.
pub spec fn Store.cost_of_block(self, block: Int) -> Int {
  home_cost(@map.homes().get(block) else none, @disk.sector_size)
}

pub spec fn Store.used_bytes(self) -> Int {
  @map.homes().sum(home => home_cost(home, @disk.sector_size))
}

spec fn Store.is_empty(self, sector: Int) -> Bool {
  @map.homes().all(home => not is_in(home, sector))
}

pub spec fn Store.empty_sectors(self) -> Int {
  range_list(0, @ledger.live.size).count(sector => @is_empty(sector))
}

pub spec fn Store.open_count(self) -> Int {
  range_list(0, @ledger.live.size).count(sector => @disk.is_open(sector))
}

// Whether a block has gone to the tightest of the open sectors that had room for it. If room had to
// be made first, none had, and then no sector that's open now would have been tighter.
pub spec fn Store.is_best_fit(self, was: Store, block: Size) -> Bool {
  some(some(Home { sector, size })) = @map.homes().get(block) else return true
  cost = cost_of(size, @disk.sector_size)
  @is_tightest(sector, cost) and every other in 0..was.ledger.live.size {
    if was.competes(other, block, cost) {
      was.competes(sector, block, cost)
        and was.room_for(block, sector) <= was.room_for(block, other)
    }
  }
}

spec fn Store.is_tightest(self, sector: Int, cost: Int) -> Bool {
  every other in 0..@ledger.live.size {
    if other != sector and @disk.is_open(other) and cost <= @ledger.room_in(other) {
      @ledger.room_in(sector) + cost <= @ledger.room_in(other)
    }
  }
}

// A sector that has only the block's old bytes doesn't compete, since the write frees it.
spec fn Store.competes(self, sector: Int, block: Size, cost: Int) -> Bool {
  @disk.is_open(sector) and cost <= @room_for(block, sector) < @disk.sector_size
}

// A sector's room, with what the block's old bytes would give up.
spec fn Store.room_for(self, block: Size, sector: Int) -> Int {
  @ledger.room_in(sector) + share(@map.homes().get(block) else none, sector, @disk.sector_size)
}

// What no call changes.
pub spec fn Store.has_shape_of(self, was: Store) -> Bool {
  @map.block_count == was.map.block_count
    and @ledger.live.size == was.ledger.live.size
    and @disk.sector_size == was.disk.sector_size
    and @max_open == was.max_open
}

// Whether a request has what the map has for its block's old bytes.
spec fn Store.is_current(self, request: Request) -> Bool {
  request.block < @map.block_count
    and request.own_sector == (@map.homes().get(request.block) else none)?.sector
    and request.own_cost == @cost_of_block(request.block)
}

// What `has_room` decides.
spec fn Store.can_fit(self, request: Request) -> Bool {
  @ledger.has_room(request.cost)
    or request.cost == 0
    or (@map.homes().get(request.block) is some(some(own))
      and request.cost <= @ledger.room_in(own.sector) + cost_of(own.size, @disk.sector_size))
}

// No sector could take this many bytes in place of a block's old ones, going by the map.
pub spec fn Store.is_too_full_for(self, block: Int, cost: Int) -> Bool {
  (homes, size) = (@map.homes(), @disk.sector_size)
  every sector in 0..@ledger.live.size {
    load(homes, sector, size) - share(homes.get(block) else none, sector, size) + cost > size
  }
}

// Nor could any once another block's fragment had moved out of it, to a sector with room for that.
// The block's old bytes count as room for its new ones, but not for the fragment.
pub spec fn Store.no_move_makes_room(self, block: Int, cost: Int) -> Bool {
  (homes, size) = (@map.homes(), @disk.sector_size)
  every other, home in homes {
    if other != block and home is some(at) {
      moved = cost_of(at.size, size)
      kept =
        load(homes, at.sector, size) - share(homes.get(block) else none, at.sector, size) - moved
      kept + cost > size or every target in 0..@ledger.live.size {
        target == at.sector or load(homes, target, size) + moved > size
      }
    }
  }
}

// At most one sector that's in use is less than half live, going by the map.
pub spec fn Store.is_repacked(self) -> Bool {
  every second in 0..@ledger.live.size {
    every first in 0..second { not (@is_mostly_dead(first) and @is_mostly_dead(second)) }
  }
}

spec fn Store.is_mostly_dead(self, sector: Int) -> Bool {
  0 < 2 * load(@map.homes(), sector, @disk.sector_size) < @disk.sector_size
}

spec fn Store.others_have_less_room(self, source: Size, bytes: Int) -> Bool {
  every other in 0..@ledger.live.size { other == source or @ledger.room_in(other) < bytes }
}

// The source has no blocks but these.
spec fn Store.is_emptied_by(self, fragments: [Fragment], source: Size) -> Bool {
  every block, home in @map.homes() {
    if is_in(home, source) { has_block(fragments, block) }
  }
}
