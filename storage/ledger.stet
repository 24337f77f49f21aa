// Accounts for the disk's space. A sector's room is every byte of it that isn't live, whether that
// was never filled or has been overwritten. A sector with nothing live in it is free.

import ./max_tree { MaxTree }

pub type Ledger {
  pub readonly sector_count: Size,
  pub readonly sector_size: Size,

  // The free sectors are those listed, and this many at the disk's end that were never used.
  freed: List<u32> = [],
  never_used: Size,

  // The room in each sector that's in use. A free sector has 0, so that searches pass over it.
  rooms: MaxTree,

  // How much smaller than a sector its largest fragment is, or 0 if it has no fragments. It's only
  // a hint, since that fragment may have died.
  fineness: MaxTree,

  // The free sectors and the room in the others, added up.
  pub readonly free_bytes: Size,

  // How many bytes of each sector are live.
  pub readonly live: ProofOnly<List<Size>>,
}
  claim @sector_count <= 1 << 32, @sector_size <= 1 << 16
  claim @live.size == @sector_count, @rooms.numbers.size == @sector_count
  claim @fineness.numbers.size == @sector_count, @never_used <= @sector_count
  claim every sector, bytes in @live {
    bytes <= @sector_size
      and @rooms.numbers[sector] == (if bytes == 0 { 0 } else { @sector_size - bytes })
      and (bytes > 0 or @fineness.numbers[sector] == 0)
  }
  claim @free_bytes == @sector_count * @sector_size - @live.sum()
  claim are_free(@freed, @never_used, @live)

// Each free sector is on record once, and no other sector is.
spec fn are_free(freed: [u32], never_used: Int, live: [Size]) -> Bool {
  0 <= never_used <= live.size
    and freed.size + never_used == live.count(bytes => bytes == 0)
    and (every sector in freed { sector < live.size - never_used and live[sector] == 0 })
    and (every sector in live.size - never_used..live.size { live[sector] == 0 })
    and every j in 0..freed.size {
      every i in 0..j { freed[i] != freed[j] }
    }
}

pub spec fn Ledger.is_in_use(self, sector: Int) -> Bool {
  0 <= sector < @live.size and @live[sector] > 0
}

// Whether `set_largest_fragment` has been told of a fragment there.
pub spec fn Ledger.has_fragments(self, sector: Int) -> Bool {
  (@fineness.numbers.get(sector) else 0) > 0
}

// What `room` returns, which is 0 for a free sector.
pub spec fn Ledger.room_in(self, sector: Int) -> Int {
  if @is_in_use(sector) { @sector_size - @live[sector] } else { 0 }
}

// Whether this is `was` with `bytes` more that are live in one sector.
pub spec fn Ledger.is_charged(self, was: Ledger, sector: Int, bytes: Int) -> Bool {
  0 <= sector < @live.size
    and @live.size == was.live.size
    and @sector_size == was.sector_size
    and @live[sector] == was.live[sector] + bytes
    and @live == was.live.with_item_at(sector, @live[sector])
    and every other in 0..@live.size {
      if @has_fragments(other) { was.has_fragments(other) }
    }
}

// Whether some sector could take this many bytes.
pub spec fn Ledger.has_room(self, bytes: Int) -> Bool {
  @free_count() > 0 or any sector in 0..@live.size { bytes <= @room_in(sector) }
}

pub spec fn Ledger.free_count(self) -> Int { @live.count(bytes => bytes == 0) }

pub fn Ledger.new(sector_count: Size, sector_size: Size) -> Ledger {
  proved require sector_size <= 1 << 16
  claim result.sector_size == sector_size, result.live.size == sector_count
  claim every bytes in result.live { bytes == 0 }

  Ledger {
    sector_count,
    sector_size,
    never_used: sector_count,
    rooms: MaxTree.new(sector_count),
    fineness: MaxTree.new(sector_count),
    free_bytes: sector_count * sector_size,
    live: proof_only(range_list(0, sector_count).map(_ => Size(0))),
  }
}

pub fn Ledger.free_sectors(self) -> Size {
  claim result == @free_count()

  @freed.size + @never_used
}

// These two are only for a sector that's in use.
pub fn Ledger.room(self, sector: Size) -> Size {
  proved require sector < @sector_count
  claim never panics
  claim result == @room_in(sector)

  @rooms.get(sector)
}

pub fn Ledger.live_bytes(self, sector: Size) -> Size {
  proved require sector < @sector_count

  @sector_size - @room(sector)
}

pub fn Ledger.prefetch(self, sector: Size) {
  @rooms.prefetch(sector)
  @fineness.prefetch(sector)
}

// The most room that a sector in use has.
pub fn Ledger.most_room(self) -> Size {
  claim every sector in 0..@live.size { @room_in(sector) <= result }
  claim result == 0 or any sector in 0..@live.size { @room_in(sector) == result }

  proof @rooms.greatest_is_a_bound()
  prove @rooms.find_max() is some(sector) and @room_in(sector) == @rooms.greatest
    or @rooms.greatest == 0
  @rooms.greatest
}

// Whether some sector, free or in use, has room for this many bytes.
pub inline fn Ledger.can_take(self, bytes: Size) -> Bool {
  @free_sectors() > 0 or bytes <= @most_room()
}

// Returns the sector in use that has the most room, or none if they're all full.
pub fn Ledger.roomiest(self) -> Size? {
  claim @is_roomiest(result, none)

  proof @rooms.greatest_is_a_bound()
  @rooms.find_max()
}

pub fn Ledger.roomiest_except(self, sector: Size) -> Size? {
  proved require sector < @live.size
  claim @is_roomiest(result, sector)

  @rooms.find_max_except(sector)
}

pub spec fn Ledger.is_roomiest(self, found: Size?, skipped: Size?) -> Bool {
  most = if found is some(sector) { @room_in(sector) } else { 0 }
  (found is none or (found != skipped and most > 0)) and every sector in 0..@live.size {
    skipped is some(at) and at == sector or @room_in(sector) <= most
  }
}

// Returns the first sector from `from` on that has this much room, or else the number of sectors.
pub fn Ledger.next_with_room(self, from: Size, bytes: Int) -> Size {
  proved require from <= @live.size
  claim never panics
  claim from <= result <= @live.size, result == @live.size or @room_in(result) >= bytes
  claim every sector in from..result { @room_in(sector) < bytes }

  @rooms.skip_less(from, bytes)
}

// Returns the sector whose largest fragment is the smallest, or none if no sector has fragments.
pub fn Ledger.finest(self) -> Size? {
  claim if result is some(sector) { @is_in_use(sector) and @has_fragments(sector) }

  @fineness.find_max()
}

pub fn Ledger.set_largest_fragment(edit self, sector: Size, fragment_size: Size) {
  proved require @is_in_use(sector), 0 < fragment_size <= @sector_size
  claim never panics
  claim every other in 0..@live.size {
    other == sector or @has_fragments(other) == (old self).has_fragments(other)
  }

  @fineness.set(sector, u16(@sector_size - fragment_size))
}

// Puts a free sector to use, if there is one, and charges its first bytes.
pub fn Ledger.allocate(edit self, bytes: Size) -> Size? {
  require 0 < bytes <= @sector_size
  claim never panics
  claim (result is none) == ((old self).free_count() == 0)
  claim match result {
    some(sector) => @is_charged(old self, sector, bytes)
      and not (old self).is_in_use(sector)
      and @free_count() == (old self).free_count() - 1
    none => identical(self, old self)
  }

  sector = try take_free(edit @freed, edit @never_used, @sector_count)
  proof room_is_free(@live, @sector_size, sector)
  @rooms.set(sector, u16(@sector_size - bytes))
  @free_bytes -= bytes
  @live = proof_only(@live.with_item_at(sector, bytes))
  sector
}

pub fn Ledger.charge(edit self, sector: Size, bytes: Size) {
  proved require @is_in_use(sector), bytes <= @room_in(sector)
  claim never panics
  claim @is_charged(old self, sector, bytes), @free_count() == (old self).free_count()

  proof room_is_free(@live, @sector_size, sector)
  @rooms.set(sector, u16(@room(sector) - bytes))
  @free_bytes -= bytes
  @live = proof_only(@live.with_item_at(sector, @live[sector] + bytes))
}

// Records that some bytes are dead, and returns whether that has freed their sector.
pub fn Ledger.refund(edit self, sector: Size, bytes: Size) -> Bool {
  proved require @is_in_use(sector), bytes <= @live[sector]
  claim never panics
  claim @is_charged(old self, sector, -bytes), result == not @is_in_use(sector)
  claim @free_count() == (old self).free_count() + Int(result)

  is_freed = bytes == @live_bytes(sector)
  if is_freed {
    @rooms.set(sector, 0)
    @fineness.set(sector, 0)
    @freed.push(u32(sector))
  } else {
    @rooms.increase(sector, u16(bytes))
  }

  @free_bytes += bytes
  @live = proof_only(@live.with_item_at(sector, @live[sector] - bytes))
  is_freed
}

// It prefers a sector that has been used before, since the disk has no memory for the others yet.
fn take_free(edit freed: List<u32>, edit never_used: Size, sector_count: Size) -> Size? {
  proved require never_used <= sector_count

  if freed.pop() is some(sector) { return Int(sector) }
  if never_used == 0 { return none }

  never_used -= 1
  sector_count - 1 - never_used
}

proof fn room_is_free(live: [Size], sector_size: Size, sector: Size) {
  require sector < live.size, every bytes in live { bytes <= sector_size }
  claim sector_size - live[sector] <= live.size * sector_size - live.sum()
}

pub proof fn Ledger.two_rooms_are_free(self) {
  claim every first in 0..@live.size {
    every second in 0..@live.size {
      first == second or 2 * @sector_size - @live[first] - @live[second] <= @free_bytes
    }
  } by {
    room_is_free(@live.with_item_at(first, @sector_size), @sector_size, second)
  }
}
