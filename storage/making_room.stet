// Decides whether a write has room, and makes some if no sector has enough.
//
// `make_room` first looks for a single fragment whose move would do, and misses none. Only then
// does it drain a few sectors, as repacking does.

part of store

// A block that's about to be written, and the room that its new bytes need.
data Request { block: Size, cost: Size }

// Whether there's room for a block's new bytes, counting what its old ones would give up.
fn Store.has_room(self, request: Request) -> Bool {
  proved require @is_sound(), request.block < @map.block_count
  claim never panics
  claim result == @can_fit(request)

  Request { block, cost } = request
  proof @block_is_charged(block)
  if @ledger.free_sectors() > 0 or cost <= @ledger.most_room() { return true }
  @map.get(block) is some(own) and cost <= @ledger.room(own.sector) + @cost(own.size)
}

// A sector's room, with what the block's old bytes would give up.
fn Store.room_to_replace(self, block: Size, sector: Size) -> Size {
  proved require @is_sound(), block < @map.block_count, sector < @ledger.live.size
  claim never panics
  claim result == @room_for(block, sector)

  proof @block_is_charged(block)
  room = @ledger.room(sector)
  if @map.get(block) is some(own) and own.sector == sector { room + @cost(own.size) } else { room }
}

// Tries to gather enough room in one sector. The best arrangement is a bin-packing problem, so if
// no single move would do, it only drains the sectors that are likeliest to.
fn Store.make_room(edit self, request: Request) -> Bool {
  proved require @is_valid(), request.block < @map.block_count
  proved require not @can_fit(request), request.cost <= @disk.sector_size
  claim never panics except [add_one]
  claim @is_valid(), @has_shape_of(old self), @keeps_all(old self)
  claim @ledger.free_count() >= (old self).ledger.free_count()
  claim result == @can_fit(request)
  claim if not result { (old self).no_move_makes_room(request.block, request.cost) }

  own_cost = if @map.get(request.block) is some(own) { @cost(own.size) } else { 0 }
  if @ledger.free_bytes + own_cost < request.cost {
    proof @no_move_adds_bytes(request)
    return false
  }

  // This comes first, since a drain that fails may use up the room that the one move needs.
  if @move_one(request) { return true }

  proof if @ledger.roomiest() is some(sector) { @sector_is_packed(sector) }
  if @ledger.roomiest() is some(sector) and @drain(sector, request) { return true }
  proof @block_is_charged(request.block)
  if @map.get(request.block) is some(own) and @drain(own.sector, request) { return true }

  // The gaps may all be too small for those sectors' fragments, and still take smaller ones.
  proof if @ledger.finest() is some(sector) { @sector_is_packed(sector) }
  @ledger.finest() is some(sector) and @drain(sector, request)
}

// Moves one fragment, if any on the disk would make the room. If none would, it only reads sectors.
fn Store.move_one(edit self, request: Request) -> Bool {
  proved require @is_valid(), request.block < @map.block_count
  proved require not @can_fit(request), request.cost <= @disk.sector_size
  claim never panics except [add_one]
  claim @is_valid(), @has_shape_of(old self), @keeps_all(old self)
  claim @ledger.free_count() >= (old self).ledger.free_count()
  claim result == @can_fit(request)
  claim if not result {
    @has_only_looked(old self) and (old self).no_move_makes_room(request.block, request.cost)
  }

  proof @block_is_charged(request.block)

  // No fragment that takes more than the roomiest sector has can go anywhere.
  least_room = request.cost - @ledger.most_room()
  if @map.get(request.block) is some(own)
      and least_room <= @room_to_replace(request.block, own.sector) {
    proof @block_is_stored(request.block)
    if @move_one_from(own.sector, request) { return true }
  }

  // Always starting at one end would use up the moves there, and make each search longer.
  start = @ledger.roomiest() else 0
  if @move_one_among(start, @ledger.sector_count, request) { return true }
  if @move_one_among(0, start, request) { return true }

  proof { (old self).no_sector_has_a_move(request) }
  false
}

// Tries each sector in `from..to` that neither its room nor its note rules out.
fn Store.move_one_among(edit self, from: Size, to: Size, request: Request) -> Bool {
  proved require @is_valid(), request.block < @map.block_count, to <= @ledger.live.size
  proved require if @map.homes()[request.block] is some(own) {
    @has_no_move_in(own.sector, request)
  }

  proved require not @can_fit(request), request.cost <= @disk.sector_size
  claim never panics except [add_one]
  claim @is_valid(), @has_shape_of(old self), @keeps_all(old self)
  claim @ledger.free_count() >= (old self).ledger.free_count()
  claim result == @can_fit(request)
  claim if not result {
    @has_only_looked(old self)
      and every sector in from..to { (old self).has_no_move_in(sector, request) }
  }

  movable = @ledger.most_room()
  var sector = from
  while sector < to {
    invariant @is_valid(), @has_shape_of(old self), @keeps_all(old self), @has_only_looked(old self)
    invariant every passed in from..sector { (old self).has_no_move_in(passed, request) }
    decreases to - sector

    spec first = sector
    roomy = @ledger.next_with_room(sector, request.cost - movable)
    sector = @leads.skip(roomy, request.cost, movable)
    proof @skipping_is_safe(first, sector, request, movable)
    if sector == roomy and sector < to {
      proof @sector_is_packed(sector)
      if @move_one_from(sector, request) { return true }
      sector += 1
    }
  }

  false
}

// Moves the smallest of a sector's fragments that fits elsewhere and leaves enough room.
fn Store.move_one_from(edit self, source: Size, request: Request) -> Bool {
  proved require @is_valid(), request.block < @map.block_count
  proved require @ledger.is_in_use(source), @layout().is_packed(source)
  proved require not @can_fit(request), request.cost <= @disk.sector_size
  claim never panics except [add_one]
  claim @is_valid(), @has_shape_of(old self), @keeps_all(old self)
  claim @ledger.free_count() >= (old self).ledger.free_count()
  claim result == @can_fit(request)
  claim if not result {
    @has_only_looked(old self) and (old self).has_no_move_in(source, request)
  }

  proof @open_is_tracked()
  proof @fragments_add_up(source)
  proof @blocks_are_charged()
  proof @block_is_charged(request.block)
  lacking = request.cost - @room_to_replace(request.block, source)
  movable = if @ledger.roomiest_except(source) is some(other) { @ledger.room(other) } else { 0 }

  @disk.hold(source, is_open: @find_open(source) is not none)
  find_live(source, @disk, @ledger, @map, edit @leaving)
  prove @has_waiting(@leaving, source), @is_emptied_by(@leaving, source)
  prove every fragment in @leaving { fragment.size + slot_size <= @ledger.live[source] }
  chosen = smallest_between(@leaving, lacking, movable, request.block)
  if chosen is some(fragment) {
    index = @open_for_move(@cost(fragment.size), source) else panic("another sector has room")
    _ = @move(fragment, source, index)
  } else {
    @leads.note(source, @ledger.room(source), @leaving, movable)
  }

  @disk.let_go()
  chosen is not none
}

// Returns the smallest fragment that takes from `least` to `most` bytes, and isn't `skipped`'s.
fn smallest_between(fragments: [Fragment], least: Int, most: Size, skipped: Size) -> Fragment? {
  claim never panics
  claim match result {
    some(best) => fragments.has(best) and is_between(best, least, most, skipped)
    none => every fragment in fragments { not is_between(fragment, least, most, skipped) }
  }

  var best: Fragment? = none
  for fragment in fragments {
    if fragment.block == skipped or not least <= fragment.size + slot_size <= most { continue }
    if best is some(other) and other.size <= fragment.size { continue }
    best = fragment
  }

  best
}

spec fn is_between(fragment: Fragment, least: Int, most: Int, skipped: Int) -> Bool {
  fragment.block != skipped and least <= fragment.size + slot_size <= most
}
