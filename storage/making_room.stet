// Decides whether a write has room, and makes some if no sector has enough.
//
// `make_room` first looks for a single fragment whose move would do, and misses none. Only then
// does it drain a few sectors, as repacking does.

part of store

// A block that's about to be written, and the room that its new bytes need.
data Request {
  block: Size,
  cost: Size,

  // Where its old bytes are, and the room that they'll give up there. Making room never moves them.
  own_sector: Size?,
  own_cost: Size,
}

inline fn Store.request(self, block: Size, cost: Size) -> Request {
  proved require block < @map.block_count

  own = @map.get(block) else return Request { block, cost, own_sector: none, own_cost: 0 }
  Request { block, cost, own_sector: own.sector, own_cost: @cost(own.size) }
}

fn Store.has_room(self, request: Request) -> Bool {
  proved require @is_sound(), @is_current(request)
  claim never panics
  claim result == @can_fit(request)

  proof @block_is_charged(request.block)
  if @ledger.can_take(request.cost) { return true }
  request.own_sector is some(own) and @lacking(request, own) <= 0
}

// How many more bytes of room a sector in use would need for a request.
fn Store.lacking(self, request: Request, sector: Size) -> Int {
  proved require @is_sound(), @is_current(request), sector < @ledger.live.size
  claim never panics
  claim result == request.cost - @room_for(request.block, sector)

  given_up = if request.own_sector == sector { request.own_cost } else { 0 }
  request.cost - @ledger.room(sector) - given_up
}

// Tries to gather enough room in one sector, if none has it yet. Finding the best arrangement is
// bin packing, so if no single move would do, it only drains the likeliest sectors.
fn Store.make_room(edit self, request: Request) -> Bool {
  proved require @is_valid(), @is_current(request)
  proved require request.cost <= @disk.sector_size
  claim never panics except [add_one]
  claim @is_valid(), @has_shape_of(old self), @keeps_all(old self), @is_current(request)
  claim @ledger.free_count() >= (old self).ledger.free_count()
  claim result == @can_fit(request)
  claim if (old self).can_fit(request) { identical(self, old self) }
  claim if not result { (old self).no_move_makes_room(request.block, request.cost) }

  if @has_room(request) { return true }

  proof @block_is_charged(request.block)
  if @ledger.free_bytes + request.own_cost < request.cost {
    proof @no_move_adds_bytes(request)
    return false
  }

  // This comes first, since a drain that fails may use up the room that the one move needs.
  if @move_one(request) { return true }

  proof if @ledger.roomiest() is some(sector) { @sector_is_packed(sector) }
  if @ledger.roomiest() is some(sector) and @drain(sector, request) { return true }
  proof @block_is_charged(request.block)
  if request.own_sector is some(own) and @drain(own, request) { return true }

  // The gaps may all be too small for those sectors' fragments, and still take smaller ones.
  proof if @ledger.finest() is some(sector) { @sector_is_packed(sector) }
  @ledger.finest() is some(sector) and @drain(sector, request)
}

// Moves one fragment, if any on the disk would make the room. If none would, it only reads sectors.
fn Store.move_one(edit self, request: Request) -> Bool {
  proved require @is_valid(), @is_current(request)
  proved require not @can_fit(request), request.cost <= @disk.sector_size
  claim never panics except [add_one]
  claim @is_valid(), @has_shape_of(old self), @keeps_all(old self), @is_current(request)
  claim @ledger.free_count() >= (old self).ledger.free_count()
  claim result == @can_fit(request)
  claim if not result {
    @has_only_looked(old self) and (old self).no_move_makes_room(request.block, request.cost)
  }

  proof @block_is_charged(request.block)

  // The notes don't know what the block's old bytes give up, so its own sector is tried apart.
  if request.own_sector is some(own) and @lacking(request, own) <= @ledger.most_room() {
    if @move_one_from(own, request) { return true }
  }

  // Always starting at one end would use up the moves there, and make each search longer.
  start = @ledger.roomiest() else 0
  if @move_one_among(start, @ledger.sector_count, request) { return true }
  if @move_one_among(0, start, request) { return true }

  proof { (old self).no_sector_has_a_move(request) }
  false
}

// Tries each sector in `from..to` that neither its room nor its note rules out.
fn Store.move_one_among(edit self, from: Size, to: Size, request: Request) -> Bool {
  proved require @is_valid(), @is_current(request), to <= @ledger.live.size
  proved require if request.own_sector is some(own) { @has_no_move_in(own, request) }
  proved require not @can_fit(request), request.cost <= @disk.sector_size
  claim never panics except [add_one]
  claim @is_valid(), @has_shape_of(old self), @keeps_all(old self), @is_current(request)
  claim @ledger.free_count() >= (old self).ledger.free_count()
  claim result == @can_fit(request)
  claim if not result {
    @has_only_looked(old self)
      and every sector in from..to { (old self).has_no_move_in(sector, request) }
  }

  // No fragment that takes more than the roomiest sector has can go anywhere.
  room_elsewhere = @ledger.most_room()
  var sector = from
  while sector < to {
    invariant @is_valid(), @has_shape_of(old self), @keeps_all(old self), @has_only_looked(old self)
    invariant every passed in from..sector { (old self).has_no_move_in(passed, request) }
    decreases to - sector

    spec first = sector
    roomy = @ledger.next_with_room(sector, request.cost - room_elsewhere)
    sector = @notes.skip(roomy, request.cost, room_elsewhere)
    proof @skipping_is_safe(first, sector, request, room_elsewhere)

    // If the notes skipped any sectors, the one that they stopped at still has to pass both tests.
    if sector == roomy and sector < to {
      proof @sector_is_packed(sector)
      if @move_one_from(sector, request) { return true }
      sector += 1
    }
  }

  false
}

// Moves the smallest of a sector's fragments that fits elsewhere and leaves enough room.
fn Store.move_one_from(edit self, source: Size, request: Request) -> Bool {
  proved require @is_valid(), @is_current(request)
  proved require @ledger.is_in_use(source), @layout().is_packed(source)
  proved require not @can_fit(request), request.cost <= @disk.sector_size
  claim never panics except [add_one]
  claim @is_valid(), @has_shape_of(old self), @keeps_all(old self), @is_current(request)
  claim @ledger.free_count() >= (old self).ledger.free_count()
  claim result == @can_fit(request)
  claim if not result {
    @has_only_looked(old self) and (old self).has_no_move_in(source, request)
  }

  proof @blocks_are_charged()
  proof @block_is_charged(request.block)
  lacking = @lacking(request, source)
  room_elsewhere = if @ledger.roomiest_except(source) is some(other) {
    @ledger.room(other)
  } else {
    0
  }

  @hold(source)
  chosen = smallest_between(@held_fragments, lacking, room_elsewhere, request.block)
  if chosen is some(fragment) {
    prove @has_waiting([fragment], source)
    index = @open_for_move(@cost(fragment.size), source) else panic("another sector has room")
    prove @has_waiting([fragment], source)
    _ = @move(fragment, source, index)
  } else {
    @notes.make(source, @ledger.room(source), @held_fragments, room_elsewhere)
  }

  @disk.let_go()
  chosen is not none
}

// Returns the smallest fragment that takes from `least` to `most` bytes, and isn't `skipped`'s.
fn smallest_between(fragments: [Fragment], least: Int, most: Size, skipped: Size) -> Fragment? {
  claim never panics
  claim match result {
    some(best) => fragments.has(best) and is_between(best, least, most, skipped)
    none => every fragment in fragments { not is_between(fragment, least, most, skipped) }
  }

  var best: Fragment? = none
  for fragment in fragments {
    if fragment.block == skipped or not least <= fragment.size + slot_size <= most { continue }
    if best is some(other) and other.size <= fragment.size { continue }
    best = fragment
  }

  best
}

spec fn is_between(fragment: Fragment, least: Int, most: Int, skipped: Int) -> Bool {
  fragment.block != skipped and least <= fragment.size + slot_size <= most
}
