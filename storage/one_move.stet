// Makes room for a write by moving a single fragment, if any on the disk would do.

part of store

// Returns whether it moved one. If not, it has only read sectors.
fn Store.move_one(edit self, request: Request) -> Bool {
  // No fragment that takes more than the roomiest sector has can go anywhere.
  least_room = request.cost - @ledger.most_room()
  if @map.get(request.block) is some(own)
      and least_room <= @room_to_replace(request.block, own.sector) {
    if @move_one_from(own.sector, request) { return true }
  }

  // Always starting at one end would use up the moves there, and make each search longer.
  start = @ledger.roomiest() else return false
  @move_one_among(start, @ledger.sector_count, request) or @move_one_among(0, start, request)
}

// Tries each sector in `from..to` that neither its room nor its note rules out.
fn Store.move_one_among(edit self, from: Size, to: Size, request: Request) -> Bool {
  movable = @ledger.most_room()
  var sector = from
  while sector < to {
    roomy = @ledger.next_with_room(sector, request.cost - movable)
    sector = @leads.next(roomy, request.cost, movable)
    if sector == roomy and sector < to {
      if @move_one_from(sector, request) { return true }
      sector += 1
    }
  }

  false
}

// Moves the smallest of a sector's fragments that fits elsewhere and leaves enough room.
fn Store.move_one_from(edit self, source: Size, request: Request) -> Bool {
  lacking = request.cost - @room_to_replace(request.block, source)
  movable = if @ledger.roomiest_except(source) is some(other) { @ledger.room(other) } else { 0 }

  @disk.hold(source, is_open: @find_open(source) is not none)
  find_live(source, @disk, @ledger, @map, edit @leaving)
  chosen = smallest_between(@leaving, lacking, movable, request.block)
  if chosen is some(fragment) {
    index = @open_for_move(@cost(fragment.size), source) else panic("another sector has room")
    _ = @move(fragment, source, index)
  } else {
    @leads.note(source, @ledger.room(source), @leaving, movable)
  }

  @disk.let_go()
  chosen is not none
}

// Returns the smallest fragment that takes from `least` to `most` bytes, and isn't `skipped`'s.
fn smallest_between(fragments: [Fragment], least: Int, most: Size, skipped: Size) -> Fragment? {
  var best: Fragment? = none
  for fragment in fragments {
    if fragment.block == skipped or not least <= fragment.size + slot_size <= most { continue }
    if best is some(other) and other.size <= fragment.size { continue }
    best = fragment
  }

  best
}

// A sector's room, with what the block's old bytes would give up.
fn Store.room_to_replace(self, block: Size, sector: Size) -> Size {
  room = @ledger.room(sector)
  if @map.get(block) is some(own) and own.sector == sector { room + @cost(own.size) } else { room }
}
