// Makes room for a write by moving a single fragment, if any on the disk would do.

part of store

// Returns whether it moved one. If not, it has only read sectors.
fn Store.move_one(edit self, request: Request) -> Bool {
  // No fragment that takes more than the roomiest sector has can go anywhere.
  least_room = request.cost - @ledger.most_room()
  if @map.get(request.block) is some(own)
      and least_room <= @room_to_replace(request.block, own.sector) {
    if @move_one_from(own.sector, request) { return true }
  }

  for sector in 0..@ledger.sector_count {
    if least_room <= @ledger.room(sector) and @move_one_from(sector, request) { return true }
  }

  false
}

// Moves the smallest of a sector's fragments that fits elsewhere and leaves enough room.
fn Store.move_one_from(edit self, source: Size, request: Request) -> Bool {
  lacking = request.cost - @room_to_replace(request.block, source)
  movable = if @ledger.roomiest_except(source) is some(other) { @ledger.room(other) } else { 0 }

  @disk.hold(source, is_open: @find_open(source) is not none)
  find_live(source, @disk, @ledger, @map, edit @leaving)
  chosen = smallest_between(@leaving, lacking, movable, request.block)
  if chosen is some(fragment) {
    index = @open_for_move(@cost(fragment.size), source) else panic("another sector has room")
    _ = @move(fragment, source, index)
  }

  @disk.let_go()
  chosen is not none
}

// Returns the smallest fragment that takes from `least` to `most` bytes, and isn't `skipped`'s.
fn smallest_between(fragments: [Fragment], least: Int, most: Size, skipped: Size) -> Fragment? {
  var best: Fragment? = none
  for fragment in fragments {
    if fragment.block == skipped or not least <= fragment.size + slot_size <= most { continue }
    if best is some(other) and other.size <= fragment.size { continue }
    best = fragment
  }

  best
}

// A sector's room, with what the block's old bytes would give up.
fn Store.room_to_replace(self, block: Size, sector: Size) -> Size {
  room = @ledger.room(sector)
  if @map.get(block) is some(own) and own.sector == sector { room + @cost(own.size) } else { room }
}
