// Why the search for one move misses none.

part of store

// The notes allow for each fragment that the map has.
spec fn are_notes_true(notes: Notes, homes: [Home?], live: [Size], sector_size: Int) -> Bool {
  opaque
  notes.sector_count == live.size and every home in homes {
    if home is some(at) and at.size < sector_size and at.sector < live.size {
      notes.allows(at.sector, sector_size - live[at.sector], at.size)
    }
  }
}

// No fragment of this sector both fits elsewhere and would leave room for the request.
spec fn Store.has_no_move_in(self, source: Size, request: Request) -> Bool {
  opaque
  every block, home in @map.homes() {
    if block != request.block and home is some(at) and at.sector == source {
      moved = cost_of(at.size, @disk.sector_size)
      @room_for(request.block, source) + moved < request.cost
        or @others_have_less_room(source, moved)
    }
  }
}

// A search that finds no move leaves all that decides where fragments go.
spec fn Store.has_only_looked(self, was: Store) -> Bool {
  identical(@map, was.map) and identical(@ledger, was.ledger) and @open == was.open
}

// The search passes over a sector for its room, or else for its note.
proof fn Store.skipping_is_safe(
  self,
  from: Size,
  to: Size,
  request: Request,
  room_elsewhere: Size,
) {
  require @is_sound(), to <= @ledger.live.size, request.block < @map.block_count
  require every sector in 0..@ledger.live.size { @ledger.room_in(sector) <= room_elsewhere }
  require room_elsewhere < @disk.sector_size
  require if @map.homes()[request.block] is some(own) { @has_no_move_in(own.sector, request) }
  require every sector in from..to {
    @ledger.room_in(sector) + room_elsewhere < request.cost
      or @notes.rules_out(sector, request.cost, room_elsewhere)
  }

  claim every sector in from..to { @has_no_move_in(sector, request) }

  @blocks_are_charged()
}

proof fn Store.blocks_are_charged(self) {
  require @is_sound()
  claim every block, home in @map.homes() {
    if home is some(at) {
      is_storable(at.size, @disk.sector_size) and @ledger.is_in_use(at.sector)
    }
  } by {
    @block_is_charged(block)
  }
}

// That goes by the ledger, and says the same of the map.
proof fn Store.no_sector_has_a_move(self, request: Request) {
  require @is_sound(), request.block < @map.block_count, not @can_fit(request)
  require every sector in 0..@ledger.live.size { @has_no_move_in(sector, request) }
  claim @no_move_makes_room(request.block, request.cost)

  @live_is_load()
  @blocks_are_charged()
}

// A move leaves the free bytes as they are, so it can't gather more than that in one sector.
proof fn Store.no_move_adds_bytes(self, request: Request) {
  require @is_sound(), request.block < @map.block_count
  require @ledger.free_bytes + @cost_of_block(request.block) < request.cost
  claim @no_move_makes_room(request.block, request.cost)

  @live_is_load()
  @blocks_are_charged()
  @ledger.two_rooms_are_free()
}
