// Gathers scattered room, by moving the fragments of one sector into the room that others have.
// It never takes a free sector, so it works on a full disk and can't leave fewer of them.

part of store

// Frees up to `limit` sectors that are more than half dead or unused, and returns how many.
pub fn Store.repack(edit self, limit: Size) -> Size {
  for freed in 0..limit {
    sector = @ledger.roomiest() else return freed
    if @ledger.room(sector) <= @ledger.live_bytes(sector) { return freed }

    // If a fragment of less than half a sector fits nowhere, no other sector is mostly dead.
    if not @drain(sector) { return freed }
  }

  limit
}

// Moves out each of a sector's fragments that fits elsewhere, and returns whether that freed it.
fn Store.drain(edit self, source: Size) -> Bool {
  // This is a copy, since the moves open, close and write other sectors.
  var bytes = List<u8>()
  @read_packed(source, sector => bytes.extend(sector))

  // The largest go first, while there's the most room to choose from.
  var fragments = live_fragments(bytes, source, @ledger.live_bytes(source), @map)
  fragments.sort_by(fragment => -fragment.location.size)
  for Fragment { block, location } in fragments {
    index = @open_for_move(@cost(location.size), source) else continue
    @append(index, block, fragment_at(bytes, location))
    if @release(location) { return true }
  }

  false
}

// Returns the index of an open sector, other than `source`, that has enough room. It reopens one
// if it has to.
fn Store.open_for_move(edit self, cost: Size, source: Size) -> Size? {
  if best_fit(@open, @ledger, cost, skipped: source) is some(index) { return index }
  sector = try @ledger.roomiest_except(source)
  if cost <= @ledger.room(sector) { @reopen(sector) } else { none }
}
