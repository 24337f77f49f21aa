// Gathers scattered room, by moving the fragments of one sector into the room that others have.
// It never takes a free sector, so it works on a full disk and can't leave fewer of them.

part of store

// Frees up to `limit` sectors that are more than half dead or unused, and returns how many.
pub fn Store.repack(edit self, limit: Size) -> Size {
  proved require @is_valid()
  claim never panics except [add_one]
  claim @is_valid(), @has_shape_of(old self), result <= limit, @keeps_all(old self)
  claim @ledger.free_count() == (old self).ledger.free_count() + result
  claim if result < limit { @is_repacked() }

  for freed in 0..limit {
    proof @live_is_load()
    sector = @ledger.roomiest() else return freed
    if @ledger.room(sector) <= @ledger.live_bytes(sector) { return freed }

    // If a fragment of less than half a sector fits nowhere, no other sector is mostly dead.
    proof @sector_is_packed(sector)
    if not @drain(sector) {
      proof @live_is_load()
      return freed
    }
  }

  limit
}

// Moves out each of a sector's fragments that fits elsewhere, until the sector is free or there's
// room for the request. Returns whether it got that far.
fn Store.drain(edit self, source: Size, request: Request? = none) -> Bool {
  proved require @is_valid(), @ledger.is_in_use(source), @layout().is_packed(source)
  proved require if request is some(waiting) { @is_current(waiting) and not @can_fit(waiting) }

  claim never panics except [add_one]
  claim @keeps_all(old self)
  claim if request is some(waiting) { @is_current(waiting) and result == @can_fit(waiting) }
  claim @is_valid(), @has_shape_of(old self)
  claim @ledger.free_count() == (old self).ledger.free_count() + Int(not @ledger.is_in_use(source))
  claim if request is none { result == not @ledger.is_in_use(source) }
  claim if request is none and not result {
    @others_have_less_room(source, (old @ledger.live)[source])
  }

  @hold(source)
  is_done = @move_out(source, request)
  @disk.let_go()
  is_done
}

// Does the work of `drain`, once `hold` has listed the source's fragments.
fn Store.move_out(edit self, source: Size, request: Request?) -> Bool {
  proved require @is_sound(), @is_holding(source), @layout().is_packed(source)
  proved require if request is some(waiting) { @is_current(waiting) and not @can_fit(waiting) }

  claim never panics except [add_one]
  claim @keeps_all(old self)
  claim @is_sound(), @has_shape_of(old self)
  claim @ledger.free_count() == (old self).ledger.free_count() + Int(not @ledger.is_in_use(source))
  claim if request is none { result == not @ledger.is_in_use(source) }
  claim if request is some(waiting) { @is_current(waiting) and result == @can_fit(waiting) }
  claim if request is none and not result {
    @others_have_less_room(source, (old @ledger.live)[source])
  }

  // The largest go first, while there's the most room to choose from.
  @held_fragments.sort_by(fragment => -fragment.size)
  prove @is_holding(source)
  spec var is_stuck = false
  for i in 0..@held_fragments.size {
    invariant if request is none {
      if is_stuck {
        @others_have_less_room(source, (old @ledger.live)[source])
      } else {
        @is_emptied_by(@held_fragments[i..], source)
      }
    }

    // The source is still in use, since the move that frees it is the last.
    invariant @is_sound(), @has_shape_of(old self), @ledger.is_in_use(source)
    invariant @has_waiting(@held_fragments[i..], source), @keeps_all(old self)

    // It stops as soon as there's room, so there's none if it gets to the end.
    invariant if request is some(waiting) { @is_current(waiting) and not @can_fit(waiting) }

    Fragment { block, size, .. } = @held_fragments[i]
    if block == request?.block { continue }  // Its room already counts toward the request.
    prove @held_fragments[i].is_at_home(source, @map.homes())
    index = @open_for_move(@cost(size), source) else {
      spec is_stuck = true
      continue
    }

    if @move(@held_fragments[i], source, index) { return true }
    if request is some(waiting) and @has_room(waiting) { return true }
  }

  proof @empty_is_free(source)
  false
}

// Moves a fragment to an open sector that has room for it. Returns whether that freed its source.
fn Store.move(edit self, fragment: Fragment, source: Size, index: Size) -> Bool {
  spec cost = fragment.size + slot_size
  spec target = (old @open)[index].number
  proved require @is_sound(),
    @disk.held == source,
    @has_waiting([fragment], source),
    fragment.size < @disk.sector_size
  proved require index < @open.size,
    @open[index].number != source,
    cost <= @ledger.room_in(@open[index].number)
  claim never panics
  claim @is_sound(), @has_shape_of(old self), @keeps_all(old self)
  claim @layout().changes_only(target, (old self).layout())
  claim @map.homes() == (old self).map.homes()
    .with_item_at(fragment.block, Home { sector: target, size: fragment.size })
  claim result == not @ledger.is_in_use(source)
  claim @ledger.free_count() == (old self).ledger.free_count() + Int(result)
  claim @ledger.live[source] == (old @ledger.live)[source] - cost
  claim every other in 0..@ledger.live.size {
    other == source or @ledger.room_in(other) <= (old @ledger).room_in(other)
  }

  Fragment { block, start, size } = fragment
  prove [fragment][0].is_at_home(source, @map.homes())
  proof @block_is_charged(block)
  place = @append(index, block, size)
  spec placed = self
  @disk.copy_between(Place { sector: source, offset: start }, place, size)
  proof @is_filled_safely(placed, block, place, (old self).stored(block), source, cost)
  @release(source, size)
}

// Returns the index of an open sector, other than `source`, that has enough room. It reopens one
// if it has to.
fn Store.open_for_move(edit self, cost: Size, source: Size) -> Size? {
  proved require @is_sound(), cost > 0, source < @ledger.live.size
  claim never panics except [add_one]
  claim @is_sound(), @has_shape_of(old self), @map.homes() == (old self).map.homes()
  claim @keeps_all(old self)
  claim if source < (old @disk).sectors().size {
    @disk.sectors().get(source) == (old @disk).sectors()[source]
  }

  claim if result is none { @others_have_less_room(source, cost) }
  claim if result is some(index) {
    index < @open.size
      and @open[index].number != source
      and cost <= @ledger.room_in(@open[index].number)
  }

  if best_fit(@open, @ledger, cost, skipped: source) is some(index) { return index }
  sector = try @ledger.roomiest_except(source)
  if cost <= @ledger.room(sector) { @reopen(sector) } else { none }
}
