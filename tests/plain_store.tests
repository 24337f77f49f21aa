// The plain version of storage/store. It has no bytes, and only works out where each block goes
// from what it costs. That's enough to predict every refusal, free sector and disk access.

import ./plain_tree { PlainTree }

data Sector {
  // The blocks that are live in it, in the order in which they came.
  blocks: List<Size> = [],

  // These count every fragment since it was last compacted, dead or alive.
  filled: Size = 0,
  largest_cost: Size = 0,

  // The most room that another sector had when a search last read this one, if it hasn't changed.
  searched_with: Size? = none,
}

data Request { block: Size, cost: Size }

pub type PlainStore {
  sector_size: Size,
  max_open: Size,
  costs: List<Size>,
  homes: List<Size?>,
  sectors: List<Sector>,
  rooms: PlainTree,
  fineness: PlainTree,
  open: List<Size> = [],
  pub readonly free: List<Size>,
  pub readonly reads: Size = 0,
  pub readonly writes: Size = 0,
}

pub fn PlainStore.new(
  block_count: Size,
  sector_count: Size,
  sector_size: Size,
  max_open: Size,
) -> PlainStore {
  PlainStore {
    sector_size,
    max_open,
    costs: List.filled(block_count, 0),
    homes: List.filled(block_count, none),
    sectors: List.filled(sector_count, Sector {}),
    rooms: PlainTree.new(sector_count),
    fineness: PlainTree.new(sector_count),
    free: List.filled_by(sector_count, i => sector_count - 1 - i),
  }
}

pub fn PlainStore.get(edit self, block: Size) {
  if @homes[block] is some(sector) and not @open.has(sector) { @reads += 1 }
}

pub fn PlainStore.put(edit self, block: Size, cost: Size) -> Bool {
  request = Request { block, cost }
  if cost > 0 and not @has_room(request) and not @make_room(request) { return false }

  if @homes[block] is some(sector) { @release(block, sector) }
  (@homes[block], @costs[block]) = (none, cost)
  if cost == @sector_size {
    @writes += 1
    @add(block, @allocate() else panic("no sector is free"))
  } else if cost > 0 {
    @append(block, @best_fit(cost, none) else { @open_another() })
  }

  true
}

pub fn PlainStore.repack(edit self, limit: Size) -> Size {
  for freed in 0..limit {
    sector = @rooms.find_max() else return freed
    if 2 * @room(sector) <= @sector_size or not @drain(sector, none) { return freed }
  }

  limit
}

// Returns the blocks of each sector that's in use, with the sectors in the order of their lowest.
pub fn PlainStore.save(edit self) -> List<List<Size>> {
  in_use = @sectors.map(sector => sector.blocks).filter(blocks => not blocks.is_empty())
  @reads += in_use.size - @open.size
  in_use.sorted_by(blocks => blocks.min() else 0)
}

// Fills a new store with sectors of these blocks, and leaves them closed.
pub fn PlainStore.restore(edit self, sectors: [List<Size>], costs: [Int]) {
  for blocks in sectors {
    sector = @allocate() else panic("no sector is free")
    for block in blocks {
      @costs[block] = costs[block]
      if costs[block] == @sector_size { @add(block, sector) } else { @append(block, sector) }
    }
  }
}

fn PlainStore.room(self, sector: Size) -> Size {
  @sector_size - @sectors[sector].blocks.sum(block => @costs[block])
}

fn PlainStore.has_room(self, request: Request) -> Bool {
  Request { block, cost } = request
  if not @free.is_empty() { return true }
  if @rooms.find_max() is some(sector) and cost <= @room(sector) { return true }
  @homes[block] is some(own) and cost <= @room(own) + @costs[block]
}

fn PlainStore.make_room(edit self, request: Request) -> Bool {
  free_bytes = @sectors.size * @sector_size - @costs.sum()
  if free_bytes + @costs[request.block] < request.cost { return false }
  if @move_one(request) { return true }
  if @rooms.find_max() is some(sector) and @drain(sector, request) { return true }
  if @homes[request.block] is some(sector) and @drain(sector, request) { return true }
  @fineness.find_max() is some(sector) and @drain(sector, request)
}

// The block's own sector is tried first, and then each in turn from the roomiest on.
fn PlainStore.move_one(edit self, request: Request) -> Bool {
  Request { block, cost } = request
  most_room = @most_room(none)
  if @homes[block] is some(own) and cost <= @room(own) + @costs[block] + most_room {
    if @move_one_from(own, request) { return true }
  }

  start = @rooms.find_max() else return false
  for step in 0..@sectors.size {
    sector = (start + step) % @sectors.size
    if @is_worth_reading(sector, cost, most_room) and @move_one_from(sector, request) {
      return true
    }
  }

  false
}

fn PlainStore.is_worth_reading(self, sector: Size, cost: Size, most_room: Size) -> Bool {
  lacking = cost - @room(sector)
  if lacking > most_room { return false }
  before = @sectors[sector].searched_with else return true
  costs = @sectors[sector].blocks.map(block => @costs[block])
  costs.any(it => it >= lacking)
    and costs.any(it => it <= most_room)
    and costs.any(it => lacking <= it <= before or before < it <= most_room)
}

fn PlainStore.move_one_from(edit self, source: Size, request: Request) -> Bool {
  if not @open.has(source) { @reads += 1 }
  others = @sectors[source].blocks.filter(block => block != request.block)
  kept = others.sum(block => @costs[block])
  room_elsewhere = @most_room(source)
  for block in others.sorted_by(block => @costs[block]) {
    if @costs[block] > room_elsewhere or kept - @costs[block] + request.cost > @sector_size {
      continue
    }

    @append(block, @open_for_move(@costs[block], source) else panic("no sector has room"))
    @release(block, source)
    return true
  }

  @sectors[source].searched_with = room_elsewhere
  false
}

fn PlainStore.most_room(self, skipped: Size?) -> Size {
  found = if skipped is some(sector) { @rooms.find_max_except(sector) } else { @rooms.find_max() }
  @room(found else return 0)
}

fn PlainStore.drain(edit self, source: Size, request: Request?) -> Bool {
  if not @open.has(source) { @reads += 1 }
  for block in @sectors[source].blocks.sorted_by(block => -@costs[block]) {
    if block == request?.block { continue }
    @append(block, @open_for_move(@costs[block], source) else continue)
    @release(block, source)
    if @sectors[source].blocks.is_empty() { return true }
    if request is some(waiting) and @has_room(waiting) { return true }
  }

  false
}

fn PlainStore.open_for_move(edit self, cost: Size, source: Size) -> Size? {
  if @best_fit(cost, source) is some(sector) { return sector }
  sector = try @rooms.find_max_except(source)
  if cost <= @room(sector) { @reopen(sector) } else { none }
}

fn PlainStore.best_fit(self, cost: Size, skipped: Size?) -> Size? {
  fitting = @open.filter(sector => sector != skipped and cost <= @room(sector))
  fitting[try fitting.find_min_by(sector => @room(sector))]
}

fn PlainStore.open_another(edit self) -> Size {
  sector = @allocate() else return @reopen(@rooms.find_max() else panic("no sector has room"))
  @add_to_open(sector)
  sector
}

fn PlainStore.reopen(edit self, sector: Size) -> Size {
  @add_to_open(sector)
  @reads += 1
  @compact(sector)
  sector
}

fn PlainStore.add_to_open(edit self, sector: Size) {
  if @open.size < @max_open { return @open.push(sector) }
  fullest = @open.find_min_by(open => @room(open)) else panic("no sector is open")
  @open[fullest] = sector
  @writes += 1
}

fn PlainStore.allocate(edit self) -> Size? {
  sector = try @free.pop()
  @sectors[sector] = Sector {}
  sector
}

fn PlainStore.compact(edit self, sector: Size) {
  costs = @sectors[sector].blocks.map(block => @costs[block])
  @sectors[sector].filled = costs.sum()
  @sectors[sector].largest_cost = costs.max() else 0
}

fn PlainStore.append(edit self, block: Size, sector: Size) {
  cost = @costs[block]
  if @sectors[sector].filled + cost > @sector_size { @compact(sector) }
  @sectors[sector].filled += cost
  @sectors[sector].largest_cost = max(@sectors[sector].largest_cost, cost)
  @fineness.set(sector, @sector_size - @sectors[sector].largest_cost)
  @add(block, sector)
}

fn PlainStore.add(edit self, block: Size, sector: Size) {
  @sectors[sector].blocks.push(block)
  @sectors[sector].searched_with = none
  @homes[block] = sector
  @rooms.set(sector, @room(sector))
}

fn PlainStore.release(edit self, block: Size, sector: Size) {
  @sectors[sector].blocks.retain(other => other != block)
  @sectors[sector].searched_with = none
  if not @sectors[sector].blocks.is_empty() { return @rooms.set(sector, @room(sector)) }

  @rooms.set(sector, 0)
  @fineness.set(sector, 0)
  @free.push(sector)
  if @open.find(sector) is some(index) { @open.swap_remove(index) }
}
