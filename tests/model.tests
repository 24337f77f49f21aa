// Runs a volume beside a plain list of blocks and a plain store, through its public calls alone.

import random
import volmap { Damaged, FillLimit, ImageInfo, NoRoom, Options, OverLimit, TooSmall, Volume }
import ./plain_image { PlainImage, with_checksums }
import ./volumes { image_of, opened }
import ./plain_store { PlainStore }

// What a block should cost, worked out from the format that README.md gives.
fn plain_cost(contents: [u8]) -> Int {
  if contents.all(byte => byte == 0) { return 0 }

  var cost = 6, literal = 0
  for run in contents.chunks_by(byte => byte) {
    if run.size < 4 {
      literal += run.size
    } else {
      cost += literal_cost(literal) + header_cost(run.size) + 1
      literal = 0
    }
  }

  min(cost + literal_cost(literal), contents.size)
}

fn literal_cost(length: Int) -> Int {
  if length == 0 { 0 } else { header_cost(length) + length }
}

fn header_cost(length: Int) -> Int {
  if length < 64 { 1 } else if length < 8192 { 2 } else { 3 }
}

fn plain_allowance(options: Options, sector_count: Int) -> Int {
  (options.fill_limit * sector_count * options.block_size).floor_div(100)
}

type Pair {
  volume: Volume,
  plain: PlainStore,
  blocks: List<List<u8>>,
  costs: List<Int>,
  refusals: Int = 0,
}

fn Pair.new(options: Options) -> Pair {
  Options { block_count, sector_count, block_size, open_sectors, .. } = options
  Pair {
    volume: Volume.new(options),
    plain: PlainStore.new(block_count, sector_count, block_size, open_sectors),
    blocks: List.filled(block_count, List.filled(block_size, u8(0))),
    costs: List.filled(block_count, 0),
  }
}

fn Pair.write(edit self, block: Int, contents: [u8]) {
  cost = plain_cost(contents)
  before = @volume.space()
  allowance = plain_allowance(@volume.options, @volume.options.sector_count)
  is_new = @blocks[block].all(byte => byte == 0) and contents.any(byte => byte != 0)
  if @volume.options.fill_limit < 100 and is_new and @costs.sum() + cost > allowance {
    left_bytes = max(allowance - @costs.sum(), 0)
    expect @volume.write(block, contents) fails OverLimit(refusal)
      and refusal == OverLimit { needed_bytes: cost, left_bytes }
    return
  }

  has_room = @plain.put(block, cost)
  @volume.write(block, contents) catch NoRoom(refusal) {
    expect not has_room
    expect refusal == NoRoom { needed_bytes: cost, free_bytes: before.free_bytes }
    expect before.free_sectors == 0 and cost > @costs[block]

    // If two sectors were at most half full, one could have been emptied into the other.
    expect (@volume.options.sector_count - 1) * contents.size <= 2 * before.used_bytes
    @refusals += 1
    return
  }

  expect has_room and @volume.space().free_sectors >= before.free_sectors - 1
  @blocks[block] = copy contents
  @costs[block] = cost
}

fn Pair.discard(edit self, block: Int) {
  @volume.discard(block)
  expect @plain.put(block, 0)
  @blocks[block].fill(0)
  @costs[block] = 0
}

fn Pair.repack(edit self) {
  before = @volume.space().free_sectors
  freed = @volume.repack()
  expect freed == @plain.repack(1 << 32)
  space = @volume.space()
  expect space.free_sectors == before + freed

  // All of the sectors in use but one are now at least half full.
  in_use = @volume.options.sector_count - space.free_sectors
  expect (in_use - 1) * @volume.options.block_size <= 2 * space.used_bytes
}

// A repack that stops early has to stop at the same sector, and leave the rest for later.
fn Pair.repack_some(edit self, limit: Size) {
  before = @volume.space().free_sectors
  freed = @volume.repack(limit)
  expect freed == @plain.repack(limit) and @volume.space().free_sectors == before + freed
}

// The image has to have the same size as a record of each block, so nothing else can be in it.
fn Pair.save(edit self) -> List<u8> {
  image = image_of(edit @volume)
  expect PlainImage.parse(image).sectors() == @plain.save()

  stored = @costs.filter(cost => cost > 0)
  whole_count = stored.count(cost => cost == @volume.options.block_size)
  expect image.size == 80 + stored.sum() + stored.size + 6 * whole_count
  expect image.size <= @volume.space().used_bytes + 16 * stored.size + 256
  image
}

// Saves the volume, and carries on with one that's opened from its image, unless that's refused.
fn Pair.reopen(edit self, sector_count: Size, block_count: Size) {
  image = @save()
  var least_sector_count = max(@volume.options.sector_count - @plain.free.size, 1)
  while plain_allowance(@volume.options, least_sector_count) < @costs.sum() {
    least_sector_count += 1
  }

  info = ImageInfo {
    options: @volume.options,
    least_sector_count: min(least_sector_count, @volume.options.sector_count),
    least_block_count: (@costs.find_last_where(cost => cost > 0) else 0) + 1,
  }

  expect ImageInfo.read(image.first_items(256)) == info
  fits = sector_count >= info.least_sector_count and block_count >= info.least_block_count
  volume = opened(image, image.size % 97 + 1, sector_count, block_count) catch TooSmall(refusal) {
    expect not fits and refusal.least_sector_count == info.least_sector_count
    expect refusal.least_block_count == info.least_block_count
    return
  }

  expect fits and volume.options == Options { ..info.options, sector_count, block_count }
  self = Pair.opened(volume, image, @blocks.first_items(block_count))
}

// Pairs a volume with the image that it was opened from, and the blocks that it should start with.
fn Pair.opened(take volume: Volume, image: [u8], blocks: [List<u8>]) -> Pair {
  var pair = Pair { ..Pair.new(volume.options), volume }
  for block, contents in blocks {
    (pair.blocks[block], pair.costs[block]) = (contents, plain_cost(contents))
  }

  pair.plain.restore(PlainImage.parse(image).sectors(), pair.costs)
  pair.expect_agreement()
  pair
}

fn Pair.expect_agreement(edit self) {
  for block, contents in @blocks {
    (reads, writes) = (@volume.sector_reads(), @volume.sector_writes())
    expect @volume.read(block) == contents
    expect @volume.sector_reads() <= reads + 1 and @volume.sector_writes() == writes
    @plain.get(block)
  }

  expect @volume.sector_reads() == @plain.reads and @volume.sector_writes() == @plain.writes
  expect @volume.space().free_sectors == @plain.free.size

  Options { sector_count, block_size, .. } = @volume.options
  space = @volume.space()
  expect space.used_bytes == @costs.sum()
  expect space.free_bytes == sector_count * block_size - @costs.sum()
  expect space.free_sectors * block_size <= space.free_bytes
}

// Every sector that's said to be free takes a whole block, and none is lost for good.
fn Pair.expect_free_sectors_are_real(edit self, edit rng: random.Rng) {
  Options { block_count, sector_count, block_size, .. } = @volume.options
  refusals = @refusals
  for block in 0..min(@volume.space().free_sectors, block_count) {
    @write(block, rng.bytes(block_size))
  }

  expect @refusals == refusals
  @expect_agreement()

  for block in 0..block_count { @discard(block) }
  expect @volume.space().free_sectors == sector_count
}

// Returns random text of the given size, somewhere in a block of padding.
fn padded_text(edit rng: random.Rng, block_size: Size, text_size: Size) -> List<u8> {
  var contents = List.filled(block_size, u8(' ' * rng.below(2)))
  start = rng.below(block_size - text_size + 1)
  contents[start..start + text_size].copy_from(rng.bytes(text_size))
  contents
}

type Few = Int where 1 <= it <= 5
type Block = Int where 0 <= it < 12
type Percent = Int where 0 <= it <= 100
type SmallSize = Int where 1 <= it <= 200
type Step = write(Block, Percent) | discard(Block) | repack | repack_some(Few) | save | reopen(Few)

test "a volume agrees with the plain versions through any steps" (
  sector_count: Few,
  open_sectors: Few,
  block_size: SmallSize,
  limit: FillLimit,
  steps: List<Step>,
) {
  fill_limit = each(100, limit)
  var pair =
    Pair.new(Options { block_count: 12, sector_count, block_size, open_sectors, fill_limit })
  var rng = random.new(1)
  for step in steps {
    match step {
      :write(block, share) => {
        pair.write(block, padded_text(edit rng, block_size, block_size * share / 100))
      }
      :discard(block) => pair.discard(block)
      :repack => pair.repack()
      :repack_some(count) => pair.repack_some(count - 1)
      :save => _ = pair.save()
      :reopen(count) => pair.reopen(count, 12)
    }

    pair.expect_agreement()
  }

  pair.expect_free_sectors_are_real(edit rng)
}

// Generated steps are too few to keep a disk full for long, which is when fragments move.
test "a long run on too small a disk agrees with the plain versions" (
  seed: u32,
  open_sectors: Few,
) {
  var pair = Pair.new(Options { block_count: 40, sector_count: 11, block_size: 128, open_sectors })
  var rng = random.new(seed)
  for step in 0..500 {
    block = rng.below(40)
    match rng.below(20) {
      0 => pair.discard(block)
      1 | 2 => pair.write(block, rng.bytes(128))
      3..=8 => pair.write(block, padded_text(edit rng, 128, rng.below(129)))
      9 => pair.repack()
      else => pair.write(block, padded_text(edit rng, 128, rng.below(30)))
    }

    if step % 10 == 0 { pair.expect_agreement() }
  }

  expect pair.refusals > 0
  pair.expect_free_sectors_are_real(edit rng)
}

// Few sizes are used, so that sectors and fragments often tie.
test "a long run on a disk of many sectors agrees with the plain versions" (seed: u32) {
  var rng = random.new(seed)
  (sector_count, open_sectors) = (rng.between(33, 80), rng.between(1, 12))
  block_count = sector_count * rng.between(2, 4)
  var pair = Pair.new(Options { block_count, sector_count, block_size: 64, open_sectors })
  for step in 0..1000 {
    block = rng.below(block_count)
    match rng.below(50) {
      0 | 1 => pair.discard(block)
      2 => pair.repack()
      10 => pair.repack_some(rng.below(3))
      3..=9 => pair.write(block, padded_text(edit rng, 64, 8 * rng.below(9)))
      else => pair.write(block, padded_text(edit rng, 64, 8 * rng.below(4)))
    }

    if step % 200 == 0 { pair.expect_agreement() }
  }

  pair.expect_free_sectors_are_real(edit rng)
}

test "blocks of the largest size agree with the plain versions" {
  var pair = Pair.new(Options { block_count: 4, sector_count: 2, block_size: 65_536 })
  var rng = random.new(1)
  for block, text_size in [65_536, 65_500, 1, 0] {
    pair.write(block, padded_text(edit rng, 65_536, text_size))
  }

  pair.write(2, List.filled(65_536, u8(7)))
  pair.expect_agreement()
  pair.reopen(2, 4)
}

test "an overfull disk is saved and opened again and again, at its own size and others" (
  seed: u32,
  limit: FillLimit,
) {
  var rng = random.new(seed)
  (block_size, open_sectors) = (rng.between(1, rng.between(1, 300)), rng.between(1, 5))
  fill_limit = each(100, limit)
  var pair =
    Pair.new(Options { block_count: 40, sector_count: 8, block_size, open_sectors, fill_limit })
  for _ in 0..12 {
    Options { sector_count, block_count, .. } = pair.volume.options
    for _ in 0..40 {
      text = padded_text(edit rng, block_size, rng.below(rng.between(1, block_size + 1)))
      pair.write(rng.below(block_count), text)
    }

    if rng.below(2) == 0 {
      pair.reopen(sector_count, block_count)
    } else {
      for block in block_count - rng.below(3)..block_count { pair.discard(block) }
      pair.reopen(max(sector_count + rng.between(-1, 1), 1), block_count + rng.between(-3, 2))
    }

    if rng.below(4) == 0 { pair.repack() }
    pair.expect_agreement()
  }

  pair.expect_free_sectors_are_real(edit rng)
}

// It leaves the version alone, and the high bytes of the header's numbers, which would only ask for
// a larger volume than the plain store can follow.
fn forge(edit rng: random.Rng, take image: List<u8>) -> List<u8> {
  numbers: List<Size> = if image[8] == 1 {
    [16, 24, 32, 40, 48, 56, 64]
  } else {
    [16, 24, 30, 36, 42, 48, 54, 60, 64]
  }

  for _ in 0..rng.between(1, 3) {
    at = if rng.below(4) == 0 {
      numbers[rng.below(numbers.size)]
    } else {
      rng.between(76, image.size - 1)
    }

    image[at] =
      u8.wrap(if rng.below(2) == 0 { rng.below(256) } else { image[at] + rng.between(-2, 2) })
  }

  with_checksums(image)
}

test "a forged image is refused, or gives a volume that's like any other" (seed: u32) {
  var rng = random.new(seed), accepted = 0
  options = Options { block_count: 12, sector_count: 4, block_size: 48, open_sectors: 2 }
  var saved = Pair.new(Options { ..options, fill_limit: each(100, 87) })
  for block in 0..12 {
    saved.write(block, padded_text(edit rng, 48, rng.below(rng.between(1, 49))))
  }

  true_image = saved.save()

  for _ in 0..100 {
    image = forge(edit rng, true_image)
    volume = opened(image) catch Damaged(_) { continue }
    Options { block_count, block_size, .. } = volume.options
    var reader = copy volume
    var pair = Pair.opened(volume, image, List.filled_by(block_count, block => reader.read(block)))
    for _ in 0..10 {
      pair.write(
        rng.below(block_count),
        padded_text(edit rng, block_size, rng.below(block_size + 1)),
      )
    }

    pair.repack()
    pair.expect_free_sectors_are_real(edit rng)
    accepted += 1
  }

  expect accepted > 0
}
