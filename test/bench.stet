// Times a volume of 1 GiB of listing pages, and shows how full a disk gets before a write fails.
// It checks every block at the end of each part, and panics if one is wrong, so it's also the test
// at full size. Its times only mean something in an optimized build.

import random
import volmap { NoRoom, Options, OverLimit, Volume }

const page_size = 4096
const block_count = 1 << 18
const sample_count = 1024

// Returns a page of indented lines and then padding. One in a hundred is noise, and can't shrink.
fn page_of_lines(edit rng: random.Rng) -> List<u8> {
  if rng.below(100) == 0 { return rng.bytes(page_size) }

  var page = List<u8>()
  for _ in 0..rng.between(2, 30) {
    page.grow_by(4 * rng.below(4), ' ')
    for _ in 0..rng.between(10, 80) { page.push(u8('a' + rng.below(26))) }
    page.push('\n')
  }

  page.grow_to(page_size, ' ')
  page
}

// `written` says which sample each block holds.
type Site { volume: Volume, rng: random.Rng, samples: List<List<u8>>, written: List<u16?> }

fn Site.new(sector_count: Size, fill_limit: Int = 100) -> Site {
  var rng = random.new(1)
  samples = List.filled_by(sample_count, _ => page_of_lines(edit rng))
  volume = Volume.new(Options { block_count, sector_count, fill_limit })
  Site { volume, rng, samples, written: List.filled(block_count, none) }
}

// Returns false if there's no room.
fn Site.write(edit self, block: Size) -> Bool {
  sample = @rng.below(sample_count)
  @volume.write(block, @samples[sample]) catch NoRoom(_) { return false }
  @written[block] = u16(sample)
  true
}

fn Site.check(edit self) {
  for block in 0..block_count {
    sample = @written[block] else continue
    if @volume.read(block) != @samples[sample] { panic("block {block} is wrong") }
  }
}

// Saves the volume, and carries on with one that's opened from its image.
fn Site.reopen(edit self) {
  var pieces = Deque<List<u8>>()
  space = @volume.space()
  @volume.save(piece => pieces.push_back(copy piece))
  @volume = Volume.open(() => pieces.pop_front())
  if @volume.space() != space { panic("the opened volume has other space figures") }
}

// Prints the time and the disk's traffic for each of the operations that `work` says it did.
fn Site.time<E>(edit self, name: Str, work: fn(edit Site) -> Int fails E) {
  (reads, writes, start) = (@volume.sector_reads(), @volume.sector_writes(), Clock.monotonic())
  count = F64(work(edit self))
  nanoseconds = (Clock.monotonic() - start).float_seconds() * 1e9 / count
  reads_each = F64(@volume.sector_reads() - reads) / count
  writes_each = F64(@volume.sector_writes() - writes) / count
  space = @volume.space()
  full = 100.0 * F64(space.used_bytes) / F64(space.used_bytes + space.free_bytes)
  traffic = "{reads_each.to_fixed(2)} reads, {writes_each.to_fixed(2)} writes"
  time = "{nanoseconds.to_fixed(0).pad_start(6)} ns"
  Console.print("{name.pad_end(26)}{time}, {traffic}, disk {full.to_fixed(1)}% full")
}

// Writes blocks in order until one is refused, and returns how many it wrote.
fn fill(edit site: Site) -> Int {
  for block in 0..block_count {
    if not site.write(block) { return block }
  }

  block_count
}

// Overwrites blocks at random, among those below `limit`.
fn overwrite(edit site: Site, limit: Size) -> Int {
  count = 2 * block_count
  for _ in 0..count { _ = site.write(site.rng.below(limit)) }
  count
}

fn read_at_random(edit site: Site) -> Int {
  var page = List.filled(page_size, u8(0))
  for _ in 0..block_count {
    site.volume.read_into(site.rng.below(block_count), edit page)
  }

  block_count
}

// Fills a disk to a limit of 87 with new listings, and then edits them.
fn fill_to_limit() {
  var site = Site.new(40_000, fill_limit: 87), stored = 0, refused = 0
  while (site.write(stored) catch OverLimit(_) { false }) { stored += 1 }

  left_bytes = 40_000 * page_size * 87 / 100 - site.volume.space().used_bytes
  if not 0 <= left_bytes < page_size { panic("new listings didn't stop at the allowance") }

  for _ in 0..block_count {
    if not site.write(site.rng.below(stored)) { refused += 1 }
  }

  Console.print("at a fill limit of 87, {refused} of {block_count} edits were refused")
  site.reopen()
  site.check()
}

// Fills a disk with pages that leave a third of each sector, which no move can add to. The first
// refusal reads every sector, and the others mustn't.
fn refuse_on_crowded_disk() {
  var site = Site.new(100_000)
  site.samples = List.filled_by(sample_count, _ => site.rng.bytes(1400) + [u8(' '); 2696])
  stored = fill(edit site)
  reads = site.volume.sector_reads()
  site.time("refusal on a crowded disk", (edit it) => {
    for _ in 0..block_count {
      if it.write(stored) { panic("a page was put where there was no room") }
    }

    block_count
  })

  if site.volume.sector_reads() - reads > 2 * block_count { panic("the refusals read too much") }
  site.check()
}

fn main() {
  var site = Site.new(80_000)
  site.time("first write", fill)
  site.time("overwrite", (edit it) => overwrite(edit it, block_count))
  site.time("read", read_at_random)
  site.time("repack, per sector freed", (edit it) => it.volume.repack())
  site.check()
  Console.print("the map takes {8 * site.volume.map_bytes() / block_count} bits for each block")

  site = Site.new(40_000)
  site.time("write until refused", fill)
  stored = site.written.count(sample => sample is not none)
  site.time("overwrite on that disk", (edit it) => overwrite(edit it, stored))
  site.check()
  site.reopen()
  site.check()

  fill_to_limit()
  refuse_on_crowded_disk()
}
