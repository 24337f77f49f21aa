// Times writes on large disks that have no free sector, where each has to search for room.

import random
import volmap { NoRoom, Options, Volume }
import /tests/blocks { text_of }

const page_size = 4096
const sector_count = 150_000

data Tally { count: Int = 0, time: Duration = 0s, reads: Int = 0, slowest: Duration = 0s }

fn Tally.add(edit self, time: Duration, reads: Int) {
  @count += 1
  @time += time
  @reads += reads
  @slowest = max(@slowest, time)
}

fn Tally.print(self, outcome: Str) {
  if @count == 0 { return }
  micros = (@time.float_seconds() * 1e6 / F64(@count)).to_fixed(1)
  reads = (F64(@reads) / F64(@count)).to_fixed(1)
  Console.print("  {@count} {outcome}: {micros} µs and {reads} reads each, and {@slowest} at worst")
}

// Times writes, for each of which `next` returns a block and the size of a text.
fn time(name: Str, edit volume: Volume, count: Size, next: fn() -> (Size, Size)) {
  texts = List.filled_by(page_size + 1, size => text_of(size))
  var written = Tally {}, refused = Tally {}
  for _ in 0..count {
    (block, size) = next()
    (reads, start) = (volume.sector_reads(), Clock.monotonic())
    has_room = {
      volume.write(block, texts[size])
      true
    } catch NoRoom(_) {
      false
    }

    edit tally = if has_room { written } else { refused }
    tally.add(Clock.monotonic() - start, volume.sector_reads() - reads)
  }

  Console.print(name)
  written.print("written")
  refused.print("refused")
}

// Every sector has texts of the same sizes, and no move makes room for a listing of these others.
fn alike(sizes: [Size], least: Size, most: Size) {
  stored = sizes.size * sector_count
  var volume = Volume.new(Options { block_count: stored + 1, sector_count }), rng = random.new(1)
  texts = sizes.map(size => text_of(size))
  for block in 0..stored { volume.write(block, texts[block % sizes.size]) }
  time("texts of {sizes}", edit volume, 100_000, () => (stored, rng.between(least, most)))
}

// Fills a disk with listings until one is refused, and then edits them.
fn mixed(least: Size, most: Size, fill_limit: Int) {
  var volume = Volume.new(Options { block_count: 20 * sector_count, sector_count, fill_limit })
  var rng = random.new(1), stored = 0
  texts = List.filled_by(most + 1, size => text_of(size))
  loop {
    volume.write(stored, texts[rng.between(least, most)]) catch _ { break }
    stored += 1
  }

  name = "texts of {least} to {most}, with a limit of {fill_limit}"
  time(name, edit volume, 1_000_000, () => (rng.below(stored), rng.between(least, most)))
}

fn main() {
  alike([2089], 2089, 4096)
  alike([1400, 1400], 1300, 4096)
  mixed(200, 4000, 87)
  mixed(200, 4000, 100)
  mixed(200, 2200, 100)
}
