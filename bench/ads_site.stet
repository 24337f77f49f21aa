// Times the load of an ads site: 500,000 listing pages are written in order, and then read,
// overwritten and discarded at random. It does that on a disk that they fill to about 60%, and on
// one that they fill to about 90%. Arguments choose other shares, as in `ads_site 95`.
//
// The answers go to standard output, so that two builds can be compared, and the times to the log.

import random
import volmap { NoRoom, Options, Volume }

const page_size = 4096
const page_count = 500_000
const sample_count = 2048
const rounds = 100
const calls_per_round = 100_000
const repack_limit = 1000

const tags = ["div", "p", "li", "span", "h2", "td"]

const words = [
  "bicycle", "hardly", "used", "good", "condition", "collection", "only", "price", "or", "offer",
  "with", "the", "original", "box", "and", "a", "spare", "set", "of", "keys", "call", "after", "6",
]

// One page in a hundred is noise, one in ten is a stub, and the rest are indented markup and text.
pub fn markup_page(edit rng: random.Rng) -> List<u8> {
  kind = rng.below(100)
  if kind == 0 { return rng.bytes(page_size) }
  if kind <= 10 {
    return "<p>Sold: listing {rng.below(page_count)}</p>\n".pad_end(page_size).into_bytes()
  }

  size = rng.between(200, 2500)
  var page = "", depth = 0
  while page.size < size {
    depth = (depth + rng.between(-1, 1)).clamp(0, 6)
    tag = tags[rng.below(tags.size)]
    page.add("{"  ".repeat(depth + 1)}<{tag}>")
    for _ in 0..rng.between(1, 10) { page.add("{words[rng.below(words.size)]} ") }
    page.add("</{tag}>\n")
  }

  page.truncate(size)
  page.pad_end(page_size).into_bytes()
}

// Returns what the samples take on a disk, on average.
pub fn mean_cost(samples: [List<u8>]) -> Size {
  var volume = Volume.new(Options { block_count: 1, sector_count: 1 }), total = 0
  for sample in samples {
    volume.write(0, sample) catch _ { panic("one page fits in one sector") }
    total += volume.space().used_bytes
  }

  total / samples.size
}

fn run(samples: [List<u8>], percent_full: Int) {
  start = Clock.monotonic()
  sector_count = page_count * mean_cost(samples) * 100 / percent_full / page_size
  var volume = Volume.new(Options { block_count: page_count, sector_count })
  var rng = random.new(2), page = List.filled(page_size, u8(0))
  var refused = 0, repacked = 0, digest: u64 = 0
  for block in 0..page_count {
    volume.write(block, samples[rng.below(samples.size)]) catch NoRoom(_) { refused += 1 }
  }

  filled = Clock.monotonic()
  for _ in 0..rounds {
    for _ in 0..calls_per_round {
      block = rng.below(page_count)
      match rng.below(100) {
        0..70 => {
          volume.read_into(block, edit page)
          digest = digest *% 31 +% page.load_le64(8 * (block % 256))
        }
        70..98 => {
          volume.write(block, samples[rng.below(samples.size)]) catch NoRoom(_) { refused += 1 }
        }
        else => volume.discard(block)
      }
    }

    space = volume.space()
    digest = digest *% 31 +% u64(space.free_bytes + space.free_sectors)
    repacked += volume.repack(repack_limit)
  }

  Log.line(
    "{percent_full}%: filled in {filled - start}, and called in {Clock.monotonic() - filled}"
  )
  Console.print("{percent_full}% of {sector_count} sectors: {volume.space()}")
  Console.print("  {volume.sector_reads()} sector reads and {volume.sector_writes()} writes")
  Console.print("  {refused} writes refused, {repacked} sectors repacked, digest {digest}")
}

fn main() {
  var rng = random.new(1)
  samples = List.filled_by(sample_count, _ => markup_page(edit rng))
  shares = Env.args().map(arg => arg.to_int() else panic("an argument is a percentage"))
  for percent_full in if shares.is_empty() { [60, 90].list() } else { shares } {
    run(samples, percent_full)
  }
}
