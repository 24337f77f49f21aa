// Times loads that are nothing like an ads site's, so that tuning for that one doesn't slow these.
//
// The answers go to standard output, so that two builds can be compared, and the times to the log.

import random
import volmap { NoRoom, Options, Volume }

const sample_count = 64

// Returns runs of random bytes, whose lengths are drawn from a range.
fn runs(edit rng: random.Rng, size: Size, shortest: Size, longest: Size) -> List<u8> {
  var block = List<u8>()
  while block.size < size {
    block.grow_by(rng.between(shortest, longest), u8(rng.below(256)))
  }

  block.truncate(size)
  block
}

// Returns up to `most` random bytes, and then random padding.
fn random_start(edit rng: random.Rng, size: Size, most: Size) -> List<u8> {
  var block = rng.bytes(rng.between(1, most))
  block.grow_to(size, u8(rng.below(256)))
  block
}

// Makes a new volume for each round, and then writes and reads that many times each at random.
fn time(
  name: Str,
  options: Options,
  rounds: Size,
  calls: Size,
  sample: fn(edit random.Rng) -> List<u8>,
) {
  var rng = random.new(1), refused = 0, digest: u64 = 0
  samples = List.filled_by(sample_count, _ => sample(edit rng))
  start = Clock.monotonic()
  for _ in 0..rounds {
    var volume = Volume.new(options)
    for _ in 0..calls {
      volume.write(
        rng.below(options.block_count),
        samples[rng.below(sample_count)],
      ) catch NoRoom(_) {
        refused += 1
      }

      block = volume.read(rng.below(options.block_count))
      digest = digest *% 31 +% u64(block[rng.below(block.size)])
    }

    digest = digest *% 31 +% u64(volume.repack() + volume.sector_reads() + volume.sector_writes())
  }

  Log.line("{name} took {Clock.monotonic() - start}")
  Console.print("{name}: {refused} writes refused, digest {digest}")
}

fn main() {
  small = Options { block_count: 4, sector_count: 2 }
  time("tiny volumes", small, 100_000, 2, (edit rng) => random_start(edit rng, 4096, 1000))
  medium = Options { block_count: 1000, sector_count: 1000 }
  time("barely used volumes", medium, 2000, 2, (edit rng) => random_start(edit rng, 4096, 1000))
  narrow = Options { block_count: 1000, sector_count: 900, block_size: 32 }
  time("32-byte blocks", narrow, 1, 2_000_000, (edit rng) => random_start(edit rng, 32, 16))
  wide = Options { block_count: 2000, sector_count: 1000, block_size: 1 << 16 }
  time("64 KiB blocks", wide, 1, 40_000, (edit rng) => random_start(edit rng, 1 << 16, 30_000))

  roomy = Options { block_count: 20_000, sector_count: 20_000 }
  time("noise", roomy, 1, 300_000, (edit rng) => rng.bytes(4096))
  time("zeros", roomy, 1, 1_000_000, (edit _) => List.filled(4096, u8(0)))
  time("runs of 1 to 6", roomy, 1, 50_000, (edit rng) => runs(edit rng, 4096, 1, 6))
  time("runs of 4", roomy, 1, 50_000, (edit rng) => runs(edit rng, 4096, 4, 4))
  time("runs of 30 to 300", roomy, 1, 300_000, (edit rng) => runs(edit rng, 4096, 30, 300))
  time("one long literal", roomy, 1, 300_000, (edit rng) => random_start(edit rng, 4096, 4000))

  crowded = Options { block_count: 100_000, sector_count: 400 }
  time("tiny fragments", crowded, 1, 500_000, (edit rng) => random_start(edit rng, 4096, 4))
  full = Options { block_count: 20_000, sector_count: 3000 }
  time("overfull disk", full, 1, 200_000, (edit rng) => random_start(edit rng, 4096, 2000))
  many_open = Options { block_count: 20_000, sector_count: 8000, open_sectors: 1000 }
  time(
    "1,000 open sectors",
    many_open,
    1,
    200_000,
    (edit rng) => random_start(edit rng, 4096, 2000),
  )
}
