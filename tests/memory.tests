// How much memory a volume takes, which no claim covers.

import random
import tasks
import volmap { Damaged, NoRoom, Options, Volume }
import ./blocks { padded }
import ./plain_image { PlainImage }
import ./volumes { full_of_noise, image_of, one_listing, opened }

test "a disk can be larger than memory, while little is on it" {
  var volume = Volume.new(Options { block_count: 1000, sector_count: 1 << 24, block_size: 1 << 16 })
  page = "Bicycle, hardly used".pad_end(1 << 16).into_bytes()
  volume.write(7, page)
  expect volume.read(7) == page
  expect volume.space().free_sectors == (1 << 24) - 1
}

// Returns a number from 1 to 2^bits, with each width about as likely as any other.
fn up_to_bits(edit rng: random.Rng, bits: Size) -> Size {
  rng.between(1, 1 << rng.between(0, bits))
}

// Makes every kind of call, on no more than the first `used` blocks.
fn churn(edit volume: Volume, used: Size, seed: u32) {
  var rng = random.new(seed)
  random_block = rng.bytes(volume.options.block_size)
  for _ in 0..4 {
    for block in 0..used {
      var contents = copy random_block
      if rng.below(2) == 0 { contents[rng.below(contents.size)..].fill(' ') }
      volume.write(block, contents)
      expect volume.read(block) == contents
    }

    volume.discard(rng.below(used))
    _ = volume.repack()
  }
}

test "memory follows what's stored, and not the disk's size" (seed: u32) {
  var rng = random.new(seed)
  options = Options {
    block_count: up_to_bits(edit rng, 20),
    sector_count: up_to_bits(edit rng, 20),
    block_size: up_to_bits(edit rng, 16),
    open_sectors: up_to_bits(edit rng, 32),
  }

  // A block takes at most a sector, and a list that grows may have room for as much again.
  used = min(rng.between(1, 50), min(options.block_count, options.sector_count))
  stored = 2 * used * options.block_size
  records = 8 * options.block_count + 9 * options.sector_count
  scratch = 8 * options.block_size + (64 << 10)
  tasks.isolated(limits: tasks.Limits { memory: stored + records + scratch }, () => {
    var volume = Volume.new(options)
    churn(edit volume, used, seed)
  })
}

test "the notes of a search for room take up to 17 more bytes for each sector" {
  sector_count = (1 << 14) + 1
  var full = Volume.new(Options { block_count: sector_count + 1, sector_count, block_size: 32 })
  page = "Bicycle, used".pad_end(32).into_bytes()
  for block in 0..sector_count { full.write(block, page) }

  memory = full.map_bytes() + (32 + 9 + 17) * sector_count + (64 << 10)
  tasks.isolated(limits: tasks.Limits { memory }, () => {
    var volume = copy full
    expect volume.write(sector_count, "abcdefg".pad_end(32)) fails NoRoom { .. }
    expect volume.sector_reads() > sector_count / 2
  })
}

test "saving doesn't hold the image" {
  volume = full_of_noise()
  tasks.isolated(limits: tasks.Limits { memory: 600 * 4096 * 9 / 8 + (400 << 10) }, () => {
    var saved = copy volume, size = 0
    saved.save(piece => { size += piece.size })
    expect size > 600 * 4096
  })
}

// The new disk is about as large as the image, and there's no room for both.
test "opening doesn't hold the image" {
  var volume = full_of_noise()
  image = image_of(edit volume)
  tasks.isolated(limits: tasks.Limits { memory: image.size * 3 / 2 }, () => {
    expect opened(image).space().free_sectors == 0
  })
}

test "no changed byte makes opening ask for more memory than the true image does" {
  var volume = one_listing()
  image = image_of(edit volume)
  tasks.isolated(limits: tasks.Limits { memory: 64 << 10 }, () => {
    expect opened(image).space().used_bytes == 30
    for at in 0..image.size {
      var changed = copy image
      changed[at] ^= 0x7f
      expect opened(changed) fails Damaged {}
    }
  })
}

test "damage that gives each fragment a sector of its own doesn't make opening take more memory" {
  var volume = Volume.new(Options { block_count: 400, sector_count: 400 })
  for block in 0..400 { volume.write(block, padded("")) }
  image = image_of(edit volume)
  var spread = PlainImage.parse(image)
  for edit record in spread.records { record.starts_sector = 1 }
  damaged = spread.bytes()[..image.size - 4] + image.last_items(4)
  tasks.isolated(limits: tasks.Limits { memory: 64 << 10 }, () => {
    expect opened(image).space().free_sectors == 399
    expect opened(damaged) fails Damaged {}
  })
}
