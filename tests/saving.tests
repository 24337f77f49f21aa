import random
import volmap { ImageInfo, NoRoom, Options, Volume }
import ./blocks { noise, padded }
import ./plain_image { PlainImage, Record, header_numbers }
import ./volumes { full_of_noise, image_of, mostly_discarded, one_listing, space, tightly_packed }

test "an image has the options and the blocks, even in a sector that's still open" {
  var volume = one_listing()
  image = image_of(edit volume)
  stored = concat([[40], "Bicycle, hardly used", [0xd9, 0x3f, ' ']])
  expect image.size <= 302 and volume.sector_reads() == 0
  expect image
    == PlainImage {
      numbers: header_numbers(volume.options, 1, 8),
      records: [Record { starts_sector: 1, block: 7, stored }],
    }.bytes()
}

test "blocks that share a sector stay together" {
  var volume = tightly_packed()
  expect volume.space() == space(8192, 0, 0)
  records = PlainImage.parse(image_of(edit volume)).records
  expect records.map(record => (record.starts_sector, record.block))
    == [(1, 0), (0, 3), (1, 1), (0, 2)]
}

test "a block that only just shrinks has a smaller image than one that just doesn't" {
  (block_size, free_bytes, image_size) = each((8, 0, 95), (9, 1, 89))
  var volume = Volume.new(Options { block_count: 20, sector_count: 1, block_size })
  volume.write(0, "a".repeat(block_size))
  expect volume.space() == space(8, free_bytes, 0) and image_of(edit volume).size == image_size
}

test "the least counts go by what's still stored" {
  var volume = mostly_discarded()
  expect ImageInfo.read(image_of(edit volume)[..256])
    == ImageInfo { options: volume.options, least_sector_count: 3, least_block_count: 40 }
}

fn image_after_a_sale(overwritten: Str, discarded: Str) -> List<u8> {
  var volume = Volume.new(Options { block_count: 10, sector_count: 4 })
  for block, text in ["Sofa", overwritten, discarded] { volume.write(block, padded(text)) }
  volume.write(1, padded("Sold."))
  volume.discard(2)
  image_of(edit volume)
}

test "nothing that was overwritten or discarded is in an image" {
  image = image_after_a_sale("Call 555-0142", "Ask for the key")
  expect image.contains("Sofa") and image.contains("Sold.")
  expect not image.contains("555-0142") and not image.contains("the key")
  expect image == image_after_a_sale("Call 555-0199", "Ask for the dog")
}

// Makes the same calls whatever the secret is, and then replaces or discards each block that has
// it.
fn image_after_keeping(secret: u8, seed: u32) -> List<u8> {
  var volume = Volume.new(Options { block_count: 20, sector_count: 6, block_size: 64 })
  var rng = random.new(seed)
  for _ in 0..100 {
    (text_size, first) = (rng.between(1, 64), if rng.below(2) == 0 { secret } else { 'a' })
    contents = List.filled_by(64, i => if i < text_size { first + u8(i % 2) } else { ' ' })
    volume.write(rng.below(20), contents) catch NoRoom(_) { _ = volume.repack() }
  }

  for block in 0..20 {
    if volume.read(block)[0] != secret { continue }
    if block % 2 == 0 { volume.discard(block) } else { volume.write(block, "-".repeat(64)) }
  }

  image_of(edit volume)
}

test "whatever was moved or repacked, an image owes nothing to dead contents" (seed: u32) {
  expect image_after_keeping('x', seed) == image_after_keeping('0', seed)
}

test "an empty volume has a small image, however large it is" {
  var volume = Volume.new(Options { block_count: 1_000_000, sector_count: 1_000_000 })
  image = image_of(edit volume)
  expect image.size <= 256 and volume.sector_reads() == 0
  expect ImageInfo.read(image)
    == ImageInfo { options: volume.options, least_sector_count: 1, least_block_count: 1 }
}

data DiskFull { piece: Int }

test "a failure to take a piece comes back, and does no harm" {
  var volume = full_of_noise(), untouched = copy volume, piece_count = 0, taken = 0
  untouched.save(_ => { piece_count += 1 })
  failing = each(1, 2, 3, piece_count - 1, piece_count)
  expect volume.save(_ => {
    taken += 1
    if taken == failing { fail DiskFull { piece: taken } }
  }) fails DiskFull { piece: failing }

  expect taken == failing and volume.space() == space(2_457_600, 0, 0)
  reads = volume.sector_reads()
  expect image_of(edit volume) == image_of(edit untouched)
  expect volume.sector_reads() == reads + 600
  for block in 0..600 { expect volume.read(block) == noise() }
}

test "the pieces are small enough with the largest sectors, and the most fragments in each" {
  size = 1 << 16
  var volume = Volume.new(Options { block_count: 6600, sector_count: 22, block_size: size })
  (tiny, whole) = (List.filled(size, u8(1)), List.filled_by(size, i => u8(i % 251)))
  for block in 0..6600 {
    volume.write(block, if block % 330 == 0 { whole } else { tiny })
  }

  expect PlainImage.parse(image_of(edit volume)).records.size == 6600
}
