import codec
import volmap { Damaged, ImageInfo, NoRoom, Options, UnknownVersion, Volume }
import ./blocks { noise, padded, text_of, zeros }
import ./plain_image { PlainImage }
import ./volumes {
  empty_volume, full_of_noise, image_of, one_listing, opened, space, tightly_packed,
}

fn listing_image(fill_limit: Int = 100) -> List<u8> {
  var volume = one_listing(fill_limit)
  image_of(edit volume)
}

test "an image opens from pieces of any size" {
  var volume = opened(listing_image(), each(1, 2, 7, 76, 77, 1000))
  expect volume.options == one_listing().options
  expect volume.sector_reads() == 0 and volume.sector_writes() == 0
  expect volume.space() == space(30, 409_570, 99)
  expect volume.read(7) == padded("Bicycle, hardly used") and volume.read(8) == zeros()
  expect volume.sector_reads() == 1
}

test "the fill limit is saved with the other options" {
  fill_limit = each(1, 87, 99, 100)
  (image, options) = (listing_image(fill_limit), one_listing(fill_limit).options)
  expect ImageInfo.read(image).options == options and opened(image).options == options
  expect PlainImage.parse(image).version == if fill_limit == 100 { 1 } else { 2 }
}

test "empty pieces are passed over, and the source isn't asked again after its end" {
  image = listing_image()
  var pieces: List<List<u8>?> = [none, [], image[50..], [], [], image[..50], []]
  volume = Volume.open(() => pieces.pop() else panic("the source has ended"))
  expect pieces.is_empty() and volume.space().used_bytes == 30
}

fn short_image() -> List<u8> {
  var volume = empty_volume(sector_count: 2)
  volume.write(0, text_of(89))
  image_of(edit volume)
}

fn empties(count: Size) -> List<List<u8>> { List.filled(count, List<u8>()) }

// The source gives these pieces, and then empty ones for ever. `asked` counts its calls.
fn opened_without_end(pieces: [List<u8>], edit asked: Size) -> Volume {
  Volume.open(() => {
    asked += 1
    if asked > pieces.size + 100_000 { panic("opening doesn't end") }
    pieces.get(asked - 1) else []
  })
}

test "a source may mark its end with empty pieces" {
  var image = short_image(), asked: Size = 0
  expect opened_without_end([image], edit asked).space() == space(100, 8092, 1)

  asked = 0
  pieces = each<List<List<u8>>>([image[..image.size - 1]], [])
  expect opened_without_end(pieces, edit asked) fails Damaged {}
}

test "999 empty pieces in a row are passed over, each time" {
  var image = short_image(), asked: Size = 0
  pieces = image.flat_map(byte => empties(999) + [[byte]])
  expect opened_without_end(pieces, edit asked).read(0) == text_of(89)

  asked = 0
  expect opened_without_end([image] + empties(999) + [[0]], edit asked) fails Damaged {}
}

test "1,000 empty pieces in a row are the end, after which the source isn't asked again" {
  var image = short_image(), asked: Size = 0
  expect opened_without_end([image] + empties(1000) + [[0]], edit asked).read(0) == text_of(89)
  expect asked == 1001

  asked = 0
  pieces = [copy image[..80]] + empties(1000) + [image[80..]]
  expect opened_without_end(pieces, edit asked) fails Damaged {}
  expect asked == 1001
}

test "an image can come after 999 empty pieces, but not after 1,000" {
  var image = short_image(), asked: Size = 0
  expect opened_without_end(empties(999) + [image], edit asked).space() == space(100, 8092, 1)

  asked = 0
  expect opened_without_end(empties(1000) + [image], edit asked) fails Damaged {}
  expect asked == 1000
}

test "a disk that's full to its last byte opens again" {
  var saved = tightly_packed(), volume = opened(image_of(edit saved))
  expect volume.space() == space(8192, 0, 0)
  for block, size in [989, 1989, 2085, 3085] { expect volume.read(block) == text_of(size) }
  expect volume.write(4, noise()) fails NoRoom { .. }
  volume.write(0, text_of(989, seed: 1))
  expect volume.read(0) == text_of(989, seed: 1) and volume.read(3) == text_of(3085)
}

test "a disk that's full of blocks that don't shrink opens again" {
  var saved = full_of_noise(), volume = opened(image_of(edit saved), 1 << 20)
  expect volume.sector_reads() == 0 and volume.sector_writes() == 0
  expect volume.space() == space(2_457_600, 0, 0)
  for block in 0..600 { expect volume.read(block) == noise() }
}

data Unplugged { at: Int }

test "a failure to supply a piece comes back" {
  image = listing_image()
  for failing in 0..=image.size {
    var at = 0
    expect Volume.open(() => {
      if at == failing { fail Unplugged { at } }
      at += 1
      copy image[at - 1..at]
    }) fails Unplugged { at: failing }
  }
}

test "an image that's cut short or has bytes added is damaged, and so is noise" {
  (image, piece_size) = (listing_image(each(100, 87)), each(1, 1000))
  for size in 0..image.size { expect opened(image[..size], piece_size) fails Damaged {} }
  expect opened(image + [0], piece_size) fails Damaged {}
  expect opened(image + image, piece_size) fails Damaged {}
  expect opened(noise(), piece_size) fails Damaged {}
}

test "an image with any byte changed to any other value is damaged" {
  var image = listing_image(each(100, 87))
  for at in 0..image.size {
    for change in 1..256 {
      image[at] ^= u8(change)
      expect opened(image) fails Damaged {}
      image[at] ^= u8(change)
    }
  }
}

test "one image's header on another's body is damaged" {
  image = listing_image()
  var other = PlainImage.parse(image)
  other.numbers[0] += 1
  expect opened(other.bytes()).options.block_count == 1001
  expect opened(other.bytes()[..76] + image[76..]) fails Damaged {}
}

test "an unknown version has its own refusal, but only if the image is intact" {
  var volume = tightly_packed()
  var image = PlainImage { ..PlainImage.parse(image_of(edit volume)), version: 3 }.bytes()
  expect opened(image) fails UnknownVersion { version: 3 }
  expect opened(image[..each(76, 5000, image.size - 1)]) fails Damaged {}
  expect opened(image + [0]) fails Damaged {}
  image[5000] ^= 1
  expect opened(image) fails Damaged {}
}

// Later releases have to open this, so it must never be changed to suit them.
const version_1_image = [
  "766f6c6d61700d0a0100000000000000440000000000000006000000000000000300000000000000",
  "20000000000000000200000000000000020000000000000005000000000000009ad2130f01040000",
  "00060008536f66613920000100000007000a536f6c642e372001020000001f00412062696379636c",
  "652c20686172646c7920757365642e2043616c6c206d652e24c8934d",
]

test "an image of version 1 opens" {
  var volume = opened(codec.from_hex(version_1_image.join("")) else panic("it's hex"))
  expect volume.options
    == Options { block_count: 6, sector_count: 3, block_size: 32, open_sectors: 2 }
  expect volume.space() == space(59, 37, 1) and volume.read(2) == "A bicycle, hardly used. Call me."
  expect volume.read(1) == "Sold.".pad_end(32) and volume.read(4) == "Sofa".pad_end(32)
}

// Nor must this, which is of the same volume with a fill limit.
const version_2_image = [
  "766f6c6d61700d0a0200000000000000440000000000000006000000000003000000000020000000",
  "0000020000000000020000000000050000000000570000003b00000000000000ecf6c4b701040000",
  "00060008536f66613920000100000007000a536f6c642e372001020000001f00412062696379636c",
  "652c20686172646c7920757365642e2043616c6c206d652e822700d2",
]

test "an image of version 2 opens" {
  var volume = opened(codec.from_hex(version_2_image.join("")) else panic("it's hex"))
  expect volume.options
    == Options { block_count: 6, sector_count: 3, block_size: 32, open_sectors: 2, fill_limit: 87 }
  expect volume.space() == space(59, 37, 1) and volume.read(2) == "A bicycle, hardly used. Call me."
  expect volume.read(1) == "Sold.".pad_end(32) and volume.read(4) == "Sofa".pad_end(32)
}
