// Images whose checksums are right, but which no volume would save.

import volmap { Damaged, Options }
import ./plain_image { PlainImage, Record, header_numbers, with_checksums }
import ./volumes { opened }

const options = Options { block_count: 10, sector_count: 5, block_size: 32 }

fn letters(size: Size) -> List<u8> { List.filled_by(size, i => u8('a' + i % 26)) }

// Returns the code of some text and then padding, which takes 9 more than the text with its slot.
fn code(text_size: Size) -> List<u8> {
  concat([[u8(2 * text_size)], letters(text_size), [u8(2 * (32 - text_size) + 1), ' ']])
}

// Each record says whether it starts a sector, and has a block and its bytes. The header agrees.
fn forged(records: [(u8, Int, List<u8>)]) -> PlainImage {
  blocks_end = records.map(record => record.1 + 1).max() else 0
  PlainImage {
    numbers: header_numbers(options, records.count(record => record.0 == 1), blocks_end),
    records: records.map(((starts_sector, block, stored)) => Record {
      starts_sector,
      block,
      stored,
    }),
  }
}

fn expect_refused(image: PlainImage) { expect opened(image.bytes()) fails Damaged {} }

fn sound() -> PlainImage {
  forged([(1, 3, code(7)), (0, 1, code(7)), (1, 2, letters(32))])
}

test "a forged image opens if it's sound" {
  var volume = opened(sound().bytes())
  expect volume.space().used_bytes == 64 and volume.read(1) == "abcdefg".pad_end(32)
}

test "a block can't be there twice" {
  expect_refused(forged([(1, 3, code(7)), (each(0, 1), 3, code(7))]))
  expect_refused(forged([(1, 3, letters(32)), (1, 3, letters(32))]))
}

test "a sector can't have more than fits in it" {
  expect_refused(forged([(1, 3, code(7)), (0, 1, code(8))]))
  expect_refused(forged([(1, 3, code(1)), (0, 1, letters(32))]))
  expect_refused(forged([(1, 3, code(1)), (1, 2, letters(32)), (0, 1, code(1))]))
  expect_refused(forged([(1, 3, letters(each(33, 65_536)))]))
}

test "the first record has to start a sector, and each has to say whether it does" {
  expect_refused(forged([(0, 3, code(7))]))
  expect_refused(forged([(1, 3, code(7)), (each(2, 255), 1, code(7))]))
}

test "a fragment has to be the code of a whole block" {
  stored = each<List<u8>>([63, 'a'], [67, 'a'], [65], [0], [0x81, 0x80, 0x80, 0])
  expect_refused(forged([(1, 3, stored)]))
}

test "zeros can't take space" {
  expect_refused(forged([(1, 3, [65, 0])]))
  expect_refused(forged([(1, 3, List.filled(32, u8(0)))]))
}

test "a block has to be stored as a write would store it" {
  expect opened(forged([(1, 3, code(22))]).bytes()).space().used_bytes == 31
  expect_refused(forged([(1, 3, code(23))]))
  expect_refused(forged([(1, 3, List.filled(32, u8('a')))]))
  expect_refused(forged([(1, 3, [33, 'a', 33, 'a'])]))
  expect_refused(forged([(1, 3, [0xc1, 0, 'a'])]))
}

test "the header's least counts have to be true" {
  var image = sound()
  (index, number) = each((4, 0), (4, 1), (4, 3), (5, 0), (5, 3), (5, 5))
  image.numbers[index] = u64(number)
  expect_refused(image)
}

test "the size that the header gives the body has to be true" {
  var image = sound().bytes()
  size = image.load_le64(16)
  image.store_le64(16, each(0, size - 39, size - 1, size + 1, size + 4, u64.max_value()))
  expect opened(with_checksums(image)) fails Damaged {}
}

test "the used bytes that go with a fill limit have to be true" {
  expect opened(sound().with_limit(50, 64).bytes()).space().used_bytes == 64
  expect_refused(sound().with_limit(50, each(0, 63, 65, 96)))
}

test "a block can't be outside the volume" {
  var image = sound()
  image.records[0].block = each(10, (1 << 32) - 1)
  expect_refused(image)
}
