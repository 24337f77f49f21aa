import leb128
import random

// The format, followed one byte at a time.
fn plain_encode(block: [u8]) -> List<u8> {
  var code = List<u8>(), literal = List<u8>()
  for run in block.chunks_by(byte => byte) {
    if run.size < 4 {
      literal.extend(run)
    } else {
      plain_literal(edit code, literal.take())
      leb128.put(edit code, u64(2 * run.size + 1))
      code.push(run[0])
    }
  }

  plain_literal(edit code, literal)
  code
}

fn plain_literal(edit code: List<u8>, literal: [u8]) {
  if literal.is_empty() { return }
  leb128.put(edit code, u64(2 * literal.size))
  code.extend(literal)
}

fn encoded(block: [u8], limit: Size) -> List<u8>? {
  var out = List.filled(limit, u8(0)), edges = new_edges(block.size)
  size = try encode(block, edit out, edit edges, () => {})
  copy out[..size]
}

// The code is the plain version's, needs no more room than its own size, and decodes to the block.
fn check_block(block: [u8]) {
  code = plain_encode(block)
  expect encoded(block, code.size) == code and encoded(block, code.size + 200) == code
  if not code.is_empty() { expect encoded(block, code.size - 1) is none }

  for following in [0, 200] {
    var decoded = List.filled(block.size, u8(0xee))
    expect decode(code + List.filled(following, u8(3)), code.size, edit decoded)
    expect decoded == block

    decoded.fill(' ')
    expect decode(code + List.filled(following, u8(3)), code.size, edit decoded, ' ')
    expect decoded == block
  }
}

fn decode_all(code: [u8], edit block: [u8]) -> Bool { decode(code, code.size, edit block) }

// The decoder, a token at a time. It reads nothing but the code.
fn plain_decode(code: [u8], block_size: Size) -> List<u8>? {
  var block = List<u8>(), at = 0
  while at < code.size {
    last = at + try code[at..].first_items(3).find_where(byte => byte < 128)
    var header = 0
    for byte in reverse code[at..last + 1] { header = 128 * header + byte % 128 }
    if block.size + header / 2 > block_size { return none }

    body = try code.slice(last + 1, last + 1 + if header % 2 == 1 { 1 } else { header / 2 })
    if header % 2 == 1 { block.grow_by(header / 2, body[0]) } else { block.extend(body) }
    at = last + 1 + body.size
  }

  if block.size == block_size { block } else { none }
}

fn without_runs(size: Size) -> List<u8> { List.filled_by(size, i => u8('a' + i % 7)) }

test "blocks have the codes that were worked out by hand" {
  expect encoded("ab-----c", 20) == [4, 'a', 'b', 11, '-', 2, 'c']
  expect encoded("aaa", 20) == [6, 'a', 'a', 'a']
  expect encoded(" ".repeat(4096), 20) == [0x81, 0x40, ' ']
}

test "any bytes are coded as the plain version codes them" (bytes: List<u8>) {
  check_block(bytes.first_items(max_block_size))
}

type Piece = short_run(u8, u8) | long_run(u8, u8) | text(u8)

test "a mix of runs and text is coded as the plain version codes it" (pieces: List<Piece>) {
  var block = List<u8>()
  for piece in pieces {
    match piece {
      :short_run(byte, size) => block.grow_by(size % 6, byte)
      :long_run(byte, size) => block.grow_by(size, byte)
      :text(size) => block.extend(without_runs(size))
    }
  }

  check_block(block.first_items(max_block_size))
}

test "a run is found wherever it lies against the vectors and the block's end" {
  for before in 0..70 {
    for length in [3, 4, 5, 31, 32, 33, 64] {
      for after in [0, 1, 3, 31, 35] {
        check_block(without_runs(before) + List.filled(length, u8(' ')) + without_runs(after))
      }
    }
  }
}

test "runs and literals are coded right at the lengths where a header grows" {
  length = each(63, 64, 8191, 8192, 65_536)
  check_block(List.filled(length, u8(0)))
  check_block(without_runs(length))
}

test "a code that's cut off, or is for another size, is refused" {
  var block = [u8(0); 4]
  expect decode_all([9, 'a'], edit block)
  for code in ["b", "\t"] { expect not decode_all(code, edit block) }
  expect not decode_all([7, 'a'], edit block) and not decode_all([11, 'a'], edit block)
  expect not decode_all([0x89], edit block)
    and not decode_all([0x89, 0x80, 0x80, 0, 'a'], edit block)
}

test "a code that ends in the middle of a block is refused, though the right tokens follow it" {
  block = concat(["ab-----cd=====", without_runs(300)])
  code = plain_encode(block)
  var decoded = List.filled(block.size, u8(0))
  for size in 0..code.size { expect not decode(code, size, edit decoded) }
  expect decode(code, code.size, edit decoded) and decoded == block
}

test "the round trip that's proved is made with a code that fits" {
  block = concat(["ab", " ".repeat(200), "cd"])
  var code = List.filled(block.size, u8(0)), edges = new_edges(block.size), decoded = copy code
  expect reads_back(block, edit code, edit edges, edit decoded, ' ') and decoded == block
}

test "a damaged code is decoded or refused as the plain version does it" (seed: u32) {
  var rng = random.new(seed), block = List<u8>()
  for _ in 0..rng.below(12) {
    block.extend(rng.bytes(rng.below(120)))
    block.grow_by(rng.below(70), ' ')
  }

  var bytes = plain_encode(block)
  size = max(bytes.size + rng.between(-1, 1), 0)
  bytes.extend(rng.bytes(rng.between(1, 200)))
  for _ in 0..rng.below(4) { bytes[rng.below(bytes.size)] = u8(rng.below(256)) }

  expected = plain_decode(bytes[..size], block.size)
  expect decode(bytes, size, edit block) == (expected is not none)
  if expected is some(contents) { expect block == contents }
  expect not decode(bytes, bytes.size + 1, edit block)
}

test "padding is found wherever it starts, and whatever comes before it" {
  for text_size in 0..140 {
    for padding in [3, 4, 127, 128, 129, 131, 256, 300] {
      check_block(without_runs(text_size) + List.filled(padding, u8(' ')))
      check_block(List.filled(text_size, u8('=')) + List.filled(padding, u8(' ')))
    }
  }
}

test "a block can be all short runs" {
  (size, run) = each((64, 4), (65, 4), (200, 5), (4096, 4), (65_536, 4))
  check_block(List.filled_by(size, i => u8(i / run % 3)))
}

test "lengths around the fixed widths and the short header are coded right in mid-block" {
  literal = each(0, 1, 63, 64, 127, 128, 8192)
  run = each(4, short_run - 1, short_run, 63, 64, 8191, 8192)
  line = without_runs(literal) + List.filled(run, u8(' '))
  check_block(concat(["====", line, "====", line, without_runs(200)]))
}
