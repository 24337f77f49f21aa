import leb128

// The format, followed one byte at a time.
fn plain_encode(block: [u8]) -> List<u8> {
  var code = List<u8>(), literal = List<u8>()
  for run in block.chunks_by(byte => byte) {
    if run.size < 4 {
      literal.extend(run)
    } else {
      put_literal(edit code, literal.take())
      leb128.put(edit code, u64(2 * run.size + 1))
      code.push(run[0])
    }
  }

  put_literal(edit code, literal)
  code
}

fn put_literal(edit code: List<u8>, literal: [u8]) {
  if literal.is_empty() { return }
  leb128.put(edit code, u64(2 * literal.size))
  code.extend(literal)
}

fn encoded(block: [u8], limit: Size) -> List<u8>? {
  var out = List.filled(limit, u8(0))
  size = try encode(block, edit out)
  copy out[..size]
}

// The code is the plain version's, needs no more room than its own size, and decodes to the block.
fn check_block(block: [u8]) {
  code = plain_encode(block)
  expect encoded(block, code.size) == code
  if not code.is_empty() { expect encoded(block, code.size - 1) is none }

  var decoded = List.filled(block.size, u8(0xee))
  expect decode(code, edit decoded) and decoded == block
}

fn without_runs(size: Size) -> List<u8> { List.filled_by(size, i => u8('a' + i % 7)) }

test "the format, worked by hand" {
  expect encoded("ab-----c", 20) == [4, 'a', 'b', 11, '-', 2, 'c']
  expect encoded("aaa", 20) == [6, 'a', 'a', 'a']
  expect encoded(" ".repeat(4096), 20) == [0x81, 0x40, ' ']
}

test "any bytes are coded as the plain version codes them" (block: List<u8>) { check_block(block) }

type Piece = short_run(u8, u8) | long_run(u8, u8) | text(u8)

test "so is a mix of runs and text" (pieces: List<Piece>) {
  var block = List<u8>()
  for piece in pieces {
    match piece {
      :short_run(byte, size) => block.grow_by(size % 6, byte)
      :long_run(byte, size) => block.grow_by(size, byte)
      :text(size) => block.extend(without_runs(size))
    }
  }

  check_block(block)
}

test "a run is found wherever it lies against the vectors and the block's end" {
  for before in 0..70 {
    for length in [3, 4, 5, 31, 32, 33, 64] {
      for after in [0, 1, 3, 31, 35] {
        check_block(without_runs(before) + List.filled(length, u8(' ')) + without_runs(after))
      }
    }
  }
}

test "lengths at which a header grows" {
  length = each(63, 64, 8191, 8192, 65_536)
  check_block(List.filled(length, u8(0)))
  check_block(without_runs(length))
}

test "a code that's cut off, or is for another size, is refused" {
  var block = [u8(0); 4]
  expect decode([9, 'a'], edit block)
  for code in ["b", "\t"] { expect not decode(code, edit block) }
  expect not decode([7, 'a'], edit block) and not decode([11, 'a'], edit block)
  expect not decode([0x89], edit block) and not decode([0x89, 0x80, 0x80, 0, 'a'], edit block)
}
