// Shrinks a block by replacing each run of one byte with its length.
//
// The code is a series of tokens. Each starts with a header, which is a number in LEB128:
//
//   2 * length      is followed by that many literal bytes
//   2 * length + 1  is followed by one byte, which is repeated that many times

// A run's token and the header of the literal after it can take four bytes, so a shorter run
// isn't worth coding.
const min_run = 4

// A header has up to three bytes of seven bits, and one of those bits is the kind of token.
const max_header_size = 3
const max_length = (1 << (7 * max_header_size - 1)) - 1

// How many bytes are compared at a time.
const lanes = 32

const cache_line = 64

// Writes the block's code at the start of `out` and returns its size, or none if it doesn't fit.
pub simd fn encode(block: [u8], edit out: [u8]) -> Size? {
  require block.size <= max_length

  var at: Size = 0, written: Size = 0
  while at < block.size {
    start = next_run(block, at)
    if start > at {
      written = try put_token(edit out, written, 2 * (start - at), block[at..start])
    }

    if start == block.size { break }

    at = end_of_run(block, start)
    written = try put_token(edit out, written, 2 * (at - start) + 1, block[start..start + 1])
  }

  written
}

// Undoes `encode`. Returns false if the code isn't that of a block of this size.
pub fn decode(code: [u8], edit block: [u8]) -> Bool {
  claim never panics

  // The code is seldom in the cache, and each header would otherwise wait for its own line.
  for at in 0..code.size by cache_line { code.prefetch(at) }

  var at: Size = 0, filled: Size = 0
  while at < code.size {
    (header, body) = read_header(code, at) else return false
    (length, is_run) = (header / 2, header % 2 == 1)
    end = body + if is_run { 1 } else { length }
    if end > code.size or filled + length > block.size { return false }

    edit part = block[filled..filled + length]
    if is_run { part.fill(code[body]) } else { part.copy_from(code[body..end]) }
    (at, filled) = (end, filled + length)
  }

  filled == block.size
}

// Returns where the next run that's worth coding starts, or the block's size if there's none.
inline fn next_run(block: [u8], from: Size) -> Size {
  var at = from
  while at + lanes + min_run - 1 <= block.size {
    var starts: u32 = 0
    for k in 0..lanes {
      starts |= if starts_run(block, at + k) { u32(1) << k } else { 0 }
    }

    if starts != 0 { return at + starts.trailing_zeros() }
    at += lanes
  }

  for start in at..=block.size - min_run {
    if starts_run(block, start) { return start }
  }

  block.size
}

// It uses & and not `and`, so that there's no branch to keep its caller from being vectorized.
inline fn starts_run(block: [u8], at: Size) -> Bool {
  require at + min_run <= block.size

  (block[at] == block[at + 1]) & (block[at] == block[at + 2]) & (block[at] == block[at + 3])
}

inline fn end_of_run(block: [u8], start: Size) -> Size {
  byte = block[start]
  var at = start
  while at + lanes <= block.size {
    var others: u32 = 0
    for k in 0..lanes {
      others |= if block[at + k] != byte { u32(1) << k } else { 0 }
    }

    if others != 0 { return at + others.trailing_zeros() }
    at += lanes
  }

  while at < block.size and block[at] == byte { at += 1 }
  at
}

// Returns where the token ends, or none if it doesn't fit.
inline fn put_token(edit out: [u8], start: Size, header: Int, body: [u8]) -> Size? {
  var at = start, rest = header
  loop {
    if at + 1 + body.size > out.size { return none }
    if rest < 128 { break }
    out[at] = u8(128 + rest % 128)
    rest /= 128
    at += 1
  }

  out[at] = u8(rest)
  end = at + 1 + body.size
  out[at + 1..end].copy_from(body)
  end
}

// Returns a header and where it ends, or none if it's cut off or too long.
inline fn read_header(code: [u8], at: Size) -> (Size, Size)? {
  var header: Size = 0
  for i in 0..max_header_size {
    byte = try code.get(at + i)
    header += Int(byte % 128) << (7 * i)
    if byte < 128 { return (header, at + i + 1) }
  }

  none
}
