// Shrinks a block by replacing each run of one byte with its length.
//
// The code is a series of tokens. Each starts with a header, which is a number in LEB128:
//
//   2 * length      is followed by that many literal bytes
//   2 * length + 1  is followed by one byte, which is repeated that many times

// A run's token and the header of the literal after it can take four bytes, so a shorter run
// isn't worth coding.
const min_run = 4

// A header has up to three bytes of seven bits, and one of those bits is the kind of token.
const max_header_size = 3
const max_length = (1 << (7 * max_header_size - 1)) - 1

// How many bytes are compared at a time.
const lanes = 32

// A token of up to this many bytes is copied at this width, whatever its length. That needs no
// branch on the length, which would be hard to predict.
const wide_run = 32
const wide_literal = 96

// Writes the block's code at the start of `out` and returns its size, or none if it doesn't fit.
pub simd fn encode(block: [u8], edit out: [u8]) -> Size? {
  require block.size <= max_length

  var at: Size = 0, written: Size = 0
  while at < block.size {
    start = next_run(block, at)
    if start > at {
      written = try put_token(edit out, written, 2 * (start - at), block[at..start])
    }

    if start == block.size { break }

    at = end_of_run(block, start)
    written = try put_token(edit out, written, 2 * (at - start) + 1, block[start..start + 1])
  }

  written
}

// Undoes `encode`, given the code in the first `size` of these bytes. Returns false if it isn't
// that of a block of this size. It's faster if more bytes follow the code, though they make no
// difference.
pub simd fn decode(bytes: [u8], size: Size, edit block: [u8]) -> Bool {
  tested claim never panics

  if size > bytes.size { return false }

  var at: Size = 0, filled: Size = 0
  while at < size {
    // These are the short tokens. What one writes past its end is overwritten by the next ones.
    while at < size
        and at + 2 + wide_literal <= bytes.size
        and filled + wide_literal <= block.size {
      first = Int(bytes[at])
      second = bytes[at + 1]
      if first % 2 == 1 {
        if first > 2 * wide_run + 1 { break }
        edit part = block[filled..filled + wide_run]
        for k in 0..wide_run { part[k] = second }
        (at, filled) = (at + 2, filled + first / 2)
      } else {
        is_long = first >> 7
        length = (first & 127) / 2 + ((Int(second) << 6) & -is_long)
        if length > wide_literal { break }
        body = at + 1 + is_long
        block[filled..filled + wide_literal].copy_from(bytes[body..body + wide_literal])
        (at, filled) = (body + length, filled + length)
      }
    }

    if at >= size { break }

    (header, body) = read_header(bytes, at) else return false
    (length, is_run) = (header / 2, header % 2 == 1)
    end = body + if is_run { 1 } else { length }
    if end > size or filled + length > block.size { return false }

    edit part = block[filled..filled + length]
    if is_run { part.fill(bytes[body]) } else { part.copy_from(bytes[body..end]) }
    (at, filled) = (end, filled + length)
  }

  at == size and filled == block.size
}

// Returns where the next run that's worth coding starts, or the block's size if there's none.
inline fn next_run(block: [u8], from: Size) -> Size {
  var at = from
  while at + lanes + min_run - 1 <= block.size {
    var starts: u32 = 0
    for k in 0..lanes {
      starts |= if starts_run(block, at + k) { u32(1) << k } else { 0 }
    }

    if starts != 0 { return at + starts.trailing_zeros() }
    at += lanes
  }

  for start in at..=block.size - min_run {
    if starts_run(block, start) { return start }
  }

  block.size
}

// It uses & and not `and`, so that there's no branch to keep its caller from being vectorized.
inline fn starts_run(block: [u8], at: Size) -> Bool {
  require at + min_run <= block.size

  (block[at] == block[at + 1]) & (block[at] == block[at + 2]) & (block[at] == block[at + 3])
}

inline fn end_of_run(block: [u8], start: Size) -> Size {
  byte = block[start]
  var at = start
  while at + lanes <= block.size {
    var others: u32 = 0
    for k in 0..lanes {
      others |= if block[at + k] != byte { u32(1) << k } else { 0 }
    }

    if others != 0 { return at + others.trailing_zeros() }
    at += lanes
  }

  while at < block.size and block[at] == byte { at += 1 }
  at
}

// Returns where the token ends, or none if it doesn't fit.
inline fn put_token(edit out: [u8], start: Size, header: Int, body: [u8]) -> Size? {
  var at = start, rest = header
  loop {
    if at + 1 + body.size > out.size { return none }
    if rest < 128 { break }
    out[at] = u8(128 + rest % 128)
    rest /= 128
    at += 1
  }

  out[at] = u8(rest)
  end = at + 1 + body.size
  out[at + 1..end].copy_from(body)
  end
}

// Returns a header and where it ends, or none if it's cut off or too long.
inline fn read_header(code: [u8], at: Size) -> (Size, Size)? {
  var header: Size = 0
  for i in 0..max_header_size {
    byte = try code.get(at + i)
    header += Int(byte % 128) << (7 * i)
    if byte < 128 { return (header, at + i + 1) }
  }

  none
}
