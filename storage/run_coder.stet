// Shrinks a block by replacing each run of one byte with its length.
//
// The code is a series of tokens. Each starts with a header, which is a number in LEB128:
//
//   2 * length      is followed by that many literal bytes
//   2 * length + 1  is followed by one byte, which is repeated that many times

import masks

// A run's token and the header of the literal after it can take four bytes, so a shorter run
// isn't worth coding.
const min_run = 4

// A header has up to three bytes of seven bits, and one of those bits is the kind of token.
const max_header_size = 3
const max_short_length = (1 << 13) - 1  // The most that two bytes can hold.

// A position in a block has 16 bits.
const max_block_size = 1 << 16

// How many bytes are compared at a time.
const lanes = 64
const padding_step = 128

// Those lanes seldom have more edges of runs than this.
const edges_at_once = 6

// A token of up to this many bytes is copied at this width, whatever its length. That needs no
// branch on the length, which would be hard to predict.
const wide_run = 32
const wide_literal = 96

// Writes the block's code at the start of `out` and returns its size, or none if it doesn't fit.
// `edges` is scratch space, from `new_edges`.
pub simd fn encode(block: [u8], edit out: [u8], edit edges: [u16]) -> Size? {
  require block.size <= max_block_size

  edge_count = find_runs(block, edit edges)
  var at: Size = 0, written: Size = 0, edge: Size = 0
  while edge < edge_count {
    // These are the runs that follow a short literal.
    while edge < edge_count
        and at + wide_literal <= block.size
        and written + wide_literal + 5 <= out.size {
      (start, end) = run_at(edges, edge)
      length = start - at
      if length > wide_literal or end - start > max_short_length { break }

      written += put_short_header(edit out, written, 2 * length) - Int(length == 0)
      out[written..written + wide_literal].copy_from(block[at..at + wide_literal])
      written += length
      written += put_short_header(edit out, written, 2 * (end - start) + 1)
      out[written] = block[start]
      (at, written, edge) = (end, written + 1, edge + 2)
    }

    if edge == edge_count { break }

    (start, end) = run_at(edges, edge)
    written = try put_literal(edit out, written, block[at..start])
    written = try put_token(edit out, written, 2 * (end - start) + 1, block[start..start + 1])
    (at, edge) = (end, edge + 2)
  }

  put_literal(edit out, written, block[at..])
}

pub fn new_edges(block_size: Size) -> List<u16> {
  List.filled(2 * (block_size / min_run) + edges_at_once, u16(0))
}

// Undoes `encode`, given the code in the first `size` of these bytes. Returns false if it isn't
// that of a block of this size. It's faster if more bytes follow the code, though they make no
// difference.
pub simd fn decode(bytes: [u8], size: Size, edit block: [u8]) -> Bool {
  tested claim never panics

  if size > bytes.size { return false }

  var at: Size = 0, filled: Size = 0
  while at < size {
    // These are the short tokens. What one writes past its end is overwritten by the next ones.
    while at < size
        and at + 2 + wide_literal <= bytes.size
        and filled + wide_literal <= block.size {
      first = Int(bytes[at])
      second = bytes[at + 1]
      if first % 2 == 1 {
        if first > 2 * wide_run + 1 { break }
        edit part = block[filled..filled + wide_run]
        for k in 0..wide_run { part[k] = second }
        (at, filled) = (at + 2, filled + first / 2)
      } else {
        is_long = first >> 7
        length = (first & 127) / 2 + ((Int(second) << 6) & -is_long)
        if length > wide_literal { break }
        body = at + 1 + is_long
        block[filled..filled + wide_literal].copy_from(bytes[body..body + wide_literal])
        (at, filled) = (body + length, filled + length)
      }
    }

    if at >= size { break }

    (header, body) = read_header(bytes, at) else return false
    (length, is_run) = (header / 2, header % 2 == 1)
    end = body + if is_run { 1 } else { length }
    if end > size or filled + length > block.size { return false }

    edit part = block[filled..filled + length]
    if is_run { part.fill(bytes[body]) } else { part.copy_from(bytes[body..end]) }
    (at, filled) = (end, filled + length)
  }

  at == size and filled == block.size
}

// Lists two edges for each run that's worth coding, and returns how many edges that is. They're the
// positions of the run's third byte and of its last.
inline fn find_runs(block: [u8], edit edges: [u16]) -> Size {
  var count: Size = 0, previous_pairs: u64 = 0, previous_inside: u64 = 0
  for at in 0..min(find_padding(block) + 3, block.size) by lanes {
    // A byte is inside a run if it equals the two before it and the one after.
    pairs = equal_pairs(block, at)
    inside = pairs & shift_in(pairs, previous_pairs, 1) & shift_in(pairs, previous_pairs, 2)
    var changes = inside ^ shift_in(inside, previous_inside, 1)
    (previous_pairs, previous_inside) = (pairs, inside)

    // A fixed number are written at once, and the next ones overwrite any that aren't real.
    var next = count
    count += changes.count_ones()
    loop {
      edit batch = edges[next..next + edges_at_once]
      for k in 0..edges_at_once {
        batch[k] = u16.wrap(at + changes.trailing_zeros())
        changes = masks.clear_first_set_bit(changes)
      }

      if changes == 0 { break }
      next += edges_at_once
    }
  }

  if count % 2 == 0 { return count }
  edges[count] = u16(block.size - 1)  // The search ended in the padding.
  count + 1
}

// Returns where a run starts and ends, given the index of its first edge.
inline fn run_at(edges: [u16], edge: Size) -> (Int, Int) {
  (Int(edges[edge]) - 2, Int(edges[edge + 1]) + 1)
}

// Returns a position from which all of the bytes are the same. It's near the first such position.
inline fn find_padding(block: [u8]) -> Size {
  byte = block.last() else return 0
  var at = block.size
  while at >= padding_step {
    part = block[at - padding_step..at]
    var differences = [u8(0); 32]
    for row in 0..padding_step / 32 {
      for k in 0..32 { differences[k] |= part[32 * row + k] ^ byte }
    }

    if masks.bitmask_x32(k => differences[k] == 0) != 0xffff_ffff { break }
    at -= padding_step
  }

  at
}

// Returns a mask whose bit k says that the byte at `at + k` equals the one after it.
inline fn equal_pairs(block: [u8], at: Size) -> u64 {
  require at < block.size

  if at + lanes < block.size { return equal_pairs_in(block[at..at + lanes + 1]) }
  if at == block.size - 1 { return 0 }
  if block.size > lanes {
    return equal_pairs_in(block.last_items(lanes + 1)) >> (at + lanes + 1 - block.size)
  }

  var pairs: u64 = 0
  for k in 0..block.size - at - 1 { pairs |= u64(block[at + k] == block[at + k + 1]) << k }
  pairs
}

inline fn equal_pairs_in(bytes: [u8]) -> u64 {
  require bytes.size == lanes + 1

  masks.bitmask_x64(k => bytes[k] == bytes[k + 1])
}

// Shifts a mask up, and brings in the top bits of the one before it.
inline fn shift_in(mask: u64, previous: u64, count: Int) -> u64 {
  (mask <<% count) | (previous >> (64 - count))
}

// Writes a header of one or two bytes, and returns which. It stores two either way.
inline fn put_short_header(edit out: [u8], at: Size, header: Int) -> Size {
  require 0 <= header <= 2 * max_short_length + 1

  is_long = Int(header >= 128)
  out.store_le16(at, u16((header & 127) | (is_long << 7) | ((header >> 7) << 8)))
  1 + is_long
}

inline fn put_literal(edit out: [u8], start: Size, literal: [u8]) -> Size? {
  if literal.is_empty() { start } else { put_token(edit out, start, 2 * literal.size, literal) }
}

// Returns where the token ends, or none if it doesn't fit.
inline fn put_token(edit out: [u8], start: Size, header: Int, body: [u8]) -> Size? {
  var at = start, rest = header
  loop {
    if at + 1 + body.size > out.size { return none }
    if rest < 128 { break }
    out[at] = u8(128 + rest % 128)
    rest /= 128
    at += 1
  }

  out[at] = u8(rest)
  end = at + 1 + body.size
  out[at + 1..end].copy_from(body)
  end
}

// Returns a header and where it ends, or none if it's cut off or too long.
inline fn read_header(code: [u8], at: Size) -> (Size, Size)? {
  var header: Size = 0
  for i in 0..max_header_size {
    byte = try code.get(at + i)
    header += Int(byte % 128) << (7 * i)
    if byte < 128 { return (header, at + i + 1) }
  }

  none
}
