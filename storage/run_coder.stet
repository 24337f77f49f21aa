// Shrinks a block by replacing each run of one byte with its length.
//
// The code is a series of tokens. Each starts with a header, which is a number in LEB128:
//
//   2 * length      is followed by that many literal bytes
//   2 * length + 1  is followed by one byte, which is repeated that many times

part proofs/run_coder

import masks
import cpu/simd512
import ./cache

// A run's token and the header of the literal after it can take four bytes, so a shorter run
// isn't worth coding.
const min_run = 4

// A header has up to three bytes of seven bits, and one of those bits is the kind of token.
const max_header_size = 3

// A position in a block has 16 bits.
const max_block_size = 1 << 16

// How many bytes are compared or copied at a time.
const lanes = 64

// Those lanes seldom have more edges of runs than this.
const edges_at_once = 6

// Tokens shorter than these are written at a fixed width, and the next ones overwrite what's too
// much. That needs no branch on their length, which would be hard to predict. Such a literal's
// header is one byte, with a 1 after it if the length is 64 or more.
const short_literal = 2 * lanes
const short_run = 32

// The format, for claims: the bytes that a code stands for, or none if it's cut off or malformed.
pub spec fn expand(code: [u8]) -> [u8]? {
  opaque

  decreases code.size

  if code.is_empty() { return [] }
  header = try header_at(code, 0)
  if header.token_size() > code.size { return none }
  header.bytes(code) + try expand(code[header.token_size()..])
}

spec data Header { number: Size, size: Size }

spec fn header_at(code: [u8], at: Int) -> Header? {
  first = Int(try code.get(at))
  if first < 128 { return Header { number: first, size: 1 } }
  second = Int(try code.get(at + 1))
  if second < 128 {
    return Header { number: first - 128 + 128 * second, size: 2 }
  }

  third = Int(try code.get(at + 2))
  if third >= 128 { return none }
  Header { number: first - 128 + 128 * (second - 128) + 128 * 128 * third, size: 3 }
}

spec fn Header.is_run(self) -> Bool { @number % 2 == 1 }
spec fn Header.length(self) -> Int { @number / 2 }

spec fn Header.token_size(self) -> Int {
  @size + if @is_run() { 1 } else { @length() }
}

// What the token at the start of `code` stands for.
spec fn Header.bytes(self, code: [u8]) -> [u8] {
  require @token_size() <= code.size

  if @is_run() { repeated_byte(code[@size], @length()) } else { code[@size..@token_size()] }
}

// Returns the scratch space that `encode` needs for blocks of this size.
pub fn new_edges(block_size: Size) -> List<u16> { List.filled(edges_needed(block_size), u16(0)) }

pub fn edges_needed(block_size: Size) -> Size { 2 * (block_size / min_run) + edges_at_once }

// Writes the block's code at the start of `out` and returns its size, or none if it doesn't fit.
// It calls `meanwhile` once it has read the block, so that the caller can ask for what it needs
// next.
pub simd fn encode(block: [u8], edit out: [u8], edit edges: [u16], meanwhile: fn()) -> Size? {
  require block.size <= max_block_size, edges.size >= edges_needed(block.size)

  simd512.enable()
  run_count = find_runs(block, edit edges)
  meanwhile()
  put_tokens(block, edges, run_count, edit out)
}

// The claims are here and not on `encode`, where they'd have to hold whatever `meanwhile` did.
inline fn put_tokens(block: [u8], edges: [u16], run_count: Size, edit out: [u8]) -> Size? {
  proved require block.size <= max_block_size, are_runs(block, edges, run_count)
  claim never panics
  claim if result is some(size) { size <= out.size and expand(out[..size]) == block }

  var at: Size = 0, written: Size = 0
  for run in 0..run_count {
    // What's been written past `written` is no part of the code.
    invariant is_coded(out, written, block, at)

    (start, end) = (Int(edges[2 * run]) - 2, Int(edges[2 * run + 1]) + 1)
    spec before_literal = out
    spec literal_start = written
    length = start - at
    has_margin = at + short_literal <= block.size and written + 2 + short_literal <= out.size
    if 0 < length < short_literal and has_margin {
      out.store_le16(written, u16(256 + 2 * length))
      body = written + 1 + length / 64
      out[body..body + short_literal].copy_from(block[at..at + short_literal])
      written = body + length
      spec header = Header { number: 2 * length, size: 1 + length / 64 }
      proof token_is_added(before_literal, out, literal_start, header, block[at..start])
    } else {
      written = try put_literal(edit out, written, block[at..start])
    }

    proof code_grows(before_literal, out, literal_start, written, block, at, start)
    spec (before_run, run_start) = (out, written)
    written = try put_run(edit out, written, block[start], end - start)
    proof code_grows(before_run, out, run_start, written, block, start, end)
    at = end
  }

  spec before_last = out
  size = try put_literal(edit out, written, block[at..])
  proof code_grows(before_last, out, written, size, block, at, block.size)
  size
}

// Undoes `encode`, given the code in the first `size` of these bytes. Returns false if it isn't
// that of a block of this size. It's faster if more bytes follow the code, though their values make
// no difference, and if the caller has prefetched as far as `cache.lookahead`.
// If the block is already filled with one byte, `background` can say which, and saves long runs of
// it from being written again.
pub simd fn decode(bytes: [u8], size: Size, edit block: [u8], background: u8? = none) -> Bool {
  claim never panics
  claim if size <= bytes.size
      and expand(bytes[..size]) is some(wanted)
      and wanted.size == block.size {
    if background is none or (old block).all(byte => byte == background) {
      result and block == wanted
    }
  }

  if size > bytes.size { return false }

  spec code = bytes[..size]
  spec wanted = expand(code) else []
  spec is_valid = expand(code) is not none
    and wanted.size == block.size
    and (background is none or block.all(byte => byte == background))

  var at: Size = 0, filled: Size = 0, fetched = cache.lookahead
  while at < size {
    invariant if is_valid {
      is_rest(code, at, wanted, filled) and is_filled(block, wanted, filled, background)
    }

    // Most of a page is short literals and short runs in turn.
    while at < size and at + 2 <= bytes.size and filled + short_literal + short_run <= block.size {
      invariant if is_valid {
        is_rest(code, at, wanted, filled) and is_filled(block, wanted, filled, background)
      }

      first = Int(bytes[at])
      if first % 2 == 0 {
        is_long = first / 128
        body = at + 1 + is_long

        // The second copy repeats the first unless it's needed, so as not to read further lines.
        half = lanes * is_long
        if (Int(bytes[at + 1]) ^ 1) * is_long != 0 or body + half + lanes + 2 > bytes.size { break }

        proof if is_valid { next_token(code, at, wanted, filled) }
        prove if is_valid {
          header_at(code, at) == Header { number: first, size: 1 + is_long }
        }

        fetched = cache.prefetch_next(bytes, fetched, size)
        copy_lanes(bytes, body, edit block, filled)
        copy_lanes(bytes, body + half, edit block, filled + half)
        (at, filled) = (body + first / 2, filled + first / 2)
        prove if is_valid {
          is_rest(code, at, wanted, filled) and is_filled(block, wanted, filled, background)
        }

        if at >= size { break }
      }

      (header, byte) = (Int(bytes[at]), bytes[at + 1])
      if header % 2 == 0 or header >= 2 * short_run { break }

      proof if is_valid { next_token(code, at, wanted, filled) }
      edit part = block[filled..filled + short_run]
      for k in 0..short_run { part[k] = byte }
      (at, filled) = (at + 2, filled + header / 2)
    }

    if at >= size { break }

    proof if is_valid { next_token(code, at, wanted, filled) }
    (header, body) = read_header(bytes, at) else return false
    prove if is_valid {
      header_at(code, at) == Header { number: header, size: body - at }
    }

    (length, is_run) = (header / 2, header % 2 == 1)
    end = body + if is_run { 1 } else { length }
    if end > size or filled + length > block.size { return false }

    while fetched < min(end + cache.lookahead, size) {
      fetched = cache.prefetch_next(bytes, fetched, size)
    }

    edit part = block[filled..filled + length]
    if not is_run {
      part.copy_from(bytes[body..end])
    } else if bytes[body] == background and length >= lanes {
      // No token has written further past its end than this.
      byte = bytes[body]
      for k in 0..lanes { part[k] = byte }
    } else {
      part.fill(bytes[body])
    }

    (at, filled) = (end, filled + length)
  }

  proof if is_valid { rest_is_in_bounds(code, at, wanted, filled) }
  at == size and filled == block.size
}

inline fn copy_lanes(source: [u8], from: Size, edit target: [u8], to: Size) {
  require from + lanes <= source.size, to + lanes <= target.size

  target[to..to + lanes].copy_from(source[from..from + lanes])
}

// Lists two edges for each run that's worth coding, and returns how many runs there are. The edges
// are the positions of a run's third byte and of its last.
inline fn find_runs(block: [u8], edit edges: [u16]) -> Size {
  proved require block.size <= max_block_size, edges.size >= edges_needed(block.size)
  claim never panics
  claim are_runs(block, edges, result)

  var fetched = min(cache.lookahead, block.size)
  cache.prefetch(block, 0, fetched)

  var at: Size = 0, count: Size = 0, previous_pairs: u64 = 0, previous_inside: u64 = 0
  while at < block.size {
    // The edges are those of real runs, and the masks carry a run over from the lanes before.
    invariant are_edges(block, edges, count, at),
      is_carry(block, at, previous_pairs, previous_inside)

    fetched = cache.prefetch_next(block, fetched, block.size - 1)

    // A byte is inside a run if it equals the two before it and the one after.
    pairs = equal_pairs(block, at)
    inside = pairs & shift_in(pairs, previous_pairs, 1) & shift_in(pairs, previous_pairs, 2)
    changes = inside ^ shift_in(inside, previous_inside, 1)
    proof changes_are_edges(block, at, pairs, previous_pairs, previous_inside)
    (previous_pairs, previous_inside) = (pairs, inside)
    put_edges(edit edges, count, at, changes, proof_only(block))
    count += changes.count_ones()
    at += lanes

    // A long run, such as the padding, has no edges to look for.
    if pairs != u64.max_value() { continue }
    while at + 2 * lanes < block.size and is_all(block[at + 1..at + 1 + 2 * lanes], block[at]) {
      proof edges_stay(block, edges, edges, count, at, at + 2 * lanes)
      fetched = cache.prefetch_next(block, fetched, block.size - 1)
      at += 2 * lanes
    }
  }

  count / 2
}

// Writes the position of each of a mask's bits, given that of its first. It writes a fixed number
// at once, and the next call overwrites any that aren't real. Only the proof uses `block`.
inline fn put_edges(
  edit edges: [u16],
  count: Size,
  position: Size,
  mask: u64,
  block: ProofOnly<List<u8>>,
) {
  spec total = count + mask.count_ones()
  proved require block.size <= max_block_size,
    position < block.size,
    edges.size >= edges_needed(block.size)
  proved require are_edges(block, edges, count, position), marks_edges(mask, block, position, 0)
  claim never panics
  claim are_edges(block, edges, total, position + lanes)

  var next = count, rest = mask
  spec var listed = count
  spec var from = 0
  loop {
    invariant listed == next and is_listing(block, edges, listed, total, position, from, rest)

    edit batch = edges[next..next + edges_at_once]
    for k in 0..edges_at_once {
      invariant 0 <= listed <= next + k and (rest == 0 or listed == next + k)

      spec was = edges
      batch[k] = u16.wrap(position + rest.trailing_zeros())  // Only one that isn't real can wrap.
      proof first_edge_is_listed(block, was, edges, listed, total, position, from, rest, next + k)
      spec from = if rest == 0 { from } else { rest.trailing_zeros() + 1 }
      spec listed += Int(rest != 0)
      rest = masks.clear_first_set_bit(rest)
    }

    if rest == 0 { break }
    next += edges_at_once
  }

  proof listing_ends(block, edges, listed, total, position, from)
}

inline fn is_all(bytes: [u8], byte: u8) -> Bool {
  require bytes.size == 2 * lanes
  claim if result {
    every each in bytes { each == byte }
  }

  masks.bitmask_x64(k => ((bytes[k] ^ byte) | (bytes[lanes + k] ^ byte)) != 0) == 0
}

// Returns a mask whose bit k says that the byte at `at + k` equals the one after it.
inline fn equal_pairs(block: [u8], at: Size) -> u64 {
  require at < block.size
  claim every k in 0..lanes { has_bit(result, k) == is_pair(block, at + k) }

  if at + lanes < block.size { return equal_pairs_in(block[at..at + lanes + 1]) }
  if at == block.size - 1 { return 0 }
  if block.size > lanes {
    return equal_pairs_in(block.last_items(lanes + 1)) >> (at + lanes + 1 - block.size)
  }

  var pairs: u64 = 0
  for k in 0..block.size - at - 1 { pairs |= u64(block[at + k] == block[at + k + 1]) << k }

  pairs
}

inline fn equal_pairs_in(bytes: [u8]) -> u64 {
  require bytes.size == lanes + 1
  claim every k in 0..lanes { has_bit(result, k) == (bytes[k] == bytes[k + 1]) }

  masks.bitmask_x64(k => bytes[k] == bytes[k + 1])
}

// Shifts a mask up, and brings in the top bits of the one before it.
inline fn shift_in(mask: u64, previous: u64, count: Int) -> u64 {
  require 0 < count < 64
  claim every k in 0..64 {
    has_bit(result, k)
      == if k < count { has_bit(previous, 64 - count + k) } else { has_bit(mask, k - count) }
  }

  (mask <<% count) | (previous >> (64 - count))
}

// These two return where the token ends, or none if it doesn't fit.
inline fn put_literal(edit out: [u8], start: Size, literal: [u8]) -> Size? {
  proved require start <= out.size, literal.size <= max_block_size
  claim never panics
  claim if result is some(end) { adds_token(old out, out, start, end, literal) }

  if literal.is_empty() { return start }

  body = try put_header(edit out, start, 2 * literal.size, literal.size)
  out[body..body + literal.size].copy_from(literal)
  body + literal.size
}

inline fn put_run(edit out: [u8], start: Size, byte: u8, length: Size) -> Size? {
  spec run = repeated_byte(byte, length)
  proved require length <= max_block_size
  claim never panics
  claim if result is some(end) { adds_token(old out, out, start, end, run) }

  if length < 64 and start + 2 <= out.size {
    (out[start], out[start + 1]) = (u8(2 * length + 1), byte)
    return start + 2
  }

  body = try put_header(edit out, start, 2 * length + 1, 1)
  out[body] = byte
  body + 1
}

// Returns where the header ends, or none if it and the body of its token don't fit.
inline fn put_header(edit out: [u8], start: Size, header: Int, body_size: Size) -> Size? {
  proved require 0 <= header < 1 << (7 * max_header_size)
  claim never panics
  claim if result is some(end) {
    start < end <= out.size - body_size
      and header_at(out, start) == Header { number: header, size: end - start }
      and every i in 0..start { out[i] == (old out)[i] }
  }

  var at = start, rest = header
  loop {
    invariant start <= at < start + max_header_size and rest == header >> (7 * (at - start))
    invariant every i in 0..min(start, out.size) { out[i] == (old out)[i] }
    invariant if at > start { out.get(start) == u8(128 + header % 128) }
    invariant if at > start + 1 { out.get(start + 1) == u8(128 + header / 128 % 128) }

    if at + 1 + body_size > out.size { return none }
    if rest < 128 { break }
    out[at] = u8(128 + rest % 128)
    rest /= 128
    at += 1
  }

  out[at] = u8(rest)
  at + 1
}

// Returns a header and where it ends, or none if it's cut off or too long.
inline fn read_header(code: [u8], at: Size) -> (Size, Size)? {
  claim match result {
    some((number, end)) => at < end and header_at(code, at) == Header { number, size: end - at }
    none => header_at(code, at) is none
  }

  var header: Size = 0
  for i in 0..max_header_size {
    byte = try code.get(at + i)
    header += Int(byte % 128) << (7 * i)
    if byte < 128 { return (header, at + i + 1) }
  }

  none
}
