// Why the tuned coder and decoder follow the format.

part of run_coder

// Decoding undoes coding, whatever was in the buffers, and whatever follows the code.
pub fn reads_back(
  block: [u8],
  edit code: [u8],
  edit edges: [u16],
  edit decoded: [u8],
  background: u8?,
) -> Bool {
  require block.size <= max_block_size,
    edges.size >= edges_needed(block.size),
    decoded.size == block.size
  claim result

  if background is some(byte) { decoded.fill(byte) }
  size = encode(block, edit code, edit edges, () => {}) else return true
  decode(code, size, edit decoded, background) and decoded == block
}

// The tokens from `at` on stand for the block's bytes from `filled` on.
spec fn is_rest(code: [u8], at: Int, block: [u8], filled: Int) -> Bool {
  opaque
  0 <= at <= code.size and 0 <= filled <= block.size and expand(code[at..]) == block[filled..]
}

proof fn rest_is_in_bounds(code: [u8], at: Int, block: [u8], filled: Int) {
  require is_rest(code, at, block, filled)
  claim 0 <= at <= code.size, 0 <= filled <= block.size
  claim if at == code.size { filled == block.size }
}

// Whether the token at `at` stands for the block's bytes from `filled` on, as far as it goes.
spec fn is_token(code: [u8], at: Int, header: Header, block: [u8], filled: Int) -> Bool {
  body = at + header.size
  at >= 0
    and header_at(code, at) == header
    and at + header.token_size() <= code.size
    and 0 <= filled <= block.size - header.length()
    and every i in filled..filled + header.length() {
      block[i] == code[if header.is_run() { body } else { body + i - filled }]
    }
}

proof fn next_token(code: [u8], at: Int, block: [u8], filled: Int) {
  require is_rest(code, at, block, filled), at < code.size
  claim header_at(code, at) is some(header)
    and is_token(code, at, header, block, filled)
    and is_rest(code, at + header.token_size(), block, filled + header.length())
}

// The block is right as far as `filled`, and no token has strayed over `lanes` bytes past that.
spec fn is_filled(block: [u8], wanted: [u8], filled: Int, background: u8?) -> Bool {
  0 <= filled <= block.size
    and block.size == wanted.size
    and (every i in 0..filled { block[i] == wanted[i] })
    and if background is some(byte) {
      every i in filled + lanes..block.size { block[i] == byte }
    }
}

proof fn codes_join(first: [u8], second: [u8], start: [u8], rest: [u8]) {
  require expand(first) == start, expand(second) == rest
  decreases first.size
  claim expand(first + second) == start + rest

  if header_at(first, 0) is some(header) {
    size = header.token_size()
    codes_join(first[size..], second, expand(first[size..]) else [], rest)
  }
}

// `now` has one more token than `was`, from `start` to `end`, which stands for these bytes.
spec fn adds_token(was: [u8], now: [u8], start: Int, end: Int, bytes: [u8]) -> Bool {
  opaque
  0 <= start <= end <= now.size
    and was.size == now.size
    and now[..start] == was[..start]
    and expand(now[start..end]) == bytes
}

proof fn token_is_added(was: [u8], now: [u8], start: Size, header: Header, bytes: [u8]) {
  require is_token(now, start, header, bytes, 0), header.length() == bytes.size
  require was.size == now.size, every i in 0..start { now[i] == was[i] }
  claim adds_token(was, now, start, start + header.token_size(), bytes)
}

// The first `written` bytes of `out` are the code of the first `at` of the block.
spec fn is_coded(out: [u8], written: Int, block: [u8], at: Int) -> Bool {
  0 <= written <= out.size and 0 <= at <= block.size and expand(out[..written]) == block[..at]
}

proof fn code_grows(
  was: [u8],
  now: [u8],
  start: Size,
  end: Size,
  block: [u8],
  from: Size,
  to: Size,
) {
  require from <= to <= block.size, is_coded(was, start, block, from)
  require adds_token(was, now, start, end, block[from..to])
  claim is_coded(now, end, block, to)

  codes_join(now[..start], now[start..end], block[..from], block[from..to])
}

spec fn is_run(block: [u8], start: Int, end: Int) -> Bool {
  0 <= start < end <= block.size and every i in start..end { block[i] == block[start] }
}

spec fn is_pair(block: [u8], at: Int) -> Bool {
  0 <= at < block.size - 1 and block[at] == block[at + 1]
}

spec fn is_inside(block: [u8], at: Int) -> Bool {
  is_pair(block, at - 2) and is_pair(block, at - 1) and is_pair(block, at)
}

// The edges are those of runs that are worth coding, in order.
spec fn are_runs(block: [u8], edges: [u16], run_count: Int) -> Bool {
  2 * run_count <= edges.size
    and min_run * run_count <= runs_end(edges, run_count)
    and every run in 0..run_count {
      start = edges[2 * run] - 2
      runs_end(edges, run) <= start and is_run(block, start, runs_end(edges, run + 1))
    }
}

// Where the last of this many runs ends.
spec fn runs_end(edges: [u16], run_count: Int) -> Int {
  if 0 < 2 * run_count <= edges.size { edges[2 * run_count - 1] + 1 } else { 0 }
}

// The first `count` edges are those of runs, and an odd one starts a run that's still going at
// `at`.
spec fn are_edges(block: [u8], edges: [u16], count: Int, at: Int) -> Bool {
  opaque

  claim if result { count <= 2 * (block.size / min_run) }

  end = runs_end(edges, count / 2)
  0 <= count <= edges.size
    and are_runs(block, edges, count / 2)
    and end <= min(at, block.size)
    and not is_pair(block, end - 1)
    and (count % 2 == 1) == is_inside(block, at - 1)
    and if count % 2 == 1 {
      end <= edges[count - 1] - 2
        and edges[count - 1] < at
        and is_run(block, edges[count - 1] - 2, at + 1)
    }
}

// The list stays right over bytes that have no edge, whatever is written past its end.
proof fn edges_stay(block: [u8], was: [u16], now: [u16], count: Int, from: Int, to: Int) {
  require are_edges(block, was, count, from), from <= to
  require every at in from..to { is_inside(block, at) == is_inside(block, at - 1) }
  require now.size == was.size, every i in 0..min(count, was.size) { now[i] == was[i] }
  claim are_edges(block, now, count, to)

  prove every at in from..to + 1 { is_inside(block, at - 1) == is_inside(block, from - 1) }

  if count % 2 == 1 {
    prove every at in from..to + 1 { block[at] == block[from] }
  }
}

proof fn edge_is_added(block: [u8], edges: [u16], count: Size, at: Size) {
  require block.size <= max_block_size, are_edges(block, edges, count, at)
  require is_inside(block, at) != is_inside(block, at - 1)
  require count < edges.size, edges[count] == at % max_block_size
  claim are_edges(block, edges, count + 1, at + 1)
}

// The mask has a bit for each edge in the lanes at `position`, from the lane `from` on.
spec fn marks_edges(mask: u64, block: [u8], position: Int, from: Int) -> Bool {
  every k in 0..lanes {
    has_bit(mask, k)
      == (k >= from and is_inside(block, position + k) != is_inside(block, position + k - 1))
  }
}

// Of `count` edges, the mask has those that aren't listed yet, which are from the lane `from` on.
spec fn is_listing(
  block: [u8],
  edges: [u16],
  listed: Int,
  count: Int,
  position: Int,
  from: Int,
  mask: u64,
) -> Bool {
  opaque

  claim if result { listed <= 2 * (block.size / min_run) }

  0 <= from <= lanes
    and listed + mask.count_ones() == count
    and marks_edges(mask, block, position, from)
    and are_edges(block, edges, listed, position + from)
}

proof fn first_edge_is_listed(
  block: [u8],
  was: [u16],
  now: [u16],
  listed: Size,
  count: Int,
  position: Size,
  from: Int,
  mask: u64,
  next: Size,
) {
  spec lane = mask.trailing_zeros()

  require block.size <= max_block_size, is_listing(block, was, listed, count, position, from, mask)
  require listed <= next < was.size, mask == 0 or next == listed
  require now == was.with_item_at(next, u16((position + lane) % max_block_size))

  claim if mask == 0 {
    is_listing(block, now, listed, count, position, from, 0)
  } else {
    is_listing(block, now, listed + 1, count, position, lane + 1, masks.clear_first_set_bit(mask))
  }

  unfold is_listing(block, was, listed, count, position, from, mask)
  if mask == 0 {} else {
    prove lane == masks.first_set_bit(mask)
    one_bit_is_cleared(mask)

    edges_stay(block, was, now, listed, position + from, position + lane)
    edge_is_added(block, now, listed, position + lane)
    prove marks_edges(masks.clear_first_set_bit(mask), block, position, lane + 1)
  }
}

proof fn one_bit_is_cleared(mask: u64) {
  require mask != 0
  claim masks.clear_first_set_bit(mask).count_ones() == mask.count_ones() - 1
}

proof fn listing_ends(
  block: [u8],
  edges: [u16],
  listed: Size,
  count: Int,
  position: Size,
  from: Int,
) {
  require is_listing(block, edges, listed, count, position, from, 0)
  claim are_edges(block, edges, count, position + lanes)

  edges_stay(block, edges, edges, listed, position + from, position + lanes)
}

// What the scan remembers of the lanes before `at`.
spec fn is_carry(block: [u8], at: Int, pairs: u64, inside: u64) -> Bool {
  has_bit(pairs, 63) == is_pair(block, at - 1)
    and has_bit(pairs, 62) == is_pair(block, at - 2)
    and has_bit(inside, 63) == is_inside(block, at - 1)
}

proof fn changes_are_edges(
  block: [u8],
  at: Size,
  pairs: u64,
  previous_pairs: u64,
  previous_inside: u64,
) {
  require is_carry(block, at, previous_pairs, previous_inside)
  require every k in 0..lanes { has_bit(pairs, k) == is_pair(block, at + k) }

  spec inside = pairs & shift_in(pairs, previous_pairs, 1) & shift_in(pairs, previous_pairs, 2)
  claim marks_edges(inside ^ shift_in(inside, previous_inside, 1), block, at, 0)
  claim is_carry(block, at + lanes, pairs, inside)
  claim if pairs == u64.max_value() { is_inside(block, at + lanes - 1) }
}
