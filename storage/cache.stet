// Hints for the processor's cache. Most of a call's time is spent waiting for memory, so the code
// asks for bytes before it needs them. A hint never changes an answer.

pub const line_size = 64

// How far a scan should ask ahead of itself. The processor only fetches about this much at a time,
// and stalls if it's asked for more.
pub const lookahead = 12 * line_size

// Asks for the lines of `bytes[from..to]`.
pub inline fn prefetch(bytes: [u8], from: Int, to: Int) {
  for at in from..to by line_size { bytes.prefetch(at) }
}

// Asks for two more lines, though for none past the byte at `last`, and returns where they end.
pub inline fn prefetch_next(bytes: [u8], from: Int, last: Size) -> Int {
  first = min(from, last - line_size)
  bytes.prefetch(first)
  bytes.prefetch(first + line_size)
  first + 2 * line_size
}
