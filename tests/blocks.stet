// Blocks for tests to write. This isn't a .tests file, so that a benchmark can import it too.

pub fn zeros(size: Size = 4096) -> List<u8> { List.filled(size, u8(0)) }

// Returns a block that has no runs. Each seed under 251 gives a different one.
pub fn noise(size: Size = 4096, seed: Size = 0) -> List<u8> {
  List.filled_by(size, i => u8((seed + i) % 251))
}

pub fn padded(text: Str) -> List<u8> { text.pad_end(4096).into_bytes() }

// Returns this many bytes with no runs, and then padding. At the sizes used, that takes 11 more.
pub fn text_of(size: Size, seed: Size = 0) -> List<u8> {
  List.filled_by(4096, i => if i < size { u8('a' + (seed + i) % 26) } else { ' ' })
}

// The pages below are of this size, which makes a sector's sums easy to do by hand.
pub const small_size = 100

// Returns a small block that doesn't shrink.
pub fn whole_page(seed: Size) -> List<u8> { noise(small_size, seed + 1) }

// Returns a small block of text and then padding, that takes exactly `cost` bytes of the disk: 6
// for its slot, and the rest for a literal and a run. A header takes a second byte from a length
// of 64.
pub fn page(cost: Int, seed: Size = 0) -> List<u8> {
  require 11 <= cost <= 105, cost != 73

  text_size = if cost < 47 { cost - 10 } else if cost < 73 { cost - 9 } else { cost - 10 }
  whole_page(seed)[..text_size] + List.filled(small_size - text_size, u8(255))
}
