// Blocks for tests to write. This isn't a .tests file, so that a benchmark can import it too.

pub fn zeros(size: Size = 4096) -> List<u8> { List.filled(size, u8(0)) }

// Returns a block that has no runs. Each seed under 251 gives a different one.
pub fn noise(size: Size = 4096, seed: Size = 0) -> List<u8> {
  List.filled_by(size, i => u8((seed + i) % 251))
}

pub fn padded(text: Str) -> List<u8> { text.pad_end(4096).into_bytes() }

// Returns this many bytes with no runs, and then padding. At the sizes used, that takes 11 more.
pub fn text_of(size: Size, seed: Size = 0) -> List<u8> {
  List.filled_by(4096, i => if i < size { u8('a' + (seed + i) % 26) } else { ' ' })
}
