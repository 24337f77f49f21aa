// Reads a stream that comes in pieces of any size. It keeps only the latest piece, and copies no
// more of that than it's asked for. Each call has to be given the same source.

// A source ends with none, or with this many empty pieces in a row. Fewer are passed over.
const empty_pieces_at_end = 1000

pub type PieceReader { piece: List<u8>, at: Size } where at <= piece.size

pub fn PieceReader.new() -> PieceReader { PieceReader { piece: [], at: 0 } }

// Once this has returned true, the reader mustn't be used again, or it would ask the source for
// more.
pub fn PieceReader.is_at_end<E>(edit self, source: fn() -> List<u8>? fails E) -> Bool fails E {
  if @at < @piece.size { return false }

  self = PieceReader.new()  // The last piece's memory is given back before the next is made.
  for _ in 0..empty_pieces_at_end {
    @piece = source() else return true
    if not @piece.is_empty() { return false }
  }

  true
}

// Fills `out`, or returns false if the stream ends first.
pub fn PieceReader.read<E>(edit self, edit out: [u8], source: fn() -> List<u8>? fails E) -> Bool
    fails E {
  var filled: Size = 0
  while filled < out.size {
    if @is_at_end(source) { return false }
    size = min(out.size - filled, @piece.size - @at)
    out[filled..filled + size].copy_from(@piece[@at..@at + size])
    @at += size
    filled += size
  }

  true
}
