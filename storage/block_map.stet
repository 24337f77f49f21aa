// Records where each block is stored, in as few bits as the disk's shape allows.
//
// The entries lie end to end, with no padding. From its lowest bit, each has a size, a slot and a
// sector. A size of 0 means that the block isn't stored.

// The size is kept here so that an overwrite can account for the old contents without reading them.
pub data Location { sector: Size, slot: Size, size: Size }

type Width = Int where 0 <= it < 64

pub type BlockMap { words: List<u64>, size_bits: Width, slot_bits: Width, entry_bits: Width }

// Makes an empty map, for locations whose fields are no greater than those of `largest`.
pub fn BlockMap.new(block_count: Size, largest: Location) -> BlockMap {
  size_bits = u64(largest.size).bit_width()
  slot_bits = u64(largest.slot).bit_width()
  entry_bits = size_bits + slot_bits + u64(largest.sector).bit_width()

  // With a spare word at the end, every entry can be treated as if it crossed into a second word.
  words = List.filled((block_count * entry_bits).ceil_div(64) + 1, u64(0))
  BlockMap { words, size_bits, slot_bits, entry_bits }
}

pub fn BlockMap.memory_bytes(self) -> Size { 8 * @words.size }

pub fn BlockMap.get(self, block: Size) -> Location? {
  entry = @entry(block)
  if entry == 0 { return none }

  Location {
    sector: Int(entry >> (@size_bits + @slot_bits)),
    slot: Int((entry >> @size_bits) & low_bits(@slot_bits)),
    size: Int(entry & low_bits(@size_bits)),
  }
}

pub fn BlockMap.set(edit self, block: Size, location: Location) {
  require location.size > 0, location.size >> @size_bits == 0, location.slot >> @slot_bits == 0

  place = (u64(location.sector) << @slot_bits) | u64(location.slot)
  @set_entry(block, (place << @size_bits) | u64(location.size))
}

pub fn BlockMap.clear(edit self, block: Size) { @set_entry(block, 0) }

inline fn BlockMap.entry(self, block: Size) -> u64 {
  first_bit = block * @entry_bits
  (word, shift) = (first_bit / 64, first_bit % 64)

  // The second shift is in two steps, since it comes to 64 when the entry starts a word.
  bits = (@words[word] >> shift) | ((@words[word + 1] <<% 1) <<% (63 - shift))
  bits & low_bits(@entry_bits)
}

fn BlockMap.set_entry(edit self, block: Size, entry: u64) {
  require entry >> @entry_bits == 0

  first_bit = block * @entry_bits
  (word, shift) = (first_bit / 64, first_bit % 64)
  changed = @entry(block) ^ entry
  @words[word] ^= changed <<% shift
  @words[word + 1] ^= (changed >> 1) >> (63 - shift)
}

fn low_bits(width: Width) -> u64 { (u64(1) << width) - 1 }
