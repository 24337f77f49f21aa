// Why an entry of the map reads back, and leaves its neighbors alone.

part of block_map

spec fn bit_at(words: [u64], position: Int) -> Bool {
  position >= 0 and has_bit(words.get(position / 64) else 0, position % 64)
}

// Whether these are the bits of a block's entry.
spec fn is_entry(words: [u64], width: Width, block: Int, entry: u64) -> Bool {
  opaque
  every k in 0..64 {
    has_bit(entry, k) == (k < width and bit_at(words, block * width + k))
  }
}

proof fn entry_is_unique(words: [u64], width: Width, block: Int, a: u64, b: u64) {
  require is_entry(words, width, block, a), is_entry(words, width, block, b)
  claim a == b
}

// `now` is `was` with new bits in one entry.
spec fn is_replaced(was: [u64], now: [u64], first_bit: Int, width: Width, entry: u64) -> Bool {
  now.size == was.size and every position in 0..64 * now.size {
    bit_at(now, position)
      == if first_bit <= position < first_bit + width {
        has_bit(entry, position - first_bit)
      } else {
        bit_at(was, position)
      }
  }
}

proof fn other_entry_stays(
  was: [u64],
  now: [u64],
  width: Width,
  block: Size,
  entry: u64,
  other: Size,
  kept: u64,
) {
  require is_replaced(was, now, block * width, width, entry), other != block
  require is_entry(was, width, other, kept)
  claim is_entry(now, width, other, kept)
}

proof fn fields_read_back(sector: u64, field: u64, size: u64, slot_bits: Width, size_bits: Width) {
  require size_bits + slot_bits < 64, field >> slot_bits == 0, size >> size_bits == 0
  require sector >> (63 - slot_bits - size_bits) <= 1

  spec entry = (((sector <<% slot_bits) | field) <<% size_bits) | size
  claim entry & low_bits(size_bits) == size by bits
  claim (entry >> size_bits) & low_bits(slot_bits) == field by bits
  claim entry >> (size_bits + slot_bits) == sector by bits
}

proof fn change_replaces_entry(
  was: [u64],
  now: [u64],
  width: Width,
  block: Size,
  before: u64,
  entry: u64,
) {
  spec (word, shift) = (block * width / 64, block * width % 64)

  require is_entry(was, width, block, before), entry >> width == 0, word + 1 < was.size
  require now == was
    .with_item_at(word, was[word] ^ ((before ^ entry) <<% shift))
    .with_item_at(word + 1, was[word + 1] ^ (((before ^ entry) >> 1) >> (63 - shift)))

  claim is_replaced(was, now, block * width, width, entry)
  claim is_entry(now, width, block, entry)
}

// Whether an entry records this location.
spec fn stands_for(
  entry: u64,
  location: Location?,
  size_bits: Width,
  slot_bits: Width,
  line_bits: Width,
  slots_with_line: Size,
) -> Bool {
  some(Location { sector, slot, size }) = location else return entry == 0
  entry != 0
    and size_bits + slot_bits < 64
    and size == entry & low_bits(size_bits)
    and slot == slot_in((entry >> size_bits) & low_bits(slot_bits), line_bits, slots_with_line)
    and sector == entry >> (size_bits + slot_bits)
}

spec fn slot_in(field: Int, line_bits: Width, slots_with_line: Size) -> Int {
  max(field >> line_bits, field - ((slots_with_line << line_bits) - slots_with_line))
}

proof fn slot_reads_back(slot: Size, line: Size, line_bits: Width, slots_with_line: Size) {
  require line >> line_bits == 0

  spec line_values = (slots_with_line << line_bits) - slots_with_line
  claim slot
    == if slot < slots_with_line {
      slot_in((slot << line_bits) + line, line_bits, slots_with_line)
    } else {
      slot_in(slot + line_values, line_bits, slots_with_line)
    }

  cases line_bits
}

proof fn entry_fits(
  sector: u64,
  field: u64,
  size: u64,
  slot_bits: Width,
  size_bits: Width,
  width: Width,
) {
  require size_bits + slot_bits <= width, field >> slot_bits == 0, size >> size_bits == 0
  require sector >> (width - size_bits - slot_bits) == 0
  claim ((((sector <<% slot_bits) | field) <<% size_bits) | size) >> width == 0 by bits
}
