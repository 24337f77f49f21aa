// Records where each block is stored, in as few bits as the disk's shape allows.
//
// The entries lie end to end, with no padding. From its lowest bit, each has a size, a slot and a
// sector. A size of 0 means that the block isn't stored.
//
// The slot's field has more values than there are slots. The first few slots use the spare ones to
// say which cache line their fragment starts in, so that a read can fetch it along with the slot.

part proofs/block_map

import ./cache

// The size is kept here so that an overwrite can account for the old contents without reading them.
pub data Location { sector: Size, slot: Size, size: Size }

// The part of a location that compacting a sector doesn't change.
pub data Home { sector: Size, size: Size }

type Width = Int where 0 <= it < 64

pub type BlockMap {
  pub readonly block_count: Size,
  words: List<u64>,
  size_bits: Width,
  slot_bits: Width,
  entry_bits: Width,

  // A slot below `slots_with_line` is stored above a line. The others follow, at the first value
  // that those leave unused.
  line_bits: Width,
  slots_with_line: Size,

  // For claims: what it was made for, each block's location, and each entry as a number.
  pub readonly largest: ProofOnly<Location>,
  pub readonly locations: ProofOnly<List<Location?>>,
  entries: ProofOnly<List<u64>>,
}
  // The fields are wide enough for `largest`, and the words hold the locations.
  claim @locations.size == @block_count, @entries.size == @block_count
  claim @size_bits + @slot_bits <= @entry_bits
  claim @block_count <= 1 << 32,
    @block_count * @entry_bits + 64 <= 64 * @words.size,
    @entry_bits > 0
  claim 0 < @line_bits <= 11,
    @slots_with_line <= 1 << 16,
    @slot_bits <= 16,
    @size_bits <= 17,
    @entry_bits - @size_bits - @slot_bits <= 32
  claim @largest.size >> @size_bits == 0,
    @largest.sector >> (@entry_bits - @size_bits - @slot_bits) == 0
  claim (@largest.size - 1) / cache.line_size < 1 << @line_bits,
    @slots_with_line <= @largest.slot + 1
  claim @largest.slot + (@slots_with_line << @line_bits) - @slots_with_line < 1 << @slot_bits
  claim every location in @locations { location?.size != 0 }
  claim every block, entry in @entries { is_entry(@words, @entry_bits, block, entry) }
  claim every block, entry in @entries {
    stands_for(entry, @locations[block], @size_bits, @slot_bits, @line_bits, @slots_with_line)
  }

// Makes an empty map, for locations whose fields are no greater than those of `largest`.
pub fn BlockMap.new(block_count: Size, largest: Location) -> BlockMap {
  proved require block_count <= 1 << 32,
    largest.sector < 1 << 32,
    largest.slot < 1 << 14,
    0 < largest.size < 1 << 17
  claim result.block_count == block_count, result.largest == largest
  claim every location in result.locations { location is none }

  size_bits = u64(largest.size).bit_width()
  slot_bits = u64(largest.slot).bit_width()
  entry_bits = size_bits + slot_bits + u64(largest.sector).bit_width()

  // With a spare word at the end, every entry can be treated as if it crossed into a second word.
  words = List.filled((block_count * entry_bits).ceil_div(64) + 1, u64(0))

  line_bits = max(u64((largest.size - 1) / cache.line_size).bit_width(), 1)
  spare_values = (1 << slot_bits) - (largest.slot + 1)
  slots_with_line = min(spare_values / ((1 << line_bits) - 1), largest.slot + 1)
  spec blocks = range_list(0, block_count)
  BlockMap {
    block_count,
    words,
    size_bits,
    slot_bits,
    entry_bits,
    line_bits,
    slots_with_line,
    largest: proof_only(largest),
    locations: proof_only(blocks.map(_ => none)),
    entries: proof_only(blocks.map(_ => u64(0))),
  }
}

pub spec fn BlockMap.homes(self) -> [Home?] {
  opaque

  claim result.size == @locations.size
  claim every block, location in @locations { result[block] == home_of(location) }

  @locations.map(location => home_of(location))
}

pub spec fn BlockMap.has_bits_for(self, location: Location, offset: Int) -> Bool {
  location.sector <= @largest.sector
    and location.slot <= @largest.slot
    and location.size <= @largest.size
    and offset < @largest.size
}

pub spec fn home_of(location: Location?) -> Home? {
  some(Location { sector, size, .. }) = location else return none
  Home { sector, size }
}

pub fn BlockMap.memory_bytes(self) -> Size { 8 * @words.size }

pub inline fn BlockMap.get(self, block: Size) -> Location? {
  proved require block < @block_count
  claim never panics
  claim result == @locations[block]

  entry = @entry(block)
  if entry == 0 { return none }

  field = @slot_field(entry)
  Location {
    sector: Int(entry >> (@size_bits + @slot_bits)),
    slot: max(field >> @line_bits, field - @line_values()),
    size: Int(entry & low_bits(@size_bits)),
  }
}

// Returns the offset of the cache line that a stored block's bytes start in, if there was room to
// record it.
pub inline fn BlockMap.rough_offset(self, block: Size) -> Size? {
  proved require block < @block_count
  claim never panics
  claim if result is some(offset) { offset < 1 << 17 }

  field = @slot_field(@entry(block))
  if field >> @line_bits >= @slots_with_line { return none }
  cache.line_size * (field & Int(low_bits(@line_bits)))
}

// `offset` is where the block's bytes start in the sector.
pub fn BlockMap.set(edit self, block: Size, location: Location, offset: Size = 0) {
  require block < @block_count, location.size > 0, location.size >> @size_bits == 0
  require (offset / cache.line_size) >> @line_bits == 0
  proved require @has_bits_for(location, offset)
  claim never panics
  claim @locations == (old @locations).with_item_at(block, location)
  claim @homes() == (old self).homes().with_item_at(block, home_of(location))

  field = if location.slot < @slots_with_line {
    (location.slot << @line_bits) | (offset / cache.line_size)
  } else {
    location.slot + @line_values()
  }

  if field >> @slot_bits != 0 { panic("the map has no room for slot {location.slot}") }
  place = (u64(location.sector) << @slot_bits) | u64(field)
  entry = (place << @size_bits) | u64(location.size)
  proof fields_read_back(
    u64(location.sector),
    u64(field),
    u64(location.size),
    @slot_bits,
    @size_bits,
  )
  proof entry_fits(
    u64(location.sector),
    u64(field),
    u64(location.size),
    @slot_bits,
    @size_bits,
    @entry_bits,
  )
  proof slot_reads_back(location.slot, offset / cache.line_size, @line_bits, @slots_with_line)
  @set_entry(block, entry, proof_only(location))
}

pub fn BlockMap.prefetch(self, block: Size) { @words.prefetch(block * @entry_bits / 64) }

pub fn BlockMap.clear(edit self, block: Size) {
  proved require block < @block_count
  claim never panics
  claim @locations == (old @locations).with_item_at(block, none)
  claim @homes() == (old self).homes().with_item_at(block, none)

  @set_entry(block, 0, proof_only(none))
}

inline fn BlockMap.slot_field(self, entry: u64) -> Size {
  Int((entry >> @size_bits) & low_bits(@slot_bits))
}

// How many of the field's spare values are in use.
inline fn BlockMap.line_values(self) -> Size { (@slots_with_line << @line_bits) - @slots_with_line }

inline fn BlockMap.entry(self, block: Size) -> u64 {
  proved require block < @block_count
  claim never panics
  claim result == @entries[block], result >> @entry_bits == 0

  first_bit = block * @entry_bits
  (word, shift) = (first_bit / 64, first_bit % 64)

  // The second shift is in two steps, since it comes to 64 when the entry starts a word.
  bits = (@words[word] >> shift) | ((@words[word + 1] <<% 1) <<% (63 - shift))

  proof entry_is_unique(@words, @entry_bits, block, bits & low_bits(@entry_bits), @entries[block])
  bits & low_bits(@entry_bits)
}

fn BlockMap.set_entry(edit self, block: Size, entry: u64, location: ProofOnly<Location?>) {
  require entry >> @entry_bits == 0
  proved require block < @block_count, location?.size != 0
  proved require stands_for(entry, location, @size_bits, @slot_bits, @line_bits, @slots_with_line)
  claim never panics
  claim @locations == (old @locations).with_item_at(block, location)

  first_bit = block * @entry_bits
  (word, shift) = (first_bit / 64, first_bit % 64)
  changed = @entry(block) ^ entry
  spec was = @words
  @words[word] ^= changed <<% shift
  @words[word + 1] ^= (changed >> 1) >> (63 - shift)

  proof change_replaces_entry(was, @words, @entry_bits, block, @entries[block], entry)
  prove every other, kept in @entries {
    other == block or is_entry(@words, @entry_bits, other, kept)
  } by {
    if other != block {
      other_entry_stays(was, @words, @entry_bits, block, entry, other, kept)
    }
  }

  @entries = proof_only(@entries.with_item_at(block, entry))
  @locations = proof_only(@locations.with_item_at(block, location))
}

fn low_bits(width: Width) -> u64 { (u64(1) << width) - 1 }
