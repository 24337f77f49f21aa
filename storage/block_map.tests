type Step = set(u8, u32, u16, u16) | clear(u8)

const block_count = 11

test "the block map behaves like a list of locations" (
  sector: u32,
  slot: u8,
  size: u16,
  steps: List<Step>,
) {
  largest = Location { sector, slot, size: Int(size) + 1 }
  var map = BlockMap.new(block_count, largest), model = List<Location?>.filled(block_count, none)
  for step in steps {
    match step {
      :set(block, a, b, c) => {
        location = Location {
          sector: a % (largest.sector + 1),
          slot: b % (largest.slot + 1),
          size: c % largest.size + 1,
        }

        map.set(block % block_count, location)
        model[block % block_count] = location
      }
      :clear(block) => {
        map.clear(block % block_count)
        model[block % block_count] = none
      }
    }

    for block, location in model { expect map.get(block) == location }
  }
}

// An odd width starts at every bit of a word within 64 entries.
test "the widest entries leave their neighbors alone" {
  ones = Location { sector: (1 << 32) - 1, slot: (1 << 14) - 1, size: (1 << 17) - 1 }
  var map = BlockMap.new(65, ones)
  expect map.entry_bits == 63
  for block in 0..65 { map.set(block, ones) }
  for cleared in 0..65 {
    map.clear(cleared)
    for block in 0..65 {
      expect map.get(block) == if block == cleared { none } else { ones }
    }

    map.set(cleared, ones)
  }
}

test "an entry takes only the bits that it needs" {
  map = BlockMap.new(6400, Location { sector: 1023, slot: 454, size: 4096 })
  expect map.memory_bytes() == 6400 * (10 + 9 + 13) / 8 + 8
}

test "every slot reads back at any offset, and the first few keep their line" {
  (size, slots_with_line) = each((1, 0), (64, 6), (100, 1), (512, 7), (4096, 6), (65_536, 6))
  var map = BlockMap.new(1, Location { sector: 5, slot: size / 7, size })
  for slot in 0..=size / 7 {
    for offset in [0, size / 3, size - 1] {
      map.set(0, Location { sector: 5, slot, size }, offset)
      expect map.get(0) == Location { sector: 5, slot, size }
      expect map.rough_offset(0) == if slot < slots_with_line { offset - offset % 64 } else { none }
    }
  }
}
