import random

const block_count = 30
const sector_count = 8
const sector_size = 64

// Adds up each sector's live bytes from the map alone.
fn Store.live_by_sector(self) -> List<Int> {
  var live = List.filled(sector_count, 0)
  for block in 0..block_count {
    location = @map.get(block) else continue
    live[location.sector] += if location.size == sector_size {
      sector_size
    } else {
      location.size + 6
    }
  }

  live
}

fn Store.audit(self) {
  live = @live_by_sector()
  expect @ledger.free_sectors() == live.count(bytes => bytes == 0)
  expect @ledger.free_bytes == sector_count * sector_size - live.sum()
  for sector, bytes in live {
    if bytes > 0 { expect @ledger.room(sector) == sector_size - bytes }
  }

  expect @open.size <= @max_open and @open.all(sector => live[sector.number] > 0)
  expect Set.of(@open.map(sector => sector.number)).size == @open.size
}

test "the ledger always agrees with the map" (seed: u32, max_open: u8) {
  var store = Store.new(block_count, sector_count, sector_size, max_open % 4 + 1)
  var rng = random.new(seed)
  for _ in 0..300 {
    block = rng.below(block_count)
    match rng.below(10) {
      0 | 1 => store.remove(block)
      2 => {
        _ = store.repack(sector_count)
        expect store.live_by_sector().count(bytes => 0 < 2 * bytes < sector_size) <= 1
      }
      3 => _ = store.put(block, rng.bytes(sector_size))
      else => {
        size = rng.between(1, rng.between(1, store.max_fragment_size()))
        if not store.put(block, rng.bytes(size)) {
          expect store.live_by_sector().all(bytes => bytes + size + 6 > sector_size)
        }
      }
    }

    store.audit()
  }
}
