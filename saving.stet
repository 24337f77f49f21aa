// Saves a volume as an image: a header, a record for each block that isn't zeros, and a checksum.

part of volmap

import ./storage/record

// Records are handed over once there are this many bytes of them.
const piece_size = 1 << 16

// Passes the volume's image to `add`, in pieces of at most 1 MiB. If `add` fails, so does this, and
// the volume is unharmed.
pub fn Volume.save<E>(edit self, add: fn([u8]) fails E) fails E {
  claim @keeps_all(old self), @space() == (old self).space()
  claim @sector_writes() == (old self).sector_writes()
  claim @sector_reads() - (old self).sector_reads() <= @options.sector_count - @space().free_sectors
  claim before hand_over(records, _, _) {
    (old @store).are_current(records) and records.size <= 1 << 20
  }

  header = @header()
  start = header.encode()
  add(start)

  var checksum = header_checksum(start), records = List<u8>(), is_saved = List<Bool>()
  for block in 0..header.blocks_end {
    invariant @store.are_current(records), records.size < piece_size
    invariant @sector_reads() - (old self).sector_reads() <= is_saved.count(it => it)
    invariant is_saved.count(it => it) <= @options.sector_count - @store.ledger.free_count()

    // Only sectors in use are marked, which is what bounds the reads.
    invariant every sector, it in is_saved {
      if it { @store.ledger.is_in_use(sector) }
    }

    sector = @store.map.get(block)?.sector else continue
    is_saved.grow_to(sector + 1, false)
    if is_saved[sector] { continue }

    proof @store.block_is_charged(block)
    is_saved[sector] = true
    proof few_are_marked(is_saved, @store.ledger.live)
    @store.save_sector_of(block, edit records)
    if records.size >= piece_size { hand_over(edit records, edit checksum, add) }
  }

  if not records.is_empty() { hand_over(edit records, edit checksum, add) }
  add(checksum.le_bytes())
}

// Records must only leave through here, since the claim on `save` sees no other call of `add`.
fn hand_over<E>(edit records: List<u8>, edit checksum: u32, add: fn([u8]) fails E) fails E {
  add(records)
  checksum = crc.crc32(checksum, records)
  records.clear()
}

// It goes by the map and the ledger, and reads no sector.
fn Volume.header(self) -> Header {
  claim never panics
  claim result.options == @options

  var body_size: u64 = 0, blocks_end: Size = 0
  for block in 0..@options.block_count {
    invariant body_size <= block * (1 << 17)

    location = @store.map.get(block) else continue
    proof @store.block_is_charged(block)
    body_size += u64(record.head_size + location.size)
    blocks_end = block + 1
  }

  sectors_in_use = @options.sector_count - @space().free_sectors
  used_bytes = @space().used_bytes
  Header { body_size, options: @options, sectors_in_use, blocks_end, used_bytes }
}
