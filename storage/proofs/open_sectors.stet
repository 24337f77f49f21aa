// Why the store and the disk agree on which sectors are open.

part of store

// The store lists each of the disk's open sectors once, and they're all in use.
spec fn is_tracked(open: [OpenSector], on_disk: SpecSet<Int>, live: [Size]) -> Bool {
  opaque
  (every sector in open {
    on_disk.has(sector.number) and (live.get(sector.number) else 0) > 0
  })
    and (every number in 0..live.size {
      if on_disk.has(number) { is_listed(open, number) }
    })
    and every j in 0..open.size {
      every i in 0..j { open[i].number != open[j].number }
    }
}

spec fn is_listed(open: [OpenSector], number: Int) -> Bool {
  open.any(sector => sector.number == number)
}

proof fn Store.open_is_tracked(self) {
  require is_tracked(@open, @disk.open_sectors, @ledger.live)
  claim every sector in @open {
    @disk.is_open(sector.number) and @ledger.is_in_use(sector.number)
  }

  claim every number in 0..@ledger.live.size { @disk.is_open(number) == is_listed(@open, number) }
}

// However many sectors the disk has, no more are open than the store allows.
pub proof fn Store.few_are_open(self) {
  require @is_valid()
  claim @open_count() <= @max_open

  open = range_list(0, @ledger.live.size).filter(sector => @disk.is_open(sector))
  @open_is_tracked()
  pigeonhole_in_range(
    open,
    number => @open.find_where(sector => sector.number == number) else 0,
    0,
    @open.size,
  )
}
