// Why a series of records has nothing in it but what's stored now.

part of record

// Whether these bytes are nothing but records, each with what the layout has for its block.
pub spec fn are_current(records: [u8], layout: Layout) -> Bool {
  opaque

  decreases records.size

  if records.size < head_size { return records.is_empty() }
  end = head_size + size_in(records)
  records.slice(head_size, end) == layout.stored(block_in(records))
    and are_current(records[end..], layout)
}

spec fn block_in(record: [u8]) -> Int {
  require record.size >= head_size

  record[1] + 256 * (record[2] + 256 * (record[3] + 256 * record[4]))
}

spec fn size_in(record: [u8]) -> Int {
  require record.size >= head_size

  record[5] + 256 * record[6] + 1
}

proof fn records_join(first: [u8], second: [u8], layout: Layout) {
  require are_current(first, layout), are_current(second, layout)
  decreases first.size
  claim are_current(first + second, layout)

  if first.size >= head_size {
    records_join(first[head_size + size_in(first)..], second, layout)
  }
}
