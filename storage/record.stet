// How an image holds one block: a head, and then the bytes that the disk has for the block.
//
// The head has a byte that's 1 if the block is the first of its sector and 0 if it isn't, the
// block's number (4 bytes), and one less than its size (2 bytes), both little-endian.

part proofs/record

import ./packed_sector { Layout }

pub const head_size = 7

// Only the proof uses `layout`.
pub fn put(
  edit out: List<u8>,
  starts_sector: Bool,
  block: Size,
  stored: [u8],
  layout: ProofOnly<Layout>,
) {
  proved require block < 1 << 32, 0 < stored.size <= 1 << 16
  proved require stored == layout.stored(block), are_current(out, layout)
  claim never panics
  claim are_current(out, layout), out.size == old out.size + head_size + stored.size

  out.push(u8(starts_sector))
  out.put_le32(u32(block))
  out.put_le16(u16(stored.size - 1))
  out.extend(stored)
  spec added = out[(old out).size..]
  proof records_join(old out, added, layout)
}

pub data Head { starts_sector: Bool, block: Size, size: Size }

pub fn read_head(bytes: [u8; head_size]) -> Head? {
  if bytes[0] > 1 { return none }
  Head {
    starts_sector: bytes[0] == 1,
    block: bytes.load_le32(1),
    size: Int(bytes.load_le16(5)) + 1,
  }
}
