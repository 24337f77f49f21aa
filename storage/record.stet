// How an image holds one block: a head, and then the bytes that the disk has for the block.
//
// The head has a byte that's 1 if the block is the first of its sector and 0 if it isn't, the
// block's number (4 bytes), and one less than its size (2 bytes), both little-endian.

pub const head_size = 7

pub fn put(edit out: List<u8>, starts_sector: Bool, block: Size, stored: [u8]) {
  proved require block < 1 << 32, 0 < stored.size <= 1 << 16

  out.push(u8(starts_sector))
  out.put_le32(u32(block))
  out.put_le16(u16(stored.size - 1))
  out.extend(stored)
}

pub data Head { starts_sector: Bool, block: Size, size: Size }

pub fn read_head(bytes: [u8; head_size]) -> Head? {
  if bytes[0] > 1 { return none }
  Head {
    starts_sector: bytes[0] == 1,
    block: bytes.load_le32(1),
    size: Int(bytes.load_le16(5)) + 1,
  }
}
