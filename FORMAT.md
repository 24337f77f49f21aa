# The image format
Numbers are unsigned and little-endian. An image is a header of 76 bytes, a body, and a checksum of 4. Both checksums are CRC-32, as in gzip.

| Offset | Bytes | Header's field |
|-:|-:|-|
| 0 | 8 | `volmap`, CR and LF |
| 8 | 8 | The format's version, which is 1 for a volume with no fill limit |
| 16 | 8 | The size of the body |
| 24 | 8 each | `block_count`, `sector_count`, `block_size` and `open_sectors` |
| 56 | 8 | How many sectors are in use |
| 64 | 8 | One more than the number of the last block that isn't zeros, or 0 if there's none |
| 72 | 4 | The checksum of the 72 bytes before it |

A volume with a fill limit is saved as version 2, which differs only in bytes 24 to 71.

| Offset | Bytes | Version 2's field |
|-:|-:|-|
| 24 | 6 each | The six numbers that version 1 has there, in the same order |
| 60 | 4 | `fill_limit`, from 1 to 99 |
| 64 | 8 | The used bytes |

The last checksum is of the first 72 bytes and then the body, so it leaves out the first checksum. Later versions may only change the meaning of bytes 24 to 71 and of the body. That's how an intact one can be told from a damaged one.

The body has a record for each block that isn't zeros. A sector's blocks are next to each other, and the sectors are saved in the order of their lowest blocks.

| Bytes | Record's field |
|-:|-|
| 1 | 1 if the block is the first of its sector, or 0 if it shares the sector of the one before |
| 4 | The block's number |
| 2 | One less than the size of the next field |
| That size | The block as it is, if the size is `block_size`, and otherwise its code |

A code is a series of tokens, each of which starts with a number in LEB128. `2 * n` is followed by n bytes of the block, and `2 * n + 1` by one byte that's repeated n times. "How it uses space" in README.md says which runs and blocks are coded, and no other choice is accepted. So an image's size is the used bytes, plus 1 for each fragment, 7 for each block that's stored as it is, and 80.
