# Notes

## Rules that must always hold
1. I read back exactly what I last wrote to a block, whatever has been overwritten or repacked since.
2. Reading a block takes at most one sector read.
3. A write that can't find room fails, and every block still reads as it did before. It never fails for lack of room when moving one fragment would make room for it.
4. A block that doesn't shrink is stored as it is, so no block ever costs me more than one sector.
5. The free space that I'm shown is true: overwritten contents don't count as used, and no sector is ever lost.
6. Repacking gives back the sectors that are mostly dead, and never leaves me with fewer free ones.
7. A fragment goes to the open sector that it fits most tightly.
8. A new listing never takes the used bytes past the allowance, and the limit never refuses an edit or a discard.
9. A saved volume opens, in this release and every later one, on a disk of its own size or any larger one. Every block is as it was, however full the disk is.
10. Nothing that I overwrote or discarded is in an image.
11. Opening never panics, whatever the bytes are, and ends once my source has no more to give. Any volume that it gives me keeps every rule that a new one does.
12. README.md's example that keeps a volume in a file is safe to copy, with runs at once, from the very first.

## Other rules
- Writing a block of zeros is the same as discarding it.
- Reading a block of zeros takes no sector read.
- A sector is free as soon as its last live fragment dies, with no need to repack.
- Repacking may move some of a sector's fragments and still be unable to free it.
- If several single moves would make room, a write takes the first sector that has one: the block's own, and then each in turn from the roomiest. It moves the smallest fragment there that would do.
- A write that no single move makes room for may read and write a sector for each fragment that it moves, even if it's then refused. With tiny fragments that can be hundreds.
- A volume has from 1 to 2^32 blocks, and as many sectors.
- An opened volume has no open sectors, so at first each block that isn't zeros takes a sector read. Its sectors may be in another order, so later writes may be placed differently than in the saved one.
- Saving leaves the open sectors open. A save that fails keeps the reads that it has counted.
- An image keeps which blocks share a sector, and in what order. That can depend on the sizes of earlier contents, but on nothing else about them.
- Damage outranks the other refusals. So an image is read to its end before it's refused for its version, or for counts that are too small.
