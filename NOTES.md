# Notes

## Rules that must always hold
1. I read back exactly what I last wrote to a block, whatever has been overwritten or repacked since.
2. Reading a block takes at most one sector read.
3. A write that can't find room fails, and every block still reads as it did before.
4. A block that doesn't shrink is stored as it is, so no block ever costs me more than one sector.
5. The free space that I'm shown is true: overwritten contents don't count as used, and no sector is ever lost.
6. Repacking gives back the sectors that are mostly dead, and never leaves me with fewer free ones.
7. A fragment goes to the open sector that it fits most tightly.
8. A saved volume opens on a disk of its own size or any larger one, with every block as it was, however full it is.
9. No bytes make opening panic, and any volume that it gives me keeps every rule that a new one does.
10. Nothing that I overwrote or discarded is in an image.
11. Later releases open today's images.
12. A new listing never takes the used bytes past the allowance.
13. The limit never refuses an edit or a discard.
14. README.md's example that keeps a volume in a file is safe to copy, with runs at once, from the very first.
15. Opening ends once my source has no more bytes to give.
16. A write is never refused for lack of room when moving one fragment would make room for it.

## Other rules
- Writing a block of zeros is the same as discarding it, so it succeeds on a full disk.
- Reading a block of zeros, or one in an open sector, takes no sector read.
- A sector is free as soon as its last live fragment dies, with no need to repack.
- Repacking treats bytes that were never filled as dead too. It may move some of a sector's fragments and still be unable to free it.
- If several single moves would make room, a write takes the first sector that has one: the block's own, and then each in turn from the roomiest. It moves the smallest fragment there that would do.
- A write that no single move makes room for may read and write a sector for each fragment that it moves, even if it's then refused. With tiny fragments that can be hundreds.
- A volume has from 1 to 2^32 blocks, and as many sectors. An option out of its range is the caller's bug, and panics. So is such a count that's given for opening an image.
- An opened volume has no open sectors, so at first each block that isn't zeros takes a sector read. Its sectors may be in another order, so later writes may be placed differently than in the saved one.
- Saving doesn't count a read for an open sector, and leaves it open. A save that fails keeps the reads that it has counted.
- An image keeps which blocks share a sector, and in what order. That can depend on the sizes of earlier contents, but on nothing else about them.
- Damage outranks the other refusals. So an image is read to its end before it's refused for its version, or for counts that are too small.
- An image is damaged if it stores a block in any way but the one that a write would, even if that stands for the right bytes.
- An image from before there were fill limits opens with a limit of 100. A volume with that limit is still saved in that format, so the release before this one can open it.
