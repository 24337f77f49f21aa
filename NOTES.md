# Notes

## Open questions
- **Which sector counts should open a volume that edits have taken past its allowance?** The ticket refuses any count whose allowance is less than the used bytes, which would include the volume's own, and rule 8 says that its own always opens. Rule 8 wins there, and the ticket everywhere else. So the ticket's case 3, with 3,000 bytes on 1 sector and a limit of 30, opens with 1 sector, is refused with 2, and opens with 3 or more. Its least sector count is given as 3, so that every count from the least up opens. Should a count above its own always open too? The least would then be 1.

## Rules that must always hold
1. I read back exactly what I last wrote to a block, whatever has been overwritten or repacked since.
2. Reading a block takes at most one sector read.
3. A write that can't find room fails, and every block still reads as it did before.
4. A block that doesn't shrink is stored as it is, so no block ever costs me more than one sector.
5. The free space that I'm shown is true: overwritten contents don't count as used, and no sector is ever lost.
6. Repacking gives back the sectors that are mostly dead, and never leaves me with fewer free ones.
7. A fragment goes to the open sector that it fits most tightly.
8. A saved volume always opens again at its own size, with every block as it was, however full its disk.
9. No bytes make opening panic, and any volume that it gives me keeps every rule that a new one does.
10. Nothing that I overwrote or discarded is in an image.
11. Later releases open today's images.
12. A new listing never takes the used bytes past the allowance.
13. The limit never refuses an edit or a discard.

## Other rules
- Writing a block of zeros is the same as discarding it, so it succeeds on a full disk.
- Reading a block of zeros, or one in an open sector, takes no sector read.
- A sector is free as soon as its last live fragment dies, with no need to repack.
- Repacking treats bytes that were never filled as dead too. It may move some of a sector's fragments and still be unable to free it.
- A write that has to make room may read and write a sector for each fragment that it moves, even if it's then refused. With tiny fragments that can be hundreds.
- A volume has from 1 to 2^32 blocks, and as many sectors. An option out of its range is the caller's bug, and panics. So is such a count that's given for opening an image.
- An opened volume has no open sectors, so at first each block that isn't zeros takes a sector read. Its sectors may be in another order, so later writes may be placed differently than in the saved one.
- Saving doesn't count a read for an open sector, and leaves it open. A save that fails keeps the reads that it has counted.
- An image keeps which blocks share a sector, and in what order. That can depend on the sizes of earlier contents, but on nothing else about them.
- Damage outranks the other refusals. So an image is read to its end before it's refused for its version, or for counts that are too small.
- An image is damaged if it stores a block in any way but the one that a write would, even if that stands for the right bytes.
- Empty pieces of an image are passed over.
- The saved sector count is never too small, whether it's given or left out, and whatever the block count is. If not even 2^32 sectors would have the allowance for the used bytes, it's the only count that opens, and is given as the least.
- An image from before there were fill limits opens with a limit of 100. A volume with that limit is still saved in that format, so the release before this one can open it.
