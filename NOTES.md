# Notes

## Open questions
- **Should the coder also shrink repeated phrases?** SPEC.md speaks of "repeated text", but asks for "a simple run coder". It codes runs of one byte, so padding, indents and ruled lines shrink, and a sentence that appears twice doesn't.
- **How hard should a write look for room?** SPEC.md doesn't say. It drains up to three sectors, which bounds its work. So on small, overfull disks with random writes, about 1 refusal in 400 would succeed if it were tried again at once, and a few in a million would have if a repack had come first. Looking further would refuse fewer writes, but make each refusal slower.
- **Should a volume outlive its program?** SPEC.md has a simulated disk, and says nothing of restarts or disk faults. So the disk and the map are in memory, the disk never fails, and a volume can't be saved or reopened.
- **Must the simulated disk copy whole sectors?** SPEC.md only counts sector reads. So the disk lends a sector's bytes where they lie, and counts the reads and writes that a volume with a buffer for each open sector, and one for the sector that it's draining, would make. A real disk would need those buffers.

## Rules that must always hold
1. I read back exactly what I last wrote to a block, whatever has been overwritten or repacked since.
2. Reading a block takes at most one sector read.
3. A write that can't find room fails, and every block still reads as it did before.
4. A block that doesn't shrink is stored as it is, so no block ever costs me more than one sector.
5. The free space that I'm shown is true: overwritten contents don't count as used, and no sector is ever lost.
6. Repacking gives back the sectors that are mostly dead, and never leaves me with fewer free ones.
7. A fragment goes to the open sector that it fits most tightly.

## Other rules
- Writing a block of zeros is the same as discarding it, so it succeeds on a full disk.
- Reading a block of zeros, or one in an open sector, takes no sector read.
- A sector is free as soon as its last live fragment dies, with no need to repack.
- Repacking treats bytes that were never filled as dead too. It may move some of a sector's fragments and still be unable to free it.
- A write that has to make room may read and write a sector for each fragment that it moves, even if it's then refused. With tiny fragments that can be hundreds.
- A volume has from 1 to 2^32 blocks, and as many sectors. An option out of its range is the caller's bug, and panics.
