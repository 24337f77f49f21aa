# volmap
A block volume that compresses each block, and packs the fragments into the sectors of a simulated disk. SPEC.md describes it, and NOTES.md has its rules.
