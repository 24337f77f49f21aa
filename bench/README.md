# Benchmarks
Build a benchmark with `stet build FILE -o tmp/bench`, and run that. These times are from one core of a shared x86-64 server, and vary by a fifth or more from run to run.

- **bench/ads_site.stet** writes 500,000 listing pages, and then makes 10 million random calls, of which 70% are reads. That took about 8 s on a disk that's 60% full, and 9 s on one that's 90% full. The peak was 978 MB, of which 965 MB is the simulated disk.
- **bench/images.stet** saves 500,000 of those pages, from a disk that's 90% full, as an image of 595 MB. Saving took about 0.13 s, or 0.4 s to a file with its sync. Opening took about 0.35 s, from a file that the system had cached. The peak was 658 MB, which is one volume's. Saving walks the map, which took 10 s for a volume of 2^32 blocks.
- **test/bench.stet** stores 1 GiB of pages that shrink to a fifth. A write took about 0.9 µs and a random read 0.5 µs, and the map had 40 bits for each block. A smaller disk was 99% full at its first refusal. Overwrites kept it 97% full, and took about 1.5 µs each.
- **bench/full_disk.stet** writes to disks of 150,000 sectors that have none free. With pages of one size, the first refusal took up to 40 ms, and the rest under 1 µs each. With texts of 200 to 4,000 and no limit, an edit averaged 4 µs, and a refusal 35 µs and 5 sector reads. The slowest took about 1 ms.
- **bench/odd_loads.stet** times loads of other kinds, such as tiny volumes, noise and an overfull disk.

## What the search for room can cost
Reads, and writes that need no move, don't search. bench/full_disk.stet's times don't hold for pages that are close in size, and the package's README.md has figures for those under "Limits".

- **At worst, one write reads every sector,** which took about 30 ms for 150,000 sectors, 0.3 s for 2 million, and longer with tiny fragments. The first search on a new or opened volume can do that, even if the write then succeeds. A search only reads sectors with enough room that a move could do, and stops at the first that does.
- **Later ones usually read a few.** A search keeps a note of each sector that it rules out, and only reads it again if it changes or the note leaves it a chance. The notes take up to 17 more bytes for each of the disk's sectors, from when the first is made, and aren't saved. Passing over the ruled-out sectors takes no reads, but its time can grow with the disk.
- **The worst case can come back** if many sectors have room to spare, and fragments of three or more sizes that are far apart. Each time that the most room in any sector goes past one of the middle sizes, they may all be read again.
