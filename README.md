# volmap
A block volume that compresses each block with a run coder, and packs the fragments into the sectors of a simulated disk. It suits pages that are mostly padding. Reading a block takes at most one sector read, however often it has been overwritten.

Add it to a program with `stet add DIR local/volmap`, where DIR is this folder.

```stet
import local/volmap { NoRoom, Options, Volume }

fn main() {
  // 1,000 blocks of 4,096 bytes, on a disk with a tenth as many sectors.
  var volume = Volume.new(Options { block_count: 1000, sector_count: 100 })

  volume.write(7, "Bicycle, hardly used".pad_end(4096)) catch NoRoom(refusal) {
    Log.line("the listing wasn't changed: {refusal}")
  }

  Console.print(volume.read(7).utf8_lossy().trim())     // Bicycle, hardly used
  Console.print("{volume.space().used_bytes} bytes")    // 30 bytes
}
```

| Call | What it does |
|-|-|
| `Volume.new(options)` | Makes a volume of `block_count` blocks, all zeros, on a disk of `sector_count` sectors. Both have `block_size` bytes (4,096 by default, and up to 65,536). `open_sectors` is 8 by default. |
| `write(block, contents)` | Replaces a whole block. If it fails with `NoRoom`, every block reads as it did before. |
| `read(block)`, `read_into(block, edit out)` | Returns a block, or copies it into your buffer. |
| `discard(block)` | Sets a block to zeros, which take no space. |
| `repack(max_sectors)` | Frees sectors that are less than half live, and returns how many. The limit is optional. |
| `space()` | Returns `used_bytes`, `free_bytes` and `free_sectors`. |
| `sector_reads()`, `sector_writes()`, `map_bytes()` | Say how much the disk has been used, and how large the map is. |

A block number outside the volume fails with `NoSuchBlock`, and contents or a buffer of another size with `WrongSize`. The disk and the map are in memory, and last only as long as the Volume. A new volume asks for its map and up to 9 bytes for each sector. A sector's own bytes take memory from when it's first used, and keep it when it's freed. So a disk can be larger than memory, but the program ends if the sectors that it has used outgrow that.

## The demo
`stet run demo/main.stet` posts 1,000 listings, sells most of them, repacks, and then fills the disk.

    Posted: 178,350 bytes free, 39 whole sectors
    Sold three in four: 637,320 bytes free, 34 whole sectors
    Repacked 120 sectors: 637,320 bytes free, 154 whole sectors
    Listing 162 was refused: no sector has room for 4096 bytes (2142 are free on the whole disk)
    It still says: Sold.

## How it uses space
- **A fragment** is a block's code. Each run of four or more equal bytes becomes a header and one byte, and the bytes between runs are kept, after a header of their own. A header takes 1 byte for a length under 64, 2 under 8,192, and otherwise 3. The fragment's slot takes 6 more. If all that wouldn't be less than a sector, the block is stored as it is.
- **Open sectors** are filled where they lie, as on a memory-mapped disk, and a fragment goes to the one that it fits most tightly. If it fits none, a free sector is opened, or else the one with the most room is reopened without its dead fragments. If too many would be open, the fullest is closed. Reopening a sector counts as one read, and closing one as one write.
- **Free space** is exact. `free_bytes` is all that the current contents and their slots don't take, so it includes what overwrites have left dead. `free_sectors` are wholly empty, and at least that many more writes will succeed.
- **When no sector has room,** a write moves fragments out of up to three likely sectors before it gives up, so repacking first seldom helps. It can fail with bytes still free, since a block can't span sectors and the search doesn't try every arrangement. Its moves stay, so a second try now and then succeeds. An overwrite that takes no more room than the old contents always succeeds.

## Speed
Build a benchmark with `stet build FILE -o tmp/bench`, and run that. These times are from one core of a shared x86-64 server, and vary by a fifth or more from run to run.

- **bench/ads_site.stet** writes 500,000 listing pages, and then makes 10 million random calls, of which 70% are reads. That took about 8 s on a disk that's 60% full, and 9 s on one that's 90% full. The peak was 978 MB, of which 965 MB is the simulated disk.
- **test/bench.stet** stores 1 GiB of pages that shrink to a fifth. A write took about 0.9 µs and a random read 0.5 µs, and the map had 40 bits for each block. A smaller disk was 99% full at its first refusal. Overwrites kept it 97% full, and took about 1.5 µs each.
- **bench/odd_loads.stet** times loads of other kinds, such as tiny volumes, noise and an overfull disk.

## What's proved
These hold for all options, contents and orders of calls, and are proved of the tuned code that ships. The claims are on the calls in volmap.stet, and their reasons are in storage/proofs/.

- **A block reads back as it was last written,** or as zeros if it's new or discarded. Reading, repacking and writing other blocks don't change it. That includes decoding undoing coding, whatever was in the buffer and whatever padding a read guessed.
- **A write that fails leaves every block as it was.** With a wrong block number or size, it changes nothing at all.
- **A read looks at one closed sector at most.** The disk counts each such look, and a read adds at most one to the count. Code that takes a sector's bytes in any other way has to prove that the sector is open, or is the one being drained. A read opens no sector, and no call leaves more than `open_sectors` open.
- **A block that doesn't shrink is stored as it is.** Each block either takes less than a sector with its slot, or has its own bytes in one sector.
- **`space()` is true.** `used_bytes` is what the blocks in the map and their slots add up to, `free_bytes` is the rest of the disk, and `free_sectors` is the number that have no block.
- **A valid write is refused only with `NoRoom`,** when no sector had room for its `needed_bytes`, and none has after its moves. Dead bytes and the block's old contents count as room. A write uses up at most one free sector, and zeros always fit.
- **A written fragment goes to the open sector that it fits most tightly,** counting the room that its old contents give up. A sector that held nothing else is freed, and doesn't compete.
- **Repacking adds exactly as many free sectors as it returns.** Unless it stops at its limit, it leaves at most one sector in use that's less than half live.
- **Making a volume, reading, writing, discarding and repacking always end, and never panic,** unless the count of sector reads or writes passes 2^56. A read is refused only for a wrong block number or buffer size. No bytes can make the run decoder panic.

The proofs don't cover running out of memory, or speed. They take storage/disk.stet as the whole of the disk, so a new method there that lent bytes without counting them or asking for that proof wouldn't be noticed. A prefetch is a hint to the processor that returns nothing, and isn't counted as a look.

## What's only tested
- **How much a block shrinks.** The code is proved to stand for the block, but not to be any shorter than it. That it's the one described above, and so what `needed_bytes` is, is compared with a plain coder.
- **How hard a write tries.** When no sector has room, a plain version of the store predicts whether moving fragments makes enough.
- **Which sectors are used and kept open.** The same plain version predicts the number of free sectors, through best fit for the fragments that are moved, and the exact counts of sector reads and writes.
- **Damaged codes,** which a volume never has, are decoded or refused as a plain decoder does it.
- **Memory.** That's the map's size, and that the rest follows what's stored and not the disk's size.

The tests also run volumes beside a plain list of blocks, and test/bench.stet checks every block of a full-sized one.
