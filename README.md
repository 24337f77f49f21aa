# volmap
A block volume that compresses each block with a run coder, and packs the fragments into the sectors of a simulated disk. It suits pages that are mostly padding. Reading a block takes at most one sector read, however often it has been overwritten.

Add it to a program with `stet add DIR local/volmap`, where DIR is this folder.

```stet
import local/volmap { NoRoom, Options, Volume }

fn main() {
  // 1,000 blocks of 4,096 bytes, on a disk with a tenth as many sectors.
  var volume = Volume.new(Options { block_count: 1000, sector_count: 100 })

  volume.write(7, "Bicycle, hardly used".pad_end(4096)) catch NoRoom(refusal) {
    Log.line("the listing wasn't changed: {refusal}")
  }

  Console.print(volume.read(7).utf8_lossy().trim())     // Bicycle, hardly used
  Console.print("{volume.space().used_bytes} bytes")    // 30 bytes
}
```

| Call | What it does |
|-|-|
| `Volume.new(options)` | Makes a volume of `block_count` blocks, all zeros, on a disk of `sector_count` sectors. Both have `block_size` bytes (4,096 by default, and up to 65,536). `open_sectors` is 8 by default, and `fill_limit` is 100. |
| `write(block, contents)` | Replaces a whole block. If it fails with `OverLimit` or `NoRoom`, every block reads as it did before. |
| `read(block)`, `read_into(block, edit out)` | Returns a block, or copies it into your buffer. |
| `discard(block)` | Sets a block to zeros, which take no space. |
| `repack(max_sectors)` | Frees sectors that are less than half live, and returns how many. The limit is optional. |
| `space()` | Returns `used_bytes`, `free_bytes` and `free_sectors`. |
| `sector_reads()`, `sector_writes()`, `map_bytes()` | Say how much the disk has been used, and how large the map is. |
| `save(add)` | Passes the volume's image to your function, in pieces of at most 1 MiB. |
| `Volume.open(source, sector_count, block_count)` | Makes a volume from an image, whose pieces your function returns, and then none. Each count is optional. |
| `ImageInfo.read(start)` | Returns `options`, `least_sector_count` and `least_block_count`, given an image's first 256 bytes. |

A block number outside the volume fails with `NoSuchBlock`, and contents or a buffer of another size with `WrongSize`. The disk and the map are in memory, so a volume outlives its program only as an image. A new volume asks for its map and up to 9 bytes for each sector. A sector's own bytes take memory from when it's first used, and keep it when it's freed. So a disk can be larger than memory, but the program ends if the sectors that it has used outgrow that.

## The fill limit
To stop taking new listings before the disk is full, give a `fill_limit`, as in `Options { block_count: 1000, sector_count: 100, fill_limit: 87 }`. It's a whole percentage from 1 to 100, and 100 means no limit. The *allowance* is that percentage of the disk's bytes, rounded down.

- **A new listing** is a write of anything but zeros to a block that's now zeros. If it would leave more used bytes than the allowance, it fails with `OverLimit { needed_bytes, left_bytes }`, where `left_bytes` is what's left of the allowance, or 0. That changes nothing, and reads and writes no sector. It ranks after `NoSuchBlock` and `WrongSize`, and before `NoRoom`, which a listing within the allowance can still get.
- **Edits and discards** are never refused by the limit, so edits may pass the allowance.
- **An image keeps the limit,** and the opened volume applies it to the disk that it has then.
- **A volume opens on a disk of its own size or any larger one,** even if edits have passed the allowance. A smaller disk has to have the sectors in use, and an allowance that covers the used bytes. `least_sector_count` is the smallest count that opens.

### Choosing a limit
**The limit counts only bytes, so it may keep no room for edits.** It holds no sector back, and a block can't span sectors. With 100 sectors and a limit of 87, texts of 1,400 bytes go two to a sector, and 200 of them take every sector at 69% full. The limit never acts, and all 200 edits to texts of 2,700 then get `NoRoom`.

For large pages, choose the limit by how many listings it lets in.

1. Find the fewest bytes that a page takes, and the most that one will take after any edit. That's `used_bytes` for a volume with just that page. Those texts take 1,411 and 2,711.
2. Work out how many of the largest fit in a sector, rounding down. Here that's 1.
3. Set the limit to at most 100 × that number × the fewest bytes ÷ `block_size`, rounded down. Here that's 34, which lets in 98 listings. If the texts only grew to 2,000 bytes, two would fit, and it would be 68.

Every listing could then grow to the largest size, so no edit between those sizes is refused. If the answer is under 1, no limit can promise that. The rule allows for the worst case, and pages of mixed sizes can usually have a much higher limit, since small ones fill the gaps. Try one on your own pages and edits, and be ready for `NoRoom`.

## Saving and opening
The package touches no files. This program, which is demo/keep.stet, keeps its volume in one, and posts one more listing each time that it's run.

```stet
import io
import local/volmap { Options, Volume }

const path: Path = "listings.image"

fn load() -> Volume {
  // Only a missing file means a new site. Any other failure ends the run, and the file is kept.
  file = io.open(path) catch io.Error { reason: :missing, .. } {
    return Volume.new(Options { block_count: 1000, sector_count: 100 })
  }

  var at: Size = 0
  Volume.open(() => file.next_at(edit at))
}

fn main() {
  // Runs take turns, from before they load until they've saved. Never lock the image itself.
  _lock = io.lock("listings.lock")

  var volume = load(), block = 0
  while volume.read(block)[0] != 0 { block += 1 }
  volume.write(block, "Bicycle, hardly used".pad_end(4096))

  // After a failure or a power cut, the file has the old image or the new one, and never a part.
  io.save_with(path, add => volume.save(add))
  Console.print("Posted listing {block}")
}
```

It's safe with runs at once, from the very first. Without the lock, each would save over the others. The lock needs a file of its own, which stays empty and shouldn't be removed while a run is going. Locking the image would create an empty one, which opens as `Damaged`, and each save would replace the file that was locked.

- **Saving** works on a full disk, and changes no block. It reads each closed sector in use once, and writes none. The image has nothing that was overwritten or discarded.
- **Opening** gives the same blocks and space figures, with counts of 0 reads and 0 writes. To resize, write `Volume.open(source, sector_count: 200, block_count: 5000)`. Blocks that shared a sector still do, so the used bytes and the number of sectors in use stay as they were. Repack before you save if you want that number to be smaller.
- **An image ends** when your source returns none, or 1,000 empty pieces in a row. The source isn't asked again after that. Fewer empty pieces are passed over, so a source that has to wait for its bytes should wait, and not return empty ones meanwhile.
- **If your function fails,** either call fails with your own failure. Neither holds the whole image.

| Opening fails with | When |
|-|-|
| `Damaged` | The bytes aren't an image, or are one that was cut short, added to or changed, or that no volume could have saved. |
| `UnknownVersion { version }` | The image is intact, but has a format that this release doesn't know. |
| `TooSmall { least_sector_count, least_block_count }` | The image is intact, but a count that you gave is less than one of these. Neither is ever above the saved count. |

`ImageInfo.read` fails with the first two, going by the header alone. A checksum doesn't stop a forger, who can ask for a volume too large for your memory, and so end your program. If you don't trust an image, check its options with `ImageInfo.read` first. Giving both counts isn't enough, since the image still sets `block_size` and `open_sectors`.

### The format
Numbers are unsigned and little-endian. An image is a header of 76 bytes, a body, and a checksum of 4. Both checksums are CRC-32, as in gzip.

| Offset | Bytes | Header's field |
|-:|-:|-|
| 0 | 8 | `volmap`, CR and LF |
| 8 | 8 | The format's version, which is 1 for a volume with no fill limit |
| 16 | 8 | The size of the body |
| 24 | 8 each | `block_count`, `sector_count`, `block_size` and `open_sectors` |
| 56 | 8 | How many sectors are in use |
| 64 | 8 | One more than the number of the last block that isn't zeros, or 0 if there's none |
| 72 | 4 | The checksum of the 72 bytes before it |

A volume with a fill limit is saved as version 2, which differs only in bytes 24 to 71.

| Offset | Bytes | Version 2's field |
|-:|-:|-|
| 24 | 6 each | The six numbers that version 1 has there, in the same order |
| 60 | 4 | `fill_limit`, from 1 to 99 |
| 64 | 8 | The used bytes |

The last checksum is of the first 72 bytes and then the body, so it leaves out the first checksum. Later versions may only change the meaning of bytes 24 to 71 and of the body. That's how an intact one can be told from a damaged one.

The body has a record for each block that isn't zeros. A sector's blocks are next to each other, and the sectors are saved in the order of their lowest blocks.

| Bytes | Record's field |
|-:|-|
| 1 | 1 if the block is the first of its sector, or 0 if it shares the sector of the one before |
| 4 | The block's number |
| 2 | One less than the size of the next field |
| That size | The block as it is, if the size is `block_size`, and otherwise its code |

A code is a series of tokens, each of which starts with a number in LEB128. `2 * n` is followed by n bytes of the block, and `2 * n + 1` by one byte that's repeated n times. "How it uses space" says which runs and blocks are coded, and no other choice is accepted. So an image's size is the used bytes, plus 1 for each fragment, 7 for each block that's stored as it is, and 80.

## The demo
`stet run demo/main.stet` posts 1,000 listings, sells most of them, repacks, and then fills the disk.

    Posted: 178,350 bytes free, 39 whole sectors
    Sold three in four: 637,320 bytes free, 34 whole sectors
    Repacked 120 sectors: 637,320 bytes free, 154 whole sectors
    Listing 162 was refused: no sector has room for 4096 bytes (2142 are free on the whole disk)
    It still says: Sold.

## How it uses space
- **A fragment** is a block's code. Each run of four or more equal bytes becomes a header and one byte, and the bytes between runs are kept, after a header of their own. A header takes 1 byte for a length under 64, 2 under 8,192, and otherwise 3. The fragment's slot takes 6 more. If all that wouldn't be less than a sector, the block is stored as it is.
- **Open sectors** are filled where they lie, as on a memory-mapped disk, and a fragment goes to the one that it fits most tightly. If it fits none, a free sector is opened, or else the one with the most room is reopened without its dead fragments. If too many would be open, the fullest is closed. Reopening a sector counts as one read, and closing one as one write.
- **Free space** is exact. `free_bytes` is all that the current contents and their slots don't take, so it includes what overwrites have left dead. `free_sectors` are wholly empty, and at least that many more writes will find room, though the fill limit may refuse a new listing.
- **An overwrite** that takes no more room than the old contents always succeeds.

### When no sector has room
**A write succeeds if moving any one fragment would make room for it,** as the disk stands before the write. That's another block's fragment, and it has to fit in another sector. Dead bytes count as room. The block's old contents count as room for the write, but not for that fragment. If no single move would do, the write moves what it can out of up to three likely sectors before it gives up.

**What it can miss.** A write can still fail with bytes free, since a block can't span sectors and the search doesn't try every arrangement. It misses room that takes two or more moves out of a sector that isn't one of those three, a move that has to make way for another, a swap, and a move into the room of the block's old contents. A refused write's moves stay, so a second try now and then succeeds. Repacking first seldom helps.

**What it can cost.** Reads, and writes that need no move, don't search.

- **At worst, one write reads every sector,** which took about 30 ms for 150,000 sectors, 0.3 s for 2 million, and longer with tiny fragments. The first search on a new or opened volume can do that, even if the write then succeeds. A search only reads sectors with enough room that a move could do, and stops at the first that does.
- **Later ones usually read a few.** A search keeps a note of each sector that it rules out, and only reads it again if it changes or the note leaves it a chance. The notes take up to 17 more bytes for each of the disk's sectors, from when the first is made, and aren't saved. Passing over the ruled-out sectors takes no reads, but its time can grow with the disk.
- **The worst case can come back** if many sectors have room to spare, and fragments of three or more sizes that are far apart. Each time that the most room in any sector goes past one of the middle sizes, they may all be read again.

## Speed
Build a benchmark with `stet build FILE -o tmp/bench`, and run that. These times are from one core of a shared x86-64 server, and vary by a fifth or more from run to run.

- **bench/ads_site.stet** writes 500,000 listing pages, and then makes 10 million random calls, of which 70% are reads. That took about 8 s on a disk that's 60% full, and 9 s on one that's 90% full. The peak was 978 MB, of which 965 MB is the simulated disk.
- **bench/images.stet** saves 500,000 of those pages, from a disk that's 90% full, as an image of 595 MB. Saving took about 0.13 s, or 0.4 s to a file with its sync. Opening took about 0.35 s, from a file that the system had cached. The peak was 658 MB, which is one volume's. Saving walks the map, which took 10 s for a volume of 2^32 blocks.
- **test/bench.stet** stores 1 GiB of pages that shrink to a fifth. A write took about 0.9 µs and a random read 0.5 µs, and the map had 40 bits for each block. A smaller disk was 99% full at its first refusal. Overwrites kept it 97% full, and took about 1.5 µs each.
- **bench/full_disk.stet** writes to disks of 150,000 sectors that have none free. With pages of one size, the first refusal took up to 40 ms, and the rest under 1 µs each. With texts of 200 to 4,000 and no limit, an edit averaged 4 µs, and a refusal 35 µs and 5 sector reads. The slowest took about 1 ms.
- **bench/odd_loads.stet** times loads of other kinds, such as tiny volumes, noise and an overfull disk.

## What's proved
These hold for all contents and orders of calls, and are proved of the code that ships. An option or a count outside its range, such as a `fill_limit` of 0, panics before the call starts, so check any that come from outside.

- **A block reads back as it was last written,** or as zeros if it's new or discarded. Reading, repacking and writing other blocks don't change it.
- **A write that fails leaves every block as it was.** With a wrong block number or size, it changes nothing at all.
- **Reading a block takes at most one sector read.** An open sector is looked at without one, and no call leaves more than `open_sectors` open.
- **A block that doesn't shrink is stored as it is,** so no block costs more than one sector.
- **`space()` is true.** `used_bytes` is what the current blocks and their slots add up to, `free_bytes` is the rest of the disk, and `free_sectors` is the number that have no block.
- **A new listing never takes the used bytes past the allowance.**
- **The limit never refuses an edit, a discard or zeros,** and a limit of 100 refuses nothing. `OverLimit` gives what's truly left of the allowance, which is less than its `needed_bytes`. It changes no block, sector or count.
- **A write gets `NoRoom` only if no sector has room for its `needed_bytes`,** either before or after it has moved other fragments. Dead bytes and the block's old contents count as room. A write uses up at most one free sector, and zeros always fit.
- **Nor does it get `NoRoom` if moving one fragment would have made that room,** on the disk as it was before the write.
- **The fragment that you write goes to the open sector that it fits most tightly,** counting the room that the block's old contents give up. A sector that held nothing else is freed instead.
- **Repacking adds exactly as many free sectors as it returns.** Unless it stops at `max_sectors`, it leaves at most one sector in use that's less than half live.
- **A read is refused only for a wrong block number or size.** A write is refused only for those, the limit or lack of room.
- **Making a volume, reading, writing, discarding, repacking and saving always end, and never panic,** unless the count of sector reads or writes passes 2^56.
- **No bytes make opening or `ImageInfo.read` panic,** in pieces of any size. A volume that opens keeps all of these rules from then on, and starts with 0 reads and 0 writes.
- **Opening ends once your source has no more bytes to give,** whether it then returns none or empty pieces. That the end comes at just 1,000 of those is only tested.
- **`least_sector_count` and `least_block_count` are never above the counts that an image's header gives.** That it then opens with those, or any larger, is only tested.
- **Saving changes no block and no space figure,** even if it fails. It counts no write, and no more reads than there are sectors in use.
- **An image's records have nothing that was overwritten or discarded,** and are gathered in pieces of at most 1 MiB. That your function gets just those pieces, the header and the checksum is only tested.

The proofs leave out three things that you rely on.

- **That saving and opening give you your volume back.** It's only tested that an image has every block, that it opens, and that the blocks and the fill limit are then the saved ones.
- **That blocks shrink.** How many bytes a block needs is only tested. So the proofs don't rule out refusing a write that should have fitted the disk or the allowance.
- **Memory, speed, and what the functions that you pass do.** A forged image can still end your program by asking for too much memory.

The claims are on the calls in volmap.stet, image.stet and opening.stet, and in proofs/image.stet. Their reasons are in storage/proofs/. They trust storage/disk.stet to count each read of a closed sector, so a new method there that didn't would go unnoticed. A prefetch, which is only a hint to the processor, isn't counted.

## What's only tested
- **How much a block shrinks.** The code is proved to stand for the block, but not to be any shorter than it. That it's the one described above, and so what `needed_bytes` is, is compared with a plain coder.
- **That the limit takes every new listing that's within the allowance, and ranks before `NoRoom`.** The first rests on `needed_bytes` being right. A plain version of the rule predicts each refusal and its figures.
- **The advice on choosing a limit,** with the example above and with pages of drawn sizes.
- **How hard a write tries when no single move would do, and what searching costs.** A plain version of the store predicts whether moving several fragments makes enough room, and how many sectors a search reads.
- **Which sectors are used and kept open.** The same plain version predicts the number of free sectors, through best fit for the fragments that are moved, and the exact counts of sector reads and writes.
- **That an image opens again,** with the same options, blocks and space figures, or is refused with the right least counts. Overfull volumes, with and without a fill limit, are saved, resized and used further beside the plain store. A plain version of the format checks each image's bytes and size, and one image of each version is kept as it is.
- **That the example with a file is safe.** It's simulated with runs at once, faults and crashes, and test/keep.sh runs it 200 times, eight at a time.
- **That damage is refused.** A small image is cut at every length, and has every byte changed to every value. Forged ones have to be refused, or else cost what the plain coder says and behave as the plain store does.
- **Damaged codes,** which a volume never has, are decoded or refused as a plain decoder does it.
- **Memory.** That's the map's size, the search's notes, and that the rest follows what's stored and not the disk's size. Saving, opening and damaged images are run under limits too.

The tests also run volumes beside a plain list of blocks, and test/bench.stet checks every block of a full-sized one, and again once it has been saved and opened. It also fills one to a limit of 87, where none of 262,144 edits was then refused.
