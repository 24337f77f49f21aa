# volmap
volmap stores pages that are mostly padding, such as the listings of a classified ads site, in a fraction of their size. You read and write numbered blocks of a fixed size. It compresses each one with a run coder, and packs the resulting *fragments* into the sectors of a simulated disk in memory. Reading a block takes at most one sector read, however often it has been overwritten.

## Getting started
Make a program, and add the package to it. DIR is this folder.

```sh
stet new site tool empty
cd site
stet add DIR local/volmap
```

Put this in src/main.stet, and run it with `stet run`.

```stet
import local/volmap { NoRoom, Options, Volume }

fn main() {
  // 1,000 blocks of 4,096 bytes, on a disk with a tenth as many sectors.
  var volume = Volume.new(Options { block_count: 1000, sector_count: 100 })

  volume.write(7, "Bicycle, hardly used".pad_end(4096)) catch NoRoom(refusal) {
    Log.line("the listing wasn't changed: {refusal}")
  }

  Console.print(volume.read(7).utf8_lossy().trim())     // Bicycle, hardly used
  Console.print("{volume.space().used_bytes} bytes")    // 30 bytes
}
```

For a longer tour, `stet run demo/main.stet` in this folder posts 1,000 listings, sells most of them, repacks, and then fills the disk.

    Posted: 178,350 bytes free, 39 whole sectors
    Sold three in four: 637,320 bytes free, 34 whole sectors
    Repacked 120 sectors: 637,320 bytes free, 154 whole sectors
    Listing 162 was refused: no sector has room for 4096 bytes (2142 are free on the whole disk)
    It still says: Sold.

### Keeping a volume in a file
The package touches no files, so a volume outlives its program only if you save it as an *image*. This program posts one more listing each time that it's run.

```stet
import io
import local/volmap { Options, Volume }

const path: Path = "listings.image"

fn load() -> Volume {
  // Only a missing file means a new site. Any other failure ends the run, and the file is kept.
  file = io.open(path) catch io.Error { reason: :missing, .. } {
    return Volume.new(Options { block_count: 1000, sector_count: 100 })
  }

  var at: Size = 0
  Volume.open(() => file.next_at(edit at))
}

fn main() {
  // Runs take turns, from before they load until they've saved. Never lock the image itself.
  _lock = io.lock("listings.lock")

  var volume = load(), block = 0
  while volume.read(block)[0] != 0 { block += 1 }
  volume.write(block, "Bicycle, hardly used".pad_end(4096))

  // After a failure or a power cut, the file has the old image or the new one, and never a part.
  io.save_with(path, add => volume.save(add))
  Console.print("Posted listing {block}")
}
```

It doesn't build until it's allowed to use its two files. Add this line to package.stet, right under `limits src/main.stet`.

```text
  may edit listings.lock, listings.image
```

Its first run then prints "Posted listing 0", and its second "Posted listing 1". It's safe with runs at once, from the very first. The lock needs a file of its own, which shouldn't be removed while a run is going. Locking the image would create an empty one, which opens as `Damaged`.

## What's proved
These hold for all contents and orders of calls, and are proved of the code that ships. An option or a count outside its range, such as a `fill_limit` of 0, panics before the call starts, so check any that come from outside.

- **A block reads back as it was last written,** or as zeros if it's new or discarded. No other call changes it, and nor does a write that fails.
- **Reading a block takes at most one sector read.** An open sector is looked at without one, and no call leaves more than `open_sectors` open.
- **A block that doesn't shrink is stored as it is,** so no block costs more than one sector.
- **`space()` is true.** `used_bytes` is what the current blocks take, `free_bytes` is the rest of the disk, and `free_sectors` is the number that have no block.
- **A read is refused only for a wrong block number or size.** A write with either changes nothing at all. Any other write is refused only by the fill limit or for lack of room.
- **A write gets `NoRoom` only if no sector has room for its `needed_bytes`, and moving any one fragment wouldn't have made that room.** A write uses up at most one free sector, and zeros always fit.
- **A new listing never takes the used bytes past the fill limit.** The limit never refuses an edit, a discard or zeros, and a limit of 100 refuses nothing. `OverLimit` gives what's truly left, which is less than its `needed_bytes`, and it changes no block, sector or count.
- **The fragment that you write goes to the open sector that it fits most tightly,** counting the room that the block's old contents give up. A sector that held nothing else is freed instead.
- **Repacking adds exactly as many free sectors as it returns.** Unless it stops at `max_sectors`, it leaves at most one sector in use that's less than half live.
- **Making a volume, reading, writing, discarding, repacking and saving always end, and never panic,** unless the count of sector reads or writes passes 2^56.
- **Saving changes no block and no space figure,** even if it fails. It counts no write, and no more reads than there are sectors in use. The records that it gathers for an image have nothing that was overwritten or discarded.
- **No bytes make opening or `ImageInfo.read` panic,** and opening ends once your source has no more to give. A volume that opens keeps all of these rules, and starts with 0 reads and 0 writes. The least counts that an image needs are never above the counts that its header gives.

The claims are on the calls in volmap.stet, saving.stet, opening.stet and header.stet, and in proofs/image.stet. They trust storage/disk.stet to count each read of a closed sector, and say nothing of what the functions that you pass do.

## What's only tested
- **Saving and opening give you your volume back.** It's only tested that an image has every block and nothing but its header, records and checksum, and that it opens with the same options and blocks on any disk that's large enough. One image of each version is kept, for later releases to open.
- **Damaged images are refused.** A small one is cut at every length, and has every byte changed to every value. A forged one has to be refused, or else behave as any volume does. That an image ends at just 1,000 empty pieces is tested too.
- **Blocks shrink.** How many bytes a block needs is only compared with a plain coder. So the proofs don't rule out refusing a write that should have fitted the disk or the fill limit.
- **The fill limit takes every new listing that's within it,** ranks before `NoRoom`, and does what "Choosing a limit" says.
- **The store does what a plain version of it does.** That predicts which sectors are used, whether moving several fragments makes room, and the exact counts of reads and writes.
- **The examples above run as shown.** The second is also simulated with runs at once, faults and crashes, and is run 200 times, eight at a time.
- **Memory follows what's stored,** and not the disk's size. Volumes, searches, saving and opening are run under memory limits. Speed is only measured.

`stet prove --thorough` checks the proofs, and `stet test --thorough --scripts` runs the tests, which include a volume of 1 GiB.

## Limits
- **A write can get `NoRoom` with bytes free,** since a block can't span sectors. See "When no sector has room".
- **Repacking can't shrink a disk whose sectors are all over half live,** though copying the blocks to a new volume can. With 1,000 sectors that are each 59% live, `repack()` frees none, and a copy fits in 600.
- **Writes slow down with very many open sectors.** Writing 200,000 pages took 8.9 s with `open_sectors` at 2^32, and 0.4 s with 8.
- **Searching a full disk for room is slow when pages are close in size.** With edits, discards and new listings of texts of 2,000 to 2,200 bytes, where about two calls in five were refused, a call averaged 0.16 ms with 100,000 sectors and 0.86 ms with 400,000.
- **A caller can release with `must only panic explicitly`,** once its own guards are proved, but not with `must not panic`.
- **A forged image that's sound may open,** though no volume would have saved it. A forger can also ask for a volume too large for your memory, and so end your program. If you don't trust an image, check its options with `ImageInfo.read` first. Giving both counts isn't enough, since the image still sets `block_size` and `open_sectors`.
- **What's stored has to fit in memory,** or the program ends. A sector takes memory from when it's first used, and keeps it when it's freed. A new volume takes only its map and up to 9 bytes for each sector, and a search for room may add 17 more.

## The calls
| Call | What it does |
|-|-|
| `Volume.new(options)` | Makes a volume of `block_count` blocks, all zeros, on a disk of `sector_count` sectors. Both have `block_size` bytes (4,096 by default, and up to 65,536). `open_sectors` is 8 by default, and `fill_limit` is 100. |
| `write(block, contents)` | Replaces a whole block. If it fails with `OverLimit` or `NoRoom`, every block reads as it did before. |
| `read(block)`, `read_into(block, edit out)` | Returns a block, or copies it into your buffer. |
| `discard(block)` | Sets a block to zeros, which take no space. |
| `repack(max_sectors)` | Frees sectors that are less than half live, and returns how many. The limit is optional. |
| `space()` | Returns `used_bytes`, `free_bytes` and `free_sectors`. |
| `sector_reads()`, `sector_writes()`, `map_bytes()` | Say how much the disk has been used, and how large the map is. |
| `save(add)` | Passes the volume's image to your function, in pieces of at most 1 MiB. |
| `Volume.open(source, sector_count, block_count)` | Makes a volume from an image, whose pieces your function returns, and then none. Each count is optional. |
| `ImageInfo.read(start)` | Returns `options`, `least_sector_count` and `least_block_count`, given an image's first 256 bytes. |

A block number outside the volume fails with `NoSuchBlock`, and contents or a buffer of another size with `WrongSize`.

## The fill limit
To stop taking new listings before the disk is full, give a `fill_limit` in the options. It's a whole percentage from 1 to 100, and 100 means no limit. The *allowance* is that percentage of the disk's bytes, rounded down.

A *new listing* is a write of anything but zeros to a block that's now zeros. If it would leave more used bytes than the allowance, it fails with `OverLimit { needed_bytes, left_bytes }`, where `left_bytes` is what's left of the allowance, or 0. That ranks after `NoSuchBlock` and `WrongSize`, and before `NoRoom`. Edits may pass the allowance.

### Choosing a limit
**The limit counts only bytes, so it may keep no room for edits.** With 100 sectors and a limit of 87, texts of 1,400 bytes go two to a sector, and 200 of them take every sector at 69% full. The limit never acts, and all 200 edits to texts of 2,700 then get `NoRoom`. For large pages, choose it this way.

1. Find the fewest bytes that a page takes, and the most that one will take after any edit. That's `used_bytes` for a volume with just that page. Those texts take 1,411 and 2,711.
2. Work out how many of the largest fit in a sector, rounding down. Here that's 1.
3. Set the limit to at most 100 × that number × the fewest bytes ÷ `block_size`, rounded down. Here that's 34, which lets in 98 listings.

No edit between those sizes is then refused. If the answer is under 1, no limit can promise that. Pages of mixed sizes can usually have a much higher limit, since small ones fill the gaps.

## Saving and opening
- **Saving** works on a full disk, and reads each closed sector in use once. [FORMAT.md](FORMAT.md) gives the image's bytes. A volume with no fill limit is saved as version 1, which the release from before fill limits can open too. That release's images open here with no limit.
- **Opening** gives the same blocks, space figures and fill limit. To resize, write `Volume.open(source, sector_count: 200, block_count: 5000)`, and the limit then applies to the new disk.
- **A volume opens on a disk of its own size or any larger one,** even if edits have passed the allowance. A smaller disk has to have the sectors in use, and an allowance that covers the used bytes. Blocks that shared a sector still do, so repack before you save if you want to shrink.
- **An image ends** when your source returns none, or 1,000 empty pieces in a row, and the source isn't asked again. Fewer are passed over. A source that has to wait for its bytes should wait, and not return empty pieces meanwhile.
- **If your function fails,** either call fails with your own failure. Neither holds the whole image.

| Opening fails with | When |
|-|-|
| `Damaged` | The bytes aren't an image, or are one that was cut short, added to or changed by accident. A forged one is damaged too if it isn't sound, as when it has a block twice or stores one in any way but a write's. |
| `UnknownVersion { version }` | The checksums are right, but this release doesn't know the format. |
| `TooSmall { least_sector_count, least_block_count }` | The checksums are right, but a count that you gave is less than the least that would do. |

`ImageInfo.read` fails with the first two, going by the header alone.

## How it uses space
- **A fragment** is a block's code. Each run of four or more equal bytes becomes a header and one byte, and the bytes between runs are kept, after a header of their own. A header takes 1 byte for a length under 64, 2 under 8,192, and otherwise 3. The fragment's slot takes 6 more. If all that wouldn't be less than a sector, the block is stored as it is.
- **Open sectors** are filled where they lie, as on a memory-mapped disk, and a fragment goes to the one that it fits most tightly. If it fits none, a free sector is opened, or else the one with the most room is reopened without its dead fragments. If too many would be open, the fullest is closed. Reopening a sector counts as one read, and closing one as one write.
- **Free space** is exact. `free_bytes` is all that the current contents and their slots don't take, so it includes what overwrites have left dead. `free_sectors` are wholly empty, and at least that many more writes will find room, though the fill limit may refuse a new listing.
- **An overwrite** that takes no more room than the old contents always succeeds.

### When no sector has room
A write succeeds if moving any one fragment would make room for it, as the disk stands before the write. That's another block's fragment, and it has to fit in another sector. Dead bytes count as room. The block's old contents count as room for the write, but not for that fragment.

If no single move would do, the write moves what it can out of up to three likely sectors before it gives up. So it misses room that takes several moves out of another sector, a move that has to make way for another, or a swap. A refused write's moves stay, so a second try now and then succeeds. Repacking first seldom helps.

## Speed
On one core of a server, writing a listing page took about 0.9 µs and reading one 0.5 µs. Saving 500,000 pages took 0.13 s, and opening them 0.35 s.

Only a write that has to search for room is much slower. At worst it reads every sector, which took about 30 ms for 150,000. Later searches usually read a few, but they can take far longer than a plain write, as "Limits" says. [bench/README.md](bench/README.md) has the benchmarks and more on what a search costs.
