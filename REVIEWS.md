# Reviews

## 2027-01-07, of f61ad43
**I found no bug in the code.** One piece of README.md's advice was unsafe, which is item 1 below.

### What I tried
All of it was through a separate program that added the package with `stet add`.
- 6,000 random volumes, with 32 block sizes from 1 to 65,536 and limits from 1 to 100, beside a list of blocks and a coder written from README.md. Runs and literals had lengths at each edge of the format. Every read, used byte count, image size, least sector count and `OverLimit` agreed, through 114,980 saves and openings, some with another sector count.
- Images built by hand from README.md, and ones that were cut short, doubled, empty or reached through a link. The release before the fill limit and this one open each other's version 1 images, and the older one refuses version 2 by name.
- Up to 5.5 million tiny fragments on a full disk, with 1 or 8 open sectors. Repacking took under 0.2 s, and large writes that had to make room averaged 13 ms at worst.
- Both of README.md's programs. Twenty runs at once of the second kept 2 of their 20 listings, as README.md warns.

### For the owner to decide
1. **Giving both counts doesn't make an untrusted image safe.** The image still chooses `block_size` and `open_sectors`. I opened two images with `sector_count: 50000, block_count: 50000`, each with one small fragment in each sector. With blocks of 4,096 bytes that took 197 MB. With 65,536, an image of 550 KB took 3,127 MB. You settled that the warning is enough, but it offered the counts as a safeguard. It now says to check the options.
2. **The fill limit may keep no room for edits.** It counts bytes, and a block can't span sectors. With 100 sectors and a limit of 87, texts of 1,400 take every sector at 69% full, so the 201st gets `NoRoom` and the limit never acts. Editing each to a text of 2,700 was then refused, all 200 times. That follows the ticket. With texts of 200 to 2,200 on 5,000 sectors, none of 100,000 edits was refused, and with 200 to 4,000, 130 were. Should the limit also keep whole sectors back?
3. **A larger disk can be refused as too small.** This is the open question in NOTES.md. With 100 sectors and a limit of 80, post 90 short listings, edit each to a block that doesn't shrink, and save. It opens with 100 or 113 sectors. With 101 or 112, it fails with "the image needs at least 113 sectors and 90 blocks". Nothing is lost.
4. **A very large `open_sectors` makes writes take quadratic time.** Writing 500,000 pages took 75 s with 2^32, and 200,000 took 8 s. With the default, those 200,000 took 0.11 s, in under 1% more sectors. Only a comment in volmap.stet warns of it.
5. **Opening never ends if the source marks its end with empty pieces,** as a plain file read does, and not with none. I stopped it after 20 s on an intact image of 98 bytes. NOTES.md says that empty pieces are passed over.
6. **Two forgeries don't get the `Damaged` that README.md's table suggests.** An image whose two sectors are in the wrong order opens, with the right space figures. One that has a block twice gets `TooSmall` if it's given too few sectors, and `Damaged` otherwise. Your rule for forgeries, refused or sound, allows both.

## 2027-01-07, of fcf8c1d
**I found no bug.** I looked where the review above didn't, and didn't try its six items again.

### What I tried
All of it was through separate programs that added the package with `stet add`.
- **The largest sizes.** I wrote, discarded, repacked, saved and opened volumes with 5.6 GB of used bytes, with 2^32 blocks, with 2^32 sectors of 65,536 bytes, and with 16 million sectors in use. Every block that I wrote or discarded read back.
- **Other builds.** The same 400,000 random calls ran in a plain build, with `--dev`, `--min` and `--no-avx512`, as JavaScript and as Wasm. They included going back to a copy of a volume, and buffers that were part of a larger one. Every read was right, and a checksum of the images and counts was the same in all six. I built for ARM, but couldn't run that.
- **Tasks and failures.** Eight tasks shared a volume, saved copies of it while the others wrote, and opened files that were replaced meanwhile. I failed a save and an opening at each of an image's 51 pieces, and opened an image that was kept in another volume's blocks. Nothing was lost.
- **Time.** Calling `repack(1)` 112,000 times was as fast as one `repack()`. The slowest write that I could arrange took 0.43 s, with 6,545 sector reads and as many writes, among 43 million tiny fragments.
- **Shipping.** Both of README.md's programs pass `stet release`, and the package passes `stet publish`, but see item 4.

### For the owner to decide
"Text of N" is as in the fill limit's ticket, and takes N + 11 bytes.

1. **A write can get `NoRoom` on a disk that's 54% full, where moving one fragment would do.** On 1,000 sectors, write texts of 1,979, 1,979, 105, 2,139 and 1,935 to new blocks, and then 1,989, 189 and 1,885, 998 times over. Discard those of 105, 1,935 and 1,885. A new text of 1,989 is refused with 1,894,270 bytes free, though moving any text of 189 would make room. Trying again, repacking, and saving and opening don't help. README.md allows this, since a write tries only three sectors. But random loads meet it too. With 1,000 sectors, a limit of 87 and texts of 200 to 4,000, 1,186 of 300,000 edits were refused. Of 107 that I looked at, one move would have let 86 in, and a second try let 37 in. Should a write look further before it refuses?
2. **A disk that's 41% free can have no sector to give back.** Fill 1,000 sectors with 10,000 texts of 389, and discard four in every ten. `repack()` returns 0, since each sector is still over half live, and the image is refused with 999 sectors. Copying the blocks to a new volume takes 600. That follows the spec, but README.md's only advice for shrinking is to repack first. Should it mention copying?
3. **README.md says to "take `io.lock` first", but not on what.** I added `_lock = io.lock(path)` to its second program, whose only path is the image's. On a new site that creates an empty listings.image, and every run then fails as `Damaged` until the file is removed. Locking "listings.lock" leaves the image alone, and kept all 800 listings of eight runs at a time. Should README.md name a separate file?
4. **A caller with `must not panic` can't release.** With that line, README.md's first program is rejected at `Volume.new`, `write`, `read` and `space`, though the first and the last are claimed never to panic. `must only panic explicitly` passes. `stet publish` also reports `malformed-claim` for claims that use a proofs folder, and says that callers will have to prove the claims that they rely on. That program's first release took 41 s. It also says that storage/max_tree.tests won't run for users, and that there's no LICENSE. Does any of that matter to your callers?
