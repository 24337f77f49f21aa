# Reviews

## 2027-01-07, of f61ad43
**I found no bug in the code.** One piece of README.md's advice was unsafe, which is item 1 below.

### What I tried
All of it was through a separate program that added the package with `stet add`.
- 6,000 random volumes, with 32 block sizes from 1 to 65,536 and limits from 1 to 100, beside a list of blocks and a coder written from README.md. Runs and literals had lengths at each edge of the format. Every read, used byte count, image size, least sector count and `OverLimit` agreed, through 114,980 saves and openings, some with another sector count.
- Images built by hand from README.md, and ones that were cut short, doubled, empty or reached through a link. The release before the fill limit and this one open each other's version 1 images, and the older one refuses version 2 by name.
- Up to 5.5 million tiny fragments on a full disk, with 1 or 8 open sectors. Repacking took under 0.2 s, and large writes that had to make room averaged 13 ms at worst.
- Both of README.md's programs. Twenty runs at once of the second kept 2 of their 20 listings, as README.md warns.

### For the owner to decide
1. **Giving both counts doesn't make an untrusted image safe.** The image still chooses `block_size` and `open_sectors`. I opened two images with `sector_count: 50000, block_count: 50000`, each with one small fragment in each sector. With blocks of 4,096 bytes that took 197 MB. With 65,536, an image of 550 KB took 3,127 MB. You settled that the warning is enough, but it offered the counts as a safeguard. It now says to check the options.
2. **The fill limit may keep no room for edits.** It counts bytes, and a block can't span sectors. With 100 sectors and a limit of 87, texts of 1,400 take every sector at 69% full, so the 201st gets `NoRoom` and the limit never acts. Editing each to a text of 2,700 was then refused, all 200 times. That follows the ticket. With texts of 200 to 2,200 on 5,000 sectors, none of 100,000 edits was refused, and with 200 to 4,000, 130 were. Should the limit also keep whole sectors back?
3. **A larger disk can be refused as too small.** This is the open question in NOTES.md. With 100 sectors and a limit of 80, post 90 short listings, edit each to a block that doesn't shrink, and save. It opens with 100 or 113 sectors. With 101 or 112, it fails with "the image needs at least 113 sectors and 90 blocks". Nothing is lost.
4. **A very large `open_sectors` makes writes take quadratic time.** Writing 500,000 pages took 75 s with 2^32, and 200,000 took 8 s. With the default, those 200,000 took 0.11 s, in under 1% more sectors. Only a comment in volmap.stet warns of it.
5. **Opening never ends if the source marks its end with empty pieces,** as a plain file read does, and not with none. I stopped it after 20 s on an intact image of 98 bytes. NOTES.md says that empty pieces are passed over.
6. **Two forgeries don't get the `Damaged` that README.md's table suggests.** An image whose two sectors are in the wrong order opens, with the right space figures. One that has a block twice gets `TooSmall` if it's given too few sectors, and `Damaged` otherwise. Your rule for forgeries, refused or sound, allows both.
