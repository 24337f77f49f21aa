// A block volume that compresses each block, and packs the fragments into the sectors of a
// simulated disk.

pub module

part header, opening, saving, proofs/image

import ./storage/disk { Disk, add_one }
import ./storage/run_coder
import ./storage/store { Store }

// Blocks and sectors are numbered in 32 bits.
pub type Count = Int where 1 <= it <= 1 << 32

// An offset in a sector has 16 bits.
pub type BlockSize = Int where 1 <= it <= 1 << 16

pub type FillLimit = Int where 1 <= it <= 100

pub data Options {
  // There can be more blocks than sectors, since most blocks take only part of one.
  block_count: Count,
  sector_count: Count,

  // A sector has this size too, so that a block that doesn't shrink is still one read.
  block_size: BlockSize = 4096,

  // How many sectors compete for new fragments. More of them pack tighter, but each is looked at
  // by every read and write.
  open_sectors: Count = 8,

  // New listings may fill this percentage of the disk's bytes. A new listing is a write of anything
  // but zeros to a block that's zeros. The rest may be in gaps that are too small for an edit, so
  // see README.md on choosing a limit.
  fill_limit: FillLimit = no_limit,
}

const no_limit = 100

fn Options.has_limit(self) -> Bool { @fill_limit != no_limit }

// The most used bytes that a new listing may leave.
fn Options.allowance(self) -> Size { @sector_count * @block_size * @fill_limit / 100 }

pub data Space {
  // What the blocks' current contents take on the disk, with their slots.
  used_bytes: Size,

  // All the rest of the disk, including what overwrites have left dead. A block can't span sectors,
  // so the part of this that's scattered in small gaps is only of use to small fragments.
  free_bytes: Size,

  // Sectors with nothing live in them. At least this many more writes will find room.
  free_sectors: Size,
}

pub data NoSuchBlock { block: Int, block_count: Size }
pub data WrongSize { size: Size, block_size: Size }
pub data OverLimit { needed_bytes: Size, left_bytes: Size }
pub data NoRoom { needed_bytes: Size, free_bytes: Size }

NoSuchBlock is Shown {
  fn text(self) -> Text { "there's no block {@block} in a volume of {@block_count}" }
}

WrongSize is Shown {
  fn text(self) -> Text { "a block has {@block_size} bytes, and not {@size}" }
}

OverLimit is Shown {
  fn text(self) -> Text {
    "a new listing needs {@needed_bytes} bytes, and the fill limit leaves {@left_bytes}"
  }
}

NoRoom is Shown {
  fn text(self) -> Text {
    "no sector has room for {@needed_bytes} bytes ({@free_bytes} are free on the whole disk)"
  }
}

// About this many bytes can be filled in the time that one wait for memory takes.
const max_early_fill = 8192

pub type Volume {
  pub readonly options: Options,
  store: Store,

  // Scratch space for a write. A block whose code doesn't fit here is stored as it is.
  code: List<u8>,
  edges: List<u16>,

  // The last byte of the last block that was decoded. It's a guess at the next one's
  // padding, which a read can then write while it's waiting for memory.
  padding: u8 = 0,
}
  claim @store.is_valid(), @store.map.block_count == @options.block_count
  claim @store.ledger.live.size == @options.sector_count
  claim @store.disk.sector_size == @options.block_size, @store.max_open == @options.open_sectors
  claim @code.size == @store.max_fragment_size(),
    @edges.size == run_coder.edges_needed(@options.block_size)
  claim every block in 0..@options.block_count { @contents(block).size == @options.block_size }

  // Zeros are never stored, so the map alone tells a new listing from an edit.
  claim every block in 0..@options.block_count {
    @is_zeros(block) == @store.stored(block).is_empty()
  }

// What a block has in it, going by the map and the disk's bytes alone. Reads return this.
spec fn Volume.contents(self, block: Int) -> [u8] {
  contents_of(@store.stored(block), @options.block_size)
}

spec fn contents_of(stored: [u8], block_size: Int) -> [u8] {
  if stored.is_empty() { return repeated_byte(0, block_size) }
  if stored.size == block_size { stored } else { run_coder.expand(stored) else [] }
}

spec fn Volume.keeps_all_but(self, block: Int, was: Volume) -> Bool {
  @options == was.options and every other in 0..@options.block_count {
    other == block or @contents(other) == was.contents(other)
  }
}

spec fn Volume.keeps_all(self, was: Volume) -> Bool { @keeps_all_but(-1, was) }

spec fn Volume.is_zeros(self, block: Int) -> Bool {
  @contents(block) == repeated_byte(0, @options.block_size)
}

// The disk counts each look at a closed sector. This misses `open_blank`, and a look at a copy of
// the disk, so a read also claims which of the disk's methods it calls.
spec fn Volume.is_one_read_after(self, was: Volume) -> Bool {
  @store.disk.reads <= was.store.disk.reads + 1
    and @sector_reads() <= was.sector_reads() + 1
    and @sector_writes() == was.sector_writes()
    and @store.disk.open_sectors == was.store.disk.open_sectors
}

// Only a few sectors are ever open, and so can be looked at without a read.
pub proof fn Volume.few_sectors_are_open(self) {
  claim @store.open_count() <= @options.open_sectors

  @store.few_are_open()
}

// Makes a volume on a new disk. Every block starts as zeros.
pub fn Volume.new(options: Options) -> Volume {
  claim result.options == options
  claim every block in 0..options.block_count { result.is_zeros(block) }
  claim never panics
  claim terminates

  Options { block_count, sector_count, block_size, open_sectors, .. } = options
  store = Store.new(block_count, sector_count, block_size, open_sectors)
  code = List.filled(store.max_fragment_size(), u8(0))
  Volume { options, store, code, edges: run_coder.new_edges(block_size) }
}

pub fn Volume.read(edit self, block: Int) -> List<u8> fails NoSuchBlock {
  claim fails == not 0 <= block < @options.block_count
  claim if succeeds { result == @contents(block) }
  claim @is_one_read_after(old self), @keeps_all(old self), @space() == (old self).space()
  claim Disk.read.calls.size <= 1
  claim never uses Disk.open
  claim never uses Disk.open_blank
  claim never uses Disk.hold
  claim never panics except [add_one]
  claim terminates

  @check_block(block)
  @store.map.prefetch(block)
  var contents = List.filled(@options.block_size, @padding)
  @load(block, edit contents, @padding)
  contents
}

// Does what `read` does, into a buffer of the block size.
pub fn Volume.read_into(edit self, block: Int, edit out: [u8]) fails NoSuchBlock | WrongSize {
  claim succeeds == (0 <= block < @options.block_count and out.size == @options.block_size)
  claim if succeeds { out == @contents(block) }
  claim @is_one_read_after(old self), @keeps_all(old self), @space() == (old self).space()
  claim Disk.read.calls.size <= 1
  claim never uses Disk.open
  claim never uses Disk.open_blank
  claim never uses Disk.hold
  claim never panics except [add_one]
  claim terminates

  @check_block(block)
  @check_size(out.size)
  if out.size > max_early_fill { return @load(block, edit out, none) }

  @store.map.prefetch(block)
  out.fill(@padding)
  @load(block, edit out, @padding)
}

// Replaces a block's contents, and moves other fragments if that's needed to make room. If it
// fails, every block reads as it did before.
pub fn Volume.write(edit self, block: Int, contents: [u8])
    fails NoSuchBlock | WrongSize | OverLimit | NoRoom {
  spec is_valid = 0 <= block < old @options.block_count and contents.size == old @options.block_size
  spec is_new_listing =
    is_valid and (old self).is_zeros(block) and not contents.all(byte => byte == 0)
  spec disk_bytes = old @options.sector_count * old @options.block_size

  // It replaces one block, or else every block keeps its contents.
  claim if succeeds {
    @contents(block) == contents and @keeps_all_but(block, old self)
  }

  claim if fails { @keeps_all(old self) }
  claim if not is_valid { fails and identical(self, old self) }

  // A block that doesn't shrink, with its slot, is stored as it is.
  claim if succeeds {
    @store.cost_of_block(block) < contents.size or @store.stored(block) == contents
  }

  claim if succeeds { @store.cost_of_block(block) <= contents.size }
  claim if succeeds { @store.is_best_fit(old @store, block) }

  // A new listing never fills the disk past the limit.
  claim if is_new_listing and succeeds {
    100 * @space().used_bytes <= @options.fill_limit * disk_bytes
  }

  // The limit only refuses a new listing that needs more than is left, and that changes nothing.
  claim if fails OverLimit(refusal) {
    is_new_listing
      and @options.fill_limit < 100
      and refusal.left_bytes == max(disk_bytes * @options.fill_limit / 100 - @space().used_bytes, 0)
      and refusal.left_bytes < refusal.needed_bytes <= contents.size
      and identical(@store, old @store)
  }

  // It takes at most one free sector, and zeros take no room.
  claim @space().free_sectors >= (old self).space().free_sectors - 1
  claim if is_valid and contents.all(byte => byte == 0) {
    succeeds and @store.cost_of_block(block) == 0
  }

  // A valid write is only refused by the limit, or for lack of room.
  claim if is_valid { succeeds or fails OverLimit(_) or fails NoRoom(_) }

  // Lack of room means that no sector had it, none has it now that fragments have moved, and no
  // single move would have made it. A free sector has room for any write, and the block's old
  // contents count as room, so a write that needs no more than they took never lacks it.
  claim if fails NoRoom(refusal) {
    refusal.needed_bytes <= contents.size
      and refusal.free_bytes == @space().free_bytes
      and (old @store).is_too_full_for(block, refusal.needed_bytes)
      and @store.is_too_full_for(block, refusal.needed_bytes)
      and (old @store).no_move_makes_room(block, refusal.needed_bytes)
  }

  claim never panics except [add_one]
  claim terminates

  @check_block(block)
  @check_size(contents.size)
  @store.map.prefetch(block)
  proof @store.block_is_stored(block)
  size = run_coder.encode(contents, edit @code, edit @edges, () => @store.prefetch_for_put(block))
  stored = bytes_to_store(contents, @code, size) else return @store.remove(block)
  if @options.has_limit() and @store.map.get(block) is none {
    @check_allowance(@store.cost(stored.size))
  }

  if not @store.put(block, stored) {
    fail NoRoom { needed_bytes: @store.cost(stored.size), free_bytes: @store.ledger.free_bytes }
  }

  proof @store.only_its_cost_changes(block, old @store)
}

// Sets a block to zeros, which take no space.
pub fn Volume.discard(edit self, block: Int) fails NoSuchBlock {
  claim fails == not 0 <= block < @options.block_count
  claim if succeeds { @is_zeros(block) and @store.cost_of_block(block) == 0 }
  claim @keeps_all_but(block, old self), @space().free_sectors >= (old self).space().free_sectors
  claim never panics
  claim terminates

  @check_block(block)
  @store.remove(block)
}

// Frees sectors that are mostly dead, by moving what's live in them into other sectors, and returns
// how many it freed. Unless it stops at `max_sectors`, it leaves at most one that's under half
// full.
pub fn Volume.repack(edit self, max_sectors: Size = 1 << 32) -> Size {
  claim @space().free_sectors == (old self).space().free_sectors + result, result <= max_sectors
  claim if result < max_sectors { @store.is_repacked() }
  claim @keeps_all(old self)
  claim never panics except [add_one]
  claim terminates

  @store.repack(max_sectors)
}

pub fn Volume.space(self) -> Space {
  claim result.used_bytes == @store.used_bytes()
  claim result.used_bytes + result.free_bytes == @options.sector_count * @options.block_size
  claim result.free_sectors == @store.empty_sectors()
  claim never panics

  proof @store.space_is_true()
  free_bytes = @store.ledger.free_bytes
  Space {
    used_bytes: @options.sector_count * @options.block_size - free_bytes,
    free_bytes,
    free_sectors: @store.ledger.free_sectors(),
  }
}

// How many sectors the disk has read and written so far.
pub fn Volume.sector_reads(self) -> Size { @store.disk.reads }
pub fn Volume.sector_writes(self) -> Size { @store.disk.writes }

// How much memory the map from blocks to sectors takes.
pub fn Volume.map_bytes(self) -> Size { @store.map.memory_bytes() }

// `background` is the byte that `out` is filled with, if there is one.
fn Volume.load(edit self, block: Size, edit out: [u8], background: u8?) {
  proved require block < @options.block_count, out.size == @options.block_size
  proved require background is none or out.all(byte => byte == background)
  claim never panics except [add_one]
  claim out == @contents(block), @keeps_all(old self), @is_one_read_after(old self)

  spec stored = @store.stored(block)
  prove contents_of(stored, out.size).size == out.size
  @store.get(block, (bytes, size) => {
    prove bytes.slice(0, size) == stored
    if size == 0 {
      if background != 0 { out.fill(0) }
    } else if size == out.size {
      out.copy_from(bytes)
    } else if run_coder.decode(bytes, size, edit out, background) {
      @padding = bytes[size - 1]
    } else {
      panic("a fragment is the code of a whole block")
    }
  })
}

// Chooses a block's code if the coder gave that a size, and otherwise the block as it is. Zeros are
// never stored, and give none.
inline fn bytes_to_store(contents: [u8], code: [u8], code_size: Size?) -> [u8]? {
  if is_zeros(contents) { return none }
  if code_size is some(end) { code[..end] } else { contents }
}

// Comparing a block with itself, shifted by a byte, is much faster than a loop that can stop early.
fn is_zeros(block: [u8]) -> Bool {
  claim result == block.all(byte => byte == 0)

  block.is_empty() or (block[0] == 0 and block[1..] == block[..block.size - 1])
}

fn Volume.check_block(self, block: Int) {
  block_count = @options.block_count
  if not 0 <= block < block_count { fail NoSuchBlock { block, block_count } }
}

fn Volume.check_size(self, size: Size) {
  if size != @options.block_size { fail WrongSize { size, block_size: @options.block_size } }
}

fn Volume.check_allowance(self, needed_bytes: Size) {
  left_bytes = max(@options.allowance() - @space().used_bytes, 0)  // Edits may have passed it.
  if needed_bytes > left_bytes { fail OverLimit { needed_bytes, left_bytes } }
}
