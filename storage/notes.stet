// Keeps a note of each sector that a search for a fragment to move has read in vain. Without the
// notes, every write that a full disk refuses could read all of its sectors again.
//
// The search wants a fragment that's large enough to make the room, and small enough to fit
// elsewhere. Both bounds change from write to write, so a note can't just say "nothing here". Nor
// can it list every size, since it would then be too large to keep and too slow to search. It has
// four: the smallest, the largest, and those on each side of the room that there was elsewhere. No
// fragment lies in the gap between those two, and later searches tend to want sizes in that gap.
//
// So if a sector had fragments of 100, 300, 1,500 and 2,000, with room for 900 elsewhere, its note
// rules out a search for sizes that are all under 100, all over 2,000, or all between 300 and
// 1,500. Any other search reads it again. A note may cost a read that finds nothing, but it never
// hides a fragment that would do.

import ./max_tree { MaxTree }
import ./packed_sector { Fragment, slot_size }

// The notes take no memory, and no time from a write, until the first is made.
pub type Notes { pub readonly sector_count: Size, trees: Trees? = none }
  claim 0 < @sector_count <= 1 << 32
  claim if @trees is some(trees) { trees.is_valid(@sector_count) }

// A MaxTree can only skip to a number that's great enough, so each size is kept in a form where
// greater is more promising. A size's *reach* is the size of fragment that the sector could take
// once one of that size had left. Its *shortness* is how far it is below `ceiling`.
data Note {
  // Those of the largest fragment, and of the smallest.
  reach: u16,
  shortness: u16,

  // Those of the largest below the gap, and of the smallest above it, or 0 if there's none.
  reach_below_gap: u16,
  shortness_above_gap: u16,
}

// No fragment is this large.
const ceiling = 65_535

// It rules nothing out, and is what a sector has until it's read.
const blank = Note {
  reach: ceiling,
  shortness: ceiling,
  reach_below_gap: ceiling,
  shortness_above_gap: ceiling,
}

// Every sector's note, with a tree for each of its numbers.
data Trees {
  reach: MaxTree,
  shortness: MaxTree,
  reach_below_gap: MaxTree,
  shortness_above_gap: MaxTree,
}

pub fn Notes.new(sector_count: Size) -> Notes {
  proved require 0 < sector_count <= 1 << 32

  Notes { sector_count }
}

// Passes over sectors from `from` on that wouldn't have room for `cost` bytes if they lost any one
// fragment that takes at most `room_elsewhere`. It may stop at one that's ruled out too, so the
// caller asks again until it gets `from` back, which is then the end or has a chance.
pub fn Notes.skip(self, from: Size, cost: Size, room_elsewhere: Size) -> Size {
  proved require from <= @sector_count, cost <= 1 << 16
  claim never panics
  claim from <= result <= @sector_count
  claim every sector in from..result { @rules_out(sector, cost, room_elsewhere) }

  some(trees) = @trees else return from
  (reach, shortness) = (cost - slot_size, ceiling - max(room_elsewhere - slot_size, 0))

  // A sector needs both a largest fragment that's large enough and a smallest that's small enough,
  // so none has a chance before the later of the first sectors to have each.
  by_ends = max(trees.reach.skip_less(from, reach), trees.shortness.skip_less(from, shortness))

  // The wanted sizes must also stick out of its gap. Either side will do, so it's the earlier here.
  by_gap = min(
    trees.reach_below_gap.skip_less(from, reach),
    trees.shortness_above_gap.skip_less(from, shortness),
  )

  max(by_ends, by_gap)
}

// Makes a note of a sector with this room and these fragments. Its gap is around `room_elsewhere`.
pub fn Notes.make(
  edit self,
  sector: Size,
  room: Size,
  fragments: [Fragment],
  room_elsewhere: Size,
) {
  proved require sector < @sector_count,
    every fragment in fragments { room + fragment.size < ceiling }
  claim never panics
  claim @keeps_all_but(sector, old self)
  claim every fragment in fragments { @allows(sector, room, fragment.size) }

  var note = Note { reach: 0, shortness: 0, reach_below_gap: 0, shortness_above_gap: 0 }
  for i, Fragment { size, .. } in fragments {
    invariant note.reach < ceiling,
      every fragment in fragments[..i] { note.allows(room, fragment.size) }

    (reach, shortness) = (u16(room + size), u16(ceiling - size))
    note.reach = max(note.reach, reach)
    note.shortness = max(note.shortness, shortness)
    if size + slot_size <= room_elsewhere {
      note.reach_below_gap = max(note.reach_below_gap, reach)
    } else {
      note.shortness_above_gap = max(note.shortness_above_gap, shortness)
    }
  }

  if @trees is none { @trees = Trees.new(@sector_count) }
  if edit @trees is some(trees) { trees.set(sector, note) }
}

// This has to be called whenever a sector gains a fragment or any room.
pub inline fn Notes.forget(edit self, sector: Size) {
  proved require sector < @sector_count
  claim never panics
  claim @keeps_all_but(sector, old self), @is_blank(sector)

  if edit @trees is some(trees) and trees.reach.get(sector) < ceiling { trees.set(sector, blank) }
}

fn Trees.new(sector_count: Size) -> Trees {
  proved require 0 < sector_count <= 1 << 32
  claim never panics
  claim result.is_valid(sector_count),
    every sector in 0..sector_count { result.at(sector) == blank }

  var tree = MaxTree.new(sector_count)
  for sector in 0..sector_count {
    invariant every other, number in tree.numbers {
      number == if other < sector { ceiling } else { 0 }
    }

    tree.increase(sector, ceiling)
  }

  Trees { reach: tree, shortness: tree, reach_below_gap: tree, shortness_above_gap: tree }
}

fn Trees.set(edit self, sector: Size, note: Note) {
  spec size = old @reach.numbers.size
  proved require @is_valid(size), sector < size, note.reach < ceiling or note == blank
  claim never panics
  claim @is_valid(size)
  claim every other in 0..size {
    @at(other) == if other == sector { note } else { (old self).at(other) }
  }

  @reach.set(sector, note.reach)
  @shortness.set(sector, note.shortness)
  @reach_below_gap.set(sector, note.reach_below_gap)
  @shortness_above_gap.set(sector, note.shortness_above_gap)
}

// Whether a sector's note allows for a fragment of this size, when it has this much room.
pub spec fn Notes.allows(self, sector: Int, room: Int, size: Int) -> Bool {
  @is_blank(sector) or @at(sector).allows(room, size)
}

spec fn Note.allows(self, room: Int, size: Int) -> Bool {
  room + size <= @reach
    and ceiling - size <= @shortness
    and (room + size <= @reach_below_gap or ceiling - size <= @shortness_above_gap)
}

// Whether it allows for no fragment that takes at most `room_elsewhere` and leaves room for `cost`.
pub spec fn Notes.rules_out(self, sector: Int, cost: Int, room_elsewhere: Int) -> Bool {
  largest = max(room_elsewhere - slot_size, 0)
  not @is_blank(sector) and not @at(sector).allows(cost - slot_size - largest, largest)
}

pub spec fn Notes.is_blank(self, sector: Int) -> Bool { @at(sector) == blank }

pub spec fn Notes.keeps_all_but(self, sector: Int, was: Notes) -> Bool {
  @sector_count == was.sector_count
    and every other in 0..@sector_count { other == sector or @at(other) == was.at(other) }
}

spec fn Notes.at(self, sector: Int) -> Note {
  if @trees is some(trees) { trees.at(sector) } else { blank }
}

spec fn Trees.at(self, sector: Int) -> Note {
  Note {
    reach: @reach.numbers.get(sector) else ceiling,
    shortness: @shortness.numbers.get(sector) else ceiling,
    reach_below_gap: @reach_below_gap.numbers.get(sector) else ceiling,
    shortness_above_gap: @shortness_above_gap.numbers.get(sector) else ceiling,
  }
}

// A note's reach alone says whether it's blank.
spec fn Trees.is_valid(self, size: Int) -> Bool {
  @reach.numbers.size == size
    and @shortness.numbers.size == size
    and @reach_below_gap.numbers.size == size
    and @shortness_above_gap.numbers.size == size
    and every sector in 0..size { @at(sector).reach < ceiling or @at(sector) == blank }
}
