// Remembers enough of each sector's fragments that a search for one to move needn't read it again.
//
// A fragment has to be small enough to fit elsewhere, and large enough to make the room. A note has
// four of a sector's sizes: the least, the greatest, and those on each side of what could move when
// it was read. The sector is only worth reading again if those leave a chance of such a fragment.

import ./max_tree { MaxTree }
import ./packed_sector { Fragment, slot_size }

// The notes take no memory, and no time from a write, until the first is made.
pub type Leads { pub readonly sector_count: Size, notes: Notes? = none }
  claim 0 < @sector_count <= 1 << 32
  claim if @notes is some(notes) { notes.is_valid(@sector_count) }

// Each number is put so that a greater one is more promising, as a MaxTree needs.
data Note {
  // The size of fragment that the sector could take once its largest had moved, or once the largest
  // of those that could move had.
  reach: u16,
  movable_reach: u16,

  // How much less than `most` the size of its smallest fragment is, or of the smallest of those
  // that couldn't move.
  shortness: u16,
  stuck_shortness: u16,
}

// No fragment is this large.
const most = 65_535

// It rules nothing out, and is what a sector has until it's read.
const blank = Note { reach: most, movable_reach: most, shortness: most, stuck_shortness: most }

// Every sector's note, with a tree for each of its numbers.
data Notes { reach: MaxTree, movable_reach: MaxTree, shortness: MaxTree, stuck_shortness: MaxTree }

pub fn Leads.new(sector_count: Size) -> Leads {
  proved require 0 < sector_count <= 1 << 32

  Leads { sector_count }
}

// Passes over sectors from `from` on that wouldn't have room for `cost` bytes if they lost any one
// fragment that takes at most `movable`. It returns `from` only at the end, or if that one may.
pub fn Leads.skip(self, from: Size, cost: Size, movable: Size) -> Size {
  proved require from <= @sector_count, cost <= 1 << 16
  claim never panics
  claim from <= result <= @sector_count
  claim every sector in from..result { @rules_out(sector, cost, movable) }

  some(notes) = @notes else return from
  (reach, shortness) = (cost - slot_size, most - max(movable - slot_size, 0))
  by_ends = max(notes.reach.skip_less(from, reach), notes.shortness.skip_less(from, shortness))
  by_gap = min(
    notes.movable_reach.skip_less(from, reach),
    notes.stuck_shortness.skip_less(from, shortness),
  )

  max(by_ends, by_gap)
}

// Makes a note of a sector with these fragments, of which those that take at most `movable` could
// move.
pub fn Leads.note(edit self, sector: Size, room: Size, fragments: [Fragment], movable: Size) {
  proved require sector < @sector_count, every fragment in fragments { room + fragment.size < most }
  claim never panics
  claim @keeps_all_but(sector, old self)
  claim every fragment in fragments { @allows(sector, room, fragment.size) }

  var note = Note { reach: 0, movable_reach: 0, shortness: 0, stuck_shortness: 0 }
  for i, Fragment { size, .. } in fragments {
    invariant note.reach < most,
      every fragment in fragments[..i] { note.allows(room, fragment.size) }

    (reach, shortness) = (u16(room + size), u16(most - size))
    note.reach = max(note.reach, reach)
    note.shortness = max(note.shortness, shortness)
    if size + slot_size <= movable {
      note.movable_reach = max(note.movable_reach, reach)
    } else {
      note.stuck_shortness = max(note.stuck_shortness, shortness)
    }
  }

  if @notes is none { @notes = Notes.new(@sector_count) }
  if edit @notes is some(notes) { notes.set(sector, note) }
}

// This has to be called whenever a sector gains a fragment or any room.
pub inline fn Leads.forget(edit self, sector: Size) {
  proved require sector < @sector_count
  claim never panics
  claim @keeps_all_but(sector, old self), @is_blank(sector)

  if edit @notes is some(notes) and notes.reach.get(sector) < most { notes.set(sector, blank) }
}

fn Notes.new(sector_count: Size) -> Notes {
  proved require 0 < sector_count <= 1 << 32
  claim never panics
  claim result.is_valid(sector_count),
    every sector in 0..sector_count { result.at(sector) == blank }

  var tree = MaxTree.new(sector_count)
  for sector in 0..sector_count {
    invariant every other, number in tree.numbers {
      number == if other < sector { most } else { 0 }
    }

    tree.increase(sector, most)
  }

  Notes { reach: tree, movable_reach: tree, shortness: tree, stuck_shortness: tree }
}

fn Notes.set(edit self, sector: Size, note: Note) {
  spec size = old @reach.numbers.size
  proved require @is_valid(size), sector < size, note.reach < most or note == blank
  claim never panics
  claim @is_valid(size)
  claim every other in 0..size {
    @at(other) == if other == sector { note } else { (old self).at(other) }
  }

  @reach.set(sector, note.reach)
  @movable_reach.set(sector, note.movable_reach)
  @shortness.set(sector, note.shortness)
  @stuck_shortness.set(sector, note.stuck_shortness)
}

// Whether a sector's note allows for a fragment of this size, when it has this much room.
pub spec fn Leads.allows(self, sector: Int, room: Int, size: Int) -> Bool {
  @is_blank(sector) or @at(sector).allows(room, size)
}

spec fn Note.allows(self, room: Int, size: Int) -> Bool {
  room + size <= @reach
    and most - size <= @shortness
    and (room + size <= @movable_reach or most - size <= @stuck_shortness)
}

// Whether it allows for no fragment that takes at most `movable` and leaves room for `cost`.
pub spec fn Leads.rules_out(self, sector: Int, cost: Int, movable: Int) -> Bool {
  largest = max(movable - slot_size, 0)
  not @is_blank(sector) and not @at(sector).allows(cost - slot_size - largest, largest)
}

pub spec fn Leads.is_blank(self, sector: Int) -> Bool { @at(sector) == blank }

pub spec fn Leads.keeps_all_but(self, sector: Int, was: Leads) -> Bool {
  @sector_count == was.sector_count
    and every other in 0..@sector_count { other == sector or @at(other) == was.at(other) }
}

spec fn Leads.at(self, sector: Int) -> Note {
  if @notes is some(notes) { notes.at(sector) } else { blank }
}

spec fn Notes.at(self, sector: Int) -> Note {
  Note {
    reach: @reach.numbers.get(sector) else most,
    movable_reach: @movable_reach.numbers.get(sector) else most,
    shortness: @shortness.numbers.get(sector) else most,
    stuck_shortness: @stuck_shortness.numbers.get(sector) else most,
  }
}

// A note's reach alone says whether it's blank.
spec fn Notes.is_valid(self, size: Int) -> Bool {
  @reach.numbers.size == size
    and @movable_reach.numbers.size == size
    and @shortness.numbers.size == size
    and @stuck_shortness.numbers.size == size
    and every sector in 0..size { @at(sector).reach < most or @at(sector) == blank }
}
