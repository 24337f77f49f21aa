// Remembers enough of each sector's fragments that a search for one to move needn't read it again.
//
// A note splits them into those that could move when it was made, and those that were too large.
// The sector is only worth reading again if one of the first kind would make enough room, or one of
// the second could now move. A sector with no note is always worth reading.

import ./max_tree { MaxTree }
import ./packed_sector { Fragment, slot_size }

// The notes take no memory, and no time from a write, until the first is made.
pub type Leads { pub readonly sector_count: Size, notes: Notes? = none }
  claim 0 < @sector_count <= 1 << 32
  claim if @notes is some(notes) { notes.has_size(@sector_count) }

data Notes {
  // The size of fragment that each sector could take, once the largest of the first kind had moved.
  reach: MaxTree,

  // How much less than `most` the size of the smallest of the second kind is.
  shortness: MaxTree,
}

// No fragment is this large. As a reach, it means that the sector has no note.
const most = 65_535

spec fn Notes.has_size(self, size: Int) -> Bool {
  @reach.numbers.size == size and @shortness.numbers.size == size
}

spec fn Leads.reach(self, sector: Int) -> Int {
  if @notes is some(notes) { notes.reach.numbers.get(sector) else most } else { most }
}

spec fn Leads.shortness(self, sector: Int) -> Int {
  if @notes is some(notes) { notes.shortness.numbers.get(sector) else 0 } else { 0 }
}

pub spec fn Leads.has_note(self, sector: Int) -> Bool { @reach(sector) < most }

// Whether the notes allow for a fragment of this size, in a sector with this much room.
pub spec fn Leads.allows(self, sector: Int, room: Int, size: Int) -> Bool {
  not @has_note(sector) or room + size <= @reach(sector) or most - size <= @shortness(sector)
}

// Whether a sector's note allows no fragment that takes at most `movable` and leaves room for
// `cost`.
pub spec fn Leads.rules_out(self, sector: Int, cost: Int, movable: Int) -> Bool {
  @has_note(sector)
    and @reach(sector) < cost - slot_size
    and @shortness(sector) < most + slot_size - movable
}

pub spec fn Leads.keeps_all_but(self, sector: Int, was: Leads) -> Bool {
  @sector_count == was.sector_count and every other in 0..@sector_count {
    other == sector
      or (@reach(other) == was.reach(other) and @shortness(other) == was.shortness(other))
  }
}

pub fn Leads.new(sector_count: Size) -> Leads {
  proved require 0 < sector_count <= 1 << 32

  Leads { sector_count }
}

// Returns the first sector from `from` on that may have room for `cost` bytes once it has lost a
// fragment that takes at most `movable`, or else the number of sectors.
pub fn Leads.next(self, from: Size, cost: Size, movable: Size) -> Size {
  proved require from <= @sector_count, cost <= 1 << 16
  claim never panics
  claim from <= result <= @sector_count
  claim every sector in from..result { @rules_out(sector, cost, movable) }

  some(Notes { reach, shortness }) = @notes else return from
  min(
    reach.skip_less(from, cost - slot_size),
    shortness.skip_less(from, most + slot_size - movable),
  )
}

// Makes a note of a sector with these fragments, of which those that take at most `movable` could
// move.
pub fn Leads.note(edit self, sector: Size, room: Size, fragments: [Fragment], movable: Size) {
  proved require sector < @sector_count, every fragment in fragments { room + fragment.size < most }
  claim never panics
  claim @keeps_all_but(sector, old self)
  claim every fragment in fragments { @allows(sector, room, fragment.size) }

  var reach = 0, shortness = 0
  for i, Fragment { size, .. } in fragments {
    invariant every fragment in fragments[..i] {
      room + fragment.size <= reach or most - fragment.size <= shortness
    }

    if size + slot_size <= movable {
      reach = max(reach, room + size)
    } else {
      shortness = max(shortness, most - size)
    }
  }

  if @notes is none { @notes = Notes.blank(@sector_count) }
  if edit @notes is some(notes) {
    notes.reach.set(sector, u16(reach))
    notes.shortness.set(sector, u16(shortness))
  }
}

// This has to be called whenever a sector gains a fragment or any room.
pub inline fn Leads.forget(edit self, sector: Size) {
  proved require sector < @sector_count
  claim never panics
  claim @keeps_all_but(sector, old self), not @has_note(sector)

  if edit @notes is some(notes) { notes.forget(sector) }
}

fn Notes.blank(sector_count: Size) -> Notes {
  proved require 0 < sector_count <= 1 << 32
  claim never panics
  claim result.has_size(sector_count)
  claim every sector in 0..sector_count {
    result.reach.numbers[sector] == most and result.shortness.numbers[sector] == 0
  }

  var notes = Notes { reach: MaxTree.new(sector_count), shortness: MaxTree.new(sector_count) }
  for sector in 0..sector_count { notes.forget(sector) }
  notes
}

fn Notes.forget(edit self, sector: Size) {
  proved require sector < @reach.numbers.size
  claim never panics
  claim @reach.numbers == (old @reach.numbers).with_item_at(sector, most)

  reach = @reach.get(sector)
  if reach < most { @reach.increase(sector, most - reach) }
}
