// Remembers enough of each sector's fragments that a search for one to move needn't read it again.
//
// A note splits them into those that could move when it was made, and those that were too large.
// The sector is only worth reading again if one of the first kind would make enough room, or one of
// the second could now move. A sector with no note is always worth reading.

import ./max_tree { MaxTree }
import ./packed_sector { Fragment, slot_size }

// The notes take no memory, and no time from a write, until the first is made.
pub type Leads { sector_count: Size, notes: Notes? = none }

data Notes {
  // The size of fragment that each sector could take, once the largest of the first kind had moved.
  reach: MaxTree,

  // How much less than `most` the size of the smallest of the second kind is.
  shortness: MaxTree,
}

// No fragment is this large. As a reach, it means that the sector has no note.
const most = 65_535

pub fn Leads.new(sector_count: Size) -> Leads { Leads { sector_count } }

// Returns the first sector from `from` on that may have room for `cost` bytes once it has lost a
// fragment that takes at most `movable`, or else the number of sectors.
pub fn Leads.next(self, from: Size, cost: Size, movable: Size) -> Size {
  some(Notes { reach, shortness }) = @notes else return from
  min(
    reach.skip_less(from, cost - slot_size),
    shortness.skip_less(from, most + slot_size - movable),
  )
}

// Makes a note of a sector with these fragments, of which those that take at most `movable` could
// move.
pub fn Leads.note(edit self, sector: Size, room: Size, fragments: [Fragment], movable: Size) {
  var reach = 0, shortness = 0
  for Fragment { size, .. } in fragments {
    if size + slot_size <= movable {
      reach = max(reach, room + size)
    } else {
      shortness = max(shortness, most - size)
    }
  }

  if @notes is none { @notes = Notes.blank(@sector_count) }
  if edit @notes is some(notes) {
    notes.reach.set(sector, u16(reach))
    notes.shortness.set(sector, u16(shortness))
  }
}

// This has to be called whenever a sector gains a fragment or any room.
pub inline fn Leads.forget(edit self, sector: Size) {
  if edit @notes is some(notes) { notes.forget(sector) }
}

fn Notes.blank(sector_count: Size) -> Notes {
  var notes = Notes { reach: MaxTree.new(sector_count), shortness: MaxTree.new(sector_count) }
  for sector in 0..sector_count { notes.forget(sector) }
  notes
}

fn Notes.forget(edit self, sector: Size) {
  reach = @reach.get(sector)
  if reach < most { @reach.increase(sector, most - reach) }
}
