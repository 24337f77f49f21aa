// Why saving and opening end without a panic, and why saving reads each sector once.
//
// The claims about panics are here and not on `save` and `open`, where they'd have to hold whatever
// the caller's function did.

part of volmap

// Opening ends without a panic, whatever the bytes are and however they're cut into pieces. After
// those, the source gives none for ever, or else empty pieces.
internal fn opens(
  take pieces: List<List<u8>>,
  ends_with_none: Bool,
  sector_count: Count?,
  block_count: Count?,
) -> Bool {
  claim never panics
  claim terminates

  end: List<u8>? = if ends_with_none { none } else { List<u8>() }
  _ = Volume.open(() => pieces.pop() else end, sector_count, block_count) catch _ { return false }
  true
}

internal fn saves(edit volume: Volume) {
  claim never panics except [add_one]
  claim terminates

  volume.save(_ => {})
}

proof fn few_are_marked(marks: [Bool], live: [Size]) {
  require every sector, mark in marks {
    if mark { sector < live.size and live[sector] > 0 }
  }

  claim marks.count(it => it) <= live.size - live.count(bytes => bytes == 0)
}
