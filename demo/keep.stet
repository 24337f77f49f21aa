// Keeps a volume in a file from one run to the next. Each run posts one more listing.

import io
import volmap { Options, Volume }

const path: Path = "listings.image"

fn load() -> Volume {
  // Only a missing file means a new site. Any other failure ends the run, and the file is kept.
  file = io.open(path) catch io.Error { reason: :missing, .. } {
    return Volume.new(Options { block_count: 1000, sector_count: 100 })
  }

  var at: Size = 0
  Volume.open(() => file.next_at(edit at))
}

fn main() {
  // Runs take turns, from before they load until they've saved. Never lock the image itself.
  _lock = io.lock("listings.lock")

  var volume = load(), block = 0
  while volume.read(block)[0] != 0 { block += 1 }
  volume.write(block, "Bicycle, hardly used".pad_end(4096))

  // After a failure or a power cut, the file has the old image or the new one, and never a part.
  io.save_with(path, add => volume.save(add))
  Console.print("Posted listing {block}")
}
