// Times saving and opening 500,000 of the ads site's pages, after as many overwrites on a disk
// that's 90% full. It keeps the image in a temporary file.

import io
import random
import volmap { NoRoom, Options, Volume }
import ./ads_site { markup_page, mean_cost }

const page_count = 500_000

fn busy_site() -> Volume {
  var rng = random.new(1)
  samples = List.filled_by(2048, _ => markup_page(edit rng))
  sector_count = page_count * mean_cost(samples) * 100 / 90 / 4096
  var volume = Volume.new(Options { block_count: page_count, sector_count })
  for step in 0..2 * page_count {
    block = if step < page_count { step } else { rng.below(page_count) }
    volume.write(block, samples[rng.below(samples.size)])
  }

  volume
}

fn save(path: Path) {
  var volume = busy_site(), size = 0
  start = Clock.monotonic()
  volume.save(piece => { size += piece.size })
  counted = Clock.monotonic()
  io.save_with(path, add => volume.save(add))
  Log.line("saved in {counted - start}, or to a file in {Clock.monotonic() - counted}")
  Console.print("{size.with_commas()} bytes for {volume.space()}")
}

fn open(path: Path) {
  (file, start) = (io.open(path), Clock.monotonic())
  var at: Size = 0
  volume = Volume.open(() => file.next_at(edit at))
  Log.line("opened in {Clock.monotonic() - start}")
  Console.print("opened with {volume.space()}")
}

fn main() {
  io.with_temp_folder(folder => {
    save("{folder}/image")
    open("{folder}/image")
  })
}
