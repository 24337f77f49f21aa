// A classified ads site keeps 1,000 listing pages, of 4 KB each, on a disk of 200 sectors.

import volmap { NoRoom, Options, Volume }

const page_size = 4096
const listing_count = 1000

// Returns a page of text, padded with spaces to the size of a block.
fn page(listing: Int, description: Str) -> Text {
  "Listing {listing}\n{"=".repeat(72)}\n{description}\n".pad_end(page_size)
}

fn report(event: Str, volume: Volume) {
  space = volume.space()
  Console.print(
    "{event}: {space.free_bytes.with_commas()} bytes free, {space.free_sectors} whole sectors"
  )
}

fn main() {
  var volume = Volume.new(Options { block_count: listing_count, sector_count: 200 })
  for listing in 0..listing_count {
    volume.write(listing, page(listing, "A bicycle, hardly used. ".repeat(listing % 50 + 1)))
  }

  report("Posted", volume)

  for listing in 0..listing_count {
    if listing % 4 != 0 { volume.write(listing, page(listing, "Sold.")) }
  }

  report("Sold three in four", volume)
  report("Repacked {volume.repack()} sectors", volume)

  // A page with no padding doesn't shrink, so these soon fill the disk.
  for listing in 0..listing_count {
    volume.write(listing, "Buy now!".repeat(page_size / 8)) catch NoRoom(refusal) {
      Console.print("Listing {listing} was refused: {refusal}")
      text = volume.read(listing).utf8_lossy()
      Console.print("It still says: {text.trim().cut_last('\n').1 else ""}")
      break
    }
  }
}
