import sim
import system { FakeDisk, FakeLog, FakeStdout }

with Fs, Disk, FileInfo, FileControl = FakeDisk.new(), Log = FakeLog.new()

// Returns what a run prints, or none if it fails.
fn run() -> Text? {
  var stdout = FakeStdout.new()
  code = with Console = edit stdout { main() }
  if code == 0 { stdout.out.utf8_lossy() } else { none }
}

test "each run finds the listings of those before it" {
  for block in 0..3 { expect run() == "Posted listing {block}\n" }
}

test "a damaged file is left as it is" {
  io.save(path, "not an image")
  expect run() is none and io.read(path) == "not an image"
}

test "a run that fails or crashes loses no listing" {
  expect run() is not none
  simulate(() => sim.with_crashes(() => { _ = run() }))
  Disk.restart(Sim.below(9))
  var volume = load()
  expect volume.read(0) == "Bicycle, hardly used".pad_end(4096)
}
