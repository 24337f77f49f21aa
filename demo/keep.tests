import sim
import system { FakeDisk, FakeLog, FakeStdout }
import tasks

with Fs, Disk, FileInfo, FileControl = FakeDisk.new(), Log = FakeLog.new()

// Returns what a run prints, or none if it fails.
fn run() -> Text? {
  var stdout = FakeStdout.new()
  code = with Console = edit stdout { main() }
  if code == 0 { stdout.out.utf8_lossy() } else { none }
}

test "each run finds the listings of those before it" {
  for block in 0..3 { expect run() == "Posted listing {block}\n" }
}

test "a damaged file is left as it is" {
  io.save(path, "not an image")
  expect run() is none and io.read(path) == "not an image"
}

test "a run that fails or crashes loses no listing" {
  expect run() is not none
  simulate(() => sim.with_crashes(() => { _ = run() }))
  Disk.restart(Sim.below(9))
  var volume = load()
  expect volume.read(0) == "Bicycle, hardly used".pad_end(4096)
}

test "runs at once each post a listing of their own, from the very first" {
  printed = simulate(only: [], () => tasks.map([0; 4], _ => run()))
  for block in 0..4 { expect printed.has("Posted listing {block}\n") }
}

test "whatever fails among runs at once, what was posted is kept, and the next run starts" {
  printed = simulate(() => tasks.map([0; 3], _ => sim.with_crashes(() => run())))
  Disk.restart(Sim.below(9))
  posted = printed.filter_map(line => line) + [run() else panic("the site is locked out")]
  expect Set.of(posted).size == posted.size
}
