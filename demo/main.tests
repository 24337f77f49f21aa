import system { FakeLog, FakeStdout }

test "the demo prints what README.md shows" {
  var stdout = FakeStdout.new()
  code = with Console = edit stdout, Log = FakeLog.new() { main() }
  expect code == 0
  expect stdout.out.utf8_lossy().lines() == [
    "Posted: 178,350 bytes free, 39 whole sectors",
    "Sold three in four: 637,320 bytes free, 34 whole sectors",
    "Repacked 120 sectors: 637,320 bytes free, 154 whole sectors",
    "Listing 162 was refused: no sector has room for 4096 bytes (2142 are free on the whole disk)",
    "It still says: Sold.",
  ]
}
