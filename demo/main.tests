import system { FakeLog, FakeStdout }

test "the demo tells Ann's story" {
  var stdout = FakeStdout.new()
  code = with Console = edit stdout, Log = FakeLog.new() { main() }
  expect code == 0
  expect stdout.out.utf8_lossy().lines() == [
    "day 1: 4 KiB written",
    "day 1: 30 KiB written",
    "day 2: 30 KiB refused: user 1000 would pass the hard limit on blocks",
    "  user 1000: 35 blocks, 2 files, grace ends on day 8",
    "  group 100: 35 blocks, 2 files",
    "day 7: 1 KiB written",
    "day 8: 1 KiB refused: user 1000 has run out of grace for blocks",
    "day 8: the video goes to user 1001",
    "day 8: 1 KiB written",
    "the books take 68 bytes, and a recount finds 0 errors",
    "  user 1000: 6 blocks, 1 file",
    "  user 1001: 31 blocks, 1 file",
    "  group 100: 37 blocks, 2 files",
  ]
}
