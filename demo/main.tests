import system { FakeLog, FakeStdout }

test "the demo finds the excerpt, refuses the unknown one and divides the splice" {
  var stdout = FakeStdout.new()
  code = with Console = edit stdout, Log = FakeLog.new() { main() }
  expect code == 0
  expect stdout.out.utf8_lossy().lines() == [
    "Excerpt: orchard at offset 4200, with 29 landmarks",
    "Unknown: not found",
    "Splice, frames 6 to 194: harbor at offset 900, with 33 landmarks",
    "Splice, frames 200 to 398: orchard at offset 6800, with 34 landmarks",
  ]
}
