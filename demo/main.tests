import system { FakeLog, FakeStdout }

test "the demo catches the overflow, and stops for nothing else" {
  var stdout = FakeStdout.new()
  code = with Console = edit stdout, Log = FakeLog.new() { main() }
  expect code == 0
  expect stdout.out.utf8_lossy().lines() == [
    "Instruction 9 wrote to account 700's balance:",
    "  bytes 0xaf020..0xaf021 went from 100 to 39",
    "990004 instructions ran, with 256 needless traps.",
    "The registers ended on [0xaf020..0xaf028, 0xaf420..0xaf428, 0xaf820..0xaf828, 0xafc20..0xafc28].",
  ]
}
