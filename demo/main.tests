import system { FakeLog, FakeStdout }

test "the house comes back and the pier stays, and the reversal shows the first picture again" {
  var stdout = FakeStdout.new()
  code = with Console = edit stdout, Log = FakeLog.new() { main() }
  expect code == 0
  text = stdout.out.utf8_lossy()
  lines = text.lines()
  expect lines[10] == "Undoing Mallory's afternoon would change 81 blocks."
  expect lines[13..21] == [
    "         #####",
    "       #########",
    "     #############                    ##",
    "      #         #    ooooooooooooo    ##",
    "      #         #     o    o    o     ##",
    "      #         #     o    o    o     ##",
    "  ========================================",
    "  ========================================",
  ]

  expect lines[23..31] == lines[1..9]
}
