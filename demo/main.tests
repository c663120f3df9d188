import system { FakeLog, FakeStdout }

test "honest turrets play, a spinner does no harm, and cheats are refused" {
  var stdout = FakeStdout.new()
  code = with Console = edit stdout, Log = FakeLog.new() { main() }
  expect code == 0
  expect stdout.out.utf8_lossy().lines() == [
    "weakest first: killed 10, let 2 through",
    "stubborn: killed 8, let 4 through",
    "  first fault at byte 9: the enemy has vanished",
    "spinner: killed 0, let 12 through",
    "  first fault at byte 0: the turret ran out of fuel for this tick",
    "forger: refused at byte 5: this needs an enemy, but gets a number",
    "smuggler: refused at byte 5: this jumps to byte 1, which is inside an instruction",
  ]
}
