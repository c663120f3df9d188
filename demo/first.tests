import system { FakeStdout }

const readme: Str = embed "../README.md"
const source: Str = embed "first.stet"

test "README.md shows this program, and just what it prints" {
  var stdout = FakeStdout.new()
  with Console = edit stdout { main() }
  expect readme.contains("```stet\n{source.replace("import turret", "import game/turret")}```")
  expect readme.contains("```\n{stdout.out.utf8_lossy()}```")
}
