import ./calls { build }
import ./checked

test "players' programs are accepted, and have the sizes that the benchmark is meant for" {
  var instructions = 0, bytes = 0, targets = 0
  for seed in 0..50 {
    code = build(program(seed)).bytes()
    expect turret.verify(code) succeeds
    lines = checked.parse(code)
    expect 300 <= lines.size <= 400
    instructions += lines.size
    bytes += code.size
    targets += checked.jump_targets(lines).size
  }

  expect 750 <= bytes / 50 <= 850
  expect 10 <= instructions / targets <= 14
}
