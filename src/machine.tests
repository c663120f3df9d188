import random
import ../tests/checked { Machine, Value }
import ../tests/field { Field, with_enemies }
import ../tests/generator

fn untagged(value: Value) -> Int {
  match value {
    :number(number) => number
    :truth(truth) => Int(truth)
    :enemy(enemy) => enemy.id
  }
}

fn Turret.values(self) -> List<Int> {
  if @stack.depth == 0 { [] } else { @below[1..@stack.depth] + [@stack.top] }
}

// Enemies come and go between ticks, and the fuel sometimes runs out.
fn expect_same_ticks(bytes: [u8], program: Program, edit rng: random.Rng) {
  lines = checked.parse(bytes)
  var fast = Turret(program), slow = Machine {}
  for _ in 0..30 {
    ids = [0, 1, -100, Int.min_value()].filter(_ => rng.chance(0.9))
    field = Field { ..with_enemies(ids), has_round: rng.chance(0.5) }
    fuel = if rng.chance(0.05) { rng.below(30) } else { 300 }
    expect fast.tick(field, fuel) == slow.tick(lines, field, fuel)
    expect fast.values() == slow.stack.map(value => untagged(value))
    for slot, held in slow.slots {
      if held is some(value) { expect fast.slots[slot] == untagged(value) }
    }
  }
}

test "a turret does what the checked interpreter does" (seed: Int, size: u8) {
  var rng = random.new(seed)
  bytes = generator.program(seed, 3 * Int(size))
  expect_same_ticks(bytes, verifier.verify(bytes), edit rng)
}

// If the verifier let something unsafe through, the checked interpreter would fail here.
test "so does one with a damaged program that's still accepted" (seed: Int) {
  var rng = random.new(seed)
  original = generator.program(seed, 120)
  for _ in 0..10 {
    bytes = generator.damaged(original, edit rng)
    program = verifier.verify(bytes) catch _ { continue }
    expect_same_ticks(bytes, program, edit rng)
  }
}
