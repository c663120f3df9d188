test "every generated program is accepted" (seed: Int, size: u8) {
  expect turret.verify(program(seed, 4 * Int(size))) succeeds
}

test "so is one that's nearly as long as a program can be" {
  expect turret.verify(program(1, 63_000)) succeeds
}
