import random
import ../../tests/calls
import ../../tests/checked
import ../../tests/generator
import ../../tests/juggler
import ../../tests/players
import ../builder { Builder }

fn ordinary_programs(seed: Int) -> List<List<u8>> {
  [
    calls.build(players.program(seed)).bytes(),
    generator.program(seed, 200),
    juggler.program(seed, 130),
  ]
}

// If it didn't, nothing would go wrong, but loading would be slow.
test "it accepts ordinary programs by itself" (seed: Int) {
  for bytes in ordinary_programs(seed) { expect accepts(bytes) }
}

test "it accepts no damaged program that the plain verifier refuses" (seed: Int) {
  var rng = random.new(seed)
  for original in ordinary_programs(seed) {
    for _ in 0..5 {
      bytes = generator.damaged(original, edit rng)
      expect not accepts(bytes) or verifier.accepts(bytes)
      expect not accepts(original[..rng.below(original.size)] + [6])
    }
  }
}

test "it has a row of types for each target of a jump, and no other instruction" (seed: Int) {
  for bytes in ordinary_programs(seed) {
    lines = checked.parse(bytes)
    targets = checked.jump_targets(lines)
    code = vector_decoder.decode(bytes) else panic("an ordinary program can be decoded")
    expect code.join_limit - first_join == targets.size
    for index, offset in lines.keys() { expect (code.joins[index] != 0) == targets.has(offset) }
  }
}

const wait = u8(Int(Op.wait))
const halt = u8(Int(Op.halt))

// A load, a jump and a push, each without its last byte.
const cut_short: List<List<u8>> = [[4], [19, 0], [6, 0, 0, 0]]

test "an instruction may lie across two blocks, and a jump into it is still refused" {
  for before in 55..70 {
    for target in 0..before + 11 {
      // A literal of halts, then a drop and a jump.
      bytes = concat([List.filled(before, wait), [6, halt, halt, halt, halt, 0, 19, u8(target), 0]])
      if target >= before - 1 { expect accepts(bytes) == verifier.accepts(bytes) }
    }
  }
}

test "a program may end anywhere in a block, but not inside an instruction" {
  for size in 0..135 {
    expect accepts(List.filled(size, halt)) == (size > 0)
    expect not accepts(List.filled(size, wait))
    for cut in cut_short { expect not accepts(List.filled(size, halt) + cut) }
  }
}

fn expect_accepted(program: Builder, is_quick: Bool) {
  expect accepts(program.bytes()) == is_quick
  expect program.verify() succeeds
}

test "a deep stack is left to the plain verifier" {
  depth = each(27, 28, 32)
  var program = Builder()
  for _ in 0..depth { program.op(:push_true) }
  program.op(:halt)
  expect_accepted(program, depth == 27)
}

test "so is a program with very many joins" {
  joins = each(56, 57, 248, 249, 600)
  var program = Builder()
  for label in 0..joins {
    program.jump("{label}")
    program.label("{label}")
  }

  var unsafe = copy program
  program.op(:halt)
  expect_accepted(program, joins <= 248)

  unsafe.op(:drop)
  unsafe.op(:halt)
  expect not accepts(unsafe.bytes())
}

test "so is one that's only reached by a long chain of jumps backward" {
  links = each(1..=5)
  var program = Builder()
  program.jump("{links}")
  program.label("0")
  program.op(:halt)
  for link in 1..=links {
    program.label("{link}")
    program.jump("{link - 1}")
  }

  expect_accepted(program, links < max_sweeps)
}
