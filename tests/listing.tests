// Lists bytes as text, and reads that back.

import random
import turret { Op }
import ./checked
import ./generator

test "each instruction has a line, and a jump's target has a label" {
  expect turret.list([6, 0, 0, 0, 0, 22, 13, 0, 5, 0, 4, 0, 29, 31])
    == "  push 0\n  scan at_13\n  store 0\n  load 0\n  fire\nat_13:\n  halt\n"
}

test "a target has one label, however many jumps lead to it" {
  expect turret.list([20, 3, 0, 21, 3, 0]) == "  jump_if at_3\nat_3:\n  jump_unless at_3\n"
}

test "numbers are listed with their signs" {
  expect turret.list([6, 0, 0, 0, 128, 6, 255, 255, 255, 127])
    == "  push -2147483648\n  push 2147483647\n"
}

test "unsafe and empty programs can be listed" {
  expect turret.list([29, 19, 0, 0]) == "at_0:\n  fire\n  jump at_0\n"
  expect turret.list([]) == ""
  expect reads_back([29, 19, 0, 0]) and reads_back([])
}

test "a jump into an instruction can't be listed" {
  shown = turret.list([19, 1, 0]) catch refusal { "{refusal}" }
  expect shown == "at byte 0: this jumps to byte 1, which is inside an instruction"
}

test "too many bytes can't be listed" {
  expect turret.list(List.filled(65_536, u8(31))) fails turret.Refusal {
    offset: 65_535,
    reason: :too_long,
  }
}

// The checked interpreter's parser says which bytes are well formed.
fn check_listing(bytes: [u8]) {
  lines = checked.parse(bytes) catch _ {
    _ = turret.verify(bytes) catch refusal { expect turret.list(bytes) fails refusal }
    return
  }

  text = turret.list(bytes)
  targets = checked.jump_targets(lines)
  expect text.count("\n") == lines.size + targets.size
  expect turret.assemble(text).bytes() == bytes
}

test "a damaged program reads back, or else gets the verifier's refusal" (seed: Int) {
  bytes = generator.program(seed, 100)
  check_listing(bytes)

  var rng = random.new(seed)
  for _ in 0..10 { check_listing(generator.damaged(bytes, edit rng)) }
}

fn reads_back(bytes: [u8]) -> Bool { turret.assemble(turret.list(bytes)).bytes() == bytes }

// Makes each number into an operand that suits its op. Any well-formed program can come of this.
fn well_formed(instructions: [(Op, i32)]) -> List<u8> {
  var starts = List<u16>(), size = 0
  for (op, _) in instructions {
    starts.push(u16(size))
    size += 1 + Int(op.operand.size)
  }

  var bytes = List<u8>()
  for (op, number) in instructions {
    bytes.push(u8(Int(op)))
    match op.operand {
      :nothing => {}
      :slot => bytes.push(u8(Int(number).floor_mod(32)))
      :target => bytes.put_le16(starts[Int(number).floor_mod(starts.size)])
      :literal => bytes.put_le32(u32.wrap(number))
    }
  }

  bytes
}

test "any well-formed bytes read back, however unsafe" (instructions: List<(Op, i32)>) {
  expect reads_back(well_formed(instructions))
}

test "every op reads back, with every slot and the extreme numbers" {
  op = each(Op.all)
  numbers = List.filled_by(32, slot => i32(slot)) + [-1, i32.min_value(), i32.max_value()]
  expect reads_back(well_formed(numbers.map(number => (op, number))))
}

test "the longest program reads back, with jumps to both ends" {
  var bytes = List.filled(65_535, u8(30))
  for at, byte in [u8(19), 254, 255, 19, 0, 0] { bytes[at] = byte }
  expect reads_back(bytes)
}

// A listing has to stay within the limit on a text's size, or it wouldn't read back.
test "no op takes more than 13 bytes of text for each of its own, even with a label" {
  op = each(Op.all)
  bytes = well_formed(List.filled_by(4_000, n => (op, i32.min_value() + i32(n))))
  expect turret.list(bytes).size <= 13 * bytes.size and 13 * 65_535 <= turret.max_text_size
}
