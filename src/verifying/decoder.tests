const push = u8(Int(Op.push))
const load = u8(Int(Op.load))
const store = u8(Int(Op.store))
const jump = u8(Int(Op.jump))
const halt = u8(Int(Op.halt))

test "operands are little-endian, and jumps lead to instructions" {
  code = decode([push, 0xfe, 0xff, 0xff, 0xff, jump, 10, 0, store, 31, jump, 5, 0])
  expect code.instructions == [
    Instruction { op: :push, offset: 0, operand: -2 },
    Instruction { op: :jump, offset: 5, operand: 3 },
    Instruction { op: :store, offset: 8, operand: 31 },
    Instruction { op: :jump, offset: 10, operand: 1 },
  ]
  expect code.targets == [3, 1]
}

test "a byte that isn't an opcode is refused" {
  for opcode in u8(32)..=255 {
    expect decode([halt, opcode]) fails Refusal { offset: 1, reason: :unknown_opcode(opcode) }
  }
}

test "an operand that's cut short is refused" {
  for op in Op.all {
    for size in 0..op.operand.size {
      bytes = concat([[halt, u8(Int(op))], List.filled(size, u8(0))])
      expect decode(bytes) fails Refusal { offset: 1, reason: :truncated }
    }
  }
}

test "a slot that doesn't exist is refused" {
  expect decode([halt, each(load, store), 32]) fails Refusal {
    offset: 1,
    reason: :no_such_slot(32),
  }
}

test "a jump has to land on the start of an instruction" {
  // The literal's bytes are opcodes too, so they'd run if a jump could reach them.
  opcode = u8(Int(each(Op.jump, :jump_if, :jump_unless, :scan)))
  for target in u8(0)..10 {
    bytes = [push, halt, halt, halt, halt, opcode, target, 0]
    if target == 0 or target == 5 {
      expect decode(bytes) succeeds
    } else if target < 8 {
      expect decode(bytes) fails Refusal { offset: 5, reason: :jump_into_instruction(target) }
    } else {
      expect decode(bytes) fails Refusal { offset: 5, reason: :jump_outside_code(target) }
    }
  }
}

test "the longest program can jump to its last byte, and a longer one is refused" {
  var bytes = List.filled(65_535, halt)
  bytes[..3].copy_from([jump, 0xfe, 0xff])
  expect decode(bytes).targets == [65_532]

  bytes.push(halt)
  expect decode(bytes) fails Refusal { offset: 65_535, reason: :too_long }
}

test "a refusal reads as a place and a reason" {
  refusal = Refusal { offset: 5, reason: :jump_into_instruction(2) }
  expect "{refusal}" == "at byte 5: this jumps to byte 2, which is inside an instruction"
}
