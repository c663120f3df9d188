// What a program's bytes mean, as README.md gives it. Only claims use this. It takes nothing from
// the table in ops.stet but the order of the names, so that one slip can't change both.

import ../ops { Op }

// Whether the bytes are whole instructions from end to end, and each jump leads to one of them.
pub spec fn is_well_formed(bytes: [u8]) -> Bool {
  bytes.size <= 65_535 and any count in 0..bytes.size + 1 { has_instructions(bytes, count) }
}

pub spec fn has_instructions(bytes: [u8], count: Int) -> Bool {
  start_of(bytes, count) == bytes.size and every index in 0..count {
    offset = start_of(bytes, index)
    is_instruction_at(bytes, offset)
      and if can_jump(op_at(bytes, offset)) {
        any target in 0..count { start_of(bytes, target) == operand_at(bytes, offset) }
      }
  }
}

// The offset of the instruction that has `index` others before it.
pub spec fn start_of(bytes: [u8], index: Int) -> Int {
  claim result >= 0 and result >= index

  if index <= 0 { 0 } else { end_of(bytes, start_of(bytes, index - 1)) }
}

// Whether one of the program's instructions can jump to this offset.
pub spec fn is_jumped_to(bytes: [u8], offset: Int) -> Bool {
  opaque
  any index in 0..bytes.size {
    from = start_of(bytes, index)
    can_jump(op_at(bytes, from)) and operand_at(bytes, from) == offset
  }
}

pub spec fn end_of(bytes: [u8], offset: Int) -> Int { offset + length_of(byte_at(bytes, offset)) }

pub spec fn is_instruction_at(bytes: [u8], offset: Int) -> Bool {
  0 <= offset
    and end_of(bytes, offset) <= bytes.size
    and byte_at(bytes, offset) < 32
    and if has_slot(op_at(bytes, offset)) { byte_at(bytes, offset + 1) < 32 }
}

pub spec fn op_at(bytes: [u8], offset: Int) -> Op {
  claim if byte_at(bytes, offset) < 32 { Int(result) == byte_at(bytes, offset) }

  Op.all.get(byte_at(bytes, offset)) else :halt
}

// A slot, an offset or a signed number, or 0 if the instruction has no operand.
pub spec fn operand_at(bytes: [u8], offset: Int) -> Int {
  op = op_at(bytes, offset)
  if has_slot(op) { return byte_at(bytes, offset + 1) }
  if can_jump(op) { return two_bytes_at(bytes, offset + 1) }
  if op is not :push { return 0 }

  unsigned = two_bytes_at(bytes, offset + 1) + 0x1_0000 * two_bytes_at(bytes, offset + 3)
  if unsigned < 0x8000_0000 { unsigned } else { unsigned - 0x1_0000_0000 }
}

pub spec fn has_slot(op: Op) -> Bool { op is :load | :store }

pub spec fn can_jump(op: Op) -> Bool { op is :jump | :jump_if | :jump_unless | :scan }

pub spec fn length_of(opcode: Int) -> Int {
  match opcode {
    4 | 5 => 2
    6 => 5
    19..=22 => 3
    else => 1
  }
}

pub spec fn two_bytes_at(bytes: [u8], offset: Int) -> Int {
  byte_at(bytes, offset) + 256 * Int(byte_at(bytes, offset + 1))
}

pub spec fn byte_at(bytes: [u8], offset: Int) -> u8 {
  if 0 <= offset < bytes.size { bytes[offset] } else { 0 }
}

// The table in ops.stet gives each op the operand that it has here.
pub proof fn operand_is_right(op: Op) {
  claim 1 + op.operand.size == length_of(Int(op))
  claim (op.operand is :slot) == has_slot(op) and (op.operand is :target) == can_jump(op)
  claim (op.operand is :literal) == (op is :push)
}

pub proof fn target_is_jumped_to(bytes: [u8], index: Int) {
  require index >= 0, can_jump(op_at(bytes, start_of(bytes, index)))
  claim is_jumped_to(bytes, operand_at(bytes, start_of(bytes, index)))
}

pub proof fn starts_rise(bytes: [u8], earlier: Int, later: Int) {
  require 0 <= earlier <= later
  claim start_of(bytes, earlier) + (later - earlier) <= start_of(bytes, later)
}

pub proof fn starts_differ(bytes: [u8], one: Int, other: Int) {
  require one >= 0, other >= 0
  claim one == other or start_of(bytes, one) != start_of(bytes, other)
}
