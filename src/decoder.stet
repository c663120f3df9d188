// Turns a program's bytes into instructions of one size, whose jumps lead to other instructions.

import ./ops { Op, max_code_size, slot_count }
import ./refusal { Refusal }

// `operand` is a literal, a slot or the index of the instruction to jump to, as the op says.
// `offset` is where the instruction was in the bytes, for refusals and faults.
pub data Instruction { op: Op, offset: u16, operand: i32 }

// `targets` has the index of the instruction that each jump leads to.
pub data Code { instructions: List<Instruction>, targets: List<u16> }

// No instruction has this index, since a program would need one more byte than it can have.
const inside_instruction: u16 = max_code_size

pub fn decode(bytes: [u8]) -> Code fails Refusal {
  if bytes.size > max_code_size { fail Refusal { offset: max_code_size, reason: :too_long } }

  var instructions = List<Instruction>(), jumps = List<u16>(), offset = 0
  var index_at = List.filled(bytes.size, inside_instruction)
  while offset < bytes.size {
    instruction = read_instruction(bytes, offset)
    index = u16(instructions.size)
    index_at[offset] = index
    if instruction.op.operand is :target { jumps.push(index) }
    instructions.push(instruction)
    offset += 1 + Int(instruction.op.operand.size)
  }

  // A jump may lead forward, so its target can only be found once every instruction has been read.
  var targets = List<u16>()
  for index in jumps {
    edit jump = instructions[index]
    target = find_target(jump, index_at)
    jump.operand = target
    targets.push(target)
  }

  Code { instructions, targets }
}

// Reads one instruction. If it's a jump, its operand is still an offset in the bytes.
fn read_instruction(bytes: [u8], offset: Size) -> Instruction fails Refusal {
  require offset < bytes.size <= max_code_size

  opcode = bytes[offset]
  op = Op.all.get(opcode) else fail Refusal { offset, reason: :unknown_opcode(opcode) }
  if op.operand.size >= bytes.size - offset { fail Refusal { offset, reason: :truncated } }

  operand: i32 = match op.operand {
    :nothing => 0
    :slot => {
      slot = bytes[offset + 1]
      if slot >= slot_count { fail Refusal { offset, reason: :no_such_slot(slot) } }
      slot
    }
    :target => bytes.load_le16(offset + 1)
    :literal => i32.wrap(bytes.load_le32(offset + 1))
  }

  Instruction { op, offset: u16(offset), operand }
}

// Returns the index of the instruction that starts at the offset in a jump's operand.
fn find_target(jump: Instruction, index_at: [u16]) -> u16 fails Refusal {
  offset = jump.offset
  target = jump.operand
  index = index_at.get(target) else fail Refusal { offset, reason: :jump_outside_code(target) }
  if index == inside_instruction {
    fail Refusal { offset, reason: :jump_into_instruction(target) }
  }

  index
}
