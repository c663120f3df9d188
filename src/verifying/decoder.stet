// Turns a program's bytes into instructions of one size, whose jumps lead to other instructions.

import ../ops { Op, max_code_size, slot_count }
import ../refusal { Reason, Refusal }
import ../spec/encoding { end_of, is_instruction_at, is_well_formed, op_at, operand_at, start_of }

// `operand` is a literal, a slot or the index of the instruction to jump to, as the op says.
// `offset` is where the instruction was in the bytes, for refusals and faults.
pub data Instruction { op: Op, offset: u16, operand: i32 }

// `targets` has the index of the instruction that each jump leads to.
pub data Code { instructions: List<Instruction>, targets: List<u16> }

// No instruction has this index, since a program would need one more byte than it can have.
const inside_instruction: u16 = max_code_size

pub fn decode(bytes: [u8]) -> Code fails Refusal {
  claim never panics
  claim terminates
  claim if succeeds {
    is_in_range(result) and is_decoding_of(result.instructions, bytes)
  }

  claim if succeeds {
    every target in result.targets { encoding.is_jumped_to(bytes, start_of(bytes, target)) }
  }

  claim if succeeds { is_well_formed(bytes) }
  claim if fails refusal { is_malformed_as(bytes, refusal) }

  if bytes.size > max_code_size { fail Refusal { offset: max_code_size, reason: :too_long } }

  var instructions = List<Instruction>(), jumps = List<u16>(), offset = 0
  var index_at = List.filled(bytes.size, inside_instruction)
  while offset < bytes.size {
    invariant instructions.size <= offset <= bytes.size and 3 * jumps.size <= offset
    invariant covers(instructions, bytes, offset)
    invariant every instruction in instructions {
      instruction.operand == operand_at(bytes, instruction.offset)
    }

    invariant every at, index in index_at {
      index == inside_instruction
        or (index < instructions.size and instructions[index].offset == at)
    }

    invariant every index, instruction in instructions { index_at[instruction.offset] == index }
    invariant every index in jumps {
      index < instructions.size and instructions[index].op.operand is :target
    }

    invariant every index, instruction in instructions {
      if instruction.op.operand is :target {
        any jump in jumps { jump == index }
      }
    }

    invariant every a in 0..jumps.size {
      every b in 0..a { jumps[b] < jumps[a] }
    }

    instruction = read_instruction(bytes, offset)
    index = u16(instructions.size)
    index_at[offset] = index
    if instruction.op.operand is :target { jumps.push(index) }
    instructions.push(instruction)
    offset += 1 + Int(instruction.op.operand.size)
  }

  // A jump may lead forward, so its target can only be found once every instruction has been read.
  var targets = List<u16>()
  spec raw = instructions
  for done, index in jumps {
    invariant every i, instruction in instructions {
      instruction.op == raw[i].op and instruction.offset == raw[i].offset
    }

    invariant every i, instruction in instructions {
      if instruction.op.operand is not :target { instruction == raw[i] }
    }

    invariant every later in done..jumps.size { instructions[jumps[later]] == raw[jumps[later]] }
    invariant every i, target in targets {
      target < raw.size
        and instructions[jumps[i]].operand == target
        and raw[target].offset == raw[jumps[i]].operand
    }

    proof encoding.target_is_jumped_to(bytes, index)
    prove every at in 0..bytes.size {
      if index_at[at] == inside_instruction { not is_start(bytes, at) }
    } by {
      prove every later in raw.size..at + 1 { start_of(bytes, later) >= bytes.size }
    }

    prove raw[index].offset == start_of(bytes, index) and is_start(bytes, raw[index].offset)
    edit jump = instructions[index]
    target = find_target(jump, index_at)
    jump.operand = target
    targets.push(target)
  }

  Code { instructions, targets }
}

// Whether a refusal's place is the start of an instruction, and its reason is true of that.
pub spec fn is_malformed_as(bytes: [u8], refusal: Refusal) -> Bool {
  Refusal { offset, reason } = refusal
  if reason is :too_long { return bytes.size > 65_535 and offset == 65_535 }

  offset < bytes.size and is_start(bytes, offset) and is_wrong_at(bytes, offset, reason)
}

spec fn is_wrong_at(bytes: [u8], offset: Int, reason: Reason) -> Bool {
  (op, operand) = (op_at(bytes, offset), operand_at(bytes, offset))
  match reason {
    :unknown_opcode(opcode) => opcode == encoding.byte_at(bytes, offset) and opcode >= 32
    :truncated => end_of(bytes, offset) > bytes.size
    :no_such_slot(slot) => encoding.has_slot(op) and slot == operand and slot >= 32
    :jump_outside_code(target) =>
      encoding.can_jump(op) and target == operand and target >= bytes.size
    :jump_into_instruction(target) => encoding.can_jump(op)
      and target == operand
      and target < bytes.size
      and not is_start(bytes, target)
    else => false
  }
}

spec fn is_start(bytes: [u8], offset: Int) -> Bool {
  any index in 0..offset + 1 { start_of(bytes, index) == offset }
}

// Whether every slot and every jump's target exists.
pub spec fn is_in_range(code: Code) -> Bool {
  count = code.instructions.size
  count <= max_code_size
    and code.targets.size < max_code_size
    and (every target in code.targets { target < count })
    and every instruction in code.instructions {
      match instruction.op.operand {
        :slot => 0 <= instruction.operand < slot_count
        :target => any target in code.targets { target == instruction.operand }
        :nothing | :literal => true
      }
    }
}

// Whether the instructions are just those in the bytes, with the same slots and literals, and each
// jump leads to the one that starts at the offset that it names.
pub spec fn is_decoding_of(instructions: [Instruction], bytes: [u8]) -> Bool {
  covers(instructions, bytes, bytes.size) and every instruction in instructions {
    operand = operand_at(bytes, instruction.offset)
    if instruction.op.operand is :target {
      0 <= instruction.operand < instructions.size
        and instructions[instruction.operand].offset == operand
    } else {
      instruction.operand == operand
    }
  }
}

// Whether the instructions lie end to end over the first `size` bytes, and have their opcodes.
spec fn covers(instructions: [Instruction], bytes: [u8], size: Int) -> Bool {
  size == start_of(bytes, instructions.size) and every index, instruction in instructions {
    instruction.offset == start_of(bytes, index)
      and is_instruction_at(bytes, instruction.offset)
      and instruction.op == op_at(bytes, instruction.offset)
  }
}

// Reads one instruction. If it's a jump, its operand is still an offset in the bytes.
fn read_instruction(bytes: [u8], offset: Size) -> Instruction fails Refusal {
  require offset < bytes.size <= max_code_size
  claim if succeeds {
    result.offset == offset
      and is_instruction_at(bytes, offset)
      and result.op == op_at(bytes, offset)
      and result.operand == operand_at(bytes, offset)
      and offset + 1 + result.op.operand.size == end_of(bytes, offset)
  }

  claim if fails refusal {
    refusal.offset == offset and is_wrong_at(bytes, offset, refusal.reason)
  }

  opcode = bytes[offset]
  op = Op.all.get(opcode) else fail Refusal { offset, reason: :unknown_opcode(opcode) }
  if op.operand.size >= bytes.size - offset { fail Refusal { offset, reason: :truncated } }

  operand: i32 = match op.operand {
    :nothing => 0
    :slot => {
      slot = bytes[offset + 1]
      if slot >= slot_count { fail Refusal { offset, reason: :no_such_slot(slot) } }
      slot
    }
    :target => bytes.load_le16(offset + 1)
    :literal => i32.wrap(bytes.load_le32(offset + 1))
  }

  Instruction { op, offset: u16(offset), operand }
}

// Returns the index of the instruction that starts at the offset in a jump's operand.
fn find_target(jump: Instruction, index_at: [u16]) -> u16 fails Refusal {
  offset = jump.offset
  target = jump.operand
  index = index_at.get(target) else fail Refusal { offset, reason: :jump_outside_code(target) }
  if index == inside_instruction {
    fail Refusal { offset, reason: :jump_into_instruction(target) }
  }

  index
}
