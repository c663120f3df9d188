// Finds the slots that can't be given a number between ticks.
//
// A slot, or a place on the stack, is *reserved* if some path from there would use its value as a
// truth value or an enemy, however it's copied on the way. That's worked out backward from each
// use. An instruction is looked at again when one that it leads to reserves more, and none can do
// that more than 64 times.

import ./decoder { Instruction }
import ./loader { Program }
import ./ops { Op, slot_count }

// Where a turret carries on after a `fire` or a `wait`. Slot 0 has the lowest bit.
pub type Pause { offset: u16, reserved_slots: u32 }

pub fn Pause.reserves(self, slot: Int) -> Bool { has_bit(@reserved_slots, slot) }

// Returns the pauses in order of their offsets.
pub fn find(program: Program) -> List<Pause> {
  code = decoder.decode(program.bytes.value) catch _ { panic("an accepted program is well formed") }
  instructions = code.instructions[..]
  reserved = reserve(instructions)

  var pauses = List<Pause>()
  for index in 1..instructions.size {
    if instructions[index - 1].op is :fire | :wait {
      offset = instructions[index].offset
      pauses.push(Pause { offset, reserved_slots: reserved[index].slots })
    }
  }

  pauses
}

pub fn pause_at(pauses: [Pause], offset: Int) -> Pause? {
  pause = try pauses.get(pauses.partition_point(pause => pause.offset < offset))
  if pause.offset == offset { pause } else { none }
}

// The top of the stack has the lowest bit, and so does slot 0.
type Reserved { stack: u32 = 0, slots: u32 = 0 }

// Returns what's reserved before each instruction, and then at the program's end.
fn reserve(instructions: [Instruction]) -> List<Reserved> {
  jumps = Jumps(instructions)
  var reserved = List.filled(instructions.size + 1, Reserved {})
  var pending = Pending(instructions.size)
  while pending.next() is some(index) {
    found = reserved[index].merged(reserved_before(instructions[index], index, reserved))
    if found == reserved[index] { continue }

    reserved[index] = found
    if index > 0 { pending.add(index - 1) }
    var jump = jumps.last_to[index]
    while jump is some(from) {
      pending.add(from)
      jump = jumps.earlier[from]
    }
  }

  reserved
}

inline fn reserved_before(instruction: Instruction, index: Int, reserved: [Reserved]) -> Reserved {
  Instruction { op, operand, .. } = instruction
  var found = if op is :jump | :halt { Reserved {} } else { reserved[index + 1] }
  if op is :scan { _ = found.pop() }
  if op.operand is :target { found = found.merged(reserved[operand]) }
  found.undo(op, operand)
  found
}

// Goes from after an instruction to before it. For `scan`, that's from its jump.
inline fn Reserved.undo(edit self, op: Op, operand: i32) {
  match op {
    :drop => @push(false)
    :duplicate => {
      (top, second) = (@pop(), @pop())
      @push(top or second)
    }
    :over => {
      (top, second, third) = (@pop(), @pop(), @pop())
      @push(top or third)
      @push(second)
    }
    :swap => {
      (top, second) = (@pop(), @pop())
      @push(top)
      @push(second)
    }
    :load => if @pop() { @slots = with_bit(@slots, operand, true) }
    :store => {
      @push(has_bit(@slots, operand))
      @slots = with_bit(@slots, operand, false)
    }
    else => {
      for _ in op.pushes { _ = @pop() }
      for kind in op.pops { @push(kind is not :number) }
    }
  }
}

inline fn Reserved.merged(self, other: Reserved) -> Reserved {
  Reserved { stack: @stack | other.stack, slots: @slots | other.slots }
}

inline fn Reserved.push(edit self, is_reserved: Bool) {
  @stack = (@stack <<% 1) | u32(Int(is_reserved))
}

inline fn Reserved.pop(edit self) -> Bool { has_bit(replace(edit @stack, @stack >> 1), 0) }

fn has_bit(bits: u32, position: Int) -> Bool { (bits >> position) & 1 != 0 }

fn with_bit(bits: u32, position: Int, is_set: Bool) -> u32 {
  (bits & ~(u32(1) << position)) | (u32(Int(is_set)) << position)
}

// The jumps to each instruction, as a chain from the last to the first. `earlier` has, for each
// jump, the one before it with the same target.
type Jumps { last_to: List<u16?>, earlier: List<u16?> }

fn Jumps.new(instructions: [Instruction]) -> Jumps {
  var last_to: List<u16?> = List.filled(instructions.size, none), earlier = copy last_to
  for index, instruction in instructions {
    if instruction.op.operand is :target {
      earlier[index] = replace(edit last_to[instruction.operand], u16(index))
    }
  }

  Jumps { last_to, earlier }
}

// The instructions that are still to be looked at. At first that's all of them, from the last back.
type Pending { indexes: List<u16>, has: List<Bool> }

fn Pending.new(count: Size) -> Pending {
  Pending { indexes: List.filled_by(count, index => u16(index)), has: List.filled(count, true) }
}

inline fn Pending.add(edit self, index: u16) {
  if not replace(edit @has[index], true) { @indexes.push(index) }
}

inline fn Pending.next(edit self) -> u16? {
  index = try @indexes.pop()
  @has[index] = false
  index
}
