// Finds the slots that can't be given a number between ticks.
//
// A slot, or a place on the stack, is *reserved* if some path from there would use its value as a
// truth value or an enemy, however it's copied on the way. That's worked out backward from each
// use. An instruction is looked at again when one that it leads to reserves more, and none can do
// that more than 64 times.

import ./flow { Flow, nowhere }
import ./loader { Program }
import ./ops { Op, size_of, slot_count }

// Where a turret carries on after a `fire` or a `wait`. Slot 0 has the lowest bit.
pub type Pause { offset: u16, reserved_slots: u32 }

pub fn Pause.reserves(self, slot: Int) -> Bool { has_bit(@reserved_slots, slot) }

// Returns the pauses in order of their offsets.
pub fn find(program: Program) -> List<Pause> {
  bytes = program.bytes.value[..]
  ways = Flow(bytes)
  reserved = reserve(bytes, ways)

  var pauses = List<Pause>()
  for start in ways.starts {
    if Op.all[bytes[start]] is :fire | :wait {
      pauses.push(Pause { offset: start + 1, reserved_slots: reserved[start + 1].slots })
    }
  }

  pauses
}

pub fn pause_at(pauses: [Pause], offset: Int) -> Pause? {
  pause = try pauses.get(pauses.partition_point(pause => pause.offset < offset))
  if pause.offset == offset { pause } else { none }
}

// The top of the stack has the lowest bit, and so does slot 0.
type Reserved { stack: u32 = 0, slots: u32 = 0 }

// Returns what's reserved at each offset where an instruction starts or ends.
fn reserve(bytes: [u8], ways: Flow) -> List<Reserved> {
  var reserved = List.filled(bytes.size + 1, Reserved {})
  var pending = Pending { offsets: ways.starts, has: List.filled(bytes.size, true) }
  while pending.next() is some(offset) {
    found = reserved[offset].merged(reserved_before(bytes, offset, reserved))
    if found == reserved[offset] { continue }

    reserved[offset] = found
    pending.add_all_before(offset, ways)
  }

  reserved
}

inline fn reserved_before(bytes: [u8], offset: Int, reserved: [Reserved]) -> Reserved {
  op = Op.all[bytes[offset]]
  end = offset + size_of(bytes[offset])
  var found = if op is :jump | :halt { Reserved {} } else { reserved[end] }
  if op is :scan { _ = found.pop() }
  if op.operand is :target { found = found.merged(reserved[bytes.load_le16(offset + 1)]) }
  found.undo(op, bytes[end - 1])
  found
}

// Goes from after an instruction to before it. For `scan`, that's from its jump. Only `load` and
// `store` look at `slot`.
inline fn Reserved.undo(edit self, op: Op, slot: u8) {
  match op {
    :drop => @push(false)
    :duplicate => {
      (top, second) = (@pop(), @pop())
      @push(top or second)
    }
    :over => {
      (top, second, third) = (@pop(), @pop(), @pop())
      @push(top or third)
      @push(second)
    }
    :swap => {
      (top, second) = (@pop(), @pop())
      @push(top)
      @push(second)
    }
    :load => if @pop() { @slots = with_bit(@slots, slot, true) }
    :store => {
      @push(has_bit(@slots, slot))
      @slots = with_bit(@slots, slot, false)
    }
    else => {
      for _ in op.pushes { _ = @pop() }
      for kind in op.pops { @push(kind is not :number) }
    }
  }
}

inline fn Reserved.merged(self, other: Reserved) -> Reserved {
  Reserved { stack: @stack | other.stack, slots: @slots | other.slots }
}

inline fn Reserved.push(edit self, is_reserved: Bool) {
  @stack = (@stack <<% 1) | u32(Int(is_reserved))
}

inline fn Reserved.pop(edit self) -> Bool { has_bit(replace(edit @stack, @stack >> 1), 0) }

fn has_bit(bits: u32, position: Int) -> Bool { (bits >> position) & 1 != 0 }

fn with_bit(bits: u32, position: Int, is_set: Bool) -> u32 {
  (bits & ~(u32(1) << position)) | (u32(Int(is_set)) << position)
}

// The instructions that are still to be looked at. At first that's all of them, from the last back.
type Pending { offsets: List<u16>, has: List<Bool> }

// Adds each instruction that may lead to this one.
inline fn Pending.add_all_before(edit self, offset: u16, ways: Flow) {
  if ways.links[offset].previous != nowhere { @add(ways.links[offset].previous) }

  var jump = ways.links[offset].last_jump
  while jump != nowhere {
    @add(jump)
    jump = ways.links[jump].earlier_jump
  }
}

inline fn Pending.add(edit self, offset: u16) {
  if not replace(edit @has[offset], true) { @offsets.push(offset) }
}

inline fn Pending.next(edit self) -> u16? {
  offset = try @offsets.pop()
  @has[offset] = false
  offset
}
