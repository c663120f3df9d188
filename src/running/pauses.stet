// Finds the slots that can't be given a number between ticks.
//
// A slot, or a place on the stack, is *reserved* if some path from there would use its value as a
// truth value or an enemy, however it's copied on the way. That's worked out backward from each
// use. An instruction is looked at again when one that it leads to reserves more, and none can do
// that more than 64 times.

part proofs/pauses

import ../loader { Program }
import ../ops { Kind, Op, size_of, slot_count }
import ../proof_models/reach { is_safe_from, survives }
import ../spec/encoding { can_jump, end_of, op_at, operand_at }
import ../spec/safety { Path, Point, Shape, moved }
import ./flow { Flow, is_start, jumps_to, nowhere }

// Where a turret carries on after a `fire` or a `wait`. Slot 0 has the lowest bit.
pub type Pause { pub readonly offset: u16, reserved_slots: u32 }

pub fn Pause.reserves(self, slot: Int) -> Bool {
  require 0 <= slot < slot_count
  claim never panics

  has_bit(@reserved_slots, slot)
}

// Whether a turret that's safe here is still safe with a number in any slot that isn't reserved.
pub spec fn Pause.is_of(self, bytes: [u8]) -> Bool {
  opaque
  every shape: Shape {
    every slot in 0..slot_count {
      if fits(shape)
          and not @reserves(slot)
          and is_safe_from(bytes, Point { offset: @offset, shape }) {
        is_safe_from(bytes, Point { offset: @offset, shape: with_number(shape, slot) })
      }
    }
  }
}

pub spec fn fits(shape: Shape) -> Bool { shape.stack.size <= 32 and shape.slots.size == 32 }

pub spec fn with_number(shape: Shape, slot: Int) -> Shape {
  if 0 <= slot < shape.slots.size {
    Shape { ..shape, slots: shape.slots.with_item_at(slot, Kind.number) }
  } else {
    shape
  }
}

// Returns the pauses in order of their offsets.
pub fn find(program: Program) -> List<Pause> {
  claim never panics
  claim terminates
  claim every pause in result { pause.is_of(program.bytes.value) }

  bytes = program.bytes.value[..]
  ways = Flow(bytes)
  reserved = reserve(bytes, ways)

  var pauses = List<Pause>()
  for start in ways.starts {
    proof flow.start_leads_on(bytes, start)
    if Op.all[bytes[start]] is :fire | :wait {
      pause = Pause { offset: start + 1, reserved_slots: reserved[start + 1].slots }
      proof pause_is_right(pause, bytes, reserved)
      pauses.push(pause)
    }
  }

  pauses
}

pub fn pause_at(pauses: [Pause], offset: Int) -> Pause? {
  claim never panics
  claim if result is some(pause) { pauses.has(pause) and pause.offset == offset }

  pause = try pauses.get(pauses.partition_point(pause => pause.offset < offset))
  if pause.offset == offset { pause } else { none }
}

// The top of the stack has the lowest bit, and so does slot 0.
type Reserved { stack: u32 = 0, slots: u32 = 0 }

// Returns what's reserved at each offset where an instruction starts or ends.
fn reserve(bytes: [u8], ways: Flow) -> List<Reserved> {
  proved require ways.is_of(bytes) and bytes.size <= 65_535
  claim never panics
  claim terminates
  claim is_settled(result, bytes)

  var reserved = List.filled(bytes.size + 1, Reserved {})
  var pending = Pending { offsets: ways.starts, has: List.filled(bytes.size, true) }
  while pending.next() is some(offset) {
    invariant reserved.size == bytes.size + 1 and pending.is_of(bytes)
    invariant every start in 0..bytes.size {
      if is_start(bytes, start) { pending.has[start] or is_settled_at(reserved, bytes, start) }
    }

    decreases (reserved.sum(held => held.room()), pending.offsets.size)

    before = reserved_before(bytes, offset, reserved)
    found = reserved[offset].merged(before)
    proof more_covers(
      before,
      found,
      op_at(bytes, offset),
      operand_at(bytes, offset),
      reserved[end_of(bytes, offset)],
      at_target(reserved, bytes, offset),
    )
    if found == reserved[offset] { continue }

    reserved[offset] = found
    pending.add_all_before(offset, ways, proof_only(bytes))
  }

  reserved
}

inline fn reserved_before(bytes: [u8], offset: Int, reserved: [Reserved]) -> Reserved {
  proved require is_start(bytes, offset) and reserved.size == bytes.size + 1
  claim never panics
  claim result.covers(
    op_at(bytes, offset),
    operand_at(bytes, offset),
    reserved[end_of(bytes, offset)],
    at_target(reserved, bytes, offset),
  )

  proof flow.start_leads_on(bytes, offset)
  op = Op.all[bytes[offset]]
  end = offset + size_of(bytes[offset])
  var found = if op is :jump | :halt { Reserved {} } else { reserved[end] }
  if op is :scan { _ = found.pop() }
  if op.operand is :target { found = found.merged(reserved[bytes.load_le16(offset + 1)]) }
  found.undo(op, bytes[end - 1])
  found
}

// Goes from after an instruction to before it. For `scan`, that's from its jump. Only `load` and
// `store` look at `slot`.
inline fn Reserved.undo(edit self, op: Op, slot: u8) {
  proved require if op is :load | :store { slot < slot_count }
  claim never panics
  claim @undoes(op, slot, old self)

  match op {
    :drop => @push(false)
    :duplicate => {
      (top, second) = (@pop(), @pop())
      @push(top or second)
    }
    :over => {
      (top, second, third) = (@pop(), @pop(), @pop())
      @push(top or third)
      @push(second)
    }
    :swap => {
      (top, second) = (@pop(), @pop())
      @push(top)
      @push(second)
    }
    :load => if @pop() { @slots = with_bit(@slots, slot, true) }
    :store => {
      @push(has_bit(@slots, slot))
      @slots = with_bit(@slots, slot, false)
    }
    else => {
      for done in 0..op.pushes.size {
        invariant every depth in 0..32 { @on_stack(depth) == (old self).on_stack(depth + done) }

        _ = @pop()
      }

      spec kept = self
      for done, kind in op.pops {
        invariant every depth in 0..32 {
          @on_stack(depth)
            == if depth < done {
              op.pops[done - 1 - depth] is not :number
            } else {
              kept.on_stack(depth - done)
            }
        }

        @push(kind is not :number)
      }
    }
  }
}

inline fn Reserved.merged(self, other: Reserved) -> Reserved {
  claim result.includes(self) and result.includes(other) by bits
  claim result == self or result.room() < @room()

  Reserved { stack: @stack | other.stack, slots: @slots | other.slots }
}

inline fn Reserved.push(edit self, is_reserved: Bool) {
  claim @slots == old @slots and @on_stack(0) == is_reserved
  claim every depth in 1..32 { @on_stack(depth) == (old self).on_stack(depth - 1) } by bits

  @stack = (@stack <<% 1) | u32(Int(is_reserved))
}

inline fn Reserved.pop(edit self) -> Bool {
  claim @slots == old @slots and result == (old self).on_stack(0)
  claim every depth in 0..32 { @on_stack(depth) == (old self).on_stack(depth + 1) } by bits

  has_bit(replace(edit @stack, @stack >> 1), 0)
}

fn has_bit(bits: u32, position: Int) -> Bool { (bits >> position) & 1 != 0 }

fn with_bit(bits: u32, position: Int, is_set: Bool) -> u32 {
  proved require 0 <= position < 32
  claim every other in 0..32 {
    has_bit(result, other) == if other == position { is_set } else { has_bit(bits, other) }
  } by bits

  (bits & ~(u32(1) << position)) | (u32(Int(is_set)) << position)
}

// The instructions that are still to be looked at. At first that's all of them, from the last back.
type Pending { offsets: List<u16>, has: List<Bool> }

// Adds each instruction that may lead to this one.
inline fn Pending.add_all_before(edit self, offset: u16, ways: Flow, bytes: ProofOnly<List<u8>>) {
  proved require ways.is_of(bytes) and @is_of(bytes) and is_start(bytes, offset)
  claim never panics
  claim terminates
  claim @is_of(bytes) and every from in 0..bytes.size {
    if (old @has)[from]
        or jumps_to(bytes, from, offset)
        or (is_start(bytes, from) and end_of(bytes, from) == offset) {
      @has[from]
    }
  }

  if ways.links[offset].previous != nowhere { @add(ways.links[offset].previous) }

  var jump = ways.links[offset].last_jump
  while jump != nowhere {
    invariant @is_of(bytes) and (jump == nowhere or jumps_to(bytes, jump, offset))
    invariant every from in 0..bytes.size {
      if (old @has)[from]
          or (jumps_to(bytes, from, offset) and (jump == nowhere or from > jump))
          or (is_start(bytes, from) and end_of(bytes, from) == offset) {
        @has[from]
      }
    }

    decreases if jump == nowhere { 0 } else { jump + 1 }

    @add(jump)
    jump = ways.links[jump].earlier_jump
  }
}

inline fn Pending.add(edit self, offset: u16) {
  if not replace(edit @has[offset], true) { @offsets.push(offset) }
}

inline fn Pending.next(edit self) -> u16? {
  offset = try @offsets.pop()
  @has[offset] = false
  offset
}
