// Where a turret keeps its values. Each is a bare Int: a number, 0 or 1 for a truth value, or an
// enemy's id.

import ../ops { max_depth, slot_count }
import ../proof_models/untagged { State }

// The stack grows down from the working registers, and the slots go up from them. Most programs
// only use the first few of each, which then share a few cache lines.
pub const zero: Register = max_depth

// Whether the last guard's test held, as 0 or 1.
pub const held: Register = zero + 1

// For a value that can't go in its own register yet.
pub const spare: Writable = zero + 2

// For a sum that's too wide for the step that needs it, or a result that nothing needs.
pub const wide: Writable = zero + 3

// These are for what the sensors report.
pub const first_reading: Register = zero + 4
pub const reading_count = 8

pub const first_slot = max_depth + 4 + reading_count
pub const register_count = first_slot + slot_count

pub type Register = u8 where it < register_count

// No step names `zero` or `held` as the place for its result.
pub type Writable = Register where it != zero and it != held

pub type Registers = [Int; register_count]

pub fn new() -> Registers { [0; register_count] }

// The bottom of the stack is at position 0.
pub fn on_stack(position: Int) -> Register { u8(max_depth - 1 - position) }

pub fn in_slot(slot: Int) -> Writable { u8(first_slot + slot) }

// The program's values, when each is in its own register.
pub spec fn state_in(values: Registers, offset: Int, depth: Int, asked: Int) -> State {
  State { offset, stack: stack_in(values, depth), slots: slots_in(values), asked, status: :running }
}

pub spec fn stack_in(values: Registers, depth: Int) -> [Int] {
  range_list(0, depth.clamp(0, max_depth)).map(position => values[max_depth - 1 - position])
}

pub spec fn slots_in(values: Registers) -> [Int] {
  range_list(0, slot_count).map(slot => values[first_slot + slot])
}
