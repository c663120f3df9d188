// Where a turret keeps its values. Each is a bare Int: a number, 0 or 1 for a truth value, or an
// enemy's id.

import ./ops { max_depth, slot_count }

// The stack grows down from these six, and the slots go up from them. Most programs only use the
// first few of each, which then share a few cache lines. `zero` always holds 0.
pub const zero: Register = max_depth
pub const health: Register = zero + 1
pub const distance: Register = zero + 2
pub const speed: Register = zero + 3

// Whether the last choice's test held, as 0 or 1.
pub const held: Register = zero + 4

// For a value that can't go in its own register yet.
pub const spare: Register = zero + 5

const first_slot = max_depth + 6
const register_count = first_slot + slot_count

pub type Register = u8 where it < register_count
pub type Registers = [Int; register_count]

pub fn new() -> Registers { [0; register_count] }

// The bottom of the stack is at position 0.
pub fn on_stack(position: Int) -> Register { u8(max_depth - 1 - position) }

pub fn in_slot(slot: Int) -> Register { u8(first_slot + slot) }
