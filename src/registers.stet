// Where a turret keeps its values. Each is a bare Int: a number, 0 or 1 for a truth value, or an
// enemy's id.

import ./ops { max_depth, slot_count }

// The stack grows down from the middle, and the slots go up from it. Most programs only use the
// first few of each, which then share a few cache lines.
const first_slot = max_depth
const register_count = first_slot + slot_count

pub type Register = u8 where it < register_count
pub type Registers = [Int; register_count]

pub fn new() -> Registers { [0; register_count] }

// The bottom of the stack is at position 0.
pub fn on_stack(position: Int) -> Register { u8(max_depth - 1 - position) }

pub fn in_slot(slot: Int) -> Register { u8(first_slot + slot) }
