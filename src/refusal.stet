// Where and why a program was refused.

import ./ops { Kind, Op, max_code_size, max_depth, slot_count }

// `offset` is the position in the program's bytes of the instruction that's at fault. If two
// paths disagree, that's the instruction where they meet.
pub data Refusal { offset: Size, reason: Reason }

pub type Reason =
  | too_long
  | unknown_opcode(u8)
  | truncated
  | no_such_slot(u8)
  | jump_outside_code(target: Int)
  | jump_into_instruction(target: Int)
  | stack_underflow
  | stack_overflow
  | wrong_type(needed: Kind, found: Kind)
  | unset_slot(Int)
  | depths_differ(Int, Int)
  | types_differ(Kind, Kind)
  | runs_off_end
  | needs_operand(Op)  // Only for a call of a builder's `op`, or a line of text.

Refusal is Shown {
  fn text(self) -> Text { "at byte {@offset}: {@reason}" }
}

Reason is Shown {
  fn text(self) -> Text {
    match self {
      :too_long => "a program can have at most {max_code_size} bytes"
      :unknown_opcode(opcode) => "{opcode} isn't an opcode"
      :truncated => "the program ends partway through this instruction"
      :no_such_slot(slot) => "there's no slot {slot}, as the last is {slot_count - 1}"
      :jump_outside_code(target) => "this jumps to byte {target}, which is outside the program"
      :jump_into_instruction(target) =>
        "this jumps to byte {target}, which is inside an instruction"
      :stack_underflow => "this needs more values than the stack has"
      :stack_overflow => "this would put more than {max_depth} values on the stack"
      :wrong_type(needed, found) => "this needs {needed.noun}, but gets {found.noun}"
      :unset_slot(slot) => unset_slot_text("{slot}")
      :depths_differ(one, other) => "paths meet here with stacks of depth {one} and {other}"
      :types_differ(one, other) =>
        "paths meet here with {one.noun} and {other.noun} in the same place on the stack"
      :runs_off_end => "the program can run past its end, so it needs a halt or a jump here"
      :needs_operand(op) => "{op.name} needs an operand"
    }
  }
}

// `slot` is its number, or its name in a player's text.
pub fn unset_slot_text(slot: Str) -> Text {
  "slot {slot} isn't set, to the same type, on every path to here"
}
