// Where and why a program was refused.

import ./ops { max_code_size, slot_count }

// `offset` is the position in the program's bytes of the instruction that's at fault.
pub data Refusal { offset: Size, reason: Reason }

pub type Reason =
  | too_long
  | unknown_opcode(u8)
  | truncated
  | no_such_slot(u8)
  | jump_outside_code(target: Int)
  | jump_into_instruction(target: Int)

Refusal is Shown {
  fn text(self) -> Text { "at byte {@offset}: {@reason}" }
}

Reason is Shown {
  fn text(self) -> Text {
    match self {
      :too_long => "a program can have at most {max_code_size} bytes"
      :unknown_opcode(opcode) => "{opcode} isn't an opcode"
      :truncated => "the program ends partway through this instruction"
      :no_such_slot(slot) => "there's no slot {slot}, as the last is {slot_count - 1}"
      :jump_outside_code(target) => "this jumps to byte {target}, which is outside the program"
      :jump_into_instruction(target) =>
        "this jumps to byte {target}, which is inside an instruction"
    }
  }
}
