// Lists a program's bytes as text.

import ../refusal { Refusal }
import ../spec/encoding
import ../verifying/decoder

pub fn list(bytes: [u8]) -> Text fails Refusal {
  claim never panics
  claim terminates
  claim if succeeds { encoding.is_well_formed(bytes) }
  claim if fails refusal { decoder.is_malformed_as(bytes, refusal) }

  code = decoder.decode(bytes)
  var is_target = List.filled(code.instructions.size, false)
  for target in code.targets { is_target[target] = true }

  var text = ""
  for index, instruction in code.instructions {
    decoder.Instruction { op, offset, operand } = instruction
    if is_target[index] { text.add("at_{offset}:\n") }
    match op.operand {
      :nothing => text.add("  {op.name}\n")
      :slot | :literal => text.add("  {op.name} {operand}\n")
      :target => text.add("  {op.name} at_{code.instructions[operand].offset}\n")
    }
  }

  text
}
