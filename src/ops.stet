// The instruction set. Each instruction is an opcode byte and then its operand, if it has one.

import ./spec/encoding
import ./spec/tagged

// With two bits for each type, a whole stack fits in one word, and so do all the slots.
pub const max_depth = 32
pub const slot_count = 32

// A jump gives its target as an offset of 16 bits.
pub const max_code_size = 65_535

pub type Offset = Int where 0 <= it <= max_code_size

// The types that a value can have.
pub table Kind | noun: Str {
  number       | "a number"
  truth        | "a truth value"
  enemy        | "an enemy"
}

// What follows an opcode, and its size in bytes. Numbers are little-endian.
pub table Operand | size: u8 {
  nothing         | 0
  slot            | 1
  target          | 2
  literal         | 4
}

// An opcode is its row's position, so a new row goes at the end, or saved programs would break.
//
// `pops` and `pushes` list types with the top of the stack last. The first six rows work on values
// of any type, which the columns can't say, so the verifier has a rule for each of those. `scan`
// also pushes an enemy, unless it jumps.
pub table Op  | operand: Operand | pops: [Kind]       | pushes: [Kind] {
  drop        | :nothing         | []                 | []
  duplicate   | :nothing         | []                 | []
  swap        | :nothing         | []                 | []
  over        | :nothing         | []                 | []
  load        | :slot            | []                 | []
  store       | :slot            | []                 | []
  push        | :literal         | []                 | [:number]
  push_true   | :nothing         | []                 | [:truth]
  push_false  | :nothing         | []                 | [:truth]
  add         | :nothing         | [:number, :number] | [:number]
  subtract    | :nothing         | [:number, :number] | [:number]
  multiply    | :nothing         | [:number, :number] | [:number]
  divide      | :nothing         | [:number, :number] | [:number]
  remainder   | :nothing         | [:number, :number] | [:number]
  less        | :nothing         | [:number, :number] | [:truth]
  equal       | :nothing         | [:number, :number] | [:truth]
  invert      | :nothing         | [:truth]           | [:truth]
  both        | :nothing         | [:truth, :truth]   | [:truth]
  either      | :nothing         | [:truth, :truth]   | [:truth]
  jump        | :target          | []                 | []
  jump_if     | :target          | [:truth]           | []
  jump_unless | :target          | [:truth]           | []
  scan        | :target          | [:number]          | []
  same_enemy  | :nothing         | [:enemy, :enemy]   | [:truth]
  is_present  | :nothing         | [:enemy]           | [:truth]
  health      | :nothing         | [:enemy]           | [:number]
  distance    | :nothing         | [:enemy]           | [:number]
  speed       | :nothing         | [:enemy]           | [:number]
  is_loaded   | :nothing         | []                 | [:truth]
  fire        | :nothing         | [:enemy]           | []
  wait        | :nothing         | []                 | []
  halt        | :nothing         | []                 | []
}

// The lowest number divided by -1 wraps, as other arithmetic does.
pub fn quotient(a: Int, b: Int) -> Int {
  require b != 0
  claim never panics
  claim result == tagged.quotient_of(a, b)

  if b == -1 { 0 -% a } else { a / b }
}

pub fn remainder(a: Int, b: Int) -> Int {
  require b != 0
  claim never panics
  claim result == tagged.remainder_of(a, b)

  if b == -1 { 0 } else { a % b }
}

const instruction_sizes = Op.all.map(op => 1 + op.operand.size)

// One lookup, where going by the Op takes three that each wait for the last.
pub inline fn size_of(opcode: u8) -> Int {
  proved require opcode < Op.all.size
  claim result == encoding.length_of(opcode)

  instruction_sizes[opcode]
}
