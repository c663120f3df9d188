// Writes a program's bytes from calls, with named labels in place of offsets.

import ./label_error { LabelError }
import ./loader { Program }
import ./ops { Op, max_code_size }
import ./refusal { Refusal }
import ./spec/encoding { length_of, two_bytes_at }

// Where a label's name is in `names`, and the offset that it stands for or that's waiting to have
// it filled in.
type Mention { start: Size, end: Size, offset: Size }

// An op that wasn't written, because it came without its operand. Keeping a whole Refusal in its
// place made every call about a third slower, as the builder no longer stayed in registers.
type Omission { op: Op, offset: Size }

// No call fails until `bytes` or `verify`, so a mistake in a player's program is handled in one
// place. The names are kept end to end, which saves allocating each.
pub type Builder {
  code: List<u8>,
  names: List<u8>,
  labels: List<Mention>,
  jumps: List<Mention>,
  first_omission: Omission? = none,
}
  claim every label in @labels {
    label.offset <= @code.size and label.start <= label.end <= @names.size
  }
  claim every jump in @jumps {
    jump.offset + 2 <= @code.size and jump.start <= jump.end <= @names.size
  }
  claim every later, jump in @jumps {
    every earlier in 0..later { @jumps[earlier].offset + 2 <= jump.offset }
  }

// It starts with room for a program of a few hundred instructions.
pub fn Builder.new() -> Builder {
  Builder {
    code: with_room(1_024),
    names: with_room(1_024),
    labels: with_room(40),
    jumps: with_room(64),
  }
}

fn with_room<T: Owned>(items: Size) -> List<T> {
  claim result.is_empty()

  var list = List<T>()
  list.reserve(items)
  list
}

// The offset that the next instruction will have. Keep it to trace a refusal or a fault back to
// what the player wrote.
pub fn Builder.offset(self) -> Size { @code.size }

// Takes any op, so a player can choose it. One that needs an operand has a method of its own, and
// here it writes nothing. From then on `bytes` and `verify` fail, and name the first such call.
pub fn Builder.op(edit self, op: Op) {
  if op.operand is :nothing {
    @put_opcode(op)
  } else if @first_omission is none {
    @first_omission = Omission { op, offset: @offset() }
  }
}

pub fn Builder.push(edit self, number: i32) {
  @put_opcode(:push)
  @code.put_le32(u32.wrap(number))
}

pub fn Builder.load(edit self, slot: u8) { @put_slot_op(:load, slot) }

pub fn Builder.store(edit self, slot: u8) { @put_slot_op(:store, slot) }

// Names the next instruction. Jumps to it can come before or after.
pub fn Builder.label(edit self, name: Str) { @labels.push(@mention(name)) }

pub fn Builder.jump(edit self, label: Str) { @put_jump(:jump, label) }

pub fn Builder.jump_if(edit self, label: Str) { @put_jump(:jump_if, label) }

pub fn Builder.jump_unless(edit self, label: Str) { @put_jump(:jump_unless, label) }

// Pops a number, and pushes the enemy at that position. If there's none, it jumps to the label.
pub fn Builder.scan(edit self, if_none: Str) { @put_jump(:scan, if_none) }

// Returns the program's bytes, to save or send. They haven't been verified.
pub fn Builder.bytes(self) -> List<u8> fails LabelError | Refusal {
  claim never panics
  claim if succeeds { @is_written_as(result) }

  if @first_omission is some(omitted) {
    fail Refusal { offset: omitted.offset, reason: :needs_operand(omitted.op) }
  }

  if @code.size > max_code_size { fail Refusal { offset: max_code_size, reason: :too_long } }

  var offsets = Map<[u8], Size>()
  offsets.reserve(@labels.size)
  for done, label in @labels {
    invariant every name, offset in offsets { @has_label(name, offset) }

    offsets[@name_of(label)] = label.offset
    if offsets.size == done { fail LabelError.repeated(@name_of(label).utf8_lossy()) }
  }

  var bytes = copy @code
  for done, jump in @jumps {
    invariant @only_fills_in_jumps(bytes)

    // No two jumps overlap, so filling in one never spoils an earlier one.
    invariant every filled in @jumps[..done] {
      @has_label(@name_of(filled), two_bytes_at(bytes, filled.offset))
    }

    target = offsets.get(@name_of(jump)) else fail LabelError.missing(@name_of(jump).utf8_lossy())
    bytes.store_le16(jump.offset, u16(target))
  }

  bytes
}

// Whether the bytes are what the calls wrote, with each jump leading to the label that it names.
spec fn Builder.is_written_as(self, bytes: [u8]) -> Bool {
  @only_fills_in_jumps(bytes)
    and every jump in @jumps { @has_label(@name_of(jump), two_bytes_at(bytes, jump.offset)) }
}

spec fn Builder.only_fills_in_jumps(self, bytes: [u8]) -> Bool {
  bytes.size == @code.size and every at, byte in @code {
    bytes[at] == byte or any jump in @jumps { jump.offset <= at < jump.offset + 2 }
  }
}

spec fn Builder.has_label(self, name: [u8], offset: Int) -> Bool {
  any label in @labels { @name_of(label) == name and label.offset == offset }
}

// Whether any program that the builder hands over will have this instruction from `start` to `end`.
pub spec fn Builder.promises(self, op: Op, start: Size, end: Size) -> Bool {
  if @first_omission is not none { return true }

  end == start + length_of(Int(op))
    and end <= @code.size
    and @code[start] == Int(op)
    and every jump in @jumps { start < jump.offset or jump.offset + 2 <= start }
}

// A program that's built by calls gets the same checks as one that arrives as bytes.
pub fn Builder.verify(self) -> Program fails LabelError | Refusal {
  claim never panics
  claim terminates
  claim if succeeds { @is_written_as(result.bytes.value) }

  loader.load(@bytes())
}

fn Builder.put_opcode(edit self, op: Op) { @code.push(u8(Int(op))) }

fn Builder.put_slot_op(edit self, op: Op, slot: u8) { @code.extend([u8(Int(op)), slot]) }

fn Builder.put_jump(edit self, op: Op, label: Str) {
  @put_opcode(op)
  @jumps.push(@mention(label))
  @code.put_le16(0)
}

inline fn Builder.mention(edit self, name: Str) -> Mention {
  start = @names.size
  @names.extend(name)
  Mention { start, end: @names.size, offset: @offset() }
}

inline fn Builder.name_of(self, mention: Mention) -> [u8] { @names[mention.start..mention.end] }
