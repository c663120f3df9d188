// Why an accepted program is safe, and why verification ends.
//
// The proof keeps a *typing*, with types for every instruction that has been reached. An
// instruction is *checked* if it's safe on its types, and passes on what its successors' types
// admit. Every instruction is checked, apart from the pending joins and the one that's being
// followed. So at the end they all are, and no path can leave the typing.

part of verifier

// Whether the typing at an instruction is true of a shape.
spec fn admits(typing: [Types?], index: Int, shape: Shape) -> Bool {
  0 <= index < typing.size and typing[index] is some(known) and is_true_of(known.shape(), shape)
}

spec fn is_checked_at(instructions: [Instruction], typing: [Types?], index: Int) -> Bool {
  if not 0 <= index < instructions.size or index >= typing.size { return false }

  known = typing[index] else return true
  Instruction { op, operand, .. } = instructions[index]
  after = stepped(known.shape(), op, operand) else return false
  if op.operand is :target and not admits(typing, operand, after) { return false }
  op is :jump | :halt or admits(typing, index + 1, carried_on(after, op))
}

spec fn is_typing_of(instructions: [Instruction], typing: [Types?]) -> Bool {
  typing.size == instructions.size
    and every index in 0..instructions.size { is_checked_at(instructions, typing, index) }
}

spec fn Joins.is_checked(self, instructions: [Instruction], except: Int) -> Bool {
  every index in 0..instructions.size {
    index == except or @is_pending(index) or is_checked_at(instructions, @typing, index)
  }
}

spec fn Joins.is_pending(self, index: Int) -> Bool {
  any waiting in @pending.items() { waiting == index }
}

// Whether every slot exists, and the start and each jump's target are joins.
spec fn Joins.fits(self, instructions: [Instruction]) -> Bool {
  @position_of.size == instructions.size
    and 0 < instructions.size <= max_code_size
    and @position_of[0] != not_a_join
    and every instruction in instructions {
      match instruction.op.operand {
        :slot => 0 <= instruction.operand < slot_count
        :target => 0 <= instruction.operand < instructions.size
          and @position_of[instruction.operand] != not_a_join
        :nothing | :literal => true
      }
    }
}

// Whether a change at most makes some joins forget slots, and leaves those pending.
spec fn only_forgets(before: Joins, after: Joins) -> Bool {
  before.typing.size == after.typing.size and every index, known in before.typing {
    (if before.is_pending(index) { after.is_pending(index) })
      and (after.typing[index] == known or after.is_pending(index))
      and if known is some(earlier) { admits(after.typing, index, earlier.shape()) }
  }
}

// A join becomes pending only when it's first reached or forgets something.
spec fn Joins.work_left(self) -> Int {
  claim result >= 0

  @pending.size + @all.sum(join => if join.progress is :unreached {
    slot_count + 1
  } else {
    join.known.slots_set()
  })
}

proof fn typed_is_safe(bytes: [u8], instructions: [Instruction], typing: [Types?]) {
  require decoder.is_decoding_of(instructions, bytes), is_typing_of(instructions, typing)
  require admits(typing, 0, first_shape())
  claim is_safe(bytes) and safety.stacks_agree(bytes)

  prove every path: Path { walked(bytes, path.jumps) is not none } by {
    path_is_admitted(bytes, instructions, typing, path.jumps)
  }

  prove every one: Path {
    every other: Path {
      safety.agree(walked(bytes, one.jumps), walked(bytes, other.jumps))
    }
  } by {
    encoding.starts_differ(
      bytes,
      index_after(instructions, one.jumps),
      index_after(instructions, other.jumps),
    )
  }
}

// The index of the instruction that a path leads to.
spec fn index_after(instructions: [Instruction], jumps: [Bool]) -> Int {
  if jumps.size == 0 { return 0 }
  next_index(
    instructions,
    index_after(instructions, jumps[..jumps.size - 1]),
    jumps[jumps.size - 1],
  )
}

spec fn next_index(instructions: [Instruction], index: Int, jumps: Bool) -> Int {
  Instruction { op, operand, .. } = instructions.get(index) else return 0
  if op is :halt { return 0 }
  if op is :jump or (jumps and op.operand is :target) { operand } else { index + 1 }
}

spec fn is_admitted(bytes: [u8], typing: [Types?], index: Int, point: safety.Point?) -> Bool {
  point is some(at)
    and at.offset == encoding.start_of(bytes, index)
    and admits(typing, index, at.shape)
}

proof fn path_is_admitted(
  bytes: [u8],
  instructions: [Instruction],
  typing: [Types?],
  jumps: [Bool],
) {
  require decoder.is_decoding_of(instructions, bytes), is_typing_of(instructions, typing)
  require admits(typing, 0, first_shape())
  claim is_admitted(bytes, typing, index_after(instructions, jumps), walked(bytes, jumps))
  decreases jumps.size

  if jumps.size == 0 { return }
  before = jumps[..jumps.size - 1]
  path_is_admitted(bytes, instructions, typing, before)
  from = walked(bytes, before) else return
  move_is_admitted(
    bytes,
    instructions,
    typing,
    index_after(instructions, before),
    from,
    jumps[jumps.size - 1],
  )
}

proof fn move_is_admitted(
  bytes: [u8],
  instructions: [Instruction],
  typing: [Types?],
  index: Int,
  from: safety.Point,
  jumps: Bool,
) {
  require decoder.is_decoding_of(instructions, bytes), is_typing_of(instructions, typing)
  require admits(typing, 0, first_shape()), is_admitted(bytes, typing, index, from)
  claim is_admitted(
    bytes,
    typing,
    next_index(instructions, index, jumps),
    safety.moved(bytes, from, jumps),
  )

  Instruction { op, operand, .. } = instructions[index]
  known = typing[index] else return
  encoding.operand_is_right(op)
  step_keeps_truth(known.shape(), from.shape, op, operand, encoding.operand_at(bytes, from.offset))
}

// A step only looks at an operand that's a slot.
proof fn step_keeps_truth(known: Shape, actual: Shape, op: Op, operand: Int, raw: Int) {
  require is_true_of(known, actual), if encoding.has_slot(op) { operand == raw }
  claim if stepped(known, op, operand) is some(after) {
    stepped(actual, op, raw) is some(found) and is_true_of(after, found)
  }
}
