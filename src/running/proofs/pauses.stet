// Why a number is safe in any slot that isn't reserved.
//
// Take a turret that's safe, and one that differs from it only by numbers in places that aren't
// reserved. The second can run any instruction that the first can, and afterward they still differ
// only in that way. So the second survives every path that the first does.

part of pauses

spec fn Reserved.on_stack(self, depth: Int) -> Bool { 0 <= depth < 32 and has_bit(@stack, depth) }

spec fn Reserved.in_slot(self, slot: Int) -> Bool { 0 <= slot < 32 and has_bit(@slots, slot) }

spec fn Reserved.includes(self, other: Reserved) -> Bool {
  (every depth in 0..32 {
    if other.on_stack(depth) { @on_stack(depth) }
  })
    and every slot in 0..32 {
      if other.in_slot(slot) { @in_slot(slot) }
    }
}

// Falls whenever more is reserved, which is why the search ends.
spec fn Reserved.room(self) -> Int {
  claim result >= 0

  (1 << 33) - @stack - @slots
}

// Whether this has all that either way on from an instruction reserves.
spec fn Reserved.leads_to(self, op: Op, onward: Reserved, jumping: Reserved) -> Bool {
  (if can_jump(op) { @includes(jumping) })
    and if op is not (:jump | :halt) {
      (every depth in 0..32 {
        if onward.on_stack(depth + Int(op is :scan)) { @on_stack(depth) }
      })
        and every slot in 0..32 {
          if onward.in_slot(slot) { @in_slot(slot) }
        }
    }
}

// Whether this has all that an instruction uses, or passes on to what's reserved after it.
spec fn Reserved.undoes(self, op: Op, slot: Int, after: Reserved) -> Bool {
  (every depth in safety.taken_by(op)..32 {
    if after.on_stack(depth - safety.taken_by(op) + safety.left_by(op)) { @on_stack(depth) }
  })
    and (every other in 0..32 {
      if after.in_slot(other) and not (op is :store and other == slot) { @in_slot(other) }
    })
    and match op {
      :duplicate => if after.on_stack(0) or after.on_stack(1) { @on_stack(0) }
      :over => (if after.on_stack(0) or after.on_stack(2) { @on_stack(1) })
        and if after.on_stack(1) { @on_stack(0) }
      :swap => (if after.on_stack(0) { @on_stack(1) }) and if after.on_stack(1) { @on_stack(0) }
      :load => if after.on_stack(0) { @in_slot(slot) }
      :store => if after.in_slot(slot) { @on_stack(0) }
      else => every at, kind in safety.needs(op) {
        kind is :number or @on_stack(safety.needs(op).size - 1 - at)
      }
    }
}

// Whether a turret that differs from a safe one only as this allows can run an instruction too, and
// then differs only as the way that it takes allows.
spec fn Reserved.covers(self, op: Op, operand: Int, onward: Reserved, jumping: Reserved) -> Bool {
  opaque
  any after: Reserved {
    after.leads_to(op, onward, jumping) and @undoes(op, operand, after)
  }
}

proof fn more_covers(
  less: Reserved,
  more: Reserved,
  op: Op,
  operand: Int,
  onward: Reserved,
  jumping: Reserved,
) {
  require less.covers(op, operand, onward, jumping), more.includes(less)
  claim more.covers(op, operand, onward, jumping)
}

spec fn at_target(reserved: [Reserved], bytes: [u8], offset: Int) -> Reserved {
  if can_jump(op_at(bytes, offset)) {
    reserved_at(reserved, operand_at(bytes, offset))
  } else {
    Reserved {}
  }
}

spec fn reserved_at(reserved: [Reserved], offset: Int) -> Reserved {
  reserved.get(offset) else Reserved {}
}

spec fn is_settled_at(reserved: [Reserved], bytes: [u8], offset: Int) -> Bool {
  reserved_at(reserved, offset).covers(
    op_at(bytes, offset),
    operand_at(bytes, offset),
    reserved_at(reserved, end_of(bytes, offset)),
    at_target(reserved, bytes, offset),
  )
}

spec fn is_settled(reserved: [Reserved], bytes: [u8]) -> Bool {
  reserved.size == bytes.size + 1 and every offset in 0..bytes.size {
    if is_start(bytes, offset) { is_settled_at(reserved, bytes, offset) }
  }
}

spec fn Pending.is_of(self, bytes: [u8]) -> Bool {
  @has.size == bytes.size
    and (every offset in @offsets { is_start(bytes, offset) })
    and every offset, is_pending in @has {
      if is_pending and is_start(bytes, offset) {
        any waiting in @offsets { waiting == offset }
      }
    }
}

// Whether `changed` differs from `safe` only by numbers in places that aren't reserved.
spec fn Reserved.allows(self, safe: Shape, changed: Shape) -> Bool {
  safe.stack.size == changed.stack.size
    and safe.slots.size == 32
    and changed.slots.size == 32
    and (every position, kind in changed.stack {
      kind == safe.stack[position]
        or (kind is :number and not @on_stack(safe.stack.size - 1 - position))
    })
    and every slot, kind in changed.slots {
      kind == safe.slots[slot] or (kind == Kind.number and not @in_slot(slot))
    }
}

proof fn step_is_allowed(
  before: Reserved,
  after: Reserved,
  safe: Shape,
  changed: Shape,
  op: Op,
  operand: Int,
) {
  require fits(safe), before.allows(safe, changed), before.undoes(op, operand, after)
  claim if safety.stepped(safe, op, operand) is some(next) {
    safety.stepped(changed, op, operand) is some(found) and after.allows(next, found)
  }
}

proof fn move_is_allowed(
  reserved: [Reserved],
  bytes: [u8],
  safe: Point,
  changed: Shape,
  jumps: Bool,
) {
  require is_settled(reserved, bytes), is_start(bytes, safe.offset)
  require fits(safe.shape), reserved_at(reserved, safe.offset).allows(safe.shape, changed)

  spec goal = (if moved(bytes, safe, jumps) is some(next) {
    moved(bytes, Point { offset: safe.offset, shape: changed }, jumps) is some(found)
      and found.offset == next.offset
      and fits(next.shape)
      and reserved_at(reserved, next.offset).allows(next.shape, found.shape)
  })

  claim goal

  (op, operand) = (op_at(bytes, safe.offset), operand_at(bytes, safe.offset))
  before = reserved_at(reserved, safe.offset)
  onward = reserved_at(reserved, end_of(bytes, safe.offset))
  jumping = at_target(reserved, bytes, safe.offset)
  prove every after: Reserved {
    if after.leads_to(op, onward, jumping) and before.undoes(op, operand, after) { goal }
  } by {
    step_is_allowed(before, after, safe.shape, changed, op, operand)
  }
}

proof fn allowed_survives(
  reserved: [Reserved],
  bytes: [u8],
  safe: Point,
  changed: Shape,
  jumps: [Bool],
) {
  require is_settled(reserved, bytes), is_start(bytes, safe.offset) or safe.offset == bytes.size
  require fits(safe.shape), reserved_at(reserved, safe.offset).allows(safe.shape, changed)
  require survives(bytes, safe, jumps)
  claim survives(bytes, Point { offset: safe.offset, shape: changed }, jumps)
  decreases jumps.size

  if jumps.size == 0 { return }
  next = moved(bytes, safe, jumps[0]) else return
  flow.start_leads_on(bytes, safe.offset)
  move_is_allowed(reserved, bytes, safe, changed, jumps[0])
  found = moved(bytes, Point { offset: safe.offset, shape: changed }, jumps[0]) else return
  allowed_survives(reserved, bytes, next, found.shape, jumps[1..])
}

proof fn pause_is_right(pause: Pause, bytes: [u8], reserved: [Reserved]) {
  require is_settled(reserved, bytes), is_start(bytes, pause.offset) or pause.offset == bytes.size
  require pause.reserved_slots == reserved_at(reserved, pause.offset).slots
  claim pause.is_of(bytes)

  prove every shape: Shape {
    every slot in 0..slot_count {
      if fits(shape)
          and not pause.reserves(slot)
          and is_safe_from(bytes, Point { offset: pause.offset, shape }) {
        is_safe_from(bytes, Point { offset: pause.offset, shape: with_number(shape, slot) })
      }
    }
  } by {
    if fits(shape)
        and not pause.reserves(slot)
        and is_safe_from(bytes, Point { offset: pause.offset, shape }) {
      number_is_safe(reserved, bytes, Point { offset: pause.offset, shape }, slot)
    }
  }
}

proof fn number_is_safe(reserved: [Reserved], bytes: [u8], safe: Point, slot: Int) {
  require is_settled(reserved, bytes), is_start(bytes, safe.offset) or safe.offset == bytes.size
  require fits(safe.shape),
    is_safe_from(bytes, safe),
    not reserved_at(reserved, safe.offset).in_slot(slot)

  spec changed = Point { offset: safe.offset, shape: with_number(safe.shape, slot) }
  claim is_safe_from(bytes, changed)

  prove every path: Path { survives(bytes, changed, path.jumps) } by {
    allowed_survives(reserved, bytes, safe, changed.shape, path.jumps)
  }
}
