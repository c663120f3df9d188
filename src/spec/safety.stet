// What it means for a program to be safe. Only claims use this, so it's written to be obvious. It
// reads the bytes themselves, and has each op's types from README.md and not from ops.stet.

import ../ops { Kind, Op }
import ./encoding { can_jump, end_of, is_instruction_at, is_well_formed, op_at, operand_at }

// The types of a running program's values. The top of the stack is last, and an unset slot is none.
pub spec data Shape { stack: List<Kind>, slots: List<Kind?> }

// Where a program has got to.
pub spec data Point { offset: Int, shape: Shape }

// One way through a program, of any length. For each instruction, it says whether that jumps, if it
// has the choice.
pub spec data Path { jumps: List<Bool> }

// Whether no path goes wrong.
pub spec fn is_safe(bytes: [u8]) -> Bool {
  opaque
  every path: Path { walked(bytes, path.jumps) is not none }
}

// Whether paths that meet have the same types on the stack.
pub spec fn stacks_agree(bytes: [u8]) -> Bool {
  opaque
  every one: Path {
    every other: Path { agree(walked(bytes, one.jumps), walked(bytes, other.jumps)) }
  }
}

pub spec fn agree(one: Point?, other: Point?) -> Bool {
  if one is some(a) and other is some(b) and a.offset == b.offset {
    a.shape.stack == b.shape.stack
  } else {
    true
  }
}

// All that README.md asks of a program.
pub spec fn is_acceptable(bytes: [u8]) -> Bool {
  opaque

  claim if result { bytes.size <= 65_535 }

  is_well_formed(bytes) and is_safe(bytes) and stacks_agree(bytes)
}

// Returns where a path leads, or none if it goes wrong on the way.
pub spec fn walked(bytes: [u8], jumps: [Bool]) -> Point? {
  if jumps.size == 0 { return first_point() }
  moved(bytes, try walked(bytes, jumps[..jumps.size - 1]), jumps[jumps.size - 1])
}

pub spec fn first_point() -> Point { Point { offset: 0, shape: first_shape() } }

pub spec fn first_shape() -> Shape { Shape { stack: [], slots: range_list(0, 32).map(_ => none) } }

// Follows one instruction. Returns none if there's no instruction there, or it can't be run, or it
// overflows the stack.
pub spec fn moved(bytes: [u8], from: Point, jumps: Bool) -> Point? {
  if not is_instruction_at(bytes, from.offset) { return none }

  (op, operand) = (op_at(bytes, from.offset), operand_at(bytes, from.offset))
  if op is :halt { return first_point() }

  after = try stepped(from.shape, op, operand)
  to = if op is :jump or (jumps and can_jump(op)) {
    Point { offset: operand, shape: after }
  } else {
    Point { offset: end_of(bytes, from.offset), shape: carried_on(after, op) }
  }

  if to.shape.stack.size > 32 { none } else { to }
}

// A scan that doesn't jump has found an enemy.
pub spec fn carried_on(after: Shape, op: Op) -> Shape {
  if op is :scan { pushed(after, :enemy) } else { after }
}

// Returns the shape after an instruction, or none if it would underflow the stack, read an unset
// slot or use a value as the wrong type.
pub spec fn stepped(shape: Shape, op: Op, operand: Int) -> Shape? {
  Shape { stack, slots } = shape
  depth = stack.size
  match op {
    :drop => if depth >= 1 { Shape { stack: stack[..depth - 1], slots } } else { none }
    :duplicate => pushed(shape, try stack.get(depth - 1))
    :over => pushed(shape, try stack.get(depth - 2))
    :swap => {
      if depth < 2 { return none }
      Shape { stack: stack[..depth - 2] + [stack[depth - 1], stack[depth - 2]], slots }
    }
    :load => pushed(shape, try (try slots.get(operand)))
    :store => {
      if depth < 1 or not 0 <= operand < slots.size { return none }
      Shape { stack: stack[..depth - 1], slots: slots.with_item_at(operand, stack[depth - 1]) }
    }
    else => {
      kept = depth - needs(op).size
      if kept < 0 or stack[kept..] != needs(op) { return none }
      Shape { stack: stack[..kept] + gives(op), slots }
    }
  }
}

// The types that an op takes from the stack, unless it works on values of any type.
pub spec fn needs(op: Op) -> [Kind] {
  match op {
    :add | :subtract | :multiply | :divide | :remainder | :less | :equal => [:number, :number]
    :scan => [:number]
    :both | :either => [:truth, :truth]
    :invert | :jump_if | :jump_unless => [:truth]
    :same_enemy => [:enemy, :enemy]
    :is_present | :health | :distance | :speed | :fire => [:enemy]
    else => []
  }
}

// The types that it leaves there. For `scan`, that's as far as its jump.
pub spec fn gives(op: Op) -> [Kind] {
  match op {
    :push | :add | :subtract | :multiply | :divide | :remainder => [:number]
    :health | :distance | :speed => [:number]
    :push_true | :push_false | :less | :equal | :invert | :both | :either => [:truth]
    :same_enemy | :is_present | :is_loaded => [:truth]
    else => []
  }
}

// How many values an op takes from the stack, and how many it leaves there.
pub spec fn taken_by(op: Op) -> Int {
  match op {
    :drop | :duplicate | :store => 1
    :swap | :over => 2
    else => needs(op).size
  }
}

pub spec fn left_by(op: Op) -> Int {
  match op {
    :load => 1
    :duplicate | :swap => 2
    :over => 3
    else => gives(op).size
  }
}

// The table in ops.stet gives each op the types that it has here.
pub proof fn types_are_right(op: Op) { claim op.pops == needs(op) and op.pushes == gives(op) }

pub spec fn pushed(shape: Shape, kind: Kind) -> Shape {
  Shape { stack: shape.stack + [kind], slots: shape.slots }
}

// Whether all that `known` says is true of `actual`, which may have more slots set.
pub spec fn is_true_of(known: Shape, actual: Shape) -> Bool {
  known.stack == actual.stack
    and known.slots.size == actual.slots.size
    and every slot, kind in known.slots { kind is none or actual.slots[slot] == kind }
}

// The model isn't so lax that anything passes. These underflow the stack, read an unset slot, fire
// at a truth value and run past the end.
pub proof fn mistakes_are_unsafe() {
  claim not is_safe([0, 31]) by { goes_wrong([0, 31], [false]) }
  claim not is_safe([4, 0, 31]) by { goes_wrong([4, 0, 31], [false]) }
  claim not is_safe([7, 29, 31]) by { goes_wrong([7, 29, 31], [false, false]) }
  claim not is_safe([30]) by { goes_wrong([30], [false, false]) }
}

proof fn goes_wrong(bytes: [u8], jumps: [Bool]) {
  require walked(bytes, jumps) is none
  claim not is_safe(bytes)
}
