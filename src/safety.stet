// What it means for a program to be safe. Only claims use this, so it's written to be obvious.

import ./decoder { Instruction }
import ./ops { Kind, Op, max_depth, slot_count }

// The types of a running program's values. The top of the stack is last, and an unset slot is none.
pub spec data Shape { stack: List<Kind>, slots: List<Kind?> }

pub spec fn first_shape() -> Shape {
  Shape { stack: [], slots: range_list(0, slot_count).map(_ => none) }
}

// Whether every path from an instruction is safe for this many steps, whichever way its jumps go.
pub spec fn is_safe_for(steps: Int, instructions: [Instruction], index: Int, shape: Shape) -> Bool {
  if steps <= 0 { return true }
  if shape.stack.size > max_depth { return false }

  Instruction { op, operand, .. } = instructions.get(index) else return false
  after = stepped(shape, op, operand) else return false
  if op.operand is :target and not is_safe_for(steps - 1, instructions, operand, after) {
    return false
  }

  op is :jump | :halt or is_safe_for(steps - 1, instructions, index + 1, carried_on(after, op))
}

// A scan that doesn't jump has found an enemy.
pub spec fn carried_on(after: Shape, op: Op) -> Shape {
  if op is :scan { pushed(after, :enemy) } else { after }
}

// Returns the shape after an instruction, or none if it would underflow the stack, read an unset
// slot or use a value as the wrong type.
pub spec fn stepped(shape: Shape, op: Op, operand: Int) -> Shape? {
  Shape { stack, slots } = shape
  depth = stack.size
  match op {
    :drop => if depth >= 1 { Shape { stack: stack[..depth - 1], slots } } else { none }
    :duplicate => pushed(shape, try stack.get(depth - 1))
    :over => pushed(shape, try stack.get(depth - 2))
    :swap => {
      if depth < 2 { return none }
      Shape { stack: stack[..depth - 2] + [stack[depth - 1], stack[depth - 2]], slots }
    }
    :load => pushed(shape, try (try slots.get(operand)))
    :store => {
      if depth < 1 or not 0 <= operand < slots.size { return none }
      Shape { stack: stack[..depth - 1], slots: slots.with_item_at(operand, stack[depth - 1]) }
    }
    else => {
      kept = depth - op.pops.size
      if kept < 0 or stack[kept..] != op.pops { return none }
      Shape { stack: stack[..kept] + op.pushes, slots }
    }
  }
}

pub spec fn pushed(shape: Shape, kind: Kind) -> Shape {
  Shape { stack: shape.stack + [kind], slots: shape.slots }
}

// Whether all that `known` says is true of `actual`, which may have more slots set.
pub spec fn is_true_of(known: Shape, actual: Shape) -> Bool {
  known.stack == actual.stack
    and known.slots.size == actual.slots.size
    and every slot, kind in known.slots { kind is none or actual.slots[slot] == kind }
}
