// What's true wherever an acceptable program can get to. This is all that the code which runs one
// needs, to stay inside its stack, its slots and its bytes.

import ../ops { max_depth }
import ../spec/encoding { can_jump, end_of, is_instruction_at, op_at, operand_at }
import ../spec/safety { Path, Point, first_point, is_acceptable, left_by, moved, taken_by, walked }

pub spec fn is_reached(bytes: [u8], point: Point) -> Bool {
  opaque
  any path: Path { walked(bytes, path.jumps) == point }
}

// Whether the program is acceptable, and some path gets to an offset with this many values.
pub spec fn reaches(bytes: [u8], offset: Int, depth: Int) -> Bool {
  opaque
  is_acceptable(bytes) and any point: Point {
    is_reached(bytes, point) and point.offset == offset and point.shape.stack.size == depth
  }
}

pub proof fn start_is_reached(bytes: [u8]) {
  require is_acceptable(bytes)
  claim is_reached(bytes, first_point()) and reaches(bytes, 0, 0)
}

pub proof fn move_is_reached(bytes: [u8], from: Point, jumps: Bool) {
  require is_acceptable(bytes), is_reached(bytes, from)
  claim moved(bytes, from, jumps) is some(to) and is_reached(bytes, to)
  claim from.shape.stack.size <= max_depth

  prove every path: Path {
    if walked(bytes, path.jumps) == from {
      from.shape.stack.size <= max_depth
        and moved(bytes, from, jumps) is some(to)
        and is_reached(bytes, to)
    }
  } by {
    longer = Path { jumps: path.jumps + [jumps] }
    prove safety.is_safe(bytes)
    prove walked(bytes, longer.jumps) is not none
    prove walked(bytes, longer.jumps) == moved(bytes, from, jumps)
  }
}

// Whether no path from a point goes wrong.
pub spec fn is_safe_from(bytes: [u8], from: Point) -> Bool {
  opaque
  every path: Path { survives(bytes, from, path.jumps) }
}

pub spec fn survives(bytes: [u8], from: Point, jumps: [Bool]) -> Bool {
  jumps.size == 0 or (moved(bytes, from, jumps[0]) is some(to) and survives(bytes, to, jumps[1..]))
}

pub proof fn start_is_safe(bytes: [u8]) {
  require is_acceptable(bytes)
  claim is_safe_from(bytes, first_point())

  start_is_reached(bytes)
  prove every path: Path { survives(bytes, first_point(), path.jumps) } by {
    reached_survives(bytes, first_point(), path.jumps)
  }
}

proof fn reached_survives(bytes: [u8], from: Point, jumps: [Bool]) {
  require is_acceptable(bytes), is_reached(bytes, from)
  claim survives(bytes, from, jumps)
  decreases jumps.size

  if jumps.size == 0 { return }
  move_is_reached(bytes, from, jumps[0])
  to = moved(bytes, from, jumps[0]) else return
  reached_survives(bytes, to, jumps[1..])
}

pub proof fn move_is_safe(bytes: [u8], from: Point, jumps: Bool) {
  require is_safe_from(bytes, from)
  claim moved(bytes, from, jumps) is some(to) and is_safe_from(bytes, to)

  shortest = Path { jumps: [jumps] }
  prove survives(bytes, from, shortest.jumps)
  to = moved(bytes, from, jumps) else return
  prove every path: Path { survives(bytes, to, path.jumps) } by {
    longer = Path { jumps: [jumps] + path.jumps }
    prove survives(bytes, from, longer.jumps)
    prove longer.jumps[1..] == path.jumps
  }
}

// How many values an instruction leaves on the stack. For `scan`, that's as far as its jump.
pub spec fn depth_after(bytes: [u8], offset: Int, depth: Int) -> Int {
  depth - taken_by(op_at(bytes, offset)) + left_by(op_at(bytes, offset))
}

pub spec fn is_in_bounds(bytes: [u8], offset: Int, depth: Int) -> Bool {
  (op, after) = (op_at(bytes, offset), depth_after(bytes, offset, depth))
  bytes.size <= 65_535
    and is_instruction_at(bytes, offset)
    and taken_by(op) <= depth <= max_depth
    and after <= max_depth
    and (if can_jump(op) { reaches(bytes, operand_at(bytes, offset), after) })
    and (op is :jump | :halt or reaches(bytes, end_of(bytes, offset), after + Int(op is :scan)))
}

pub proof fn step_is_in_bounds(bytes: [u8], offset: Int, depth: Int) {
  require reaches(bytes, offset, depth)
  claim is_in_bounds(bytes, offset, depth)

  prove every point: Point {
    if is_reached(bytes, point) and point.offset == offset and point.shape.stack.size == depth {
      is_in_bounds(bytes, offset, depth)
    }
  } by {
    point_is_in_bounds(bytes, point)
  }
}

proof fn point_is_in_bounds(bytes: [u8], from: Point) {
  require is_acceptable(bytes), is_reached(bytes, from)
  claim is_in_bounds(bytes, from.offset, from.shape.stack.size)

  move_is_reached(bytes, from, true)
  move_is_reached(bytes, from, false)
}

pub proof fn cursor_is_in_bounds(bytes: [u8], offset: Int, depth: Int) {
  require reaches(bytes, offset, depth)

  about reaches(bytes, offset, depth)
  claim 0 <= offset < bytes.size <= 65_535 and 0 <= depth <= max_depth

  step_is_in_bounds(bytes, offset, depth)
}

pub proof fn depth_is_unique(bytes: [u8], offset: Int, one: Int, other: Int) {
  require reaches(bytes, offset, one), reaches(bytes, offset, other)
  claim one == other
}
