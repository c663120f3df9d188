import ../ops { Op }

// Lays out instructions whose operands are under 256. A jump's operand is a position in `lines`.
fn code(lines: [(Op, u8)]) -> List<u8> {
  var bytes = List<u8>()
  for (op, operand) in lines {
    bytes.push(u8(Int(op)))
    match op.operand {
      :nothing => {}
      :slot => bytes.push(operand)
      :target => bytes.put_le16(u16(lines[..operand].sum(line => 1 + Int(line.0.operand.size))))
      :literal => bytes.put_le32(operand)
    }
  }

  bytes
}

test "a wrong type is refused at the instruction that gets it" {
  expect verify(code([(:push, 1), (:push, 2), (:add, 0), (:halt, 0)])) succeeds
  expect verify(code([(:push, 1), (:push_true, 0), (:add, 0), (:halt, 0)])) fails Refusal {
    offset: 6,
    reason: :wrong_type(:number, :truth),
  }
}

test "no path may run past the end" {
  expect verify([]) fails Refusal { offset: 0, reason: :runs_off_end }
  expect verify(code([(:wait, 0), (:wait, 0)])) fails Refusal { offset: 1, reason: :runs_off_end }
  expect verify(code([(:push_true, 0), (:jump_if, 0)])) fails Refusal {
    offset: 1,
    reason: :runs_off_end,
  }
}

test "an endless loop is accepted, unless it fills the stack" {
  expect verify(code([(:jump, 0)])) succeeds
  expect verify(code([(:push, 1), (:jump, 0)])) fails Refusal {
    offset: 0,
    reason: :depths_differ(0, 1),
  }
}

test "scan gives an enemy only on the path that doesn't jump" {
  expect verify(code([(:push, 0), (:scan, 3), (:fire, 0), (:halt, 0)])) succeeds
  expect verify(code([(:push, 0), (:scan, 3), (:halt, 0), (:fire, 0), (:halt, 0)])) fails Refusal {
    offset: 9,
    reason: :stack_underflow,
  }
}

fn either_way(one: Op, other: Op) -> List<u8> {
  code([(:is_loaded, 0), (:jump_if, 4), (one, 0), (:jump, 5), (other, 0), (:halt, 0)])
}

test "paths that meet need the same stack" {
  expect verify(either_way(:push_true, :is_loaded)) succeeds
  expect verify(either_way(:push, :push_true)) fails Refusal {
    offset: 13,
    reason: :types_differ(:number, :truth),
  }

  expect verify(either_way(:wait, :push_true)) fails Refusal {
    offset: 9,
    reason: :depths_differ(0, 1),
  }
}

fn set_on_one_path(then: Op) -> List<u8> {
  code([(:is_loaded, 0), (:jump_if, 4), (:push, 1), (:store, 7), (then, 7), (:halt, 0)])
}

test "a slot that's set on only one path is fine until it's read" {
  expect verify(set_on_one_path(:wait)) succeeds
  expect verify(set_on_one_path(:load)) fails Refusal { offset: 11, reason: :unset_slot(7) }
}

fn loop_that_stores(value: Op) -> List<u8> {
  code([(:push, 1), (:store, 0), (:load, 0), (:drop, 0), (value, 0), (:store, 0), (:jump, 2)])
}

test "a loop is followed again if it changes a slot's type" {
  expect verify(loop_that_stores(:push)) succeeds
  expect verify(loop_that_stores(:push_true)) fails Refusal { offset: 7, reason: :unset_slot(0) }
}

test "code that can't be reached has to be well formed, but its types don't matter" {
  expect verify(code([(:halt, 0), (:add, 0)])) succeeds
  expect verify(code([(:halt, 0), (:load, 40)])) fails Refusal {
    offset: 1,
    reason: :no_such_slot(40),
  }
}

test "types are stored at the start and once for each target, and not after a branch" {
  lines: [(Op, u8)] = [
    (:is_loaded, 0),
    (:jump_if, 5),
    (:is_loaded, 0),
    (:jump_if, 5),
    (:wait, 0),
    (:jump, 0),
  ]
  joins = Joins(decoder.decode(code(lines)))
  expect joins.all.size == 2
  for index in u16(0)..6 { expect joins.has(index) == (index is 0 | 5) }
}
