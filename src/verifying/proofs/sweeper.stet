// Why a program that the sweeper accepts is safe.
//
// A row *covers* a shape if each lane allows what the shape has there. The last sweep saw a row
// before each instruction. A rule that finds no fault in a row takes any shape that it covers to
// one that the next row covers, so every path stays covered, and none goes wrong.

part of sweeper

spec fn is_zero(row: Row) -> Bool {
  every k in 0..width { row[k] == 0 }
}

spec fn includes(row: Row, less: Row) -> Bool {
  every k in 0..width { less[k] & ~row[k] == 0 }
}

// Whether paths disagree about a lane.
spec fn is_mixed(lane: u8) -> Bool { lane & (lane -% 1) & anything != 0 }

spec fn is_unreadable(row: Row, k: Int) -> Bool {
  0 <= k < top and (is_mixed(row[k]) or row[k] & nothing != 0)
}

// Like `includes`, but a slot that can't be read may hold anything.
spec fn admits(row: Row, less: Row) -> Bool {
  every k in 0..width { is_unreadable(row, k) or less[k] & ~row[k] == 0 }
}

spec fn is_clean(row: Row, rule: Rule) -> Bool {
  every k in 0..width {
    row[k] & rule.forbidden[k] == 0 and if top <= k < first_constant { not is_mixed(row[k]) }
  }
}

spec fn rule_at(codes: [u8], index: Int) -> Rule {
  rules[encoding.byte_at(codes, index) % code_count]
}

spec fn row_at(seen: [Row], last: Row, index: Int) -> Row {
  if 0 <= index < seen.size { seen[index] } else { last }
}

// Whether no rule found a fault in the rows, and each row has what the one before passes on.
spec fn leads_to(codes: [u8], seen: [Row], last: Row) -> Bool {
  includes(row_at(seen, last, 0), first_types) and every index, row in seen {
    is_clean(row, rule_at(codes, index))
      and includes(row_at(seen, last, index + 1), shuffled(row, rule_at(codes, index).onward))
  }
}

spec fn has_kept_joins(code: Columns, seen: [Row], followed: [Row]) -> Bool {
  every index, row in seen {
    join = encoding.byte_at(code.joins, index)
    join < first_join or (join < followed.size and followed[join] == row)
  }
}

spec fn has_sent_jumps(code: Columns, seen: [Row], arrived: [Row]) -> Bool {
  every index, row in seen {
    target = encoding.byte_at(code.targets, index)
    target < first_join
      or (target < arrived.size
        and includes(arrived[target], shuffled(row, rule_at(code.codes, index).jumping)))
  }
}

spec fn is_swept(code: Columns, seen: [Row], arrived: [Row], followed: [Row]) -> Bool {
  seen.size == code.count
    and leads_to(code.codes, seen, [0; width])
    and has_kept_joins(code, seen, followed)
    and has_sent_jumps(code, seen, arrived)
}

proof fn includes_chains(row: Row, less: Row, least: Row) {
  require includes(row, less), includes(less, least)
  claim includes(row, least)
}

proof fn merge_leads_on(codes: [u8], seen: [Row], last: Row, more: Row) {
  claim if leads_to(codes, seen, last) { leads_to(codes, seen, merged(last, more)) }

  if not leads_to(codes, seen, last) { return }
  index = seen.size - 1
  includes_chains(
    merged(last, more),
    last,
    if index < 0 { first_types } else { shuffled(seen[index], rule_at(codes, index).onward) },
  )
}

proof fn group_sends_jump(code: Columns, earlier: [Row], seen: [Row], arrived: [Row], target: Int) {
  spec last = seen.size - 1

  require earlier.size < seen.size,
    seen[..earlier.size] == earlier,
    has_sent_jumps(code, earlier, arrived)
  require every index in earlier.size..last { encoding.byte_at(code.targets, index) < first_join }
  require target == encoding.byte_at(code.targets, last), target < arrived.size

  spec grown = merged(arrived[target], shuffled(seen[last], rule_at(code.codes, last).jumping))
  claim has_sent_jumps(code, seen, arrived.with_item_at(target, grown))

  prove every less: Row {
    if includes(arrived[target], less) { includes(grown, less) }
  }
}

const max_stack = first_constant - top

// What a lane holds if only this shape reaches it.
spec fn lane_of(shape: Shape, k: Int) -> u8 {
  if k < top { return bit_for(shape.slots.get(k) else none) }
  if k < first_constant {
    return bit_for(shape.stack.get(shape.stack.size - 1 - (k - top)))
  }

  bit_for(Kind.all.get(k - first_constant))
}

spec fn bit_for(kind: Kind?) -> u8 {
  match kind {
    some(:number) => 1
    some(:truth) => 2
    some(:enemy) => 4
    none => nothing
  }
}

spec fn fits(shape: Shape) -> Bool {
  shape.slots.size == slot_count and shape.stack.size <= max_stack
}

// A mixed lane allows anything, since it's a fault as soon as it's on the stack.
spec fn covers(row: Row, shape: Shape) -> Bool {
  fits(shape) and every k in 0..zero_lane {
    row[k] & lane_of(shape, k) != 0 or is_mixed(row[k]) or is_unreadable(row, k)
  }
}

proof fn admitted_is_covered(row: Row, less: Row, shape: Shape) {
  require admits(row, less), covers(less, shape)
  claim covers(row, shape)
}

spec fn code_for(op: Op, operand: Int) -> Int {
  match op {
    :load => first_load + operand
    :store => first_store + operand
    else => first_op + Int(op)
  }
}

// The lane that `k` is copied from, as far as the instruction's jump.
spec fn source_of(op: Op, slot: Int, k: Int) -> Int {
  if op is :store and k == slot { return top }
  if not top <= k < first_constant { return k }
  if k - top >= left_by(op) {
    from = k - left_by(op) + taken_by(op)
    return if from < first_constant { from } else { nothing_lane }
  }

  match op {
    :duplicate => top
    :swap | :over => if k == top + 1 { top } else { top + 1 }
    :load => slot
    else => first_constant + Int(safety.gives(op).first() else :number)
  }
}

spec fn onward_source_of(op: Op, slot: Int, k: Int) -> Int {
  if op is not :scan { source_of(op, slot, k) } else if k == top { first_constant + 2 } else { k }
}

spec fn forbidden_in(op: Op, slot: Int, k: Int) -> u8 {
  if op is :load and k == slot { return nothing }
  if k == first_constant - 1 and left_by(op) > taken_by(op) { return ~nothing }
  if not 0 <= k - top < taken_by(op) { return 0 }
  if safety.needs(op).first() is some(kind) { ~bit_for(kind) } else { 0xf8 }
}

spec fn is_rule_of(rule: Rule, op: Op, slot: Int) -> Bool {
  every k in 0..width {
    rule.forbidden[k] == forbidden_in(op, slot, k)
      and (op is :jump | :halt or rule.onward[k] == onward_source_of(op, slot, k))
      and if encoding.can_jump(op) { rule.jumping[k] == source_of(op, slot, k) }
  }
}

proof fn rule_is_right(op: Op, slot: Int) {
  require if encoding.has_slot(op) { 0 <= slot < slot_count }
  claim is_rule_of(rules[code_for(op, slot)], op, slot)
}

proof fn allowed_shape_steps(shape: Shape, op: Op, slot: Int) {
  require fits(shape), if encoding.has_slot(op) { 0 <= slot < slot_count }
  require every k in 0..first_constant { lane_of(shape, k) & forbidden_in(op, slot, k) == 0 }
  claim safety.stepped(shape, op, slot) is some(after)
    and fits(safety.carried_on(after, op))
    and fits(after)
    and every k in 0..zero_lane {
      lane_of(after, k) == lane_of(shape, source_of(op, slot, k))
        and lane_of(safety.carried_on(after, op), k)
          == lane_of(shape, onward_source_of(op, slot, k))
    }

  prove every k in [top, top + 1, first_constant - 1] {
    lane_of(shape, k) & forbidden_in(op, slot, k) == 0
  }

  prove if op is :load { lane_of(shape, slot) != nothing }

  cases op
}

proof fn clean_row_steps(row: Row, rule: Rule, shape: Shape, op: Op, slot: Int) {
  require covers(row, shape), is_clean(row, rule), is_rule_of(rule, op, slot)
  require if encoding.has_slot(op) { 0 <= slot < slot_count }
  require if op is :load { not is_mixed(row[slot]) }
  claim safety.stepped(shape, op, slot) is some(after)
    and (op is :jump | :halt or covers(shuffled(row, rule.onward), safety.carried_on(after, op)))
    and if encoding.can_jump(op) { covers(shuffled(row, rule.jumping), after) }

  prove every k in 0..first_constant { lane_of(shape, k) & forbidden_in(op, slot, k) == 0 }

  allowed_shape_steps(shape, op, slot)
}

proof fn loaded_is_unmixed(row: Row, rule: Rule, slot: Int, next: Row) {
  require 0 <= slot < slot_count, is_rule_of(rule, :load, slot)
  require includes(next, shuffled(row, rule.onward)), not is_mixed(next[top])
  claim not is_mixed(row[slot])
}

spec fn is_covered(bytes: [u8], seen: [Row], point: Point?) -> Bool {
  point is some(at) and any index, row in seen {
    at.offset == encoding.start_of(bytes, index) and covers(row, at.shape)
  }
}

// Whether each jump leads to a row that admits what the jump brings.
spec fn is_closed(bytes: [u8], code: Columns, seen: [Row]) -> Bool {
  seen.size == code.count
    and vector_decoder.has_codes(code.codes, bytes, code.count)
    and leads_to(code.codes, seen, [0; width])
    and every index, row in seen {
      offset = encoding.start_of(bytes, index)
      if encoding.can_jump(encoding.op_at(bytes, offset)) {
        any to, there in seen {
          encoding.start_of(bytes, to) == encoding.operand_at(bytes, offset)
            and admits(there, shuffled(row, rule_at(code.codes, index).jumping))
        }
      }
    }
}

proof fn start_is_covered(bytes: [u8], code: Columns, seen: [Row]) {
  require is_closed(bytes, code, seen)
  claim is_covered(bytes, seen, safety.first_point())

  admitted_is_covered(row_at(seen, [0; width], 0), first_types, safety.first_shape())
}

proof fn move_is_covered(
  bytes: [u8],
  code: Columns,
  seen: [Row],
  index: Int,
  shape: Shape,
  jumps: Bool,
) {
  require is_closed(bytes, code, seen), 0 <= index < seen.size, covers(seen[index], shape)

  spec offset = encoding.start_of(bytes, index)
  claim is_covered(bytes, seen, safety.moved(bytes, Point { offset, shape }, jumps))

  (op, operand) = (encoding.op_at(bytes, offset), encoding.operand_at(bytes, offset))
  (row, rule, next) = (seen[index], rule_at(code.codes, index), row_at(seen, [0; width], index + 1))
  rule_is_right(op, operand)

  // A mixed slot that's loaded is a fault at the next instruction.
  prove not is_mixed(next[top])
  if op is :load { loaded_is_unmixed(row, rule, operand, next) }

  clean_row_steps(row, rule, shape, op, operand)
  after = safety.stepped(shape, op, operand) else return
  if op is :halt {
    start_is_covered(bytes, code, seen)
  } else if op is :jump or (jumps and encoding.can_jump(op)) {
    // The row at the target admits what the jump sends there.
    prove covers(shuffled(row, rule.jumping), after)
  } else {
    admitted_is_covered(next, shuffled(row, rule.onward), safety.carried_on(after, op))
    prove next[nothing_lane] != 0 and index + 1 < seen.size and next == seen[index + 1]
  }
}

proof fn path_is_covered(bytes: [u8], code: Columns, seen: [Row], jumps: [Bool]) {
  require is_closed(bytes, code, seen)
  claim is_covered(bytes, seen, safety.walked(bytes, jumps))
  decreases jumps.size

  if jumps.size == 0 {
    start_is_covered(bytes, code, seen)
    return
  }

  path_is_covered(bytes, code, seen, jumps[..jumps.size - 1])
  from = safety.walked(bytes, jumps[..jumps.size - 1]) else return
  prove every index, row in seen {
    if from.offset == encoding.start_of(bytes, index) and covers(row, from.shape) {
      is_covered(bytes, seen, safety.moved(bytes, from, jumps[jumps.size - 1]))
    }
  } by {
    move_is_covered(bytes, code, seen, index, from.shape, jumps[jumps.size - 1])
  }
}

proof fn clean_row_has_one_stack(row: Row, rule: Rule, one: Shape, other: Shape) {
  require is_clean(row, rule), covers(row, one), covers(row, other)
  claim one.stack == other.stack

  prove every k in top..first_constant { lane_of(one, k) == lane_of(other, k) }

  lower = top + min(one.stack.size, other.stack.size)
  prove lower == first_constant or lane_of(one, lower) == lane_of(other, lower)
}

proof fn covered_points_agree(bytes: [u8], code: Columns, seen: [Row], one: Point?, other: Point?) {
  require leads_to(code.codes, seen, [0; width]),
    is_covered(bytes, seen, one),
    is_covered(bytes, seen, other)
  claim safety.agree(one, other)

  a = one else return
  b = other else return
  prove every i in 0..seen.size {
    every j in 0..seen.size {
      if encoding.start_of(bytes, i) == encoding.start_of(bytes, j)
          and covers(seen[i], a.shape)
          and covers(seen[j], b.shape) {
        a.shape.stack == b.shape.stack
      }
    }
  } by {
    encoding.starts_differ(bytes, i, j)
    clean_row_has_one_stack(seen[i], rule_at(code.codes, i), a.shape, b.shape)
  }
}

proof fn swept_is_safe(bytes: [u8], code: Columns, seen: [Row], arrived: [Row], followed: [Row]) {
  require code.is_of(bytes), is_swept(code, seen, arrived, followed)
  require code.join_limit <= arrived.size, code.join_limit <= followed.size
  require every join in first_join..code.join_limit { admits(followed[join], arrived[join]) }
  claim is_safe(bytes) and safety.stacks_agree(bytes)

  prove is_closed(bytes, code, seen)
  prove every path: Path { safety.walked(bytes, path.jumps) is not none } by {
    path_is_covered(bytes, code, seen, path.jumps)
  }

  prove every one: Path {
    every other: Path {
      safety.agree(safety.walked(bytes, one.jumps), safety.walked(bytes, other.jumps))
    }
  } by {
    covered_points_agree(
      bytes,
      code,
      seen,
      safety.walked(bytes, one.jumps),
      safety.walked(bytes, other.jumps),
    )
  }
}
