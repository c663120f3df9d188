type Stack = List<Kind> where it.size <= 32

fn with_stack(kinds: [Kind]) -> Types {
  var types = Types()
  for kind in kinds { types.push(kind) }
  types
}

fn after(kinds: [Kind], op: Op) -> Types {
  var types = with_stack(kinds)
  types.apply(op, 0)
  types
}

fn with_slot(slot: i32, kind: Kind) -> Types {
  var types = with_stack([kind])
  types.apply(:store, slot)
  types
}

test "an op replaces what it pops with what it pushes" (below: Stack) {
  rest = below.first_items(30)
  for op in Op.all[Int(Op.push)..] {
    expect after(rest + op.pops, op) == with_stack(rest + op.pushes)
  }
}

test "values of any type can be dropped, copied and swapped" {
  a = each(Kind.all)
  b = each(Kind.all)
  expect after([a, b], :drop) == with_stack([a])
  expect after([a, b], :duplicate) == with_stack([a, b, b])
  expect after([a, b], :over) == with_stack([a, b, a])
  expect after([:truth, a, b], :swap) == with_stack([:truth, b, a])
}

test "too few values are an underflow" {
  expect after([], each(Op.drop, :duplicate, :store, :invert, :fire)) fails :stack_underflow
  expect after([:number], each(Op.swap, :over, :add)) fails :stack_underflow
}

test "the stack holds 32 values and no more" {
  full = List.filled(32, each(Kind.all))
  expect after(full[1..], :duplicate) == with_stack(full)
  expect after(full[1..], :push) succeeds
  expect after(full, each(Op.duplicate, :over, :push, :is_loaded)) fails :stack_overflow
}

test "a wrong type is named, wherever it is among the operands" {
  expect after([:number, :enemy], :add) fails :wrong_type(:number, :enemy)
  expect after([:truth, :number], :add) fails :wrong_type(:number, :truth)
  expect after([:number], :fire) fails :wrong_type(:enemy, :number)
}

test "a slot gives back the type that was stored last, and the others stay unset" {
  slot = i32(each(0, 1, 31))
  kind = each(Kind.all)
  var types = with_slot(slot, :enemy)
  types.push(kind)
  types.apply(:store, slot)
  for other in i32(0)..32 {
    if other != slot { expect types.apply(:load, other) fails :unset_slot(other) }
  }

  types.apply(:load, slot)
  expect types.stack == with_stack([kind]).stack
}

test "a merge keeps a slot only if both paths agree on it" {
  one = each(Kind.all)
  other = each(Kind.all)
  var types = with_slot(31, one)
  expect types.merge(with_slot(31, other)) == (one != other)
  expect types == if one == other { with_slot(31, one) } else { Types() }

  var unset = Types()
  expect not unset.merge(with_slot(31, one)) and unset == Types()
}

test "stacks that differ can't be merged" {
  var types = with_stack([:enemy, :number])
  expect types.merge(with_stack([:truth])) fails :depths_differ(2, 1)
  expect types.merge(with_stack([:truth, :number])) fails :types_differ(:enemy, :truth)
}
