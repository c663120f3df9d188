// Writes safe programs that use the stack and the slots in any way that their types allow. The
// other generators write tidy expressions, which seldom swap, copy or overwrite a value in use.

import random
import turret { Builder, Kind, Op }

// These are at the edges of what a step can hold.
const numbers: [i32] = [
  0, 1, -1, 2, 3, -5, 100, 255, 32_767, 32_768, -32_768, -32_769, 2_147_483_647, -2_147_483_648,
]

// A slot always holds the same type. With so few, a store often changes one that was just loaded.
const slot_kinds: [Kind] = [:number, :number, :number, :truth, :enemy, :enemy]

type Juggler { rng: random.Rng, program: Builder, stack: List<Kind> = [], labels: Int = 0 }

pub fn program(seed: Int, size: Size) -> List<u8> {
  var juggler = Juggler { rng: random.new(seed), program: Builder() }
  juggler.program.push(0)
  juggler.program.scan("idle")
  juggler.program.op(:duplicate)
  juggler.program.store(4)
  juggler.program.store(5)
  for slot in u8(0)..4 {
    juggler.constant(slot_kinds[slot])
    juggler.program.store(slot)
  }

  juggler.stack.clear()
  juggler.program.label("top")
  while juggler.program.offset() < size { juggler.statement(0) }
  juggler.restore([])
  juggler.program.jump("top")
  juggler.program.label("idle")
  juggler.program.op(:halt)
  juggler.program.bytes()
}

// allow(may-not-terminate): an arm is one level deeper, and nothing nests at level 2.
fn Juggler.statement(edit self, level: Int) {
  match @rng.below(if level < 2 and @stack.size < 32 { 24 } else { 21 }) {
    0..=19 => @instruction()
    20 => if @rng.chance(0.5) { @program.op(:wait) }
    else => @branch(level)
  }
}

// Both ways through leave the types that the first one does.
fn Juggler.branch(edit self, level: Int) {
  @labels += 1
  (then, otherwise, end) = ("then {@labels}", "otherwise {@labels}", "end {@labels}")
  is_scan = @stack.last() == :number and @rng.chance(0.3)
  if not is_scan and @stack.last() != :truth {
    // Sometimes there's a second way into an arm, as there is after an `and` or an `or`.
    if @rng.chance(0.4) {
      @program.op(:is_loaded)
      @program.jump_if(if @rng.chance(0.5) { then } else { otherwise })
    }

    if @rng.chance(0.5) { @program.op(:is_loaded) } else { @program.load(3) }
    @stack.push(:truth)
  }

  _ = @stack.pop()
  before = copy @stack
  if is_scan {
    @program.scan(otherwise)
    @stack.push(:enemy)
  } else if @rng.chance(0.5) {
    @program.jump_if(otherwise)
  } else {
    @program.jump_unless(otherwise)
  }

  @program.label(then)
  for _ in 0..@rng.below(6) { @statement(level + 1) }
  if @rng.chance(0.5) {
    @restore(before)
    return @program.label(otherwise)
  }

  after = replace(edit @stack, before)
  @program.jump(end)
  @program.label(otherwise)
  for _ in 0..@rng.below(6) { @statement(level + 1) }
  @restore(after)
  @program.label(end)
}

fn Juggler.restore(edit self, kinds: [Kind]) {
  while not kinds.starts_with(@stack) {
    @program.op(:drop)
    _ = @stack.pop()
  }

  for kind in kinds[@stack.size..] { @constant(kind) }
}

// Writes an instruction that goes on to the next, or nothing if the one that it picks won't do.
fn Juggler.instruction(edit self) {
  depth = @stack.size
  slot = u8(@rng.below(slot_kinds.size))
  match @rng.below(16) {
    0 | 1 if depth < 32 => @constant(:number)
    2..=4 if depth < 32 => {
      @program.load(slot)
      @stack.push(slot_kinds[slot])
    }
    5..=7 if @stack.last() == slot_kinds[slot] => {
      @program.store(slot)
      _ = @stack.pop()
    }
    8 if 1 <= depth < 32 => @copy_with(:duplicate, depth - 1)
    9 if 2 <= depth < 32 => @copy_with(:over, depth - 2)
    10 | 11 if depth >= 2 => {
      @program.op(:swap)
      @stack.swap(depth - 1, depth - 2)
    }
    13 if depth < 32 and @stack.last() == :number => {
      @program.push(numbers[1 + @rng.below(numbers.size - 1)])
      @program.op(if @rng.chance(0.5) { :divide } else { :remainder })
    }
    12 if depth >= 1 => {
      @program.op(:drop)
      _ = @stack.pop()
    }
    else => @operation()
  }
}

const operations: List<Op> = Op.all.filter(op => op.operand is :nothing and not op.pops.is_empty())

fn Juggler.operation(edit self) {
  op = @rng.choice(operations.filter(op => @stack.ends_with(op.pops))) else return

  // A division by zero starts the program again, so too many would leave most of it untried.
  if op is :divide | :remainder and @rng.chance(0.5) { return }
  @program.op(op)
  @stack.truncate(@stack.size - op.pops.size)
  @stack.extend(op.pushes)
}

fn Juggler.copy_with(edit self, op: Op, position: Int) {
  @program.op(op)
  @stack.push(@stack[position])
}

fn Juggler.constant(edit self, kind: Kind) {
  match kind {
    :number => @program.push(numbers[@rng.below(numbers.size)])
    :truth => @program.op(if @rng.chance(0.5) { :push_true } else { :push_false })
    :enemy => @program.load(4)
  }

  @stack.push(kind)
}
