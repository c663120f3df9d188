// Writes random programs that are safe by construction, for tests and timings. They have nested
// branches and loops, values that stay on the stack across them, and slots whose types change.

import random
import turret { Builder, Kind, Op }

// These slots are set at the start, and keep their types.
const number_slots: [u8] = [0, 1, 2, 17]
const truth_slots: [u8] = [3, 16]

// These hold any type, and are only read just after they're set.
const scratch_slots: [u8] = [30, 31]

// Each level of nesting has a slot, for a loop's counter or a scan's enemy.
const first_level_slot = 4
const max_level = 3

// `enemy_slots` has the slots that hold an enemy on every path to the next instruction.
type Writer { rng: random.Rng, program: Builder, labels: Int = 0, enemy_slots: List<u8> = [] }

// Returns a program of at least `size` bytes. An instruction takes about two.
pub fn program(seed: Int, size: Size) -> List<u8> {
  var writer = Writer { rng: random.new(seed), program: Builder() }
  for slot in number_slots { writer.set(slot, :number, 0) }
  for slot in truth_slots { writer.set(slot, :truth, 0) }

  top = writer.new_label()
  writer.program.label(top)
  while writer.program.offset() < size { writer.statement(0) }
  if writer.rng.chance(0.5) { writer.program.op(:halt) } else { writer.program.jump(top) }
  writer.program.bytes()
}

// Changes one byte. The new value is small, so it's usually an opcode, a slot or a nearby offset.
pub fn damaged(bytes: [u8], edit rng: random.Rng) -> List<u8> {
  var changed = copy bytes
  edit byte = changed[rng.below(bytes.size)]
  byte = if rng.chance(0.7) { u8(rng.below(34)) } else { byte +% u8.wrap(rng.between(-5, 5)) }
  changed
}

// allow(may-not-terminate): a block is one level deeper, and nothing nests at `max_level`.
fn Writer.statement(edit self, level: Int) {
  match @rng.below(if level < max_level { 9 } else { 5 }) {
    0 | 1 => @set(@pick(number_slots), :number, 2)
    2 => @set(@pick(truth_slots), :truth, 2)
    3 | 4 => @act()
    5 => @branch((edit writer) => writer.block(level))
    6 => @counted_loop(level)
    7 => @scan(level)
    else => {
      @value(:number, 1)
      @block(level)
      @program.store(@pick(number_slots))
    }
  }
}

fn Writer.block(edit self, level: Int) {
  for _ in 0..=@rng.below(3) { @statement(level + 1) }
}

fn Writer.act(edit self) {
  if @enemy_slots.is_empty() {
    @program.op(:wait)
  } else {
    @value(:enemy, 1)
    @program.op(:fire)
  }
}

// allow(may-not-terminate): each arm is a deeper block or a lower expression.
fn Writer.branch(edit self, write_arm: fn(edit Writer)) {
  (otherwise, end) = (@new_label(), @new_label())
  @value(:truth, 1)
  if @rng.chance(0.5) { @program.jump_if(otherwise) } else { @program.jump_unless(otherwise) }
  write_arm(edit self)
  @program.jump(end)
  @program.label(otherwise)
  write_arm(edit self)
  @program.label(end)
}

fn Writer.counted_loop(edit self, level: Int) {
  (counter, top) = (u8(first_level_slot + level), @new_label())
  @program.push(0)
  @program.label(top)
  @program.store(counter)
  @block(level)
  @program.load(counter)
  @program.push(1)
  @ops([:add, :duplicate])
  @program.push(3)
  @program.op(:less)
  @program.jump_if(top)
  @program.op(:drop)
}

fn Writer.scan(edit self, level: Int) {
  (slot, end) = (u8(first_level_slot + level), @new_label())
  @program.push(i32(@rng.between(-1, 3)))
  @program.scan(end)
  @program.store(slot)
  @enemy_slots.push(slot)
  @block(level)
  _ = @enemy_slots.pop()
  @program.label(end)
}

fn Writer.set(edit self, slot: u8, kind: Kind, height: Int) {
  @value(kind, height)
  @program.store(slot)
}

// Writes an expression that pushes one value. At a height of 0, it reads no slot but an enemy's.
// allow(may-not-terminate): each part of an expression has a smaller height.
fn Writer.value(edit self, kind: Kind, height: Int) {
  if height == 0 { return @leaf(kind) }

  match @rng.below(12) {
    0 => @branch((edit writer) => writer.value(kind, height - 1))
    1 => {
      slot = @pick(scratch_slots)
      @set(slot, kind, height - 1)
      @program.load(slot)
    }
    2 => {
      @value(kind, height - 1)
      @leaf(:truth)
      @ops([:over, :swap, :drop, :swap, :drop])
    }
    3..=6 if kind is :number => @program.load(@pick(number_slots))
    3..=4 if kind is :truth => @program.load(@pick(truth_slots))
    else => @operation(kind, height)
  }
}

const operations: List<Op> = [
  :add,
  :subtract,
  :multiply,
  :divide,
  :remainder,
  :less,
  :equal,
  :invert,
  :both,
  :either,
  :same_enemy,
  :is_present,
  :health,
  :distance,
  :speed,
]

fn Writer.operation(edit self, kind: Kind, height: Int) {
  has_enemy = not @enemy_slots.is_empty()
  possible = operations.filter(op => op.pushes == [kind] and (has_enemy or not op.pops.has(:enemy)))
  op = @rng.choice(possible) else return @leaf(kind)
  for operand in op.pops { @value(operand, height - 1) }
  @program.op(op)
}

fn Writer.leaf(edit self, kind: Kind) {
  match kind {
    :number => @program.push(
      if @rng.chance(0.2) { i32.wrap(@rng.next()) } else { @pick([-2, -1, 1, 2, 3, 7]) }
    )
    :truth => @program.op(@pick([:push_true, :push_false, :is_loaded]))
    :enemy => @program.load(@pick(@enemy_slots))
  }
}

fn Writer.ops(edit self, ops: [Op]) {
  for op in ops { @program.op(op) }
}

fn Writer.pick<T: Copy>(edit self, choices: [T]) -> T { choices[@rng.below(choices.size)] }

fn Writer.new_label(edit self) -> Text {
  @labels += 1
  "{@labels}"
}
