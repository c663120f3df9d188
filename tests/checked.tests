// A slow interpreter that trusts nothing. It runs raw bytes, tags every value and checks every
// step. It shares no code or table with the package, so that one slip can't change both.

import turret { Enemy, Fault, Kind, Outcome, Sensors }
import ./field

// In order of their opcodes.
pub const names: List<Text> = [
  "drop", "duplicate", "swap", "over", "load", "store", "push", "push_true", "push_false", "add",
  "subtract", "multiply", "divide", "remainder", "less", "equal", "invert", "both", "either",
  "jump", "jump_if", "jump_unless", "scan", "same_enemy", "is_present", "health", "distance",
  "speed", "is_loaded", "fire", "wait", "halt",
]

pub fn is_jump(name: Str) -> Bool { name is "jump" | "jump_if" | "jump_unless" | "scan" }

pub type Value = number(Int) | truth(Bool) | enemy(Enemy)

pub fn Value.kind(self) -> Kind {
  match self {
    :number(_) => :number
    :truth(_) => :truth
    :enemy(_) => :enemy
  }
}

// What the verifier is there to rule out.
pub type Unsafe =
  | malformed
  | outside_code
  | underflow
  | overflow
  | unset_slot
  | wrong_type(needed: Kind, found: Kind)

pub data Line { name: Text, operand: Int, size: Int }

// Returns each instruction by its offset.
pub fn parse(bytes: [u8]) -> Map<Int, Line> {
  var lines = Map<Int, Line>(), offset = 0
  while offset < bytes.size {
    name = names.get(bytes[offset]) else fail Unsafe.malformed
    (found, size): (Int?, Int) = match name {
      "load" | "store" => (bytes.get(offset + 1).map(slot => Int(slot)), 2)
      _ if is_jump(name) => (bytes.le16(offset + 1).map(n => Int(n)), 3)
      "push" => (bytes.le32(offset + 1).map(n => Int(i32.wrap(n))), 5)
      else => (0, 1)
    }

    operand = found else fail Unsafe.malformed
    if size == 2 and operand >= 32 { fail Unsafe.malformed }
    lines[offset] = Line { name, operand, size }
    offset += size
  }

  if jump_targets(lines).any(target => not lines.has(target)) { fail Unsafe.malformed }
  lines
}

pub fn jump_targets(lines: Map<Int, Line>) -> Set<Int> {
  Set.of(lines.values().filter(line => is_jump(line.name)).map(line => line.operand))
}

pub data Machine {
  offset: Int = 0,
  stack: List<Value> = [],
  slots: List<Value?> = List.filled(32, none),
}

pub fn Machine.tick(edit self, lines: Map<Int, Line>, sensors: any Sensors, fuel: Int) -> Outcome {
  var outcome: Outcome? = none
  for _ in 0..fuel {
    outcome = @step(lines, sensors)
    if outcome is not none { break }
  }

  ending = outcome else :faulted(Fault { offset: @offset, cause: :out_of_fuel })
  if ending is :halted | :faulted(_) { self = Machine {} }
  ending
}

// Runs one instruction, and returns an outcome if that ends the tick.
pub fn Machine.step(edit self, lines: Map<Int, Line>, sensors: any Sensors) -> Outcome? {
  offset = @offset
  line = lines.get(offset) else fail Unsafe.outside_code
  vanished = Outcome.faulted(Fault { offset, cause: :enemy_vanished })
  @offset += line.size
  match line.name {
    "drop" => _ = @pop()
    "duplicate" => {
      a = @pop()
      @push([a, a])
    }
    "swap" | "over" => {
      (b, a) = (@pop(), @pop())
      if line.name == "swap" { @push([b, a]) } else { @push([a, b, a]) }
    }
    "load" => @push([@slots[line.operand] else fail Unsafe.unset_slot])
    "store" => @slots[line.operand] = @pop()
    "push" => @push([:number(line.operand)])
    "push_true" => @push([:truth(true)])
    "push_false" => @push([:truth(false)])
    "add" | "subtract" | "multiply" | "divide" | "remainder" | "less" | "equal" => {
      (b, a) = (@pop_number(), @pop_number())
      @push([
        calculate(line.name, a, b) else return :faulted(Fault { offset, cause: :divided_by_zero }),
      ])
    }
    "invert" => @push([:truth(not @pop_truth())])
    "both" | "either" => {
      (b, a) = (@pop_truth(), @pop_truth())
      @push([:truth(if line.name == "both" { a and b } else { a or b })])
    }
    "jump" => @offset = line.operand
    "jump_if" => if @pop_truth() { @offset = line.operand }
    "jump_unless" => if not @pop_truth() { @offset = line.operand }
    "scan" => {
      position = @pop_number()
      found = if 0 <= position <= 1 << 56 { sensors.enemy_at(position) } else { none }
      if found is some(enemy) { @push([:enemy(enemy)]) } else { @offset = line.operand }
    }
    "same_enemy" => @push([:truth(@pop_enemy() == @pop_enemy())])
    "is_present" => @push([:truth(sensors.sight(@pop_enemy()) is not none)])
    "health" => @push([:number(sensors.sight(@pop_enemy())?.health else return vanished)])
    "distance" => @push([:number(sensors.sight(@pop_enemy())?.distance else return vanished)])
    "speed" => @push([:number(sensors.sight(@pop_enemy())?.speed else return vanished)])
    "is_loaded" => @push([:truth(sensors.is_loaded())])
    "fire" => {
      enemy = @pop_enemy()
      return if sensors.sight(enemy) is none { vanished } else { :fired(enemy) }
    }
    "wait" => return :waited
    "halt" => return :halted
    else => panic("every name has an arm")
  }

  none
}

// Returns none for a division by zero.
fn calculate(name: Str, a: i128, b: i128) -> Value? {
  match name {
    "add" => :number(Int.wrap(a + b))
    "subtract" => :number(Int.wrap(a - b))
    "multiply" => :number(Int.wrap(a * b))
    "less" => :truth(a < b)
    "equal" => :truth(a == b)
    _ if b == 0 => none
    "divide" => :number(Int.wrap(a / b))
    else => :number(Int.wrap(a % b))
  }
}

fn Machine.push(edit self, values: [Value]) {
  @stack.extend(values)
  if @stack.size > 32 { fail Unsafe.overflow }
}

fn Machine.pop(edit self) -> Value { @stack.pop() else fail Unsafe.underflow }

fn Machine.pop_number(edit self) -> Int {
  value = @pop()
  :number(number) = value else fail Unsafe.wrong_type(:number, value.kind())
  number
}

fn Machine.pop_truth(edit self) -> Bool {
  value = @pop()
  :truth(truth) = value else fail Unsafe.wrong_type(:truth, value.kind())
  truth
}

fn Machine.pop_enemy(edit self) -> Enemy {
  value = @pop()
  :enemy(enemy) = value else fail Unsafe.wrong_type(:enemy, value.kind())
  enemy
}

test "the package has the same opcodes" { expect turret.Op.all.map(op => "{op.name}") == names }

fn first_tick(bytes: [u8]) -> Outcome {
  var machine = Machine {}
  machine.tick(parse(bytes), field.with_enemies([7]), 100)
}

test "each kind of unsafe step is caught" {
  expect first_tick([7, 31]) == :halted
  expect first_tick([19, 1, 0]) fails Unsafe.malformed
  expect first_tick([7]) fails Unsafe.outside_code
  expect first_tick([0]) fails Unsafe.underflow
  expect first_tick([7, 19, 0, 0]) fails Unsafe.overflow
  expect first_tick([4, 0]) fails Unsafe.unset_slot
  expect first_tick([7, 29]) fails Unsafe.wrong_type(:enemy, :truth)
}
