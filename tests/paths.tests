// Checks the verifier against a search of every path, which merges nothing. The search takes real
// steps in the checked interpreter, with one sample value standing for each type.

import random
import turret { Builder, Enemy, Kind, Op, Reason, Refusal, Sensors, Sighting }
import ./checked { Machine, Value }
import ./generator

// A scan finds an enemy or doesn't, as it's told, and no enemy ever vanishes.
data Rigged { has_enemy: Bool }

Rigged is Sensors {
  fn enemy_at(self, _position: Size) -> Enemy? {
    if @has_enemy { Enemy { id: 1 } } else { none }
  }

  fn sight(self, _enemy: Enemy) -> Sighting? { Sighting { health: 1, distance: 1, speed: 1 } }

  fn is_loaded(self) -> Bool { true }
}

// Every number becomes 1, so that no division faults, and every truth value becomes `truth`.
fn with_samples(machine: Machine, truth: Bool) -> Machine {
  Machine {
    offset: machine.offset,
    stack: machine.stack.map(value => sample(value, truth)),
    slots: machine.slots.map(held => held.map(value => sample(value, truth))),
  }
}

fn sample(value: Value, truth: Bool) -> Value {
  match value {
    :number(_) => :number(1)
    :truth(_) => :truth(truth)
    :enemy(_) => value
  }
}

// Returns an offset at which some path goes wrong, or at which two paths have different stacks.
fn find_trouble(lines: Map<Int, checked.Line>) -> Int? {
  var seen = Set<Machine>(), stacks = Map<Int, List<Value>>(), waiting: List<Machine> = [Machine {}]
  if lines.is_empty() { return 0 }
  while waiting.pop() is some(state) {
    if seen.has(state) { continue }
    seen.add(state)
    if stacks.get_or_insert(state.offset, state.stack) != state.stack { return state.offset }

    for choice in [true, false] {
      var machine = with_samples(state, choice)
      outcome = machine.step(lines, Rigged { has_enemy: choice }) catch _ { return state.offset }
      if outcome == :halted { continue }
      if not lines.has(machine.offset) { return state.offset }
      waiting.push(with_samples(machine, true))
    }
  }

  none
}

// Whether some path goes wrong from where a machine has got to.
pub fn can_go_wrong(start: Machine, lines: Map<Int, checked.Line>) -> Bool {
  var seen = Set<Machine>(), waiting: List<Machine> = [with_samples(start, true)]
  while waiting.pop() is some(state) {
    if seen.has(state) { continue }
    seen.add(state)
    for choice in [true, false] {
      var machine = with_samples(state, choice)
      outcome = machine.step(lines, Rigged { has_enemy: choice }) catch _ { return true }
      if outcome != :halted { waiting.push(with_samples(machine, true)) }
    }
  }

  false
}

fn is_safe(bytes: [u8]) -> Bool {
  lines = checked.parse(bytes) catch _ { return false }
  find_trouble(lines) is none
}

// Whether some path, or some pair of paths, goes wrong at a refusal's place and for its reason.
// Short paths go first, since a loop that changes the stack has very many long ones.
fn is_deserved(refusal: Refusal, lines: Map<Int, checked.Line>) -> Bool {
  if lines.is_empty() {
    return refusal == Refusal { offset: 0, reason: :runs_off_end }
  }

  var seen = Set<Machine>(), arrivals = List<Machine>(), waiting = Deque<Machine>()
  waiting.push_back(Machine {})
  while waiting.pop_front() is some(state) {
    if seen.has(state) { continue }
    seen.add(state)
    if state.offset == refusal.offset {
      if goes_wrong(state, refusal.reason, lines) { return true }
      if arrivals.any(other => disagree(state, other, refusal.reason, lines)) { return true }
      arrivals.push(state)
    }

    for choice in [true, false] {
      var machine = with_samples(state, choice)
      outcome = machine.step(lines, Rigged { has_enemy: choice }) catch _ { continue }
      if outcome != :halted { waiting.push_back(with_samples(machine, true)) }
    }
  }

  false
}

fn goes_wrong(state: Machine, reason: Reason, lines: Map<Int, checked.Line>) -> Bool {
  [true, false].any(choice => {
    var machine = with_samples(state, choice)
    outcome = machine.step(lines, Rigged { has_enemy: choice }) catch problem {
      return match (problem, reason) {
        (:underflow, :stack_underflow) | (:overflow, :stack_overflow) => true
        (:unset_slot, :unset_slot(slot)) => loads(lines, state.offset, slot)
        (:wrong_type(needed, found), _) => reason == :wrong_type(needed, found)
        else => false
      }
    }

    reason is :runs_off_end and outcome != :halted and not lines.has(machine.offset)
  })
}

fn disagree(one: Machine, other: Machine, reason: Reason, lines: Map<Int, checked.Line>) -> Bool {
  match reason {
    :depths_differ(a, b) =>
      a != b and [a, b].sorted() == [Int(one.stack.size), other.stack.size].sorted()
    :types_differ(a, b) if a != b and one.stack.size == other.stack.size => {
      pairs = List.filled_by(one.stack.size, at => (one.stack[at].kind(), other.stack[at].kind()))
      pairs.has((a, b)) or pairs.has((b, a))
    }
    :unset_slot(slot) => loads(lines, one.offset, slot) and one.slots[slot] != other.slots[slot]
    else => false
  }
}

fn loads(lines: Map<Int, checked.Line>, offset: Int, slot: Int) -> Bool {
  lines.get(offset) is some(line) and line.name == "load" and line.operand == slot
}

fn refusal_of(bytes: [u8]) -> Refusal? {
  _ = turret.verify(bytes) catch refusal { return refusal }
  none
}

fn expect_same_verdict(bytes: [u8]) {
  verdict = refusal_of(bytes)
  expect (bytes, verdict is none) == (bytes, is_safe(bytes))

  // It's proved that malformed bytes get a true refusal.
  refusal = verdict else return
  lines = checked.parse(bytes) catch _ { return }
  expect (bytes, refusal, is_deserved(refusal, lines)) == (bytes, refusal, true)
}

test "the search only agrees with the right place and reason" {
  lines = checked.parse([7, 29, 31])
  expect is_deserved(Refusal { offset: 1, reason: :wrong_type(:enemy, :truth) }, lines)
  expect not is_deserved(Refusal { offset: 0, reason: :wrong_type(:enemy, :truth) }, lines)
  others: [Reason] = [
    :wrong_type(:truth, :enemy),
    :stack_underflow,
    :unset_slot(0),
    :runs_off_end,
    :truncated,
  ]
  for reason in others { expect not is_deserved(Refusal { offset: 1, reason }, lines) }
}

test "any bytes are accepted exactly if they're safe" (bytes: List<u8>) {
  expect_same_verdict(bytes)
  expect_same_verdict(bytes.map(byte => byte % 32) + [31])
}

test "a damaged program is accepted exactly if it's still safe" (seed: Int) {
  var rng = random.new(seed)
  original = generator.program(seed, 120)
  for _ in 0..20 { expect_same_verdict(generator.damaged(original, edit rng)) }
}

// Pieces leave the stack empty, so the verdict turns on the slots and on how the jumps are tangled.
fn write_piece(edit program: Builder, choice: Int, label: Str) {
  match choice {
    0 | 1 => {
      if choice == 0 { program.op(:push_true) } else { program.push(1) }
      program.store(31)
    }
    2 => {
      program.load(31)
      program.op(:invert)
      program.op(:drop)
    }
    3 => program.jump(label)
    else => {
      program.op(:is_loaded)
      program.jump_if(label)
    }
  }
}

test "every tangle of four pieces is accepted exactly if it's safe" {
  // A piece is one of three that use the slot, or one of two jumps to any of the four pieces.
  choices = 3 + 2 * 4
  for tangle in 0..choices.pow(4) {
    var program = Builder()
    write_piece(edit program, 0, "")
    for place in 0..4 {
      choice = tangle / choices.pow(place) % choices
      program.label("{place}")
      write_piece(
        edit program,
        if choice < 3 { choice } else { 3 + (choice - 3) / 4 },
        "{(choice + 1) % 4}",
      )
    }

    program.op(:halt)
    expect_same_verdict(program.bytes())
  }
}

// Slot 0 has to hold an enemy.
fn write_value(edit program: Builder, kind: Kind) {
  match kind {
    :number => program.push(0)
    :truth => program.op(:push_true)
    :enemy => program.load(0)
  }
}

test "every op, on every small or nearly full stack, is refused just where it goes wrong" {
  op = each(Op.all)
  padding = each(0, 29, 30)
  for count in 0..=2 {
    for mix in 0..3.pow(count) {
      var program = Builder()
      program.push(0)
      program.scan("none")
      program.store(0)
      for _ in 0..padding { program.op(:push_false) }
      for place in 0..count { write_value(edit program, Kind.all[mix / 3.pow(place) % 3]) }

      match op {
        :load => program.load(0)
        :store => program.store(1)
        :push => program.push(1)
        :jump => program.jump("end")
        :jump_if => program.jump_if("end")
        :jump_unless => program.jump_unless("end")
        :scan => program.scan("end")
        else => program.op(op)
      }

      for label in ["on", "end", "none"] {
        program.label(label)
        program.op(:halt)
      }

      bytes = program.bytes()
      expect refusal_of(bytes).map(refusal => Int(refusal.offset))
        == find_trouble(checked.parse(bytes))
    }
  }
}
