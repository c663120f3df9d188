// Checks the verifier against a search of every path, which merges nothing. The search takes real
// steps in the checked interpreter, with one sample value standing for each type.

import random
import turret { Builder, Enemy, Kind, Op, Reason, Refusal, Sensors, Sighting }
import ./checked { Machine, Value }
import ./generator

// A scan finds an enemy or doesn't, as it's told, and no enemy ever vanishes.
data Rigged { has_enemy: Bool }

Rigged is Sensors {
  fn enemy_at(self, _position: Size) -> Enemy? {
    if @has_enemy { Enemy { id: 1 } } else { none }
  }

  fn sight(self, _enemy: Enemy) -> Sighting? { Sighting { health: 1, distance: 1, speed: 1 } }

  fn is_loaded(self) -> Bool { true }
}

// Every number becomes 1, so that no division faults, and every truth value becomes `truth`.
fn with_samples(machine: Machine, truth: Bool) -> Machine {
  Machine {
    offset: machine.offset,
    stack: machine.stack.map(value => sample(value, truth)),
    slots: machine.slots.map(held => held.map(value => sample(value, truth))),
  }
}

fn sample(value: Value, truth: Bool) -> Value {
  match value {
    :number(_) => :number(1)
    :truth(_) => :truth(truth)
    :enemy(_) => value
  }
}

// What comes of running one instruction.
type Sequel = goes_on(Machine) | halts | runs_off_end | unsafe(checked.Unsafe)

// `choice` is the value of every truth value, and whether a scan finds an enemy.
fn sequel_of(state: Machine, choice: Bool, lines: Map<Int, checked.Line>) -> Sequel {
  var machine = with_samples(state, choice)
  outcome = machine.step(lines, Rigged { has_enemy: choice }) catch why { return :unsafe(why) }
  if outcome == :halted { return :halts }
  if lines.has(machine.offset) { :goes_on(with_samples(machine, true)) } else { :runs_off_end }
}

// A state that some path gets to, and what comes of it with each choice.
data Visit { state: Machine, sequels: List<Sequel> }

fn Visit.goes_wrong(self) -> Bool { @sequels.any(sequel => sequel is :unsafe(_) | :runs_off_end) }

// Visits each state that a path from the start gets to, once. A path that goes wrong ends there.
// Short paths go first, since a loop that changes the stack has very many long ones.
type Search { lines: read Map<Int, checked.Line>, waiting: Deque<Machine>, seen: Set<Machine> }

fn Search.new(start: Machine, lines: Map<Int, checked.Line>) -> Search {
  var search = Search { lines, waiting: Deque(), seen: Set() }
  search.arrive(with_samples(start, true))
  search
}

fn Search.arrive(edit self, state: Machine) {
  if @seen.has(state) { return }
  @seen.add(state)
  @waiting.push_back(state)
}

Search is Iterator {
  fn next(edit self) -> Visit? {
    state = try @waiting.pop_front()
    sequels = [true, false].map(choice => sequel_of(state, choice, @lines))
    for sequel in sequels {
      if sequel is :goes_on(after) { @arrive(after) }
    }

    Visit { state, sequels }
  }
}

// Returns an offset at which some path goes wrong, or at which two paths have different stacks.
fn find_trouble(lines: Map<Int, checked.Line>) -> Int? {
  var stacks = Map<Int, List<Value>>()
  for visit in Search(Machine {}, lines) {
    Machine { offset, stack, .. } = visit.state
    if visit.goes_wrong() or stacks.get_or_insert(offset, stack) != stack { return offset }
  }

  none
}

// Whether some path goes wrong from where a machine has got to. Paths may meet with different
// stacks here, since a game's number can stand in for a value that's only copied or dropped.
pub fn can_go_wrong(start: Machine, lines: Map<Int, checked.Line>) -> Bool {
  Search(start, lines).any(visit => visit.goes_wrong())
}

fn is_safe(bytes: [u8]) -> Bool {
  lines = checked.parse(bytes) catch _ { return false }
  find_trouble(lines) is none
}

// Whether some path, or some pair of paths, goes wrong at a refusal's place and for its reason. A
// refusal may name any of a program's faults, so this searches on past the others.
fn is_deserved(refusal: Refusal, lines: Map<Int, checked.Line>) -> Bool {
  if lines.is_empty() {
    return refusal == Refusal { offset: 0, reason: :runs_off_end }
  }

  Refusal { offset, reason } = refusal
  var arrivals = List<Machine>()
  for visit in Search(Machine {}, lines) {
    if visit.state.offset != offset { continue }
    if visit.sequels.any(sequel => is_fault(sequel, refusal, lines)) { return true }
    if arrivals.any(other => disagree(visit.state, other, reason, lines)) { return true }
    arrivals.push(visit.state)
  }

  false
}

// Whether what came of the refused instruction is the fault that the refusal names.
fn is_fault(sequel: Sequel, refusal: Refusal, lines: Map<Int, checked.Line>) -> Bool {
  match (sequel, refusal.reason) {
    (:runs_off_end, :runs_off_end) => true
    (:unsafe(:underflow), :stack_underflow) | (:unsafe(:overflow), :stack_overflow) => true
    (:unsafe(:unset_slot), :unset_slot(slot)) => loads(lines, refusal.offset, slot)
    (:unsafe(:wrong_type(needed, found)), reason) => reason == :wrong_type(needed, found)
    else => false
  }
}

fn disagree(one: Machine, other: Machine, reason: Reason, lines: Map<Int, checked.Line>) -> Bool {
  match reason {
    :depths_differ(a, b) =>
      a != b and [a, b].sorted() == [Int(one.stack.size), other.stack.size].sorted()
    :types_differ(a, b) if a != b and one.stack.size == other.stack.size => {
      pairs = List.filled_by(one.stack.size, at => (one.stack[at].kind(), other.stack[at].kind()))
      pairs.has((a, b)) or pairs.has((b, a))
    }
    :unset_slot(slot) => loads(lines, one.offset, slot) and one.slots[slot] != other.slots[slot]
    else => false
  }
}

fn loads(lines: Map<Int, checked.Line>, offset: Int, slot: Int) -> Bool {
  lines.get(offset) is some(line) and line.name == "load" and line.operand == slot
}

fn refusal_of(bytes: [u8]) -> Refusal? {
  _ = turret.verify(bytes) catch refusal { return refusal }
  none
}

fn expect_same_verdict(bytes: [u8]) {
  verdict = refusal_of(bytes)
  expect (bytes, verdict is none) == (bytes, is_safe(bytes))

  // It's proved that malformed bytes get a true refusal.
  refusal = verdict else return
  lines = checked.parse(bytes) catch _ { return }
  expect (bytes, refusal, is_deserved(refusal, lines)) == (bytes, refusal, true)
}

test "the search only agrees with the right place and reason" {
  lines = checked.parse([7, 29, 31])
  expect is_deserved(Refusal { offset: 1, reason: :wrong_type(:enemy, :truth) }, lines)
  expect not is_deserved(Refusal { offset: 0, reason: :wrong_type(:enemy, :truth) }, lines)
  others: [Reason] = [
    :wrong_type(:truth, :enemy),
    :stack_underflow,
    :unset_slot(0),
    :runs_off_end,
    :truncated,
  ]
  for reason in others { expect not is_deserved(Refusal { offset: 1, reason }, lines) }
}

test "any bytes are accepted exactly if they're safe" (bytes: List<u8>) {
  expect_same_verdict(bytes)
  expect_same_verdict(bytes.map(byte => byte % 32) + [31])
}

test "a damaged program is accepted exactly if it's still safe" (seed: Int) {
  var rng = random.new(seed)
  original = generator.program(seed, 120)
  for _ in 0..20 { expect_same_verdict(generator.damaged(original, edit rng)) }
}

// Pieces leave the stack empty, so the verdict turns on the slots and on how the jumps are tangled.
fn write_piece(edit program: Builder, choice: Int, label: Str) {
  match choice {
    0 | 1 => {
      if choice == 0 { program.op(:push_true) } else { program.push(1) }
      program.store(31)
    }
    2 => {
      program.load(31)
      program.op(:invert)
      program.op(:drop)
    }
    3 => program.jump(label)
    else => {
      program.op(:is_loaded)
      program.jump_if(label)
    }
  }
}

test "every tangle of four pieces is accepted exactly if it's safe" {
  // A piece is one of three that use the slot, or one of two jumps to any of the four pieces.
  choices = 3 + 2 * 4
  for tangle in 0..choices.pow(4) {
    var program = Builder()
    write_piece(edit program, 0, "")
    for place in 0..4 {
      choice = tangle / choices.pow(place) % choices
      program.label("{place}")
      write_piece(
        edit program,
        if choice < 3 { choice } else { 3 + (choice - 3) / 4 },
        "{(choice + 1) % 4}",
      )
    }

    program.op(:halt)
    expect_same_verdict(program.bytes())
  }
}

// Slot 0 has to hold an enemy.
fn write_value(edit program: Builder, kind: Kind) {
  match kind {
    :number => program.push(0)
    :truth => program.op(:push_true)
    :enemy => program.load(0)
  }
}

test "every op, on every small or nearly full stack, is refused just where it goes wrong" {
  op = each(Op.all)
  padding = each(0, 29, 30)
  for count in 0..=2 {
    for mix in 0..3.pow(count) {
      var program = Builder()
      program.push(0)
      program.scan("none")
      program.store(0)
      for _ in 0..padding { program.op(:push_false) }
      for place in 0..count { write_value(edit program, Kind.all[mix / 3.pow(place) % 3]) }

      match op {
        :load => program.load(0)
        :store => program.store(1)
        :push => program.push(1)
        :jump => program.jump("end")
        :jump_if => program.jump_if("end")
        :jump_unless => program.jump_unless("end")
        :scan => program.scan("end")
        else => program.op(op)
      }

      for label in ["on", "end", "none"] {
        program.label(label)
        program.op(:halt)
      }

      bytes = program.bytes()
      expect refusal_of(bytes).map(refusal => Int(refusal.offset))
        == find_trouble(checked.parse(bytes))
    }
  }
}
