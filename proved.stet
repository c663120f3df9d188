// Claims about the package as a game calls it.

import ./src/running/questions
import ./src/showing { is_printable }
import ./src/spec/encoding
import ./turret {
  Builder, ChangeRefusal, Enemy, Fault, LabelError, Op, Outcome, Place, Program, Refusal, Sensors,
  Sighting, TextReason, Turret,
}

// Has `stet prove` try a tick with sensors that use a port, and so may give any answer at any time.
// By itself it only tries sensors that give the same answer to the same question.
pub port Radar {
  enemy_at(position: Size) -> Enemy?
  sight(enemy: Enemy) -> Sighting?
  is_loaded() -> Bool
}

data Unsteady {}

Unsteady is Sensors {
  fn enemy_at(self, position: Size) -> Enemy? { Radar.enemy_at(position) }

  fn sight(self, enemy: Enemy) -> Sighting? { Radar.sight(enemy) }

  fn is_loaded(self) -> Bool { Radar.is_loaded() }
}

pub type Turn = tick(fuel: Size) | set_slot(slot: Int, number: Int)

// All that a game does with a stranger's bytes.
pub fn play(bytes: [u8], turns: [Turn]) -> Outcome? {
  claim never panics
  claim terminates

  program = turret.verify(bytes) catch _ { return none }
  var running = Turret(program), last: Outcome? = none
  for turn in turns {
    match turn {
      :tick(fuel) => last = running.tick(Unsteady {}, fuel)
      :set_slot(slot, number) => running.set_slot(slot, number) catch _ {}
    }
  }

  last
}

// A tick's claims are about a log. Each function that adds to it asks the sensors that question
// once, and returns their answer.
pub fn sight_is_asked_once(enemy: Enemy, edit log: questions.Log) -> Sighting? {
  claim Radar.sight.calls.size == 1 and Radar.enemy_at never called and Radar.is_loaded never called
  claim any Radar.sight(asked) returned seen { asked == enemy and seen == result }

  questions.sight(Unsteady {}, enemy, edit log)
}

pub fn enemy_at_is_asked_once(position: Size, edit log: questions.Log) -> Enemy? {
  claim Radar.enemy_at.calls.size == 1 and Radar.sight never called and Radar.is_loaded never called
  claim any Radar.enemy_at(asked) returned found { asked == position and found == result }

  questions.enemy_at(Unsteady {}, position, edit log)
}

pub fn is_loaded_is_asked_once(edit log: questions.Log) -> Bool {
  claim Radar.is_loaded.calls.size == 1 and Radar.sight never called and Radar.enemy_at never called
  claim any Radar.is_loaded returned answer { answer == result }

  questions.is_loaded(Unsteady {}, edit log)
}

// Every question goes through one of those functions.
pub fn tick(edit running: Turret, fuel: Size) -> Outcome {
  claim before Radar.enemy_at(_) { Radar.enemy_at.calls.size == questions.enemy_at.calls.size }
  claim before Radar.sight(_) { Radar.sight.calls.size == questions.sight.calls.size }
  claim before Radar.is_loaded() { Radar.is_loaded.calls.size == questions.is_loaded.calls.size }

  // Whatever the log says, it only fires at an enemy that the sensors have just seen.
  claim if result is :fired(enemy) { last Radar.sight(asked) returned some(_) and asked == enemy }

  running.tick(Unsteady {}, fuel)
}

// A call of a port counts as allocating, so these give fixed answers.
pub data Steady { found: Enemy?, seen: Sighting?, has_round: Bool }

Steady is Sensors {
  fn enemy_at(self, _position: Size) -> Enemy? { @found }

  fn sight(self, _enemy: Enemy) -> Sighting? { @seen }

  fn is_loaded(self) -> Bool { @has_round }
}

// A tick builds nothing, such as a translation or a cache, since its fuel wouldn't pay for that.
pub fn tick_takes_no_memory(edit running: Turret, sensors: Steady, fuel: Size) -> Outcome {
  claim never allocates

  running.tick(sensors, fuel)
}

// One call of a builder. These types hold whatever a player might choose, so a method that accepted
// less would leave a guard in `make`, and `build` couldn't be proved.
pub type Call =
  | op(Op)
  | push(i32)
  | load(u8)
  | store(u8)
  | label(Text)
  | jump(Text)
  | jump_if(Text)
  | jump_unless(Text)
  | scan(Text)

fn make(call: Call, edit code: Builder) {
  match call {
    :op(op) => code.op(op)
    :push(number) => code.push(number)
    :load(slot) => code.load(slot)
    :store(slot) => code.store(slot)
    :label(name) => code.label(name)
    :jump(name) => code.jump(name)
    :jump_if(name) => code.jump_if(name)
    :jump_unless(name) => code.jump_unless(name)
    :scan(name) => code.scan(name)
  }
}

// All that a game does with a stranger's calls.
pub fn build(calls: [Call]) -> (Size, List<u8>, Program) {
  claim never panics
  claim terminates

  var code = Builder()
  for call in calls { make(call, edit code) }
  (code.offset(), code.bytes(), code.verify())
}

spec fn op_of(call: Call) -> Op? {
  match call {
    :op(op) => op
    :push(_) => :push
    :load(_) => :load
    :store(_) => :store
    :label(_) => none
    :jump(_) => :jump
    :jump_if(_) => :jump_if
    :jump_unless(_) => :jump_unless
    :scan(_) => :scan
  }
}

// What a builder handed over, and its offsets before and after one of its calls.
pub data Built { bytes: List<u8>, program: Program, start: Size, end: Size }

// Whatever calls come before and after it, a call's instruction is in the program, at full length.
pub fn no_instruction_is_lost(take code: Builder, call: Call, later: [Call]) -> Built {
  claim if succeeds { result.program.has_bytes(result.bytes) }
  claim if succeeds and op_of(call) is some(op) {
    result.end == result.start + encoding.length_of(Int(op))
      and result.end <= result.bytes.size
      and result.bytes[result.start] == Int(op)
  }

  start = code.offset()
  make(call, edit code)
  end = code.offset()
  for next in later {
    invariant if op_of(call) is some(op) { code.promises(op, start, end) }

    make(next, edit code)
  }

  Built { bytes: code.bytes(), program: code.verify(), start, end }
}

spec fn is_short_line(shown: Str) -> Bool { is_printable(shown) and shown.size < 1_000 }

// Anything that a game may have to show, with any words and numbers in it.
pub type Problem =
  | text(TextReason)
  | place(Place)
  | label(LabelError)
  | bytes(Refusal)
  | tick(Fault)
  | change(ChangeRefusal)

pub fn show(problem: Problem) -> Text {
  claim is_short_line(result)

  match problem {
    :text(reason) => "{reason}"
    :place(place) => "{place}"
    :label(error) => "{error}"
    :bytes(refusal) => "{refusal}"
    :tick(fault) => "{fault}"
    :change(refusal) => "{refusal}"
  }
}

// A text's error has both a place and a reason, and is still that short.
pub fn show_error_of(text: Str) -> Text? {
  claim if result is some(shown) { is_short_line(shown) }

  _ = turret.assemble(text).verify() catch error { return "{error}" }
  none
}
