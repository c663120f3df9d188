import random
import ../../tests/calls
import ../../tests/checked { Machine, Value }
import ../../tests/field { Field, with_enemies }
import ../../tests/generator
import ../../tests/juggler
import ../../tests/paths
import ../../tests/players
import ../../turret { Enemy, Kind, Sighting }
import ../test_models/plain_turret
import ../translating/translator { max_translated_size }
import ../verifying/verifier

fn untagged(value: Value) -> Int {
  match value {
    :number(number) => number
    :truth(truth) => Int(truth)
    :enemy(enemy) => enemy.id
  }
}

fn Engine.stack(self) -> List<Int> {
  List.filled_by(@next_cursor().depth, position => @values[registers.on_stack(position)])
}

fn expect_same_values(fast: Turret, slow: Machine) {
  expect fast.engine.stack() == slow.stack.map(value => untagged(value))
  for slot, held in slow.slots {
    if held is some(value) {
      expect fast.engine.values[registers.in_slot(slot)] == untagged(value)
    }
  }
}

// Enemies come and go between ticks, and the fuel sometimes runs out.
fn expect_same_ticks(bytes: [u8], program: Program, edit rng: random.Rng) {
  lines = checked.parse(bytes)
  var fast = Turret(program), slow = Machine {}
  for _ in 0..30 {
    ids = [0, 1, -100, Int.min_value()].filter(_ => rng.chance(0.9))
    field = Field { ..with_enemies(ids), has_round: rng.chance(0.5) }
    fuel = if rng.chance(0.05) { rng.below(30) } else { 300 }
    expect fast.tick(field, fuel) == slow.tick(lines, field, fuel)

    // If the translator gave up, nothing would go wrong, but ticks would be slow.
    expect (fast.engine.mode is :translated) == (bytes.size <= max_translated_size)
    expect_same_values(fast, slow)
  }
}

test "a turret does what the checked interpreter does" (seed: Int, size: u8) {
  var rng = random.new(seed)
  bytes = generator.program(seed, 3 * Int(size))
  expect_same_ticks(bytes, loader.load(bytes), edit rng)
}

test "so does one that juggles its stack" (seed: Int, size: u8) {
  var rng = random.new(seed)
  bytes = juggler.program(seed, 2 * Int(size))
  expect_same_ticks(bytes, loader.load(bytes), edit rng)
}

test "so does one that's just short enough to be translated, or too long" {
  var rng = random.new(1)
  var bytes = juggler.program(2, max_translated_size - 200)
  bytes.grow_to(max_translated_size + each(0, 1), 31)
  expect_same_ticks(bytes, loader.load(bytes), edit rng)
}

test "a tick ends at the same place with any amount of fuel" {
  bytes = calls.build(players.program(each(1, 2, 3))).bytes()
  (program, lines) = (loader.load(bytes), checked.parse(bytes))
  field = with_enemies([-90, 5, -150])
  for fuel in 0..300 {
    var fast = Turret(program), slow = Machine {}
    for _ in 0..2 {
      expect fast.tick(field, fuel) == slow.tick(lines, field, fuel)
    }
  }
}

// If the verifier let something unsafe through, the checked interpreter would fail here.
test "so does one with a damaged program that's still accepted" (seed: Int) {
  var rng = random.new(seed)
  original = generator.program(seed, 120)
  for _ in 0..10 {
    bytes = generator.damaged(original, edit rng)
    program = loader.load(bytes) catch _ { continue }
    expect_same_ticks(bytes, program, edit rng)
  }
}

// A game's sensors may use ports, to add noise or to keep a log, so each question counts.
port Noise {
  next(question: Int) -> u8
}

// Each answer depends on all the questions so far, and on their order.
data Mixer { state: u64 = 0 }

Mixer is Noise {
  fn next(edit self, question: Int) -> u8 {
    @state = (@state ^ u64.wrap(question)) *% 6_364_136_223_846_793_005 +% 1
    u8(@state >> 56)
  }
}

data Noisy {}

Noisy is Sensors {
  fn enemy_at(self, position: Size) -> Enemy? {
    id = Noise.next(position)
    if position < 5 + id % 4 { Enemy { id: id % 8 } } else { none }
  }

  fn sight(self, enemy: Enemy) -> Sighting? {
    health = Noise.next(-1 - enemy.id)
    if health == 0 {
      none
    } else {
      Sighting { health, distance: health % 101, speed: health % 7 }
    }
  }

  fn is_loaded(self) -> Bool { Noise.next(-100) < 200 }
}

fn expect_same_questions(bytes: [u8], edit rng: random.Rng) {
  var fast = Turret(loader.load(bytes)), plain = plain_turret.Turret(bytes)
  var fast_noise = Mixer {}, plain_noise = Mixer {}
  for _ in 0..30 {
    fuel = if rng.chance(0.3) { rng.below(700) } else { 1_000 }
    found = with Noise = edit fast_noise { fast.tick(Noisy {}, fuel) }
    expected = with Noise = edit plain_noise { plain.tick(Noisy {}, fuel) }
    expect (found, fast_noise) == (expected, plain_noise)
  }
}

test "a turret asks its sensors just what the plain version does, in the same order" (seed: Int) {
  var rng = random.new(seed)
  expect_same_questions(calls.build(players.program(seed)).bytes(), edit rng)
  expect_same_questions(generator.program(seed, 400), edit rng)
  expect_same_questions(juggler.program(seed, 300), edit rng)
}

// What a change should do. It's refused for its type just if some path would then go wrong.
fn changed(slow: Machine, last: Outcome?, slot: Int, number: Int, lines: Lines) -> Machine {
  if slot < 0 or slot > 31 { fail ChangeRefusal.no_such_slot(slot) }
  if last is none | some(:halted | :faulted(_)) { fail ChangeRefusal.remembers_nothing }

  var after = copy slow
  after.slots[slot] = :number(number)
  if paths.can_go_wrong(after, lines) { fail ChangeRefusal.needs_another_type(slot) }
  after
}

type Lines = Map<Int, checked.Line>

// What a slot held, if anything, and whether it took a number.
data Attempt { held: Kind?, is_taken: Bool }

// Tries two changes before each tick, and returns those that were made at a pause.
fn expect_same_changes(bytes: [u8], edit rng: random.Rng) -> Set<Attempt> {
  lines = checked.parse(bytes)
  var fast = Turret(loader.load(bytes)), slow = Machine {}, last: Outcome? = none
  var fast_noise = Mixer {}, slow_noise = Mixer {}, attempts = Set<Attempt>()
  for _ in 0..8 {
    for _ in 0..2 {
      slot = if rng.chance(0.8) { rng.below(7) } else { rng.between(-1, 33) }
      number = if rng.chance(0.5) { rng.between(-2, 4) } else { Int.wrap(rng.next()) }
      held = (slow.slots.get(slot) else none).map(value => value.kind())
      slow = changed(slow, last, slot, number, lines) catch refusal {
        expect fast.set_slot(slot, number) fails refusal
        if refusal is :needs_another_type(_) { attempts.add(Attempt { held, is_taken: false }) }
        continue
      }

      fast.set_slot(slot, number)
      attempts.add(Attempt { held, is_taken: true })
    }

    expect_same_values(fast, slow)
    fuel = if rng.chance(0.3) { rng.below(40) } else { 300 }
    last = with Noise = edit fast_noise { fast.tick(Noisy {}, fuel) }
    expected = with Noise = edit slow_noise { slow.tick(lines, Noisy {}, fuel) }
    expect (last, fast_noise) == (expected, slow_noise)
  }

  attempts
}

test "a turret takes just the safe changes, and then does what the checked one does" (seed: Int) {
  var rng = random.new(seed)
  _ = expect_same_changes(juggler.program(seed, 80), edit rng)

  original = generator.program(seed, 90)
  for bytes in [original, generator.damaged(original, edit rng)] {
    if verifier.accepts(bytes) { _ = expect_same_changes(bytes, edit rng) }
  }
}

test "those programs take a number over each type, and refuse it over the two others" {
  var rng = random.new(1), attempts = Set<Attempt>()
  padding = List.filled(each(0, max_translated_size), u8(31))
  for seed in 0..40 {
    attempts.add_all(expect_same_changes(juggler.program(seed, 80) + padding, edit rng))
  }

  for held in [none, Kind.number, Kind.truth, Kind.enemy] {
    expect attempts.has(Attempt { held, is_taken: true })
    expect attempts.has(Attempt { held, is_taken: false }) == (held is some(:truth | :enemy))
  }
}
