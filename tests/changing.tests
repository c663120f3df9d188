// A game changes a turret's slots between ticks. Here " / " stands for a line feed.

import turret { Enemy, Fault, Outcome, Sighting, Turret }
import ./field { Field, with_enemies }
import ./shorthand { assembled }

const fuel = 100

// Each test runs a program that's translated, and one that's too long to be.
fn turret_for(text: Str) -> Turret {
  Turret(assembled(text + " / halt".repeat(each(0, 9_000))).verify())
}

// Each enemy is given as its id and its distance.
fn seeing(enemies: [(Int, Int)]) -> Field {
  Field {
    enemies: enemies.map(
      ((id, distance)) => (Enemy { id }, Sighting { health: 1, distance, speed: 1 })
    ),
  }
}

fn fired(id: Int) -> Outcome { :fired(Enemy { id }) }

const ranged = "push 10 / store range / push 0 / scan idle / store target / aim: / load target"
  + " / distance / load range / less / jump_unless hold / load target / fire / jump aim / hold:"
  + " / wait / jump aim / idle: / halt"

const range = 0
const target = 1
const just_7 = seeing([(7, 12)])

fn locked_on() -> Turret {
  var running = turret_for(ranged)
  expect running.tick(just_7, fuel) == :waited
  running
}

test "a turret keeps its target when its range changes" {
  var running = locked_on()
  running.set_slot(range, 13)
  both = seeing([(9, 1), (7, 12)])
  for _ in 0..2 { expect running.tick(both, fuel) == fired(7) }

  running.set_slot(range, 12)
  expect running.tick(both, fuel) == :waited
}

test "a change reaches later copies, and not earlier ones" {
  var original = locked_on(), first = copy original
  original.set_slot(range, 13)
  var second = copy original
  expect first.tick(just_7, fuel) == :waited
  expect original.tick(just_7, fuel) == fired(7)
  expect second.tick(just_7, fuel) == fired(7)
}

test "a slot that doesn't exist is refused first, and then a turret that's new" {
  var running = turret_for(ranged)
  expect running.set_slot(0, 13) fails :remembers_nothing
  expect running.set_slot(32, 13) fails :no_such_slot(32)
  expect running.tick(just_7, fuel) == :waited
  for slot in [-1, 32, 256, Int.min_value(), Int.max_value()] {
    expect running.set_slot(slot, 13) fails :no_such_slot(slot)
  }

  expect running.tick(just_7, fuel) == :waited
}

test "a turret forgets a change when it faults, and takes none after a fault or a halt" {
  var running = locked_on()
  running.set_slot(range, 13)
  expect running.tick(Field {}, fuel) == :faulted(Fault { offset: 19, cause: :enemy_vanished })
  expect running.set_slot(range, 13) fails :remembers_nothing
  expect running.tick(Field {}, fuel) == :halted
  expect running.set_slot(range, 13) fails :remembers_nothing
  expect running.tick(just_7, fuel) == :waited
}

test "a turret that runs out of fuel goes back to its program's own number" {
  var running = turret_for("push 1 / store n / top: / wait / load n / scan top / fire / jump top")
  two = with_enemies([7, 8])
  expect running.tick(two, fuel) == :waited
  running.set_slot(0, 0)
  expect running.tick(two, fuel) == fired(7)
  expect running.tick(two, 0) == :faulted(Fault { offset: 14, cause: :out_of_fuel })
  expect running.set_slot(0, 0) fails :remembers_nothing
  expect running.tick(two, fuel) == :waited
  expect running.tick(two, fuel) == fired(8)
}

test "the last change counts, takes no fuel, and leaves alone what was already loaded" {
  var running = turret_for(
    "push 1 / store 31 / load 31 / wait / load 31 / subtract / scan out / fire / out: / halt"
  )
  three = with_enemies([7, 8, 9])
  expect running.tick(three, fuel) == :waited

  (numbers, id): (List<Int>, Int) = each(([], 7), ([-1], 9), ([-1, 0], 8))
  for number in numbers { running.set_slot(31, number) }
  var starved = copy running
  expect running.tick(three, 4) == fired(id)
  expect starved.tick(three, 3) == :faulted(Fault { offset: 16, cause: :out_of_fuel })
}

test "a change keeps all 64 bits" {
  var running = turret_for(
    "push 0 / store n / wait / load n / push 1 / add / push 0 / less / jump_unless out / wait"
      + " / out: / halt"
  )
  expect running.tick(Field {}, fuel) == :waited

  (number, ended): (Int, Outcome) =
    each((9_223_372_036_854_775_807, :waited), (9_223_372_036_854_775_806, :halted))
  running.set_slot(0, number)
  expect running.tick(Field {}, fuel) == ended
}

test "a turret that pauses just before a jump to its start still remembers" {
  var running = turret_for("top: / wait / jump top")
  for _ in 0..2 {
    expect running.tick(Field {}, fuel) == :waited
    expect running.set_slot(0, 1) succeeds
  }
}

test "a number can't be passed off as an enemy" {
  var running = locked_on()
  running.set_slot(range, 13)
  expect running.set_slot(target, 9) fails :needs_another_type(target)
  expect running.tick(seeing([(9, 1), (7, 12)]), fuel) == fired(7)
}

test "a slot can take a number once the program has no more use for its enemy" {
  var running = turret_for(
    "push 0 / scan out / store 0 / wait / load 0 / fire / load 0 / store 1 / wait / out: / halt"
  )
  expect running.tick(just_7, fuel) == :waited
  expect running.set_slot(0, 9) fails :needs_another_type(0)
  expect running.tick(just_7, fuel) == fired(7)
  running.set_slot(0, 9)
  expect running.tick(just_7, fuel) == :waited
}

test "a change lasts until the program stores over it" {
  var running = turret_for("wait / push 1 / store 0 / load 0 / scan out / fire / out: / halt")
  expect running.tick(Field {}, fuel) == :waited
  running.set_slot(0, 0)
  expect running.tick(with_enemies([7, 8]), fuel) == fired(8)
}

fn move_slider(assembly: turret.Assembly, edit defender: Turret) -> Text {
  slot = assembly.slot("range") else return "this turret has no range"
  defender.set_slot(slot, 13) catch refusal { return "{refusal}" }
  "moved"
}

test "a game can change a slot by its name" {
  assembly = assembled(ranged)
  var defender = Turret(assembly.verify())
  expect move_slider(assembly, edit defender).starts_with("the turret remembers nothing")
  expect defender.tick(just_7, fuel) == :waited
  expect move_slider(assembly, edit defender) == "moved"
  expect defender.tick(just_7, fuel) == fired(7)
}

fn tick_with_slider(
  assembly: turret.Assembly,
  edit defender: Turret,
  sensors: Field,
  slider: Int,
) -> Outcome {
  outcome = defender.tick(sensors, fuel: 1_000)
  if assembly.slot("range") is some(slot) {
    defender.set_slot(slot, slider) catch :remembers_nothing {}
  }

  outcome
}

test "a slider that's set after each tick, as in README.md, is back a tick after a fault" {
  assembly = assembled(ranged)
  var defender = Turret(assembly.verify())
  vanished = Outcome.faulted(Fault { offset: 19, cause: :enemy_vanished })
  for _ in 0..2 {
    expect tick_with_slider(assembly, edit defender, just_7, 13) == :waited
    expect tick_with_slider(assembly, edit defender, just_7, 13) == fired(7)
    expect tick_with_slider(assembly, edit defender, Field {}, 13) == vanished
  }
}
