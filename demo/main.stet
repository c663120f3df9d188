// A tiny game that uses the package. It loads each player's program, and lets those that are
// accepted defend a lane against the same wave.

import turret { Builder, Enemy, Sensors, Sighting, Turret }

const fuel_per_tick = 500
const range = 24
const damage = 2
const reload_ticks = 1

data Creep { id: Int, health: Int, distance: Int, speed: Int }

// Creeps walk toward the turret, which stands at a distance of 0.
type Lane { creeps: List<Creep>, reloading: Int = 0, killed: Int = 0, leaked: Int = 0 }

Lane is Sensors {
  fn enemy_at(self, position: Size) -> Enemy? {
    @creeps.filter(is_in_range).get(position).map(creep => Enemy { id: creep.id })
  }

  fn sight(self, enemy: Enemy) -> Sighting? {
    creep = try @creeps.first_where(creep => creep.id == enemy.id and is_in_range(creep))
    Sighting { health: creep.health, distance: creep.distance, speed: creep.speed }
  }

  fn is_loaded(self) -> Bool { @reloading == 0 }
}

fn is_in_range(creep: Creep) -> Bool { creep.distance <= range }

fn Lane.new() -> Lane {
  Lane {
    creeps: List.filled_by(12, id => Creep {
      id,
      health: if id % 4 == 0 { 12 } else { 2 },
      distance: 24 + 3 * id,
      speed: 1 + id % 2,
    }),
  }
}

// A turret can fire whenever it likes, so the game has to enforce its own rules about reloading.
fn Lane.shoot(edit self, enemy: Enemy) {
  if @reloading > 0 { return }
  for edit creep in @creeps {
    if creep.id == enemy.id { creep.health -= damage }
  }

  @reloading = reload_ticks + 1
}

fn Lane.advance(edit self) {
  @reloading = max(@reloading - 1, 0)
  for edit creep in @creeps { creep.distance -= creep.speed }
  @killed += @creeps.count(creep => creep.health <= 0)
  @leaked += @creeps.count(creep => creep.health > 0 and creep.distance <= 0)
  @creeps.retain(creep => creep.health > 0 and creep.distance > 0)
}

fn play(player: Str, bytes: [u8]) {
  program = turret.verify(bytes) catch refusal {
    Console.print("{player}: refused {refusal}")
    return
  }

  var lane = Lane(), defender = Turret(program), first_fault: turret.Fault? = none
  while not lane.creeps.is_empty() {
    match defender.tick(lane, fuel_per_tick) {
      :fired(enemy) => lane.shoot(enemy)
      :faulted(fault) => if first_fault is none { first_fault = fault }
      :waited | :halted => {}
    }

    lane.advance()
  }

  Console.print("{player}: killed {lane.killed}, let {lane.leaked} through")
  if first_fault is some(fault) { Console.print("  first fault {fault}") }
}

// Looks at every enemy in range, and fires at the one with the least health.
fn weakest_first() -> List<u8> {
  (best, position) = (u8(0), u8(1))
  var code = Builder()
  code.label("top")
  code.push(0)
  code.scan("idle")
  code.store(best)
  code.push(1)

  code.label("next")
  code.op(:duplicate)
  code.store(position)
  code.scan("shoot")
  code.op(:duplicate)
  code.op(:health)
  code.load(best)
  code.op(:health)
  code.op(:less)
  code.jump_unless("skip")
  code.op(:duplicate)
  code.store(best)
  code.label("skip")
  code.op(:drop)
  code.load(position)
  code.push(1)
  code.op(:add)
  code.jump("next")

  code.label("shoot")
  code.load(best)
  code.op(:fire)
  code.jump("top")

  code.label("idle")
  code.op(:halt)
  code.bytes()
}

// Keeps firing at the first enemy that it sees, and never asks whether it's still there.
fn stubborn() -> List<u8> {
  var code = Builder()
  code.push(0)
  code.scan("idle")
  code.label("again")
  code.op(:duplicate)
  code.op(:fire)
  code.jump("again")
  code.label("idle")
  code.op(:halt)
  code.bytes()
}

fn spinner() -> List<u8> {
  var code = Builder()
  code.label("top")
  code.jump("top")
  code.bytes()
}

// Tries to pass off a number as an enemy.
fn forger() -> List<u8> {
  var code = Builder()
  code.push(11)
  code.op(:fire)
  code.op(:halt)
  code.bytes()
}

fn main() {
  play("weakest first", weakest_first())
  play("stubborn", stubborn())
  play("spinner", spinner())
  play("forger", forger())

  // This hides a `fire` (29) in a literal, and jumps to it.
  play("smuggler", [6, 29, 31, 0, 0, 19, 1, 0])
}
