import turret { Enemy, Sensors, Sighting, Turret }

// The game says what a turret can see. Here that's a single enemy.
data Lane { health: Int }

Lane is Sensors {
  fn enemy_at(self, position: Size) -> Enemy? {
    if position == 0 { Enemy { id: 7 } } else { none }
  }

  fn sight(self, enemy: Enemy) -> Sighting? {
    if enemy.id == 7 { Sighting { health: @health, distance: 12, speed: 1 } } else { none }
  }

  fn is_loaded(self) -> Bool { true }
}

fn first_tick(text: Str) -> Text {
  // Do this once, on loading. If the player places several turrets, give each a copy of this one.
  assembly = turret.assemble(text) catch error { return "refused {error}" }
  program = assembly.verify() catch error { return "refused {error}" }
  var defender = Turret(program)

  // Do this in every tick. Each instruction takes one unit of fuel.
  match defender.tick(Lane { health: 30 }, fuel: 1_000) {
    :fired(enemy) => "fired at enemy {enemy.id}"
    :waited | :halted => "didn't fire"
    :faulted(fault) => {
      place = assembly.place(fault.offset) else panic("every instruction has a place")
      "stopped at {place}: {fault.cause.words}"
    }
  }
}

fn main() {
  Console.print(first_tick("push 0\nscan idle\nfire\nidle:\nhalt"))
  Console.print(first_tick("push 0\nshoot\nhalt"))
  Console.print(first_tick("push 7\nfire\nhalt"))
  Console.print(first_tick("push 1\npush 0\ndivide\nhalt"))
}
