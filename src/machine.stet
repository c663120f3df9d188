// A turret, which is one running copy of a program.

import ../turret { Sensors }
import ./interpreter { Place }
import ./loader { Program }
import ./outcome { Outcome }
import ./registers { Registers }

// `place` is where its next tick starts.
pub type Turret { program: Program, place: Place = Place {}, values: Registers = registers.new() }

pub fn Turret.new(take program: Program) -> Turret { Turret { program } }

// Runs the program until it fires, waits, halts or faults. Each instruction takes one unit of fuel.
pub fn Turret.tick(edit self, sensors: any Sensors, fuel: Size) -> Outcome {
  claim terminates
  claim if result is :fired(enemy) { sensors.sight(enemy) is not none }

  ending = interpreter.run(@program.bytes.value, edit @place, edit @values, sensors, fuel)

  // The slots needn't be cleared, since the program will set each one again before it reads it.
  if ending is :halted | :faulted(_) { @place = Place {} }
  ending
}
