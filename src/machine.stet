// A turret, which is one running copy of a program.

import hint
import ../turret { Sensors }
import ./interpreter { Place }
import ./loader { Program }
import ./outcome { Outcome }
import ./registers { Registers }
import ./steps { Exit }
import ./translator { Translation, max_translated_size }

// `next` is where its next tick starts. Until the program is translated, only its `place` is set.
pub type Turret {
  program: Program,
  translation: Translation = Translation {},
  next: Exit = Exit {},
  values: Registers = registers.new(),
}

pub fn Turret.new(take program: Program) -> Turret { Turret { program } }

// Runs the program until it fires, waits, halts or faults. Each instruction takes one unit of fuel.
pub fn Turret.tick(edit self, sensors: any Sensors, fuel: Size) -> Outcome {
  claim terminates
  claim if result is :fired(enemy) { sensors.sight(enemy) is not none }

  ending = if @translation.steps.is_empty() and not @translate() {
    @interpret(sensors, fuel)
  } else {
    match steps.run(@translation.steps, edit @next, edit @values, sensors, fuel) {
      :ended(ending) => ending
      :low_on_fuel(left) => @interpret(sensors, left)
    }
  }

  // The slots needn't be cleared, since the program will set each one again before it reads it.
  if ending is :halted | :faulted(_) { @next = @translation.start }
  ending
}

// Translating takes several times as long as verifying, so it waits until a turret first runs.
// Returns false if the program is too long for it.
fn Turret.translate(edit self) -> Bool {
  if @program.bytes.size > max_translated_size { return false }
  @translation = translator.translate(@program.bytes.value)
  @next = @translation.start
  true
}

fn Turret.interpret(edit self, sensors: any Sensors, fuel: Size) -> Outcome {
  claim if result is :fired(enemy) { sensors.sight(enemy) is not none }

  hint.no_inline()
  ending = interpreter.run(@program.bytes.value, edit @next.place, edit @values, sensors, fuel)
  if ending is :fired(_) | :waited and not @translation.steps.is_empty() {
    @next = @translation.resumption(@next.place)
  }

  ending
}
