// A turret, which is one running copy of a program.

import ../turret { Sensors }
import ./interpreter { Place }
import ./loader { Program }
import ./outcome { Outcome }
import ./questions { Log }
import ./registers { Registers }
import ./steps { Ending, Exit }
import ./translator { Translation, max_translated_size }

// `next` is where its next tick starts, or `place` if the program isn't translated.
pub type Turret {
  program: Program,
  translation: Translation = Translation {},
  start: Exit = Exit {},
  next: Exit = Exit {},
  place: Place = Place {},
  values: Registers = registers.new(),
  log: Log = proof_only([]),
}

pub fn Turret.new(take program: Program) -> Turret { Turret { program } }

// Runs the program until it fires, waits, halts or faults. Each instruction takes one unit of fuel.
pub fn Turret.tick(edit self, sensors: any Sensors, fuel: Size) -> Outcome {
  claim if result is :fired(enemy) { sensors.sight(enemy) is not none }

  if not @is_translated() {
    if @program.bytes.size > max_translated_size { return @interpret(sensors, fuel) }
    @translate()
  }

  ending = steps.run(@translation.steps, edit @next, edit @values, sensors, fuel) catch fault {
    Ending.ended(:faulted(fault))
  }

  match ending {
    :ended(ended) => {
      if ended is :halted | :faulted(_) { @next = @start }
      ended
    }
    :vanished(offset, after) => {
      @next = @start
      outcome.fault(translator.later_measure(@program.bytes.value, offset, after), :enemy_vanished)
    }
    :low_on_fuel(balance) => {
      entry = @translation.entries[@next.entry]
      @place = entry.place
      ended = @interpret(sensors, balance + entry.cost)
      @next = @translation.start_at(translator.entry_at(@translation.entries, @place.offset))
      ended
    }
  }
}

fn Turret.is_translated(self) -> Bool { not @translation.steps.is_empty() }

// Translating takes several times as long as verifying, so it waits until a turret first runs.
fn Turret.translate(edit self) {
  @translation = translator.translate(@program)
  @start = @translation.start_at(0)
  @next = @start
}

fn Turret.interpret(edit self, sensors: any Sensors, fuel: Size) -> Outcome {
  claim if result is :fired(enemy) { sensors.sight(enemy) is not none }

  ended = interpreter.run(@program.bytes.value, edit @place, edit @values, sensors, fuel, edit @log)

  // The slots needn't be cleared, since the program will set each one again before it reads it.
  if ended is :halted | :faulted(_) { @place = Place {} }
  ended
}
