// A turret, which is one running copy of a program.

import ../turret { Sensors }
import ./interpreter { Place }
import ./loader { Program }
import ./outcome { Outcome }
import ./questions { Log }
import ./registers { Registers }
import ./steps { Ending, Exit }
import ./translation { Translation, entry_at }
import ./translator

type Mode = new | translated | interpreted

// `next` is where its next tick starts, or `place` if the program isn't translated.
pub type Turret {
  program: Program,
  mode: Mode = :new,
  translation: Translation = Translation {},
  start: Exit = Exit {},
  next: Exit = Exit {},
  place: Place = Place {},
  values: Registers = registers.new(),
  log: Log = proof_only([]),
}

pub fn Turret.new(take program: Program) -> Turret { Turret { program } }

// Runs the program until it fires, waits, halts or faults. Each instruction takes one unit of fuel.
pub fn Turret.tick(edit self, sensors: any Sensors, fuel: Size) -> Outcome {
  claim if result is :fired(enemy) { sensors.sight(enemy) is not none }

  if @mode is not :translated {
    if @mode is :new { @translate() }
    if @mode is :interpreted { return @interpret(sensors, fuel) }
  }

  ending = steps.run(
    @translation,
    edit @next,
    edit @values,
    sensors,
    fuel,
    edit @log,
    proof_only(@program.bytes.value),
  ) catch fault {
    Ending.ended(:faulted(fault))
  }

  match ending {
    :ended(ended) => {
      if ended is :halted | :faulted(_) { @next = @start }
      ended
    }
    :low_on_fuel(balance) => {
      entry = @translation.entries[@next.entry]
      @place = entry.place
      ended = @interpret(sensors, balance + entry.cost)
      @resume()
      ended
    }
  }
}

// Translating takes several times as long as verifying, so it waits until a turret first runs.
fn Turret.translate(edit self) {
  @mode = :interpreted
  @translation = translator.translate(@program) catch _ { return }
  @resume()
  @start = @next
}

// Goes on from `place` with the steps, or with the interpreter for good if no step starts there.
fn Turret.resume(edit self) {
  @mode = :interpreted
  entry = entry_at(@translation.entries, @place.offset) else return
  (@mode, @next) = (:translated, @translation.start_at(entry))
}

fn Turret.interpret(edit self, sensors: any Sensors, fuel: Size) -> Outcome {
  claim if result is :fired(enemy) { sensors.sight(enemy) is not none }

  ended = interpreter.run(@program.bytes.value, edit @place, edit @values, sensors, fuel, edit @log)

  // The slots needn't be cleared, since the program will set each one again before it reads it.
  if ended is :halted | :faulted(_) { @place = Place {} }
  ended
}
