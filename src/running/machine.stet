// A turret, which is one running copy of a program.

part proofs/machine

import ../../turret { Sensors }
import ../loader { Program }
import ../ops { slot_count }
import ../proof_models/reach { reaches }
import ../proof_models/untagged { State }
import ../spec/tagged { Checked }
import ../translating/translation { Translation, entry_at }
import ../translating/translator
import ./interpreter { Cursor, has_ended_as }
import ./outcome { ChangeRefusal, Outcome }
import ./pauses { Pause, pause_at }
import ./questions { Exchange, Log, Script }
import ./registers { Registers, in_slot, state_in, zero }
import ./steps { Ending, Exit }

// `log` and `checked` exist only in proofs. One has all that it has ever asked the sensors, with
// their answers, and the other is where the checked interpreter has got to on those answers.
pub type Turret {
  engine: Engine,
  pauses: Frozen<List<Pause>>,
  log: Log = Log(),
  checked: ProofOnly<Checked> = proof_only(tagged.restarted(0, :running)),
}
  claim @engine.is_ready()
  // Each of its untagged values is the one that the checked interpreter has a tag on.
  claim @engine.state(@log.all.size).stands_for(@checked) and @checked.is_safe_in(@engine.bytes())
  claim every pause in @pauses.value { pause.is_of(@engine.bytes()) }
  // It has only ever measured or fired at an enemy that a scan gave it, and holds no other.
  claim questions.only_sights_scanned(@log.all, @log.all.size)
    and @checked.only_knows_scanned(@log.all)

// This translates the program and finds its pauses, which a hostile one can make take milliseconds.
// So do it on loading, and copy the new turret for each one that the player places. Copies share
// that work.
pub fn Turret.new(take program: Program) -> Turret {
  claim never panics
  claim terminates
  claim result.engine.bytes() == program.bytes.value and result.log.all.size == 0
  claim result.checked == tagged.restarted(0, :running)

  proof tagged.restart_is_safe(program.bytes.value, 0, :running)
  var engine = Engine { program }
  engine.translate()
  Turret { pauses: Frozen.of(pauses.find(engine.program)), engine }
}

// Runs the program until it fires, waits, halts or faults. Each instruction takes one unit of fuel.
pub fn Turret.tick(edit self, sensors: any Sensors, fuel: Size) -> Outcome {
  claim never panics
  claim terminates
  claim @engine.bytes() == (old @engine).bytes() and (old @log.all).is_prefix_of(@log.all)

  // It does just what the checked interpreter does with this much fuel, and asks the same
  // questions.
  claim @has_ticked_to((old @checked).ticked(@engine.bytes(), fuel, @log.all), result)

  // It asks no more questions than it has fuel, and only fires if the last one found its target.
  claim @log.all.size <= (old @log.all).size + fuel
  claim if result is :fired(enemy) {
    @log.all.last() is some(:sight(seen, some(_))) and seen == enemy
  }

  ended = @engine.tick(sensors, fuel, edit @log)
  proof tick_is_checked(old @engine, @engine, @checked, old @log.all, @log.all, fuel, ended)
  @checked =
    proof_only(Checked { ..@checked.ticked(@engine.bytes(), fuel, @log.all), status: :running })
  ended
}

// Puts a number in a slot, where the next tick finds it. Nothing checks a type as the program runs,
// so this refuses if the program could go on to take that number for an enemy or a truth value.
pub fn Turret.set_slot(edit self, slot: Int, number: Int) fails ChangeRefusal {
  claim never panics
  claim terminates
  claim never allocates
  claim if not 0 <= slot < 32 { fails :no_such_slot(slot) }
  claim if fails { identical(self, old self) }

  // Only that slot changes, both here and in the checked interpreter that ticks are held to.
  claim if succeeds {
    values = (old @engine).values.with_item_at(in_slot(slot), number)
    checked = (old @checked).with_number(slot, number)
    identical(@engine, Engine { ..old @engine, values })
      and @checked == checked
      and identical(@pauses, old @pauses)
      and @log.all == old @log.all
  }

  if not 0 <= slot < slot_count { fail :no_such_slot(slot) }

  // A turret that isn't at a pause is at its program's start.
  pause = pause_at(@pauses.value, @engine.next_cursor().offset) else fail :remembers_nothing
  if pause.reserves(slot) { fail :needs_another_type(slot) }

  @engine.values[in_slot(slot)] = number
  proof change_is_checked(old @engine, @engine, @checked, @log.all, pause, slot, number)
  @checked = proof_only(@checked.with_number(slot, number))
}

spec fn Turret.has_ticked_to(self, end: Checked, ended: Outcome) -> Bool {
  end.status.gives(ended)
    and end.asked == @log.all.size
    and @checked == Checked { ..end, status: :running }
}

type Mode = translated | interpreted

// `next` is where its next tick starts, or `cursor` if the program isn't translated.
type Engine {
  program: Program,
  mode: Mode = :interpreted,
  translation: Frozen<Translation> = Frozen.of(Translation {}),
  start: Exit = Exit {},
  next: Exit = Exit {},
  cursor: Cursor = Cursor {},
  values: Registers = registers.new(),
}

fn Engine.next_cursor(self) -> Cursor {
  proved require @is_ready()
  claim never panics
  claim result == @here()

  if @mode is :translated { @translation.entries[@next.entry].cursor } else { @cursor }
}

inline fn Engine.tick(edit self, sensors: any Sensors, fuel: Size, edit log: Log) -> Outcome {
  proved require @is_ready()
  claim never panics
  claim terminates
  claim @is_ready() and @bytes() == (old self).bytes() and (old log.all).is_prefix_of(log.all)
  claim @has_ended_as(
    (old self).state((old log.all).size).ticked(@bytes(), fuel, log.all),
    result,
    log.all.size,
  )

  if @mode is :interpreted { return @interpret(sensors, fuel, edit log) }

  ending = steps.run(
    @translation.value,
    edit @next,
    edit @values,
    sensors,
    fuel,
    edit log,
    proof_only(@bytes()),
  ) catch fault {
    Ending.ended(:faulted(fault))
  }

  match ending {
    :ended(ended) => {
      if ended is :halted | :faulted(_) { @next = @start }
      ended
    }
    :low_on_fuel(balance) => {
      entry = @translation.entries[@next.entry]
      (@mode, @cursor) = (:interpreted, entry.cursor)
      ended = @interpret(sensors, balance + entry.cost, edit log)
      @resume()
      ended
    }
  }
}

// Translating takes several times as long as verifying, so it waits until a turret is made.
fn Engine.translate(edit self) {
  proved require @is_ready() and @mode is :interpreted
  claim never panics
  claim terminates
  claim @is_ready() and @here() == (old self).here()

  @translation = Frozen.of(translator.translate(@program) catch _ { return })
  @start = @translation.start_at(entry_at(@translation.entries, 0) else return)
  proof reach.start_is_reached(@bytes())
  proof reach.depth_is_unique(@bytes(), 0, 0, @translation.entry_of(@start).cursor.depth)
  @resume()
}

// Goes on from `cursor` with the steps, or with the interpreter for good if no step starts there.
fn Engine.resume(edit self) {
  proved require @is_ready() and @mode is :interpreted and @has_steps()
  claim never panics
  claim @is_ready() and @here() == (old self).here()

  entry = entry_at(@translation.entries, @cursor.offset) else return

  // Paths that meet have the same stack, so an entry with this offset has this depth too.
  proof reach.depth_is_unique(
    @bytes(),
    @cursor.offset,
    @cursor.depth,
    @translation.entries[entry].cursor.depth,
  )
  (@mode, @next) = (:translated, @translation.start_at(entry))
}

fn Engine.interpret(edit self, sensors: any Sensors, fuel: Size, edit log: Log) -> Outcome {
  proved require @is_ready() and @mode is :interpreted
  claim never panics
  claim terminates
  claim @is_ready() and (old log.all).is_prefix_of(log.all)
  claim @has_ended_as(
    (old self).state((old log.all).size).ticked(@bytes(), fuel, log.all),
    result,
    log.all.size,
  )

  proof reach.start_is_reached(@bytes())
  ended = interpreter.run(@program.bytes.value, edit @cursor, edit @values, sensors, fuel, edit log)

  // The slots needn't be cleared, since the program will set each one again before it reads it.
  if ended is :halted | :faulted(_) { @cursor = Cursor {} }
  ended
}
