// Runs a translated program's steps.

part of steps

import ../../turret { Enemy, Sensors }
import ../ops { quotient, remainder }
import ../proof_models/effects { Bank, Core, World }
import ../proof_models/untagged { State }
import ../spec/tagged
import ../translating/translation { Entry, Translation, state_at }
import ./interpreter { has_ended_as }
import ./outcome { Fault, Outcome }
import ./questions { Exchange, Log, Script }

// A run that the fuel may not cover is left to the interpreter, which counts each instruction. Even
// then its charge has been taken, so `balance` is negative.
pub type Ending = ended(Outcome) | low_on_fuel(balance: Int)

// Runs from `next` until the tick ends or the fuel is low, and sets `next` to where to carry on.
pub fn run(
  translation: Translation,
  edit next: Exit,
  edit values: Registers,
  sensors: any Sensors,
  fuel: Size,
  edit log: Log,
  bytes: ProofOnly<List<u8>>,
) -> Ending fails Fault {
  proved require translation.is_of(bytes) and translation.is_start(next) and values[zero] == 0
  claim never panics
  claim terminates
  claim (old log.all).is_prefix_of(log.all) and values[zero] == 0
  spec start = state_at(translation.entry_of(old next).cursor, core_of(old values, old log.all, 0))
  claim if fails fault {
    start.ticked(bytes, fuel, log.all)
      == untagged.over(log.all.size, :faulted(fault.offset, fault.cause))
  }

  claim if succeeds and result is :ended(_) { translation.is_start(next) }

  claim if succeeds and result is :ended(ended) {
    has_ended_as(
      start.ticked(bytes, fuel, log.all),
      ended,
      translation.entry_of(next).cursor,
      values,
      log.all.size,
    )
  }

  claim if succeeds and result is :low_on_fuel(balance) {
    entry = translation.entry_of(next)
    next.entry < translation.entries.size
      and 0 <= balance + entry.cost <= fuel
      and every script: Script {
        if log.all.is_prefix_of(script.log) {
          start.ticked(bytes, fuel, script.log)
            == state_at(entry.cursor, core_of(values, log.all, 0))
              .ticked(bytes, balance + entry.cost, script.log)
        }
      }
  }

  var balance = fuel - next.charge, index = Int(next.step)
  if balance < 0 { return :low_on_fuel(balance) }

  steps = translation.steps[..]
  var ahead = steps.size
  start_prefetching(steps, next.step, values)
  spec var at_entry = Int(fuel)
  proof entry_is_on_track(
    translation,
    bytes,
    translation.entry_of(next),
    core_of(values, log.all, balance),
    log.all,
    start,
    fuel,
  )
  loop {
    invariant (old log.all).is_prefix_of(log.all)
      and values[zero] == 0
      and translation.is_start(next)
    invariant 0 <= index <= steps.size
      and 0 <= at_entry <= fuel
      and 0 <= balance <= at_entry + 32_768 + 255 * index

    // Whatever the sensors say next, the steps from here end the tick as the program would.
    invariant is_on_track(
      translation,
      bytes,
      index,
      core_of(values, log.all, balance),
      log.all,
      start,
      fuel,
      at_entry,
    )
    decreases (at_entry, steps.size - index)

    spec core = core_of(values, log.all, balance)
    proof step_keeps_track(translation, bytes, index, core, log.all, start, fuel, at_entry)

    step = steps[index]
    index += 1
    exit = match step {
      :assign(to, first, second, third, constant) => {
        values[to] = first.of(values) +% second.of(values) +% third.of(values) +% Int(constant)
        proof did(core, step, core_of(values, log.all, balance), log.all)
        continue
      }
      :compare(comparison) => {
        comparison.run(edit values)
        proof did(core, step, core_of(values, log.all, balance), log.all)
        continue
      }
      :choose(choice) => {
        choice.run(edit values, edit balance)
        proof did(core, step, core_of(values, log.all, balance), log.all)
        continue
      }
      :multiply(operation) => {
        operation.multiply(edit values)
        proof did(core, step, core_of(values, log.all, balance), log.all)
        continue
      }
      :divide(operation) => {
        operation.divide(edit values, quotient)
        proof did(core, step, core_of(values, log.all, balance), log.all)
        continue
      }
      :branch(test, exit) => if test.holds(values) {
        exit
      } else {
        proof did(core, step, core_of(values, log.all, balance), log.all)
        continue
      }
      :measure(measuring) => {
        measuring.run(
          translation.measure_offsets,
          edit values,
          sensors,
          edit log,
          proof_only(balance),
        )
        continue
      }
      :choose_two(guard, first, second) => {
        holds = guard.run(edit values, edit balance)
        values[first.to] = chosen(holds, first.value.of(values), values[first.to])
        values[second.to] = chosen(holds, second.value.of(values), values[second.to])
        proof did(core, step, core_of(values, log.all, balance), log.all)
        continue
      }
      :remainder(operation) => {
        operation.divide(edit values, remainder)
        proof did(core, step, core_of(values, log.all, balance), log.all)
        continue
      }
      :is_present(to, enemy) => {
        values[to] =
          Int(questions.sight(sensors, Enemy { id: values[enemy] }, edit log) is not none)
        proof did(core, step, core_of(values, log.all, balance), log.all)
        continue
      }
      :is_loaded(to) => {
        values[to] = Int(questions.is_loaded(sensors, edit log))
        proof did(core, step, core_of(values, log.all, balance), log.all)
        continue
      }
      :scan(to, position, exit) => {
        if questions.scan(sensors, position.of(values), edit log) is some(enemy) {
          values[to] = enemy.id
          proof did(core, step, core_of(values, log.all, balance), log.all)
          continue
        }

        exit
      }
      :jump(counter, by, exit) => {
        values[counter] +%= Int(by)
        exit
      }
      :fire(at, offset, exit) => {
        enemy = Enemy { id: values[at] }
        if questions.sight(sensors, enemy, edit log) is none { fail vanished(offset) }
        proof did(core, step, core_of(values, log.all, balance).left(exit, :fired(enemy)), log.all)
        next = exit
        return :ended(:fired(enemy))
      }
      :wait(exit) => {
        proof did(core, step, core_of(values, log.all, balance).left(exit, :waited), log.all)
        next = exit
        return :ended(:waited)
      }
      :halt => return :ended(:halted)
    }

    proof did(core, step, core_of(values, log.all, balance).left(exit, :running), log.all)
    proof exit_keeps_track(
      translation,
      bytes,
      core_of(values, log.all, balance),
      exit,
      log.all,
      start,
      fuel,
      at_entry,
    )

    balance -= exit.charge
    if balance < 0 {
      next = exit
      return :low_on_fuel(balance)
    }

    spec at_entry = balance + translation.entry_of(exit).cost
    index = exit.step
    prefetch_more(steps, edit ahead)
  }
}

// A game's sensors may use ports, so each instruction has to ask for itself. If they don't, the
// compiler sees that every pass gets the same answer, and only works it out once.
inline fn Measuring.run(
  self,
  measure_offsets: List<u16>,
  edit values: Registers,
  sensors: any Sensors,
  edit log: Log,
  balance: ProofOnly<Int>,
) fails Fault {
  spec core = core_of(old values, old log.all, balance)
  proved require values[zero] == 0
    and is_listed(core_of(values, log.all, balance), :measure(self), log.all, measure_offsets)
  claim never panics
  claim (old log.all).is_prefix_of(log.all) and values[zero] == 0
  claim if fails fault {
    core.did(:measure(self), World { log: log.all, measure_offsets })
      == faulted_core(log.all, fault)
  }

  claim if succeeds {
    every script: Script {
      if log.all.is_prefix_of(script.log) {
        core.did(:measure(self), World { log: script.log, measure_offsets })
          == core_of(values, log.all, balance)
      }
    }
  }

  enemy = Enemy { id: values[@enemy] }
  var measures = u32(@measures)
  for done in 0..Int(@count) {
    invariant 0 <= done <= 8 and measures == u32(@measures) >> (2 * done)
    invariant every script: Script {
      if log.all.is_prefix_of(script.log) {
        core.measured(self, enemy.id, done, World { log: script.log, measure_offsets })
          == core_of(values, log.all, balance)
      }
    }

    seen = questions.sight(sensors, enemy, edit log) else {
      spec script = Script { log: log.all }
      spec world = World { log: script.log, measure_offsets }
      proof effects.stopped_measuring_stays(core, self, enemy.id, done + 1, @count, world)
      prove core.did(:measure(self), world) == core.measured(self, enemy.id, done + 1, world)
      fail vanished(measure_offsets[Int(@first) + done])
    }

    values[@to[done]] =
      chosen(measures & 1 != 0, seen.distance, chosen(measures & 2 != 0, seen.speed, seen.health))
    measures >>= 2
  }
}

fn vanished(offset: u16) -> Fault { Fault { offset, cause: :enemy_vanished } }

const steps_per_line = 4
const values_per_line = 8

// A game ticks far more turrets than fit in the cache, and so would wait for memory in each tick.
// It usually ticks them in the order that it made them, so the next turret tends to lie just past
// the end of this one's registers, and its steps just past this one's steps. If not, no harm is
// done.
inline fn start_prefetching(steps: [Step], first: u16, values: Registers) {
  for line in 0..6 { steps.prefetch(Int(first) + line * steps_per_line) }
  for line in 4..12 { values.prefetch(values.size + line * values_per_line) }
}

// Asking for all the next turret's steps at once would stall, so each jump asks for a few.
inline fn prefetch_more(steps: [Step], edit ahead: Int) {
  claim never panics

  for line in 0..3 { steps.prefetch(ahead +% line * steps_per_line) }
  ahead = min(ahead +% 3 * steps_per_line, 2 * steps.size)
}

inline fn Term.of(self, values: Registers) -> Int {
  claim if values[zero] == 0 { result == core_of(values, [], 0).term(self) }

  values[@register] +% Int(@constant)
}

inline fn ShortSum.of(self, values: Registers) -> Int {
  claim if values[zero] == 0 { result == core_of(values, [], 0).short_sum(self) }

  @scaled.of(values) +% values[@added] +% Int(@constant)
}

// For each set of orders: whether it has less, equal and greater. A lookup is quicker than a shift.
const has_order = list_orders()

fn list_orders() -> [[Bool; 4]; 8] {
  var rows = [[false; 4]; 8]
  for orders in 0..8 {
    for order in 0..3 { rows[orders][order] = (orders >> order) & 1 != 0 }
  }

  rows
}

inline fn Test.holds(self, values: Registers) -> Bool {
  claim never panics
  claim if values[zero] == 0 { result == core_of(values, [], 0).passes(self) }

  (left, right) = (values[@left], @right.of(values))
  has_order[@passes][Int(left >= right) + Int(left > right)]
}

// Both values are worked out first, so that this needs no branch.
inline fn chosen(holds: Bool, value: Int, otherwise: Int) -> Int {
  if holds { value } else { otherwise }
}

inline fn Part.of(self, values: Registers) -> Int {
  claim result == tagged.wrapped(values[@register] * @factor)

  values[@register] *% Int(@factor)
}

inline fn Comparison.run(self, edit values: Registers) {
  values[@to] = chosen(@test.holds(values), @if_holds.of(values), values[@otherwise])
}

inline fn Guard.run(self, edit values: Registers, edit balance: Int) -> Bool {
  proved require values[zero] == 0 and 0 <= balance <= 1 << 57
  claim never panics
  claim result == core_of(old values, [], 0).passes(@test)
  claim values == (old values).with_item_at(registers.held, Int(result))
  claim balance == old balance + if result { 0 } else { @skipped }

  holds = @test.holds(values)
  values[registers.held] = Int(holds)
  balance += Int(@skipped) & (Int(holds) - 1)
  holds
}

inline fn Choice.run(self, edit values: Registers, edit balance: Int) {
  holds = @guard.run(edit values, edit balance)
  values[@to] = chosen(holds, @value.of(values), values[@to])
}

inline fn Operation.multiply(self, edit values: Registers) {
  values[@to] = @value.of(values) *% @by.of(values)
}

inline fn Operation.divide(self, edit values: Registers, part: fn(Int, Int) -> Int) fails Fault {
  divisor = @by.of(values)
  if divisor == 0 { fail Fault { offset: @offset, cause: :divided_by_zero } }
  values[@to] = part(@value.of(values), divisor)
}
