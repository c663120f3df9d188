// Runs a translated program's steps.

part of steps

import ../turret { Enemy, Sensors }
import ./ops { quotient, remainder }
import ./outcome { Fault, Outcome }

// A run that the fuel may not cover is left to the interpreter, which counts each instruction. Even
// then its charge has been taken, so `balance` is negative.
pub type Ending = ended(Outcome) | low_on_fuel(balance: Int)

// Runs from `next` until the tick ends or the fuel is low, and sets `next` to where to carry on.
pub fn run(
  steps: [Step],
  measure_offsets: List<u16>,
  edit next: Exit,
  edit values: Registers,
  sensors: any Sensors,
  fuel: Size,
) -> Ending fails Fault {
  claim if succeeds and result is :ended(:fired(enemy)) { sensors.sight(enemy) is not none }

  var balance = fuel - next.charge, index = Int(next.step)
  if balance < 0 { return :low_on_fuel(balance) }

  var ahead = steps.size
  start_prefetching(steps, index, values)
  loop {
    step = steps[index]
    index += 1
    exit = match step {
      :assign(to, first, second, third, constant) => {
        values[to] = first.of(values) +% second.of(values) +% third.of(values) +% Int(constant)
        continue
      }
      :compare(comparison) => {
        comparison.run(edit values)
        continue
      }
      :choose(choice) => {
        choice.run(edit values, edit balance)
        continue
      }
      :multiply(operation) => {
        operation.multiply(edit values)
        continue
      }
      :divide(operation) => {
        operation.divide(edit values, quotient)
        continue
      }
      :branch(test, exit) => if test.holds(values) { exit } else { continue }
      :measure(measuring) => {
        enemy = Enemy { id: values[measuring.enemy] }
        var measures = measuring.measures

        // A game's sensors may use ports, so each instruction has to ask for itself. If they don't,
        // the compiler sees that every pass gets the same answer, and only works it out once.
        for done in 0..measuring.count {
          seen =
            sensors.sight(enemy) else fail vanished(measure_offsets[Int(measuring.first) + done])
          values[measuring.to[done]] = chosen(
            measures & 1 != 0,
            seen.distance,
            chosen(measures & 2 != 0, seen.speed, seen.health),
          )
          measures >>= 2
        }

        continue
      }
      :choose_two(guard, first, second) => {
        holds = guard.run(edit values, edit balance)
        values[first.to] = chosen(holds, first.value.of(values), values[first.to])
        values[second.to] = chosen(holds, second.value.of(values), values[second.to])
        continue
      }
      :remainder(operation) => {
        operation.divide(edit values, remainder)
        continue
      }
      :is_present(to, enemy) => {
        values[to] = Int(sensors.sight(Enemy { id: values[enemy] }) is not none)
        continue
      }
      :is_loaded(to) => {
        values[to] = Int(sensors.is_loaded())
        continue
      }
      :scan(to, position, exit) => {
        if Size.of(position.of(values)) is some(at) and sensors.enemy_at(at) is some(enemy) {
          values[to] = enemy.id
          continue
        }

        exit
      }
      :jump(counter, by, exit) => {
        values[counter] +%= Int(by)
        exit
      }
      :fire(at, offset, exit) => {
        enemy = Enemy { id: values[at] }
        if sensors.sight(enemy) is none { fail vanished(offset) }
        next = exit
        return :ended(:fired(enemy))
      }
      :wait(exit) => {
        next = exit
        return :ended(:waited)
      }
      :halt => return :ended(:halted)
    }

    balance -= exit.charge
    if balance < 0 {
      next = exit
      return :low_on_fuel(balance)
    }

    index = exit.step
    prefetch_more(steps, edit ahead)
  }
}

fn vanished(offset: u16) -> Fault { Fault { offset, cause: :enemy_vanished } }

const steps_per_line = 4
const values_per_line = 8

// A game ticks far more turrets than fit in the cache, and so would wait for memory in each tick.
// It usually ticks them in the order that it made them, so the next turret tends to lie just past
// the end of this one's registers, and its steps just past this one's steps. If not, no harm is
// done.
inline fn start_prefetching(steps: [Step], first: Int, values: Registers) {
  for line in 0..6 { steps.prefetch(first + line * steps_per_line) }
  for line in 4..12 { values.prefetch(values.size + line * values_per_line) }
}

// Asking for all the next turret's steps at once would stall, so each jump asks for a few.
inline fn prefetch_more(steps: [Step], edit ahead: Int) {
  for line in 0..3 { steps.prefetch(ahead +% line * steps_per_line) }
  ahead = min(ahead +% 3 * steps_per_line, 2 * steps.size)
}

inline fn Term.of(self, values: Registers) -> Int { values[@register] +% Int(@constant) }

inline fn ShortSum.of(self, values: Registers) -> Int {
  @scaled.of(values) +% values[@added] +% Int(@constant)
}

// For each set of orders: whether it has less, equal and greater. A lookup is quicker than a shift.
const has_order = list_orders()

fn list_orders() -> [[Bool; 4]; 8] {
  var rows = [[false; 4]; 8]
  for orders in 0..8 {
    for order in 0..3 { rows[orders][order] = (orders >> order) & 1 != 0 }
  }

  rows
}

inline fn Test.holds(self, values: Registers) -> Bool {
  (left, right) = (values[@left], @right.of(values))
  has_order[@passes][Int(left >= right) + Int(left > right)]
}

// Both values are worked out first, so that this needs no branch.
inline fn chosen(holds: Bool, value: Int, otherwise: Int) -> Int {
  if holds { value } else { otherwise }
}

inline fn Part.of(self, values: Registers) -> Int { values[@register] *% Int(@factor) }

inline fn Comparison.run(self, edit values: Registers) {
  values[@to] = chosen(@test.holds(values), @if_holds.of(values), values[@otherwise])
}

inline fn Guard.run(self, edit values: Registers, edit balance: Int) -> Bool {
  holds = @test.holds(values)
  values[registers.held] = Int(holds)
  balance += Int(@skipped) & (Int(holds) - 1)
  holds
}

inline fn Choice.run(self, edit values: Registers, edit balance: Int) {
  holds = @guard.run(edit values, edit balance)
  values[@to] = chosen(holds, @value.of(values), values[@to])
}

inline fn Operation.multiply(self, edit values: Registers) {
  values[@to] = @value.of(values) *% @by.of(values)
}

inline fn Operation.divide(self, edit values: Registers, part: fn(Int, Int) -> Int) fails Fault {
  divisor = @by.of(values)
  if divisor == 0 { fail Fault { offset: @offset, cause: :divided_by_zero } }
  values[@to] = part(@value.of(values), divisor)
}
