// The form in which a turret runs its program. A step works on registers, and does the work of
// about six instructions.
//
// Each tick runs a different player's code, so the processor can seldom guess which kind of step
// comes next, and a wrong guess costs more than a step does. So there are few kinds, and each does
// a lot, even if most of that is adding 0 or multiplying by 1.

import hint
import ../turret { Enemy, Sensors }
import ./interpreter { Place }
import ./ops { quotient, remainder }
import ./outcome { Outcome, fault }
import ./registers { Register, Registers, zero }

// The value of `scaled * factor + added + constant`, which wraps.
pub data Sum { scaled: Register = zero, added: Register = zero, factor: i16 = 1, constant: i32 = 0 }

// The value of `register + constant`, which wraps.
pub data Term { register: Register = zero, constant: i16 = 0 }

// Compares `left` with `right`. `passes` has a bit for each of less, equal and greater.
pub data Test { left: Register = zero, passes: u8, right: Term = Term {} }

pub const if_less: u8 = 0b001
pub const if_equal: u8 = 0b010
pub const if_greater: u8 = 0b100
pub const if_any = if_less | if_equal | if_greater

pub fn Test.inverted(self) -> Test { Test { ..self, passes: @passes ^ if_any } }

// The way to a step that can be jumped to, and the place in the bytes that it stands for.
//
// Fuel is paid in advance, for a *run* of instructions, which goes as far as the next jump, fire,
// wait or halt that's sure to be taken. `cost` is the rest of the run from the step. `charge` is
// that, less what was paid for the rest of the run that this leaves.
pub data Exit { step: u16 = 0, cost: i16 = 0, charge: i16 = 0, place: Place = Place {} }

// Sets `to` to `value` if the test holds. If not, it sets it to `otherwise`, and gives back the
// fuel for `skipped` instructions. It takes no branch either way.
pub data Choice {
  to: Register,
  otherwise: Register = zero,
  skipped: u8 = 0,
  test: Test,
  value: Sum,
}

pub type Action =
  | choose(Choice)
  | multiply(to: Register, by: Term, value: Sum)
  | divide(to: Register, offset: u16, by: Term, value: Sum)
  | remainder(to: Register, offset: u16, by: Term, value: Sum)
  | is_present(to: Register, enemy: Register)
  | is_loaded(to: Register)
  | branch(test: Test, exit: Exit)
  | scan(to: Register, position: Term, exit: Exit)
  | jump(exit: Exit)
  | fire(enemy: Register, offset: u16, exit: Exit)
  | wait(exit: Exit)
  | halt

// Unless `sighted` is `zero`, the step first puts that enemy's health, distance and speed in their
// registers. `offset` is the instruction that asks for them.
pub data Step { sighted: Register = zero, offset: u16 = 0, action: Action }

// A run that the fuel may not cover is left to the interpreter, which counts each instruction.
pub type Ending = ended(Outcome) | low_on_fuel(left: Size)

// Runs from `next` until the tick ends or the fuel is low, and sets `next` to where to carry on.
pub fn run(
  steps: [Step],
  edit next: Exit,
  edit values: Registers,
  sensors: any Sensors,
  fuel: Size,
) -> Ending {
  hint.no_inline()
  var left = fuel - next.cost, index = Int(next.step)
  if left < 0 { return :low_on_fuel(fuel) }

  loop {
    step = steps[index]
    index += 1
    if step.sighted != zero {
      seen = sensors.sight(Enemy { id: values[step.sighted] })
        else return :ended(fault(step.offset, :enemy_vanished))
      values[registers.health] = seen.health
      values[registers.distance] = seen.distance
      values[registers.speed] = seen.speed
    }

    exit = match step.action {
      :choose(choice) => {
        holds = choice.test.holds(values)
        (value, otherwise) = (choice.value.of(values), values[choice.otherwise])
        values[choice.to] = if holds { value } else { otherwise }
        values[registers.held] = Int(holds)
        left +%= Int(choice.skipped) & (Int(holds) - 1)
        continue
      }
      :multiply(to, by, value) => {
        values[to] = value.of(values) *% by.of(values)
        continue
      }
      :divide(to, offset, by, value) => {
        divisor = by.of(values)
        if divisor == 0 { return :ended(fault(offset, :divided_by_zero)) }
        values[to] = quotient(value.of(values), divisor)
        continue
      }
      :remainder(to, offset, by, value) => {
        divisor = by.of(values)
        if divisor == 0 { return :ended(fault(offset, :divided_by_zero)) }
        values[to] = remainder(value.of(values), divisor)
        continue
      }
      :is_present(to, enemy) => {
        values[to] = Int(sensors.sight(Enemy { id: values[enemy] }) is not none)
        continue
      }
      :is_loaded(to) => {
        values[to] = Int(sensors.is_loaded())
        continue
      }
      :branch(test, exit) => if test.holds(values) { exit } else { continue }
      :scan(to, position, exit) => {
        if Size.of(position.of(values)) is some(at) and sensors.enemy_at(at) is some(enemy) {
          values[to] = enemy.id
          continue
        }

        exit
      }
      :jump(exit) => exit
      :fire(at, offset, exit) => {
        enemy = Enemy { id: values[at] }
        if sensors.sight(enemy) is none { return :ended(fault(offset, :enemy_vanished)) }
        next = exit
        return :ended(:fired(enemy))
      }
      :wait(exit) => {
        next = exit
        return :ended(:waited)
      }
      :halt => return :ended(:halted)
    }

    left -= exit.charge
    if left < 0 {
      next = exit
      return :low_on_fuel(left + exit.cost)
    }

    index = exit.step
  }
}

inline fn Sum.of(self, values: Registers) -> Int {
  values[@scaled] *% Int(@factor) +% values[@added] +% Int(@constant)
}

inline fn Term.of(self, values: Registers) -> Int { values[@register] +% Int(@constant) }

inline fn Test.holds(self, values: Registers) -> Bool {
  (left, right) = (values[@left], @right.of(values))
  (@passes >> (Int(left >= right) + Int(left > right))) & 1 != 0
}
