// The form in which a turret runs its program. A step works on registers, does the work of about
// three instructions, or up to twenty, and takes 16 bytes.
//
// Each tick runs a different player's code, so the processor can seldom guess which kind of step
// comes next, and a wrong guess costs more than a step does. So there are few kinds, and each does
// a lot, even if some of that is adding 0 or multiplying by 1.

part runner, proofs/runner

import ./interpreter { Cursor }
import ./registers { Register, Registers, Writable, reading_count, wide, zero }

// The value of `register + constant`. All arithmetic here wraps.
pub data Term { register: Register = zero, constant: i16 = 0 }

pub fn Term.is_never_zero(self) -> Bool { @register == zero and @constant != 0 }

// The value of `register * factor`.
pub data Part { register: Register = zero, factor: i16 = 1 }

// The value of `scaled + added + constant`.
pub data ShortSum { scaled: Part, added: Register = zero, constant: i16 = 0 }

// A set of the three ways in which two values can compare.
pub type Orders = u8 where it < 8

pub const if_less: Orders = 0b001
pub const if_equal: Orders = 0b010
pub const if_greater: Orders = 0b100

pub data Test { left: Register, passes: Orders, right: Term = Term {} }

pub fn Test.inverted(self) -> Test {
  claim result.left == @left and result.right == @right
  claim every core: Core { core.passes(result) != core.passes(self) }

  Test { ..self, passes: @passes ^ 0b111 }
}

pub type Measure = health | distance | speed

type Count = u8 where it <= reading_count

// Measures one enemy `count` times, and puts each answer in a register. `measures` has two bits for
// each, from the lowest up. `first` is where their instructions start in the list of measure
// offsets.
pub data Measuring {
  enemy: Register,
  count: Count = 0,
  first: u16,
  measures: u16 = 0,
  to: [Writable; reading_count] = [wide; reading_count],
}

// The way to a step. `entry` says what that step stands for in the program's bytes.
//
// Fuel is paid in advance, for a *run* of instructions, which goes as far as the next jump, fire,
// wait or halt that's sure to be taken. `charge` is the cost of the rest of the target's run, less
// what was paid for the rest of the run that this leaves.
pub data Exit { step: u16 = 0, charge: i16 = 0, entry: u16 = 0 }

// What the translator writes in place of an Exit, until the linker knows which step its target has.
// `passed` is how many instructions the translator had passed by then.
pub data DraftExit { target: Cursor, passed: i16 }

// Sets `to` to `if_holds` or `otherwise`.
pub data Comparison { to: Writable, test: Test, if_holds: Term, otherwise: Register }

// If the test fails, a step that has this changes nothing, and gives back the fuel for `skipped`
// instructions. It takes no branch either way, and leaves the test's answer in `held`.
pub data Guard { test: Test, skipped: u8 = 0 }

pub data Choice { guard: Guard, to: Writable, value: ShortSum }

pub data Move { to: Writable, value: Term }

// `offset` is the instruction's, in case it faults.
pub data Operation { to: Writable, offset: u16, value: ShortSum, by: Term }

// A jump first adds `by` to `counter`, as the end of most loops does. `Way` is an Exit in the steps
// that a turret runs, and a DraftExit in those that the translator is still writing.
pub type Step<Way: Plain = Exit> =
  | assign(to: Writable, first: Part, second: Part, third: Part, constant: i32)
  | compare(Comparison)
  | choose(Choice)
  | choose_two(Guard, Move, Move)
  | multiply(Operation)
  | divide(Operation)
  | remainder(Operation)
  | measure(Measuring)
  | is_present(to: Writable, enemy: Register)
  | is_loaded(to: Writable)
  | branch(Test, Way)
  | scan(to: Writable, position: Term, exit: Way)
  | jump(counter: Writable, by: i16, exit: Way)
  | fire(enemy: Register, offset: u16, exit: Way)
  | wait(Way)
  | halt

pub type DraftStep = Step<DraftExit>

// Whether it makes no difference if this comes after a measurement of an enemy instead of before.
pub fn Step.can_follow(self, enemy: Register) -> Bool {
  match self {
    :assign(to, ..) | :compare(Comparison { to, .. }) => to != enemy
    :choose(Choice { to, .. }) | :multiply(Operation { to, .. }) => to != enemy
    :choose_two(_, first, second) => first.to != enemy and second.to != enemy
    :divide(Operation { to, by, .. }) | :remainder(Operation { to, by, .. }) =>
      to != enemy and by.is_never_zero()
    :measure(_) | :is_present(..) | :is_loaded(_) | :branch(..) | :scan(..) => false
    :jump(..) | :fire(..) | :wait(_) | :halt => false
  }
}
