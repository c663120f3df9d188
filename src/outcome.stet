// What a tick gives back to the game.

import ../turret { Enemy }

// How a tick ended. After `fired` or `waited`, the next tick carries on from there, with the same
// stack and slots. After `halted` or `faulted`, it starts the program again.
pub type Outcome = fired(Enemy) | waited | halted | faulted(Fault)

// What no verifier could rule out. `offset` is the instruction that couldn't be run.
pub data Fault { offset: Size, cause: Cause }

pub table Cause   | words: Str {
  out_of_fuel     | "the turret ran out of fuel for this tick"
  enemy_vanished  | "the enemy has vanished"
  divided_by_zero | "this divides by zero"
}

Fault is Shown {
  fn text(self) -> Text { "at byte {@offset}: {@cause.words}" }
}

pub fn fault(offset: Size, cause: Cause) -> Outcome { :faulted(Fault { offset, cause }) }
