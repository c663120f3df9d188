// What a tick, or a change between ticks, gives back to the game.

import ../../turret { Enemy }
import ../ops { slot_count }

// How a tick ended. After `fired` or `waited`, the next tick carries on from there, with the same
// stack and slots. After `halted` or `faulted`, it starts the program again.
pub type Outcome = fired(Enemy) | waited | halted | faulted(Fault)

// What no verifier could rule out. `offset` is the instruction that couldn't be run.
pub data Fault { offset: Size, cause: Cause }

pub table Cause   | words: Str {
  out_of_fuel     | "the turret ran out of fuel for this tick"
  enemy_vanished  | "the enemy has vanished"
  divided_by_zero | "this divides by zero"
}

Fault is Shown {
  fn text(self) -> Text { "at byte {@offset}: {@cause.words}" }
}

pub fn fault(offset: Size, cause: Cause) -> Outcome { :faulted(Fault { offset, cause }) }

// Why a number wasn't put in a slot. Each Int is that slot.
pub type ChangeRefusal = no_such_slot(Int) | remembers_nothing | needs_another_type(Int)

ChangeRefusal is Shown {
  fn text(self) -> Text {
    match self {
      :no_such_slot(slot) => "there's no slot {slot}, as they go from 0 to {slot_count - 1}"
      :remembers_nothing =>
        "the turret remembers nothing, as its next tick starts the program afresh"
      :needs_another_type(slot) => "the program may use slot {slot} as an enemy or a truth value, so it can't take a number now"
    }
  }
}
