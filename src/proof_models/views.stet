// How the translator's proof looks at steps that are only partly written. It tries them from some
// step, with any values and any answers, and *views* the result as a state of the program.

import ../ops { Op, max_depth }
import ../running/questions { Exchange }
import ../running/registers {
  Register, first_slot, held, register_count, slots_in, state_in, wide, zero,
}
import ../running/steps { Guard }
import ../spec/tagged { Status, reading_of }
import ../translating/formulas { Formula }
import ./effects { Core, World }
import ./untagged { State }

// One try of the steps, from the index `from`. That stands for the program at `start`, when the
// translator had passed `passed` instructions.
pub spec data Trial { from: Int, core: Core, world: World, start: State, passed: Int }

// A trial is `skipping` in an arm whose test has failed.
pub spec type Mode = going | skipping | left | over

// Until a trial stops, its offset and `passed` are 0, since only the translator knows those.
pub spec data View { mode: Mode, state: State, balance: Int, passed: Int = 0 }

pub spec fn view_of(core: Core, stack: [Formula], guard: Guard?) -> View {
  if core.stop is not none { return stopped_view(core) }
  if not is_on(core, guard) {
    return View { mode: :skipping, state: all_of(core), balance: owed(core, guard) }
  }

  state = State {
    offset: 0,
    stack: values_of(stack, core),
    slots: slots_in(core.bank.values),
    asked: core.asked,
    status: :running,
  }

  View { mode: :going, state, balance: core.balance }
}

pub spec fn values_of(stack: [Formula], core: Core) -> [Int] {
  stack.map(formula => formula.value(core))
}

// All that the registers hold for the program, however deep its stack is.
pub spec fn all_of(core: Core) -> State { state_in(core.bank.values, 0, max_depth, core.asked) }

// The view of a core whose values are all in their own registers.
pub spec fn settled_view(core: Core, depth: Int) -> View {
  View {
    mode: :going,
    state: state_in(core.bank.values, 0, depth, core.asked),
    balance: core.balance,
  }
}

pub spec fn stopped_view(core: Core) -> View {
  match core.stop {
    some(:left(:draft(exit), status)) =>
      settled_view(core, exit.target.depth).left(exit.target.offset, status, exit.passed)
    some(:over(status)) => over_view(core.asked, status)
    some(:left(:linked(_), _)) | none => over_view(core.asked, :unsafe)
  }
}

pub spec fn over_view(asked: Int, status: Status) -> View {
  View { mode: :over, state: untagged.over(asked, status), balance: 0 }
}

pub spec fn is_on(core: Core, guard: Guard?) -> Bool {
  if guard is some(it) { core.passes(it.test) } else { true }
}

// The balance, with what a guard has yet to give back.
pub spec fn owed(core: Core, guard: Guard?) -> Int {
  core.balance + if guard is some(it) and not core.passes(it.test) { it.skipped } else { 0 }
}

pub spec fn View.is_going(self) -> Bool { @mode is :going }

pub spec fn View.has_stopped(self) -> Bool { @mode is :left | :over }

pub spec fn View.below_top(self, count: Int) -> Int { @state.below_top(count) }

// These leave a view alone unless it's going.
pub spec fn View.pushed(self, value: Int) -> View {
  if @is_going() { View { ..self, state: @state.pushed(value) } } else { self }
}

pub spec fn View.dropped(self, count: Int) -> View {
  kept = (@state.stack.size - count).clamp(0, @state.stack.size)
  if @is_going() {
    View { ..self, state: State { ..@state, stack: @state.stack[..kept] } }
  } else {
    self
  }
}

pub spec fn View.stored(self, register: Int) -> View {
  slot = register - first_slot
  if not (@is_going() and 0 <= slot < @state.slots.size) { return self }
  View {
    ..self,
    state: State { ..@state, slots: @state.slots.with_item_at(slot, @below_top(0)) },
  }.dropped(1)
}

pub spec fn View.having_asked(self, asked: Int) -> View {
  if @is_going() { View { ..self, state: State { ..@state, asked } } } else { self }
}

pub spec fn View.left(self, offset: Int, status: Status, passed: Int) -> View {
  if @is_going() {
    View { ..self, mode: :left, state: State { ..@state, offset, status }, passed }
  } else {
    self
  }
}

pub spec fn View.measured(self, id: Int, op: Op, offset: Int, log: [Exchange]) -> View {
  if not @is_going() { return self }

  asked = @state.asked
  match log.get(asked) {
    some(:sight(enemy, found)) if enemy.id == id => if found is some(seen) {
      @having_asked(asked + 1).pushed(reading_of(seen, op))
    } else {
      over_view(asked + 1, :faulted(offset, :enemy_vanished))
    }
    else => over_view(asked, :off_script)
  }
}

// Whether a core is like an earlier one, but for one register and those that are only scratch.
pub spec fn differs_in(before: Core, after: Core, to: Int, value: Int) -> Bool {
  every register in 0..register_count {
    register == held
      or register == wide
      or after.bank.values[register]
        == if register == to { value } else { before.bank.values[register] }
  }
}

pub spec fn is_scratch(register: Int) -> Bool { register == held or register == wide }
