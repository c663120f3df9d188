// The words in which the emitter's claims are written, and the lemmas that they share.

part of emitter

spec fn ran(trial: Trial, steps: [DraftStep]) -> Core {
  trial.core.ran(steps, trial.from, trial.world)
}

// Whether a trial starts where no step can change any more, and has the offsets listed so far.
pub spec fn Emitter.takes(self, trial: Trial) -> Bool {
  0 <= trial.from <= @sealed and @measure_offsets.is_prefix_of(trial.world.measure_offsets)
}

pub spec fn Emitter.core(self, trial: Trial) -> Core { ran(trial, @steps) }

pub spec fn Emitter.view(self, trial: Trial) -> View {
  opaque
  spec core = @core(trial)
  claim result.has_stopped() == (core.stop is not none)
  claim if core.stop is not none { result == views.stopped_view(core) }
  claim if result.mode is :skipping { @is_in_arm() }
  claim if result.is_going() {
    result.state.stack.size == @formulas().size
      and result.state.slots == slots_in(core.bank.values)
      and result.state.asked == core.asked
      and result.balance == core.balance
      and result.state.offset == 0
      and result.state.status is :running
      and result.passed == 0
  }

  view_of(@core(trial), @formulas(), @guard)
}

pub spec fn Emitter.formulas(self) -> [Formula] { @stack[..@depth.clamp(0, max_depth)] }

// The formula that was last popped from this far above the top.
pub spec fn Emitter.popped(self, above: Int) -> Formula {
  @stack.get(@depth + above) else held_in(zero)
}

spec fn is_settled_in(stack: [Formula; max_depth], position: Int) -> Bool {
  0 <= position < max_depth and stack[position] == held_in(u8(max_depth - 1 - position))
}

pub spec fn Emitter.is_settled(self) -> Bool {
  every position in 0..@depth { is_settled_in(@stack, position) }
}

// Whether a reading may be written early, by a measurement that joins an earlier step.
spec fn is_fresh(register: Register, next_reading: Int) -> Bool {
  next_reading <= register < first_slot
}

// Whether a formula with this many values under it may read a register.
spec fn may_read(
  stack: [Formula; max_depth],
  depth: Int,
  next_reading: Int,
  register: Register,
) -> Bool {
  position = max_depth - 1 - register
  not is_scratch(register)
    and not is_fresh(register, next_reading)
    and if 0 <= position < depth { is_settled_in(stack, position) }
}

pub spec fn Emitter.can_read(self, register: Register) -> Bool {
  may_read(@stack, @depth, @next_reading, register)
}

pub spec fn Emitter.can_push(self, formula: Formula) -> Bool {
  every register: Register {
    if formula.reads(register) { @can_read(register) }
  }
}

spec fn Emitter.can_use(self, formula: Formula) -> Bool {
  every register: Register {
    if formula.reads(register) {
      not is_scratch(register) and not is_fresh(register, @next_reading)
    }
  }
}

pub spec fn Emitter.can_emit(self, step: DraftStep) -> Bool { avoids_fresh(step, @next_reading) }

spec fn avoids_fresh(step: DraftStep, next_reading: Int) -> Bool {
  every register: Register {
    if touches(step, register) { not is_fresh(register, next_reading) }
  }
}

pub spec fn Emitter.is_unread(self, register: Register) -> Bool {
  every position in 0..@depth.clamp(0, max_depth) { not @stack[position].reads(register) }
}

spec fn is_safe_guard(guard: Guard, next_reading: Int) -> Bool {
  (if guard.skipped == 0 { guard == last_test_held })
    and not tests(guard.test, spare)
    and not tests(guard.test, wide)
    and not is_fresh(guard.test.left, next_reading)
    and not is_fresh(guard.test.right.register, next_reading)
}

// Whether the step at an index can take on the next measurement of its enemy.
spec fn is_open(steps: [DraftStep], index: Int, measurements: Int, next_reading: Int) -> Bool {
  steps.get(index) is some(:measure(open))
    and keeps_enemy(open)
    and open.first + open.count == measurements
    and u32(open.measures) >> (2 * open.count) == 0
    and every later in index + 1..steps.size {
      steps[later].can_follow(open.enemy) and avoids_fresh(steps[later], next_reading)
    }
}

pub spec fn Emitter.keeps_sealed(self, before: Emitter) -> Bool {
  @sealed == before.sealed
    and every index in 0..@sealed { @steps.get(index) == before.steps.get(index) }
}

// Whether only the steps and the stack have changed.
pub spec fn Emitter.is_like(self, before: Emitter) -> Bool {
  @keeps_sealed(before)
    and @measure_offsets == before.measure_offsets
    and @next_reading == before.next_reading
    and @is_in_arm() == before.is_in_arm()
    and (if before.measuring is none { @measuring is none })
}

// Whether a formula that could be pushed before, as one that was just popped can, has the same
// value.
pub spec fn Emitter.keeps_registers(self, before: Emitter) -> Bool {
  @is_like(before)
    and (every register: Register {
      if before.can_read(register) { @can_read(register) }
    })
    and every trial: Trial {
      every register: Register {
        if @takes(trial) and before.can_read(register) {
          @core(trial).get(register) == before.core(trial).get(register)
        }
      }
    }
}

// Whether all that has happened is that some values were settled.
pub spec fn Emitter.settles(self, before: Emitter) -> Bool {
  @keeps_registers(before)
    and @depth == before.depth
    and (every position in 0..max_depth {
      @stack[position] == before.stack[position] or is_settled_in(@stack, position)
    })
    and every trial: Trial {
      if @takes(trial) { @view(trial) == before.view(trial) }
    }
}

// Whether this is `before` with some values popped, which `popped` still has.
pub spec fn Emitter.pops(self, before: Emitter, count: Int) -> Bool {
  @keeps_registers(before)
    and @depth == before.depth - count
    and @can_push(@popped(0))
    and @can_push(@popped(count - 1))
    and every trial: Trial {
      if @takes(trial) {
        @view(trial) == before.view(trial).dropped(count)
          and if before.view(trial).is_going() {
            before.view(trial).below_top(count - 1) == @popped(0).value(@core(trial))
              and before.view(trial).below_top(0) == @popped(count - 1).value(@core(trial))
          }
      }
    }
}

// Whether a core is an earlier one after an assignment, which only takes effect if the guard holds.
spec fn is_assigned(
  before: Core,
  guard: Guard?,
  after: Core,
  next_guard: Guard?,
  to: Register,
  value: Int,
) -> Bool {
  if before.stop is not none { return after == before }

  after.stop is none
    and after.asked == before.asked
    and is_on(after, next_guard) == is_on(before, guard)
    and owed(after, next_guard) == owed(before, guard)
    and differs_in(before, after, if is_on(before, guard) { Int(to) } else { -1 }, value)
}

spec fn Emitter.assigns(self, before: Emitter, to: Register, formula: Formula) -> Bool {
  @is_like(before) and @stack == before.stack and @depth == before.depth and every trial: Trial {
    if @takes(trial) {
      is_assigned(
        before.core(trial),
        before.guard,
        @core(trial),
        @guard,
        to,
        formula.value(before.core(trial)),
      )
    }
  }
}

// Whether no formula reads a scratch register, and only the one at `except` may read `to`.
spec fn are_clear_of(stack: [Formula], to: Int, except: Int) -> Bool {
  every position, formula in stack {
    every register: Register {
      if formula.reads(register) and position != except {
        register != to and not is_scratch(register)
      }
    }
  }
}

proof fn values_are_kept(
  before: Core,
  after: Core,
  to: Int,
  value: Int,
  stack: [Formula],
  except: Int,
) {
  require differs_in(before, after, to, value), are_clear_of(stack, to, except)
  claim every position, formula in stack {
    position == except or formula.value(after) == formula.value(before)
  }

  claim slots_in(after.bank.values)
    == if first_slot <= to < registers.register_count {
      slots_in(before.bank.values).with_item_at(to - first_slot, value)
    } else {
      slots_in(before.bank.values)
    }

  claim if (to < 0 or zero <= to < first_slot) and after.asked == before.asked {
    views.all_of(after) == views.all_of(before)
  }
}

// An assignment to a register that no formula reads is only seen if that's a slot.
proof fn assignment_is_viewed(
  before: Emitter,
  after: Emitter,
  to: Writable,
  formula: Formula,
  trial: Trial,
) {
  require after.assigns(before, to, formula), after.takes(trial), before.is_unread(to)

  spec (view, value) = (before.view(trial), formula.value(before.core(trial)))
  claim after.view(trial) == if to >= first_slot { view.pushed(value).stored(to) } else { view }
  claim if view.is_going() and to != wide { after.core(trial).get(to) == value }

  (core, next) = (before.core(trial), after.core(trial))
  if core.stop is not none { return }
  values_are_kept(
    core,
    next,
    if is_on(core, before.guard) { Int(to) } else { -1 },
    value,
    before.formulas(),
    -1,
  )
}

proof fn settling_is_unseen(
  core: Core,
  guard: Guard?,
  next: Core,
  next_guard: Guard?,
  stack: [Formula],
  position: Int,
) {
  require 0 <= position < stack.size <= max_depth

  spec own = on_stack(position)

  require is_assigned(core, guard, next, next_guard, own, stack[position].value(core)),
    are_clear_of(stack, own, position)

  claim view_of(next, stack.with_item_at(position, held_in(own)), next_guard)
    == view_of(core, stack, guard)

  if core.stop is not none { return }
  values_are_kept(
    core,
    next,
    if is_on(core, guard) { Int(own) } else { -1 },
    stack[position].value(core),
    stack,
    position,
  )
}

pub proof fn settled_stack_is_in_registers(out: Emitter, trial: Trial) {
  require out.is_settled(), out.view(trial).is_going()
  claim out.view(trial) == views.settled_view(out.core(trial), out.depth)
}

// Whether a step gives a result to this register, and writes no other.
pub spec fn produces(step: DraftStep, to: Writable) -> Bool {
  match step {
    :compare(it) => it.to == to
    :multiply(it) | :divide(it) | :remainder(it) => it.to == to
    :is_present(it, _) | :is_loaded(it) | :scan(it, _, _) => it == to
    else => false
  }
}

// Whether a step can be run in an arm whose test has failed.
pub spec fn is_harmless(step: DraftStep) -> Bool {
  step is :multiply(_) or (step is :divide(it) | :remainder(it) and it.by.is_never_zero())
}

// A view after a step that leaves this core, with its result in a register.
pub spec fn delivered(view: View, core: Core, to: Writable) -> View {
  if not view.is_going() { return view }
  if core.stop is not none { return views.stopped_view(core) }

  answered = view.having_asked(core.asked).pushed(core.get(to))
  if to >= first_slot { answered.stored(to) } else { answered }
}

// Whether a core is an earlier one with an answer in a register.
spec fn has_result(before: Core, after: Core, to: Writable) -> Bool {
  after.stop is not none
    or (after.balance == before.balance
      and after.bank.values == before.bank.values.with_item_at(to, after.get(to)))
}

proof fn step_has_result(core: Core, step: DraftStep, to: Writable, world: World) {
  require produces(step, to), core.stop is none

  spec next = core.did(step, world)
  claim has_result(core, next, to)
    and if is_harmless(step) { next.stop is none and next.asked == core.asked }
}

proof fn result_is_viewed(before: Emitter, after: Emitter, to: Writable, trial: Trial) {
  spec (core, next) = (before.core(trial), after.core(trial))

  require before.is_unread(to), after.guard == before.guard, to != wide
  require after.formulas()
    == if to >= first_slot { before.formulas() } else { before.formulas() + [held_in(to)] }
  require if core.stop is none { has_result(core, next, to) } else { next == core }
  require if before.is_in_arm() {
    to == spare and next.stop == core.stop and next.asked == core.asked
  }

  claim after.view(trial) == delivered(before.view(trial), next, to)

  unfold after.view(trial)
  if next.stop is not none { return }
  values_are_kept(core, next, to, next.get(to), before.formulas(), -1)
}

pub spec fn op_of(measure: Measure) -> Op {
  match measure {
    :health => :health
    :distance => :distance
    :speed => :speed
  }
}

pub spec fn Emitter.is_not_measuring(self) -> Bool { @measuring is none }

spec fn Emitter.has_room(self, index: Int, enemy: Register) -> Bool {
  @measuring == index
    and not @is_in_arm()
    and @next_reading < first_slot
    and @steps.get(index) is some(:measure(open))
    and open.enemy == enemy
    and open.count < reading_count
}

pub spec fn ends_run(step: DraftStep) -> Bool { step is :jump(..) | :fire(..) | :wait(_) | :halt }

pub proof fn popped_value_is_kept(before: Emitter, after: Emitter, formula: Formula, trial: Trial) {
  require after.keeps_registers(before), before.can_push(formula), after.takes(trial)
  claim formula.value(after.core(trial)) == formula.value(before.core(trial))
}

proof fn choice_assigns(core: Core, choice: Choice, world: World) {
  require not sums(choice.value, held)
  claim is_assigned(
    core,
    choice.guard,
    core.did(:choose(choice), world),
    last_test_held,
    choice.to,
    core.short_sum(choice.value),
  )
}
