// Writes steps as late as it can. It keeps a formula for each value on the stack, so a load, a push
// or most arithmetic only changes a formula. A value is *settled* when a step puts it in its own
// register, which is where the interpreter, and the target of a jump, expect it.

part proofs/emitter, proofs/peepholes

import ../ops { Op, max_depth }
import ../proof_models/effects { Core, World }
import ../proof_models/views { Trial, View, differs_in, is_on, is_scratch, owed, view_of }
import ../running/registers {
  Register, Writable, first_reading, first_slot, held, on_stack, reading_count, slots_in, spare,
  wide, zero,
}
import ../running/steps {
  Choice, Comparison, DraftExit, DraftStep, Guard, Measure, Measuring, Move, Part, ShortSum, Term,
  Test, if_equal,
}
import ../spec/tagged
import ./formulas { Formula, Sum, held_in }

// A formula only reads the register of a value below it if that value is settled. So settling from
// the bottom up never overwrites what's still needed.
//
// `measuring` is the index of a step that may take on later measurements of its enemy. In a
// conditional arm, `guard` is for the next assignment. The steps before `sealed` can't be merged
// with a later one. `measure_offsets` has the offset of each instruction that measures, in order.
pub type Emitter {
  pub readonly steps: List<DraftStep>,
  pub readonly measure_offsets: List<u16>,
  pub readonly depth: Int = 0,
  stack: [Formula; max_depth] = [held_in(zero); max_depth],
  measuring: Size? = none,
  next_reading: Register = first_reading,
  guard: Guard? = none,
  pub readonly sealed: Size = 0,
}
  claim 0 <= @depth <= max_depth
    and @sealed <= @steps.size
    and first_reading <= @next_reading <= first_slot
  claim every position in 0..@depth {
    every register: Register {
      if @stack[position].reads(register) { may_read(@stack, position, @next_reading, register) }
    }
  }
  claim if @guard is some(guard) { is_safe_guard(guard, @next_reading) }
  claim if @measuring is some(index) {
    @sealed <= index and is_open(@steps, index, @measure_offsets.size, @next_reading)
  }

// The program is left to the interpreter.
pub data Untranslatable {}

pub const last_test_failed = Test { left: held, passes: if_equal }
const last_test_held = Guard { test: last_test_failed.inverted() }

pub fn Emitter.new(expected_steps: Size) -> Emitter {
  claim result.steps.is_empty() and result.sealed == 0 and not result.is_in_arm()

  var steps = List<DraftStep>(), measure_offsets = List<u16>()
  steps.reserve(expected_steps)
  measure_offsets.reserve(expected_steps / 4)
  Emitter { steps, measure_offsets }
}

// Starts again with this many values, all settled.
pub fn Emitter.restart(edit self, depth: Int) {
  proved require 0 <= depth <= max_depth and not @is_in_arm()
  claim never panics
  claim @is_like(old self) and @steps == old @steps and @depth == depth and @is_settled()

  @depth = depth
  for position in 0..depth { @stack[position] = held_in(on_stack(position)) }
}

pub inline fn Emitter.push(edit self, formula: Formula) {
  proved require @depth < max_depth and @can_push(formula)
  claim never panics
  claim @is_like(old self)
    and @steps == old @steps
    and @guard == old @guard
    and @depth == old @depth + 1
  claim @formulas() == (old self).formulas() + [formula]
  claim every trial: Trial {
    @view(trial) == (old self).view(trial).pushed(formula.value(@core(trial)))
  }

  @stack[@depth] = formula
  @depth += 1
}

pub inline fn Emitter.drop(edit self, count: Int) {
  proved require 1 <= count <= min(@depth, 2)
  claim never panics
  claim @pops(old self, count) and @stack == old @stack

  @depth -= count
}

// Pops a value in some form. If it has no such form, it's settled first.
pub inline fn Emitter.pop<T: Plain>(edit self, form: fn(Formula) -> T?) -> T {
  proved require @depth >= 1 and every register: Register { form(held_in(register)) is not none }
  claim never panics
  claim @pops(old self, 1) and identical(form(@popped(0)), some(result))

  if form(@stack[@depth - 1]) is none { @settle(@depth - 1) }
  @drop(1)
  form(@stack[@depth]) else panic("a register has every form")
}

// Pops two values if they have some form together. The one on top is the second argument.
pub inline fn Emitter.try_pop_two<T: Plain>(edit self, form: fn(Formula, Formula) -> T?) -> T? {
  proved require @depth >= 2
  claim never panics
  claim identical(result, form((old @stack)[old @depth - 2], (old @stack)[old @depth - 1]))
  claim if result is none {
    self == old self
  } else {
    @pops(old self, 2) and identical(result, form(@popped(0), @popped(1)))
  }

  found = try form(@stack[@depth - 2], @stack[@depth - 1])
  @drop(2)
  found
}

// The same, but it settles as few of them as it takes to give them that form.
pub inline fn Emitter.pop_two<T: Plain>(edit self, form: fn(Formula, Formula) -> T?) -> T {
  proved require @depth >= 2 and every one: Register {
    every other: Register { form(held_in(one), held_in(other)) is not none }
  }

  claim never panics
  claim @pops(old self, 2) and identical(form(@popped(0), @popped(1)), some(result))

  for attempt in 0..3 {
    invariant @settles(old self) and attempt < 3
    invariant if attempt == 2 {
      is_settled_in(@stack, @depth - 2) and is_settled_in(@stack, @depth - 1)
    }

    if @try_pop_two(form) is some(found) { return found }

    lower = @stack[@depth - 2]
    is_lower_simple =
      lower.as_term() is some(term) and (term.register == zero or term.constant == 0)
    if attempt > 0 or not is_lower_simple { @settle(@depth - 2) }
    if attempt > 0 or is_lower_simple { @settle(@depth - 1) }
  }

  panic("two registers have every form")
}

// Pushes a copy of a value. Only a constant, or a register that isn't the stack's, is copied as it
// is.
pub fn Emitter.push_copy(edit self, position: Int) {
  proved require 0 <= position < @depth < max_depth
  claim never panics
  claim @is_like(old self) and @depth == old @depth + 1
  claim every trial: Trial {
    before = (old self).view(trial)
    if @takes(trial) {
      @view(trial) == before.pushed(before.below_top(old @depth - 1 - position))
    }
  }

  formula = @stack[position]
  if not (formula.as_term() is some(term) and term.register >= zero) { @settle(position) }

  @push(@stack[position])
}

pub fn Emitter.swap(edit self) {
  proved require @depth >= 2
  claim never panics
  claim @is_like(old self) and @depth == old @depth
  claim every trial: Trial {
    before = (old self).view(trial)
    if @takes(trial) {
      @view(trial) == before.dropped(2).pushed(before.below_top(0)).pushed(before.below_top(1))
    }
  }

  (lower, upper) = (@depth - 2, @depth - 1)

  // The lower value can't move up if it reads its own register, so it waits in a spare one.
  if @stack[lower].reads(on_stack(lower)) or @stack[upper].reads(on_stack(lower)) {
    @move_to_spare(lower)
  }

  spec before = self
  @stack.swap(lower, upper)
  prove every trial: Trial {
    view = before.view(trial)
    @view(trial) == view.dropped(2).pushed(view.below_top(0)).pushed(view.below_top(1))
  }
}

fn Emitter.move_to_spare(edit self, lower: Int) {
  proved require 0 <= lower and lower == @depth - 2
  claim never panics
  claim @is_like(old self) and @depth == old @depth and @stack[lower] == held_in(spare)
  claim every trial: Trial {
    if @takes(trial) { @view(trial) == (old self).view(trial) }
  }

  @settle(lower)
  if @stack[lower + 1].reads(on_stack(lower)) { @settle(lower + 1) }
  @save_readers(spare)

  spec before = self
  @assign(spare, held_in(on_stack(lower)))
  spec copied = self
  @stack[lower] = held_in(spare)
  prove every trial: Trial {
    if @takes(trial) { @view(trial) == before.view(trial) }
  } by {
    assignment_is_viewed(before, copied, spare, held_in(on_stack(lower)), trial)
    prove if copied.view(trial).is_going() {
      @core(trial).get(spare) == @core(trial).get(on_stack(lower))
    }

    unfold copied.view(trial)
    unfold @view(trial)
  }
}

// Pops a value into a slot.
pub fn Emitter.store(edit self, slot: Writable) {
  proved require @depth >= 1 and slot >= first_slot
  claim never panics
  claim @is_like(old self) and @depth == old @depth - 1
  claim every trial: Trial {
    if @takes(trial) { @view(trial) == (old self).view(trial).stored(slot) }
  }

  @drop(1)
  formula = @stack[@depth]
  if formula == held_in(slot) { return }

  spec popped = self
  @save_readers(slot)
  spec before = self
  @assign(slot, formula)
  prove every trial: Trial {
    if @takes(trial) { @view(trial) == (old self).view(trial).stored(slot) }
  } by {
    popped_value_is_kept(popped, before, formula, trial)
    assignment_is_viewed(before, self, slot, formula, trial)
  }
}

// Writes a step, and pushes its result, unless that goes to a slot. Nothing may read its register.
pub inline fn Emitter.produce(edit self, to: Writable, step: DraftStep) {
  proved require produces(step, to) and @can_emit(step) and @is_unread(to)
  proved require to >= first_slot
    or (@depth < max_depth and (to == spare or to == on_stack(@depth)))
  proved require if @is_in_arm() { to == spare and is_harmless(step) }
  claim never panics
  claim @is_like(old self) and @depth == old @depth + Int(to < first_slot)
  claim every trial: Trial {
    if @takes(trial) {
      @view(trial)
        == delivered((old self).view(trial), (old self).core(trial).did(step, trial.world), to)
    }
  }

  @emit(step)
  if to < first_slot { @push(held_in(to)) }
  prove every trial: Trial {
    if @takes(trial) {
      @view(trial) == delivered((old self).view(trial), @core(trial), to)
    }
  } by {
    if (old self).core(trial).stop is none {
      step_has_result((old self).core(trial), step, to, trial.world)
    }

    result_is_viewed(old self, self, to, trial)
  }
}

// Pushes a measurement of an enemy, and then stores it if there's a slot. It joins an earlier step
// if nothing since then could be seen from outside. It may go straight to that slot.
pub fn Emitter.measure(edit self, enemy: Register, measure: Measure, offset: u16, slot: Writable?) {
  proved require @depth < max_depth and @can_read(enemy) and not @is_in_arm()
  proved require if slot is some(stored) { stored >= first_slot }
  claim never panics
  claim if succeeds {
    @keeps_sealed(old self)
      and (old @measure_offsets).is_prefix_of(@measure_offsets)
      and not @is_in_arm()
      and @depth == old @depth + Int(slot is none)
  }

  claim if succeeds {
    every trial: Trial {
      if @takes(trial) {
        measured = (old self).view(trial)
          .measured((old self).core(trial).get(enemy), op_of(measure), offset, trial.world.log)
        @view(trial) == if slot is some(stored) { measured.stored(stored) } else { measured }
      }
    }
  }

  index = @open_measuring(enemy)
  if slot is some(stored)
      and index == @steps.size - 1
      and not @stack[..@depth].any(formula => formula.reads(stored)) {
    return @add_measurement(index, enemy, measure, offset, stored)
  }

  @add_measurement(index, enemy, measure, offset, @next_reading)
  if slot is some(stored) { @store(stored) }
}

// Returns the index of a step that has room for another measurement of an enemy.
inline fn Emitter.open_measuring(edit self, enemy: Register) -> Size {
  proved require @can_read(enemy) and not @is_in_arm()
  claim never panics
  claim if succeeds {
    @has_room(result, enemy)
      and @keeps_sealed(old self)
      and @measure_offsets == old @measure_offsets
      and @depth == old @depth
  }

  claim if succeeds {
    every trial: Trial {
      if @takes(trial) {
        @view(trial) == (old self).view(trial)
          and @core(trial).get(enemy) == (old self).core(trial).get(enemy)
      }
    }
  }

  if @measuring is some(earlier)
      and @steps[earlier] is :measure(open)
      and open.enemy == enemy
      and open.count < reading_count
      and @next_reading < first_slot {
    return earlier
  }

  first = u16.of(@measure_offsets.size) else fail Untranslatable {}
  @measuring = none
  spec closed = self

  @free_readings()
  spec freed = self
  @measuring = @steps.size
  @steps.push(:measure(Measuring { enemy, first }))
  prove every trial: Trial {
    if @takes(trial) {
      @core(trial) == freed.core(trial) and @view(trial) == freed.view(trial)
    }
  }

  @steps.size - 1
}

// Pushes the result, unless it goes to a slot.
inline fn Emitter.add_measurement(
  edit self,
  index: Size,
  enemy: Register,
  measure: Measure,
  offset: u16,
  to: Writable,
) {
  proved require @has_room(index, enemy) and @depth < max_depth
  proved require to == @next_reading
    or (to >= first_slot and index == @steps.size - 1 and @is_unread(to))
  claim never panics
  claim @keeps_sealed(old self)
    and @measure_offsets == old @measure_offsets + [offset]
    and not @is_in_arm()
  claim @depth == old @depth + Int(to < first_slot)
  claim every trial: Trial {
    if @takes(trial) {
      measured = (old self).view(trial)
        .measured((old self).core(trial).get(enemy), op_of(measure), offset, trial.world.log)
      @view(trial) == if to >= first_slot { measured.stored(to) } else { measured }
    }
  }

  :measure(open) = @steps[index] else never
  spec before = open
  longer = with_measurement(open, measure, to)
  @steps[index] = :measure(longer)
  @measure_offsets.push(offset)
  if to == enemy { @measuring = none }
  if to < first_slot {
    @next_reading += 1
    @push(held_in(to))
  }

  prove every trial: Trial {
    if @takes(trial) {
      measured = (old self).view(trial)
        .measured((old self).core(trial).get(enemy), op_of(measure), offset, trial.world.log)
      @view(trial) == if to >= first_slot { measured.stored(to) } else { measured }
    }
  } by {
    measurement_can_join(trial, old @steps, index, before, longer, op_of(measure), to)
    prove trial.world.measure_offsets.get(before.first + before.count) == offset
    result_is_viewed(old self, self, to, trial)
  }
}

inline fn with_measurement(open: Measuring, measure: Measure, to: Writable) -> Measuring {
  proved require open.count < reading_count and u32(open.measures) >> (2 * open.count) == 0
  claim never panics
  claim adds_one(open, result, op_of(measure), to)
    and u32(result.measures) >> (2 * result.count) == 0

  var longer = copy open
  longer.to[open.count] = to
  longer.measures |= u16(Int(measure)) << (2 * open.count)
  longer.count += 1
  longer
}

// Starts again from the first reading, unless some are still needed and there's another to spare.
fn Emitter.free_readings(edit self) {
  proved require @measuring is none and not @is_in_arm()
  claim never panics
  claim @next_reading < first_slot and @measuring is none and not @is_in_arm()
  claim @keeps_sealed(old self)
    and @measure_offsets == old @measure_offsets
    and @depth == old @depth
  claim every trial: Trial {
    if @takes(trial) {
      @view(trial) == (old self).view(trial) and every register: Register {
        if (old self).can_read(register) {
          @core(trial).get(register) == (old self).core(trial).get(register)
        }
      }
    }
  }

  for position in 0..@depth {
    invariant @settles(old self)

    if reads_a_reading(@stack[position]) {
      if @next_reading < first_slot { return }
      @settle(position)
    }
  }

  @next_reading = first_reading
}

inline fn reads_a_reading(formula: Formula) -> Bool {
  formula.reads_any(register => first_reading <= register < first_slot)
}

// Makes a register free to be written, by settling the values that read it.
pub fn Emitter.save_readers(edit self, register: Register) {
  proved require register != zero and (register > zero or max_depth - 1 - register >= @depth)
  claim never panics
  claim @settles(old self) and @is_unread(register)

  for position in 0..@depth {
    invariant @settles(old self)
      and every lower in 0..position { not @stack[lower].reads(register) }

    if @stack[position].reads(register) { @settle(position) }
  }
}

pub fn Emitter.settle_all(edit self) {
  claim never panics
  claim @settles(old self) and @is_settled() and if (old self).is_settled() { self == old self }

  @settle_below(@depth)
}

// Ends the steps for what has come so far, since other paths will share the next one.
pub fn Emitter.seal(edit self) {
  claim never panics
  claim @is_settled() and @sealed == @steps.size and @sealed >= old @sealed and @depth == old @depth
  claim @measure_offsets == old @measure_offsets and @is_in_arm() == (old self).is_in_arm()
  claim every index in 0..old @sealed { @steps.get(index) == (old @steps).get(index) }
  claim if (old self).is_settled() { @steps == old @steps }
  claim every trial: Trial {
    if (old self).takes(trial) { @view(trial) == (old self).view(trial) }
  }

  @settle_all()
  (@measuring, @sealed) = (none, @steps.size)
}

fn Emitter.assign(edit self, to: Writable, formula: Formula) {
  proved require @can_use(formula) and not is_fresh(to, @next_reading)
  claim never panics
  claim @assigns(old self, to, formula)

  if @guard is some(guard) {
    @assign_if(guard, to, formula)
  } else {
    @emit(assignment(to, formula))
  }
}

fn assignment(to: Writable, formula: Formula) -> DraftStep {
  claim every register: Register {
    if touches(result, register) { register == to or formula.has(register) }
  }

  claim every core: Core {
    every world: World {
      if core.stop is none { core.did(result, world) == core.set(to, formula.value(core)) }
    }
  }

  match formula {
    :sum(Sum { first, second, third, constant }) => :assign(to, first, second, third, constant)
    :test(test) =>
      :compare(Comparison { to, test, if_holds: Term { constant: 1 }, otherwise: zero })
  }
}

fn Emitter.assign_if(edit self, guard: Guard, to: Writable, formula: Formula) {
  proved require @guard == guard and @can_use(formula) and not is_fresh(to, @next_reading)
  claim never panics
  claim @assigns(old self, to, formula) and @guard == last_test_held

  @guard = last_test_held

  // An arm often keeps two things, such as a score and its enemy.
  if guard.skipped == 0
      and formula.as_term() is some(value)
      and @last_open_step() is some(:choose(earlier))
      and earlier.value is ShortSum { scaled: Part { register, factor: 1 }, added, constant }
      and added == zero {
    (first, second) =
      (Move { to: earlier.to, value: Term { register, constant } }, Move { to, value })
    @replace_last(:choose_two(earlier.guard, first, second))
    prove every trial: Trial {
      before = (old self).core(trial)
      if @takes(trial) {
        is_assigned(before, guard, @core(trial), @guard, to, formula.value(before))
      }
    }

    return
  }

  value = formula.as_short_sum() else {
    @emit(assignment(wide, formula))
    ShortSum { scaled: Part { register: wide } }
  }

  spec ready = self
  @emit(:choose(Choice { guard, to, value }))
  prove every trial: Trial {
    before = (old self).core(trial)
    if @takes(trial) {
      is_assigned(before, guard, @core(trial), @guard, to, formula.value(before))
    }
  } by {
    choice_assigns(ready.core(trial), Choice { guard, to, value }, trial.world)
  }
}

pub fn Emitter.jump(edit self, exit: DraftExit) {
  claim never panics
  claim @is_like(old self) and @steps.size > @sealed and ends_run(@steps[@steps.size - 1])
  claim every trial: Trial {
    before = (old self).core(trial)
    if @takes(trial) {
      @core(trial) == if before.stop is none { before.left(exit, :running) } else { before }
    }
  }

  if @last_open_step() is some(:assign(to, first, second, third, constant))
      and first == Part { register: to }
      and second.register == zero
      and third.register == zero
      and i16.of(constant) is some(by) {
    return @replace_last(:jump(to, by, exit))
  }

  @emit(:jump(wide, 0, exit))
}

// The last step can't be a measurement.
inline fn Emitter.replace_last(edit self, step: DraftStep) {
  proved require @last_open_step() is some(last) and last is not :measure(_)
  proved require @measuring is none or @can_emit(step)
  claim never panics
  spec kept = (old @steps)[..(old @steps).size - 1]
  claim @is_like(old self)
    and @steps == kept + [step]
    and @stack == old @stack
    and @depth == old @depth
    and @guard == old @guard
  claim every trial: Trial {
    if @takes(trial) {
      @core(trial) == ran(trial, kept).did(step, trial.world)
        and (old self).core(trial) == ran(trial, kept).did((old @steps)[kept.size], trial.world)
    }
  }

  _ = @steps.pop()
  @emit(step)
}

fn Emitter.last_open_step(self) -> DraftStep? {
  if @steps.size > @sealed { @steps[@steps.size - 1] } else { none }
}

// Until `end_arm`, assignments only take effect if the test holds. Other steps may only write
// `spare` in that time.
pub fn Emitter.begin_arm(edit self, test: Test, instructions: u8) {
  proved require not @is_in_arm() and instructions > 0
  proved require test == last_test_failed or @can_push(:test(test))
  claim never panics
  claim @is_in_arm()
    and @keeps_sealed(old self)
    and @measure_offsets == old @measure_offsets
    and @depth == old @depth
  claim every trial: Trial {
    before = (old self).core(trial)
    if @takes(trial) {
      @view(trial)
        == if before.stop is none and not before.passes(test) {
          View {
            mode: :skipping,
            state: views.all_of(before),
            balance: before.balance + instructions,
          }
        } else {
          (old self).view(trial)
        }
    }
  }

  guard = Guard { test, skipped: instructions }
  if Formula.test(test).reads(spare) { @test_now(guard) } else { @guard = guard }
}

// Runs a guard's test, so that later steps only have to look at `held`.
fn Emitter.test_now(edit self, guard: Guard) {
  proved require not is_fresh(guard.test.left, @next_reading)
    and not is_fresh(guard.test.right.register, @next_reading)
  claim never panics
  claim @guard == last_test_held and @stack == old @stack and @depth == old @depth
  claim @keeps_sealed(old self) and @measure_offsets == old @measure_offsets
  claim every trial: Trial {
    if @takes(trial) {
      @view(trial) == view_of((old self).core(trial), @formulas(), guard)
    }
  }

  choice = Choice { guard, to: wide, value: ShortSum { scaled: Part {} } }
  @emit(:choose(choice))
  @guard = last_test_held
  prove every trial: Trial {
    if @takes(trial) {
      @view(trial) == view_of((old self).core(trial), @formulas(), guard)
    }
  } by {
    (before, after) = ((old self).core(trial), @core(trial))
    if before.stop is none { values_are_kept(before, after, -1, 0, @formulas(), -1) }
  }
}

pub fn Emitter.is_in_arm(self) -> Bool { @guard is not none }

// Leaves the arm's test in `held`, even if it assigned nothing.
pub fn Emitter.end_arm(edit self) {
  proved require @is_in_arm()
  claim never panics
  claim not @is_in_arm() and @is_settled() and @depth == old @depth
  claim @keeps_sealed(old self) and @measure_offsets == old @measure_offsets
  claim every trial: Trial {
    (before, core) = ((old self).view(trial), @core(trial))
    if @takes(trial) {
      if before.mode is :skipping {
        core.stop is none
          and core.passes(last_test_failed)
          and views.all_of(core) == before.state
          and core.balance == before.balance
      } else {
        @view(trial) == before and (core.stop is not none or not core.passes(last_test_failed))
      }
    }
  }

  @settle_all()
  spec settled = self
  if @guard is some(guard) and guard.skipped > 0 { @test_now(guard) }
  prove every trial: Trial {
    if @takes(trial) { @view(trial) == settled.view(trial) }
  }

  @guard = none
}

pub fn Emitter.emit(edit self, step: DraftStep) {
  proved require @is_not_measuring() or @can_emit(step)
  claim never panics
  claim @is_like(old self)
    and @steps == old @steps + [step]
    and @stack == old @stack
    and @depth == old @depth
    and @guard == old @guard
  claim every trial: Trial {
    if @takes(trial) {
      @core(trial) == (old self).core(trial).did(step, trial.world)
    }
  }

  if @measuring is some(index)
      and @steps[index] is :measure(open)
      and not step.can_follow(open.enemy) {
    @measuring = none
  }

  @steps.push(step)
}

fn Emitter.settle(edit self, position: Int) {
  proved require 0 <= position < @depth
  claim never panics
  claim @settles(old self) and is_settled_in(@stack, position)

  if @stack[position] == held_in(on_stack(position)) { return }
  if @stack[..position].any(formula => formula.reads(on_stack(position))) {
    @settle_below(position)
  }

  @settle_alone(position)
}

inline fn Emitter.settle_below(edit self, end: Int) {
  proved require 0 <= end <= @depth
  claim never panics
  claim @settles(old self) and every position in 0..end { is_settled_in(@stack, position) }
  claim if (old self).is_settled() { self == old self }

  for position in 0..end {
    invariant @settles(old self) and every lower in 0..position { is_settled_in(@stack, lower) }

    @settle_alone(position)
  }
}

fn Emitter.settle_alone(edit self, position: Int) {
  proved require 0 <= position < @depth
  proved require every lower in 0..position { not @stack[lower].reads(on_stack(position)) }
  claim never panics
  claim @settles(old self) and is_settled_in(@stack, position)
  claim if is_settled_in(old @stack, position) { self == old self }

  own = on_stack(position)
  if @stack[position] == held_in(own) { return }

  @assign(own, @stack[position])
  @stack[position] = held_in(own)
  prove every trial: Trial {
    if @takes(trial) { @view(trial) == (old self).view(trial) }
  } by {
    settling_is_unseen(
      (old self).core(trial),
      old @guard,
      @core(trial),
      @guard,
      (old self).formulas(),
      position,
    )
  }
}
