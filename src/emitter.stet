// Writes steps as late as it can. It keeps a formula for each value on the stack, so a load, a push
// or most arithmetic only changes a formula. A value is *settled* when a step puts it in its own
// register, which is where the interpreter, and the target of a jump, expect it.

import ./formulas { Formula, Sum, held_in }
import ./ops { max_depth }
import ./registers {
  Register, Writable, first_reading, first_slot, held, on_stack, spare, wide, zero,
}
import ./steps {
  Choice, Comparison, Exit, Guard, Measure, Measuring, Move, Part, ShortSum, Step, Term, Test,
  if_equal,
}

// A formula only reads the register of a value below it if that value is settled. So settling from
// the bottom up never overwrites what's still needed.
//
// `measuring` is the index of a step that may take on later measurements of its enemy. In a
// conditional arm, `guard` is for the next assignment. The steps before `sealed` can't be merged
// with a later one. `measure_offsets` has the offset of each instruction that measures, in order.
pub type Emitter {
  pub readonly steps: List<Step>,
  pub readonly measure_offsets: List<u16>,
  pub readonly depth: Int = 0,
  stack: [Formula; max_depth] = [held_in(zero); max_depth],
  measuring: Size? = none,
  next_reading: Register = first_reading,
  guard: Guard? = none,
  sealed: Size = 0,
}

// The program is left to the interpreter.
pub data Untranslatable {}

pub const last_test_failed = Test { left: held, passes: if_equal }

pub fn Emitter.new(expected_steps: Size) -> Emitter {
  var steps = List<Step>(), measure_offsets = List<u16>()
  steps.reserve(expected_steps)
  measure_offsets.reserve(expected_steps / 4)
  Emitter { steps, measure_offsets }
}

// Starts again with this many values, all settled.
pub fn Emitter.restart(edit self, depth: Int) {
  @depth = depth
  for position in 0..depth { @stack[position] = held_in(on_stack(position)) }
}

pub inline fn Emitter.push(edit self, formula: Formula) {
  @stack[@depth] = formula
  @depth += 1
}

pub inline fn Emitter.drop(edit self, count: Int) { @depth -= count }

// Pops a value in some form. If it has no such form, it's settled first.
pub inline fn Emitter.pop<T: Plain>(edit self, form: fn(Formula) -> T?) -> T {
  if form(@stack[@depth - 1]) is none { @settle(@depth - 1) }
  @depth -= 1
  form(@stack[@depth]) else panic("a register has every form")
}

// Pops two values if they have some form together. The one on top is the second argument.
pub inline fn Emitter.try_pop_two<T: Plain>(edit self, form: fn(Formula, Formula) -> T?) -> T? {
  found = try form(@stack[@depth - 2], @stack[@depth - 1])
  @depth -= 2
  found
}

// The same, but it settles as few of them as it takes to give them that form.
pub inline fn Emitter.pop_two<T: Plain>(edit self, form: fn(Formula, Formula) -> T?) -> T {
  for attempt in 0..3 {
    if @try_pop_two(form) is some(found) { return found }

    lower = @stack[@depth - 2]
    is_lower_simple =
      lower.as_term() is some(term) and (term.register == zero or term.constant == 0)
    if attempt > 0 or not is_lower_simple { @settle(@depth - 2) }
    if attempt > 0 or is_lower_simple { @settle(@depth - 1) }
  }

  panic("two registers have every form")
}

// Pushes a copy of a value. Only a constant, or a register that isn't the stack's, is copied as it
// is.
pub fn Emitter.push_copy(edit self, position: Int) {
  formula = @stack[position]
  if not (formula.as_term() is some(term) and term.register >= zero) { @settle(position) }
  @push(@stack[position])
}

pub fn Emitter.swap(edit self) {
  (lower, upper) = (@depth - 2, @depth - 1)

  // The lower value can't move up if it reads its own register, so it waits in a spare one.
  if @stack[lower].reads(on_stack(lower)) or @stack[upper].reads(on_stack(lower)) {
    @settle(lower)
    if @stack[upper].reads(on_stack(lower)) { @settle(upper) }
    @save_readers(spare)
    @assign(spare, held_in(on_stack(lower)))
    @stack[lower] = held_in(spare)
  }

  @stack.swap(lower, upper)
}

// Pushes a measurement of an enemy. It joins an earlier step if nothing since then could be seen
// from outside. If it's about to be stored, it may go straight to that slot.
pub fn Emitter.measure(edit self, enemy: Register, measure: Measure, offset: u16, slot: Writable?) {
  first = u16.of(@measure_offsets.size) else fail Untranslatable {}
  var index = @steps.size, step = Measuring { enemy, first }
  if @measuring is some(earlier)
      and @steps[earlier] is :measure(open)
      and open.enemy == enemy
      and open.count < registers.reading_count
      and @next_reading < first_slot {
    (index, step) = (earlier, open)
  } else {
    @free_readings()
    index = @steps.size
    @steps.push(:measure(step))
  }

  var to = @next_reading
  if slot is some(stored)
      and index == @steps.size - 1
      and not @stack[..@depth].any(formula => formula.reads(stored)) {
    to = stored
  } else {
    @next_reading += 1
  }

  step.to[step.count] = to
  step.measures |= u16(Int(measure)) << (2 * step.count)
  step.count += 1
  @steps[index] = :measure(step)
  @measure_offsets.push(offset)
  @measuring = if to == enemy { none } else { index }
  @push(held_in(to))
}

// Starts again from the first reading, unless some are still needed and there's another to spare.
fn Emitter.free_readings(edit self) {
  for position in 0..@depth {
    if @stack[position].reads_any(register => first_reading <= register < first_slot) {
      if @next_reading < first_slot { return }
      @settle(position)
    }
  }

  @next_reading = first_reading
}

// Makes a register free to be written, by settling the values that read it.
pub fn Emitter.save_readers(edit self, register: Register) {
  for position in 0..@depth {
    if @stack[position].reads(register) { @settle(position) }
  }
}

pub fn Emitter.settle_all(edit self) {
  for position in 0..@depth { @settle_alone(position) }
}

// Ends the steps for what has come so far, since other paths will share the next one.
pub fn Emitter.seal(edit self) {
  @settle_all()
  (@measuring, @sealed) = (none, @steps.size)
}

pub fn Emitter.assign(edit self, to: Writable, formula: Formula) {
  if @guard is some(guard) {
    @assign_if(guard, to, formula)
  } else {
    @emit(assignment(to, formula))
  }
}

fn assignment(to: Writable, formula: Formula) -> Step {
  match formula {
    :sum(Sum { first, second, third, constant }) => :assign(to, first, second, third, constant)
    :test(test) =>
      :compare(Comparison { to, test, if_holds: Term { constant: 1 }, otherwise: zero })
  }
}

fn Emitter.assign_if(edit self, guard: Guard, to: Writable, formula: Formula) {
  @guard = Guard { test: last_test_failed.inverted() }

  // An arm often keeps two things, such as a score and its enemy.
  if guard.skipped == 0
      and formula.as_term() is some(value)
      and @last_open_step() is some(:choose(earlier))
      and earlier.value is ShortSum { scaled: Part { register, factor: 1 }, added, constant }
      and added == zero {
    first = Move { to: earlier.to, value: Term { register, constant } }
    _ = @steps.pop()
    return @emit(:choose_two(earlier.guard, first, Move { to, value }))
  }

  value = formula.as_short_sum() else {
    @emit(assignment(wide, formula))
    ShortSum { scaled: Part { register: wide } }
  }

  @emit(:choose(Choice { guard, to, value }))
}

// The stack has to be settled.
pub fn Emitter.jump(edit self, exit: Exit) {
  if @last_open_step() is some(:assign(to, first, second, third, constant))
      and first == Part { register: to }
      and second.register == zero
      and third.register == zero
      and i16.of(constant) is some(by) {
    _ = @steps.pop()
    return @emit(:jump(to, by, exit))
  }

  @emit(:jump(wide, 0, exit))
}

fn Emitter.last_open_step(self) -> Step? {
  if @steps.size > @sealed { @steps[@steps.size - 1] } else { none }
}

// Until `end_arm`, assignments only take effect if the test holds. No formula may be a test in that
// time, and other steps may only write `spare`. The stack has to be settled.
pub fn Emitter.begin_arm(edit self, test: Test, instructions: u8) {
  @guard = Guard { test, skipped: instructions }
  if Formula.test(test).reads(spare) { @assign(wide, held_in(zero)) }
}

pub fn Emitter.is_in_arm(self) -> Bool { @guard is not none }

// Leaves the arm's test in `held`, even if it assigned nothing.
pub fn Emitter.end_arm(edit self) {
  @settle_all()
  if @guard is some(guard) and guard.skipped > 0 { @assign(wide, held_in(zero)) }
  @guard = none
}

pub fn Emitter.emit(edit self, step: Step) {
  if @measuring is some(index)
      and @steps[index] is :measure(open)
      and not step.can_follow(open.enemy) {
    @measuring = none
  }

  @steps.push(step)
}

fn Emitter.settle(edit self, position: Int) {
  if @stack[position] == held_in(on_stack(position)) { return }
  if @stack[..position].any(formula => formula.reads(on_stack(position))) {
    for lower in 0..position { @settle_alone(lower) }
  }

  @settle_alone(position)
}

fn Emitter.settle_alone(edit self, position: Int) {
  own = on_stack(position)
  if @stack[position] != held_in(own) { @assign(own, replace(edit @stack[position], held_in(own))) }
}
