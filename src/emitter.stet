// Writes steps as late as it can. It keeps a formula for each value on the stack, so a load, a push
// or most arithmetic only changes a formula. A value is *settled* when a step puts it in its own
// register, which is where the interpreter, and the target of a jump, expect it.

import ./formulas { Formula, held_in }
import ./ops { max_depth }
import ./registers { Register, held, on_stack, spare, zero }
import ./steps { Action, Choice, Step, Sum, Test, if_any, if_equal }

// A formula only reads the register of a value below it if that value is settled. So settling from
// the bottom up never overwrites what's still needed.
//
// `sighted` and `sighted_at` are a sighting that the next step has to start with. `guard` is set
// in a conditional arm.
pub type Emitter {
  pub readonly steps: List<Step>,
  pub readonly depth: Int = 0,
  stack: [Formula; max_depth] = [held_in(zero); max_depth],
  sighted: Register = zero,
  sighted_at: u16 = 0,
  guard: Guard? = none,
}

// When the next assignment takes effect, and how many instructions are skipped if it doesn't.
data Guard { test: Test, skipped: u8 = 0 }

const always = Test { passes: if_any }

pub const last_test_failed = Test { left: held, passes: if_equal }

pub fn Emitter.new(expected_steps: Size) -> Emitter {
  var steps = List<Step>()
  steps.reserve(expected_steps)
  Emitter { steps }
}

// Starts again with this many values, all settled.
pub fn Emitter.restart(edit self, depth: Int) {
  @depth = depth
  for position in 0..depth { @stack[position] = held_in(on_stack(position)) }
}

pub inline fn Emitter.push(edit self, formula: Formula) {
  @stack[@depth] = formula
  @depth += 1
}

pub inline fn Emitter.drop(edit self, count: Int) { @depth -= count }

// Pops a value in some form. If it has no such form, it's settled first.
pub inline fn Emitter.pop<T: Plain>(edit self, form: fn(Formula) -> T?) -> T {
  if form(@stack[@depth - 1]) is none { @settle(@depth - 1) }
  @depth -= 1
  form(@stack[@depth]) else panic("a register has every form")
}

// Pops two values if they have some form together. The one on top is the second argument.
pub inline fn Emitter.try_pop_two<T: Plain>(edit self, form: fn(Formula, Formula) -> T?) -> T? {
  found = try form(@stack[@depth - 2], @stack[@depth - 1])
  @depth -= 2
  found
}

// The same, but it settles as few of them as it takes to give them that form.
pub inline fn Emitter.pop_two<T: Plain>(edit self, form: fn(Formula, Formula) -> T?) -> T {
  for attempt in 0..3 {
    if @try_pop_two(form) is some(found) { return found }

    lower = @stack[@depth - 2]
    is_lower_simple = lower.as_register() is not none or lower.as_constant() is not none
    if attempt > 0 or not is_lower_simple { @settle(@depth - 2) }
    if attempt > 0 or is_lower_simple { @settle(@depth - 1) }
  }

  panic("two registers have every form")
}

// Pushes a copy of a value. Only a constant, or a register that isn't the stack's, is copied as it
// is.
pub fn Emitter.push_copy(edit self, position: Int) {
  formula = @stack[position]
  if not (formula.as_term() is some(term) and term.register >= zero) { @settle(position) }
  @push(@stack[position])
}

pub fn Emitter.swap(edit self) {
  (lower, upper) = (@depth - 2, @depth - 1)

  // The lower value can't move up if it reads its own register, so it waits in a spare one.
  if @stack[lower].reads(on_stack(lower)) or @stack[upper].reads(on_stack(lower)) {
    @settle(lower)
    if @stack[upper].reads(on_stack(lower)) { @settle(upper) }
    @save_readers(spare)
    @assign(spare, held_in(on_stack(lower)))
    @stack[lower] = held_in(spare)
  }

  @stack.swap(lower, upper)
}

// Has the next step start by sighting an enemy, and so change three registers.
pub fn Emitter.sight(edit self, enemy: Register, offset: Int) {
  for position in 0..@depth {
    formula = @stack[position]
    if formula.reads(registers.health)
        or formula.reads(registers.distance)
        or formula.reads(registers.speed) {
      @settle(position)
    }
  }

  @finish_sighting()
  (@sighted, @sighted_at) = (enemy, u16(offset))
}

// Makes a register free to be written, by settling the values that read it.
pub fn Emitter.save_readers(edit self, register: Register) {
  for position in 0..@depth {
    if @stack[position].reads(register) { @settle(position) }
  }
}

pub fn Emitter.settle_all(edit self) {
  for position in 0..@depth { @settle_alone(position) }
}

// Makes sure that a sighting isn't left waiting for a step that other paths share.
pub fn Emitter.finish_sighting(edit self) {
  if @sighted != zero { @assign(zero, held_in(zero)) }
}

pub fn Emitter.assign(edit self, to: Register, formula: Formula) {
  choice = match formula {
    :test(test) => Choice { to, test, value: Sum { constant: 1 } }
    :sum(value) => if @guard is some(Guard { test, skipped }) {
      @guard = Guard { test: last_test_failed.inverted() }
      Choice { to, otherwise: to, skipped, test, value }
    } else {
      Choice { to, test: always, value }
    }
  }

  @emit(:choose(choice))
}

// Until `end_arm`, assignments only take effect if the test holds. No formula may be a test in that
// time, and other steps may only write `spare`. The stack has to be settled.
pub fn Emitter.begin_arm(edit self, test: Test, instructions: u8) {
  @guard = Guard { test, skipped: instructions }
  if Formula.test(test).reads(spare) { @assign(zero, held_in(zero)) }
}

pub fn Emitter.is_in_arm(self) -> Bool { @guard is not none }

// Leaves the arm's test in `held`, even if it assigned nothing.
pub fn Emitter.end_arm(edit self) {
  @settle_all()
  if @guard is some(guard) and guard.skipped > 0 { @assign(zero, held_in(zero)) }
  @guard = none
}

pub inline fn Emitter.emit(edit self, action: Action) {
  @steps.push(Step { sighted: replace(edit @sighted, zero), offset: @sighted_at, action })
}

fn Emitter.settle(edit self, position: Int) {
  if @stack[position] == held_in(on_stack(position)) { return }
  if @stack[..position].any(formula => formula.reads(on_stack(position))) {
    for lower in 0..position { @settle_alone(lower) }
  }

  @settle_alone(position)
}

fn Emitter.settle_alone(edit self, position: Int) {
  own = on_stack(position)
  if @stack[position] != held_in(own) { @assign(own, replace(edit @stack[position], held_in(own))) }
}
