// What each step does. Only proofs use this. The runner is proved to do it, and the translator to
// write steps with which it does what the program does.

import ../ops { Op }
import ../running/questions { Exchange }
import ../running/registers { Register, Registers, Writable, held, zero }
import ../running/steps {
  DraftExit, Exit, Guard, Measuring, Operation, Part, ShortSum, Step, Term, Test,
}
import ../spec/tagged { Status, is_position, quotient_of, reading_of, remainder_of, wrapped }

// What the steps read, besides the registers.
pub spec data World { log: List<Exchange>, measure_offsets: List<u16> }

// A run of steps leaves by an exit, and the tick may go on from there, or else it's over and the
// program has to start again.
pub spec type Stop = left(AnyExit, Status) | over(Status)

// A step does the same whether or not it has been linked, so this model takes both kinds of exit.
pub type AnyExit = draft(DraftExit) | linked(Exit)

pub trait Leaving { any_exit(self) -> AnyExit }

pub DraftExit is Leaving {
  fn any_exit(self) -> AnyExit { :draft(self) }
}

pub Exit is Leaving {
  fn any_exit(self) -> AnyExit { :linked(self) }
}

// This keeps each value within 64 bits, which a spec type's own array wouldn't.
pub data Bank { values: Registers }

// A runner between two steps. `balance` is the fuel that hasn't been paid out.
pub spec data Core { bank: Bank, asked: Int, balance: Int, stop: Stop? = none }

// Runs the steps from the index `from`, until one stops or there are no more.
pub spec fn Core.ran<Way: Plain + Leaving>(
  self,
  steps: [Step<Way>],
  from: Int,
  world: World,
) -> Core {
  claim if @stop is not none { result == self }

  if steps.size <= max(from, 0) { return self }
  @ran(steps[..steps.size - 1], from, world).did(steps[steps.size - 1], world)
}

pub spec fn Core.did<Way: Plain + Leaving>(self, step: Step<Way>, world: World) -> Core {
  opaque

  claim if @stop is not none { result == self }

  if @stop is not none { return self }
  match step {
    :assign(to, first, second, third, constant) =>
      @set(to, wrapped(@part(first) + @part(second) + @part(third) + constant))
    :compare(it) =>
      @set(it.to, if @passes(it.test) { @term(it.if_holds) } else { @get(it.otherwise) })
    :choose(it) => {
      tested = @tested(it.guard)
      if @passes(it.guard.test) { tested.set(it.to, tested.short_sum(it.value)) } else { tested }
    }
    :choose_two(guard, first, second) => {
      tested = @tested(guard)
      moved = tested.set(first.to, tested.term(first.value))
      if @passes(guard.test) { moved.set(second.to, moved.term(second.value)) } else { tested }
    }
    :multiply(it) => @set(it.to, wrapped(@short_sum(it.value) * @term(it.by)))
    :divide(it) | :remainder(it) if @term(it.by) == 0 =>
      @ended(:faulted(it.offset, :divided_by_zero))
    :divide(it) => @set(it.to, quotient_of(@short_sum(it.value), @term(it.by)))
    :remainder(it) => @set(it.to, remainder_of(@short_sum(it.value), @term(it.by)))
    :measure(it) => @measured(it, @get(it.enemy), it.count, world)
    :is_present(to, at) => match world.log.get(@asked) {
      some(:sight(enemy, seen)) if enemy.id == @get(at) =>
        @answered().set(to, Int(seen is not none))
      else => @ended(:off_script)
    }
    :is_loaded(to) => match world.log.get(@asked) {
      some(:is_loaded(answer)) => @answered().set(to, Int(answer))
      else => @ended(:off_script)
    }
    :branch(test, exit) => if @passes(test) { @left(exit, :running) } else { self }
    :scan(_, position, exit) if not is_position(@term(position)) => @left(exit, :running)
    :scan(to, position, exit) => match world.log.get(@asked) {
      some(:enemy_at(at, found)) if at == @term(position) => if found is some(enemy) {
        @answered().set(to, enemy.id)
      } else {
        @answered().left(exit, :running)
      }
      else => @ended(:off_script)
    }
    :jump(counter, by, exit) => @set(counter, wrapped(@get(counter) + by)).left(exit, :running)
    :fire(at, offset, exit) => match world.log.get(@asked) {
      some(:sight(enemy, seen)) if enemy.id == @get(at) => if seen is none {
        @answered().ended(:faulted(offset, :enemy_vanished))
      } else {
        @answered().left(exit, :fired(enemy))
      }
      else => @ended(:off_script)
    }
    :wait(exit) => @left(exit, :waited)
    :halt => @ended(:halted)
  }
}

// Takes the first `count` measurements of a step.
pub spec fn Core.measured(self, step: Measuring, id: Int, count: Int, world: World) -> Core {
  if not 0 < count <= step.to.size { return self }

  last = count - 1
  @measured(step, id, last, world)
    .measured_once(id, measure_at(step.measures, last), step.to[last], step.first + last, world)
}

pub spec fn Core.measured_once(
  self,
  id: Int,
  op: Op,
  to: Writable,
  number: Int,
  world: World,
) -> Core {
  if @stop is not none { return self }

  match world.log.get(@asked) {
    some(:sight(enemy, found)) if enemy.id == id => if found is some(seen) {
      @answered().set(to, reading_of(seen, op))
    } else if world.measure_offsets.get(number) is some(offset) {
      @answered().ended(:faulted(offset, :enemy_vanished))
    } else {
      @ended(:unsafe)
    }
    else => @ended(:off_script)
  }
}

pub spec fn measure_at(measures: u16, position: Int) -> Op {
  if not 0 <= position < 8 { return :health }
  bits = measures >> (2 * position)
  if bits & 1 != 0 { :distance } else if bits & 2 != 0 { :speed } else { :health }
}

pub spec fn Core.get(self, register: Register) -> Int {
  if register == zero { 0 } else { @bank.values[register] }
}

pub spec fn Core.part(self, part: Part) -> Int { @get(part.register) * part.factor }

pub spec fn Core.term(self, term: Term) -> Int { wrapped(@get(term.register) + term.constant) }

pub spec fn Core.short_sum(self, sum: ShortSum) -> Int {
  wrapped(@part(sum.scaled) + @get(sum.added) + sum.constant)
}

pub spec fn Core.passes(self, test: Test) -> Bool {
  is_in_order(@get(test.left), test.passes, @term(test.right))
}

pub spec fn is_in_order(left: Int, orders: u8, right: Int) -> Bool {
  if left < right {
    orders is 1 | 3 | 5 | 7
  } else if left == right {
    orders is 2 | 3 | 6 | 7
  } else {
    orders >= 4
  }
}

pub spec fn Core.set(self, register: Register, value: Int) -> Core {
  Core { ..self, bank: Bank { values: @bank.values.with_item_at(register, value) } }
}

pub spec fn Core.tested(self, guard: Guard) -> Core {
  holds = @passes(guard.test)
  Core { ..@set(held, Int(holds)), balance: @balance + if holds { 0 } else { guard.skipped } }
}

pub spec fn Core.answered(self) -> Core { Core { ..self, asked: @asked + 1 } }

pub spec fn Core.left<Way: Plain + Leaving>(self, exit: Way, status: Status) -> Core {
  Core { ..self, stop: :left(exit.any_exit(), status) }
}

pub spec fn Core.ended(self, status: Status) -> Core {
  Core { bank: Bank { values: registers.new() }, asked: @asked, balance: 0, stop: :over(status) }
}

// The first step can be taken by itself.
pub proof fn first_step_runs<Way: Plain + Leaving>(
  core: Core,
  steps: [Step<Way>],
  from: Int,
  world: World,
) {
  require 0 <= from < steps.size
  claim core.ran(steps, from, world) == core.did(steps[from], world).ran(steps, from + 1, world)
  decreases steps.size

  if from + 1 < steps.size { first_step_runs(core, steps[..steps.size - 1], from, world) }
}

pub proof fn stopped_measuring_stays(
  core: Core,
  step: Measuring,
  id: Int,
  done: Int,
  count: Int,
  world: World,
) {
  require 0 <= done <= count <= step.to.size, core.measured(step, id, done, world).stop is not none
  claim core.measured(step, id, count, world) == core.measured(step, id, done, world)
}
