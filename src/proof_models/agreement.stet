// When a trial of the translator's steps *agrees* with the program: its view is just the state that
// the program is in after as many instructions as the trial has paid for.

import ../ops { Op }
import ../running/questions { Exchange }
import ../running/registers { first_slot }
import ../spec/encoding { end_of, op_at, operand_at }
import ../spec/safety
import ../spec/tagged { wrapped }
import ./untagged { State }
import ./views { Trial, View, over_view }

// `here` is the offset of the next instruction, and `passed` counts those that were translated.
pub spec fn agrees(trial: Trial, view: View, bytes: [u8], here: Int, passed: Int) -> Bool {
  opaque

  claim if result { view.mode is not :skipping and passed >= trial.passed }

  refunded = view.balance - trial.core.balance
  passed >= trial.passed and match view.mode {
    :going => {
      count = passed - trial.passed - refunded
      refunded >= 0
        and count >= min(1, passed - trial.passed)
        and view.state.status is :running
        and state_after(trial, bytes, count) == State { ..view.state, offset: here }
    }
    :left => {
      count = view.passed - trial.passed - refunded
      refunded >= 0
        and count >= 1
        and view.passed <= passed
        and state_after(trial, bytes, count) == view.state
    }
    :over => view.state.status is not (:running | :unsafe)
      and state_after(trial, bytes, passed - trial.passed) == view.state
    :skipping => false
  }
}

pub spec fn state_after(trial: Trial, bytes: [u8], count: Int) -> State {
  trial.start.after(bytes, count, trial.world.log)
}

// The view after an instruction that isn't a conditional jump. `passed` counts it.
pub spec fn performed(
  view: View,
  op: Op,
  operand: Int,
  offset: Int,
  passed: Int,
  log: [Exchange],
) -> View {
  if not view.is_going() { return view }

  (a, b, asked) = (view.below_top(1), view.below_top(0), view.state.asked)
  match op {
    :drop => view.dropped(1)
    :duplicate => view.pushed(b)
    :swap => view.dropped(2).pushed(b).pushed(a)
    :over => view.pushed(a)
    :load => view.pushed(view.state.slots.get(operand) else 0)
    :store => view.stored(first_slot + operand)
    :push => view.pushed(operand)
    :push_true | :push_false => view.pushed(Int(op is :push_true))
    :divide | :remainder if b == 0 => over_view(asked, :faulted(offset, :divided_by_zero))
    :invert => view.dropped(1).pushed(Int(b == 0))
    :jump => view.left(operand, :running, passed)
    :scan => scanned(view.dropped(1), b, operand, passed, log)
    :is_present | :fire => match log.get(asked) {
      some(:sight(enemy, seen)) if enemy.id == b => {
        on = view.dropped(1).having_asked(asked + 1)
        if op is :is_present {
          on.pushed(Int(seen is not none))
        } else if seen is none {
          over_view(asked + 1, :faulted(offset, :enemy_vanished))
        } else {
          on.left(offset + 1, :fired(enemy), passed)
        }
      }
      else => over_view(asked, :off_script)
    }
    :health | :distance | :speed => view.dropped(1).measured(b, op, offset, log)
    :is_loaded => match log.get(asked) {
      some(:is_loaded(answer)) => view.having_asked(asked + 1).pushed(Int(answer))
      else => over_view(asked, :off_script)
    }
    :wait => view.left(offset + 1, :waited, passed)
    :halt => over_view(asked, :halted)
    else => view.dropped(2).pushed(combined(op, a, b))
  }
}

pub spec fn combined(op: Op, a: Int, b: Int) -> Int {
  match op {
    :add => wrapped(a + b)
    :subtract => wrapped(a - b)
    :multiply => wrapped(a * b)
    :divide => tagged.quotient_of(a, b)
    :remainder => tagged.remainder_of(a, b)
    :less => Int(a < b)
    :both => if b != 0 { a } else { 0 }
    :either => if b != 0 { 1 } else { a }
    else => Int(a == b)
  }
}

pub spec fn scanned(view: View, position: Int, target: Int, passed: Int, log: [Exchange]) -> View {
  if not tagged.is_position(position) { return view.left(target, :running, passed) }

  answered = view.having_asked(view.state.asked + 1)
  match log.get(view.state.asked) {
    some(:enemy_at(at, found)) if at == position => if found is some(enemy) {
      answered.pushed(enemy.id)
    } else {
      answered.left(target, :running, passed)
    }
    else => over_view(view.state.asked, :off_script)
  }
}

// Whether a view has all that an instruction works on.
pub spec fn suits(view: View, op: Op, operand: Int) -> Bool {
  if view.is_going() {
    view.state.stack.size >= safety.taken_by(op)
      and if encoding.has_slot(op) { 0 <= operand < view.state.slots.size }
  } else {
    true
  }
}

pub spec fn performed_at(
  view: View,
  bytes: [u8],
  offset: Int,
  passed: Int,
  log: [Exchange],
) -> View {
  performed(view, op_at(bytes, offset), operand_at(bytes, offset), offset, passed, log)
}

pub spec fn is_conditional(op: Op) -> Bool { op is :jump_if | :jump_unless }

// Once a trial has stopped, it makes no difference what else is translated.
pub proof fn stopped_trial_agrees(
  trial: Trial,
  view: View,
  bytes: [u8],
  here: Int,
  passed: Int,
  there: Int,
  later: Int,
) {
  require view.has_stopped(), agrees(trial, view, bytes, here, passed), passed <= later
  claim agrees(trial, view, bytes, there, later)

  if view.mode is :over {
    untagged.ended_run_stays(
      trial.start,
      bytes,
      passed - trial.passed,
      later - trial.passed,
      trial.world.log,
    )
  }
}

pub proof fn instruction_agrees(trial: Trial, view: View, bytes: [u8], here: Int, passed: Int) {
  require agrees(trial, view, bytes, here, passed), not is_conditional(op_at(bytes, here))
  require suits(view, op_at(bytes, here), operand_at(bytes, here))

  spec next = performed_at(view, bytes, here, passed + 1, trial.world.log)
  claim agrees(trial, next, bytes, end_of(bytes, here), passed + 1)

  if view.has_stopped() { return }

  (op, log) = (op_at(bytes, here), trial.world.log)
  count = passed - trial.passed - (view.balance - trial.core.balance) + 1
  (from, to) = (State { ..view.state, offset: here }, state_after(trial, bytes, count))
  view_is_performed(view, op, operand_at(bytes, here), here, end_of(bytes, here), passed + 1, log)
  if to.status is not :running {
    untagged.ended_run_stays(trial.start, bytes, count, passed + 1 - trial.passed, log)
  }
}

proof fn view_is_performed(
  view: View,
  op: Op,
  operand: Int,
  offset: Int,
  end: Int,
  passed: Int,
  log: [Exchange],
) {
  require view.is_going(),
    view.state.status is :running,
    not is_conditional(op),
    suits(view, op, operand)
  require if op is :fire | :wait { end == offset + 1 }

  spec (to, next) = (
    State { ..view.state, offset }.performed(op, operand, end, log),
    performed(view, op, operand, offset, passed, log),
  )
  claim match next.mode {
    :going => next.balance == view.balance
      and to.status is :running
      and to == State { ..next.state, offset: end }
    :left => next.balance == view.balance and next.passed == passed and to == next.state
    :over => to.status is not (:running | :unsafe) and to == next.state
    :skipping => false
  }

  unfold State { ..view.state, offset }.performed(op, operand, end, log)
  cases op
}

// Following a jump without leaving the run, as the steps do for a conditional arm.
pub proof fn jump_agrees(trial: Trial, view: View, bytes: [u8], here: Int, passed: Int) {
  spec op = op_at(bytes, here)

  require agrees(trial, view, bytes, here, passed), op is :jump | :jump_if | :jump_unless

  spec is_taken = op is :jump or (view.below_top(0) != 0) == (op is :jump_if)
  spec there = if is_taken { operand_at(bytes, here) } else { end_of(bytes, here) }
  claim agrees(trial, if op is :jump { view } else { view.dropped(1) }, bytes, there, passed + 1)
}

pub proof fn leaving_agrees(
  trial: Trial,
  view: View,
  bytes: [u8],
  here: Int,
  passed: Int,
  there: Int,
) {
  require agrees(trial, view, bytes, here, passed), passed > trial.passed
  claim agrees(trial, view.left(here, :running, passed), bytes, there, passed)
}

// An arm that's skipped is counted, and then given back.
pub proof fn skipping_agrees(
  trial: Trial,
  view: View,
  bytes: [u8],
  here: Int,
  passed: Int,
  skipped: Int,
) {
  require agrees(trial, view, bytes, here, passed),
    view.is_going(),
    passed > trial.passed,
    skipped >= 0
  claim agrees(
    trial,
    View { ..view, balance: view.balance + skipped },
    bytes,
    here,
    passed + skipped,
  )
}
