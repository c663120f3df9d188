// The checked interpreter of tagged.stet, with its tags and checks taken out. Only proofs use it.
// The code that runs a program is proved to do what this does, whatever the types are, and this is
// proved to do what that one does with an acceptable program.

import ../ops { Op, slot_count }
import ../running/questions { Exchange }
import ../spec/encoding { end_of, op_at, operand_at }
import ../spec/safety { taken_by }
import ../spec/tagged {
  Checked, Status, Value, is_position, quotient_of, reading_of, remainder_of, wrapped,
}

pub spec data State { offset: Int, stack: List<Int>, slots: List<Int>, asked: Int, status: Status }

// Once a program has to start again, nothing that it held matters.
pub spec fn over(asked: Int, status: Status) -> State {
  State { offset: 0, stack: [], slots: [], asked, status }
}

pub spec fn State.ticked(self, bytes: [u8], fuel: Int, log: [Exchange]) -> State {
  end = @after(bytes, fuel, log)
  if end.status is :running { over(end.asked, :faulted(end.offset, :out_of_fuel)) } else { end }
}

pub spec fn State.after(self, bytes: [u8], count: Int, log: [Exchange]) -> State {
  if count <= 0 { self } else { @after(bytes, count - 1, log).stepped(bytes, log) }
}

pub spec fn State.stepped(self, bytes: [u8], log: [Exchange]) -> State {
  if @status is not :running { return self }
  @performed(op_at(bytes, @offset), operand_at(bytes, @offset), end_of(bytes, @offset), log)
}

pub spec fn State.performed(self, op: Op, operand: Int, end: Int, log: [Exchange]) -> State {
  opaque
  (a, b) = (@below_top(1), @below_top(0))
  on = State { ..self, offset: end, stack: @stack[..max(@stack.size - taken_by(op), 0)] }
  jumped = State { ..on, offset: operand }
  match op {
    :drop => on
    :duplicate => on.pushed(b).pushed(b)
    :swap => on.pushed(b).pushed(a)
    :over => on.pushed(a).pushed(b).pushed(a)
    :load => on.pushed(@slots.get(operand) else 0)
    :store => if 0 <= operand < @slots.size {
      State { ..on, slots: @slots.with_item_at(operand, b) }
    } else {
      on
    }
    :push => on.pushed(operand)
    :push_true => on.pushed(1)
    :push_false => on.pushed(0)
    :add => on.pushed(wrapped(a + b))
    :subtract => on.pushed(wrapped(a - b))
    :multiply => on.pushed(wrapped(a * b))
    :divide | :remainder if b == 0 => over(@asked, :faulted(@offset, :divided_by_zero))
    :divide => on.pushed(quotient_of(a, b))
    :remainder => on.pushed(remainder_of(a, b))
    :less => on.pushed(Int(a < b))
    :equal | :same_enemy => on.pushed(Int(a == b))
    :invert => on.pushed(Int(b == 0))
    :both => on.pushed(if b != 0 { a } else { 0 })
    :either => on.pushed(if b != 0 { 1 } else { a })
    :jump => jumped
    :jump_if => if b != 0 { jumped } else { on }
    :jump_unless => if b != 0 { on } else { jumped }
    :scan if not is_position(b) => jumped
    :scan => match log.get(@asked) {
      some(:enemy_at(position, found)) if position == b => if found is some(enemy) {
        on.answered().pushed(enemy.id)
      } else {
        jumped.answered()
      }
      else => over(@asked, :off_script)
    }
    :is_present | :health | :distance | :speed | :fire => match log.get(@asked) {
      some(:sight(enemy, found)) if enemy.id == b => match found {
        _ if op is :is_present => on.answered().pushed(Int(found is not none))
        none => over(@asked + 1, :faulted(@offset, :enemy_vanished))
        some(_) if op is :fire => State { ..on.answered(), status: :fired(enemy) }
        some(seen) => on.answered().pushed(reading_of(seen, op))
      }
      else => over(@asked, :off_script)
    }
    :is_loaded => match log.get(@asked) {
      some(:is_loaded(answer)) => on.answered().pushed(Int(answer))
      else => over(@asked, :off_script)
    }
    :wait => State { ..on, status: :waited }
    :halt => over(@asked, :halted)
  }
}

pub spec fn State.answered(self) -> State { State { ..self, asked: @asked + 1 } }

pub spec fn State.pushed(self, value: Int) -> State { State { ..self, stack: @stack + [value] } }

pub spec fn State.below_top(self, count: Int) -> Int { @stack.get(@stack.size - 1 - count) else 0 }

pub proof fn runs_join(from: State, bytes: [u8], first: Int, more: Int, log: [Exchange]) {
  require first >= 0, more >= 0
  claim from.after(bytes, first, log).after(bytes, more, log)
    == from.after(bytes, first + more, log)
  claim if from.status is not :running { from.after(bytes, more, log) == from }
  decreases more

  if more > 0 { runs_join(from, bytes, first, more - 1, log) }
}

pub proof fn ended_run_stays(from: State, bytes: [u8], count: Int, later: Int, log: [Exchange]) {
  require count <= later, from.after(bytes, count, log).status is not :running
  claim from.after(bytes, later, log) == from.after(bytes, count, log)
  decreases later - count

  if count < later { ended_run_stays(from, bytes, count, later - 1, log) }
}

pub spec fn untag(value: Value) -> Int {
  match value {
    :number(number) => number
    :truth(truth) => Int(truth)
    :enemy(enemy) => enemy.id
  }
}

// Whether this has the checked interpreter's values, without their tags.
pub spec fn State.stands_for(self, checked: Checked) -> Bool {
  @offset == checked.offset
    and @asked == checked.asked
    and @status == checked.status
    and @stack == checked.stack.map(value => untag(value))
    and (if @status is :running { @slots.size == slot_count })
    and checked.slots.size == slot_count
    and every slot, held in checked.slots {
      if held is some(value) { @slots.get(slot) == untag(value) }
    }
}

proof fn tags_are_not_needed(
  state: State,
  checked: Checked,
  op: Op,
  operand: Int,
  end: Int,
  log: [Exchange],
) {
  require state.stands_for(checked), state.status is :running
  require safety.stepped(checked.shape(), op, operand) is not none
  claim state.performed(op, operand, end, log).stands_for(checked.performed(op, operand, end, log))

  prove state.below_top(0) == untag(checked.below_top(0))
    and state.below_top(1) == untag(checked.below_top(1))
  prove if safety.needs(op).last() is some(kind) { checked.below_top(0).kind() == kind }
  prove if safety.needs(op).size == 2 { checked.below_top(1).kind() == safety.needs(op)[0] }

  unfold state.performed(op, operand, end, log)
  cases op
}

pub proof fn runs_agree(state: State, checked: Checked, bytes: [u8], count: Int, log: [Exchange]) {
  require state.stands_for(checked), checked.is_safe_in(bytes)
  claim state.after(bytes, count, log).stands_for(checked.after(bytes, count, log))
  decreases count

  if count <= 0 { return }
  runs_agree(state, checked, bytes, count - 1, log)
  tagged.run_stays_safe(checked, bytes, count - 1, log)
  (from, slow) = (state.after(bytes, count - 1, log), checked.after(bytes, count - 1, log))
  tagged.step_stays_safe(slow, bytes, log)
  if from.status is :running {
    tags_are_not_needed(
      from,
      slow,
      op_at(bytes, from.offset),
      operand_at(bytes, from.offset),
      end_of(bytes, from.offset),
      log,
    )
  }
}
