// What a turret has to do: a slow interpreter that tags every value and checks every step. Only
// claims use it, so it's written to be obvious. It gets the sensors' answers from a log, and goes
// no further if the next question there isn't the one that it would ask.

part proofs/tagged

import ../../turret { Enemy, Sighting }
import ../ops { Kind, Op }
import ../proof_models/reach
import ../running/outcome { Cause, Outcome }
import ../running/questions { Exchange, only_sights_scanned }
import ./encoding { end_of, is_instruction_at, op_at, operand_at }
import ./safety { Shape, taken_by }

pub spec type Value = number(Int) | truth(Bool) | enemy(Enemy)

pub spec type Status =
  | running
  | fired(Enemy)
  | waited
  | halted
  | faulted(offset: Int, cause: Cause)
  | off_script
  | unsafe

// The top of the stack is last. `asked` counts the exchanges in the log that it has been through.
pub spec data Checked {
  offset: Int,
  stack: List<Value>,
  slots: List<Value?>,
  asked: Int,
  status: Status,
}

// A program that's at its start, with nothing remembered.
pub spec fn restarted(asked: Int, status: Status) -> Checked {
  Checked { offset: 0, stack: [], slots: range_list(0, 32).map(_ => none), asked, status }
}

// A whole tick, which runs at most `fuel` instructions.
pub spec fn Checked.ticked(self, bytes: [u8], fuel: Int, log: [Exchange]) -> Checked {
  end = @after(bytes, fuel, log)
  if end.status is :running { end.ended(:faulted(end.offset, :out_of_fuel)) } else { end }
}

// A change between ticks.
pub spec fn Checked.with_number(self, slot: Int, number: Int) -> Checked {
  if 0 <= slot < @slots.size {
    Checked { ..self, slots: @slots.with_item_at(slot, Value.number(number)) }
  } else {
    self
  }
}

pub spec fn Checked.after(self, bytes: [u8], count: Int, log: [Exchange]) -> Checked {
  if count <= 0 { self } else { @after(bytes, count - 1, log).stepped(bytes, log) }
}

// Runs one instruction, unless the tick has ended.
pub spec fn Checked.stepped(self, bytes: [u8], log: [Exchange]) -> Checked {
  opaque
  if @status is not :running { return self }

  (op, operand) = (op_at(bytes, @offset), operand_at(bytes, @offset))
  if not is_instruction_at(bytes, @offset) or safety.stepped(@shape(), op, operand) is none {
    return @ended(:unsafe)
  }

  next = @performed(op, operand, end_of(bytes, @offset), log)
  if next.stack.size > 32 { @ended(:unsafe) } else { next }
}

// What an instruction does, once its types have been checked. `end` is the offset after it.
pub spec fn Checked.performed(self, op: Op, operand: Int, end: Int, log: [Exchange]) -> Checked {
  (a, b) = (@below_top(1), @below_top(0))
  on = Checked { ..self, offset: end, stack: @stack[..max(@stack.size - taken_by(op), 0)] }
  jumped = Checked { ..on, offset: operand }
  match op {
    :drop => on
    :duplicate => on.pushed([b, b])
    :swap => on.pushed([b, a])
    :over => on.pushed([a, b, a])
    :load => on.pushed([(@slots.get(operand) else none) else :number(0)])
    :store => if 0 <= operand < @slots.size {
      Checked { ..on, slots: @slots.with_item_at(operand, b) }
    } else {
      on
    }
    :push => on.pushed([:number(operand)])
    :push_true => on.pushed([:truth(true)])
    :push_false => on.pushed([:truth(false)])
    :add => on.pushed([:number(wrapped(a.as_number() + b.as_number()))])
    :subtract => on.pushed([:number(wrapped(a.as_number() - b.as_number()))])
    :multiply => on.pushed([:number(wrapped(a.as_number() * b.as_number()))])
    :divide | :remainder if b.as_number() == 0 => @ended(:faulted(@offset, :divided_by_zero))
    :divide => on.pushed([:number(quotient_of(a.as_number(), b.as_number()))])
    :remainder => on.pushed([:number(remainder_of(a.as_number(), b.as_number()))])
    :less => on.pushed([:truth(a.as_number() < b.as_number())])
    :equal | :same_enemy => on.pushed([:truth(a == b)])
    :invert => on.pushed([:truth(not b.is_true())])
    :both => on.pushed([:truth(a.is_true() and b.is_true())])
    :either => on.pushed([:truth(a.is_true() or b.is_true())])
    :jump => jumped
    :jump_if => if b.is_true() { jumped } else { on }
    :jump_unless => if b.is_true() { on } else { jumped }
    :scan if not is_position(b.as_number()) => jumped
    :scan => match log.get(@asked) {
      some(:enemy_at(position, found)) if position == b.as_number() => if found is some(enemy) {
        on.answered().pushed([:enemy(enemy)])
      } else {
        jumped.answered()
      }
      else => @ended(:off_script)
    }
    :is_present | :health | :distance | :speed | :fire => match log.get(@asked) {
      some(:sight(enemy, seen)) if b == :enemy(enemy) =>
        on.answered().sighted(op, @offset, enemy, seen)
      else => @ended(:off_script)
    }
    :is_loaded => match log.get(@asked) {
      some(:is_loaded(answer)) => on.answered().pushed([:truth(answer)])
      else => @ended(:off_script)
    }
    :wait => Checked { ..on, status: :waited }
    :halt => @ended(:halted)
  }
}

pub spec fn Checked.sighted(self, op: Op, offset: Int, enemy: Enemy, found: Sighting?) -> Checked {
  if op is :is_present { return @pushed([:truth(found is not none)]) }

  seen = found else return @ended(:faulted(offset, :enemy_vanished))
  if op is :fire {
    Checked { ..self, status: :fired(enemy) }
  } else {
    @pushed([:number(reading_of(seen, op))])
  }
}

pub spec fn reading_of(seen: Sighting, op: Op) -> Int {
  match op {
    :health => seen.health
    :distance => seen.distance
    else => seen.speed
  }
}

pub spec fn is_position(number: Int) -> Bool { 0 <= number <= 1 << 56 }

// The number that has the same low 64 bits, and fits in them.
pub spec fn wrapped(number: Int) -> Int { (number + (1 << 63)).floor_mod(1 << 64) - (1 << 63) }

pub spec fn quotient_of(a: Int, b: Int) -> Int {
  if b == 0 { 0 } else { wrapped(a / b) }
}

pub spec fn remainder_of(a: Int, b: Int) -> Int {
  if b == 0 { 0 } else { a % b }
}

// Whether a tick that ends with this status has this outcome.
pub spec fn Status.gives(self, ended: Outcome) -> Bool {
  match ended {
    :fired(enemy) => self == :fired(enemy)
    :waited => self is :waited
    :halted => self is :halted
    :faulted(fault) => self == :faulted(fault.offset, fault.cause)
  }
}

pub spec fn Checked.shape(self) -> Shape {
  Shape { stack: @stack.map(value => value.kind()), slots: @slots.map(held => kind_in(held)) }
}

pub spec fn kind_in(held: Value?) -> Kind? {
  if held is some(value) { value.kind() } else { none }
}

pub spec fn Checked.ended(self, status: Status) -> Checked { restarted(@asked, status) }

pub spec fn Checked.answered(self) -> Checked { Checked { ..self, asked: @asked + 1 } }

pub spec fn Checked.pushed(self, values: [Value]) -> Checked {
  Checked { ..self, stack: @stack + values }
}

pub spec fn Checked.below_top(self, count: Int) -> Value {
  @stack.get(@stack.size - 1 - count) else :number(0)
}

pub spec fn Value.kind(self) -> Kind {
  match self {
    :number(_) => :number
    :truth(_) => :truth
    :enemy(_) => :enemy
  }
}

pub spec fn Value.as_number(self) -> Int {
  if self is :number(number) { number } else { 0 }
}

pub spec fn Value.is_true(self) -> Bool { self == :truth(true) }
