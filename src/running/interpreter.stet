// Runs a program's bytes, one instruction at a time. Nothing here checks a type or whether a slot
// is set, since the verifier has.

import ../../turret { Enemy, Sensors }
import ../ops { Op, quotient, remainder }
import ../proof_models/reach { reaches }
import ../proof_models/untagged { State }
import ../spec/encoding { end_of, op_at, operand_at }
import ./outcome { Outcome, fault }
import ./questions { Log, Script }
import ./registers { Registers, in_slot, on_stack, slots_in, stack_in, state_in, zero }

// The offset of the next instruction to run, and how many values are on the stack.
pub data Cursor { offset: u16 = 0, depth: u8 = 0 }

// Whether a tick that leaves a turret like this has ended as `end` does.
pub spec fn has_ended_as(
  end: State,
  ended: Outcome,
  cursor: Cursor,
  values: Registers,
  asked: Int,
) -> Bool {
  end.status.gives(ended)
    and end
      == if ended is :fired(_) | :waited {
        State { ..state_in(values, cursor.offset, cursor.depth, asked), status: end.status }
      } else {
        untagged.over(asked, end.status)
      }
}

// Runs until the program fires, waits, halts or faults. If it fires or waits, this moves `cursor`
// to where it carries on.
pub fn run(
  bytes: [u8],
  edit cursor: Cursor,
  edit values: Registers,
  sensors: any Sensors,
  fuel: Size,
  edit log: Log,
) -> Outcome {
  proved require reaches(bytes, cursor.offset, cursor.depth)
  claim never panics
  claim terminates
  claim reaches(bytes, cursor.offset, cursor.depth) and values[zero] == (old values)[zero]
  claim (old log.all).is_prefix_of(log.all)
  spec start = state_in(old values, (old cursor).offset, (old cursor).depth, (old log.all).size)
  claim has_ended_as(start.ticked(bytes, fuel, log.all), result, cursor, values, log.all.size)

  var next: Size = cursor.offset, stack = Stack(values, cursor.depth)
  for done in 0..fuel {
    invariant reaches(bytes, next, stack.size()) and stack.is_on(values)
    invariant values[zero] == (old values)[zero] and (old log.all).is_prefix_of(log.all)
    invariant every script: Script {
      if log.all.is_prefix_of(script.log) {
        start.after(bytes, done, script.log) == state_in(values, next, stack.size(), log.all.size)
      }
    }

    ended = step(bytes, edit next, edit stack, edit values, sensors, edit log) else continue
    if ended is :fired(_) | :waited { cursor = Cursor { offset: u16(next), depth: stack.depth() } }

    proof untagged.ended_run_stays(start, bytes, done + 1, fuel, log.all)
    return ended
  }

  fault(next, :out_of_fuel)
}

// Runs one instruction, and returns an outcome if that ends the tick.
inline fn step(
  bytes: [u8],
  edit next: Size,
  edit stack: Stack,
  edit values: Registers,
  sensors: any Sensors,
  edit log: Log,
) -> Outcome? {
  proved require reaches(bytes, next, stack.size()) and stack.is_on(values)
  claim never panics
  claim (old log.all).is_prefix_of(log.all) and values[zero] == (old values)[zero]
  claim if result is none | some(:fired(_) | :waited) {
    reaches(bytes, next, stack.size()) and stack.is_on(values)
  }

  spec start = state_in(old values, old next, (old stack).size(), (old log.all).size)
  claim every script: Script {
    if log.all.is_prefix_of(script.log) {
      is_left_as(
        start.stepped(bytes, script.log),
        result,
        state_in(values, next, stack.size(), log.all.size),
      )
    }
  }

  offset = next
  proof reach.step_is_in_bounds(bytes, offset, stack.size())
  op = Op.all[bytes[offset]]
  prove op == op_at(bytes, offset)
  next += 1
  match op {
    :drop => _ = stack.pop(values)
    :duplicate => stack.push(edit values, stack.top)
    :swap => stack.set(edit values, replace(edit values[stack.at + 1], stack.top))
    :over => stack.push(edit values, values[stack.at + 1])
    :load => {
      stack.push(edit values, values[in_slot(bytes[next])])
      next += 1
    }
    :store => {
      values[in_slot(bytes[next])] = stack.pop(values)
      next += 1
    }
    :push => {
      stack.push(edit values, i32.wrap(bytes.load_le32(next)))
      next += 4
    }
    :push_true => stack.push(edit values, 1)
    :push_false => stack.push(edit values, 0)
    :add => stack.combine(edit values, (a, b) => a +% b)
    :subtract => stack.combine(edit values, (a, b) => a -% b)
    :multiply => stack.combine(edit values, (a, b) => a *% b)
    :divide => {
      if stack.top == 0 { return fault(offset, :divided_by_zero) }
      stack.combine(edit values, quotient)
    }
    :remainder => {
      if stack.top == 0 { return fault(offset, :divided_by_zero) }
      stack.combine(edit values, remainder)
    }
    :less => stack.combine(edit values, (a, b) => Int(a < b))
    :equal | :same_enemy => stack.combine(edit values, (a, b) => Int(a == b))
    :invert => stack.set(edit values, Int(stack.top == 0))
    :both => stack.combine(edit values, (a, b) => if b != 0 { a } else { 0 })
    :either => stack.combine(edit values, (a, b) => if b != 0 { 1 } else { a })
    :jump => next = bytes.load_le16(next)
    :jump_if => if stack.pop(values) != 0 { next = bytes.load_le16(next) } else { next += 2 }
    :jump_unless => if stack.pop(values) == 0 { next = bytes.load_le16(next) } else { next += 2 }
    :scan => if questions.scan(sensors, stack.top, edit log) is some(enemy) {
      stack.set(edit values, enemy.id)
      next += 2
    } else {
      _ = stack.pop(values)
      next = bytes.load_le16(next)
    }
    :is_present => {
      seen = questions.sight(sensors, Enemy { id: stack.top }, edit log)
      stack.set(edit values, Int(seen is not none))
    }
    :health | :distance | :speed => {
      seen = questions.sight(sensors, Enemy { id: stack.top }, edit log)
        else return fault(offset, :enemy_vanished)
      stack.set(edit values, match op {
        :health => seen.health
        :distance => seen.distance
        else => seen.speed
      })
    }
    :is_loaded => stack.push(edit values, Int(questions.is_loaded(sensors, edit log)))
    :fire => {
      enemy = Enemy { id: stack.pop(values) }
      if questions.sight(sensors, enemy, edit log) is none { return fault(offset, :enemy_vanished) }
      return :fired(enemy)
    }
    :wait => return :waited
    :halt => return :halted
  }

  none
}

spec fn is_left_as(expected: State, ended: Outcome?, found: State) -> Bool {
  match ended {
    none => expected == found
    some(:fired(enemy)) => expected == State { ..found, status: :fired(enemy) }
    some(:waited) => expected == State { ..found, status: :waited }
    some(other) =>
      expected.status.gives(other) and expected == untagged.over(found.asked, expected.status)
  }
}

// `top` is a copy of the value on top, which is in the register `at`. For an empty stack, that's
// the register just past the bottom.
type Stack { at: Int, top: Int }

spec fn Stack.size(self) -> Int { zero - @at }

spec fn Stack.is_on(self, values: Registers) -> Bool { 0 <= @at <= zero and @top == values[@at] }

inline fn Stack.new(values: Registers, depth: Int) -> Stack {
  at = on_stack(depth - 1)
  Stack { at, top: values[at] }
}

inline fn Stack.depth(self) -> u8 { u8(on_stack(-1) - @at) }

inline fn Stack.set(edit self, edit values: Registers, value: Int) {
  (values[@at], @top) = (value, value)
}

inline fn Stack.push(edit self, edit values: Registers, value: Int) {
  @at -= 1
  @set(edit values, value)
}

inline fn Stack.pop(edit self, values: Registers) -> Int {
  @at += 1
  replace(edit @top, values[@at])
}

// Replaces the top two values with one. The one that was on top is the second argument.
inline fn Stack.combine(edit self, edit values: Registers, operation: fn(Int, Int) -> Int) {
  @at += 1
  @set(edit values, operation(values[@at], @top))
}
