// Runs a program's bytes, one instruction at a time. Nothing here checks a type or whether a slot
// is set, since the verifier has.

import ../turret { Enemy, Sensors }
import ./ops { Op, quotient, remainder }
import ./outcome { Outcome, fault }
import ./registers { Registers, in_slot, on_stack }

// The offset of the next instruction to run, and how many values are on the stack.
pub data Place { offset: u16 = 0, depth: u8 = 0 }

// Runs until the program fires, waits, halts or faults. If it fires or waits, this moves `place` to
// where it carries on.
pub fn run(
  bytes: [u8],
  edit place: Place,
  edit values: Registers,
  sensors: any Sensors,
  fuel: Size,
) -> Outcome {
  claim if result is :fired(enemy) { sensors.sight(enemy) is not none }

  var next: Size = place.offset, stack = Stack(values, place.depth)
  for _ in 0..fuel {
    offset = next
    op = Op.all[bytes[offset]]
    next += 1
    match op {
      :drop => _ = stack.pop(values)
      :duplicate => stack.push(edit values, stack.top)
      :swap => stack.set(edit values, replace(edit values[stack.at + 1], stack.top))
      :over => stack.push(edit values, values[stack.at + 1])
      :load => {
        stack.push(edit values, values[in_slot(bytes[next])])
        next += 1
      }
      :store => {
        values[in_slot(bytes[next])] = stack.pop(values)
        next += 1
      }
      :push => {
        stack.push(edit values, i32.wrap(bytes.load_le32(next)))
        next += 4
      }
      :push_true => stack.push(edit values, 1)
      :push_false => stack.push(edit values, 0)
      :add => stack.combine(edit values, (a, b) => a +% b)
      :subtract => stack.combine(edit values, (a, b) => a -% b)
      :multiply => stack.combine(edit values, (a, b) => a *% b)
      :divide => {
        if stack.top == 0 { return fault(offset, :divided_by_zero) }
        stack.combine(edit values, quotient)
      }
      :remainder => {
        if stack.top == 0 { return fault(offset, :divided_by_zero) }
        stack.combine(edit values, remainder)
      }
      :less => stack.combine(edit values, (a, b) => Int(a < b))
      :equal | :same_enemy => stack.combine(edit values, (a, b) => Int(a == b))
      :invert => stack.set(edit values, stack.top ^ 1)
      :both => stack.combine(edit values, (a, b) => a & b)
      :either => stack.combine(edit values, (a, b) => a | b)
      :jump => next = bytes.load_le16(next)
      :jump_if => if stack.pop(values) != 0 { next = bytes.load_le16(next) } else { next += 2 }
      :jump_unless => if stack.pop(values) == 0 { next = bytes.load_le16(next) } else { next += 2 }
      :scan => if Size.of(stack.top) is some(position)
          and sensors.enemy_at(position) is some(enemy) {
        stack.set(edit values, enemy.id)
        next += 2
      } else {
        _ = stack.pop(values)
        next = bytes.load_le16(next)
      }
      :is_present => stack.set(edit values, Int(sensors.sight(Enemy { id: stack.top }) is not none))
      :health | :distance | :speed => {
        seen = sensors.sight(Enemy { id: stack.top }) else return fault(offset, :enemy_vanished)
        stack.set(edit values, match op {
          :health => seen.health
          :distance => seen.distance
          else => seen.speed
        })
      }
      :is_loaded => stack.push(edit values, Int(sensors.is_loaded()))
      :fire => {
        enemy = Enemy { id: stack.pop(values) }
        if sensors.sight(enemy) is none { return fault(offset, :enemy_vanished) }
        place = Place { offset: u16(next), depth: stack.depth() }
        return :fired(enemy)
      }
      :wait => {
        place = Place { offset: u16(next), depth: stack.depth() }
        return :waited
      }
      :halt => return :halted
    }
  }

  fault(next, :out_of_fuel)
}

// `top` is a copy of the value on top, which is in the register `at`. For an empty stack, that's
// the register just past the bottom.
type Stack { at: Int, top: Int }

inline fn Stack.new(values: Registers, depth: Int) -> Stack {
  at = on_stack(depth - 1)
  Stack { at, top: values[at] }
}

inline fn Stack.depth(self) -> u8 { u8(on_stack(-1) - @at) }

inline fn Stack.set(edit self, edit values: Registers, value: Int) {
  (values[@at], @top) = (value, value)
}

inline fn Stack.push(edit self, edit values: Registers, value: Int) {
  @at -= 1
  @set(edit values, value)
}

inline fn Stack.pop(edit self, values: Registers) -> Int {
  @at += 1
  replace(edit @top, values[@at])
}

// Replaces the top two values with one. The one that was on top is the second argument.
inline fn Stack.combine(edit self, edit values: Registers, operation: fn(Int, Int) -> Int) {
  @at += 1
  @set(edit values, operation(values[@at], @top))
}
