// Runs a program's bytes, one instruction at a time. Nothing here checks a type or whether a slot
// is set, since the verifier has.

import ../turret { Enemy, Sensors }
import ./ops { Op, quotient, remainder }
import ./outcome { Outcome, fault }
import ./registers { Registers, in_slot, on_stack }

// The offset of the next instruction to run, and how many values are on the stack.
pub data Place { offset: u16 = 0, depth: u8 = 0 }

// Runs until the program fires, waits, halts or faults. If it fires or waits, this moves `place` to
// where it carries on.
pub fn run(
  bytes: [u8],
  edit place: Place,
  edit values: Registers,
  sensors: any Sensors,
  fuel: Size,
) -> Outcome {
  claim if result is :fired(enemy) { sensors.sight(enemy) is not none }

  var next = Int(place.offset), stack = Stack { depth: place.depth }
  for _ in 0..fuel {
    offset = next
    op = Op.all[bytes[offset]]
    next += 1
    match op {
      :drop => _ = stack.pop(values)
      :duplicate => stack.push(edit values, stack.peek(values, 0))
      :swap => values.swap(on_stack(stack.depth - 1), on_stack(stack.depth - 2))
      :over => stack.push(edit values, stack.peek(values, 1))
      :load => {
        stack.push(edit values, values[in_slot(bytes[next])])
        next += 1
      }
      :store => {
        values[in_slot(bytes[next])] = stack.pop(values)
        next += 1
      }
      :push => {
        stack.push(edit values, i32.wrap(bytes.load_le32(next)))
        next += 4
      }
      :push_true => stack.push(edit values, 1)
      :push_false => stack.push(edit values, 0)
      :add => stack.combine(edit values, (a, b) => a +% b)
      :subtract => stack.combine(edit values, (a, b) => a -% b)
      :multiply => stack.combine(edit values, (a, b) => a *% b)
      :divide | :remainder => {
        (b, a) = (stack.pop(values), stack.pop(values))
        if b == 0 { return fault(offset, :divided_by_zero) }
        stack.push(edit values, if op is :divide { quotient(a, b) } else { remainder(a, b) })
      }
      :less => stack.combine(edit values, (a, b) => Int(a < b))
      :equal | :same_enemy => stack.combine(edit values, (a, b) => Int(a == b))
      :invert => values[on_stack(stack.depth - 1)] ^= 1
      :both => stack.combine(edit values, (a, b) => a & b)
      :either => stack.combine(edit values, (a, b) => a | b)
      :jump => next = bytes.load_le16(next)
      :jump_if => next = if stack.pop(values) != 0 { bytes.load_le16(next) } else { next + 2 }
      :jump_unless => next = if stack.pop(values) == 0 { bytes.load_le16(next) } else { next + 2 }
      :scan => if Size.of(stack.pop(values)) is some(position)
          and sensors.enemy_at(position) is some(enemy) {
        stack.push(edit values, enemy.id)
        next += 2
      } else {
        next = bytes.load_le16(next)
      }
      :is_present => {
        enemy = Enemy { id: stack.pop(values) }
        stack.push(edit values, Int(sensors.sight(enemy) is not none))
      }
      :health | :distance | :speed => {
        enemy = Enemy { id: stack.pop(values) }
        seen = sensors.sight(enemy) else return fault(offset, :enemy_vanished)
        stack.push(edit values, match op {
          :health => seen.health
          :distance => seen.distance
          else => seen.speed
        })
      }
      :is_loaded => stack.push(edit values, Int(sensors.is_loaded()))
      :fire => {
        enemy = Enemy { id: stack.pop(values) }
        if sensors.sight(enemy) is none { return fault(offset, :enemy_vanished) }
        place = Place { offset: u16(next), depth: u8(stack.depth) }
        return :fired(enemy)
      }
      :wait => {
        place = Place { offset: u16(next), depth: u8(stack.depth) }
        return :waited
      }
      :halt => return :halted
    }
  }

  fault(next, :out_of_fuel)
}

type Stack { depth: Int }

inline fn Stack.push(edit self, edit values: Registers, value: Int) {
  values[on_stack(@depth)] = value
  @depth += 1
}

inline fn Stack.pop(edit self, values: Registers) -> Int {
  @depth -= 1
  values[on_stack(@depth)]
}

inline fn Stack.peek(self, values: Registers, below_top: Int) -> Int {
  values[on_stack(@depth - 1 - below_top)]
}

// Replaces the top two values with one. The one that was on top is the second argument.
inline fn Stack.combine(edit self, edit values: Registers, operation: fn(Int, Int) -> Int) {
  (b, a) = (@pop(values), @pop(values))
  @push(edit values, operation(a, b))
}
