// A model for tests, which no game runs. It's a turret that takes decoded instructions one at a
// time, and machine.tests compares the package's questions to the sensors with its own. It's under
// src/ because `stet prove` would leave out its claims if it were in tests/.

import ../../turret { Enemy, Sensors }
import ../ops { max_depth, slot_count }
import ../proof_models/reach
import ../refusal { Refusal }
import ../running/outcome { Cause, Fault, Outcome }
import ../spec/safety { left_by, taken_by }
import ../verifying/decoder { Instruction, is_decoding_of }
import ../verifying/verifier

// One running copy of a program. `next` is the index of the instruction that its next tick starts
// at.
pub type Turret {
  program: Decoded,
  next: Int = 0,
  stack: Stack = Stack {},
  below: [Int; max_depth] = [0; max_depth],
  slots: [Int; slot_count] = [0; slot_count],
}
  claim @program.reaches(@next, @stack.depth)

// This goes by the plain verifier alone.
pub fn Turret.new(bytes: [u8]) -> Turret fails Refusal {
  verifier.verify(bytes)
  proof reach.start_is_reached(bytes)
  instructions = decoder.decode(bytes).instructions
  Turret { program: Decoded { instructions, bytes: proof_only(bytes) } }
}

// Runs the program until it fires, waits, halts or faults. Each instruction takes one unit of fuel.
pub fn Turret.tick(edit self, sensors: any Sensors, fuel: Size) -> Outcome {
  claim never panics
  claim terminates
  claim if result is :fired(enemy) { sensors.sight(enemy) is not none }

  outcome = @run(sensors, fuel)

  // The slots needn't be cleared, since the program will set each one again before it reads it.
  if outcome is :halted | :faulted(_) { (@next, @stack) = (0, Stack {}) }
  outcome
}

fn Turret.run(edit self, sensors: any Sensors, fuel: Size) -> Outcome {
  claim never panics
  claim if result is :fired(enemy) { sensors.sight(enemy) is not none }

  instructions = @program.instructions[..]
  var next = @next, stack = @stack
  edit below = @below
  edit slots = @slots
  for _ in 0..fuel {
    // The turret is always where some path leads, with a stack of the depth that it has there.
    invariant @program.reaches(next, stack.depth)

    proof step_is_in_bounds(@program, next, stack.depth)

    instruction = instructions[next]
    operand = Int(instruction.operand)
    next += 1
    match instruction.op {
      :drop => _ = stack.pop(below)
      :duplicate => stack.push(edit below, stack.top)
      :swap => swap(edit stack.top, edit below[stack.depth - 1])
      :over => stack.push(edit below, below[stack.depth - 1])
      :load => stack.push(edit below, slots[operand])
      :store => slots[operand] = stack.pop(below)
      :push => stack.push(edit below, operand)
      :push_true => stack.push(edit below, 1)
      :push_false => stack.push(edit below, 0)
      :add => stack.combine(below, (a, b) => a +% b)
      :subtract => stack.combine(below, (a, b) => a -% b)
      :multiply => stack.combine(below, (a, b) => a *% b)
      :divide => {
        if stack.top == 0 { return fault(instruction, :divided_by_zero) }
        stack.combine(below, (a, b) => if b == -1 { 0 -% a } else { a / b })
      }
      :remainder => {
        if stack.top == 0 { return fault(instruction, :divided_by_zero) }
        stack.combine(below, (a, b) => if b == -1 { 0 } else { a % b })
      }
      :less => stack.combine(below, (a, b) => Int(a < b))
      :equal | :same_enemy => stack.combine(below, (a, b) => Int(a == b))
      :invert => stack.top ^= 1
      :both => stack.combine(below, (a, b) => a & b)
      :either => stack.combine(below, (a, b) => a | b)
      :jump => next = operand
      :jump_if => if stack.pop(below) != 0 { next = operand }
      :jump_unless => if stack.pop(below) == 0 { next = operand }
      :scan => if Size.of(stack.top) is some(position)
          and sensors.enemy_at(position) is some(enemy) {
        stack.top = enemy.id
      } else {
        _ = stack.pop(below)
        next = operand
      }
      :is_present => stack.top = Int(sensors.sight(Enemy { id: stack.top }) is not none)
      :health | :distance | :speed => {
        seen =
          sensors.sight(Enemy { id: stack.top }) else return fault(instruction, :enemy_vanished)
        stack.top = match instruction.op {
          :health => seen.health
          :distance => seen.distance
          else => seen.speed
        }
      }
      :is_loaded => stack.push(edit below, Int(sensors.is_loaded()))
      :fire => {
        enemy = Enemy { id: stack.pop(below) }
        if sensors.sight(enemy) is none { return fault(instruction, :enemy_vanished) }
        (@next, @stack) = (next, stack)
        return :fired(enemy)
      }
      :wait => {
        (@next, @stack) = (next, stack)
        return :waited
      }
      :halt => return :halted
    }
  }

  fault(instructions[next], :out_of_fuel)
}

fn fault(at: Instruction, cause: Cause) -> Outcome { :faulted(Fault { offset: at.offset, cause }) }

// The part of the stack that stays in registers during a tick. The values under `top` are in
// `below[1..depth]`, and the first push saves a meaningless `top` in `below[0]`.
type Stack { depth: Int = 0, top: Int = 0 }

inline fn Stack.push(edit self, edit below: [Int; max_depth], value: Int) {
  below[@depth] = replace(edit @top, value)
  @depth += 1
}

inline fn Stack.pop(edit self, below: [Int; max_depth]) -> Int {
  @depth -= 1
  replace(edit @top, below[@depth])
}

// Replaces the top two values with one. The one that was on top is the second argument.
inline fn Stack.combine(edit self, below: [Int; max_depth], operation: fn(Int, Int) -> Int) {
  @depth -= 1
  @top = operation(below[@depth], @top)
}

type Decoded { instructions: List<Instruction>, bytes: ProofOnly<List<u8>> }
  claim is_decoding_of(@instructions, @bytes) and @reaches(0, 0)

// Whether some path gets to an instruction with this many values on the stack.
spec fn Decoded.reaches(self, index: Int, depth: Int) -> Bool {
  @instructions.get(index) is some(at) and reach.reaches(@bytes, at.offset, depth)
}

// All that this model needs to know to stay inside its stack, its slots and its code.
proof fn step_is_in_bounds(program: Decoded, index: Int, depth: Int) {
  require program.reaches(index, depth)

  spec instruction = program.instructions[index]
  spec op = instruction.op
  spec after = depth - taken_by(op) + left_by(op)
  claim index < program.instructions.size
    and taken_by(op) <= depth <= max_depth
    and after <= max_depth
  claim if op.operand is :slot { 0 <= instruction.operand < slot_count }
  claim if op.operand is :target { program.reaches(instruction.operand, after) }
  claim op is :jump | :halt or program.reaches(index + 1, after + Int(op is :scan))

  reach.step_is_in_bounds(program.bytes, instruction.offset, depth)
}
