// What a player reads when a program is refused, or when a turret stops. Each comes from real
// bytes.

import turret { Builder, Op, Turret }
import ./field { with_enemies }
import ./verdicts { bytes_verdict, calls_verdict }

test "malformed bytes" {
  expect bytes_verdict(List.filled(65_536, u8(31)))
    == "at byte 65535: a program can have at most 65535 bytes"
  expect bytes_verdict([31, 32]) == "at byte 1: 32 isn't an opcode"
  expect bytes_verdict([31, 6, 0, 0, 0])
    == "at byte 1: the program ends partway through this instruction"
  expect bytes_verdict([31, 4, 32]) == "at byte 1: there's no slot 32, as the last is 31"
  expect bytes_verdict([31, 19, 4, 0])
    == "at byte 1: this jumps to byte 4, which is outside the program"
  expect bytes_verdict([31, 19, 3, 0])
    == "at byte 1: this jumps to byte 3, which is inside an instruction"
}

test "a path that goes wrong" {
  expect bytes_verdict([30, 0, 31]) == "at byte 1: this needs more values than the stack has"
  expect bytes_verdict(List.filled(33, u8(7)) + [31])
    == "at byte 32: this would put more than 32 values on the stack"
  expect bytes_verdict([7, 29, 31]) == "at byte 1: this needs an enemy, but gets a truth value"
  expect bytes_verdict([6, 0, 0, 0, 0, 16, 31])
    == "at byte 5: this needs a truth value, but gets a number"
  expect bytes_verdict([30, 4, 7, 31])
    == "at byte 1: slot 7 isn't set, to the same type, on every path to here"
  expect bytes_verdict([30, 30])
    == "at byte 1: the program can run past its end, so it needs a halt or a jump here"
}

test "paths that disagree" {
  expect bytes_verdict([30, 7, 19, 1, 0])
    == "at byte 1: paths meet here with stacks of depth 0 and 1"
  expect bytes_verdict([7, 0, 6, 0, 0, 0, 0, 19, 1, 0])
    == "at byte 1: paths meet here with a truth value and a number in the same place on the stack"
}

test "malformed bytes are named before a bad jump, and a bad jump before a wrong type" {
  expect bytes_verdict([0, 19, 2, 0, 32]) == "at byte 4: 32 isn't an opcode"
  expect bytes_verdict([0, 19, 2, 0, 31])
    == "at byte 1: this jumps to byte 2, which is inside an instruction"
  expect bytes_verdict([0, 19, 4, 0, 31]) == "at byte 0: this needs more values than the stack has"
}

// The enemy that the first tick sees has gone by the second.
fn second_tick(bytes: [u8]) -> Text {
  var running = Turret(turret.verify(bytes))
  _ = running.tick(with_enemies([7]), 10)
  if running.tick(with_enemies([]), 10) is :faulted(fault) { "{fault}" } else { "no fault" }
}

test "a fault" {
  expect second_tick([30, 19, 1, 0]) == "at byte 1: the turret ran out of fuel for this tick"
  expect second_tick([6, 0, 0, 0, 0, 22, 10, 0, 30, 29, 31]) == "at byte 9: the enemy has vanished"
  expect second_tick([6, 0, 0, 0, 0, 1, 12, 31]) == "at byte 6: this divides by zero"
}

test "a mistake with a label" {
  var program = Builder()
  program.jump("end")
  expect calls_verdict(program) == "there's no label called \"end\""

  for _ in 0..2 { program.label("end") }
  expect calls_verdict(program) == "there's more than one label called \"end\""
}

test "bytes or calls that jump to the very end are told of that byte" {
  var program = Builder()
  program.push(0)
  program.scan("idle")
  program.op(:fire)
  program.label("idle")
  expect program.verify() fails turret.Refusal { offset: 5, reason: :jump_outside_code(9) }
  expect bytes_verdict(program.bytes())
    == "at byte 5: this jumps to byte 9, which is outside the program"
}

test "a new builder has no bytes, which are refused" {
  expect Builder().bytes() == []
  expect Builder().verify() fails refusal
    and "{refusal}"
      == "at byte 0: the program can run past its end, so it needs a halt or a jump here"
}

fn lost_jump_after(waits: Int) -> Text {
  var program = Builder()
  for _ in 0..waits { program.op(:wait) }
  program.jump("x")
  calls_verdict(program)
}

test "the program's length is named before a mistake with a label" {
  expect lost_jump_after(65_532) == `there's no label called "x"`
  expect lost_jump_after(65_533) == "at byte 65535: a program can have at most 65535 bytes"
}

test "an op that needs an operand" {
  var program = Builder()
  program.push(7)
  program.op(:store)
  program.op(:halt)
  expect calls_verdict(program) == "at byte 5: store needs an operand"
}

test "the first missing operand is the one that's named" {
  var program = Builder()
  for op in [Op.wait, :scan, :push, :wait, :load, :halt] { program.op(op) }
  expect calls_verdict(program) == "at byte 1: scan needs an operand"
}

test "a missing operand is named before a mistake with a label" {
  var program = Builder()
  for _ in 0..2 { program.label("a") }
  program.jump("nowhere")
  expect calls_verdict(program) == "there's more than one label called \"a\""

  program.op(:jump)
  expect calls_verdict(program) == "at byte 3: jump needs an operand"
}

test "a missing operand is named before the program's length, even past the limit" {
  var program = Builder()
  for _ in 0..70_000 { program.op(:wait) }
  expect calls_verdict(program) == "at byte 65535: a program can have at most 65535 bytes"

  program.op(:push)
  expect calls_verdict(program) == "at byte 70000: push needs an operand"
}

// The program keeps a truth value in slot 5 while it waits, and then inverts it.
fn change(ticks: Int, slot: Int) -> Text {
  var running = Turret(turret.verify([7, 5, 5, 30, 4, 5, 16, 31]))
  for _ in 0..ticks { _ = running.tick(with_enemies([]), 10) }
  running.set_slot(slot, 1) catch refusal { return "{refusal}" }
  "changed"
}

test change {
  1, 4  => "changed"
  1, -1 => "there's no slot -1, as they go from 0 to 31"
  0, 5  => "the turret remembers nothing, as its next tick starts the program afresh"
  1, 5  => "the program may use slot 5 as an enemy or a truth value, so it can't take a number now"
}
