import turret { Builder, Enemy, Fault, Op, Outcome, Sensors, Sighting, Turret }
import ./checked
import ./field { Field, with_enemies }

const fuel = 1_000

// Runs some code with the enemies 7 and 8 in sight, and returns whether it leaves true on top.
fn leaves_true(write: fn(edit Builder)) -> Bool {
  var program = Builder()
  write(edit program)
  program.jump_unless("none")
  program.op(:wait)
  program.label("none")
  program.op(:halt)
  var running = Turret(program.verify())
  outcome = running.tick(with_enemies([7, 8]), fuel)
  expect outcome is :waited | :halted
  outcome is :waited
}

fn computes(a: i32, op: Op, b: i32, answer: i32) -> Bool {
  leaves_true((edit program) => {
    program.push(a)
    program.push(b)
    program.op(op)
    program.push(answer)
    program.op(:equal)
  })
}

test computes {
  7, :add, -9, -2       => true
  7, :add, -9, 2        => false
  7, :subtract, 9, -2   => true
  7, :multiply, -9, -63 => true
  -7, :divide, 2, -3    => true
  7, :divide, -1, -7    => true
  -7, :remainder, 2, -1 => true
}

fn push_lowest_number(edit program: Builder) {
  for factor in [i32.min_value(), 65_536, 65_536] { program.push(factor) }
  program.op(:multiply)
  program.op(:multiply)
}

test "the lowest number divided by -1 wraps, and has no remainder" {
  op: Op = each(:divide, :multiply, :remainder)
  expect leaves_true((edit program) => {
    push_lowest_number(edit program)
    program.push(-1)
    program.op(op)
    if op is :remainder { program.push(0) } else { push_lowest_number(edit program) }
    program.op(:equal)
  })
}

test "a full stack keeps all 32 values" {
  expect leaves_true((edit program) => {
    for n in i32(1)..=32 { program.push(n) }
    for _ in 1..32 { program.op(:add) }
    program.push(528)
    program.op(:equal)
  })
}

test "each sensor reads the enemy that was scanned" {
  (op, reading): (Op, i32) = each((:health, 108), (:distance, 208), (:speed, 308))
  expect leaves_true((edit program) => {
    program.push(1)
    program.scan("none")
    program.op(op)
    program.push(reading)
    program.op(:equal)
  })
}

test "a scan jumps if there's no enemy at that position" {
  position = i32(each(-1, 0, 1, 2))
  expect (0 <= position <= 1) == leaves_true((edit program) => {
    program.push(position)
    program.scan("none")
    program.op(:is_present)
  })
}

// Locks on to the first enemy, and then does something with it on the next tick.
fn lock_on(then: Op) -> Turret {
  var program = Builder()
  program.push(0)
  program.scan("none")
  program.store(31)
  program.op(:wait)
  program.load(31)
  program.op(then)
  program.op(:halt)
  program.label("none")
  program.op(:halt)
  Turret(program.verify())
}

test "a turret carries on after it waits or fires, and starts again after it halts" {
  var running = lock_on(:fire)
  expect running.tick(with_enemies([7, 8]), fuel) == :waited
  expect running.tick(with_enemies([8, 7]), fuel) == :fired(Enemy { id: 7 })
  expect running.tick(with_enemies([8, 7]), fuel) == :halted
  expect running.tick(with_enemies([8, 7]), fuel) == :waited
  expect running.tick(with_enemies([8, 7]), fuel) == :fired(Enemy { id: 8 })
}

test "a copy of a turret carries on from the same place, and then goes its own way" {
  var first = lock_on(:fire), second = copy first
  expect first.tick(with_enemies([7, 8]), fuel) == :waited
  expect second.tick(with_enemies([8, 7]), fuel) == :waited

  var third = copy first
  expect first.tick(with_enemies([8]), fuel) is :faulted(_)
  expect second.tick(with_enemies([7, 8]), fuel) == :fired(Enemy { id: 8 })
  expect third.tick(with_enemies([7, 8]), fuel) == :fired(Enemy { id: 7 })
}

test "using an enemy that has vanished is a fault, and the program starts again" {
  var running = lock_on(each(:fire, :health, :distance, :speed))
  expect running.tick(with_enemies([7]), fuel) == :waited
  expect running.tick(with_enemies([8]), fuel)
    == :faulted(Fault { offset: 13, cause: :enemy_vanished })
  expect running.tick(with_enemies([8]), fuel) == :waited
}

test "asking whether an enemy has vanished isn't a fault" {
  var running = lock_on(:is_present)
  expect running.tick(with_enemies([7]), fuel) == :waited
  expect running.tick(Field {}, fuel) == :halted
}

test "dividing by zero is a fault" {
  var program = Builder()
  program.push(1)
  program.push(0)
  program.op(each(:divide, :remainder))
  program.op(:halt)
  var running = Turret(program.verify())
  expect running.tick(Field {}, fuel) == :faulted(Fault { offset: 10, cause: :divided_by_zero })
}

test "each instruction takes one unit of fuel" {
  var running = lock_on(:fire)
  expect running.tick(with_enemies([7]), 0) == :faulted(Fault { offset: 0, cause: :out_of_fuel })
  expect running.tick(with_enemies([7]), 3) == :faulted(Fault { offset: 10, cause: :out_of_fuel })
  expect running.tick(with_enemies([7]), 4) == :waited
}

test "an endless loop runs out of fuel on every tick, and leaves nothing on the stack" {
  var program = Builder()
  program.push(1)
  program.label("spin")
  program.jump("spin")
  var running = Turret(program.verify())
  for _ in 0..40 {
    expect running.tick(Field {}, fuel) == :faulted(Fault { offset: 5, cause: :out_of_fuel })
  }
}

test "a division that's jumped over doesn't fault, however large its numbers are" {
  var program = Builder()
  program.op(:push_false)
  program.jump_unless("end")
  program.push(553_648_129)
  program.push(3)
  program.op(each(:divide, :remainder))
  program.store(0)
  program.label("end")
  program.op(:halt)
  var running = Turret(program.verify())
  expect running.tick(Field {}, fuel) == :halted
}

// Has an enemy at every position, whose id is that position.
data Horde {}

Horde is Sensors {
  fn enemy_at(self, position: Size) -> Enemy? { Enemy { id: position } }

  fn sight(self, _enemy: Enemy) -> Sighting? { Sighting { health: 1, distance: 1, speed: 1 } }

  fn is_loaded(self) -> Bool { true }
}

test "a scan asks about any position up to 2^56, and no further" {
  extra = i32(each(-1, 0, 1))
  var program = Builder()
  for _ in 0..2 { program.push(1 << 28) }
  program.op(:multiply)
  program.push(extra)
  program.op(:add)
  program.scan("none")
  program.op(:fire)
  program.label("none")
  program.op(:halt)

  expected: Outcome = if extra > 0 { :halted } else { :fired(Enemy { id: (1 << 56) + Int(extra) }) }
  var running = Turret(program.verify()), slow = checked.Machine {}
  expect running.tick(Horde {}, fuel) == expected
  expect slow.tick(checked.parse(program.bytes()), Horde {}, fuel) == expected
}
