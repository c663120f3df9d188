// Times the package on as many programs as SPEC.md speaks of, and on the worst that we could write.
// It fails if anything takes far longer than it should.

import random
import turret { Builder, Program, Turret }
import ../tests/field
import ../tests/generator
import ../tests/timing { timed }

const program_count = 10_000
const hostile_size = 65_000

// A loop that's nearly as long as a program can be. It ends in 32 jumps back to its top, each of
// which changes the type of one more slot, so its body has to be followed 33 times.
fn hostile(write_body: fn(edit Builder)) -> List<u8> {
  var program = Builder()
  for slot in u8(0)..32 {
    program.op(:push_true)
    program.store(slot)
  }

  program.label("top")
  while program.offset() < hostile_size { write_body(edit program) }
  for slot in u8(0)..32 {
    program.push(0)
    program.store(slot)
    program.op(:is_loaded)
    program.jump_if("top")
    jump_to_next(edit program)
  }

  program.op(:halt)
  program.bytes()
}

fn wait(edit program: Builder) { program.op(:wait) }

fn jump_to_next(edit program: Builder) {
  name = "after {program.offset()}"
  program.jump(name)
  program.label(name)
}

// Fills the whole loop with jumps to scattered joins, which then all wait to be followed at once.
fn fan_out(edit program: Builder) {
  bytes_per_exit = 5
  count = (hostile_size - program.offset()).ceil_div(bytes_per_exit)
  var exits = List.filled_by(count, exit => "exit {exit}"), rng = random.new(1)
  for exit in exits {
    program.op(:is_loaded)
    program.jump_if(exit)
  }

  program.jump("past the exits")
  rng.shuffle(edit exits)
  for exit in exits {
    program.label(exit)
    program.op(:halt)
  }

  program.label("past the exits")
}

fn time_hostile(job: Str, bytes: [u8]) {
  timed(job, 2s, () => {
    _ = turret.verify(bytes)
    "{bytes.size} bytes"
  })
}

// Nearly as long as a program can be and still be translated. It repeats some code on a deep stack.
fn hard_to_translate(write_body: fn(edit Builder)) -> Program {
  var program = Builder()
  program.push(1)
  program.store(0)
  for _ in 0..31 { program.load(0) }
  while program.offset() < 8_180 { write_body(edit program) }

  program.op(:halt)
  program.verify()
}

fn reorder_stack(edit program: Builder) {
  program.op(:swap)
  program.op(:over)
  program.op(:add)
  program.op(:duplicate)
  program.store(0)
}

// A player places many turrets that have the same program, and the game gives each little fuel.
fn time_first_ticks(job: Str, program: Program) {
  original = Turret(program)
  timed(job, 200ms, () => {
    var turrets = List.filled(10_000, original)
    for edit running in turrets { _ = running.tick(field.Field {}, 10) }
    "{turrets.size} turrets"
  })
}

// The runner works out a short arm even when it's skipped, and that takes no fuel.
fn always_skipping() -> Program {
  var program = Builder()
  program.push(5)
  program.push(7)
  program.label("top")
  for end in ["one", "two", "three", "four"] {
    program.op(:push_true)
    program.jump_if(end)
    for _ in 0..5 {
      program.op(:over)
      program.op(:multiply)
      program.op(:swap)
    }

    program.label(end)
  }

  program.jump("top")
  program.verify()
}

// A loop that's nearly as long as a program can be, with an enemy in every slot and all but one
// place on the stack. It has a way back to its top for each, which copies it to the next. Only the
// last is fired at, so each lap back through the body finds one more that can't take a number.
fn passing_enemies_along(write_body: fn(edit Builder)) -> Program {
  var program = Builder()
  program.push(0)
  program.scan("idle")
  for slot in u8(0)..32 {
    program.op(:duplicate)
    program.store(slot)
  }

  for _ in 0..30 { program.op(:duplicate) }
  program.label("top")
  program.op(:wait)
  while program.offset() < hostile_size - 2_000 { write_body(edit program) }
  for place in 0..62 {
    program.op(:is_loaded)
    program.jump_unless("past {place}")
    pass_along(edit program, place)
    program.jump("top")
    program.label("past {place}")
  }

  program.load(0)
  program.op(:fire)
  program.op(:halt)
  program.label("idle")
  program.op(:halt)
  program.verify()
}

// Copies the enemy from the next place into this one. The slots come first, and then the stack from
// its top down.
fn pass_along(edit program: Builder, place: Int) {
  if place < 32 {
    if place < 31 { program.load(u8(place + 1)) } else { program.op(:duplicate) }
    program.store(u8(place))
  } else {
    for _ in 31..place { program.op(:drop) }
    for _ in 31..place { program.op(:duplicate) }
  }
}

// A game makes the turret once, but a player can move a slider as often as they like.
fn time_changes(job: Str, program: Program) {
  var turrets = List<Turret>()
  timed("making a turret with {job}", 2s, () => {
    turrets.push(Turret(program))
    "{turrets[0].tick(field.with_enemies([1]), 1_000)}"
  })

  timed("changing it", 1s, () => {
    var refused = 0
    for number in 0..1_000_000 {
      turrets[0].set_slot(number % 32, number) catch _ { refused += 1 }
    }

    "1000000 changes, with {refused} refused"
  })
}

fn main() {
  // These have about 400 instructions each.
  sources = List.filled_by(program_count, seed => generator.program(seed, 800))
  var programs = List<Program>()
  timed("verifying", 5s, () => {
    for bytes in sources { programs.push(turret.verify(bytes)) }
    "{programs.size} programs of {sources.sum(bytes => bytes.size)} bytes in all"
  })

  time_hostile("the longest loop", hostile(wait))
  time_hostile("the most joins", hostile(jump_to_next))
  time_hostile("the most joins waiting", hostile(fan_out))

  in_sight = field.with_enemies([1, 2, 3])
  var turrets = programs.map(program => Turret(program))
  timed("running", 10s, () => {
    var shots = 0
    for _ in 0..100 {
      for edit running in turrets { shots += Int(running.tick(in_sight, 1_000) is :fired(_)) }
    }

    "100 ticks of {turrets.size} turrets, with {shots} shots"
  })

  waiting = hard_to_translate(wait)
  timed("the slowest translation", 1s, () => {
    var made = Turret(waiting)
    "{made.tick(in_sight, 0)}"
  })

  time_first_ticks("first ticks, with much reordering", hard_to_translate(reorder_stack))
  time_first_ticks("first ticks, with the most waits", waiting)

  time_changes("the most pauses", passing_enemies_along(wait))
  time_changes("the most jumps", passing_enemies_along(jump_to_next))

  var counter = Builder()
  counter.push(0)
  counter.label("top")
  counter.push(1)
  counter.op(:add)
  counter.jump("top")
  var spinning = Turret(counter.verify())
  timed("an endless loop", 10s, () => "{spinning.tick(in_sight, 100_000_000)}")

  var skipping = Turret(always_skipping())
  timed("a loop of skipped arms", 1s, () => "{skipping.tick(in_sight, 1_000_000)}")
}
