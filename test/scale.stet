// Times the package on as many programs as SPEC.md speaks of, and on the worst that we could write.
// It fails if anything takes far longer than it should.

import turret { Builder, Program, Turret }
import ../tests/field
import ../tests/generator

const program_count = 10_000

data TooSlow { job: Text, took: Duration }

fn timed(job: Str, limit: Duration, work: fn() -> Text fails turret.Refusal) {
  start = Clock.monotonic()
  details = work()
  took = Clock.monotonic() - start
  Console.print("{job}: {details} in {took}")
  if took > limit { fail TooSlow { job, took } }
}

// A loop that's nearly as long as a program can be. It ends in 32 jumps back to its top, each of
// which changes the type of one more slot, so its body has to be followed 33 times.
fn hostile(write_body: fn(edit Builder)) -> List<u8> {
  var program = Builder()
  for slot in u8(0)..32 {
    program.op(:push_true)
    program.store(slot)
  }

  program.label("top")
  while program.offset() < 65_000 { write_body(edit program) }
  for slot in u8(0)..32 {
    program.push(0)
    program.store(slot)
    program.op(:is_loaded)
    program.jump_if("top")
    jump_to_next(edit program)
  }

  program.op(:halt)
  program.bytes()
}

fn wait(edit program: Builder) { program.op(:wait) }

fn jump_to_next(edit program: Builder) {
  name = "after {program.offset()}"
  program.jump(name)
  program.label(name)
}

fn time_hostile(job: Str, bytes: [u8]) {
  timed(job, 2s, () => {
    _ = turret.verify(bytes)
    "{bytes.size} bytes"
  })
}

// Nearly as long as a program can be and still be translated. It repeats some code on a deep stack.
fn hard_to_translate(write_body: fn(edit Builder)) -> Program {
  var program = Builder()
  program.push(1)
  program.store(0)
  for _ in 0..31 { program.load(0) }
  while program.offset() < 8_180 { write_body(edit program) }

  program.op(:halt)
  program.verify()
}

fn reorder_stack(edit program: Builder) {
  program.op(:swap)
  program.op(:over)
  program.op(:add)
  program.op(:duplicate)
  program.store(0)
}

// A player places many turrets that have the same program, and the game gives each little fuel.
fn time_first_ticks(job: Str, program: Program) {
  original = Turret(program)
  timed(job, 200ms, () => {
    var turrets = List.filled(10_000, original)
    for edit running in turrets { _ = running.tick(field.Field {}, 10) }
    "{turrets.size} turrets"
  })
}

fn main() {
  // These have about 400 instructions each.
  sources = List.filled_by(program_count, seed => generator.program(seed, 800))
  var programs = List<Program>()
  timed("verifying", 5s, () => {
    for bytes in sources { programs.push(turret.verify(bytes)) }
    "{programs.size} programs of {sources.sum(bytes => bytes.size)} bytes in all"
  })

  time_hostile("the longest loop", hostile(wait))
  time_hostile("the most joins", hostile(jump_to_next))

  in_sight = field.with_enemies([1, 2, 3])
  var turrets = programs.map(program => Turret(program))
  timed("running", 10s, () => {
    var shots = 0
    for _ in 0..100 {
      for edit running in turrets { shots += Int(running.tick(in_sight, 1_000) is :fired(_)) }
    }

    "100 ticks of {turrets.size} turrets, with {shots} shots"
  })

  time_first_ticks("first ticks, with much reordering", hard_to_translate(reorder_stack))
  time_first_ticks("first ticks, with the most waits", hard_to_translate(wait))

  var counter = Builder()
  counter.push(0)
  counter.label("top")
  counter.push(1)
  counter.op(:add)
  counter.jump("top")
  var spinning = Turret(counter.verify())
  timed("an endless loop", 10s, () => "{spinning.tick(in_sight, 100_000_000)}")
}
