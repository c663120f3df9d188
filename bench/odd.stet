// Times inputs that are unlike those of load.stet, so that tuning for it doesn't slow them unseen.
//
//   stet build bench/odd.stet -o tmp/odd && tmp/odd

import turret { Builder, Program, Turret }
import ../tests/calls
import ../tests/field { Field }
import ../tests/generator
import ../tests/players

fn time(job: Str, repeats: Int, work: fn() -> Int fails turret.Refusal) {
  var checksum = 0
  start = Clock.monotonic()
  for _ in 0..repeats { checksum +%= work() }
  each_ns = (Clock.monotonic() - start).micros() * 1_000 / repeats
  Console.print("{job.pad_end(44)}{each_ns.with_commas().pad_start(12)} ns  (checksum {checksum})")
}

fn time_verifying(job: Str, repeats: Int, bytes: [u8]) {
  time("verify {job}", repeats, () => {
    _ = turret.verify(bytes) catch refusal { return refusal.offset }
    1
  })
}

fn time_ticks(job: Str, programs: [Program], enemies: Field, fuel: Size) {
  var turrets = programs.map(program => Turret(program)), next = 0
  time("tick {job}", 500_000, () => {
    next = (next + 1) % turrets.size
    Int(turrets[next].tick(enemies, fuel) is :fired(_))
  })
}

fn main() {
  tiny: [u8] = [6, 0, 0, 0, 0, 22, 9, 0, 29, 31]
  time_verifying("a tiny program", 500_000, tiny)
  time_verifying("junk", 500_000, List.filled(800, u8(200)))
  time_verifying("a 60 KB program", 500, generator.program(1, 60_000))
  time("build and verify a tiny program", 500_000, () => {
    var code = Builder()
    code.op(:halt)
    _ = code.verify() catch _ { return 0 }
    1
  })

  enemies = field.with_enemies([1, 2, 3, 4, 5, 6, 7, 8])
  short = turret.verify(tiny)
  time("make a tiny turret, and tick it once", 500_000, () => {
    var made = Turret(short)
    Int(made.tick(enemies, 1_000) is :fired(_))
  })

  usual = List.filled_by(500, seed => calls.build(players.program(seed)).bytes())
  long = usual.map(bytes => bytes + List.filled(9_000, u8(31)))
  tangled = List.filled_by(500, seed => generator.program(seed, 800))
  time_ticks("a tiny program", [short], enemies, 1_000)
  time_ticks("with no enemies", usual.map(bytes => turret.verify(bytes)), Field {}, 1_000)
  time_ticks("with too little fuel", usual.map(bytes => turret.verify(bytes)), enemies, 200)
  time_ticks("programs of 10 KB", long.map(bytes => turret.verify(bytes)), enemies, 1_000)
  time_ticks("random programs", tangled.map(bytes => turret.verify(bytes)), enemies, 1_000)
  time_ticks("an endless loop", [turret.verify([19, 0, 0])], enemies, 1_000)
}
