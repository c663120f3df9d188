// A game that loads 10,000 players' programs, and ticks a turret for each.
// It prints what happened, which has to be the same for every version, and logs the times.
//
//   stet build bench/load.stet -o tmp/load && tmp/load [LOADINGS TICKS]

import random
import turret { Enemy, Program, Sighting, Turret }
import ../tests/calls { Call, build }
import ../tests/field { Field }
import ../tests/generator
import ../tests/players

const player_count = 10_000
const fuel = 1_000

// Turrets stand in different parts of the map, and so see different enemies.
const field_count = 64

type Upload = bytes(List<u8>) | calls(List<Call>)

fn upload(player: Int) -> Upload {
  calls = players.program(player)
  if player % 10 == 0 { return :calls(calls) }

  bytes = build(calls).bytes()
  if player % 20 != 1 { return :bytes(bytes) }

  var rng = random.new(player)
  loop {
    damaged = generator.damaged(bytes, edit rng)
    _ = turret.verify(damaged) catch _ { return :bytes(damaged) }
  }
}

fn load(uploads: [Upload], edit checksum: Int) -> List<Program> {
  var programs = List<Program>()
  for sent in uploads {
    program = match sent {
      :bytes(bytes) => turret.verify(bytes) catch refusal {
        mix(edit checksum, refusal.offset)
        continue
      }
      :calls(calls) => build(calls).verify()
    }

    programs.push(program)
  }

  programs
}

// Enemies walk toward the turret, and leave when they arrive or die. New ones keep about 8 in
// range.
fn advance(edit field: Field, edit rng: random.Rng, edit next_id: Int) {
  for edit enemy in field.enemies {
    enemy.1.distance -= enemy.1.speed
    enemy.1.health -= rng.below(8)
  }

  field.enemies.retain(enemy => enemy.1.distance > 0 and enemy.1.health > 0)
  while field.enemies.size < rng.between(4, 9) {
    seen = Sighting {
      health: rng.between(20, 250),
      distance: rng.between(50, 100),
      speed: rng.between(1, 5),
    }

    field.enemies.push((Enemy { id: next_id }, seen))
    next_id += 1
  }

  field.has_round = rng.chance(0.8)
}

fn play(edit turrets: [Turret], ticks: Int) {
  var rng = random.new(1), next_id = 0, fields = List.filled(field_count, Field {})
  var checksum = 0, shots = 0, faults = 0, in_range = 0
  for _ in 0..ticks {
    for edit field in fields {
      advance(edit field, edit rng, edit next_id)
      in_range += field.enemies.size
    }

    for index in 0..turrets.size {
      match turrets[index].tick(fields[index % field_count], fuel) {
        :fired(enemy) => {
          shots += 1
          mix(edit checksum, enemy.id)
        }
        :faulted(fault) => {
          faults += 1
          mix(edit checksum, fault.offset)
        }
        :waited => mix(edit checksum, -1)
        :halted => mix(edit checksum, -2)
      }
    }
  }

  mean = F64(in_range) / F64(max(ticks, 1) * field_count)
  Console.print("{mean.to_fixed(1)} in range, {shots} shots, {faults} faults, checksum {checksum}")
}

fn mix(edit checksum: Int, value: Int) { checksum = checksum *% 1_000_003 +% value }

data NotANumber {}

fn main() {
  counts = Env.args().map(arg => arg.to_int() else fail NotANumber {})
  (loadings, ticks) = (counts.get(0) else 50, counts.get(1) else 300)
  uploads = List.filled_by(player_count, upload)

  start = Clock.monotonic()
  var programs = List<Program>(), checksum = 0
  for _ in 0..loadings {
    programs.clear()
    programs = load(uploads, edit checksum)
  }

  Console.print("{programs.size} programs accepted, checksum {checksum}")
  loaded = Clock.monotonic()
  var turrets = programs.map(program => Turret(program))
  play(edit turrets, ticks)
  Log.line("loading {loaded - start}, ticking {Clock.monotonic() - loaded}")
}
