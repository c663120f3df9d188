// The only place where a turret asks the game's sensors anything. For proofs, each question is
// noted in a log with its answer, so they needn't suppose that an answer stays the same.

import ../../turret { Enemy, Sensors, Sighting }

pub spec type Exchange = enemy_at(Int, Enemy?) | sight(Enemy, Sighting?) | is_loaded(Bool)

// Only this module can add to it, so other code can't note an answer that it didn't ask for.
pub type Log { pub readonly all: ProofOnly<List<Exchange>> }

pub fn Log.new() -> Log { Log { all: proof_only([]) } }

// A log that may go on into the future. A claim about every script covers all that the sensors
// could say next.
pub spec data Script { log: List<Exchange> }

// Whether one of the first `count` answers gave this enemy.
pub spec fn was_scanned(enemy: Enemy, log: [Exchange], count: Int) -> Bool {
  any at, exchange in log {
    at < count and exchange is :enemy_at(_, some(found)) and found == enemy
  }
}

// Whether the first `count` questions only ask about enemies that an earlier answer gave.
pub spec fn only_sights_scanned(log: [Exchange], count: Int) -> Bool {
  every at, exchange in log {
    if at < count and exchange is :sight(enemy, _) { was_scanned(enemy, log, at) }
  }
}

// Returns the enemy at a position. There's none to ask about if that can't be a position in a list.
pub inline fn scan(sensors: any Sensors, position: Int, edit log: Log) -> Enemy? {
  claim if 0 <= position <= 1 << 56 {
    log.all == old log.all + [:enemy_at(position, result)]
  } else {
    log.all == old log.all and result is none
  }

  enemy_at(sensors, try Size.of(position), edit log)
}

pub inline fn enemy_at(sensors: any Sensors, position: Size, edit log: Log) -> Enemy? {
  claim log.all == old log.all + [:enemy_at(position, result)]

  found = sensors.enemy_at(position)
  log.all = proof_only(log.all + [:enemy_at(position, found)])
  found
}

pub inline fn sight(sensors: any Sensors, enemy: Enemy, edit log: Log) -> Sighting? {
  claim log.all == old log.all + [:sight(enemy, result)]

  seen = sensors.sight(enemy)
  log.all = proof_only(log.all + [:sight(enemy, seen)])
  seen
}

pub inline fn is_loaded(sensors: any Sensors, edit log: Log) -> Bool {
  claim log.all == old log.all + [:is_loaded(result)]

  answer = sensors.is_loaded()
  log.all = proof_only(log.all + [:is_loaded(answer)])
  answer
}
