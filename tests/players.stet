// Writes programs like those that players write, for tests and timings. Each has several tactics,
// which it uses in turn. A tactic scans the enemies in range, scores each, and fires at the best.

import random
import turret { Op }
import ./calls { Call }

// The slots that a player has chosen. `last` is the enemy that was last fired at, and `shots`
// counts the shots.
data Slots { position: u8, enemy: u8, score: u8, best: u8, best_score: u8, last: u8, shots: u8 }

type Player { rng: random.Rng, slots: Slots, calls: List<Call> = [], labels: Int = 0 }

// Returns the calls that build a program of 300 to 400 instructions.
pub fn program(seed: Int) -> List<Call> {
  var rng = random.new(seed)
  loop {
    chosen = rng.sample(List.filled_by(16, slot => u8(slot)), 7)
    [position, enemy, score, best, best_score, last, shots] = chosen else panic("there are seven")
    var player = Player {
      rng: random.new(rng.next()),
      slots: Slots { position, enemy, score, best, best_score, last, shots },
    }

    player.write_program()
    if player.instruction_count() <= 400 { return player.calls }
  }
}

fn Player.instruction_count(self) -> Int { @calls.count(call => call is not :label(_)) }

fn Player.write_program(edit self) {
  @write([:push(0), :scan("idle"), :store(@slots.last), :push(0), :store(@slots.shots)])
  @write([:label("top")])
  while @instruction_count() < 310 { @tactic() }
  @write([:jump("top"), :label("idle"), :op(:halt)])
}

fn Player.tactic(edit self) {
  Slots { position, enemy, score, best, best_score, last, shots } = @slots
  (next, skip, done) = (@new_label("next"), @new_label("skip"), @new_label("done"))
  wants_highest = @rng.chance(0.5)
  @write([:load(last), :store(best), :push(if wants_highest { -1_000_000 } else { 1_000_000 })])
  @write([:store(best_score), :push(0)])

  // Some players keep the position in a slot, and others on the stack.
  is_on_stack = @rng.chance(0.3)
  if is_on_stack {
    @write([:label(next), :op(:duplicate)])
  } else {
    @write([:store(position), :label(next), :load(position)])
  }

  @write([:scan(done), :store(enemy)])
  if @rng.chance(0.4) {
    @condition()
    @write([:jump_unless(skip)])
  }

  @scoring()
  @write([:store(score)])
  for _ in 0..@rng.between(1, 2) { @bonus() }

  (low, high) = if wants_highest { (best_score, score) } else { (score, best_score) }
  @write([:load(low), :load(high), :op(:less), :jump_unless(skip)])
  @write([:load(score), :store(best_score), :load(enemy), :store(best), :label(skip)])
  if is_on_stack {
    @write([:push(1), :op(:add), :jump(next), :label(done), :op(:drop)])
  } else {
    @write([:load(position), :push(1), :op(:add), :store(position), :jump(next), :label(done)])
  }

  (hold, end) = (@new_label("hold"), @new_label("end"))
  @write([:op(:is_loaded), :load(best), :op(:is_present), :op(:both), :jump_unless(hold)])
  @write([:load(shots), :push(1), :op(:add), :store(shots)])
  @write([:load(best), :op(:duplicate), :store(last), :op(:fire), :jump(end)])
  @write([:label(hold), :op(:wait), :label(end)])
}

// Pushes a weighted sum of the enemy's health, distance and speed, in some order.
fn Player.scoring(edit self) {
  for index, sense in @rng.sample<Op>([:health, :distance, :speed], 3) {
    reading: [Call; 2] = [:load(@slots.enemy), :op(sense)]
    match @rng.below(10) {
      0 | 1 => @write([:push(@between(5, 250)), reading[0], reading[1], :op(:subtract)])
      2 => @write([reading[0], reading[1], :push(@between(1, 50)), :op(:add)])
      else => @write(reading)
    }

    match @rng.below(10) {
      0 => {}
      1 => @write([:push(@between(2, 40)), :op(:multiply), :push(@between(2, 9)), :op(:divide)])
      2 => @write([:load(@slots.enemy), :op(:speed), :op(@either(:multiply, :divide))])
      else => @write([:push(@between(2, 40)), :op(:multiply)])
    }

    if index > 0 { @write([:op(@either(:add, :subtract))]) }
  }
}

// Changes the score of some enemies, and sometimes of the others too.
fn Player.bonus(edit self) {
  otherwise = @new_label("otherwise")
  @condition()
  @write([if @rng.chance(0.7) { :jump_unless(otherwise) } else { :jump_if(otherwise) }])
  @adjust()
  if @rng.chance(0.3) {
    end = @new_label("end")
    @write([:jump(end), :label(otherwise)])
    @adjust()
    @write([:label(end)])
  } else {
    @write([:label(otherwise)])
  }
}

fn Player.adjust(edit self) {
  @write([:load(@slots.score)])
  match @rng.below(6) {
    0 => @write([:push(@between(2, 4)), :op(@either(:multiply, :divide))])
    1 => @write([:load(@slots.shots), :push(@between(2, 50)), :op(:remainder), :op(:add)])
    else => @write([:push(@between(10, 500)), :op(@either(:add, :subtract))])
  }

  @write([:store(@slots.score)])
}

fn Player.condition(edit self) {
  match @rng.below(8) {
    0 => @write([:load(@slots.enemy), :load(@slots.last), :op(:same_enemy)])
    1 => {
      @threshold()
      @threshold()
      @write([:op(@either(:both, :either))])
    }
    else => @threshold()
  }
}

fn Player.threshold(edit self) {
  (sense, limit): (Op, i32) = match @rng.below(3) {
    0 => (:health, @between(20, 180))
    1 => (:distance, @between(10, 90))
    else => (:speed, @between(2, 5))
  }

  if @rng.chance(0.6) {
    @write([:load(@slots.enemy), :op(sense), :push(limit), :op(:less)])
  } else {
    @write([:push(limit), :load(@slots.enemy), :op(sense), :op(:less)])
  }

  if @rng.chance(0.1) { @write([:op(:invert)]) }
}

fn Player.write(edit self, calls: [Call]) { @calls.extend(calls) }

fn Player.between(edit self, low: i32, high: i32) -> i32 { i32(@rng.between(low, high)) }

fn Player.either(edit self, one: Op, other: Op) -> Op {
  if @rng.chance(0.5) { one } else { other }
}

fn Player.new_label(edit self, word: Str) -> Text {
  @labels += 1
  "{word} {@labels}"
}
