// Why the checked interpreter finds nothing wrong with an acceptable program, and only asks about
// enemies that a scan gave it.

part of tagged

// Whether no path from here goes wrong. After a change to a slot, its types needn't be those of any
// path from the program's start.
pub spec fn Checked.is_safe_in(self, bytes: [u8]) -> Bool {
  safety.is_acceptable(bytes)
    and @status is not :unsafe
    and reach.is_safe_from(bytes, safety.Point { offset: @offset, shape: @shape() })
}

pub proof fn restart_is_safe(bytes: [u8], asked: Int, status: Status) {
  require safety.is_acceptable(bytes), status is not :unsafe
  claim restarted(asked, status).is_safe_in(bytes)

  reach.start_is_safe(bytes)
}

pub proof fn step_stays_safe(from: Checked, bytes: [u8], log: [Exchange]) {
  require from.is_safe_in(bytes)
  claim from.stepped(bytes, log).is_safe_in(bytes)
  claim if from.status is :running {
    (op, operand) = (op_at(bytes, from.offset), operand_at(bytes, from.offset))
    safety.stepped(from.shape(), op, operand) is not none
      and from.stepped(bytes, log) == from.performed(op, operand, end_of(bytes, from.offset), log)
  }

  if from.status is not :running { return }
  point = safety.Point { offset: from.offset, shape: from.shape() }
  (op, operand) = (op_at(bytes, from.offset), operand_at(bytes, from.offset))
  reach.move_is_safe(bytes, point, true)
  reach.move_is_safe(bytes, point, false)
  step_has_its_shape(from, op, operand, end_of(bytes, from.offset), log)
  next = from.performed(op, operand, end_of(bytes, from.offset), log)
  if next == restarted(next.asked, next.status) { restart_is_safe(bytes, next.asked, next.status) }
}

proof fn step_has_its_shape(from: Checked, op: Op, operand: Int, end: Int, log: [Exchange]) {
  require from.status is :running

  spec next = from.performed(op, operand, end, log)
  claim next.status is not :unsafe
  claim if safety.stepped(from.shape(), op, operand) is some(after) {
    next == restarted(next.asked, next.status)
      or (encoding.can_jump(op) and next.offset == operand and next.shape() == after)
      or (op is not (:jump | :halt)
        and next.offset == end
        and next.shape() == safety.carried_on(after, op))
  }

  cases op
}

pub proof fn run_stays_safe(from: Checked, bytes: [u8], count: Int, log: [Exchange]) {
  require from.is_safe_in(bytes)
  claim from.after(bytes, count, log).is_safe_in(bytes)
  decreases count

  if count <= 0 { return }
  run_stays_safe(from, bytes, count - 1, log)
  step_stays_safe(from.after(bytes, count - 1, log), bytes, log)
}

// Whether all the enemies that it holds, and all that it has asked about, came from a scan.
pub spec fn Checked.only_knows_scanned(self, log: [Exchange]) -> Bool {
  0 <= @asked <= log.size
    and (every value in @stack { is_scanned(value, log, @asked) })
    and (every held in @slots {
      if held is some(value) { is_scanned(value, log, @asked) }
    })
    and only_sights_scanned(log, @asked)
}

spec fn is_scanned(value: Value, log: [Exchange], count: Int) -> Bool {
  if value is :enemy(enemy) { questions.was_scanned(enemy, log, count) } else { true }
}

// Whether a shot was at an enemy that the last question found in sight.
pub spec fn Checked.saw_its_target(self, log: [Exchange]) -> Bool {
  if @status is :fired(enemy) {
    log.get(@asked - 1) is some(:sight(seen, some(_))) and seen == enemy
  } else {
    true
  }
}

proof fn step_only_knows_scanned(from: Checked, bytes: [u8], log: [Exchange]) {
  require from.only_knows_scanned(log), from.saw_its_target(log)

  spec next = from.stepped(bytes, log)
  claim next.only_knows_scanned(log) and next.saw_its_target(log) and next.asked <= from.asked + 1

  if from.status is not :running { return }
  op = op_at(bytes, from.offset)
  done = from.performed(op, operand_at(bytes, from.offset), end_of(bytes, from.offset), log)
  prove is_scanned(from.below_top(0), log, from.asked)
    and is_scanned(from.below_top(1), log, from.asked)
  prove done.only_knows_scanned(log)
      and done.saw_its_target(log)
      and done.asked <= from.asked + 1 by {
    cases op
  }
}

// It also asks at most one question for each instruction.
pub proof fn run_only_knows_scanned(from: Checked, bytes: [u8], count: Int, log: [Exchange]) {
  require from.only_knows_scanned(log), from.status is :running, count >= 0

  spec end = from.after(bytes, count, log)
  claim end.only_knows_scanned(log) and end.saw_its_target(log) and end.asked <= from.asked + count

  decreases count

  if count == 0 { return }
  run_only_knows_scanned(from, bytes, count - 1, log)
  step_only_knows_scanned(from.after(bytes, count - 1, log), bytes, log)
}

pub proof fn ended_run_restarts(from: Checked, bytes: [u8], count: Int, log: [Exchange]) {
  require from.status is :running

  spec end = from.after(bytes, count, log)
  claim if end.status is :halted | :faulted(..) { end == restarted(end.asked, end.status) }

  decreases count

  if count <= 0 { return }
  ended_run_restarts(from, bytes, count - 1, log)
  before = from.after(bytes, count - 1, log)
  unfold before.stepped(bytes, log)
}
