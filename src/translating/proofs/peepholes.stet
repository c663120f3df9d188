// Why the emitter may change steps that it has already written.

part of emitter

// Whether a step that a measurement may be moved above reads or writes a register.
spec fn touches(step: DraftStep, r: Register) -> Bool {
  match step {
    :assign(to, first, second, third, _) =>
      to == r or first.register == r or second.register == r or third.register == r
    :compare(it) =>
      it.to == r or tests(it.test, r) or it.if_holds.register == r or it.otherwise == r
    :choose(it) => it.to == r or tests(it.guard.test, r) or sums(it.value, r)
    :choose_two(guard, first, second) => tests(guard.test, r)
      or first.to == r
      or first.value.register == r
      or second.to == r
      or second.value.register == r
    :multiply(it) | :divide(it) | :remainder(it) =>
      it.to == r or sums(it.value, r) or it.by.register == r
    else => false
  }
}

spec fn tests(test: Test, register: Register) -> Bool {
  test.left == register or test.right.register == register
}

spec fn sums(sum: ShortSum, register: Register) -> Bool {
  sum.scaled.register == register or sum.added == register
}

// Whether `longer` takes the same measurements as `open`, and then one more.
spec fn adds_one(open: Measuring, longer: Measuring, op: Op, to: Writable) -> Bool {
  open.count < reading_count
    and longer.count == open.count + 1
    and longer.enemy == open.enemy
    and longer.first == open.first
    and longer.to == open.to.with_item_at(open.count, to)
    and effects.measure_at(longer.measures, open.count) == op
    and every k in 0..open.count {
      effects.measure_at(longer.measures, k) == effects.measure_at(open.measures, k)
    }
}

spec fn measured_again(core: Core, open: Measuring, op: Op, to: Writable, world: World) -> Core {
  core.measured_once(core.get(open.enemy), op, to, open.first + open.count, world)
}

spec fn keeps_enemy(open: Measuring) -> Bool {
  open.enemy != held and every k in 0..open.count { open.to[k] != open.enemy }
}

proof fn first_measurements_are_kept(
  core: Core,
  open: Measuring,
  longer: Measuring,
  op: Op,
  to: Writable,
  id: Int,
  count: Int,
  world: World,
) {
  require adds_one(open, longer, op, to), keeps_enemy(open), 0 <= count <= open.count

  spec after = core.measured(open, id, count, world)
  claim core.measured(longer, id, count, world) == after
  claim after.stop is not none or after.get(open.enemy) == core.get(open.enemy)

  decreases count

  if count > 0 {
    first_measurements_are_kept(core, open, longer, op, to, id, count - 1, world)
  }
}

proof fn untouched_register_is_ignored(
  core: Core,
  step: DraftStep,
  enemy: Register,
  to: Writable,
  value: Int,
  world: World,
) {
  require core.stop is none,
    step.can_follow(enemy),
    enemy != held,
    not touches(step, to),
    Int.min_value() <= value <= Int.max_value()

  spec after = core.did(step, world)
  claim after.stop is none and after.asked == core.asked and after.get(enemy) == core.get(enemy)
  claim core.answered().set(to, value).did(step, world) == after.answered().set(to, value)

  unfold core.did(step, world)
  unfold core.answered().set(to, value).did(step, world)
  cases step
}

proof fn measurement_moves_up(
  core: Core,
  step: DraftStep,
  open: Measuring,
  op: Op,
  to: Writable,
  world: World,
) {
  require step.can_follow(open.enemy), open.enemy != held, not touches(step, to)
  claim measured_again(core, open, op, to, world).did(step, world)
    == measured_again(core.did(step, world), open, op, to, world)

  if core.stop is not none { return }
  value = if world.log.get(core.asked) is some(:sight(_, some(seen))) {
    tagged.reading_of(seen, op)
  } else {
    0
  }

  untouched_register_is_ignored(core, step, open.enemy, to, value, world)
}

proof fn measurement_can_join(
  trial: Trial,
  steps: [DraftStep],
  index: Int,
  open: Measuring,
  longer: Measuring,
  op: Op,
  to: Writable,
) {
  require 0 <= trial.from <= index < steps.size, steps[index] == :measure(open)
  require adds_one(open, longer, op, to), keeps_enemy(open)
  require every later in index + 1..steps.size {
    steps[later].can_follow(open.enemy) and not touches(steps[later], to)
  }

  claim ran(trial, steps.with_item_at(index, :measure(longer)))
    == measured_again(ran(trial, steps), open, op, to, trial.world)
  decreases steps.size

  last = steps.size - 1
  (before, joined) = (ran(trial, steps[..last]), steps.with_item_at(index, :measure(longer)))
  prove ran(trial, joined) == ran(trial, joined[..last]).did(joined[last], trial.world)
  if index == last {
    first_measurements_are_kept(
      before,
      open,
      longer,
      op,
      to,
      before.get(open.enemy),
      open.count,
      trial.world,
    )
  } else {
    measurement_can_join(trial, steps[..last], index, open, longer, op, to)
    measurement_moves_up(before, steps[last], open, op, to, trial.world)
  }
}
