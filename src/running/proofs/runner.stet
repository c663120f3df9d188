// Why running a translation's steps does what the program does.
//
// The runner is *on track* if the rest of its run leaves the tick to end as the program would. The
// translation promises that at each entry, and a step doesn't change where the run leads.

part of steps

spec fn core_of(values: Registers, log: [Exchange], balance: Int) -> Core {
  Core { bank: Bank { values }, asked: log.size, balance }
}

spec fn faulted_core(log: [Exchange], fault: Fault) -> Core {
  core_of(registers.new(), log, 0).ended(:faulted(fault.offset, fault.cause))
}

// Whether a step can find the offset for any fault that it may have.
spec fn is_listed(core: Core, step: Step, log: [Exchange], measure_offsets: List<u16>) -> Bool {
  every script: Script {
    if log.is_prefix_of(script.log) {
      core.did(step, World { log: script.log, measure_offsets }).stop != :over(:unsafe)
    }
  }
}

// The tick began at `start` with `fuel`, and had `at_entry` left at the last entry that it jumped
// to.
spec fn is_on_track(
  translation: Translation,
  bytes: [u8],
  index: Int,
  core: Core,
  log: [Exchange],
  start: State,
  fuel: Int,
  at_entry: Int,
) -> Bool {
  every script: Script {
    if log.is_prefix_of(script.log) {
      translation.leads_to(
        translation.ran(index, core, script.log),
        start.ticked(bytes, fuel, script.log),
        at_entry,
        bytes,
        script.log,
      )
    }
  }
}

proof fn entry_is_on_track(
  translation: Translation,
  bytes: [u8],
  entry: Entry,
  core: Core,
  log: [Exchange],
  start: State,
  fuel: Int,
) {
  require translation.is_of(bytes),
    translation.entries.has(entry),
    core.stop is none,
    core.balance >= 0
  require every script: Script {
    if log.is_prefix_of(script.log) {
      start.ticked(bytes, fuel, script.log)
        == state_at(entry.cursor, core).ticked(bytes, core.balance + entry.cost, script.log)
    }
  }

  claim is_on_track(
    translation,
    bytes,
    entry.step,
    core,
    log,
    start,
    fuel,
    core.balance + entry.cost,
  )
  claim entry.step < translation.steps.size
}

proof fn step_keeps_track(
  translation: Translation,
  bytes: [u8],
  index: Int,
  core: Core,
  log: [Exchange],
  start: State,
  fuel: Int,
  at_entry: Int,
) {
  require is_on_track(translation, bytes, index, core, log, start, fuel, at_entry),
    index >= 0,
    core.stop is none
  claim index < translation.steps.size
    and is_listed(core, translation.steps[index], log, translation.measure_offsets)
  claim every script: Script {
    if log.is_prefix_of(script.log) and index < translation.steps.size {
      after = core.did(translation.steps[index], World {
        log: script.log,
        measure_offsets: translation.measure_offsets,
      })

      translation.leads_to(
        translation.ran(index + 1, after, script.log),
        start.ticked(bytes, fuel, script.log),
        at_entry,
        bytes,
        script.log,
      )
    }
  }

  prove translation.ran(index, core, Script { log }.log).stop is not none
  prove every script: Script {
    after = core.did(translation.steps[index], World {
      log: script.log,
      measure_offsets: translation.measure_offsets,
    })

    translation.ran(index, core, script.log) == translation.ran(index + 1, after, script.log)
  } by {
    effects.first_step_runs(core, translation.steps, index, World {
      log: script.log,
      measure_offsets: translation.measure_offsets,
    })
  }
}

// Only asks its caller to show what a step has done.
proof fn did(core: Core, step: Step, after: Core, log: [Exchange]) {
  require every world: World {
    if log.is_prefix_of(world.log) { core.did(step, world) == after }
  }

  claim every world: World {
    if log.is_prefix_of(world.log) { core.did(step, world) == after }
  }

  claim log.is_prefix_of(Script { log }.log)
}

proof fn exit_keeps_track(
  translation: Translation,
  bytes: [u8],
  core: Core,
  exit: Exit,
  log: [Exchange],
  start: State,
  fuel: Int,
  at_entry: Int,
) {
  require core.stop is none,
    every script: Script {
      if log.is_prefix_of(script.log) {
        translation.leads_to(
          core.left(exit, :running),
          start.ticked(bytes, fuel, script.log),
          at_entry,
          bytes,
          script.log,
        )
      }
    }

  require translation.is_of(bytes)

  spec (entry, paid) =
    (translation.entry_of(exit), Core { ..core, balance: core.balance - exit.charge })
  claim exit.entry < translation.entries.size and 0 <= paid.balance + entry.cost < at_entry
  claim every script: Script {
    if log.is_prefix_of(script.log) {
      start.ticked(bytes, fuel, script.log)
        == state_at(entry.cursor, core).ticked(bytes, paid.balance + entry.cost, script.log)
    }
  }

  claim if paid.balance >= 0 {
    exit.step < translation.steps.size
      and is_on_track(
        translation,
        bytes,
        exit.step,
        paid,
        log,
        start,
        fuel,
        paid.balance + entry.cost,
      )
  }

  prove translation.leads_to(
    core.left(exit, :running),
    start.ticked(bytes, fuel, Script { log }.log),
    at_entry,
    bytes,
    log,
  )
  if paid.balance >= 0 {
    entry_is_on_track(translation, bytes, entry, paid, log, start, fuel)
  }
}
