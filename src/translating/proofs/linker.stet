// Why a draft whose trials agree with the program makes a right translation, and its fuel is exact.

part of linker

import ../../proof_models/untagged

pub spec fn starts(trial: Trial, entry: DraftEntry) -> Bool {
  trial.from == entry.step
    and trial.passed == entry.passed
    and trial.core.stop is none
    and trial.start == state_at(entry.cursor, trial.core)
}

// Whether each step has the same end as the one before, unless that ended its run.
pub spec fn are_runs(steps: [DraftStep], run_ends: [i16]) -> Bool {
  run_ends.size <= steps.size
    and every index, end in run_ends { ends_run(steps[index]) or run_ends.get(index + 1) == end }
}

pub spec fn Draft.is_of(self, bytes: [u8]) -> Bool {
  @run_ends.size == @steps.size
    and are_runs(@steps, @run_ends)
    and every entry in @entries { @is_right_from(entry, bytes) }
}

pub spec fn Draft.is_right_from(self, entry: DraftEntry, bytes: [u8]) -> Bool {
  entry.step < @run_ends.size
    and 0 <= entry.passed <= @run_ends[entry.step]
    and reaches(bytes, entry.cursor.offset, entry.cursor.depth)
    and every trial: Trial {
      if starts(trial, entry) and trial.world.measure_offsets == @measure_offsets {
        core = trial.core.ran(@steps, trial.from, trial.world)
        core.stop is not none and agrees(trial, stopped_view(core), bytes, 0, @run_ends[entry.step])
      }
    }
}

spec fn is_linked_exit(draft: DraftExit, exit: Exit, entries: [Entry], run_end: Int) -> Bool {
  entries.get(exit.entry) is some(entry)
    and entry.cursor == draft.target
    and exit.step == entry.step
    and exit.charge == entry.cost - (run_end - draft.passed)
}

spec fn is_linked(draft: DraftStep, step: Step, entries: [Entry], run_end: Int) -> Bool {
  match draft {
    :branch(test, from) => step is :branch(_, exit)
      and step == :branch(test, exit)
      and is_linked_exit(from, exit, entries, run_end)
    :scan(to, at, from) => step is :scan(_, _, exit)
      and step == :scan(to, at, exit)
      and is_linked_exit(from, exit, entries, run_end)
    :jump(to, by, from) => step is :jump(_, _, exit)
      and step == :jump(to, by, exit)
      and is_linked_exit(from, exit, entries, run_end)
    :fire(at, offset, from) => step is :fire(_, _, exit)
      and step == :fire(at, offset, exit)
      and is_linked_exit(from, exit, entries, from.passed)
    :wait(from) => step is :wait(exit) and is_linked_exit(from, exit, entries, from.passed)
    :assign(to, first, second, third, constant) =>
      step == :assign(to, first, second, third, constant)
    :compare(it) => step == :compare(it)
    :choose(it) => step == :choose(it)
    :choose_two(guard, first, second) => step == :choose_two(guard, first, second)
    :multiply(it) => step == :multiply(it)
    :divide(it) => step == :divide(it)
    :remainder(it) => step == :remainder(it)
    :measure(it) => step == :measure(it)
    :is_present(to, enemy) => step == :is_present(to, enemy)
    :is_loaded(to) => step == :is_loaded(to)
    :halt => step == :halt
  }
}

spec fn Draft.costed(self, entry: DraftEntry, linked: Entry) -> Bool {
  linked.cursor == entry.cursor
    and linked.step == entry.step
    and @run_ends.get(entry.step) is some(end)
    and linked.cost == end - entry.passed
}

spec fn Draft.skips_to(self, entry: DraftEntry, target: DraftEntry, linked: Entry) -> Bool {
  @steps.get(entry.step) is some(:jump(_, 0, exit))
    and target.cursor == exit.target
    and @run_ends.get(target.step) is some(end)
    and linked.cursor == entry.cursor
    and linked.step == target.step
    and linked.cost == exit.passed - entry.passed + end - target.passed
}

spec fn Draft.is_linked_entry(self, entry: DraftEntry, linked: Entry) -> Bool {
  @costed(entry, linked) or any target in @entries { @skips_to(entry, target, linked) }
}

spec fn Draft.has_cursors_of(self, entries: [Entry]) -> Bool {
  entries.size == @entries.size
    and every index, entry in @entries { entries[index].cursor == entry.cursor }
}

spec fn Draft.has_steps_of(self, translation: Translation) -> Bool {
  translation.steps.size == @steps.size
    and @run_ends.size == @steps.size
    and translation.measure_offsets == @measure_offsets
    and every index, step in @steps {
      is_linked(step, translation.steps[index], translation.entries, @run_ends[index])
    }
}

// Whether two cores only differ in that one's exit is linked.
spec fn is_linked_core(draft: Core, core: Core, entries: [Entry], run_end: Int) -> Bool {
  if draft.stop is some(:left(:draft(from), status)) {
    core.stop is some(:left(:linked(exit), _))
      and core == draft.left(exit, status)
      and is_linked_exit(
        from,
        exit,
        entries,
        if status is :running { run_end } else { from.passed },
      )
  } else {
    core == draft and draft.stop is not some(:left(_, _))
  }
}

proof fn linked_step_does_the_same(
  core: Core,
  draft: DraftStep,
  step: Step,
  entries: [Entry],
  run_end: Int,
  world: World,
) {
  require core.stop is none, is_linked(draft, step, entries, run_end)
  claim is_linked_core(core.did(draft, world), core.did(step, world), entries, run_end)
  claim if ends_run(draft) { core.did(draft, world).stop is not none }

  if draft is :measure(it) {
    measuring_never_leaves(core, it, core.get(it.enemy), it.count, world)
  }
}

proof fn measuring_never_leaves(
  core: Core,
  step: steps.Measuring,
  id: Int,
  count: Int,
  world: World,
) {
  require core.stop is none
  claim core.measured(step, id, count, world).stop is none | some(:over(_))
}

proof fn linked_steps_do_the_same(
  draft: Draft,
  translation: Translation,
  from: Int,
  core: Core,
  world: World,
) {
  require draft.has_steps_of(translation),
    are_runs(draft.steps, draft.run_ends),
    0 <= from < draft.steps.size,
    core.stop is none
  claim is_linked_core(
    core.ran(draft.steps, from, world),
    core.ran(translation.steps, from, world),
    translation.entries,
    draft.run_ends[from],
  )
  decreases draft.steps.size - from

  effects.first_step_runs(core, draft.steps, from, world)
  effects.first_step_runs(core, translation.steps, from, world)
  linked_step_does_the_same(
    core,
    draft.steps[from],
    translation.steps[from],
    translation.entries,
    draft.run_ends[from],
    world,
  )
  next = core.did(draft.steps[from], world)
  if next.stop is none {
    linked_steps_do_the_same(draft, translation, from + 1, next, world)
  }
}

spec fn Draft.trial(self, entry: DraftEntry, core: Core, log: [Exchange]) -> Trial {
  Trial {
    from: entry.step,
    core,
    world: World { log, measure_offsets: @measure_offsets },
    start: state_at(entry.cursor, core),
    passed: entry.passed,
  }
}

proof fn paid_run_is_right(
  draft: Draft,
  translation: Translation,
  bytes: [u8],
  entry: DraftEntry,
  core: Core,
  log: [Exchange],
) {
  require draft.is_of(bytes), draft.has_steps_of(translation), draft.is_right_from(entry, bytes)
  require core.stop is none, core.balance >= 0

  spec fuel = core.balance + draft.run_ends[entry.step] - entry.passed
  claim translation.leads_to(
    translation.ran(entry.step, core, log),
    state_at(entry.cursor, core).ticked(bytes, fuel, log),
    fuel,
    bytes,
    log,
  )

  (trial, cost) = (draft.trial(entry, core, log), draft.run_ends[entry.step] - entry.passed)
  end = core.ran(draft.steps, entry.step, trial.world)
  prove starts(trial, entry)
    and end.stop is not none
    and agrees(trial, stopped_view(end), bytes, 0, draft.run_ends[entry.step])
  unfold agrees(trial, stopped_view(end), bytes, 0, draft.run_ends[entry.step])
  linked_steps_do_the_same(draft, translation, entry.step, core, trial.world)
  if end.stop is some(:left(:draft(exit), _)) {
    count = exit.passed - entry.passed - (end.balance - core.balance)
    untagged.runs_join(trial.start, bytes, count, core.balance + cost - count, log)
    untagged.runs_join(stopped_view(end).state, bytes, 0, core.balance + cost - count, log)
  } else {
    untagged.ended_run_stays(trial.start, bytes, cost, core.balance + cost, log)
  }
}

proof fn skipped_jump_is_right(
  draft: Draft,
  translation: Translation,
  bytes: [u8],
  entry: DraftEntry,
  target: DraftEntry,
  linked: Entry,
  core: Core,
  log: [Exchange],
) {
  require draft.is_of(bytes),
    draft.has_steps_of(translation),
    draft.is_right_from(entry, bytes),
    draft.is_right_from(target, bytes)
  require draft.skips_to(entry, target, linked), core.stop is none, core.balance >= 0

  spec fuel = core.balance + linked.cost
  claim translation.leads_to(
    translation.ran(linked.step, core, log),
    state_at(linked.cursor, core).ticked(bytes, fuel, log),
    fuel,
    bytes,
    log,
  )

  :jump(_, _, exit) = draft.steps[entry.step] else return
  trial = draft.trial(entry, core, log)
  effects.first_step_runs(core, draft.steps, entry.step, trial.world)
  count = exit.passed - entry.passed
  prove count >= 1 and trial.start.after(bytes, count, log) == state_at(target.cursor, core)
  untagged.runs_join(trial.start, bytes, count, core.balance + linked.cost - count, log)
  paid_run_is_right(draft, translation, bytes, target, core, log)
}

proof fn linked_entry_is_right(
  draft: Draft,
  translation: Translation,
  bytes: [u8],
  entry: DraftEntry,
  linked: Entry,
  core: Core,
  log: [Exchange],
) {
  require draft.is_of(bytes),
    draft.has_steps_of(translation),
    draft.is_right_from(entry, bytes),
    draft.is_linked_entry(entry, linked)
  require core.stop is none, core.balance >= 0

  spec fuel = core.balance + linked.cost
  claim translation.leads_to(
    translation.ran(linked.step, core, log),
    state_at(linked.cursor, core).ticked(bytes, fuel, log),
    fuel,
    bytes,
    log,
  )

  if draft.entries.first_where(target => draft.skips_to(entry, target, linked)) is some(target) {
    skipped_jump_is_right(draft, translation, bytes, entry, target, linked, core, log)
  } else {
    paid_run_is_right(draft, translation, bytes, entry, core, log)
  }
}

proof fn linking_is_right(draft: Draft, translation: Translation, bytes: [u8]) {
  require draft.is_of(bytes),
    draft.has_steps_of(translation),
    translation.entries.size == draft.entries.size
  require every index, entry in draft.entries {
    draft.is_linked_entry(entry, translation.entries[index])
  }

  claim translation.is_of(bytes)

  prove every index, linked in translation.entries { translation.is_right_from(linked, bytes) } by {
    entry = draft.entries[index]
    prove every core: Core {
      every script: Script {
        if core.stop is none and core.balance >= 0 {
          fuel = core.balance + linked.cost
          translation.leads_to(
            translation.ran(linked.step, core, script.log),
            state_at(linked.cursor, core).ticked(bytes, fuel, script.log),
            fuel,
            bytes,
            script.log,
          )
        }
      }
    } by {
      linked_entry_is_right(draft, translation, bytes, entry, linked, core, script.log)
    }
  }
}
