// The words in which the translator's claims are written, and the lemmas that they share.
//
// Each method *keeps up*: a trial that agreed with the program before it still does. A trial from a
// new entry agrees to begin with, so in the end every trial from every entry does.

part of translator

spec fn Translator.is_ready(self) -> Bool { @passed >= 0 and reaches(@bytes, @next, @out.depth) }

spec fn Translator.op(self) -> Op { op_at(@bytes, @next) }

spec fn Translator.agrees(self, trial: Trial) -> Bool {
  agrees(trial, @out.view(trial), @bytes, @next, @passed)
}

// Whether this is later in the same stretch between two entries.
spec fn Translator.is_after(self, before: Translator) -> Bool {
  @bytes == before.bytes
    and @entries == before.entries
    and @run_ends == before.run_ends
    and @passed >= before.passed
    and @out.keeps_sealed(before.out)
    and before.out.measure_offsets.is_prefix_of(@out.measure_offsets)
}

spec fn Translator.keeps_up(self, before: Translator) -> Bool {
  @is_after(before) and every trial: Trial {
    if @out.takes(trial) {
      (before.out.view(trial).is_going() or @out.view(trial) == before.out.view(trial))
        and if before.agrees(trial) { @agrees(trial) }
    }
  }
}

spec fn Translator.has_ended_run(self) -> Bool {
  @out.steps.size > @out.sealed and ends_run(@out.steps[@out.steps.size - 1])
}

// Whether the instruction at an offset has been passed, and a store after it if `to` is a slot.
spec fn Translator.has_passed(self, offset: Int, passed: Int, to: Int) -> Bool {
  end = end_of(@bytes, offset)
  if to < first_slot { return @next == end and @passed == passed + 1 }
  stores_in(@bytes, end, to) and @next == end + 2 and @passed == passed + 2
}

spec fn stores_in(bytes: [u8], offset: Int, to: Int) -> Bool {
  op_at(bytes, offset) is :store and first_slot + operand_at(bytes, offset) == to
}

// Whether the steps have done the next instruction of `before`, and a store if `to` is a slot.
spec fn Translator.has_done(self, before: Translator, to: Int) -> Bool {
  @is_after(before)
    and @has_passed(before.next, before.passed, to)
    and @out.is_in_arm() == before.out.is_in_arm()
    and @out.depth
      == depth_after(@bytes, before.next, before.out.depth)
        + Int(before.op() is :scan)
        - Int(to >= first_slot)
    and every trial: Trial {
      done = performed_at(
        before.out.view(trial),
        @bytes,
        before.next,
        before.passed + 1,
        trial.world.log,
      )
      if @out.takes(trial) {
        @out.view(trial) == if to >= first_slot { done.stored(to) } else { done }
      }
    }
}

// What translating an instruction claims.
spec fn Translator.has_translated(self, before: Translator) -> Bool {
  @keeps_up(before)
    and @passed > before.passed
    and @out.is_in_arm() == before.out.is_in_arm()
    and @next >= 0
    and (before.op() is :jump | :halt or @is_ready())
}

proof fn done_is_translated(before: Translator, after: Translator, to: Int) {
  require before.is_ready(), after.has_done(before, to), not is_conditional(before.op())
  require to < first_slot or before.op() is not (:jump | :halt)
  claim after.has_translated(before)

  (bytes, end) = (before.bytes, end_of(before.bytes, before.next))
  reach.step_is_in_bounds(bytes, before.next, before.out.depth)
  if to >= first_slot { reach.step_is_in_bounds(bytes, end, after.out.depth + 1) }
  prove every trial: Trial {
    if after.out.takes(trial) and before.agrees(trial) { after.agrees(trial) }
  } by {
    done =
      performed_at(before.out.view(trial), bytes, before.next, before.passed + 1, trial.world.log)
    agreement.instruction_agrees(trial, before.out.view(trial), bytes, before.next, before.passed)
    if to >= first_slot {
      agreement.instruction_agrees(trial, done, bytes, end, before.passed + 1)
    }
  }
}

// A scan's enemy can go straight to the slot that a copy of it is stored in.
proof fn kept_scan_is_translated(before: Translator, after: Translator, slot: Int) {
  spec (bytes, end) = (before.bytes, end_of(before.bytes, before.next))

  require before.is_ready(),
    before.op() is :scan,
    op_at(bytes, end) is :duplicate,
    stores_in(bytes, end + 1, slot)
  require after.is_after(before), after.next == end + 3, after.passed == before.passed + 3
  require after.out.depth == before.out.depth, after.out.is_in_arm() == before.out.is_in_arm()
  require every trial: Trial {
    done =
      performed_at(before.out.view(trial), bytes, before.next, before.passed + 1, trial.world.log)
    if after.out.takes(trial) {
      after.out.view(trial) == done.stored(slot).pushed(done.below_top(0))
    }
  }

  claim after.has_translated(before)

  reach.step_is_in_bounds(before.bytes, before.next, before.out.depth)
  next = end_of(before.bytes, before.next)
  reach.step_is_in_bounds(before.bytes, next, before.out.depth)
  reach.step_is_in_bounds(before.bytes, next + 1, before.out.depth + 1)
  prove every trial: Trial {
    if after.out.takes(trial) and before.agrees(trial) { after.agrees(trial) }
  } by {
    done = performed_at(
      before.out.view(trial),
      before.bytes,
      before.next,
      before.passed + 1,
      trial.world.log,
    )
    agreement.instruction_agrees(
      trial,
      before.out.view(trial),
      before.bytes,
      before.next,
      before.passed,
    )
    kept_store_agrees(trial, done, before.bytes, next, before.passed + 1, slot)
  }
}

proof fn kept_store_agrees(
  trial: Trial,
  view: View,
  bytes: [u8],
  here: Int,
  passed: Int,
  slot: Int,
) {
  require agrees(trial, view, bytes, here, passed),
    op_at(bytes, here) is :duplicate,
    stores_in(bytes, here + 1, slot)
  require agreement.suits(view, :store, slot - first_slot)
  claim agrees(trial, view.stored(slot).pushed(view.below_top(0)), bytes, here + 3, passed + 2)
}

// Whether a register is free for an instruction's result.
spec fn Translator.can_produce(self, to: Writable) -> Bool {
  @out.is_unread(to)
    and if @out.is_in_arm() {
      to == spare
    } else {
      to >= first_slot or to == max_depth - 1 - @out.depth
    }
}

// Whether each trial that's going is at the jump's target or just after it, as the test says.
spec fn Translator.agrees_on_a_way(self, trial: Trial, jumps: Test, target: Int) -> Bool {
  @passed > trial.passed
    and agrees(
      trial,
      @out.view(trial),
      @bytes,
      if @out.core(trial).passes(jumps) { target } else { @next },
      @passed,
    )
}

spec fn Translator.is_at_fork(self, jumps: Test, target: Int) -> Bool {
  @is_ready()
    and reaches(@bytes, target, @out.depth)
    and not @out.is_in_arm()
    and @out.is_settled()
    and @out.can_push(:test(jumps))
}

spec fn Translator.has_forked(self, before: Translator, jumps: Test, exit: DraftExit) -> Bool {
  @is_after(before)
    and @is_at_fork(jumps, exit.target.offset)
    and @passed > before.passed
    and exit.target.depth == @out.depth
    and exit.passed == @passed
    and every trial: Trial {
      if @out.takes(trial) {
        (before.out.view(trial).is_going() or @out.view(trial) == before.out.view(trial))
          and if before.agrees(trial) { @agrees_on_a_way(trial, jumps, exit.target.offset) }
      }
    }
}

spec fn Translator.has_joined(self, before: Translator, jumps: Test, target: Int) -> Bool {
  @is_after(before) and @is_ready() and not @out.is_in_arm() and every trial: Trial {
    if @out.takes(trial) {
      (before.out.view(trial).is_going() or @out.view(trial) == before.out.view(trial))
        and if before.agrees_on_a_way(trial, jumps, target) { @agrees(trial) }
    }
  }
}

proof fn branch_keeps_up(
  before: Translator,
  forked: Translator,
  after: Translator,
  jumps: Test,
  exit: DraftExit,
) {
  require forked.has_forked(before, jumps, exit),
    after.is_after(forked),
    after.next == forked.next,
    after.passed == forked.passed
  require after.out.formulas() == forked.out.formulas(),
    after.out.depth == forked.out.depth,
    after.out.is_settled(),
    not after.out.is_in_arm()
  require every trial: Trial {
    if after.out.takes(trial) {
      after.out.core(trial) == forked.out.core(trial).did(:branch(jumps, exit), trial.world)
    }
  }

  claim after.keeps_up(before)

  prove every trial: Trial {
    view = forked.out.view(trial)
    if after.out.takes(trial) {
      after.out.view(trial)
        == if forked.out.core(trial).passes(jumps) {
          view.left(exit.target.offset, :running, after.passed)
        } else {
          view
        }
    }
  } by {
    if forked.out.view(trial).is_going() {
      emitter.settled_stack_is_in_registers(forked.out, trial)
    }
  }
}

// Whether an arm has changed nothing, and given back its fuel.
spec fn is_skipped(before: Core, after: Core, instructions: Int) -> Bool {
  after.stop is none
    and views.all_of(after) == views.all_of(before)
    and after.balance == before.balance + instructions
}

spec fn Translator.has_done_arm(
  self,
  before: Translator,
  test: Test,
  instructions: Int,
  end: Int,
) -> Bool {
  @is_after(before)
    and @passed == before.passed + instructions
    and reaches(@bytes, end, @out.depth)
    and not @out.is_in_arm()
    and @out.is_settled()
    and every trial: Trial {
      if @out.takes(trial) { @has_tried_arm(before, test, instructions, end, trial) }
    }
}

spec fn Translator.has_tried_arm(
  self,
  before: Translator,
  test: Test,
  instructions: Int,
  end: Int,
  trial: Trial,
) -> Bool {
  (earlier, core) = (before.out.core(trial), @out.core(trial))
  if earlier.stop is none and not earlier.passes(test) {
    is_skipped(earlier, core, instructions) and (instructions == 0 or core.passes(last_test_failed))
  } else {
    (earlier.stop is none or @out.view(trial) == before.out.view(trial))
      and if before.agrees(trial) {
        agrees(trial, @out.view(trial), @bytes, end, @passed)
          and (instructions == 0 or core.stop is not none or not core.passes(last_test_failed))
      }
  }
}

proof fn skipped_arm_agrees(
  before: Emitter,
  after: Emitter,
  instructions: Int,
  trial: Trial,
  bytes: [u8],
  here: Int,
  passed: Int,
) {
  require before.is_settled(),
    after.is_settled(),
    not before.is_in_arm(),
    not after.is_in_arm(),
    before.depth == after.depth
  require before.core(trial).stop is none,
    is_skipped(before.core(trial), after.core(trial), instructions)
  require agrees(trial, before.view(trial), bytes, here, passed),
    passed > trial.passed,
    instructions >= 0
  claim agrees(trial, after.view(trial), bytes, here, passed + instructions)

  emitter.settled_stack_is_in_registers(before, trial)
  emitter.settled_stack_is_in_registers(after, trial)
  agreement.skipping_agrees(trial, before.view(trial), bytes, here, passed, instructions)
}

proof fn one_arm_joins(
  forked: Translator,
  done: Translator,
  after: Translator,
  jumps: Test,
  stays: Test,
  instructions: u8,
) {
  require forked.is_at_fork(jumps, after.next),
    done.has_done_arm(forked, stays, instructions, after.next)
  require after == Translator { ..done, next: after.next },
    every core: Core { core.passes(stays) != core.passes(jumps) }
  claim after.has_joined(forked, jumps, after.next)

  reach.depth_is_unique(forked.bytes, after.next, forked.out.depth, done.out.depth)
  prove every trial: Trial {
    if after.out.takes(trial) and forked.agrees_on_a_way(trial, jumps, after.next) {
      after.agrees(trial)
    }
  } by {
    core = forked.out.core(trial)
    if core.stop is none and core.passes(jumps) {
      skipped_arm_agrees(
        forked.out, after.out, instructions, trial, forked.bytes, after.next, forked.passed,
      )
    }
  }
}

proof fn two_arms_join(
  forked: Translator,
  first: Translator,
  restarted: Translator,
  second: Translator,
  after: Translator,
  jumps: Test,
  stays: Test,
  one: u8,
  other: u8,
) {
  spec (target, end) = (restarted.next, after.next)

  require forked.is_at_fork(jumps, target), first.has_done_arm(forked, stays, one, end), one > 0
  require restarted.is_after(first),
    restarted.passed == first.passed,
    restarted.out.steps == first.out.steps
  require restarted.out.depth == forked.out.depth,
    restarted.out.is_settled(),
    not restarted.out.is_in_arm()
  require second.has_done_arm(restarted, last_test_failed, other, end),
    after == Translator { ..second, next: end }
  require every core: Core { core.passes(stays) != core.passes(jumps) }

  claim after.has_joined(forked, jumps, target)

  reach.depth_is_unique(forked.bytes, after.next, first.out.depth, second.out.depth)
  prove every trial: Trial {
    if after.out.takes(trial) {
      first.has_tried_arm(forked, stays, one, after.next, trial)
        and second.has_tried_arm(restarted, last_test_failed, other, after.next, trial)
        and restarted.out.core(trial) == first.out.core(trial)
    }
  }

  prove every trial: Trial {
    if after.out.takes(trial) and forked.agrees_on_a_way(trial, jumps, restarted.next) {
      after.agrees(trial)
    }
  } by {
    (core, bytes) = (forked.out.core(trial), forked.bytes)
    if core.stop is none and core.passes(jumps) {
      skipped_arm_agrees(
        forked.out, restarted.out, one, trial, bytes, restarted.next, forked.passed,
      )
    } else if core.stop is none and first.out.core(trial).stop is none {
      skipped_arm_agrees(first.out, after.out, other, trial, bytes, after.next, first.passed)
    }
  }
}

// Whether each trial from an entry agrees with the program, as far as its run has been translated.
spec fn Translator.is_right_from(self, entry: DraftEntry) -> Bool {
  is_over = entry.step < @run_ends.size
  limit = if is_over { @run_ends[entry.step] } else { @passed }
  entry.step <= @out.sealed
    and 0 <= entry.passed <= limit
    and reaches(@bytes, entry.cursor.offset, entry.cursor.depth)
    and every trial: Trial {
      if starts(trial, entry) and @out.takes(trial) {
        if is_over {
          @out.view(trial).has_stopped() and agrees(trial, @out.view(trial), @bytes, 0, limit)
        } else {
          @agrees(trial)
        }
      }
    }
}

spec fn Translator.is_right(self) -> Bool {
  @passed >= 0
    and not @out.is_in_arm()
    and linker.are_runs(@out.steps, @run_ends)
    and every entry in @entries { @is_right_from(entry) }
}

spec fn Translator.is_in_run(self) -> Bool { @is_right() and @run_ends.size <= @out.sealed }

spec fn Translator.is_between_runs(self) -> Bool {
  @is_right()
    and @run_ends.size == @out.steps.size
    and every entry in @entries { entry.step < @run_ends.size }
}

proof fn new_entry_agrees(translator: Translator, entry: DraftEntry, trial: Trial) {
  spec out = translator.out

  require starts(trial, entry), out.is_settled(), not out.is_in_arm(), entry.step == out.steps.size
  require entry.cursor.offset == translator.next,
    entry.cursor.depth == out.depth,
    entry.passed == translator.passed

  claim translator.agrees(trial)
}

proof fn run_goes_on(before: Translator, after: Translator) {
  require before.is_in_run(), after.keeps_up(before), not after.out.is_in_arm()
  claim after.is_in_run()
}

proof fn run_is_over(before: Translator, after: Translator) {
  require before.is_in_run(),
    before.has_ended_run(),
    after == Translator { ..before, run_ends: after.run_ends }
  require after.run_ends.size == before.out.steps.size
  require every index, end in after.run_ends {
    end == (before.run_ends.get(index) else before.passed)
  }

  claim after.is_between_runs()

  prove every trial: Trial {
    if before.out.takes(trial) { before.out.view(trial).has_stopped() }
  }
}

proof fn draft_is_right(translator: Translator, draft: Draft) {
  require translator.is_between_runs(),
    draft.steps == translator.out.steps,
    draft.entries == translator.entries
  require draft.run_ends == translator.run_ends,
    draft.measure_offsets == translator.out.measure_offsets
  claim draft.is_of(translator.bytes)
}
