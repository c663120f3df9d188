// Translates an accepted program's bytes into steps.

part proofs/translator

import ../loader { Program }
import ../ops { Op, max_depth, size_of }
import ../proof_models/agreement { agrees, is_conditional, performed_at }
import ../proof_models/effects { Core }
import ../proof_models/reach { depth_after, reaches }
import ../proof_models/views { Trial, View }
import ../running/interpreter { Cursor }
import ../running/registers { Writable, first_slot, in_slot, on_stack, spare, zero }
import ../running/steps { Comparison, DraftExit, Measure, Operation, Term, Test, if_equal, if_less }
import ../spec/encoding { end_of, is_instruction_at, op_at, operand_at }
import ./arms { Arms }
import ./emitter { Emitter, Untranslatable, ends_run, last_test_failed }
import ./formulas { Formula, added, compared, constant, factors, held_in, multiplied }
import ./linker { Draft, DraftEntry, starts }
import ./survey { Mark, are_marks_of, survey }
import ./translation { Translation }

// A longer program is only interpreted. That keeps a turret's memory, and the time that it takes to
// translate, small whatever a player sends.
pub const max_translated_size = 8_192

// `next` is the offset of the next instruction, and `passed` counts those before it. The rest goes
// into a Draft.
type Translator {
  bytes: [u8],
  marks: List<Mark>,
  out: Emitter,
  next: Int = 0,
  passed: i16 = 0,
  entries: List<DraftEntry> = [],
  run_ends: List<i16> = [],
}
  claim are_marks_of(@marks, @bytes)

// Gives up if a step's index or a run's cost doesn't fit in 16 bits, or if what survey.stet or
// arms.stet found turns out to be wrong. So a slip in those could only cost speed.
pub fn translate(program: Program) -> Translation fails Untranslatable {
  claim never panics
  claim terminates
  claim if succeeds { result.is_of(program.bytes.value) }

  bytes = program.bytes.value[..]
  if bytes.size > max_translated_size { fail Untranslatable {} }

  proof reach.start_is_reached(bytes)
  var translator = Translator { bytes, marks: survey(bytes), out: Emitter(bytes.size / 4) }
  translator.entries.reserve(bytes.size / 16)
  translator.run_ends.reserve(bytes.size / 4)
  while translator.next < bytes.size {
    invariant translator.bytes == bytes and translator.next >= 0 and translator.is_between_runs()
    decreases (32_767 - translator.passed, bytes.size - translator.next)

    if translator.marks[translator.next].arrivals == 0 {
      translator.next += 1
    } else {
      translator.translate_run()
    }
  }

  drafted = Draft {
    steps: translator.out.steps,
    entries: translator.entries,
    marks: translator.marks,
    run_ends: translator.run_ends,
    measure_offsets: translator.out.measure_offsets,
  }

  proof draft_is_right(translator, drafted)
  drafted.linked(proof_only(bytes))
}

fn Translator.translate_run(edit self) {
  proved require @is_between_runs() and 0 <= @next < @bytes.size and @marks[@next].arrivals > 0
  claim never panics
  claim terminates
  claim if succeeds {
    @is_between_runs() and @bytes == old @bytes and @next >= 0 and @passed > old @passed
  }

  @out.restart(@marks[@next].depth)

  @out.seal()
  loop {
    invariant @is_in_run() and @is_ready() and @bytes == old @bytes and @passed >= old @passed
    decreases 32_767 - @passed

    if @marks[@next].arrivals > 0 { @add_entry() }

    spec before = self
    goes_on = if @next_op() is :jump_if | :jump_unless {
      @translate_conditional()
    } else {
      @translate_instruction() is not (:jump | :fire | :wait | :halt)
    }

    proof run_goes_on(before, self)
    if not goes_on { break }
  }

  spec ended = self
  @run_ends.grow_to(@out.steps.size, @passed)
  proof run_is_over(ended, self)
}

inline fn Translator.add_entry(edit self) {
  proved require @is_in_run() and @is_ready()
  claim never panics
  claim if succeeds { @is_in_run() and @is_ready() }

  @out.seal()
  cursor = Cursor { offset: u16(@next), depth: u8(@out.depth) }
  step = u16.of(@out.steps.size) else fail Untranslatable {}
  entry = DraftEntry { cursor, step, passed: @passed }
  @marks[@next].entry = u16.of(@entries.size) else fail Untranslatable {}
  @entries.push(entry)
  prove every trial: Trial {
    if starts(trial, entry) { @agrees(trial) }
  } by {
    new_entry_agrees(self, entry, trial)
  }
}

// Returns whether the run goes on.
fn Translator.translate_conditional(edit self) -> Bool {
  proved require @is_ready() and is_conditional(@op()) and not @out.is_in_arm()
  claim never panics
  claim terminates
  claim if succeeds {
    @keeps_up(old self)
      and @passed > old @passed
      and @next >= 0
      and not @out.is_in_arm()
      and if result { @is_ready() } else { @has_ended_run() }
  }

  (jumps, exit) = @fork()
  spec forked = self
  target = Int(exit.target.offset)
  found = arms.find(@bytes, @marks, @next, target, proof_only(@out.depth)) else {
    @out.emit(:branch(jumps, exit))
    proof branch_keeps_up(old self, forked, self, jumps, exit)
    return true
  }

  @translate_arms(found, jumps, target)
  prove @keeps_up(old self)

  // Code that's also reached from elsewhere needs its own steps, which this path jumps over.
  shared = found.shared_from else {
    // This jump no longer arrives anywhere, so the steps on both sides of its end may be merged.
    if @marks[@next].arrivals == 1 { @marks[@next].arrivals = 0 }
    return true
  }

  spec joined = self
  over = @leave_for(@next)
  @out.jump(over)
  @next = shared

  prove every trial: Trial {
    if @out.takes(trial) and (old self).agrees(trial) { @agrees(trial) }
  } by {
    agreement.leaving_agrees(trial, joined.out.view(trial), @bytes, joined.next, @passed, @next)
  }

  false
}

// Passes a conditional jump, and returns the test for whether it's taken and the way to its target.
inline fn Translator.fork(edit self) -> (Test, DraftExit) {
  proved require @is_ready() and is_conditional(@op()) and not @out.is_in_arm()
  claim never panics
  claim if succeeds { @has_forked(old self, result.0, result.1) }

  proof reach.step_is_in_bounds(@bytes, @next, @out.depth)
  op = @next_op()
  target = @target(@pass())
  condition = @out.pop(Formula.as_test)
  jumps = if op is :jump_if { condition } else { condition.inverted() }
  exit = @leave_for(target)

  prove every trial: Trial {
    if @out.takes(trial) and (old self).agrees(trial) { @agrees_on_a_way(trial, jumps, target) }
  } by {
    agreement.jump_agrees(trial, (old self).out.view(trial), @bytes, old @next, old @passed)
    if @out.view(trial).has_stopped() {
      agreement.stopped_trial_agrees(
        trial,
        @out.view(trial),
        @bytes,
        old @next,
        old @passed,
        if @out.core(trial).passes(jumps) { target } else { @next },
        @passed,
      )
    }
  }

  (jumps, exit)
}

inline fn Translator.translate_arms(edit self, found: Arms, jumps: Test, target: Int) {
  proved require @is_at_fork(jumps, target)
    and (found.second is none or found.first.instructions > 0)
  claim never panics
  claim terminates
  claim if succeeds { @has_joined(old self, jumps, target) }

  depth = @out.depth
  stays = jumps.inverted()
  end = @translate_arm(found.first.instructions, stays)
  spec first_done = self
  @next = target
  second = found.second else {
    if end != target { fail Untranslatable {} }
    proof one_arm_joins(old self, first_done, self, jumps, stays, found.first.instructions)
    return
  }

  @out.restart(depth)
  spec restarted = self
  if @translate_arm(second.instructions, last_test_failed) != end { fail Untranslatable {} }
  spec second_done = self
  @next = end
  proof two_arms_join(
    old self,
    first_done,
    restarted,
    second_done,
    self,
    jumps,
    stays,
    found.first.instructions,
    second.instructions,
  )
}

// Returns the offset that the arm leads to.
fn Translator.translate_arm(edit self, instructions: u8, test: Test) -> Int {
  proved require @is_ready() and not @out.is_in_arm() and @out.is_settled()
  proved require test == last_test_failed or @out.can_push(:test(test))
  claim never panics
  claim terminates
  claim if succeeds { @has_done_arm(old self, test, instructions, result) }

  if instructions == 0 { return @next }

  @out.begin_arm(test, instructions)
  spec begun = self
  last = Int(@passed) + instructions
  while @passed < last and @next_op() is not :jump {
    invariant @is_ready() and @out.is_in_arm() and @keeps_up(begun)
    decreases 32_767 - @passed

    if not arms.only_computes(@next_op()) { fail Untranslatable {} }
    _ = @translate_instruction()
  }

  spec computed = self
  var end = @next
  if @passed < last {
    proof reach.step_is_in_bounds(@bytes, @next, @out.depth)
    end = @target(@pass())
  }

  if @passed != last { fail Untranslatable {} }
  prove every trial: Trial {
    if computed.agrees(trial) { agrees(trial, @out.view(trial), @bytes, end, @passed) }
  } by {
    if computed.passed < last {
      agreement.jump_agrees(trial, @out.view(trial), @bytes, computed.next, computed.passed)
    }
  }

  @out.end_arm()

  end
}

// Returns the op. Some also take in the instruction after them.
fn Translator.translate_instruction(edit self) -> Op {
  proved require @is_ready()
    and not is_conditional(@op())
    and if @out.is_in_arm() { arms.only_computes(@op()) }
  claim never panics
  claim if succeeds { result == (old self).op() and @has_translated(old self) }
  claim if succeeds and result is :jump | :fire | :wait | :halt { @has_ended_run() }

  op = @next_op()
  match op {
    :drop | :swap | :over | :store => @rearrange(op)
    :duplicate => @duplicate()
    :load | :push | :push_true | :push_false => @push(op)
    :add | :subtract => @add(op)
    :multiply => @multiply()
    :divide | :remainder => @divide(op)
    :less | :equal | :same_enemy => @compare(op)
    :invert => @invert()
    :both | :either => @combine(op)
    :jump => @jump()
    :jump_if | :jump_unless => panic("translate_conditional takes these, and no arm has one")
    :scan => @scan()
    :is_present => @is_present()
    :health => @measure(:health)
    :distance => @measure(:distance)
    :speed => @measure(:speed)
    :is_loaded => @is_loaded()
    :fire => @fire()
    :wait => @wait()
    :halt => @halt()
  }

  op
}

inline fn Translator.rearrange(edit self, op: Op) {
  proved require @is_ready() and op == @op() and op is :drop | :swap | :over | :store
  claim never panics
  claim if succeeds { @has_translated(old self) }

  proof reach.step_is_in_bounds(@bytes, @next, @out.depth)
  offset = @pass()
  match op {
    :drop => @out.drop(1)
    :swap => @out.swap()
    :over => @out.push_copy(@out.depth - 2)
    else => @out.store(in_slot(@bytes[offset + 1]))
  }

  proof done_is_translated(old self, self, 0)
}

inline fn Translator.duplicate(edit self) {
  proved require @is_ready() and @op() is :duplicate
  claim never panics
  claim if succeeds { @has_translated(old self) }

  proof reach.step_is_in_bounds(@bytes, @next, @out.depth)
  _ = @pass()
  proof reach.step_is_in_bounds(@bytes, @next, @out.depth + 1)
  slot = @take_store() else {
    @out.push_copy(@out.depth - 1)
    return
  }

  @out.store(slot)
  @out.push(held_in(slot))
  proof done_is_translated(old self, self, slot)
}

inline fn Translator.push(edit self, op: Op) {
  proved require @is_ready() and op == @op() and op is :load | :push | :push_true | :push_false
  claim never panics
  claim if succeeds { @has_translated(old self) }

  proof reach.step_is_in_bounds(@bytes, @next, @out.depth)
  offset = @pass()
  @out.push(match op {
    :load => held_in(in_slot(@bytes[offset + 1]))
    :push => constant(i32.wrap(@bytes.load_le32(offset + 1)))
    :push_true => constant(1)
    else => constant(0)
  })

  proof done_is_translated(old self, self, 0)
}

inline fn Translator.add(edit self, op: Op) {
  proved require @is_ready() and op == @op() and op is :add | :subtract
  claim never panics
  claim if succeeds { @has_translated(old self) }

  proof reach.step_is_in_bounds(@bytes, @next, @out.depth)
  _ = @pass()
  sum = @out.pop_two((a, b) => added(a, b, if op is :add { 1 } else { -1 }))
  @out.push(sum)
  proof done_is_translated(old self, self, 0)
}

inline fn Translator.multiply(edit self) {
  proved require @is_ready() and @op() is :multiply
  claim never panics
  claim if succeeds { @has_translated(old self) }

  proof reach.step_is_in_bounds(@bytes, @next, @out.depth)
  _ = @pass()
  if @out.try_pop_two(multiplied) is some(product) {
    @out.push(product)
    proof done_is_translated(old self, self, 0)
    return
  }

  (value, by) = @out.pop_two(factors)
  to = @destination()
  @out.produce(to, :multiply(Operation { to, offset: 0, value, by }))
  proof done_is_translated(old self, self, to)
}

inline fn Translator.divide(edit self, op: Op) {
  proved require @is_ready() and op == @op() and op is :divide | :remainder
  claim never panics
  claim if succeeds { @has_translated(old self) }

  proof reach.step_is_in_bounds(@bytes, @next, @out.depth)
  offset = @pass()

  // An arm relies on a constant divisor staying one, so the two are popped separately.
  by = @out.pop(Formula.as_term)
  value = @out.pop(Formula.as_short_sum)
  if @out.is_in_arm() and not by.is_never_zero() { fail Untranslatable {} }

  to = @destination()
  operation = Operation { to, offset: u16(offset), value, by }
  @out.produce(to, if op is :divide { :divide(operation) } else { :remainder(operation) })
  proof done_is_translated(old self, self, to)
}

inline fn Translator.compare(edit self, op: Op) {
  proved require @is_ready() and op == @op() and op is :less | :equal | :same_enemy
  claim never panics
  claim if succeeds { @has_translated(old self) }

  proof reach.step_is_in_bounds(@bytes, @next, @out.depth)
  _ = @pass()
  test = @out.pop_two((a, b) => compared(a, b, if op is :less { if_less } else { if_equal }))
  @out.push(:test(test))
  proof done_is_translated(old self, self, 0)
}

inline fn Translator.invert(edit self) {
  proved require @is_ready() and @op() is :invert
  claim never panics
  claim if succeeds { @has_translated(old self) }

  proof reach.step_is_in_bounds(@bytes, @next, @out.depth)
  _ = @pass()
  test = @out.pop(Formula.as_test)
  @out.push(:test(test.inverted()))
  proof done_is_translated(old self, self, 0)
}

inline fn Translator.combine(edit self, op: Op) {
  proved require @is_ready() and op == @op() and op is :both | :either and not @out.is_in_arm()
  claim never panics
  claim if succeeds { @has_translated(old self) }

  proof reach.step_is_in_bounds(@bytes, @next, @out.depth)
  _ = @pass()
  (first, test) = @out.pop_two((a, b) => (try a.as_register(), try b.as_test()))
  (if_holds, otherwise) = if op is :both {
    (Term { register: first }, zero)
  } else {
    (Term { constant: 1 }, first)
  }

  to = @destination()
  @out.produce(to, :compare(Comparison { to, test, if_holds, otherwise }))
  proof done_is_translated(old self, self, to)
}

inline fn Translator.jump(edit self) {
  proved require @is_ready() and @op() is :jump and not @out.is_in_arm()
  claim never panics
  claim if succeeds { @has_translated(old self) }
  claim if succeeds { @has_ended_run() }

  proof reach.step_is_in_bounds(@bytes, @next, @out.depth)
  target = @target(@pass())
  exit = @leave_for(target)
  @out.jump(exit)
  proof done_is_translated(old self, self, 0)
}

inline fn Translator.scan(edit self) {
  proved require @is_ready() and @op() is :scan and not @out.is_in_arm()
  claim never panics
  claim if succeeds { @has_translated(old self) }

  proof reach.step_is_in_bounds(@bytes, @next, @out.depth)
  target = @target(@pass())
  position = @out.pop(Formula.as_term)
  exit = @leave_for(target)
  if @take_duplicate_and_store() is some(slot) {
    @out.produce(slot, :scan(slot, position, exit))
    @out.push(held_in(slot))
    proof kept_scan_is_translated(old self, self, slot)
    return
  }

  to = @destination()
  prove every trial: Trial {
    if @out.view(trial).is_going() {
      @out.view(trial) == views.settled_view(@out.core(trial), @out.depth)
    }
  } by {
    emitter.settled_stack_is_in_registers(@out, trial)
  }

  @out.produce(to, :scan(to, position, exit))
  proof done_is_translated(old self, self, to)
}

inline fn Translator.is_present(edit self) {
  proved require @is_ready() and @op() is :is_present and not @out.is_in_arm()
  claim never panics
  claim if succeeds { @has_translated(old self) }

  proof reach.step_is_in_bounds(@bytes, @next, @out.depth)
  _ = @pass()
  enemy = @out.pop(Formula.as_register)
  to = @destination()
  @out.produce(to, :is_present(to, enemy))
  proof done_is_translated(old self, self, to)
}

inline fn Translator.measure(edit self, measure: Measure) {
  proved require @is_ready() and @op() == emitter.op_of(measure) and not @out.is_in_arm()
  claim never panics
  claim if succeeds { @has_translated(old self) }

  proof reach.step_is_in_bounds(@bytes, @next, @out.depth)
  offset = @pass()
  enemy = @out.pop(Formula.as_register)
  proof reach.step_is_in_bounds(@bytes, @next, @out.depth + 1)
  slot = @take_store()
  @out.measure(enemy, measure, u16(offset), slot)
  proof done_is_translated(old self, self, if slot is some(to) { Int(to) } else { 0 })
}

inline fn Translator.is_loaded(edit self) {
  proved require @is_ready() and @op() is :is_loaded and not @out.is_in_arm()
  claim never panics
  claim if succeeds { @has_translated(old self) }

  proof reach.step_is_in_bounds(@bytes, @next, @out.depth)
  _ = @pass()
  to = @destination()
  @out.produce(to, :is_loaded(to))
  proof done_is_translated(old self, self, to)
}

inline fn Translator.fire(edit self) {
  proved require @is_ready() and @op() is :fire and not @out.is_in_arm()
  claim never panics
  claim if succeeds { @has_translated(old self) }
  claim if succeeds { @has_ended_run() }

  proof reach.step_is_in_bounds(@bytes, @next, @out.depth)
  offset = @pass()
  enemy = @out.pop(Formula.as_register)
  exit = @leave_for(@next)
  @out.emit(:fire(enemy, u16(offset), exit))
  proof done_is_translated(old self, self, 0)
}

inline fn Translator.wait(edit self) {
  proved require @is_ready() and @op() is :wait and not @out.is_in_arm()
  claim never panics
  claim if succeeds { @has_translated(old self) }
  claim if succeeds { @has_ended_run() }

  _ = @pass()
  exit = @leave_for(@next)
  @out.emit(:wait(exit))
  proof done_is_translated(old self, self, 0)
}

inline fn Translator.halt(edit self) {
  proved require @is_ready() and @op() is :halt and not @out.is_in_arm()
  claim never panics
  claim if succeeds { @has_translated(old self) }
  claim if succeeds { @has_ended_run() }

  proof reach.step_is_in_bounds(@bytes, @next, @out.depth)
  _ = @pass()
  @out.emit(:halt)
  proof done_is_translated(old self, self, 0)
}

inline fn Translator.next_op(self) -> Op {
  proved require @is_ready()
  claim never panics
  claim result == @op()

  proof reach.step_is_in_bounds(@bytes, @next, @out.depth)
  Op.all[@bytes[@next]]
}

// Goes past the next instruction, and returns its offset.
inline fn Translator.pass(edit self) -> Int {
  proved require is_instruction_at(@bytes, @next)
  claim never panics
  claim if succeeds {
    result == old @next and @next == end_of(@bytes, result) and @passed == old @passed + 1
  }

  @passed = @passed.checked_add(1) else fail Untranslatable {}
  replace(edit @next, @next + size_of(@bytes[@next]))
}

// If the next instruction is a store that nothing jumps to, this passes it and returns its slot.
fn Translator.take_store(edit self) -> Writable? {
  proved require is_instruction_at(@bytes, @next)
  claim never panics
  claim if succeeds {
    if result is some(slot) {
      slot >= first_slot
        and stores_in(@bytes, old @next, slot)
        and @next == old @next + 2
        and @passed == old @passed + 1
    } else {
      @next == old @next and @passed == old @passed
    }
  }

  if not @is_only_next(@next, :store) { return none }
  offset = @pass()
  in_slot(@bytes[offset + 1])
}

fn Translator.take_duplicate_and_store(edit self) -> Writable? {
  proved require reaches(@bytes, @next, @out.depth + 1)
  claim never panics
  claim if succeeds {
    if result is some(slot) {
      slot >= first_slot
        and op_at(@bytes, old @next) is :duplicate
        and stores_in(@bytes, old @next + 1, slot)
        and @next == old @next + 3
        and @passed == old @passed + 2
    } else {
      @next == old @next and @passed == old @passed
    }
  }

  proof reach.step_is_in_bounds(@bytes, @next, @out.depth + 1)
  if not @is_only_next(@next, :duplicate) { return none }

  proof reach.step_is_in_bounds(@bytes, @next + 1, @out.depth + 2)
  if not @is_only_next(@next + 1, :store) { return none }

  _ = @pass()
  @take_store()
}

// Whether an instruction has this op, and can only be reached from the one before.
fn Translator.is_only_next(self, offset: Int, op: Op) -> Bool {
  Op.all[@bytes[offset]] == op and @marks[offset].arrivals == 0
}

fn Translator.target(self, jump: Int) -> Int { @bytes.load_le16(jump + 1) }

// Frees a register for an instruction's result. That's a slot if the result is stored at once.
fn Translator.destination(edit self) -> Writable {
  proved require reaches(@bytes, @next, @out.depth + 1)
  claim never panics
  claim if succeeds { @out.settles(old @out) and @can_produce(result) }
  claim if succeeds {
    if result >= first_slot {
      stores_in(@bytes, old @next, result) and @next == old @next + 2 and @passed == old @passed + 1
    } else {
      @next == old @next and @passed == old @passed
    }
  }

  proof reach.step_is_in_bounds(@bytes, @next, @out.depth + 1)
  to = if @out.is_in_arm() { spare } else { @take_store() else on_stack(@out.depth) }
  @out.save_readers(to)
  to
}

// Settles the stack, and returns an exit that the linker will complete.
fn Translator.leave_for(edit self, target: Int) -> DraftExit {
  proved require 0 <= target <= 65_535
  claim never panics
  claim @out.settles(old @out) and @out.is_settled()
  claim result.target.depth == @out.depth
    and result.passed == @passed
    and result.target.offset == target
  claim every trial: Trial {
    if @out.view(trial).is_going() {
      @out.view(trial) == views.settled_view(@out.core(trial), @out.depth)
    }
  }

  @out.settle_all()

  DraftExit { target: Cursor { offset: u16(target), depth: u8(@out.depth) }, passed: @passed }
}
