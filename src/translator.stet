// Translates an accepted program's bytes into steps.

import ./arms
import ./emitter { Emitter, Untranslatable, last_test_failed }
import ./formulas { Formula, added, compared, constant, held_in, multiplied }
import ./interpreter { Place }
import ./loader { Program }
import ./ops { Op, size_of }
import ./registers { Writable, in_slot, on_stack, spare, zero }
import ./steps { Comparison, Exit, Measure, Operation, Step, Term, Test, if_equal, if_less }
import ./survey { Mark, survey }
import ./translation { Entry, Translation, entry_at }

// A longer program is only interpreted. That keeps a turret's memory, and the time that it takes to
// translate, small whatever a player sends.
pub const max_translated_size = 8_192

// `next` is the offset of the next instruction, and `passed` counts those before it. `run_ends` has
// that count at the end of each step's run.
//
// Until `link`, an entry's `cost` and an exit's `charge` have the count where they are. An
// exit's `entry` has its target's offset, and its `step` the depth of the stack.
type Translator {
  bytes: [u8],
  marks: List<Mark>,
  out: Emitter,
  next: Int = 0,
  passed: i16 = 0,
  entries: List<Entry> = [],
  run_ends: List<i16> = [],
}

// Gives up if a step's index or a run's cost doesn't fit in 16 bits, or if what survey.stet or
// arms.stet found turns out to be wrong. So a slip in those could only cost speed.
pub fn translate(program: Program) -> Translation fails Untranslatable {
  bytes = program.bytes.value[..]
  if bytes.size > max_translated_size { fail Untranslatable {} }

  var translator = Translator { bytes, marks: survey(bytes), out: Emitter(bytes.size / 4) }
  translator.entries.reserve(bytes.size / 16)
  translator.run_ends.reserve(bytes.size / 4)
  while translator.next < bytes.size {
    if translator.marks[translator.next].arrivals == 0 {
      translator.next += 1
    } else {
      translator.translate_run()
    }
  }

  translator.link()
}

fn Translator.translate_run(edit self) {
  @out.restart(@marks[@next].depth)
  loop {
    if @marks[@next].arrivals > 0 {
      @out.seal()
      place = Place { offset: u16(@next), depth: u8(@out.depth) }
      step = u16.of(@out.steps.size) else fail Untranslatable {}
      @entries.push(Entry { place, step, cost: @passed })
    }

    if Op.all[@bytes[@next]] is :jump_if | :jump_unless {
      if not @translate_conditional() { break }
    } else if @translate_instruction() is :jump | :fire | :wait | :halt {
      break
    }
  }

  @run_ends.grow_to(@out.steps.size, @passed)
}

// Returns whether the run goes on.
fn Translator.translate_conditional(edit self) -> Bool {
  target = @target(@next)
  condition = @out.pop(Formula.as_test)
  jumps = if @take_op() is :jump_if { condition } else { condition.inverted() }
  exit = @leave_for(target)
  found = arms.find(@bytes, @marks, @next, target, proof_only(@out.depth)) else {
    @out.emit(:branch(jumps, exit))
    return true
  }

  depth = @out.depth
  end = @translate_arm(found.first.instructions, jumps.inverted())
  @next = target
  if found.second is some(second) {
    @out.restart(depth)
    @next = @translate_arm(second.instructions, last_test_failed)
  }

  if @next != end { fail Untranslatable {} }

  // Code that's also reached from elsewhere needs its own steps, which this path jumps over.
  shared = found.shared_from else {
    // This jump no longer arrives anywhere, so the steps on both sides of its end may be merged.
    if @marks[@next].arrivals == 1 { @marks[@next].arrivals = 0 }
    return true
  }

  over = @leave_for(replace(edit @next, shared))
  @out.jump(over)
  false
}

// Returns the offset that the arm leads to.
fn Translator.translate_arm(edit self, instructions: u8, test: Test) -> Int {
  if instructions == 0 { return @next }

  @out.begin_arm(test, instructions)
  last = Int(@passed) + instructions
  while @passed < last and Op.all[@bytes[@next]] is not :jump {
    if not arms.only_computes(Op.all[@bytes[@next]]) { fail Untranslatable {} }
    _ = @translate_instruction()
  }

  var end = @next
  if @passed < last {
    end = @target(@next)
    _ = @take_op()
  }

  if @passed != last { fail Untranslatable {} }
  @out.end_arm()
  end
}

// Returns the op. Some also take in the instruction after them.
fn Translator.translate_instruction(edit self) -> Op {
  offset = @next
  op = @take_op()
  match op {
    :drop => @out.drop(1)
    :duplicate => if @take_store() is some(slot) {
      @out.store(slot)
      @out.push(held_in(slot))
    } else {
      @out.push_copy(@out.depth - 1)
    }
    :swap => @out.swap()
    :over => @out.push_copy(@out.depth - 2)
    :load => @out.push(held_in(in_slot(@bytes[offset + 1])))
    :store => @out.store(in_slot(@bytes[offset + 1]))
    :push => @out.push(constant(i32.wrap(@bytes.load_le32(offset + 1))))
    :push_true => @out.push(constant(1))
    :push_false => @out.push(constant(0))
    :add | :subtract => {
      sum = @out.pop_two((a, b) => added(a, b, if op is :add { 1 } else { -1 }))
      @out.push(sum)
    }
    :multiply => @multiply()
    :divide | :remainder => {
      // An arm relies on a constant divisor staying one, so the two are popped separately.
      by = @out.pop(Formula.as_term)
      value = @out.pop(Formula.as_short_sum)
      if @out.is_in_arm() and not by.is_never_zero() { fail Untranslatable {} }

      operation = Operation { to: @destination(), offset: u16(offset), value, by }
      @out.produce(
        operation.to,
        if op is :divide { :divide(operation) } else { :remainder(operation) },
      )
    }
    :less | :equal | :same_enemy => {
      test = @out.pop_two((a, b) => compared(a, b, if op is :less { if_less } else { if_equal }))
      @out.push(:test(test))
    }
    :invert => {
      test = @out.pop(Formula.as_test)
      @out.push(:test(test.inverted()))
    }
    :both | :either => {
      (first, test) = @out.pop_two((a, b) => (try a.as_register(), try b.as_test()))
      (if_holds, otherwise) = if op is :both {
        (Term { register: first }, zero)
      } else {
        (Term { constant: 1 }, first)
      }

      to = @destination()
      @out.produce(to, :compare(Comparison { to, test, if_holds, otherwise }))
    }
    :jump => {
      exit = @leave_for(@target(offset))
      @out.jump(exit)
    }
    :jump_if | :jump_unless => panic("translate_conditional takes these, and no arm has one")
    :scan => {
      position = @out.pop(Formula.as_term)
      exit = @leave_for(@target(offset))
      if @take_duplicate_and_store() is some(slot) {
        @out.produce(slot, :scan(slot, position, exit))
        @out.push(held_in(slot))
      } else {
        to = @destination()
        @out.produce(to, :scan(to, position, exit))
      }
    }
    :is_present => {
      enemy = @out.pop(Formula.as_register)
      to = @destination()
      @out.produce(to, :is_present(to, enemy))
    }
    :health => @measure(offset, :health)
    :distance => @measure(offset, :distance)
    :speed => @measure(offset, :speed)
    :is_loaded => {
      to = @destination()
      @out.produce(to, :is_loaded(to))
    }
    :fire => {
      enemy = @out.pop(Formula.as_register)
      exit = @leave_for(@next)
      @out.emit(:fire(enemy, u16(offset), exit))
    }
    :wait => {
      exit = @leave_for(@next)
      @out.emit(:wait(exit))
    }
    :halt => @out.emit(:halt)
  }

  op
}

inline fn Translator.take_op(edit self) -> Op {
  op = Op.all[@bytes[@next]]
  @next += size_of(@bytes[@next])
  @passed = @passed.checked_add(1) else fail Untranslatable {}
  op
}

// If the next instruction is a store that nothing jumps to, this passes it and returns its slot.
fn Translator.take_store(edit self) -> Writable? {
  if not @is_only_next(@next, :store) { return none }
  slot = in_slot(@bytes[@next + 1])
  _ = @take_op()
  slot
}

fn Translator.take_duplicate_and_store(edit self) -> Writable? {
  if not (@is_only_next(@next, :duplicate) and @is_only_next(@next + 1, :store)) { return none }
  _ = @take_op()
  @take_store()
}

// Whether an instruction has this op, and can only be reached from the one before.
fn Translator.is_only_next(self, offset: Int, op: Op) -> Bool {
  Op.all[@bytes[offset]] == op and @marks[offset].arrivals == 0
}

fn Translator.target(self, jump: Int) -> Int { @bytes.load_le16(jump + 1) }

fn Translator.multiply(edit self) {
  if @out.try_pop_two(multiplied) is some(product) { return @out.push(product) }

  (value, by) = @out.pop_two((a, b) => {
    if b.as_term() is some(by) {
      (try a.as_short_sum(), by)
    } else {
      (try b.as_short_sum(), try a.as_term())
    }
  })

  to = @destination()
  @out.produce(to, :multiply(Operation { to, offset: 0, value, by }))
}

fn Translator.measure(edit self, offset: Int, measure: Measure) {
  enemy = @out.pop(Formula.as_register)
  slot = @take_store()
  @out.measure(enemy, measure, u16(offset), slot)
}

// Frees a register for an instruction's result. That's a slot if the result is stored at once.
fn Translator.destination(edit self) -> Writable {
  to = if @out.is_in_arm() { spare } else { @take_store() else on_stack(@out.depth) }
  @out.save_readers(to)
  to
}

// Settles the stack, and returns an exit that `link` will complete.
fn Translator.leave_for(edit self, target: Int) -> Exit {
  @out.settle_all()
  Exit { step: u16(@out.depth), charge: @passed, entry: u16(target) }
}

// Completes the entries and exits, now that every step has its index and every run has its length.
fn Translator.link(self) -> Translation {
  costed = @entries.map(entry => Entry { ..entry, cost: @run_ends[entry.step] - entry.cost })
  entries = costed.map(entry => past_jump(entry, @out.steps[entry.step], costed))
  var steps = copy @out.steps
  for index in 0..steps.size {
    var step = steps[index]
    if edit step is :branch(_, exit) | :scan(_, _, exit) | :jump(_, _, exit) {
      exit = linked(exit, entries, Int(@run_ends[index]) - exit.charge)
      steps[index] = step
    } else if edit step is :fire(_, _, exit) | :wait(exit) {
      exit = linked(exit, entries, 0)
      steps[index] = step
    }
  }

  Translation { steps, entries, measure_offsets: copy @out.measure_offsets }
}

// `unused` is the fuel that was paid for the rest of the run that the exit leaves.
fn linked(exit: Exit, entries: [Entry], unused: Int) -> Exit {
  entry = target_of(exit, entries) else fail Untranslatable {}
  charge = i16.of(entries[entry].cost - unused) else fail Untranslatable {}
  Exit { step: entries[entry].step, charge, entry }
}

fn target_of(exit: Exit, entries: [Entry]) -> u16? {
  entry = try entry_at(entries, exit.entry)
  if entries[entry].place.depth == exit.step { entry } else { none }
}

// If an entry's first step only jumps, as one after a fire often does, it can lead to the target.
fn past_jump(entry: Entry, first: Step, entries: [Entry]) -> Entry {
  :jump(_, 0, exit) = first else return entry
  target = entries[target_of(exit, entries) else return entry]
  Entry { ..entry, step: target.step, cost: entry.cost.checked_add(target.cost) else return entry }
}
