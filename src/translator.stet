// Translates an accepted program's bytes into steps.

import ./arms { Arm }
import ./emitter { Emitter, last_test_failed }
import ./formulas { Formula, added, compared, constant, held_in, multiplied }
import ./interpreter { Place }
import ./ops { Op }
import ./registers { Register, in_slot, on_stack, spare, zero }
import ./steps { Action, Choice, Exit, Step, Sum, Test, if_equal, if_less }
import ./survey { Mark, survey }

// A longer program is only interpreted. That keeps a turret's memory, and the time that it takes to
// translate, small whatever a player sends. It also lets a run's cost and a step's index fit in 16
// bits, as an instruction is translated at most twice, and never needs more than three steps.
pub const max_translated_size = 8_192

// `start` leads to the program's first instruction.
pub data Translation { steps: List<Step> = [], start: Exit = Exit {} }

// An instruction that can be jumped to. `passed` counts the instructions before it.
data Entry { offset: u16, step: u16, passed: i16 }

// `next` is the offset of the next instruction, and `passed` counts those before it. `run_ends` has
// that count at the end of each step's run. Until `link`, an exit's `charge` has it at the exit.
type Translator {
  bytes: [u8],
  marks: List<Mark>,
  out: Emitter,
  next: Int = 0,
  passed: i16 = 0,
  entries: List<Entry> = [],
  run_ends: List<i16> = [],
}

pub fn translate(bytes: [u8]) -> Translation {
  require bytes.size <= max_translated_size

  var translator = Translator { bytes, marks: survey(bytes), out: Emitter(bytes.size / 4) }
  translator.entries.reserve(bytes.size / 16)
  translator.run_ends.reserve(bytes.size / 4)
  while translator.next < bytes.size {
    if translator.marks[translator.next].arrivals == 0 {
      translator.next += 1
    } else {
      translator.translate_run()
    }
  }

  translator.link()
}

fn Translator.translate_run(edit self) {
  @out.restart(@marks[@next].depth)
  loop {
    if @marks[@next].arrivals > 0 {
      @out.settle_all()
      @out.finish_sighting()
      @entries.push(Entry { offset: u16(@next), step: u16(@out.steps.size), passed: @passed })
    }

    if Op.all[@bytes[@next]] is :jump_if | :jump_unless {
      if not @translate_conditional() { break }
    } else if @translate_instruction() is :jump | :fire | :wait | :halt {
      break
    }
  }

  @run_ends.grow_to(@out.steps.size, @passed)
}

// Returns whether the run goes on.
fn Translator.translate_conditional(edit self) -> Bool {
  target = @target(@next)
  condition = @out.pop(Formula.as_test)
  jumps = if @take_op() is :jump_if { condition } else { condition.inverted() }
  exit = @leave_for(target)
  found = arms.find(@bytes, @marks, @next, target) else {
    @out.emit(:branch(jumps, exit))
    return true
  }

  @translate_arm(found.first, jumps.inverted())
  if found.second is some(second) {
    @out.restart(exit.place.depth)
    @translate_arm(second, last_test_failed)
  }

  // Code that's also reached from elsewhere needs its own steps, which this path jumps over.
  shared = found.shared_from else return true
  over = @leave_for(replace(edit @next, shared))
  @out.emit(:jump(over))
  false
}

fn Translator.translate_arm(edit self, arm: Arm, test: Test) {
  if arm.instructions == 0 { return }
  @out.begin_arm(test, arm.instructions)
  while @next < arm.end {
    if Op.all[@bytes[@next]] is :jump { _ = @take_op() } else { _ = @translate_instruction() }
  }

  @out.end_arm()
}

// Returns the op. Some also take in the instruction after them.
fn Translator.translate_instruction(edit self) -> Op {
  offset = @next
  op = @take_op()
  match op {
    :drop => @out.drop(1)
    :duplicate => if @take_store() is some(slot) {
      @store(slot)
      @out.push(held_in(slot))
    } else {
      @out.push_copy(@out.depth - 1)
    }
    :swap => @out.swap()
    :over => @out.push_copy(@out.depth - 2)
    :load => @out.push(held_in(in_slot(@bytes[offset + 1])))
    :store => @store(in_slot(@bytes[offset + 1]))
    :push => @out.push(constant(i32.wrap(@bytes.load_le32(offset + 1))))
    :push_true => @out.push(constant(1))
    :push_false => @out.push(constant(0))
    :add | :subtract => {
      sum = @out.pop_two((a, b) => added(a, b, if op is :add { 1 } else { -1 }))
      @out.push(sum)
    }
    :multiply => @multiply()
    :divide | :remainder => {
      (value, by) = @out.pop_two((a, b) => (try a.as_sum(), try b.as_term()))
      to = @destination()
      at = u16(offset)
      @produce(
        to,
        if op is :divide { :divide(to, at, by, value) } else { :remainder(to, at, by, value) },
      )
    }
    :less | :equal | :same_enemy => {
      test = @out.pop_two((a, b) => compared(a, b, if op is :less { if_less } else { if_equal }))
      @out.push(:test(test))
    }
    :invert => {
      test = @out.pop(Formula.as_test)
      @out.push(:test(test.inverted()))
    }
    :both | :either => {
      (first, test) = @out.pop_two((a, b) => (try a.as_register(), try b.as_test()))
      to = @destination()
      @produce(
        to,
        if op is :both {
          :choose(Choice { to, test, value: Sum { scaled: first } })
        } else {
          :choose(Choice { to, otherwise: first, test, value: Sum { constant: 1 } })
        },
      )
    }
    :jump => {
      exit = @leave_for(@target(offset))
      @out.emit(:jump(exit))
    }
    :jump_if | :jump_unless => panic("translate_conditional takes these, and no arm has one")
    :scan => {
      position = @out.pop(Formula.as_term)
      exit = @leave_for(@target(offset))
      to = @destination()
      @produce(to, :scan(to, position, exit))
    }
    :is_present => {
      enemy = @out.pop(Formula.as_register)
      to = @destination()
      @produce(to, :is_present(to, enemy))
    }
    :health => @sense(offset, registers.health)
    :distance => @sense(offset, registers.distance)
    :speed => @sense(offset, registers.speed)
    :is_loaded => {
      to = @destination()
      @produce(to, :is_loaded(to))
    }
    :fire => {
      enemy = @out.pop(Formula.as_register)
      exit = @leave_for(@next)
      @out.emit(:fire(enemy, u16(offset), exit))
    }
    :wait => {
      exit = @leave_for(@next)
      @out.emit(:wait(exit))
    }
    :halt => @out.emit(:halt)
  }

  op
}

inline fn Translator.take_op(edit self) -> Op {
  op = Op.all[@bytes[@next]]
  @next += 1 + op.operand.size
  @passed += 1
  op
}

// If the next instruction is a store that nothing jumps to, this passes it and returns its slot.
fn Translator.take_store(edit self) -> Register? {
  if Op.all[@bytes[@next]] is not :store or @marks[@next].arrivals > 0 { return none }
  slot = in_slot(@bytes[@next + 1])
  _ = @take_op()
  slot
}

fn Translator.target(self, jump: Int) -> Int { @bytes.load_le16(jump + 1) }

fn Translator.store(edit self, slot: Register) {
  formula = @out.pop(formula => formula)
  @out.save_readers(slot)
  @out.assign(slot, formula)
}

fn Translator.multiply(edit self) {
  if @out.try_pop_two(multiplied) is some(product) { return @out.push(product) }

  (value, by) = @out.pop_two((a, b) => {
    if b.as_term() is some(by) { (try a.as_sum(), by) } else { (try b.as_sum(), try a.as_term()) }
  })

  to = @destination()
  @produce(to, :multiply(to, by, value))
}

fn Translator.sense(edit self, offset: Int, reading: Register) {
  enemy = @out.pop(Formula.as_register)
  @out.sight(enemy, offset)
  @out.push(held_in(reading))
}

// Frees a register for an instruction's result. That's a slot if the result is stored at once.
fn Translator.destination(edit self) -> Register {
  to = if @out.is_in_arm() { spare } else { @take_store() else on_stack(@out.depth) }
  @out.save_readers(to)
  to
}

inline fn Translator.produce(edit self, to: Register, action: Action) {
  @out.emit(action)
  if to < zero or to == spare { @out.push(held_in(to)) }
}

// Settles the stack, and returns an exit that `link` will complete.
fn Translator.leave_for(edit self, target: Int) -> Exit {
  @out.settle_all()
  Exit { charge: @passed, place: Place { offset: u16(target), depth: u8(@out.depth) } }
}

// Completes each exit, now that every step has its index and every run has its length.
fn Translator.link(self) -> Translation {
  var linked = copy @out.steps
  for index, edit step in linked {
    if edit step.action is :branch(_, exit)
        | :scan(_, _, exit)
        | :jump(exit)
        | :fire(_, _, exit)
        | :wait(exit) {
      exit = @exit_to(exit.place, refund: @run_ends[index] - exit.charge)
    }
  }

  Translation { steps: linked, start: @exit_to(Place {}, refund: 0) }
}

fn Translator.exit_to(self, place: Place, refund: i16) -> Exit {
  entry = @entries[@entries.partition_point(entry => entry.offset < place.offset)]
  cost = @run_ends[entry.step] - entry.passed
  Exit { step: entry.step, cost, charge: cost - refund, place }
}

// Returns the exit of the fire or wait that leads to a place.
pub fn Translation.resumption(self, place: Place) -> Exit {
  for step in @steps {
    if step.action is :fire(_, _, exit) | :wait(exit) and exit.place == place { return exit }
  }

  panic("each fire and wait that can be reached has a step")
}
