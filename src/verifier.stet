// Follows a program with types in place of values, until what it knows stops changing.
//
// Types are stored only at *joins*, which are the program's start and the targets of its jumps. The
// code from a join is followed when the join is first reached, and again if a later path makes it
// forget a slot. A forgotten slot stays forgotten, so that's at most 33 times.

import ./decoder { Code, Instruction }
import ./ops { max_code_size }
import ./refusal { Reason, Refusal }
import ./types { Types }

// A program that has been accepted. Only `verify` can make one, and its copies share their code.
pub type Program { internal readonly instructions: Frozen<List<Instruction>> }

pub fn verify(bytes: [u8]) -> Program fails Refusal {
  code = decoder.decode(bytes)
  if code.instructions.is_empty() { fail Refusal { offset: 0, reason: :runs_off_end } }

  var joins = Joins(code)
  joins.arrive(code.instructions[0], 0, Types())
  while joins.next_pending() is some((index, known)) {
    follow(code.instructions, index, known, edit joins)
  }

  Program { instructions: Frozen.of(take code.instructions) }
}

// Follows the code from a join, as far as the next one or the end of the path.
fn follow(instructions: [Instruction], start: u16, known: Types, edit joins: Joins) fails Refusal {
  var current = known, index = start
  loop {
    Instruction { op, offset, operand } = instructions[index]
    current.apply(op, operand) catch reason { fail Refusal { offset, reason } }
    if op.operand is :target { joins.arrive(instructions[operand], u16(operand), current) }
    if op is :jump | :halt { return }
    if op is :scan {
      current.push(:enemy) catch reason { fail Refusal { offset, reason } }
    }

    index += 1
    if index == instructions.size { fail Refusal { offset, reason: :runs_off_end } }
    if joins.has(index) {
      joins.arrive(instructions[index], index, current)
      return
    }
  }
}

type Progress = unreached | pending | followed

// `known` is what's true on every path that has arrived so far.
type Join { progress: Progress = :unreached, known: Types = Types() }

// `position_of` has an item for each instruction, which is its place in `all`, or `not_a_join`.
// `pending` has the index of each instruction whose join has changed since it was last followed.
type Joins { all: List<Join>, position_of: List<u16>, pending: Heap<u16> }

const not_a_join: u16 = max_code_size

fn Joins.new(code: Code) -> Joins {
  var all: List<Join> = [Join {}]
  var position_of = List.filled(code.instructions.size, not_a_join)
  position_of[0] = 0
  for target in code.targets {
    if position_of[target] == not_a_join {
      position_of[target] = u16(all.size)
      all.push(Join {})
    }
  }

  Joins { all, position_of, pending: Heap() }
}

fn Joins.has(self, index: u16) -> Bool { @position_of[index] != not_a_join }

// Merges what's known on one path into the join at an instruction.
fn Joins.arrive(edit self, at: Instruction, index: u16, arriving: Types) fails Refusal {
  edit join = @all[@position_of[index]]
  if join.progress is :unreached {
    join.known = arriving
  } else {
    has_changed = join.known.merge(arriving) catch reason {
      fail Refusal { offset: at.offset, reason }
    }

    if not has_changed or join.progress is :pending { return }
  }

  join.progress = :pending
  @pending.push(index, is_earlier)
}

// The earliest join goes first, so both arms of a branch arrive before the code after them is
// followed. A program with no loops is then followed just once.
fn Joins.next_pending(edit self) -> (u16, Types)? {
  index = try @pending.pop(is_earlier)
  edit join = @all[@position_of[index]]
  join.progress = :followed
  (index, join.known)
}

fn is_earlier(a: u16, b: u16) -> Bool { a < b }
