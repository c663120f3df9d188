// Follows a program with types in place of values, until what it knows stops changing.
//
// Types are stored only at *joins*, which are the program's start and the targets of its jumps. The
// code from a join is followed when the join is first reached, and again if a later path makes it
// forget a slot. A forgotten slot stays forgotten, so that's at most 33 times.

part proofs/verifier

import ../ops { Op, max_code_size, slot_count }
import ../refusal { Refusal }
import ../spec/encoding
import ../spec/safety { Path, Shape, carried_on, first_shape, is_safe, is_true_of, stepped, walked }
import ./decoder { Code, Instruction }
import ./types { Types }

// Fails unless the program is acceptable. It's loader.stet that then makes a Program of it.
pub fn verify(bytes: [u8]) fails Refusal {
  claim never panics
  claim terminates
  claim if succeeds { safety.is_acceptable(bytes) }
  claim if fails refusal and not encoding.is_well_formed(bytes) {
    decoder.is_malformed_as(bytes, refusal)
  }

  code = decoder.decode(bytes)
  if code.instructions.is_empty() { fail Refusal { offset: 0, reason: :runs_off_end } }

  var joins = Joins(code)
  joins.arrive(code.instructions[0], 0, Types())
  while joins.next_pending() is some((index, known)) {
    invariant joins.fits(code.instructions) and joins.is_checked(code.instructions, -1)

    // Types are stored only where paths meet. No other proof needs this.
    invariant joins.are_where_paths_meet(bytes)
    decreases joins.work_left()

    follow(code.instructions, index, known, edit joins)
  }

  proof typed_is_safe(bytes, code.instructions, joins.typing)
}

pub fn accepts(bytes: [u8]) -> Bool {
  verify(bytes) catch _ { return false }
  true
}

// Follows the code from a join, as far as the next one or the end of the path.
fn follow(instructions: [Instruction], start: u16, known: Types, edit joins: Joins) fails Refusal {
  proved require joins.fits(instructions) and joins.is_checked(instructions, start)
  proved require start < instructions.size and joins.typing[start] == known
  proved require admits(joins.typing, 0, first_shape())
  claim never panics
  claim terminates
  claim if succeeds {
    joins.fits(instructions) and joins.is_checked(instructions, -1)
  }

  claim if succeeds {
    admits(joins.typing, 0, first_shape()) and joins.work_left() <= (old joins).work_left()
  }

  var current = known, index = start
  loop {
    invariant joins.fits(instructions) and joins.is_checked(instructions, index)
    invariant index < instructions.size and joins.typing[index] == current
    decreases instructions.size - index

    Instruction { op, offset, operand } = instructions[index]
    current.apply(op, operand) catch reason { fail Refusal { offset, reason } }
    if op.operand is :target { joins.arrive(instructions[operand], u16(operand), current) }
    if op is :jump | :halt { return }
    if op is :scan {
      current.push(:enemy) catch reason { fail Refusal { offset, reason } }
    }

    index += 1
    if index == instructions.size { fail Refusal { offset, reason: :runs_off_end } }
    if joins.has(index) {
      joins.arrive(instructions[index], index, current)
      return
    }

    joins.typing = proof_only(joins.typing.with_item_at(index, current))
  }
}

type Progress = unreached | pending | followed

// `known` is what's true on every path that has arrived so far.
type Join { progress: Progress = :unreached, known: Types = Types() }

// `position_of` has an item for each instruction, which is its place in `all`, or `not_a_join`.
// `pending` has the index of each instruction whose join has changed since it was last followed.
// `typing` exists only in proofs, and has the types that each instruction was last followed with.
type Joins {
  all: List<Join>,
  position_of: List<u16>,
  pending: Heap<u16>,
  typing: ProofOnly<List<Types?>>,
}
  claim @typing.size == @position_of.size and @all.size <= not_a_join
  claim @all.size == @position_of.count(position => position != not_a_join)
  claim every index, position in @position_of {
    if position != not_a_join {
      position < @all.size
        and @typing[index]
          == (if @all[position].progress is :unreached { none } else { @all[position].known })
        and if @all[position].progress is :pending {
          any waiting in @pending.items() { waiting == index }
        }
    }
  }
  claim every one, position in @position_of {
    every other in 0..one { position == not_a_join or @position_of[other] != position }
  }
  claim every index in @pending.items() {
    index < @position_of.size and @position_of[index] != not_a_join and @typing[index] is not none
  }

const not_a_join: u16 = max_code_size

spec fn Joins.are_where_paths_meet(self, bytes: [u8]) -> Bool {
  every index, position in @position_of {
    position == not_a_join
      or index == 0
      or encoding.is_jumped_to(bytes, encoding.start_of(bytes, index))
  }
}

fn Joins.new(code: Code) -> Joins {
  proved require decoder.is_in_range(code) and code.instructions.size > 0
  claim never panics
  claim result.fits(code.instructions) and every known in result.typing { known is none }
  claim every index, position in result.position_of {
    position == not_a_join or index == 0 or any target in code.targets { target == index }
  }

  var all: List<Join> = [Join {}]
  var position_of = List.filled(code.instructions.size, not_a_join)
  position_of[0] = 0
  for target in code.targets {
    if position_of[target] == not_a_join {
      position_of[target] = u16(all.size)
      all.push(Join {})
    }
  }

  Joins { all, position_of, pending: Heap(), typing: proof_only(position_of.map(_ => none)) }
}

fn Joins.has(self, index: u16) -> Bool { @position_of[index] != not_a_join }

// Merges what's known on one path into the join at an instruction.
fn Joins.arrive(edit self, at: Instruction, index: u16, arriving: Types) fails Refusal {
  proved require index < @position_of.size and @has(index)
  claim never panics
  claim @position_of == old @position_of
  claim if succeeds {
    admits(@typing, index, arriving.shape()) and @work_left() <= (old self).work_left()
  }

  claim if succeeds { only_forgets(old self, self) }

  edit join = @all[@position_of[index]]
  if join.progress is :unreached {
    join.known = arriving
  } else {
    has_changed = join.known.merge(arriving) catch reason {
      fail Refusal { offset: at.offset, reason }
    }

    if not has_changed { return }
  }

  @typing = proof_only(@typing.with_item_at(index, join.known))
  if join.progress is not :pending {
    join.progress = :pending
    @pending.push(index, is_earlier)
  }
}

// The earliest join goes first, so both arms of a branch arrive before the code after them is
// followed. A program with no loops is then followed just once.
fn Joins.next_pending(edit self) -> (u16, Types)? {
  claim never panics
  claim @position_of == old @position_of and @typing == old @typing
  claim match result {
    some((index, known)) => index < @typing.size
      and @typing[index] == known
      and @work_left() < (old self).work_left()
      and every other in 0..@typing.size {
        if other != index and (old self).is_pending(other) { @is_pending(other) }
      }
    none => (old @pending).is_empty()
  }

  index = try @pending.pop(is_earlier)
  edit join = @all[@position_of[index]]
  join.progress = :followed
  (index, join.known)
}

fn is_earlier(a: u16, b: u16) -> Bool { a < b }
