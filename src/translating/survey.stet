// Finds where an accepted program's paths can arrive other than from the instruction before.

import ../ops { Op, size_of }
import ../proof_models/reach { reaches }
import ../spec/encoding
import ../spec/safety

// `arrivals` counts the jumps to an instruction, up to 2. The start of a tick counts as a jump, so
// it's never 0 at the program's start or after a fire or a wait. Code that no path reaches is left
// out. `entry` is the index of its entry, once the translator has made one.
pub data Mark { is_reached: Bool = false, depth: u8 = 0, arrivals: u8 = 0, entry: u16 = 0 }

// How much each op adds to the stack's depth. For `scan`, that's as far as its jump.
const growth = Op.all.map(op => match op {
  :duplicate | :over | :load => 1
  :drop | :store => -1
  else => op.pushes.size - op.pops.size
})

// Whether each depth that's marked is one that a path has there. Nothing is proved of the counts.
pub spec fn are_marks_of(marks: [Mark], bytes: [u8]) -> Bool {
  marks.size == bytes.size and every offset, mark in marks {
    if mark.arrivals > 0 { reaches(bytes, offset, mark.depth) }
  }
}

// Returns a mark for each byte.
pub fn survey(bytes: [u8]) -> List<Mark> {
  proved require reaches(bytes, 0, 0)
  claim never panics
  claim terminates
  claim are_marks_of(result, bytes)

  var marks = List.filled(bytes.size, Mark {}), waiting = List<Int>()
  waiting.reserve(16)
  arrive(edit marks, edit waiting, 0, 0, proof_only(bytes))
  while waiting.pop() is some(start) {
    invariant is_surveying(marks, waiting, bytes)
    decreases work_left(marks, waiting)

    spec before = work_left(marks, waiting)
    var offset = start, depth = Int(marks[start].depth)
    while not marks[offset].is_reached {
      invariant is_surveying(marks, waiting, bytes) and reaches(bytes, offset, depth)
      invariant work_left(marks, waiting) <= before
      decreases bytes.size - offset

      proof reach.step_is_in_bounds(bytes, offset, depth)
      (marks[offset].is_reached, marks[offset].depth) = (true, u8(depth))
      op = Op.all[bytes[offset]]
      prove op == encoding.op_at(bytes, offset)
        and growth[Int(op)] == safety.left_by(op) - safety.taken_by(op)
      depth += growth[Int(op)]
      if op is :jump | :jump_if | :jump_unless | :scan | :fire | :wait | :halt {
        if op is :halt { break }

        target = if op is :fire | :wait { offset + 1 } else { Int(bytes.load_le16(offset + 1)) }
        arrive(edit marks, edit waiting, target, depth, proof_only(bytes))
        if op is :jump | :fire | :wait { break }
        depth += Int(op is :scan)
      }

      offset += size_of(bytes[offset])
    }
  }

  marks
}

inline fn arrive(
  edit marks: [Mark],
  edit waiting: List<Int>,
  offset: Int,
  depth: Int,
  bytes: ProofOnly<List<u8>>,
) {
  proved require is_surveying(marks, waiting, bytes) and reaches(bytes, offset, depth)
  claim never panics
  claim is_surveying(marks, waiting, bytes)
    and work_left(marks, waiting) == work_left(old marks, old waiting)

  edit mark = marks[offset]
  if mark.arrivals == 0 { waiting.push(offset) }
  (mark.depth, mark.arrivals) = (u8(depth), min(mark.arrivals, 1) + 1)
}

spec fn is_surveying(marks: [Mark], waiting: [Int], bytes: [u8]) -> Bool {
  are_marks_of(marks, bytes)
    and work_left(marks, waiting) <= bytes.size
    and every offset in waiting { 0 <= offset < marks.size and marks[offset].arrivals > 0 }
}

// An offset only waits once, when it's first arrived at.
spec fn work_left(marks: [Mark], waiting: [Int]) -> Int {
  waiting.size + marks.count(mark => mark.arrivals == 0)
}
