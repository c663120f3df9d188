// Finds where an accepted program's paths can arrive other than from the instruction before.

import ./ops { Op, size_of }

// `arrivals` counts the jumps to an instruction, up to 2. The start of a tick counts as a jump, so
// it's never 0 at the program's start or after a fire or a wait. Code that no path reaches is left
// out.
pub data Mark { is_reached: Bool = false, depth: u8 = 0, arrivals: u8 = 0 }

// How much each op adds to the stack's depth. For `scan`, that's as far as its jump.
const growth = Op.all.map(op => match op {
  :duplicate | :over | :load => 1
  :drop | :store => -1
  else => op.pushes.size - op.pops.size
})

// Returns a mark for each byte.
pub fn survey(bytes: [u8]) -> List<Mark> {
  var marks = List.filled(bytes.size, Mark {}), waiting = List<Int>()
  waiting.reserve(16)
  arrive(edit marks, edit waiting, 0, 0)
  while waiting.pop() is some(start) {
    var offset = start, depth = Int(marks[start].depth)
    while not marks[offset].is_reached {
      (marks[offset].is_reached, marks[offset].depth) = (true, u8(depth))
      op = Op.all[bytes[offset]]
      depth += growth[Int(op)]
      if op is :jump | :jump_if | :jump_unless | :scan | :fire | :wait | :halt {
        if op is :halt { break }

        target = if op is :fire | :wait { offset + 1 } else { Int(bytes.load_le16(offset + 1)) }
        arrive(edit marks, edit waiting, target, depth)
        if op is :jump | :fire | :wait { break }
        depth += Int(op is :scan)
      }

      offset += size_of(bytes[offset])
    }
  }

  marks
}

inline fn arrive(edit marks: [Mark], edit waiting: List<Int>, offset: Int, depth: Int) {
  edit mark = marks[offset]
  if mark.arrivals == 0 { waiting.push(offset) }
  (mark.depth, mark.arrivals) = (u8(depth), min(mark.arrivals + 1, 2))
}
