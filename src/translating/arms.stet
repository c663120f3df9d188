// Finds conditional jumps that needn't be taken. Which way one goes often depends on an enemy, so
// the processor guesses it badly. If its arms are short and only compute, it's quicker to run both,
// and let only one take effect.

import ../ops { Op, size_of }
import ../proof_models/reach { reaches }
import ../spec/encoding
import ./survey { Mark }

// About as much work as a wrong guess costs.
const max_instructions = 16

// `end` is the offset just after the arm.
pub data Arm { end: Int, instructions: u8 }

// `first` runs if the jump isn't taken. If it ends by jumping over more code, that's `second`.
// `shared_from` is the first offset in them that other jumps lead to.
pub data Arms { first: Arm, second: Arm? = none, shared_from: Int? }

// `start` is just after the conditional jump.
pub fn find(bytes: [u8], marks: [Mark], start: Int, target: Int, depth: ProofOnly<Int>) -> Arms? {
  proved require reaches(bytes, start, depth)
    and reaches(bytes, target, depth)
    and marks.size == bytes.size
  claim never panics
  claim terminates
  claim if result is some(arms) {
    (arms.second is none or arms.first.instructions > 0)
      and if arms.shared_from is some(shared) { 0 <= shared < marks.size }
  }

  if target < start { return none }

  first = computing_from(bytes, start, target, depth)
  if first.end == target {
    return Arms { first, shared_from: first_arrival(marks, start, target) }
  }

  if first.end + 3 != target or Op.all[bytes[first.end]] is not :jump { return none }

  end = Int(bytes.load_le16(first.end + 1))
  second = computing_from(bytes, target, end, depth)
  if second.end != end { return none }

  // The conditional jump is itself one of the arrivals at its target.
  second_start = if marks[target].arrivals > 1 { target } else { target + 1 }
  Arms {
    first: Arm { end: target, instructions: first.instructions + 1 },
    second,
    shared_from: first_arrival(marks, start, target) else first_arrival(marks, second_start, end),
  }
}

// Returns the instructions from `start` toward `limit` that can't fault, jump, compare or use the
// sensors.
fn computing_from(bytes: [u8], start: Int, limit: Int, depth: ProofOnly<Int>) -> Arm {
  proved require reaches(bytes, start, depth)
  claim never panics
  claim terminates
  claim start <= result.end < bytes.size and result.instructions <= max_instructions
  claim encoding.is_instruction_at(bytes, result.end)

  var end = start, instructions = u8(0), is_safe_divisor = false
  spec var depth_at_end = Int(depth)
  while end < limit and instructions < max_instructions {
    // Some path gets to `end`, so there's a whole instruction there.
    invariant reaches(bytes, end, depth_at_end)
      and start <= end
      and instructions <= max_instructions

    proof reach.step_is_in_bounds(bytes, end, depth_at_end)
    spec after = reach.depth_after(bytes, end, depth_at_end)
    op = Op.all[bytes[end]]
    if not only_computes(op) or (op is :divide | :remainder and not is_safe_divisor) { break }

    is_safe_divisor =
      op is :push and i16.of(i32.wrap(bytes.load_le32(end + 1))) is some(n) and n != 0
    spec depth_at_end = after
    end += size_of(bytes[end])
    instructions += 1
  }

  proof reach.step_is_in_bounds(bytes, end, depth_at_end)

  Arm { end, instructions }
}

pub fn only_computes(op: Op) -> Bool {
  match op {
    :drop | :duplicate | :swap | :over | :load | :store | :push | :push_true | :push_false => true
    :add | :subtract | :multiply | :divide | :remainder => true
    else => false
  }
}

fn first_arrival(marks: [Mark], start: Int, end: Int) -> Int? {
  proved require 0 <= start and end <= marks.size
  claim never panics
  claim if result is some(offset) { start <= offset < end }

  for offset in start..end {
    if marks[offset].arrivals > 0 { return offset }
  }

  none
}
