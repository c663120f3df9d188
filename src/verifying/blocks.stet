// Finds where the instructions start in 64 bytes of a program, with no branch for each.

part proofs/blocks

import masks
import ../ops { Op }
import ../spec/encoding { length_of }
import ./lanes { Row, row_of, shuffled, width }

// The lanes at which instructions start. The last one fills the rest of the row.
pub data Block { starts: Row, count: Size }

const sizes = row_of(k => if k < Op.all.size { 1 + Op.all[k].operand.size } else { 1 })

// Whether a block has the instructions that lie end to end from lane `first` to `end`.
pub spec fn Block.spans(self, bytes: Row, first: Int, end: Int) -> Bool {
  1 <= @count <= width
    and @starts[0] == first
    and (every k in 1..@count { @starts[k] == lane_after(bytes, @starts[k - 1]) })
    and end == lane_after(bytes, @starts[@count - 1])
}

pub spec fn lane_after(bytes: Row, lane: Int) -> Int {
  lane + length_of(bytes[lane % width] % width)
}

// Follows instructions from `first` through the lanes below `limit`, and also returns where the
// last one ends. It finds the way from every lane to the next instruction, then to the one 2 later,
// 4 later and so on. The last instruction leads to itself.
pub inline fn find_starts(bytes: Row, first: Int, limit: u8) -> (Block, Int) {
  proved require 0 <= first < limit <= width
  claim never panics
  claim result.0.spans(bytes, first, result.1) and limit <= result.1 <= limit + 4
  claim every k in 0..width { result.0.starts[k] < limit }

  own_sizes = shuffled(sizes, bytes)
  ends = row_of(k => u8(k) +% own_sizes[k])
  next = row_of(k => if ends[k] < limit { ends[k] } else { u8(k) })
  prove every k in 0..width { sizes[k] == length_of(k) }
  prove every k in 0..width { ends[k] == lane_after(bytes, k) }

  var later = copy next, starts = [u8(first); width]
  starts = leap(edit later, starts, 1, proof_only(next))
  starts = leap(edit later, starts, 2, proof_only(next))
  starts = leap(edit later, starts, 4, proof_only(next))
  starts = leap(edit later, starts, 8, proof_only(next))
  starts = leap(edit later, starts, 16, proof_only(next))
  starts = leap(edit later, starts, 32, proof_only(next))
  last = later[first]
  proof hops_end_at(next, limit, first, starts, last)

  before_last = masks.bitmask_x64(k => starts[k] != last)
  proof low_bits_are_counted(before_last)

  count = before_last.count_ones() + 1
  prove every k in 0..width { (starts[k] != last) == (k < count - 1) }
  (Block { starts, count }, shuffled(ends, later)[first])
}

inline fn leap(edit later: Row, starts: Row, distance: u8, next: ProofOnly<Row>) -> Row {
  proved require distance is 1 | 2 | 4 | 8 | 16 | 32
  proved require has_leapt(next, later, starts, distance)
  claim has_leapt(next, later, result, 2 * distance) and result[0] == starts[0]

  prove every k in 0..width { later[later[k]] == hopped(next, k, 2 * distance) } by {
    hops_add(next, k, distance, distance)
  }

  prove every k in 0..width {
    later[starts[k]] == hopped(next, starts[0], k % distance + distance)
  } by {
    hops_add(next, starts[0], k % distance, distance)
  }

  prove every k in 0..width {
    k % (2 * distance) == k % distance + if u8(k) & distance != 0 { distance } else { 0 }
  }

  moved = shuffled(later, starts)
  later = shuffled(later, later)
  row_of(k => if u8(k) & distance != 0 { moved[k] } else { starts[k] })
}
