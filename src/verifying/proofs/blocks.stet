// Why doubling the length of each hop finds every instruction in a block.

part of blocks

// Where `count` steps through a row lead.
spec fn hopped(next: Row, lane: Int, count: Int) -> Int {
  claim 0 <= result < width

  if count <= 0 { lane.floor_mod(width) } else { next[hopped(next, lane, count - 1)] % width }
}

spec fn has_leapt(next: Row, later: Row, starts: Row, distance: Int) -> Bool {
  distance > 0
    and (every k in 0..width { later[k] == hopped(next, k, distance) })
    and every k in 0..width { starts[k] == hopped(next, starts[0], k % distance) }
}

spec fn rises(next: Row, limit: Int) -> Bool {
  every k in 0..width { next[k] == k or k < next[k] < limit }
}

proof fn hops_add(next: Row, lane: Int, some_hops: Int, more: Int) {
  require some_hops >= 0, more >= 0
  claim hopped(next, hopped(next, lane, some_hops), more) == hopped(next, lane, some_hops + more)
}

proof fn hops_rise(next: Row, limit: Int, first: Int, earlier: Int, count: Int) {
  require rises(next, limit), 0 <= first < limit <= width, 0 <= earlier <= count

  spec (from, to) = (hopped(next, first, earlier), hopped(next, first, count))
  claim from <= to < limit and (to >= count or next[to] == to)
  claim if next[from] == from { to == from } else { earlier == count or from < to }

  decreases count

  if count > 0 {
    hops_rise(next, limit, first, min(earlier, count - 1), count - 1)
  }
}

// The hops reach a lane that leads to itself, and no other lane on the way does.
proof fn hops_end_at(next: Row, limit: Int, first: Int, starts: Row, last: Int) {
  require rises(next, limit), 0 <= first < limit <= width, last == hopped(next, first, width)
  require every k in 0..width { starts[k] == hopped(next, first, k) }
  claim last < limit and next[last] == last and starts[width - 1] == last
  claim every k in 0..width {
    starts[k] < limit and (next[starts[k]] == starts[k]) == (starts[k] == last)
  }

  claim every k in 1..width { starts[k] == next[starts[k - 1]] }

  hops_rise(next, limit, first, width - 1, width - 1)
  prove every k in 0..width {
    starts[k] < limit and (next[starts[k]] == starts[k]) == (starts[k] == last)
  } by {
    hops_rise(next, limit, first, k, width)
  }
}

proof fn low_bits_are_counted(mask: u64) {
  require every k in 1..64 {
    if has_bit(mask, k) { has_bit(mask, k - 1) }
  }

  claim every k in 0..64 { has_bit(mask, k) == (k < mask.count_ones()) } by bits
}
