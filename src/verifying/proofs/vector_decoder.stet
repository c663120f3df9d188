// Why the columns have just the instructions and jumps that are in the bytes.
//
// No jump's target is looked up. The decoder counts the offsets that are jumped to, and then the
// instructions that start at one. If there are as many of each, no jump leads anywhere else.

part of vector_decoder

spec fn is_padded(padded: [u8], bytes: [u8]) -> Bool {
  bytes.size <= max_code_size
    and bytes.size + 2 * width <= padded.size
    and every offset, byte in padded { byte == byte_at(bytes, offset) }
}

spec fn has_operands(lows: [u8], highs: [u8], bytes: [u8], count: Int) -> Bool {
  count <= lows.size and count <= highs.size and every index in 0..count {
    lows[index] == byte_at(bytes, start_of(bytes, index) + 1)
      and highs[index] == byte_at(bytes, start_of(bytes, index) + 2)
  }
}

// How many instructions are in the blocks before this one.
spec fn decoded_before(blocks: [Block], number: Int) -> Int {
  claim result >= 0

  if 0 < number <= blocks.size {
    decoded_before(blocks, number - 1) + blocks[number - 1].count
  } else {
    0
  }
}

// Whether the block at the offset `base` has the instructions from the index `first` on.
spec fn is_block(block: Block, bytes: [u8], base: Int, first: Int) -> Bool {
  1 <= block.count <= width and every k in 0..block.count {
    block.starts[k] < width and base + block.starts[k] == start_of(bytes, first + k)
  }
}

spec fn has_blocks(blocks: [Block], bytes: [u8], count: Int) -> Bool {
  decoded_before(blocks, blocks.size) == count
    and width * blocks.size < bytes.size + width
    and every number, block in blocks {
      is_block(block, bytes, width * number, decoded_before(blocks, number))
    }
}

proof fn block_has_starts(bytes: [u8], first: Int, base: Int, here: Row, block: Block, end: Int) {
  require first >= 0, block.spans(here, start_of(bytes, first) - base, end)
  require every k in 0..width { here[k] == byte_at(bytes, base + k) }
  require every k in 0..width { block.starts[k] < width and here[block.starts[k]] < 32 }
  claim is_block(block, bytes, base, first) and base + end == start_of(bytes, first + block.count)

  prove every k in 0..block.count { base + block.starts[k] == start_of(bytes, first + k) }
}

// Whether each number below `limit` has been given to one offset.
spec fn is_numbering(join_at: [u8], limit: Int) -> Bool {
  limit <= 256
    and first_join + join_at.count(join => join != 0) == limit
    and (every join in join_at { join == 0 or first_join <= join < limit })
    and every one, join in join_at {
      every other in 0..join_at.size {
        if join_at[other] == join and one != other { join == 0 }
      }
    }
}

spec fn only_numbers_targets(join_at: [u8], bytes: [u8]) -> Bool {
  every offset, join in join_at { join == 0 or encoding.is_jumped_to(bytes, offset) }
}

spec fn jumps_at(bytes: [u8], index: Int) -> Bool { can_jump(op_at(bytes, start_of(bytes, index))) }

spec fn has_target(targets: [u8], join_at: [u8], bytes: [u8], index: Int) -> Bool {
  if not jumps_at(bytes, index) { return byte_at(targets, index) < first_join }

  byte_at(targets, index) >= first_join
    and byte_at(targets, index) == byte_at(join_at, operand_at(bytes, start_of(bytes, index)))
}

spec fn has_targets(targets: [u8], join_at: [u8], bytes: [u8], count: Int) -> Bool {
  every index in 0..count { has_target(targets, join_at, bytes, index) }
}

// How many of the first instructions start at an offset that's jumped to.
spec fn joins_found(bytes: [u8], join_at: [u8], count: Int) -> Int {
  claim 0 <= result <= max(count, 0)

  if count <= 0 { return 0 }
  joins_found(bytes, join_at, count - 1) + Int(byte_at(join_at, start_of(bytes, count - 1)) != 0)
}

spec fn joins_before(join_at: [u8], offset: Int) -> Int {
  if offset <= 0 {
    0
  } else {
    joins_before(join_at, offset - 1) + Int(byte_at(join_at, offset - 1) != 0)
  }
}

proof fn joins_are_counted(join_at: [u8], offset: Int) {
  require 0 <= offset <= join_at.size
  claim joins_before(join_at, offset) == join_at[..offset].count(join => join != 0)
}

proof fn no_join_is_missed(bytes: [u8], join_at: [u8], count: Int) {
  require count >= 0

  spec end = start_of(bytes, count)
  claim joins_found(bytes, join_at, count) <= joins_before(join_at, end)
  claim if joins_found(bytes, join_at, count) == joins_before(join_at, end) {
    every offset in 0..end {
      byte_at(join_at, offset) == 0 or any index in 0..count { start_of(bytes, index) == offset }
    }
  }

  decreases count

  if count == 0 { return }
  no_join_is_missed(bytes, join_at, count - 1)
}

proof fn joins_are_decoded(
  bytes: [u8],
  count: Int,
  join_at: [u8],
  limit: Int,
  joins: [u8],
  targets: [u8],
) {
  require 0 <= count <= joins.size, count <= targets.size
  require start_of(bytes, count) == bytes.size, bytes.size <= join_at.size
  require is_numbering(join_at[..bytes.size], limit),
    has_targets(targets, join_at[..bytes.size], bytes, count)
  require first_join + joins_found(bytes, join_at, count) == limit
  require every index in 0..count { joins[index] == byte_at(join_at, start_of(bytes, index)) }
  claim has_joins(joins, targets, bytes, count, limit)

  joins_are_counted(join_at, bytes.size)
  no_join_is_missed(bytes, join_at, count)
  prove every index in 0..count { start_of(bytes, index) < bytes.size } by {
    encoding.starts_rise(bytes, index, count)
  }

  prove every one in 0..count {
    every other in 0..count {
      one == other or start_of(bytes, one) != start_of(bytes, other)
    }
  } by {
    encoding.starts_differ(bytes, one, other)
  }
}

proof fn bits_are_joins(bytes: [u8], join_at: [u8], first: Int, mask: u64, count: Int) {
  require first >= 0, 0 <= count <= width
  require every k in 0..count {
    has_bit(mask, k) == (byte_at(join_at, start_of(bytes, first + k)) != 0)
  }

  claim joins_found(bytes, join_at, first + count)
    == joins_found(bytes, join_at, first) + count_ones(mask, count)
  decreases count

  if count > 0 { bits_are_joins(bytes, join_at, first, mask, count - 1) }
}

proof fn ones_are_the_lowest(mask: u64, lowest: u64, count: Int, bits: Int) {
  require 0 <= count <= width, 0 <= bits <= width
  require every k in 0..64 { has_bit(lowest, k) == (k < count and has_bit(mask, k)) }
  claim count_ones(lowest, bits) == count_ones(mask, min(count, bits))
  decreases bits

  if bits > 0 { ones_are_the_lowest(mask, lowest, count, bits - 1) }
}

// The size of the longest group at an index, given that it has at least `size` instructions.
spec fn group_size(joins: [u8], targets: [u8], index: Int, size: Int) -> Int {
  if size <= 1 and ends_group(joins, targets, index + 1) { return 1 }
  if size <= 2 and ends_group(joins, targets, index + 2) { return 2 }
  if size <= 3 and ends_group(joins, targets, index + 3) { 3 } else { 4 }
}

spec fn ends_group(joins: [u8], targets: [u8], index: Int) -> Bool {
  byte_at(joins, index) >= first_join or byte_at(targets, index - 1) >= first_join
}
