// Decodes a program for the sweeper, 64 bytes at a time and with no branch for each instruction. It
// only says whether the bytes are well formed, and leaves it to decoder.stet to say why not.

part proofs/vector_decoder

import masks
import ../ops { Op, max_code_size }
import ../spec/encoding {
  byte_at, can_jump, has_instructions, is_instruction_at, op_at, operand_at, start_of, two_bytes_at,
}
import ./blocks { Block, find_starts }
import ./lanes { Row, row_of, shuffled, width }

// An instruction's *code* is `first_op` plus its opcode, or for a load or a store, one of the
// others plus its slot. Lower codes do nothing.
pub const first_op = 32
pub const first_load = 64
pub const first_store = 96
pub const code_count = 128

// Joins are numbered from here. The lower numbers stand for no join.
pub const first_join = 8

// A *group* is a few instructions, of which only the first may be a join and only the last may
// jump.
pub const max_group_size = 4

// Each column has an item for each instruction, and then some padding.
//
// `joins` has the number of the join that's at it, or 0. `targets` has the number of the join that
// it jumps to. If it doesn't jump, that's one of the lower numbers, which take turns so that the
// sweeper's writes to them don't wait for each other. `group_sizes` has the size of the longest
// group that starts at it.
pub data Columns {
  count: Size,
  join_limit: Int,
  codes: List<u8>,
  joins: List<u8>,
  targets: List<u8>,
  group_sizes: List<u8>,
}

// Whether these have just the instructions that are in the bytes, as their fields' comments say.
pub spec fn Columns.is_of(self, bytes: [u8]) -> Bool {
  has_instructions(bytes, @count)
    and first_join <= @join_limit <= 256
    and @count + width <= @codes.size
    and has_codes(@codes, bytes, @count)
    and has_joins(@joins, @targets, bytes, @count, @join_limit)
    and has_groups(@group_sizes, @joins, @targets, @count)
}

// Whether only the targets of jumps have a join's number, and so a row of types of their own.
spec fn Columns.joins_where_paths_meet(self, bytes: [u8]) -> Bool {
  @count <= @joins.size and every index in 0..@count {
    @joins[index] == 0 or encoding.is_jumped_to(bytes, start_of(bytes, index))
  }
}

pub spec fn code_at(bytes: [u8], offset: Int) -> Int {
  match op_at(bytes, offset) {
    :load => first_load + operand_at(bytes, offset)
    :store => first_store + operand_at(bytes, offset)
    else => first_op + byte_at(bytes, offset)
  }
}

pub spec fn has_codes(codes: [u8], bytes: [u8], count: Int) -> Bool {
  count <= codes.size and every index in 0..count {
    is_instruction_at(bytes, start_of(bytes, index))
      and codes[index] == code_at(bytes, start_of(bytes, index))
  }
}

pub spec fn has_joins(joins: [u8], targets: [u8], bytes: [u8], count: Int, limit: Int) -> Bool {
  count <= joins.size
    and count <= targets.size
    and (every index in 0..count { joins[index] == 0 or first_join <= joins[index] < limit })
    and (every one in 0..count {
      every other in 0..count {
        if joins[one] == joins[other] and one != other { joins[one] == 0 }
      }
    })
    and every index in 0..count {
      (targets[index] >= first_join) == can_jump(op_at(bytes, start_of(bytes, index)))
        and if targets[index] >= first_join {
          any to in 0..count {
            joins[to] == targets[index]
              and start_of(bytes, to) == operand_at(bytes, start_of(bytes, index))
          }
        }
    }
}

pub spec fn has_groups(sizes: [u8], joins: [u8], targets: [u8], count: Int) -> Bool {
  count <= sizes.size
    and count <= joins.size
    and count <= targets.size
    and every index in 0..count {
      1 <= sizes[index] <= max_group_size
        and index + sizes[index] <= count
        and every later in index + 1..index + sizes[index] {
          joins[later] < first_join and targets[later - 1] < first_join
        }
    }
}

// Returns none if the program is malformed, or has too many joins to number in a byte.
pub inline fn decode(bytes: [u8]) -> Columns? {
  proved require bytes.size <= max_code_size
  claim never panics
  claim terminates
  claim if result is some(columns) { columns.is_of(bytes) }
  claim if result is some(columns) { columns.joins_where_paths_meet(bytes) }

  room = bytes.size.round_up(width) + 2 * width
  var padded = List<u8>(), blocks = List<Block>()
  padded.reserve(room)
  padded.extend(bytes)
  padded.grow_to(room, 0)
  blocks.reserve(room / width)

  // The two bytes after each opcode.
  var lows = List.filled(room, u8(0)), highs = List.filled(room, u8(0))
  var codes = List.filled(room, u8(0))
  count = try find_codes(
    padded,
    bytes.size,
    edit blocks,
    edit codes,
    edit lows,
    edit highs,
    proof_only(bytes),
  )

  // Each of these takes over a list that's finished with, which saves allocating one.
  var targets = take padded, join_at = List.filled(room, u8(0))
  join_limit = try number_joins(
    codes,
    count,
    lows,
    highs,
    edit targets,
    edit join_at[..bytes.size],
    proof_only(bytes),
  )
  var joins = take lows, group_sizes = take highs
  if first_join + find_joins(blocks, join_at, edit joins, proof_only(bytes), proof_only(count))
      != join_limit {
    return none
  }

  proof joins_are_decoded(bytes, count, join_at, join_limit, joins, targets)

  size_groups(count, joins, targets, edit group_sizes)
  Columns { count, join_limit, codes, joins, targets, group_sizes }
}

// Returns how many instructions there are, or none if one of them is malformed.
inline fn find_codes(
  padded: [u8],
  size: Size,
  edit blocks: List<Block>,
  edit codes: [u8],
  edit lows: [u8],
  edit highs: [u8],
  bytes: ProofOnly<List<u8>>,
) -> Size? {
  proved require size == bytes.size and is_padded(padded, bytes) and blocks.is_empty()
  proved require codes.size == padded.size
    and lows.size == padded.size
    and highs.size == padded.size
  claim never panics
  claim terminates
  claim if result is some(count) {
    start_of(bytes, count) == size
      and has_codes(codes, bytes, count)
      and has_operands(lows, highs, bytes, count)
      and has_blocks(blocks, bytes, count)
  }

  var count: Size = 0, next = 0, base: Size = 0
  while next < size {
    invariant base == width * blocks.size and next == start_of(bytes, count)
    invariant next <= base + 4 and (base <= next or size <= next) and base < size + width
    invariant has_codes(codes, bytes, count) or next > size

    // The later passes find jumps and joins from these, without decoding again.
    invariant has_operands(lows, highs, bytes, count) and has_blocks(blocks, bytes, count)
    decreases size + width - base

    here = lanes.load(padded, base)
    (block, end) = find_starts(here, next - base, u8(min(size - base, width)))
    opcodes = shuffled(here, block.starts)
    low = shuffled(lanes.load(padded, base + 1), block.starts)
    high = shuffled(lanes.load(padded, base + 2), block.starts)
    slots = row_of(k => if has_slot(opcodes[k]) { low[k] } else { 0 })

    // There are 32 opcodes and 32 slots.
    if masks.bitmask_x64(k => opcodes[k] | slots[k] >= 32) != 0 { return none }

    prove every k in 0..width {
      opcodes[k] == byte_at(bytes, base + block.starts[k])
        and low[k] == byte_at(bytes, base + block.starts[k] + 1)
        and high[k] == byte_at(bytes, base + block.starts[k] + 2)
    }

    prove every k in 0..width { opcodes[k] < 32 and slots[k] < 32 }
    proof block_has_starts(bytes, count, base, here, block, end)

    coded = row_of(k => code_of(opcodes[k], slots[k]))
    prove every k in 0..width { coded[k] == code_at(bytes, base + block.starts[k]) }
    prove every k in 0..block.count {
      base + end > size or is_instruction_at(bytes, start_of(bytes, count + k))
    } by {
      encoding.starts_rise(bytes, count + k + 1, count + block.count)
    }

    lanes.store(edit codes, count, coded)
    lanes.store(edit lows, count, low)
    lanes.store(edit highs, count, high)
    blocks.push(block)
    count += block.count
    next = base + end
    base += width
  }

  if next == size { count } else { none }
}

inline fn has_slot(opcode: u8) -> Bool {
  claim result == (opcode == 4 or opcode == 5)

  opcode & 0xfe == u8(Int(Op.load))
}

inline fn code_of(opcode: u8, slot: u8) -> u8 {
  claim if opcode < 32 and slot < 32 {
    result
      == if opcode == 4 {
        first_load + slot
      } else if opcode == 5 {
        first_store + slot
      } else {
        first_op + opcode
      }
  }

  first: u8 = if opcode == u8(Int(Op.load)) { first_load } else { first_store }
  if has_slot(opcode) { first | slot } else { first_op | opcode }
}

// Gives a number to each offset that's jumped to, and returns the first that's unused.
inline fn number_joins(
  codes: [u8],
  count: Size,
  lows: [u8],
  highs: [u8],
  edit targets: [u8],
  edit join_at: [u8],
  bytes: ProofOnly<List<u8>>,
) -> Int? {
  proved require has_codes(codes, bytes, count) and has_operands(lows, highs, bytes, count)
  proved require count + width <= codes.size and count + width <= targets.size
  proved require every join in join_at { join == 0 }
  claim never panics
  claim terminates
  claim if result is some(limit) {
    is_numbering(join_at, limit) and has_targets(targets, join_at, bytes, count)
  }

  claim only_numbers_targets(join_at, bytes)

  var unused = first_join, first: Size = 0
  while first < count {
    // This is why the sweeper has rows of types only where paths meet.
    invariant only_numbers_targets(join_at, bytes)
    invariant is_numbering(join_at, unused)
      and has_targets(targets, join_at, bytes, min(first, count))

    row = lanes.load(codes, first)
    var jumps = masks.bitmask_x64(k => row[k] -% u8(first_op + Int(Op.jump)) < 4)
    jumps = lowest_bits(jumps, min(count - first, width))
    lanes.store(edit targets, first, row_of(k => u8(1 + k / 4 % (first_join - 1))))
    spec end = min(first + width, count)
    prove every k in 0..width {
      has_bit(jumps, k) == (first + k < count and jumps_at(bytes, first + k))
    }

    while jumps != 0 {
      invariant only_numbers_targets(join_at, bytes)
      invariant is_numbering(join_at, unused) and has_targets(targets, join_at, bytes, first)
      invariant every k in 0..width {
        if has_bit(jumps, k) { first + k < count and jumps_at(bytes, first + k) }
      }

      invariant every index in first..end {
        has_bit(jumps, index - first) or has_target(targets, join_at, bytes, index)
      }

      decreases jumps

      index = first + masks.first_set_bit(jumps)
      jumps = masks.clear_first_set_bit(jumps)
      offset = Int(lows[index]) | (Int(highs[index]) << 8)
      prove offset == operand_at(bytes, start_of(bytes, index))
      if offset >= join_at.size or unused > 255 { return none }

      targets[index] = number_join(edit join_at, offset, edit unused)
    }

    first += width
  }

  unused
}

inline fn lowest_bits(mask: u64, count: Int) -> u64 {
  proved require 0 < count <= width
  claim never panics
  claim every k in 0..64 { has_bit(result, k) == (k < count and has_bit(mask, k)) } by bits

  mask & (u64.max_value() >> (width - count))
}

// Returns the number of the join at an offset, which takes the next one if it's new.
inline fn number_join(edit join_at: [u8], offset: Size, edit unused: Int) -> u8 {
  proved require offset < join_at.size and unused <= 255 and is_numbering(join_at, unused)
  claim never panics
  claim is_numbering(join_at, unused) and result >= first_join and result == join_at[offset]
  claim every at, join in old join_at { (at == offset and join == 0) or join_at[at] == join }

  known = Int(join_at[offset])
  join = u8(if known == 0 { unused } else { known })
  unused += Int(known == 0)
  join_at[offset] = join
  join
}

// Returns how many joins are at the start of an instruction.
inline fn find_joins(
  blocks: [Block],
  join_at: [u8],
  edit joins: [u8],
  bytes: ProofOnly<List<u8>>,
  count: ProofOnly<Int>,
) -> Int {
  proved require has_blocks(blocks, bytes, count) and 0 <= count <= max_code_size
  proved require width * blocks.size <= join_at.size and count + width <= joins.size
  claim never panics
  claim result == joins_found(bytes, join_at, count) and joins[count] == first_join
  claim every index in 0..count { joins[index] == byte_at(join_at, start_of(bytes, index)) }

  var decoded: Size = 0, found = 0
  for number, block in blocks {
    invariant decoded == decoded_before(blocks, number) and decoded <= count
    invariant found == joins_found(bytes, join_at, decoded)
    invariant every index in 0..decoded { joins[index] == byte_at(join_at, start_of(bytes, index)) }

    row = shuffled(lanes.load(join_at, number * width), block.starts)
    prove every k in 0..block.count { row[k] == byte_at(join_at, start_of(bytes, decoded + k)) }

    has_join = masks.bitmask_x64(k => row[k] != 0)
    proof bits_are_joins(bytes, join_at, decoded, has_join, block.count)

    found += count_lowest_bits(has_join, block.count)
    lanes.store(edit joins, decoded, row)
    decoded += block.count
  }

  // This ends the last group.
  joins[decoded] = first_join
  found
}

inline fn count_lowest_bits(mask: u64, count: Int) -> Int {
  proved require 0 < count <= width
  claim never panics
  claim result == count_ones(mask, count)

  lowest = lowest_bits(mask, count)
  proof ones_are_the_lowest(mask, lowest, count, width)
  lowest.count_ones()
}

inline fn size_groups(count: Size, joins: [u8], targets: [u8], edit group_sizes: [u8]) {
  proved require count + 2 * width <= joins.size and joins[count] == first_join
  proved require targets.size == joins.size and group_sizes.size == joins.size
  claim never panics
  claim terminates
  claim has_groups(group_sizes, joins, targets, count)

  var first: Size = 0
  while first < count {
    var row = [u8(max_group_size); width]
    for size in reverse 1..max_group_size {
      invariant every k in 0..width { row[k] == group_size(joins, targets, first + k, size) }

      (after, last) = (lanes.load(joins, first + size), lanes.load(targets, first + size - 1))
      row = row_of(k => if after[k] | last[k] >= first_join { u8(size) } else { row[k] })
    }

    lanes.store(edit group_sizes, first, row)
    first += width
  }
}
