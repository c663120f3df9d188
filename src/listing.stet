// Decodes a program 64 bytes at a time, with no branch for each instruction. It only says whether
// the bytes are well formed, and leaves it to decoder.stet to say why not.

import masks
import ./blocks { Block, find_starts }
import ./lanes { Row, row_of, shuffled, width }
import ./ops { Op, slot_count }

// An instruction's *code* is `first_op` plus its opcode, or for a load or a store, one of the
// others plus its slot. Lower codes do nothing.
pub const first_op = 32
pub const first_load = 64
pub const first_store = 96
pub const code_count = 128

// Joins are numbered from here. The lower numbers stand for no join.
pub const first_join = 8

// A *group* is a few instructions, of which only the first may be a join and only the last may
// jump.
pub const max_group_size = 4

// Each list has an item for each instruction, and then some padding.
//
// `joins` has the number of the join that's at it, or 0. `targets` has the number of the join that
// it jumps to. If it doesn't jump, that's one of the lower numbers, which take turns so that the
// sweeper's writes to them don't wait for each other. `group_sizes` has the size of the longest
// group that starts at it.
pub data Listing {
  count: Size,
  join_limit: Int,
  codes: List<u8>,
  joins: List<u8>,
  targets: List<u8>,
  group_sizes: List<u8>,
}

// Returns none if the program is malformed, or has too many joins to number in a byte.
pub inline fn list(bytes: [u8]) -> Listing? {
  room = bytes.size.round_up(width) + 2 * width
  var padded = List<u8>(), blocks = List<Block>()
  padded.reserve(room)
  padded.extend(bytes)
  padded.grow_to(room, 0)
  blocks.reserve(room / width)

  // The two bytes after each opcode.
  var lows = List.filled(room, u8(0)), highs = List.filled(room, u8(0))
  var codes = List.filled(room, u8(0)), count: Size = 0, next = 0, faults = [u8(0); width]
  for base in 0..bytes.size by width {
    if next >= bytes.size { break }

    here = lanes.load(padded, base)
    (block, end) = find_starts(here, next - base, u8(min(bytes.size - base, width)))
    opcodes = shuffled(here, block.starts)
    low = shuffled(lanes.load(padded, base + 1), block.starts)
    slots = row_of(k => if has_slot(opcodes[k]) { low[k] } else { 0 })
    for k in 0..width { faults[k] |= opcodes[k] | slots[k] }
    lanes.store(edit codes, count, row_of(k => code_of(opcodes[k], slots[k])))
    lanes.store(edit lows, count, low)
    lanes.store(edit highs, count, shuffled(lanes.load(padded, base + 2), block.starts))
    blocks.push(block)
    count += block.count
    next = base + end
  }

  // There are 32 opcodes and 32 slots.
  if next != bytes.size or masks.bitmask_x64(k => faults[k] >= 32) != 0 { return none }

  // Each of these takes over a list that's finished with, which saves allocating one.
  var targets = take padded, join_at = List.filled(room, u8(0))
  join_limit = try number_joins(codes, count, lows, highs, edit targets, edit join_at[..bytes.size])
  var joins = take lows, group_sizes = take highs
  if first_join + list_joins(blocks, join_at, edit joins) != join_limit { return none }

  size_groups(count, joins, targets, edit group_sizes)
  Listing { count, join_limit, codes, joins, targets, group_sizes }
}

inline fn has_slot(opcode: u8) -> Bool { opcode & 0xfe == u8(Int(Op.load)) }

inline fn code_of(opcode: u8, slot: u8) -> u8 {
  first: u8 = if opcode == u8(Int(Op.load)) { first_load } else { first_store }
  if has_slot(opcode) { first | slot } else { first_op | opcode }
}

// Gives a number to each offset that's jumped to, and returns the first that's unused.
inline fn number_joins(
  codes: [u8],
  count: Size,
  lows: [u8],
  highs: [u8],
  edit targets: [u8],
  edit join_at: [u8],
) -> Int? {
  var unused = first_join
  for first in 0..count by width {
    row = lanes.load(codes, first)
    var jumps = masks.bitmask_x64(k => row[k] -% u8(first_op + Int(Op.jump)) < 4)
    jumps &= u64.max_value() >> max(width - (count - first), 0)
    lanes.store(edit targets, first, row_of(k => u8(1 + k / 4 % (first_join - 1))))
    while jumps != 0 {
      index = first + jumps.trailing_zeros()
      jumps &= jumps - 1
      offset = Int(lows[index]) | (Int(highs[index]) << 8)
      if offset >= join_at.size or unused > 255 { return none }

      known = Int(join_at[offset])
      join = if known == 0 { unused } else { known }
      unused += Int(known == 0)
      (join_at[offset], targets[index]) = (u8(join), u8(join))
    }
  }

  unused
}

// Returns how many joins are at the start of an instruction.
inline fn list_joins(blocks: [Block], join_at: [u8], edit joins: [u8]) -> Int {
  var listed: Size = 0, found = 0
  for number, block in blocks {
    row = shuffled(lanes.load(join_at, number * width), block.starts)
    found += (masks.bitmask_x64(k => row[k] != 0) <<% (width - block.count)).count_ones()
    lanes.store(edit joins, listed, row)
    listed += block.count
  }

  // This ends the last group.
  joins[listed] = first_join
  found
}

inline fn size_groups(count: Size, joins: [u8], targets: [u8], edit group_sizes: [u8]) {
  for first in 0..count by width {
    var row = [u8(max_group_size); width]
    for size in reverse 1..max_group_size {
      (after, last) = (lanes.load(joins, first + size), lanes.load(targets, first + size - 1))
      for k in 0..width {
        row[k] = if after[k] | last[k] >= first_join { u8(size) } else { row[k] }
      }
    }

    lanes.store(edit group_sizes, first, row)
  }
}
