// Finds the instructions that lead to each one, so that a program can be followed backward.

part proofs/flow

import ../ops { Op, max_code_size, size_of }
import ../spec/encoding {
  can_jump, end_of, is_instruction_at, is_well_formed, op_at, operand_at, start_of,
}

// No instruction starts here, since a program would need one more byte than it can have.
pub const nowhere: u16 = max_code_size

// Offsets of other instructions. The jumps to this one form a chain, which begins at `last_jump`.
// If this is a jump, `earlier_jump` is the next in its own target's chain.
pub data Links { previous: u16 = nowhere, last_jump: u16 = nowhere, earlier_jump: u16 = nowhere }

// `starts` has each instruction's offset. `links` has an item for each byte, and one for the end.
pub data Flow { starts: List<u16>, links: List<Links> }

// The decoder would do, but what its lists leave behind as they grow scatters the next turrets'
// steps in memory, which made ticks a tenth slower.
pub fn Flow.new(bytes: [u8]) -> Flow {
  proved require is_well_formed(bytes)
  claim never panics
  claim terminates
  claim result.is_of(bytes)

  var starts = List<u16>(), links = List.filled(bytes.size + 1, Links {}), offset = 0
  starts.reserve(bytes.size)
  while offset < bytes.size {
    // Each instruction ends where the next one starts.
    invariant offset == bytes.size or is_start(bytes, offset)
    invariant are_starts(starts, bytes, offset) and are_links(links, bytes, offset)
    decreases bytes.size - offset

    proof start_leads_on(bytes, offset)
    proof encoding.operand_is_right(op_at(bytes, offset))
    prove Op.all[bytes[offset]] == op_at(bytes, offset)
    start = u16(offset)
    starts.push(start)
    if Op.all[bytes[start]].operand is :target {
      links[start].earlier_jump = replace(edit links[bytes.load_le16(offset + 1)].last_jump, start)
    }

    offset += size_of(bytes[start])
    links[offset].previous = start
  }

  Flow { starts, links }
}

pub spec fn Flow.is_of(self, bytes: [u8]) -> Bool {
  are_starts(@starts, bytes, bytes.size) and are_links(@links, bytes, bytes.size)
}
