// What it means for the links to be complete, and why the instructions only lead to one another.

part of flow

// Whether these are just the instructions that start before `done`.
pub spec fn are_starts(starts: [u16], bytes: [u8], done: Int) -> Bool {
  (every start in starts { is_start(bytes, start) }) and every offset in 0..done {
    if is_start(bytes, offset) { starts.has(u16.wrap(offset)) }
  }
}

// Whether each link leads to an instruction before `done`, and none of those is left out.
pub spec fn are_links(links: [Links], bytes: [u8], done: Int) -> Bool {
  links.size == bytes.size + 1
    and (every offset, link in links {
      (link.previous == nowhere or is_start(bytes, link.previous))
        and (link.last_jump == nowhere
          or (link.last_jump < done and jumps_to(bytes, link.last_jump, offset)))
        and (link.earlier_jump == nowhere
          or (link.earlier_jump < offset
            and jumps_to(bytes, link.earlier_jump, operand_at(bytes, offset))))
    })
    and (every from in 0..done {
      if is_start(bytes, from) {
        end_of(bytes, from) <= done and links.get(end_of(bytes, from))?.previous == from
      }
    })
    and (every target, link in links {
      every from in 0..done {
        if jumps_to(bytes, from, target) { from <= link.last_jump < nowhere }
      }
    })
    and every later, link in links {
      every from in 0..later {
        if later < done
            and jumps_to(bytes, later, operand_at(bytes, later))
            and jumps_to(bytes, from, operand_at(bytes, later)) {
          from <= link.earlier_jump < nowhere
        }
      }
    }
}

pub spec fn jumps_to(bytes: [u8], from: Int, target: Int) -> Bool {
  is_start(bytes, from) and can_jump(op_at(bytes, from)) and operand_at(bytes, from) == target
}

// Whether the program is well formed, and one of its instructions starts here.
pub spec fn is_start(bytes: [u8], offset: Int) -> Bool {
  opaque

  claim if result { 0 <= offset < bytes.size <= 65_535 }

  is_well_formed(bytes)
    and offset < bytes.size
    and any index in 0..bytes.size { start_of(bytes, index) == offset }
}

pub proof fn start_leads_on(bytes: [u8], offset: Int) {
  require is_start(bytes, offset)
  claim leads_on(bytes, offset)

  prove every count in 0..bytes.size + 1 {
    every index in 0..bytes.size {
      if encoding.has_instructions(bytes, count) and start_of(bytes, index) == offset {
        leads_on(bytes, offset)
      }
    }
  } by {
    if encoding.has_instructions(bytes, count) and start_of(bytes, index) == offset {
      instruction_leads_on(bytes, count, index)
    }
  }
}

// Whether there's an instruction here that only leads to others or to the end, and has none inside.
pub spec fn leads_on(bytes: [u8], offset: Int) -> Bool {
  end = end_of(bytes, offset)
  is_instruction_at(bytes, offset)
    and (end == bytes.size or is_start(bytes, end))
    and (if can_jump(op_at(bytes, offset)) { is_start(bytes, operand_at(bytes, offset)) })
    and every inside in offset + 1..end { not is_start(bytes, inside) }
}

proof fn instruction_leads_on(bytes: [u8], count: Int, index: Int) {
  require is_start(bytes, start_of(bytes, index)), encoding.has_instructions(bytes, count)
  require index >= 0, count >= 0
  claim leads_on(bytes, start_of(bytes, index))

  if count <= index { encoding.starts_rise(bytes, count, index) }
  prove every other in 0..bytes.size {
    not start_of(bytes, index) < start_of(bytes, other) < start_of(bytes, index + 1)
  } by {
    if other <= index {
      encoding.starts_rise(bytes, other, index)
    } else {
      encoding.starts_rise(bytes, index + 1, other)
    }
  }
}
