// Turns a player's text into bytes, and traces those back to its lines.

import ./layout { Layout }
import ./loader { Program }
import ./parser
import ./refusal { Reason }
import ./resolver
import ./text_error { Place, TextError, TextReason }
import ./verifier

// A text that has bytes, though they may not be safe.
pub type Assembly { layout: Layout, named_slots: Map<Text, u8>, jumps: List<resolver.Jump> }

pub fn assemble(text: Str) -> Assembly fails TextError {
  // So the one reason that shows two names never comes with a long place.
  claim if fails error { error.place.do_lines.is_empty() }

  resolved = resolver.resolve(parser.parse(text))
  order = resolver.innermost_first(resolved.bodies)
  Assembly {
    layout: Layout(resolved.bodies, order),
    named_slots: resolved.named_slots,
    jumps: resolved.jumps,
  }
}

// Returns the program's bytes, to save or send. They haven't been verified.
pub fn Assembly.bytes(self) -> List<u8> {
  claim never panics
  claim terminates

  @layout.bytes()
}

// A program that's written as text gets the same checks as one that arrives as bytes.
pub fn Assembly.verify(self) -> Program fails TextError {
  claim never panics
  claim terminates
  claim if succeeds { result.has_bytes(@bytes()) }
  claim if verifier.accepts(@bytes()) { succeeds }
  claim if fails error { error.reason is not :leads_back(_, _) }

  loader.load(@bytes()) catch refused {
    // Only an empty program's refusal has no instruction.
    place = @place(refused.offset) else Place { line: 1 }
    fail TextError { place, reason: @with_name(refused.reason, place.line) }
  }
}

// Where a byte was written, such as a fault's. Returns none for an offset outside the bytes.
pub fn Assembly.place(self, offset: Int) -> Place? {
  claim never panics
  claim terminates
  claim (result is not none) == (0 <= offset < @bytes().size)

  @layout.place(offset)
}

// The slot that a name took. Returns none for any word that isn't one of the text's slot names.
pub fn Assembly.slot(self, name: Str) -> u8? {
  claim never panics

  @named_slots.get(name)
}

// Puts the label or the slot's name that the player wrote in place of its number.
fn Assembly.with_name(self, reason: Reason, line: Size) -> TextReason {
  // A text can only jump outside its bytes by a label at their very end.
  if reason is :jump_outside_code(_)
      and @jumps.first_where(jump => jump.line == line) is some(found) {
    return :nothing_after_label(found.label)
  }

  for name, slot in @named_slots {
    if reason == :unset_slot(slot) { return :unset_named_slot(name) }
  }

  :refused(reason)
}
