// Turns a player's text into bytes, and traces those back to its lines.

import ../loader { Program }
import ../refusal { Reason }
import ../verifying/verifier
import ./layout { Layout }
import ./parser
import ./resolver
import ./text_error { Place, TextError, TextReason }
import ./written_names { WrittenNames }

// A text that has bytes, though they may not be safe.
pub type Assembly { layout: Layout, names: WrittenNames }

pub fn assemble(text: Str) -> Assembly fails TextError {
  // These errors include `leads_back`, which would be too long to show with `do` lines.
  claim if fails error { error.place.do_lines.is_empty() }

  resolved = resolver.resolve(parser.parse(text))
  order = resolver.innermost_first(resolved.bodies)
  Assembly { layout: Layout(resolved.bodies, order), names: resolved.names }
}

// Returns the program's bytes, to save or send. They haven't been verified.
pub fn Assembly.bytes(self) -> List<u8> {
  claim never panics
  claim terminates

  @layout.bytes()
}

// A program that's written as text gets the same checks as one that arrives as bytes.
pub fn Assembly.verify(self) -> Program fails TextError {
  claim never panics
  claim terminates
  claim if succeeds { result.has_bytes(@bytes()) }
  claim if verifier.accepts(@bytes()) { succeeds }

  // These errors can have `do` lines, which leave no room to show the two words of `leads_back`.
  claim if fails error { error.reason is not :leads_back(_, _) }

  loader.load(@bytes()) catch refused {
    // Only an empty program's refusal has no instruction.
    place = @place(refused.offset) else Place { line: 1 }
    fail TextError { place, reason: @reworded(refused.reason, place.line) }
  }
}

// Where a byte was written, such as a fault's. Returns none for an offset outside the bytes.
pub fn Assembly.place(self, offset: Int) -> Place? {
  claim never panics
  claim terminates
  claim (result is not none) == (0 <= offset < @bytes().size)

  @layout.place(offset)
}

// The slot that a name took. Returns none for any word that isn't one of the text's slot names.
pub fn Assembly.slot(self, name: Str) -> u8? {
  claim never panics

  @names.slot_named(name)
}

// The verifier speaks of offsets and slot numbers, where the player may have written a name.
fn Assembly.reworded(self, reason: Reason, line: Size) -> TextReason {
  match reason {
    // A text can only jump outside its bytes by a label at their very end.
    :jump_outside_code(_) if @names.label_used_at(line) is some(label) =>
      :nothing_after_label(label)
    :unset_slot(slot) if @names.name_of_slot(slot) is some(name) => :unset_named_slot(name)
    else => :refused(reason)
  }
}
