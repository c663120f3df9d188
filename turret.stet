// Verifies the programs that players write for their turrets, and runs those that it accepts.

pub module

import ./src/builder
import ./src/label_error
import ./src/loader
import ./src/ops
import ./src/refusal
import ./src/running/machine
import ./src/running/outcome
import ./src/spec/encoding
import ./src/spec/safety
import ./src/texts/assembler
import ./src/texts/disassembler
import ./src/texts/text_error
import ./src/verifying/decoder
import ./src/verifying/verifier

pub const max_depth = ops.max_depth
pub const slot_count = ops.slot_count
pub const max_code_size = ops.max_code_size
pub const max_text_size = text_error.max_text_size

pub type Op = ops.Op
pub type Operand = ops.Operand
pub type Kind = ops.Kind
pub type Refusal = refusal.Refusal
pub type Reason = refusal.Reason
pub type Program = loader.Program
pub type Builder = builder.Builder
pub type LabelError = label_error.LabelError
pub type Assembly = assembler.Assembly
pub type Place = text_error.Place
pub type TextError = text_error.TextError
pub type TextReason = text_error.TextReason
pub type Turret = machine.Turret
pub type Outcome = outcome.Outcome
pub type Fault = outcome.Fault
pub type Cause = outcome.Cause
pub type ChangeRefusal = outcome.ChangeRefusal

// Checks a stranger's bytes, once. A turret can then run the program without checking any types.
pub fn verify(bytes: [u8]) -> Program fails Refusal {
  claim never panics
  claim terminates
  claim if succeeds { safety.is_acceptable(bytes) and result.has_bytes(bytes) }
  claim if verifier.accepts(bytes) { succeeds }
  claim if fails refused and not encoding.is_well_formed(bytes) {
    decoder.is_malformed_as(bytes, refused)
  }

  loader.load(bytes)
}

// Reads a stranger's text, in the form that README.md gives.
pub fn assemble(text: Str) -> Assembly fails TextError {
  claim terminates

  assembler.assemble(text)
}

// Writes bytes as a text that gives the same bytes. They needn't be safe, but if they're malformed
// or have a bad jump, this fails as `verify` would.
pub fn list(bytes: [u8]) -> Text fails Refusal { disassembler.list(bytes) }

// A handle, whose id the game chooses. A program can keep one for any number of ticks, so never
// give a new enemy the id of one that's gone. A program can't make one, or see its id.
pub data Enemy { id: Int }

// What a turret can tell about an enemy, in the game's own units.
pub data Sighting { health: Int, distance: Int, speed: Int }

// The game's side: what one turret can see during one tick.
pub trait Sensors {
  // Returns an enemy that's in range, counting from 0 in any order, or none past the last one.
  // The player's program chooses the position, so it may be as high as 2^56.
  enemy_at(self, position: Size) -> Enemy?

  // Returns none if the enemy has vanished, because it died or left this turret's range.
  sight(self, enemy: Enemy) -> Sighting?

  is_loaded(self) -> Bool
}
