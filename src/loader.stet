// Turns a stranger's bytes into a program that a turret can run.

import ./refusal { Refusal }
import ./spec/encoding
import ./spec/safety { is_acceptable }
import ./verifying/decoder
import ./verifying/sweeper
import ./verifying/verifier

// A program that has been accepted. Only `load` can make one, and its copies share their bytes.
pub type Program { internal readonly bytes: Frozen<List<u8>> }
  // No path through it goes wrong, however long it runs.
  claim is_acceptable(@bytes.value)

pub spec fn Program.has_bytes(self, bytes: [u8]) -> Bool { @bytes.value == bytes }

// Whatever the sweeper doesn't accept goes to the plain verifier, so each refusal comes from there.
pub fn load(bytes: [u8]) -> Program fails Refusal {
  claim never panics
  claim terminates
  claim if verifier.accepts(bytes) { succeeds }
  tested claim if succeeds { verifier.accepts(bytes) }
  claim if succeeds { result.has_bytes(bytes) }
  claim if fails refusal and not encoding.is_well_formed(bytes) {
    decoder.is_malformed_as(bytes, refusal)
  }

  if not sweeper.accepts(bytes) { verifier.verify(bytes) }
  Program { bytes: Frozen.of(copy bytes) }
}
