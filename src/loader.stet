// Turns a stranger's bytes into a program that a turret can run.

import ./refusal { Refusal }
import ./verifier

// A program that has been accepted. Only `load` can make one, and its copies share their bytes.
pub type Program { internal readonly bytes: Frozen<List<u8>> }

pub fn load(bytes: [u8]) -> Program fails Refusal {
  claim never panics
  claim terminates
  claim if succeeds { result.bytes.value == bytes }

  _ = verifier.verify(bytes)
  Program { bytes: Frozen.of(copy bytes) }
}
