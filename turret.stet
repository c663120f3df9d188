// Verifies the programs that players write for their turrets, and runs those that it accepts.

pub module

import ./src/builder
import ./src/ops
import ./src/refusal
import ./src/verifier

pub const max_depth = ops.max_depth
pub const slot_count = ops.slot_count
pub const max_code_size = ops.max_code_size

pub type Op = ops.Op
pub type Operand = ops.Operand
pub type Kind = ops.Kind
pub type Refusal = refusal.Refusal
pub type Reason = refusal.Reason
pub type Program = verifier.Program
pub type Builder = builder.Builder
pub type BareOp = builder.BareOp
pub type LabelError = builder.LabelError

// Checks a stranger's bytes, once. A turret can then run the program without checking any types.
pub fn verify(bytes: [u8]) -> Program fails Refusal { verifier.verify(bytes) }
