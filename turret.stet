// Verifies the programs that players write for their turrets, and runs those that it accepts.

pub module
