# Notes

## Open questions about the spec
- SPEC.md leaves the instruction set to the builder, so the machine's sizes are our choice: a stack
  of 32 values, 32 slots, and 65,535 bytes of code.
- It says that endless loops and vanished enemies need handling at run time, but not how. Here
  either one ends the turret's tick with a fault that the game sees, and the program starts again
  from the top on the next tick. Division by zero does the same.
- It doesn't say whether a game's sensors have to give the same answer throughout a tick. They can
  use ports, to add noise or keep a log, so we assume not, and never skip or reorder a question.
- It sets no limit on what loading one hostile program may cost. Verifying can take tens of
  milliseconds, and each `Turret(program)` a few, so the game has to do both outside its tick, and
  copy the turret. Translating in `verify` would make every turret cheap, but loading about five
  times slower. A lower limit on a program's size would cut both costs.

## Rules that must always hold
1. A program that's accepted never underflows or overflows its stack, reads a slot that it hasn't
   set, uses a value as the wrong type or runs outside its code.
2. A program that's safe on every path is accepted, if its paths have the same types on the stack
   wherever they meet.
3. No bytes can crash the verifier or keep it busy for ever.
4. Malformed bytes, and jumps into the middle of an instruction, are refused with a place and a
   reason.
5. A turret does just what a slow, fully checked interpreter would do. That includes each question
   that it asks the game's sensors, and their order.
6. No turret can hold up the game's tick, even its first, or fire at an enemy that's gone.
7. Ten thousand programs of a few hundred instructions verify in seconds, and types are stored only
   at the start and at the targets of jumps.

## Other rules
- Both ways out of a conditional jump count as paths, even if its condition is a constant.
- Code that no path reaches has to be well formed, but its types aren't checked.
- A refusal names one fault, even if the program has several. Malformed bytes come first, then bad
  jumps, and then the rest.
- A scan of a position below 0 or above 2^56 finds nothing, and doesn't ask the sensors.
- A turret may fire when it isn't loaded. Whether that shot happens is up to the game.
