# Notes

## Open questions about the spec
None.

## Rules that must always hold
1. A program that's accepted never underflows or overflows its stack, reads a slot that it hasn't
   set, uses a value as the wrong type or runs outside its code.
2. A program that's safe on every path is accepted, if its paths have the same types on the stack
   wherever they meet.
3. No bytes can crash the verifier or keep it busy for ever.
4. Malformed bytes, and jumps into the middle of an instruction, are refused with a place and a
   reason.
5. A turret does just what a slow, fully checked interpreter would do. That includes each question
   that it asks the game's sensors, and their order.
6. No turret can hold up the game's tick, even its first, or fire at an enemy that's gone.
7. Ten thousand programs of a few hundred instructions verify in seconds, and types are stored only
   at the start and at the targets of jumps.
8. No series of calls to the builder can crash the game.
9. A builder never hands over a program that lacks an instruction it was given.

## Other rules
- Both ways out of a conditional jump count as paths, even if its condition is a constant.
- Code that no path reaches has to be well formed, but its types aren't checked.
- A refusal names one fault, even if the program has several. Malformed bytes come first, then bad
  jumps, and then the rest.
- A scan of a position below 0 or above 2^56 finds nothing, and doesn't ask the sensors.
- A turret may fire when it isn't loaded. Whether that shot happens is up to the game.
- Sensors needn't give the same answer throughout a tick, so no question is skipped or reordered.
- Verifying doesn't translate. A game makes one turret on loading, outside its tick, and copies it.
  The owner accepts the worst costs that README.md gives for both.
