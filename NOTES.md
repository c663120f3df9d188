# Notes

## Open questions about the spec
None.

## Rules that must always hold
1. A program that's accepted never underflows or overflows its stack, reads a slot that it hasn't
   set, uses a value as the wrong type or runs outside its code.
2. A program that's safe on every path is accepted, if its paths have the same types on the stack
   wherever they meet.
3. No bytes can crash the verifier or keep it busy for ever.
4. Malformed bytes, and jumps into the middle of an instruction, are refused with a place and a
   reason.
5. A turret does just what a slow, fully checked interpreter would do. That includes each question
   that it asks the game's sensors, and their order.
6. No turret can hold up the game's tick, even its first, or fire at an enemy that's gone.
7. Ten thousand programs of a few hundred instructions verify in seconds, and types are stored only
   at the start and at the targets of jumps.
8. No series of calls to the builder can crash the game.
9. A builder never hands over a program that lacks an instruction it was given.
10. A listing, read back, gives exactly the bytes that were listed.
11. No text can crash the game or keep it busy. Any text of up to a megabyte is answered within a
    second, however its routines use each other.
12. A change touches nothing but that slot of that turret, and a refused one touches nothing at all.
13. Whatever a player hands in, each error and each place shows as one line of printable ASCII, of
    under 1,000 bytes.

## Other rules
- Both ways out of a conditional jump count as paths, even if its condition is a constant.
- Code that no path reaches has to be well formed, but its types aren't checked.
- A refusal names one fault, even if the program has several. Malformed bytes come first, then bad
  jumps, and then the rest.
- A scan of a position below 0 or above 2^56 finds nothing, and doesn't ask the sensors.
- A turret may fire when it isn't loaded. Whether that shot happens is up to the game.
- Sensors needn't give the same answer throughout a tick, so no question is skipped or reordered.
- Verifying doesn't translate. A game makes one turret on loading, outside its tick, and copies it.
  README.md gives the worst costs of both.
- A change is refused for a slot outside 0 to 31, then for a turret that remembers nothing, and then
  if some path from where it stopped would use the number as an enemy or a truth value. What the
  slot holds now doesn't matter, and copying or dropping a value doesn't count as using it.
- A text of over 1,048,576 bytes is refused at line 1, ahead of every other error.
- In a text, a number or a slot may have leading zeros, and `-0` is 0.
- Only a space, a tab or a carriage return separates words. Any other character outside a comment,
  such as a form feed, is part of a word, apart from one byte order mark at the very start.
- If a line has several words at fault, the error quotes the first.
- A slot from 32 to 255 gets the same reason in a text as in bytes. Any other word that isn't a slot
  gets a new reason, which quotes it.
- A label with nothing after it in the whole program is no error, unless a jump or a scan leads to
  it. That's refused even if no path reaches it.
- A routine that would be over 65,535 bytes is no error unless the top level leads to it.
