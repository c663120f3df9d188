# Notes

## Rules that must always hold
1. A program that's accepted never underflows or overflows its stack, reads a slot that it hasn't
   set, uses a value as the wrong type or runs outside its code.
2. A program that's safe on every path is accepted, if its paths have the same types on the stack
   wherever they meet.
3. Malformed bytes, and jumps into the middle of an instruction, are refused with a place and a
   reason.
4. No bytes, text or series of calls to a builder can crash the game or keep it busy. Any text of up
   to a megabyte is answered within a second, however its routines use each other.
5. Ten thousand programs of a few hundred instructions verify in seconds, and types are stored only
   at the start and at the targets of jumps.
6. A turret does just what a slow, fully checked interpreter would do. Sensors may change their
   answers during a tick, so it also asks them the same questions, in the same order.
7. No turret can hold up the game's tick, even its first, or fire at an enemy that's gone.
8. A change touches nothing but that slot of that turret, and a refused one touches nothing at all.
9. A builder never hands over a program that lacks an instruction it was given.
10. A listing, read back, gives exactly the bytes that were listed.
11. Whatever a player hands in, each error and each place shows as one line of printable ASCII, of
    under 1,000 bytes.

## Other rules
- Both ways out of a conditional jump count as paths, even if its condition is a constant.
- Code that no path reaches has to be well formed, and its jumps have to lead to instructions, so
  not to a label at the very end. Its types aren't checked.
- A refusal names one fault, even if the program has several. Malformed bytes come first, then bad
  jumps, and then the rest. If a line of text has several words at fault, it quotes the first.
- A scan of a position below 0 or above 2^56 finds nothing, and doesn't ask the sensors.
- A turret may fire when it isn't loaded. Whether that shot happens is up to the game.
- In a text, a number or a slot may have leading zeros, and `-0` is 0.
- A slot from 32 to 255 gets the same reason in a text as in bytes. Any other word that isn't a slot
  gets `not_a_slot`, which quotes it.
- A routine that would be over 65,535 bytes is no error unless the top level leads to it.
- One byte order mark at the very start of a text is ignored, though it counts toward the size
  limit. Any other is part of a word, as is a no-break space or a form feed.
- In a text, a jump or a scan to a label with nothing after it gets `nothing_after_label`, with the
  name that its line gives. The same program as bytes or calls gets `jump_outside_code`.
- An error shows at most the first 40 code points of a word, a name or a builder's label, and then
  `...` if there were more. Each that's outside space to `~` shows as its number in capital
  hexadecimal, with at least four digits, as in `<U+00A0>`. A game can still read the whole word.
- A place with more than eight `do` lines shows the four innermost, then how many are left out, as
  in `12 more`, and then the four outermost. Its `do_lines` has them all.
- A listing has a line for each instruction, indented two spaces, with slots by number. A jump's
  target has a label above it that gives its offset, as in `at_13:`.
