# Reviews

## 2027-01-07, at 4456cec
**No bug found.**

A separate program added the package with `stet add`, and its optimized build was compared with a
model written from README.md and NOTES.md:
- 21,500 generated programs, some damaged or padded to the size limits: verdicts (against a search
  of every path), listings, and 400,000 ticks with changes and copies between them. The ticks had
  little or much fuel, extreme numbers and ids, and both steady and changing sensors. With the
  changing ones, the questions were compared too.
- 63,000 generated texts, with odd words, separators and names: bytes, places, slots and errors of
  kinds 1 to 6. The well-formed ones were also rebuilt by a builder's calls.

By hand: both size limits and one byte past them, hostile texts of a megabyte, a pause near the last
byte, fuel of 0 and 2^56, loops of skipped divisions (37 ns a unit), README.md's samples, the demo
and the two timing scripts. The times were in line with README.md's. Only a processor with AVX-512
was tried.

### For the owner to decide
Each of these is deliberate, but could hurt a user.
1. **A text's error repeats the player's word as it is.** `halt` followed by an escape character and
   `[2J` gives an error with that escape in it, which clears a terminal that prints it. `load` with
   a name of a million letters gives an error of a megabyte. Should errors be escaped and cut short,
   or is that up to each game?
2. **A character that can't be seen gives an error that looks false.** A file that an editor saved
   with a byte order mark, and that begins with `halt`, seems to get `"halt" isn't an instruction`.
   `push 1` with a no-break space, as pasted from a web page, gets the same sort of error. Should
   they be allowed, or named in the error?
3. **A game that reuses an enemy's id lets a turret fire at an enemy that it never scanned.**
   `push 0 / scan out / wait / fire / out: / halt` scans enemy 7, and in the next tick fires at
   whichever enemy then has that id. Only a comment in turret.stet warned of this. Is a warning
   enough for games that keep their enemies in a pool?
4. **The ticket's call has a refusal that the ticket doesn't list.** In its own text, putting 9 in
   `target` after the first tick is refused, as the program would use it as an enemy. That's the
   first question in NOTES.md. It looks right: in the comparison above, just the unsafe changes were
   refused.
