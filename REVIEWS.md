# Reviews

## 2027-01-07, at 4456cec
**No bug found.**

A separate program added the package with `stet add`, and its optimized build was compared with a
model written from README.md and NOTES.md:
- 21,500 generated programs, some damaged or padded to the size limits: verdicts (against a search
  of every path), listings, and 400,000 ticks with changes and copies between them. The ticks had
  little or much fuel, extreme numbers and ids, and both steady and changing sensors. With the
  changing ones, the questions were compared too.
- 63,000 generated texts, with odd words, separators and names: bytes, places, slots and errors of
  kinds 1 to 6. The well-formed ones were also rebuilt by a builder's calls.

By hand: both size limits and one byte past them, hostile texts of a megabyte, a pause near the last
byte, fuel of 0 and 2^56, loops of skipped divisions (37 ns a unit), README.md's samples, the demo
and the two timing scripts. The times were in line with README.md's. Only a processor with AVX-512
was tried.

### For the owner to decide
Each of these is deliberate, but could hurt a user.
1. **A text's error repeats the player's word as it is.** `halt` followed by an escape character and
   `[2J` gives an error with that escape in it, which clears a terminal that prints it. `load` with
   a name of a million letters gives an error of a megabyte. Should errors be escaped and cut short,
   or is that up to each game?
2. **A character that can't be seen gives an error that looks false.** A file that an editor saved
   with a byte order mark, and that begins with `halt`, seems to get `"halt" isn't an instruction`.
   `push 1` with a no-break space, as pasted from a web page, gets the same sort of error. Should
   they be allowed, or named in the error?
3. **A game that reuses an enemy's id lets a turret fire at an enemy that it never scanned.**
   `push 0 / scan out / wait / fire / out: / halt` scans enemy 7, and in the next tick fires at
   whichever enemy then has that id. Only a comment in turret.stet warned of this. Is a warning
   enough for games that keep their enemies in a pool?
4. **The ticket's call has a refusal that the ticket doesn't list.** In its own text, putting 9 in
   `target` after the first tick is refused, as the program would use it as an enemy. That's the
   first question in NOTES.md. It looks right: in the comparison above, just the unsafe changes were
   refused.

## 2027-01-07, at 69edde2
**No bug found.**

This one looked where the last didn't, again from a separate program that added the package:
- **Other builds.** 4,800 generated programs, most of them damaged, gave the same verdicts, listings
  and 109,000 ticks with changes in each build: AVX-512, `--no-avx512`, `--dev`, `--min`, Wasm and
  JavaScript. Each also got 6,336 checks of arithmetic right, with numbers near 2^53 and 2^63. The
  timing scripts ran with AVX2, and as Wasm and JavaScript. No ARM processor was tried.
- **Known answers at the quick verifier's limits.** 3,888 texts, with up to 32 values on the stack
  and up to 4,000 blocks in forward, backward or shuffled order. Each planted mistake got its own
  line and reason. Each safe text fired as it should, and ran out with one unit of fuel less.
- **Several callers.** 64 tasks at once ticked and changed copies of one turret, with sensors that
  sleep and that tick another copy. Each got the answers that it got alone.
- **Getting past the verifier.** A game can't build, edit or decode a `Program` or edit a `Turret`'s
  fields, and changing the bytes after `verify` does nothing.
- **Limits that meet.** The longest listings, of up to 851,955 bytes, fit the new limit on a text
  and read back. A megabyte of similar names took under 30 ms. A search for slow loops found none
  over README.md's 40 ns a unit.
- **Shipping.** README.md's first sample passes `stet release` as a game of its own, and runs.

### For the owner to decide
The four points above still stand. None of these breaks a rule either.
1. **Showing a fault's place can cost far more than the tick.** Take a text of a megabyte in which
   each of 36,921 routines does the next, and the last divides by zero. Its program is 12 bytes, and
   faults in every tick. README.md's sample for showing a fault then takes 1.8 ms and gives 628 KB
   of text, each time and for each turret, whatever the fuel. Should a place be cut short when it's
   shown, or should README.md say to show it just once?
2. **A game that's built as JavaScript is much slower than README.md says.** Ten thousand programs
   took 5.8 s to verify, against 0.14 s with AVX2 and 0.18 s as Wasm. Making the most hostile turret
   took 0.66 s, against 24 ms and 35 ms. Should README.md tell a web game to use Wasm?
3. **A jump to a label at the very end gets an error about bytes.** NOTES.md names this case. In `do
   r / routine r / is_loaded / jump_if out / wait / out: / end`, the player leaves a routine early
   as README.md says to, and forgets the `halt` after the `do`. The error is "at line 4 (from line
   1): this jumps to byte 5, which is outside the program". Should it say that a halt is missing?
