// Completes a translation's entries and exits, once every step has its index and every run has its
// length.

part proofs/linker

import ../proof_models/agreement { agrees }
import ../proof_models/effects { Core, World }
import ../proof_models/reach { reaches }
import ../proof_models/views { Trial, stopped_view }
import ../running/interpreter { Cursor }
import ../running/questions { Exchange, Script }
import ../running/steps { DraftExit, DraftStep, Exit, Step }
import ./emitter { Untranslatable, ends_run }
import ./survey { Mark }
import ./translation { Entry, Translation, state_at }

// An instruction that can be jumped to, and how many the translator had passed when it got there.
pub data DraftEntry { cursor: Cursor, step: u16, passed: i16 }

// `run_ends` has how many instructions the translator had passed at the end of each step's run.
// `marks` has an item for each byte, which says where to find its entry.
pub data Draft {
  steps: [DraftStep],
  entries: [DraftEntry],
  marks: [Mark],
  run_ends: [i16],
  measure_offsets: [u16],
}

pub fn Draft.linked(self, bytes: ProofOnly<List<u8>>) -> Translation fails Untranslatable {
  proved require @is_of(bytes)
  claim never panics
  claim terminates
  claim if succeeds { result.is_of(bytes) }

  entries = @entries.map(entry => @linked_entry(entry, bytes))
  var steps = List<Step>()
  steps.reserve(@steps.size)
  for index, step in @steps { steps.push(@linked_step(step, entries, @run_ends[index])) }

  translation = Translation { steps, entries, measure_offsets: copy @measure_offsets }
  proof linking_is_right(self, translation, bytes)
  translation
}

// If an entry's first step only jumps, as one after a fire often does, it can lead to the target.
inline fn Draft.linked_entry(self, entry: DraftEntry, bytes: ProofOnly<List<u8>>) -> Entry {
  proved require @is_of(bytes) and @is_right_from(entry, bytes)
  claim never panics
  claim @is_linked_entry(entry, result)

  if @steps[entry.step] is :jump(_, 0, exit) and @target_of(exit) is some(index) {
    target = @entries[index]
    if i16.of(Int(exit.passed) - entry.passed + @cost_of(target)) is some(cost) {
      return Entry { cursor: entry.cursor, step: target.step, cost }
    }
  }

  Entry { cursor: entry.cursor, step: entry.step, cost: i16(@cost_of(entry)) }
}

fn Draft.cost_of(self, entry: DraftEntry) -> Int { Int(@run_ends[entry.step]) - entry.passed }

inline fn Draft.linked_step(self, step: DraftStep, entries: [Entry], run_end: i16) -> Step
    fails Untranslatable {
  proved require @has_cursors_of(entries)
  claim never panics
  claim if succeeds { is_linked(step, result, entries, run_end) }

  match step {
    :branch(test, exit) => :branch(test, @linked_exit(exit, entries, run_end))
    :scan(to, position, exit) => :scan(to, position, @linked_exit(exit, entries, run_end))
    :jump(counter, by, exit) => :jump(counter, by, @linked_exit(exit, entries, run_end))
    :fire(enemy, offset, exit) => :fire(enemy, offset, @linked_exit(exit, entries, exit.passed))
    :wait(exit) => :wait(@linked_exit(exit, entries, exit.passed))
    :assign(to, first, second, third, constant) => :assign(to, first, second, third, constant)
    :compare(it) => :compare(it)
    :choose(it) => :choose(it)
    :choose_two(guard, first, second) => :choose_two(guard, first, second)
    :multiply(it) => :multiply(it)
    :divide(it) => :divide(it)
    :remainder(it) => :remainder(it)
    :measure(it) => :measure(it)
    :is_present(to, enemy) => :is_present(to, enemy)
    :is_loaded(to) => :is_loaded(to)
    :halt => :halt
  }
}

// What was paid for the rest of the run that the exit leaves comes off its charge.
inline fn Draft.linked_exit(self, exit: DraftExit, entries: [Entry], run_end: i16) -> Exit
    fails Untranslatable {
  proved require @has_cursors_of(entries)
  claim never panics
  claim if succeeds { is_linked_exit(exit, result, entries, run_end) }

  entry = @target_of(exit) else fail Untranslatable {}
  unused = Int(run_end) - exit.passed
  charge = i16.of(entries[entry].cost - unused) else fail Untranslatable {}
  Exit { step: entries[entry].step, charge, entry }
}

inline fn Draft.target_of(self, exit: DraftExit) -> u16? {
  claim never panics
  claim if result is some(index) {
    index < @entries.size and @entries[index].cursor == exit.target
  }

  index = try @marks.get(exit.target.offset)?.entry
  if @entries.get(index)?.cursor == exit.target { index } else { none }
}
