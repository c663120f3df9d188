// A program's steps, and the places where a tick can start or jump in among them.

import ../proof_models/effects { Core, World }
import ../proof_models/reach { reaches }
import ../proof_models/untagged { State }
import ../running/interpreter { Cursor }
import ../running/questions { Exchange, Script }
import ../running/registers { state_in }
import ../running/steps { Exit, Step }

// An instruction that can be jumped to. `cost` is the fuel for the rest of its run.
pub data Entry { cursor: Cursor, step: u16, cost: i16 }

// The entries are in order of their offsets.
pub data Translation {
  steps: List<Step> = [],
  entries: List<Entry> = [],
  measure_offsets: List<u16> = [],
}

// The way to start a tick at an entry.
pub fn Translation.start_at(self, entry: u16) -> Exit {
  Exit { step: @entries[entry].step, charge: @entries[entry].cost, entry }
}

pub fn entry_at(entries: [Entry], offset: Int) -> u16? {
  claim never panics
  claim if result is some(index) {
    index < entries.size and entries[index].cursor.offset == offset
  }

  index = entries.partition_point(entry => entry.cursor.offset < offset)
  if entries.get(index) is some(entry) and entry.cursor.offset == offset {
    u16.of(index)
  } else {
    none
  }
}

// Whether the steps from each entry do what the program does from there, if their run is paid for.
// That's for any values in the registers, and anything that the sensors may say.
pub spec fn Translation.is_of(self, bytes: [u8]) -> Bool {
  opaque
  every entry in @entries { @is_right_from(entry, bytes) }
}

pub spec fn Translation.is_right_from(self, entry: Entry, bytes: [u8]) -> Bool {
  reaches(bytes, entry.cursor.offset, entry.cursor.depth) and every core: Core {
    every script: Script {
      if core.stop is none and core.balance >= 0 {
        fuel = core.balance + entry.cost
        @leads_to(
          @ran(entry.step, core, script.log),
          state_at(entry.cursor, core).ticked(bytes, fuel, script.log),
          fuel,
          bytes,
          script.log,
        )
      }
    }
  }
}

pub spec fn Translation.ran(self, from: Int, core: Core, log: [Exchange]) -> Core {
  core.ran(@steps, from, World { log, measure_offsets: @measure_offsets })
}

pub spec fn state_at(cursor: Cursor, core: Core) -> State {
  state_in(core.bank.values, cursor.offset, cursor.depth, core.asked)
}

// Whether a run that stops like this leaves the tick to end as `expected`. If the tick goes on, it
// has to be with less than `fuel`.
pub spec fn Translation.leads_to(
  self,
  core: Core,
  expected: State,
  fuel: Int,
  bytes: [u8],
  log: [Exchange],
) -> Bool {
  match core.stop {
    none | some(:left(:draft(_), _)) => false
    some(:over(status)) => status is not :unsafe and expected == untagged.over(core.asked, status)
    some(:left(:linked(exit), status)) => {
      entry = @entries.get(exit.entry) else return false
      left = core.balance - exit.charge + entry.cost
      exit.step == entry.step
        and if status is :running {
          0 <= left < fuel and expected == state_at(entry.cursor, core).ticked(bytes, left, log)
        } else {
          exit.charge == entry.cost and expected == State { ..state_at(entry.cursor, core), status }
        }
    }
  }
}

pub spec fn Translation.is_start(self, exit: Exit) -> Bool {
  @entries.get(exit.entry) is some(entry) and exit.step == entry.step and exit.charge == entry.cost
}

pub spec fn Translation.entry_of(self, exit: Exit) -> Entry {
  @entries.get(exit.entry) else Entry { cursor: Cursor {}, step: 0, cost: 0 }
}
