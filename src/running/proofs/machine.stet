// Why a turret that does what the untagged model does also does what the checked one does.

part of machine

spec fn Engine.bytes(self) -> [u8] { @program.bytes.value }

spec fn Engine.here(self) -> Cursor {
  if @mode is :translated { @translation.entry_of(@next).cursor } else { @cursor }
}

spec fn Engine.state(self, asked: Int) -> State {
  state_in(@values, @here().offset, @here().depth, asked)
}

spec fn Engine.has_steps(self) -> Bool {
  @translation.is_of(@bytes())
    and @translation.is_start(@start)
    and @translation.entry_of(@start).cursor == Cursor {}
}

spec fn Engine.is_ready(self) -> Bool {
  @values[zero] == 0
    and reaches(@bytes(), @here().offset, @here().depth)
    and if @mode is :translated { @has_steps() and @translation.is_start(@next) }
}

spec fn Engine.has_ended_as(self, end: State, ended: Outcome, asked: Int) -> Bool {
  has_ended_as(end, ended, @here(), @values, asked)
    and if ended is :halted | :faulted(_) { @here() == Cursor {} }
}

proof fn tick_is_checked(
  before: Engine,
  after: Engine,
  checked: Checked,
  earlier: [Exchange],
  log: [Exchange],
  fuel: Int,
  ended: Outcome,
) {
  spec (bytes, end) = (before.bytes(), checked.ticked(before.bytes(), fuel, log))

  require before.state(earlier.size).stands_for(checked),
    checked.is_safe_in(bytes),
    checked.only_knows_scanned(earlier)
  require earlier.is_prefix_of(log), fuel >= 0
  require after.has_ended_as(before.state(earlier.size).ticked(bytes, fuel, log), ended, log.size)

  spec next = Checked { ..end, status: :running }
  claim end.status.gives(ended)
    and end.asked == log.size
    and log.size <= earlier.size + fuel
    and end.saw_its_target(log)
  claim after.state(log.size).stands_for(next)
    and next.is_safe_in(bytes)
    and next.only_knows_scanned(log)

  (code, state) = (before.bytes(), before.state(earlier.size))
  untagged.runs_agree(state, checked, code, fuel, log)
  tagged.run_stays_safe(checked, code, fuel, log)
  tagged.restart_is_safe(code, log.size, :running)
  tagged.run_only_knows_scanned(checked, code, fuel, log)
}

proof fn change_is_checked(
  before: Engine,
  after: Engine,
  checked: Checked,
  log: [Exchange],
  pause: Pause,
  slot: Int,
  number: Int,
) {
  spec bytes = before.bytes()

  require before.is_ready(), before.state(log.size).stands_for(checked)
  require checked.is_safe_in(bytes), checked.only_knows_scanned(log)
  require 0 <= slot < slot_count,
    pause.is_of(bytes),
    pause.offset == checked.offset,
    not pause.reserves(slot)
  require after.here() == before.here()
  require every register, value in after.values {
    value == if register == in_slot(slot) { number } else { before.values[register] }
  }

  spec next = checked.with_number(slot, number)
  claim after.state(log.size).stands_for(next)
    and next.is_safe_in(bytes)
    and next.only_knows_scanned(log)

  prove next.shape() == pauses.with_number(checked.shape(), slot)
}
