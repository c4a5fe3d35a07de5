// Takes actuators out of a chain's hands. Those that are left in `drives` steer as a chain of their
// own, to which the others' effort is part of the load.
part of midrange

// Puts an actuator in manual, if it isn't already, and reports where it is. Call it again whenever
// the actuator moves. The other commands don't change until the next reading.
pub fn Chain.set_manual(edit self, index: Int, position: F64) fails ManualError {
  if not (0 <= index < @manual.size) { fail :bad_index(index) }

  drive = @manual[index] else @drives[@rank_of(index)]
  if flaw_in_report(drive.actuator, position) is some(flaw) { fail flaw }

  if @manual[index] is none {
    rank = @rank_of(index)
    @drives.remove(rank)
    shift = @feedback.switch(-drive.effort(), span_of(@drives))
    @planner.remove(rank, shift)
  }

  reported = drive.reported_at(position)
  change = reported.effort() - drive.effort()
  @manual[index] = reported
  @feedback.report(change)
  @planner.report(-change)
}

// Gives an actuator back to the chain, which carries on from where it was last reported. If it's in
// automatic already, this does nothing.
pub fn Chain.set_automatic(edit self, index: Int) fails ManualError {
  if not (0 <= index < @manual.size) { fail :bad_index(index) }

  drive = @manual[index] else return
  rank = @rank_of(index)
  @manual[index] = none
  @drives.insert(rank, drive)
  shift = @feedback.switch(drive.effort(), span_of(@drives))
  @planner.insert(rank, shift)
}

fn Chain.has_manual(self) -> Bool { @drives.size < @manual.size }

// Returns every actuator's command, whether it's in manual or not.
fn Chain.merged_commands(self) -> List<Command> {
  var commands = List<Command>(), rank = 0
  commands.reserve(@manual.size)
  for place in @manual {
    if place is some(drive) {
      commands.push(Command { ..command_for(drive), room: Room { down: 0.0, up: 0.0 } })
    } else {
      commands.push(command_for(@drives[rank]))
      rank += 1
    }
  }

  commands
}

// How many of the actuators before this index are in automatic. For one that's in automatic too,
// that's its place in `drives`.
fn Chain.rank_of(self, index: Int) -> Size {
  require 0 <= index <= @manual.size

  @manual[..index].count(drive => drive is none)
}

// Moves the drives that are in manual on by one reading, which counts toward their rests.
fn hold_all(edit manual: List<Drive?>, timing: Timing) {
  for i in 0..manual.size {
    if manual[i] is some(drive) { manual[i] = drive.held(timing) }
  }
}
