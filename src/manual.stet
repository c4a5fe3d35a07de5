// Takes actuators out of a chain's hands. Those that are left in `drives` steer as a chain of their
// own, to which the others' effort is part of the load.
part of midrange

// Puts an actuator in manual, if it isn't already, and reports where it is. Call it again whenever
// the actuator moves. The other commands don't change until the next reading.
pub fn Chain.set_manual(edit self, index: Int, position: F64) fails ManualError {
  claim never panics
  claim succeeds
    == (0 <= index < old @manual.size and (old self).drive_at(index).actuator.can_be_at(position))
  claim if fails { identical(self, old self) }
  claim @differs_only_at(index, old self)
  claim if succeeds {
    @manual[index] is some(drive) and drive.is_report_of((old self).drive_at(index), position)
  }

  if not (0 <= index < @manual.size) { fail :bad_index(index) }

  drive = @manual[index] else @drives[@rank_of(index)]
  if flaw_in_report(drive.actuator, position) is some(flaw) { fail flaw }

  if @manual[index] is none {
    rank = @rank_of(index)
    @drives.remove(rank)
    shift = @feedback.allow_for_switch(-drive.expected_effort(), reach_of(@drives))
    @planner.remove(rank, shift)
  }

  reported = drive.reported_at(position)
  @manual[index] = reported
  @feedback.allow_for_report(reported.expected_effort() - drive.expected_effort())
}

// Gives an actuator back to the chain, which carries on from where it was last reported. If it's in
// automatic already, this does nothing. A stepped one has to be on a step, since the chain could
// neither keep it between two, nor move it to one without regard to its rest and the quicker one's
// band.
pub fn Chain.set_automatic(edit self, index: Int) fails ManualError {
  claim never panics
  claim succeeds == (0 <= index < old @manual.size and can_be_steered((old self).drive_at(index)))
  claim if fails or (old @manual)[index] is none { identical(self, old self) }
  claim @differs_only_at(index, old self)

  // So its next move is held to its speed and its rest, from where it was last reported.
  claim if succeeds {
    @manual[index] is none and identical(@drive_at(index), (old self).drive_at(index))
  }

  if not (0 <= index < @manual.size) { fail :bad_index(index) }

  drive = @manual[index] else return
  if drive.is_between_steps() { fail :between_steps }

  rank = @rank_of(index)
  @manual[index] = none
  @drives.insert(rank, drive)
  shift = @feedback.allow_for_switch(drive.expected_effort(), reach_of(@drives))
  @planner.insert(rank, shift)
}

fn Chain.has_manual(self) -> Bool { @drives.size < @manual.size }

// Returns every actuator's command, whether it's in manual or not.
fn Chain.merged_commands(self) -> List<Command> {
  claim @has_commands(result)

  var commands = List<Command>(), rank = 0
  commands.reserve(@manual.size)
  for i, place in @manual {
    invariant commands.size == i and rank == automatic_before(@manual, i)

    // Each command so far is for the actuator that the user knows by that index.
    invariant every k in 0..i { describes(commands[k], @drive_at(k), @manual[k] is not none) }

    if place is some(drive) {
      commands.push(Command { ..command_for(drive), room: Room { down: 0.0, up: 0.0 } })
    } else {
      commands.push(command_for(@drives[rank]))
      rank += 1
    }
  }

  commands
}

// How many of the actuators before this index are in automatic. For one that's in automatic too,
// that's its place in `drives`.
fn Chain.rank_of(self, index: Int) -> Size {
  require 0 <= index <= @manual.size

  claim result == automatic_before(@manual, index)

  @manual[..index].count(drive => drive is none)
}

// Moves the drives that are in manual on by one reading, which counts toward their rests.
fn hold_all(edit manual: List<Drive?>, timing: Timing) {
  claim are_held(manual, old manual, timing.elapsed)

  for i in 0..manual.size {
    if manual[i] is some(drive) { manual[i] = drive.held(timing) }
  }
}

// The drive of the actuator that the user knows by this index.
spec fn Chain.drive_at(self, index: Int) -> Drive {
  @manual[index] else @drives[automatic_before(@manual, index)]
}

spec fn can_be_steered(drive: Drive) -> Bool {
  drive.actuator.steps is none or drive.step is not none
}

spec fn automatic_before(manual: [Drive?], index: Int) -> Int {
  manual[..index].count(drive => drive is none)
}

// Whether the settings and all the other actuators are as they were.
spec fn Chain.differs_only_at(self, index: Int, before: Chain) -> Bool {
  identical(@setpoint, before.setpoint)
    and @feedback.tuning == before.feedback.tuning
    and identical(@meter, before.meter)
    and @manual.size == before.manual.size
    and every i in 0..@manual.size {
      i == index
        or (identical(@manual[i], before.manual[i]) and identical(@drive_at(i), before.drive_at(i)))
    }
}

// Whether the same actuators are in manual, and none has moved while this time has passed.
spec fn are_held(manual: [Drive?], before: [Drive?], elapsed: Duration) -> Bool {
  manual.size == before.size
    and every i in 0..manual.size { is_held(manual[i], before[i], elapsed) }
}

spec fn is_held(place: Drive?, before: Drive?, elapsed: Duration) -> Bool {
  last = before else return place is none
  place is some(drive)
    and drive.command == last.command
    and drive.may_follow(last, elapsed)
    and (if last.is_standing() { drive.is_standing() })
}
