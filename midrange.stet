// Steers one measurement with a chain of actuators, from quick and small to slow and large.

pub module

part src/manual

// This runs inside other people's control loops, so no index or contract is left to chance.
must only panic explicitly

import ./src/actuator { is_usable }
import ./src/cadence { Cadence, Timing }
import ./src/drive { Drive, delivered_effort, total_effort, overflowed }
import ./src/feedback { Feedback }
import ./src/kick { safe_effort }
import ./src/meter
import ./src/planner { Planner }
import ./src/quickest { accepted_effort, quickest_target }
import ./src/refusal { flaw_in_report }
import ./src/span
import ./src/steps
import ./src/trim { unanswered_error }
import ./src/tuning

pub type Actuator = actuator.Actuator
pub type Flaw = actuator.Flaw
pub type ManualError = refusal.ManualError
pub type Meter = meter.Meter
pub type MeterError = meter.MeterError
pub type Span = span.Span
pub type Steps = steps.Steps
pub type Tuning = tuning.Tuning

// `bad_actuator` holds the actuator's index in the chain.
pub type SetupError = no_actuators | bad_actuator(Int, Flaw) | bad_tuning

SetupError is Shown {
  fn text(self) -> Text {
    match self {
      :no_actuators => "a chain needs at least one actuator"
      :bad_actuator(index, flaw) => "the actuator at index {index}: {flaw.advice}"
      :bad_tuning => "the response time must be above zero, and the lag can't be negative"
    }
  }
}

pub type InputError = bad_setpoint | bad_reading | negative_time

InputError is Shown {
  fn text(self) -> Text {
    match self {
      :bad_setpoint => "the setpoint must be a number within 1e30 of zero"
      :bad_reading => "the reading must be a number within 1e30 of zero"
      :negative_time => "the time since the last reading can't be negative"
    }
  }
}

// The distance to each limit, which is never negative. It takes no account of speeds or rests.
pub data Room { down: F64, up: F64 }

// Where to send one actuator.
pub data Command {
  position: F64,
  // For a stepped actuator, how many steps that is above the bottom of its range. It's none while
  // the actuator is in manual and between steps.
  step: Int?,
  // The room left in its range, in its own unit. In manual, it has none.
  room: Room,
}

// An actuator in automatic always has room one way or the other. This isn't a field because a new
// one would break the programs that take a command apart.
pub fn Command.is_manual(self) -> Bool { @room.down == 0.0 and @room.up == 0.0 }

pub data Output {
  // These are in the same order as the actuators.
  commands: List<Command>,
  // How much further the whole chain could lower or raise the measurement, in its unit.
  room: Room,
}

pub type Chain {
  // The drives that are in automatic, in order. The feedback and the planner know only of these.
  drives: List<Drive>,
  // This has an item for every actuator, which is its drive if it's in manual.
  manual: List<Drive?>,
  meter: Meter,
  cadence: Cadence,
  feedback: Feedback,
  planner: Planner,
  pub readonly setpoint: F64,
}
  claim @manual.size >= 1
  claim @manual.count(drive => drive is none) == @drives.size
  claim every drive in @drives { can_be_steered(drive) }
  claim every place in @manual {
    if place is some(drive) { drive.is_standing() }
  }
  claim @planner.drive_count() == @drives.size
  claim @meter.is_sound()
  claim if @meter.error is some(error) { @feedback.aims_within(error) }

// The actuators are listed from the quickest to the slowest.
pub fn Chain.new(actuators: [Actuator], setpoint: F64, tuning: Tuning) -> Chain
    fails SetupError | InputError {
  claim never panics
  claim succeeds == can_work(actuators, setpoint, tuning)
  claim if succeeds { result.starts_as(actuators, setpoint, tuning, Meter {}) }

  if actuators.is_empty() { fail SetupError.no_actuators }
  if not tuning.is_valid() { fail SetupError.bad_tuning }
  if not is_usable(setpoint) { fail InputError.bad_setpoint }

  var drives = List<Drive>()
  for index, each_actuator in actuators {
    if each_actuator.flaw() is some(flaw) { fail SetupError.bad_actuator(index, flaw) }
    if index < actuators.size - 1 and not each_actuator.has_margin() {
      fail SetupError.bad_actuator(index, :no_margin)
    }

    drives.push(Drive.new(each_actuator))
  }

  Chain {
    manual: List.filled(drives.size, none),
    meter: Meter {},
    cadence: Cadence.new(tuning.response),
    feedback: Feedback.new(tuning, setpoint, reach_of(drives), total_effort(drives)),
    planner: Planner.new(drives.size, tuning.response),
    drives,
    setpoint,
  }
}

// Makes a chain as `new` does, for a meter that's described too. It's a call of its own because a
// new way for `new` to fail would break the programs that match on its failures.
pub fn Chain.with_meter(actuators: [Actuator], setpoint: F64, tuning: Tuning, meter: Meter) -> Chain
    fails SetupError | InputError | MeterError {
  claim never panics
  claim succeeds == (can_work(actuators, setpoint, tuning) and meter.is_sound())
  claim if succeeds { result.starts_as(actuators, setpoint, tuning, meter) }

  if meter.flaw() is some(flaw) { fail flaw }
  Chain { ..Chain.new(actuators, setpoint, tuning), meter }
}

// Changes the value to steer toward, from the next reading on.
pub fn Chain.aim_at(edit self, setpoint: F64) fails InputError {
  claim never panics
  claim fails == not is_usable(setpoint)
  claim identical(self, if fails { old self } else { Chain { ..old self, setpoint } })

  if not is_usable(setpoint) { fail :bad_setpoint }
  @setpoint = setpoint
}

// Takes a reading of the measurement, and returns what every actuator should do now. `elapsed` is
// the time since the last reading that was accepted, or since the chain was made.
pub fn Chain.update(edit self, reading: F64, elapsed: Duration) -> Output fails InputError {
  claim never panics except [overflowed]
  claim fails == (not is_usable(reading) or elapsed < 0s)
  claim if fails or elapsed == 0s { identical(self, old self) }
  claim if succeeds { @is_reported_by(result) }
  claim @drives.size == old @drives.size
  claim if succeeds and elapsed > 0s { are_held(@manual, old @manual, elapsed) }
  claim if succeeds and elapsed > 0s {
    every i in 0..@manual.size { @drive_at(i).may_follow((old self).drive_at(i), elapsed) }
  }

  claim identical(@setpoint, old @setpoint) and @feedback.tuning == old @feedback.tuning
  claim identical(@meter, old @meter)
  claim if succeeds and elapsed > 0s {
    timing = (old @cadence).timing(elapsed, @meter.longest_gap)
    @cadence.usual_gap() >= timing.gap and every i, drive in @drives {
      drive.may_follow((old @drives)[i], elapsed) and drive.has_traveled((old @drives)[i], timing)
    }
  }

  claim if succeeds and elapsed > 0s and @meter.longest_gap is some(gap) {
    every i, drive in @drives { drive.plans_within((old @drives)[i], gap) }
  }

  claim every i in 1..@drives.size {
    if (old @drives)[i - 1].is_in_band() { @drives[i].command == (old @drives)[i].command }
  }

  claim if succeeds and elapsed > 0s and not @drives.is_empty() {
    delivered = delivered_effort(old @drives, elapsed)
    timing = (old @cadence).timing(elapsed, @meter.longest_gap)
    demand = (old @feedback).next_demand(@setpoint, reading, delivered, timing, @meter.error)
    effort = safe_effort(old @drives, demand, @feedback.tuning.lag, timing.horizon)
    makes_up(effort, @drives, (old @drives)[0], timing)
  }

  if not is_usable(reading) { fail :bad_reading }
  if elapsed < 0s { fail :negative_time }
  if elapsed == 0s { return @output() }

  timing = @cadence.timing(elapsed, @meter.longest_gap)
  @cadence.record(timing.gap)

  demand =
    @feedback.demand(@setpoint, reading, delivered_effort(@drives, elapsed), timing, @meter.error)
  targets = @planner.targets(@drives, demand, timing)
  if @has_manual() { hold_all(edit @manual, timing) }
  if @drives.is_empty() {
    @feedback.record(accepted: 0.0, unanswered: 0.0)
    return @output()
  }

  effort = safe_effort(@drives, demand, @feedback.tuning.lag, timing.horizon)
  move_all(edit @drives, targets, effort, timing)
  spec limit = @meter.longest_gap else elapsed
  prove every i, drive in @drives { drive.plans_within((old @drives)[i], limit) } by {
    drive.plans_within_longer((old @drives)[i], timing.horizon, limit)
  }

  unanswered = unanswered_error(@drives, demand)
  @feedback.record(accepted_effort(@drives, demand), unanswered)
  @output()
}

// Moves the drives on by one reading, and shares `effort` between them.
fn move_all(edit drives: List<Drive>, targets: [F64], effort: F64, timing: Timing) {
  require drives.size >= 1, targets.size == drives.size

  spec before = old drives

  claim drives.size == before.size
  claim every i, drive in drives {
    drive.may_follow(before[i], timing.elapsed) and drive.has_traveled(before[i], timing)
  }

  claim every i, drive in drives { drive.plans_within(before[i], timing.horizon) }
  claim every i in 1..drives.size {
    follows_plan(drives[i], before[i], before[i - 1], targets[i], timing)
  }

  claim makes_up(effort, drives, before[0], timing)

  // The slowest goes first, so that each is judged by the quicker one's last command.
  for i in reverse 1..drives.size {
    invariant every k in i..drives.size {
      drives[k].may_follow(before[k], timing.elapsed)
        and drives[k].has_traveled(before[k], timing)
        and drives[k].plans_within(before[k], timing.horizon)
        and follows_plan(drives[k], before[k], before[k - 1], targets[k], timing)
    }

    stays_put = drives[i - 1].is_comfortable()
    drives[i] = if stays_put {
      drives[i].held(timing)
    } else {
      drives[i].toward(targets[i], timing)
    }
  }

  // The quickest takes whatever is left, which both absorbs the error and offsets those moves.
  target = quickest_target(drives[0], effort - total_effort(drives[1..]))
  drives[0] = drives[0].toward(target, timing)
}

// Returns the commands that are in force. Before the first reading, they're the starting positions.
pub fn Chain.output(self) -> Output {
  claim never panics
  claim @is_reported_by(result)

  commands = if @has_manual() {
    @merged_commands()
  } else {
    @drives.map(drive => command_for(drive))
  }

  Output { commands, room: room_of(@drives) }
}

// The chain's reach is how far its drives together can move the measurement, from one extreme to
// the other.
fn reach_of(drives: [Drive]) -> F64 {
  room = room_of(drives)
  room.down + room.up
}

fn room_of(drives: [Drive]) -> Room {
  claim is_room_of(result, drives)

  var down = 0.0, up = 0.0
  for i, drive in drives {
    invariant is_room_of(Room { down, up }, drives[..i])

    down += drive.effort_to_lower()
    up += drive.effort_to_raise()
  }

  Room { down, up }
}

fn command_for(drive: Drive) -> Command {
  claim describes(result, drive, is_manual: false)

  range = drive.actuator.range
  Command {
    position: drive.command,
    step: drive.step,
    room: Room { down: drive.command - range.low, up: range.high - drive.command },
  }
}

spec fn can_work(actuators: [Actuator], setpoint: F64, tuning: Tuning) -> Bool {
  actuators.size >= 1
    and -1e30 <= setpoint <= 1e30
    and tuning.response > 0s
    and tuning.lag >= 0s
    and every i, described in actuators {
      described.is_sound() and (i == actuators.size - 1 or described.can_leave_band())
    }
}

spec fn Chain.starts_as(
  self,
  actuators: [Actuator],
  setpoint: F64,
  tuning: Tuning,
  meter: Meter,
) -> Bool {
  @setpoint == setpoint
    and @feedback.tuning == tuning
    and identical(@meter, meter)
    and @drives.size == actuators.size
    and @manual.size == actuators.size
    and every i, drive in @drives { drive.starts_as(actuators[i]) }
}

// A slower drive stays put if the quicker one was in its band, and otherwise heads for its target.
spec fn follows_plan(
  drive: Drive,
  before: Drive,
  quicker: Drive,
  target: F64,
  timing: Timing,
) -> Bool {
  (if quicker.is_in_band() { drive.command == before.command })
    and (if quicker.is_out_of_band() { drive.heads_for(before, target, timing) })
}

// Whether the quickest drive, which was as `before`, heads for the position at which the chain's
// efforts add up to `effort`. So wherever the others have gone, it offsets them as far as it can.
// A stepped one stays where it is if that's within 0.6 of a step.
spec fn makes_up(effort: F64, drives: [Drive], before: Drive, timing: Timing) -> Bool {
  if drives.size == 0 { return false }
  target = (effort - total_effort(drives[1..])) / before.actuator.effect
  is_near =
    before.actuator.steps is some(steps) and target.is_near(before.command, 0.6 * steps.size)
  drives[0].heads_for(before, if is_near { before.command } else { target }, timing)
}

// Whether the output has exactly the drives' commands, so that what's proved of them is true of it.
spec fn Chain.is_reported_by(self, output: Output) -> Bool {
  @has_commands(output.commands) and is_room_of(output.room, @drives)
}

spec fn Chain.has_commands(self, commands: [Command]) -> Bool {
  commands.size == @manual.size
    and every i in 0..@manual.size { describes(commands[i], @drive_at(i), @manual[i] is not none) }
}

spec fn is_room_of(room: Room, drives: [Drive]) -> Bool {
  room.down >= 0.0
    and room.up >= 0.0
    and identical(room.down, drives.sum(drive => drive.effort_to_lower()))
    and identical(room.up, drives.sum(drive => drive.effort_to_raise()))
}

spec fn describes(command: Command, drive: Drive, is_manual: Bool) -> Bool {
  range = drive.actuator.range
  command.position == drive.command
    and command.step == drive.step
    and command.is_manual() == is_manual
    and identical(command.room.down, if is_manual { 0.0 } else { drive.command - range.low })
    and identical(command.room.up, if is_manual { 0.0 } else { range.high - drive.command })
    and command.room.down >= 0.0
    and command.room.up >= 0.0
}
