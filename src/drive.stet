// Keeps one actuator within its limits. The rest of the package only proposes where an actuator
// should go, and every command comes from here.
import ./actuator { Actuator }
import ./cadence { Timing }
import ./span { Span }
import ./steps { Steps }

pub type Drive {
  pub readonly actuator: Actuator,
  pub readonly command: F64,
  // Where it had got to at the last reading, by following its commands at its speed.
  reached: F64,
  // Where it's expected to be at the next. A stepped actuator's command jumps, so this can trail
  // it.
  position: F64,
  // The number of the step that its command is on. It's none for a smooth actuator, and for one
  // that's been reported between two steps.
  pub readonly step: Size? = none,
  // The rest are for a stepped actuator: how many steps its last move was, and how long ago that
  // was ordered.
  last_move: Int = 0,
  pub readonly since_move: Duration = 0s,
  // Whether it's been reported to have moved since the last reading. That could have been at any
  // time, so its rest only starts at the next.
  was_moved: Bool = false,
}
  claim @actuator.is_sound()
  claim @actuator.range.low <= @command <= @actuator.range.high
  claim @actuator.range.low <= @reached <= @actuator.range.high
  claim @actuator.range.low <= @position <= @actuator.range.high
  claim if @actuator.steps is none { @position == @command and @step is none }
  claim if @actuator.steps is some(steps) and @step is some(step) {
    steps.has_step(@actuator.range, step)
  }
  claim if @actuator.steps is some(steps) and @step is some(step) {
    steps.is_position_of(@actuator.range, step, @command)
  }

pub fn Drive.new(actuator: Actuator) -> Drive {
  proved require actuator.is_sound()

  claim result.starts_as(actuator)

  start = actuator.first_position()
  steps = actuator.steps
    else return Drive { actuator, command: start, reached: start, position: start }
  step = steps.nearest(actuator.range, start)
  command = steps.position_of(actuator.range, step)
  proof steps.starts_close(actuator.range, actuator.resting_point, start, step, command)
  Drive {
    actuator,
    command,
    reached: command,
    position: command,
    step,
    since_move: steps.still_for,
  }
}

// Returns the drive as it is once the user has reported where it is.
pub fn Drive.reported_at(self, position: F64) -> Drive {
  proved require @actuator.range.has(position)

  claim result.is_report_of(self, position)

  steps = @actuator.steps
    else return Drive { ..self, command: position, reached: position, position }
  placed = if steps.lands_on(@actuator.range, position) {
    step = steps.nearest(@actuator.range, position)
    command = steps.position_of(@actuator.range, step)
    proof steps.starts_close(@actuator.range, @actuator.resting_point, position, step, command)
    Drive { ..self, command, reached: command, position: command, step }
  } else {
    Drive { ..self, command: position, reached: position, position, step: none }
  }

  if placed.command == @command and @reached == @command { return placed }
  Drive { ..placed, last_move: 0, since_move: 0s, was_moved: true }
}

pub fn Drive.is_between_steps(self) -> Bool { @actuator.steps is not none and @step is none }

// Returns the drive as it is at the next reading, having gone as far toward `target` as it may.
pub fn Drive.toward(self, target: F64, timing: Timing) -> Drive {
  claim result.may_follow(self, timing.elapsed)
  claim result.heads_for(self, target, timing)
  claim result.has_traveled(self, timing) and result.plans_within(self, timing.horizon)

  if target.is_nan() { overflowed() }
  if @actuator.steps is some(steps) { return @stepped_toward(steps, target, timing) }
  command = @travel(@command, target, timing.horizon)
  proof travels_further(@command, @actuator.speed, timing.horizon, timing.elapsed)
  Drive { ..self, command, reached: @reached_after(timing.elapsed), position: command }
}

// This is the package's only panic. The limits on its numbers keep the working far from overflow,
// but the prover can't follow floats beyond 1e60, so midrange.tests checks that instead. Holding
// the actuator still would hide a chain that had stopped steering.
pub fn overflowed() -> never {
  panic("the limits on a chain's numbers keep a target from being NaN")
}

// Returns the drive as it is at the next reading, with the same command.
pub fn Drive.held(self, timing: Timing) -> Drive {
  claim result.may_follow(self, timing.elapsed) and result.command == @command
  claim result.has_traveled(self, timing) and result.plans_within(self, timing.horizon)

  reached = @reached_after(timing.elapsed)
  position = if @actuator.steps is none {
    @command
  } else {
    @travel(reached, @command, timing.horizon)
  }

  Drive { ..self, reached, position, since_move: @wait_after(timing.elapsed), was_moved: false }
}

// How long it's been since its last move, this long after the last reading.
fn Drive.wait_after(self, elapsed: Duration) -> Duration {
  if @was_moved { 0s } else { @since_move + elapsed }
}

fn Drive.stepped_toward(self, steps: Steps, target: F64, timing: Timing) -> Drive {
  proved require identical(@actuator.steps, some(steps)), not target.is_nan()

  claim result.may_follow(self, timing.elapsed)
  claim result.heads_for(self, target, timing)
  claim result.has_traveled(self, timing) and result.plans_within(self, timing.horizon)

  // One that's between steps is in manual, and only a report can move it.
  from = @step else return @held(timing)

  waited = @wait_after(timing.elapsed)
  has_rested =
    waited >= steps.rest_time and @steps_in(steps, waited - steps.rest_time) >= F64(@last_move)
  if not has_rested { return @held(timing) }

  wanted = steps.nearest(@actuator.range, target)
  count = whole_steps(@steps_in(steps, waited), (wanted - from).abs())
  if count == 0 { return @held(timing) }

  step = if wanted > from { from + count } else { from - count }
  prove if wanted > from { F64(step) <= F64(wanted) } else { F64(step) >= F64(wanted) }
  command = steps.position_of(@actuator.range, step)
  reached = @reached_after(timing.elapsed)
  position = @travel(reached, command, timing.horizon)
  Drive {
    ..self,
    command,
    reached,
    position,
    step,
    last_move: count,
    since_move: 0s,
    was_moved: false,
  }
}

// Rounds down, to no more than `most`.
fn whole_steps(count: F64, most: Size) -> Size {
  claim result <= most
  claim result == 0 or F64(result) <= count
  claim if most <= 4_000_000_000 { result == most or not (F64(result + 1) <= count) }

  count.to_int_clamped(0, most)
}

// How many steps its speed covers in this time.
fn Drive.steps_in(self, steps: Steps, time: Duration) -> F64 {
  @actuator.speed * time.float_seconds() / steps.size
}

// Where it has got to, this long after the last reading.
fn Drive.reached_after(self, elapsed: Duration) -> F64 {
  proved require elapsed >= 0s

  claim @actuator.range.low <= result <= @actuator.range.high
  claim is_toward(@reached, @command, @actuator.speed * elapsed.float_seconds(), result)

  @travel(@reached, @command, elapsed)
}

// Where it would be after heading from one position toward a target for this long.
fn Drive.travel(self, from: F64, target: F64, time: Duration) -> F64 {
  proved require @actuator.range.has(from), not target.is_nan(), time >= 0s

  spec range = @actuator.range
  spec distance = @actuator.speed * time.float_seconds()

  claim range.low <= result <= range.high
  claim from - distance <= result <= from + distance
  claim is_toward(from, target.clamp(range.low, range.high), distance, result)

  proof clamps_toward(range, from, distance, target)
  @positions_within(from, time).nearest(target)
}

proof fn clamps_toward(range: Span, from: F64, distance: F64, target: F64) {
  require range.low <= from <= range.high,
    from - distance <= from <= from + distance,
    not target.is_nan()

  spec at = target.clamp(
    (from - distance).clamp(range.low, range.high),
    (from + distance).clamp(range.low, range.high),
  )

  claim is_toward(from, target.clamp(range.low, range.high), distance, at)
}

proof fn travels_further(from: F64, speed: F64, short: Duration, long: Duration) {
  require -1e30 <= from <= 1e30, 1e-30 <= speed <= 1e30, 0s <= short <= long

  spec near = speed * short.float_seconds()
  spec far = speed * long.float_seconds()

  claim from - far <= from - near and from + near <= from + far
}

fn Drive.positions_within(self, from: F64, time: Duration) -> Span {
  distance = @actuator.speed * time.float_seconds()
  Span(@actuator.range.nearest(from - distance), @actuator.range.nearest(from + distance))
}

// The efforts that it could be delivering after this much more travel, if its speed were the only
// limit.
pub fn Drive.efforts_after_travel(self, time: Duration) -> Span {
  @positions_within(@position, time).times(@actuator.effect)
}

// The efforts that it could be sent to at this reading, however long it would take to get there. A
// stepped one that's resting has just one.
pub fn Drive.orderable_efforts(self, timing: Timing) -> Span {
  range = @actuator.range
  if @actuator.steps is none { return @actuator.effort_range() }
  Span(@toward(range.low, timing).command, @toward(range.high, timing).command)
    .times(@actuator.effect)
}

// The effort that it had delivered by the last reading. A smooth one counts as being at its
// command, which is never more than a reading away.
pub fn Drive.arrived_effort(self) -> F64 {
  (if @actuator.steps is none { @command } else { @reached }) * @actuator.effect
}

// The effort that it's expected to deliver at the next reading.
pub fn Drive.expected_effort(self) -> F64 { @position * @actuator.effect }

// The effort that it will deliver once it has arrived.
pub fn Drive.commanded_effort(self) -> F64 { @command * @actuator.effect }

// The part of the commanded effort that hadn't arrived by the last reading.
pub fn Drive.effort_on_its_way(self) -> F64 { @commanded_effort() - @arrived_effort() }

// The part of that which won't have arrived by the next reading either.
pub fn Drive.effort_due_later(self) -> F64 { @commanded_effort() - @expected_effort() }

// How much further it could raise the measurement, from where it's expected to be.
pub fn Drive.effort_to_raise(self) -> F64 {
  claim result >= 0.0
  claim result
    == @effort_to(if @actuator.effect > 0.0 { @actuator.range.high } else { @actuator.range.low })

  range = @actuator.range
  distance = if @actuator.effect < 0.0 { @position - range.low } else { range.high - @position }
  distance * @actuator.effect.abs()
}

pub fn Drive.effort_to_lower(self) -> F64 {
  claim result >= 0.0
  claim result
    == @effort_to(if @actuator.effect > 0.0 { @actuator.range.low } else { @actuator.range.high })

  range = @actuator.range
  distance = if @actuator.effect < 0.0 { range.high - @position } else { @position - range.low }
  distance * @actuator.effect.abs()
}

// How much a move to this position would change the measurement, in either direction.
spec fn Drive.effort_to(self, end: F64) -> F64 {
  (if end < @position { @position - end } else { end - @position }) * @actuator.effect.abs()
}

pub fn total_effort(drives: [Drive]) -> F64 {
  claim identical(result, drives.sum(drive => drive.position * drive.actuator.effect))

  drives.sum(drive => drive.expected_effort())
}

// The effort that the drives are delivering, this long after the last reading.
pub fn delivered_effort(drives: [Drive], elapsed: Duration) -> F64 {
  require elapsed >= 0s

  drives.sum(drive => drive.reached_after(elapsed) * drive.actuator.effect)
}

pub fn Drive.is_comfortable(self) -> Bool {
  claim if @is_in_band() { result }
  claim if @is_out_of_band() { not result }

  @actuator.comfortable_positions().has(@command)
}

// This is written from the user's description, apart from the code that it judges.
pub spec fn Drive.is_in_band(self) -> Bool {
  match @actuator.comfort {
    some(band) => band.low <= @command <= band.high
    none => @command == @actuator.resting_point
  }
}

// A step that's outside the band by no more than its rounding may count as either.
pub spec fn Drive.is_out_of_band(self) -> Bool {
  band = @actuator.comfort else Span { low: @actuator.resting_point, high: @actuator.resting_point }
  steps = @actuator.steps else return @command < band.low or @command > band.high
  @command < band.low - 2e-6 * steps.size or @command > band.high + 2e-6 * steps.size
}

pub spec fn Drive.starts_as(self, actuator: Actuator) -> Bool {
  start = actuator.start else actuator.resting_point
  identical(@actuator, actuator) and @is_standing() and match actuator.steps {
    none => @command == start
    some(steps) => {
      @is_on_step(steps.number_at(actuator.range, start))
        and @command.is_near(start, 1e-5 * steps.size)
        and @since_move == steps.still_for
        and @last_move == 0
        and not @was_moved
    }
  }
}

spec fn Drive.is_on_step(self, number: F64) -> Bool { @step is some(step) and F64(step) == number }

// Whether it counts as being at its command, both at the last reading and at the next.
pub spec fn Drive.is_standing(self) -> Bool { @reached == @position == @command }

// Whether an actuator that was as `before` now counts as being at this position. A stepped one
// keeps its rest if it was already standing there, and otherwise has a whole one ahead of it.
pub spec fn Drive.is_report_of(self, before: Drive, position: F64) -> Bool {
  identical(@actuator, before.actuator) and @is_standing() and match @actuator.steps {
    none => @command == position
    some(steps) => {
      is_placed = if steps.has_step_at(@actuator.range, position) {
        @is_on_step(steps.number_at(@actuator.range, position))
          and @command.is_near(position, 1e-5 * steps.size)
      } else {
        @step is none and @command == position
      }

      is_placed
        and if before.reached == before.command == @command {
          @since_move == before.since_move
            and @last_move == before.last_move
            and @was_moved == before.was_moved
        } else {
          @was_moved and @last_move == 0
        }
    }
  }
}

// Whether an actuator that was as `before` may be like this after `elapsed`.
pub spec fn Drive.may_follow(self, before: Drive, elapsed: Duration) -> Bool {
  identical(@actuator, before.actuator) and match @actuator.steps {
    none => {
      distance = @actuator.speed * elapsed.float_seconds()
      before.command - distance <= @command <= before.command + distance
    }
    some(steps) => @has_waited(before, elapsed) or @has_stepped(before, steps, elapsed)
  }
}

spec fn Drive.has_waited(self, before: Drive, elapsed: Duration) -> Bool {
  @command == before.command
    and @step == before.step
    and @last_move == before.last_move
    and @since_move == before.time_waited(elapsed)
    and not @was_moved
}

// A move that was reported counts as having ended at the next reading.
spec fn Drive.time_waited(self, elapsed: Duration) -> Duration {
  if @was_moved { 0s } else { @since_move + elapsed }
}

// A move waits for the last one's travel and rest, and is no longer than that wait allows.
spec fn Drive.has_stepped(self, before: Drive, steps: Steps, elapsed: Duration) -> Bool {
  from = before.step else return false
  step = @step else return false
  waited = before.time_waited(elapsed)
  travel_time = waited - steps.rest_time
  travel_time >= 0s
    and F64(before.last_move) <= @actuator.speed * travel_time.float_seconds() / steps.size
    and @last_move == (step - from).abs()
    and F64(@last_move) <= @actuator.speed * waited.float_seconds() / steps.size
    and @since_move == 0s
    and not @was_moved
}

// Whether it has gone as far toward the target as its range, speed and rest allow, and no further.
// An actuator that never moved would meet `may_follow`, but not this. One that's between steps has
// to stay there.
pub spec fn Drive.heads_for(self, before: Drive, target: F64, timing: Timing) -> Bool {
  actuator = before.actuator
  goal = target.clamp(actuator.range.low, actuator.range.high)
  distance = actuator.speed * timing.horizon.float_seconds()
  steps = actuator.steps else return is_toward(before.command, goal, distance, @command)

  from = before.step else return @command == before.command
  step = @step else return false
  wanted = steps.number_at(actuator.range, goal)
  waited = before.time_waited(timing.elapsed)
  travel_time = waited - steps.rest_time
  has_rested = travel_time >= 0s
    and F64(before.last_move) <= actuator.speed * travel_time.float_seconds() / steps.size
  could_go_further =
    F64((step - from).abs() + 1) <= actuator.speed * waited.float_seconds() / steps.size
  (if step > from { F64(step) <= wanted })
    and (if step < from { F64(step) >= wanted })
    and (F64(step) == wanted or not has_rested or not could_go_further)
}

// Whether it's taken to have followed its last command at full speed, and to follow this one so.
pub spec fn Drive.has_traveled(self, before: Drive, timing: Timing) -> Bool {
  speed = @actuator.speed
  is_toward(before.reached, before.command, speed * timing.elapsed.float_seconds(), @reached)
    and if @actuator.steps is none {
      @position == @command
    } else {
      is_toward(@reached, @command, speed * timing.horizon.float_seconds(), @position)
    }
}

// Whether it's counted on to move no further than it can in this time. A stepped actuator is sent a
// whole step, so there this is the part of it that the others make up for.
pub spec fn Drive.plans_within(self, before: Drive, time: Duration) -> Bool {
  distance = @actuator.speed * time.float_seconds()
  from = if @actuator.steps is none { before.command } else { @reached }
  from - distance <= @position <= from + distance
}

pub proof fn Drive.plans_within_longer(self, before: Drive, short: Duration, long: Duration) {
  require @plans_within(before, short), 0s <= short <= long

  claim @plans_within(before, long)

  travels_further(before.command, @actuator.speed, short, long)
  travels_further(@reached, @actuator.speed, short, long)
}

// Whether `at` is the goal, or else is as near to it as a move of `distance` from `from` gets.
spec fn is_toward(from: F64, goal: F64, distance: F64, at: F64) -> Bool {
  at
    == if goal > from + distance {
      from + distance
    } else if goal < from - distance {
      from - distance
    } else {
      goal
    }
}
