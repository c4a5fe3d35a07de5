// How the user describes an actuator, and what can be wrong with a description.
import ./span { Span }
import ./steps { Steps }

// Numbers are kept between these sizes so that no product or quotient of them can overflow a float.
const largest_number = 1e30
const smallest_rate = 1e-30

// Positions are in the actuator's own unit, such as percent open or kilowatts.
pub data Actuator {
  range: Span,
  // The furthest that it can move in a second.
  speed: F64,
  // Where it prefers to be.
  resting_point: F64,
  // While it's in this band, the next slower actuator stays put. The default is just the resting
  // point.
  comfort: Span? = none,
  // How much the measurement rises, once it has settled, when the position rises by 1. It's
  // negative for an actuator that lowers the measurement.
  effect: F64 = 1.0,
  // This is for an actuator that only moves in whole steps.
  steps: Steps? = none,
  // How gradually it takes effort over from the next quicker actuator, as a time constant. The
  // default is ten times the tuning's response time.
  handover: Duration? = none,
  // Where it is when the chain takes over. The default is the resting point.
  start: F64? = none,
}

pub table Flaw  | advice: Str {
  range         | "its range must run from low to high, within 1e30 of zero"
  speed         | "its speed must be from 1e-30 to 1e30"
  effect        | "its effect must be from 1e-30 to 1e30, or the negative of that"
  resting_point | "its resting point must be in its range"
  comfort       | "its comfort band must be in its range, and include its resting point"
  no_margin     | "its comfort band must stop short of both ends of its range, or it can't get help"
  handover      | "its handover time can't be negative"
  step_size     | "its range must be a whole number of steps, each at least 1e-9 of either end"
  off_step      | "its resting point and its start must be on its steps"
  rest_time     | "its rest time, and the time that it's been still, can't be negative"
  start         | "it must start in its range"
}

// Whether a number is one that the package can work with. A NaN isn't.
pub fn is_usable(number: F64) -> Bool {
  claim result == (-1e30 <= number <= 1e30)

  -largest_number <= number <= largest_number
}

fn is_rate(number: F64) -> Bool { smallest_rate <= number <= largest_number }

// Returns the first thing that's wrong with the description, if anything is.
pub fn Actuator.flaw(self) -> Flaw? {
  claim (result is none) == @is_sound()

  if not (is_usable(@range.low) and is_usable(@range.high) and @range.low < @range.high) {
    return :range
  }

  if not is_rate(@speed) { return :speed }
  if not is_rate(@effect.abs()) { return :effect }
  if not @range.has(@resting_point) { return :resting_point }

  band = @band()
  if not (band.has(@resting_point) and @range.has(band.low) and @range.has(band.high)) {
    return :comfort
  }

  if @handover is some(time) and time < 0s { return :handover }
  if not @range.has(@first_position()) { return :start }
  @flaw_in_steps(try @steps)
}

fn Actuator.flaw_in_steps(self, steps: Steps) -> Flaw? {
  if not (is_rate(steps.size) and steps.divides(@range)) { return :step_size }
  if not (steps.lands_on(@range, @resting_point) and steps.lands_on(@range, @first_position())) {
    return :off_step
  }

  if steps.rest_time < 0s or steps.still_for < 0s { return :rest_time }
  none
}

// Whether it can leave its comfort band on both sides. If it can't, then when it's stuck at that
// end of its range a slower actuator would have to stay put, however wrong the measurement was.
pub fn Actuator.has_margin(self) -> Bool {
  claim if @is_sound() { result == @can_leave_band() }

  band = @comfortable_positions()
  @range.low < band.low and band.high < @range.high
}

// The comfort band, with its default filled in.
fn Actuator.band(self) -> Span { @comfort else Span(@resting_point, @resting_point) }

// A step on the edge of the band is in it, even if its position has been rounded outward.
internal fn Actuator.comfortable_positions(self) -> Span {
  if @steps is some(steps) { @band().widened(steps.rounding()) } else { @band() }
}

pub fn Actuator.first_position(self) -> F64 { @start else @resting_point }

internal fn Actuator.resting_effort(self) -> F64 { @resting_point * @effect }

internal fn Actuator.comfortable_effort(self) -> Span { @comfortable_positions().times(@effect) }

pub fn Actuator.effort_range(self) -> Span { @range.times(@effect) }

internal fn Actuator.effort_speed(self) -> F64 { @speed * @effect.abs() }

// How far a step, or this share of one, moves the measurement. It's 0 for a smooth actuator.
internal fn Actuator.step_effort(self, share: F64 = 1.0) -> F64 {
  share * (@steps?.size else 0.0) * @effect.abs()
}

// The rest is written from README.md and NOTES.md, apart from the code that it judges.

// Whether a chain has to accept this description, for its slowest actuator at least.
pub spec fn Actuator.is_sound(self) -> Bool {
  band = @comfort else Span { low: @resting_point, high: @resting_point }
  start = @start else @resting_point
  -1e30 <= @range.low < @range.high <= 1e30
    and 1e-30 <= @speed <= 1e30
    and 1e-30 <= @effect.abs() <= 1e30
    and @range.low <= band.low <= @resting_point <= band.high <= @range.high
    and @range.low <= start <= @range.high
    and (@handover else 0s) >= 0s
    and if @steps is some(steps) { steps.suits(@range, @resting_point, start) }
}

// Whether a chain has to accept a report that it's at this position.
pub spec fn Actuator.can_be_at(self, position: F64) -> Bool {
  @range.low <= position <= @range.high
}

// Whether its band stops short of both ends of its range, by two millionths of any step.
pub spec fn Actuator.can_leave_band(self) -> Bool {
  band = @comfort else Span { low: @resting_point, high: @resting_point }
  match @steps {
    none => @range.low < band.low and band.high < @range.high
    some(steps) => {
      @range.low < band.low - 2e-6 * steps.size and band.high + 2e-6 * steps.size < @range.high
    }
  }
}
