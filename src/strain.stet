// Judges how much help each actuator needs from the next slower one. All amounts are efforts.
//
// It goes by where an actuator is heading and not by where it is. Otherwise a slow one would chase
// a brief kick, or keep going while the ones before it catch up, and then have to come back.
import ./drive { Drive }
import ./noise { Estimate }
import ./span { Span }

// A step that doesn't end a problem must shrink it by this share of the step. Without that, noise
// or a slightly wrong `effect` would send an actuator back and forth between two equally poor
// steps.
const worthwhile_share = 0.25

// An actuator only turns back for comfort's sake if a change in its load explains this share of the
// quicker one's excess.
const explained_share = 0.25

// Noise alone doesn't leave an actuator outside its band by this many times the doubt in its load.
const plain_need = 4.0

// The state of an actuator that needs help.
pub type Strain {
  // How far from its resting point it's heading, which is how much the next one ought to take over.
  pub readonly excess: F64,
  // As much of that as the next one can spare. It gives up its own comfort only to bring this one
  // to the edge of its band, and not all the way home.
  pub readonly relief: F64,
  // The part of that which can't wait for a handover, since it's a lasting overload that no slower
  // one's step will end.
  pub readonly missing: F64,
  // The excesses that would be within its comfort band.
  comfort: Span,
  // The effort that's left to it and all the quicker ones, and what they can deliver together.
  burden: F64,
  capacity: Span,
}

// Goes along the chain at one reading, from the quickest actuator toward the slowest.
pub type Tally {
  // How far noise may have put the load out.
  doubt: F64,
  // The effort that's left to the drives that it has passed, and what they can deliver together.
  burden: F64,
  capacity: Span,
  // The part of that effort which they can't take within their bands.
  passed_on: F64,
}

// `ordered` is the effort that all the drives have been sent to.
pub fn Tally.new(load: Estimate, ordered: F64) -> Tally {
  burden = load.value - ordered
  Tally { doubt: load.doubt, burden, capacity: Span(0.0, 0.0), passed_on: burden }
}

// Moves on to the drive at this index, and returns the strain that it's asked to relieve. That's
// none unless the quicker one is both outside its comfort band and set to stay out on that side, or
// plainly in a lasting overload. `missing` is the part of such an overload that no step will end.
pub fn Tally.strain_for(edit self, drives: [Drive], index: Int, missing: F64) -> Strain? {
  require 1 <= index < drives.size

  quicker = drives[index - 1]
  resting = quicker.actuator.resting_effort()
  comfort = quicker.actuator.comfortable_effort().shifted(-resting)
  offset = quicker.commanded_effort() - resting
  excess = offset + @passed_on
  @passed_on = excess - comfort.nearest(excess)
  @burden += quicker.commanded_effort()
  @capacity = @capacity.plus(quicker.actuator.effort_range())

  cannot_wait = missing != 0.0 and not @capacity.widened(@doubt).has(@burden)
  needs_help = not quicker.is_comfortable()
    and not comfort.has(excess)
    and (excess.sign() == offset.sign() or cannot_wait)
  if not needs_help { return none }

  // The slowest has nobody to call on, so its comfort costs nothing.
  relief = if index + 1 < drives.size {
    spare_effort(drives[index]).stretched_to(@passed_on).nearest(excess)
  } else {
    excess
  }

  Strain { excess, relief, missing, comfort, burden: @burden, capacity: @capacity }
}

// The changes of effort that would take a drive no further from its comfort band.
fn spare_effort(drive: Drive) -> Span {
  drive.actuator.comfortable_effort().shifted(-drive.commanded_effort()).stretched_to(0.0)
}

// The way that a drive was last asked to go, as 1 or -1, and the load on it and the quicker ones at
// the time, give or take the doubt that noise left.
//
// In a chain of three or more, a handover can overshoot, since the actuators in between have bands
// and steps of their own. Correcting that can overshoot in turn, forever. So under a steady load,
// each drive only goes one way. The slowest then has to stop, which steadies the load on the next.
pub type Course {
  direction: F64 = 0.0,
  load: F64 = 0.0,
  doubt: F64 = 0.0,
  // The effort that all the reports since then have added, which has lowered that load for certain.
  reported: F64 = 0.0,
}

pub fn Course.new() -> Course { Course {} }

pub fn Course.allow_for_report(edit self, effort: F64) { @reported += effort }

// Returns whether the drive should act on the strain, which noise may have put out by `doubt`.
pub fn Course.accepts(edit self, strain: Strain, drive: Drive, doubt: F64) -> Bool {
  spec load_now = strain.burden + drive.commanded_effort()

  claim if doubt >= 0.0 and (old self).would_hunt(strain, load_now) { not result }
  claim if (old self).must_help(strain, doubt) { result }
  claim if result {
    identical(self, Course { direction: strain.excess.sign(), load: load_now, doubt })
  } else {
    identical(self, old self)
  }

  direction = strain.excess.sign()
  load = strain.burden + drive.commanded_effort()
  could_hold = strain.capacity.widened(doubt).has(strain.burden)
    and (strain.missing == 0.0 or strain.capacity.has(strain.burden))
  if direction == -@direction and could_hold {
    change = (load - @load) * direction
    enough = explained_share * strain.excess.abs()
    if change < enough { return false }

    // A passing load is gone before it's known well, so a plain need is enough to undo its move.
    could_be_noise = change < @doubt + doubt and -@reported * direction < enough
    if could_be_noise and not strain.plainly_needs(drive, doubt) { return false }
  }

  self = Course { direction, load, doubt }
  true
}

// Whether acting would turn the drive back for comfort alone, though its load hasn't moved that
// way. The sizes are what the prover needs to follow the rounding.
spec fn Course.would_hunt(self, strain: Strain, load: F64) -> Bool {
  is_undoing = if strain.excess > 0.0 {
    @direction == -1.0 and load <= @load
  } else {
    @direction == 1.0 and load >= @load
  }

  is_undoing
    and strain.capacity.low <= strain.burden <= strain.capacity.high
    and 1e-30 <= strain.excess.abs() <= 1e30
    and load.abs() <= 1e30
    and @load.abs() <= 1e30
}

// Whether the drive isn't being turned back, or the quicker ones plainly can't hold the load, or
// have been unable to for long.
spec fn Course.must_help(self, strain: Strain, doubt: F64) -> Bool {
  (strain.excess > 0.0 and @direction >= 0.0)
    or (strain.excess < 0.0 and @direction <= 0.0)
    or strain.burden < strain.capacity.low - doubt
    or strain.burden > strain.capacity.high + doubt
    or (strain.missing != 0.0 and not strain.capacity.has(strain.burden))
}

fn Strain.plainly_needs(self, drive: Drive, doubt: F64) -> Bool {
  if @comfort.distance_to(@excess) < plain_need * doubt { return false }
  drive.actuator.steps is none or @best_relief(drive.actuator.step_effort()) != 0.0
}

// Returns the effort that's best taken over in whole steps of this size, or 0 if no step is worth
// it. Holding the measurement comes first, and then comfort. Other things being equal it stops
// short of the resting point, so that a step that's stronger than described doesn't have to be
// undone.
pub fn Strain.best_relief(self, step: F64) -> F64 {
  short = (@relief / step).trunc() * step
  long = short + step.copysign(@excess)
  relief = if @cost_after(long) < @cost_after(short) { long } else { short }

  margin = worthwhile_share * step
  is_worthwhile = if @capacity.has(@burden) {
    @capacity.has(@burden - relief) and helps(@comfort, @excess, relief, margin)
  } else {
    helps(@capacity, @burden, relief, margin)
  }

  if is_worthwhile { relief } else { 0.0 }
}

fn Strain.cost_after(self, relief: F64) -> (F64, F64) {
  (@capacity.distance_to(@burden - relief), @comfort.distance_to(@excess - relief))
}

// Returns the fewest whole steps that bring a burden within a capacity, or nearest to it, as an
// effort. The last step has to be worth taking.
pub fn steps_to_hold(capacity: Span, burden: F64, step: F64) -> F64 {
  missing = capacity.excess_of(burden)
  if missing == 0.0 { return 0.0 }

  last = step.copysign(missing)
  short = ((missing / last).ceil() - 1.0) * last
  if helps(capacity, burden - short, last, worthwhile_share * step) { short + last } else { short }
}

// Whether taking `relief` off an amount brings it into the goal, or at least `margin` closer.
fn helps(goal: Span, amount: F64, relief: F64, margin: F64) -> Bool {
  goal.has(amount - relief)
    or goal.distance_to(amount - relief) + margin <= goal.distance_to(amount)
}
