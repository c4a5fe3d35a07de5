// Judges how much help each actuator needs from the next slower one. All amounts are efforts.
//
// It goes by where an actuator is heading and not by where it is. Otherwise a slow one would chase
// a brief kick, or keep going while the ones before it catch up, and then have to come back.
import ./drive { Drive }
import ./span { Span }

// A step that doesn't end a problem must shrink it by this share of the step. Without that, noise
// or a slightly wrong `effect` would send an actuator back and forth between two equally poor
// steps.
const worthwhile_share = 0.25

// The state of an actuator that needs help.
pub type Strain {
  // How far from its resting point it's heading, which is how much the next one ought to take over.
  pub readonly excess: F64,
  // The excesses that would be within its comfort band.
  comfort: Span,
  // The effort that's left to it and all the quicker ones, and what they can deliver together.
  burden: F64,
  capacity: Span,
}

// Returns each drive's strain, or none unless it's both outside its comfort band and set to stay
// out on that side.
pub fn strains_of(drives: [Drive], settled_demand: F64) -> List<Strain?> {
  claim result.size == drives.size

  var strains = List<Strain?>(), capacity = Span(0.0, 0.0)
  var burden = settled_demand - drives.sum(drive => drive.commanded_effort())
  var passed_on = burden
  for drive in drives {
    resting = drive.actuator.resting_effort()
    comfort = drive.actuator.comfortable_effort().shifted(-resting)
    offset = drive.commanded_effort() - resting
    excess = offset + passed_on
    passed_on = excess - comfort.nearest(excess)
    burden += drive.commanded_effort()
    capacity = capacity.plus(drive.actuator.effort_range())

    needs_help =
      not drive.is_comfortable() and not comfort.has(excess) and excess.sign() == offset.sign()
    strains.push(if needs_help { Strain { excess, comfort, burden, capacity } } else { none })
  }

  strains
}

// Returns the effort that's best taken over in whole steps of this size, or 0 if no step is worth
// it. Holding the measurement comes first, then comfort, and then the resting point.
pub fn Strain.best_relief(self, step: F64) -> F64 {
  below = (@excess / step).floor() * step
  above = below + step
  relief = if @cost_after(above) < @cost_after(below) { above } else { below }

  margin = worthwhile_share * step
  is_worthwhile = if @capacity.has(@burden) {
    @capacity.has(@burden - relief) and helps(@comfort, @excess, relief, margin)
  } else {
    helps(@capacity, @burden, relief, margin)
  }

  if is_worthwhile { relief } else { 0.0 }
}

fn Strain.cost_after(self, relief: F64) -> (F64, F64, F64) {
  excess = @excess - relief
  (@capacity.distance_to(@burden - relief), @comfort.distance_to(excess), excess.abs())
}

// Whether taking `relief` off an amount brings it into the goal, or at least `margin` closer.
fn helps(goal: Span, amount: F64, relief: F64, margin: F64) -> Bool {
  goal.has(amount - relief)
    or goal.distance_to(amount - relief) + margin <= goal.distance_to(amount)
}
