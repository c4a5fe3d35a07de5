// Notices when some actuators have been unable to hold the load for so long that the next slower
// one has to hurry. It goes by the load, so a kick doesn't count, and nor does where they are now.
import ./load { Load }
import ./noise { Estimate, rounding_share }
import ./span { Span }

// How many response times an overload has to last.
pub const patience = 10

pub type Overload {
  // It's 1 or -1 during an overload, and otherwise 0.
  direction: F64 = 0.0,
  // This is counted from the first reading that showed it.
  lasted: Duration = 0s,
  // The effort that they're short of, which is 0 until the overload has lasted.
  pub readonly missing: F64 = 0.0,
  // The part of that which will remain once the steps that are on their way have arrived.
  pub readonly remaining: F64 = 0.0,
}

pub fn Overload.new() -> Overload { Overload {} }

// Moves on by one reading. `holdable` is the efforts that the chain could deliver by moving just
// those actuators, and `due_later` is what steps will add to that after the next reading.
pub fn Overload.follow(
  edit self,
  holdable: Span,
  due_later: F64,
  load: Load,
  horizon: Duration,
  response: Duration,
) {
  if holdable.has(load.settled.value) and holdable.has(load.latest.value) {
    self = Overload {}
    return
  }

  limits = holdable.widened(rounding_in(holdable))
  missing = limits.excess_of(load.lasting.value)

  // Once it has lasted, all of it is made up, and not just the part that noise couldn't explain.
  // A load that pulses leaves its average in doubt, but a good meter can still show each reading
  // to be too much.
  direction = if missing * @missing > 0.0 {
    @direction
  } else {
    side_of(limits, load.lasting) else side_of(limits, load.latest) else 0.0
  }

  // With a lag, the readings go on showing a load that has gone, or shrunk. One edge of a spike
  // looks like that too, so it takes two readings to tell, and nothing is hurried between them.
  limit = if direction > 0.0 { limits.high } else { limits.low }
  most = (load.present.value - limit) * direction + load.present.doubt
  borne_out = max(most, (load.previous - limit) * direction + load.present.doubt)
  if borne_out <= 0.0 {
    self = Overload {}
    return
  }

  size = min(missing * direction, borne_out)
  lasted = if direction * @direction > 0.0 { @lasted + horizon } else { 0s }
  is_due = lasted >= response * patience and 0.0 < size <= 2.0 * most
  overdue = if is_due { size * direction } else { 0.0 }
  remaining = Span.from_zero(overdue).nearest(overdue - due_later)
  self = Overload { direction, lasted, missing: overdue, remaining }
}

// A load that's no further than this beyond the limits is within them, but for rounding.
pub fn rounding_in(limits: Span) -> F64 {
  rounding_share * max(limits.low.abs(), limits.high.abs())
}

// Which side of the limits a load is on, if it's beyond them by more than noise could explain.
fn side_of(limits: Span, load: Estimate) -> F64? {
  excess = limits.widened(load.doubt).excess_of(load.value)
  if excess == 0.0 { none } else { excess.sign() }
}
