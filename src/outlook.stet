// Looks ahead at what a middle actuator may do while slower ones' steps arrive. A strain says where
// the chain is heading, and this says whether the quicker ones can hold the load on the way there.
//
// Amounts are efforts, times are seconds from this reading, and a direction is 1 or -1.
import ./arrivals { Arrivals }
import ./drive { Drive }
import ./overload { patience, rounding_in }
import ./span { Span }
import ./steps { Steps }
import ./strain { steps_to_hold }
import ./support { Support }

// A move that's this share of a step short of a whole number of them is only so by rounding.
const step_rounding = 1e-4

pub data Outlook {
  drive: Drive,
  // The changes that it could be sent on at this reading.
  orderable: Span,
  // These are of the quicker ones, and of the slower ones.
  support: Support,
  arrivals: Arrivals,
  // The effort that the load calls for, by this reading and by the last. The drive goes by
  // whichever moves it less, so that one wild reading does nothing.
  loads: Span,
  // The effort that the slower ones have delivered.
  arrived: F64,
  // The part of the load that's a lasting overload of the quicker ones.
  missing: F64,
  // This is the response time, unless readings are rare.
  response: F64,
  // The time since the last reading.
  elapsed: F64,
}

// How far the drive has to move this way, because it would be too late to start at a later reading.
pub fn Outlook.way_to_give(self, direction: F64) -> F64 {
  // Two steps that go opposite ways can't both be prepared for.
  is_torn = @overrun(-direction, @notice_for(-direction, 0.0)) > 0.0
  @overrun(direction, if is_torn { @response } else { @notice_for(direction, 0.0) })
}

// Whether it's the steps that call for a move this way. If a change of load has left the quicker
// ones short of more than the steps add, from the last reading until an overload would have lasted,
// that has to last like any other.
pub fn Outlook.blames_steps(self, direction: F64) -> Bool {
  if not @arrivals.any_toward(-direction) { return false }
  added = @arrivals.speed(-direction) * @elapsed
    + @arrivals.peak(-direction, 0.0, F64(patience) * @response)
  @overrun(direction, 0.0) <= added or @missing * direction > 0.0
}

// Returns the change that ends a lasting overload which steps are on their way to end. A stepped
// drive only takes steps that it can give back in time.
pub fn Outlook.cover_needed(self) -> F64 {
  if @missing == 0.0 or not @arrivals.any_toward(@missing) { return 0.0 }
  direction = @missing.sign()
  overdue = @overdue(direction)
  direction * if @drive.actuator.steps is none { overdue } else { @safe_part(direction, overdue) }
}

// Returns the change that gives back a cover of this size, or as much of it as can be made up for.
// It keeps what the quicker ones will need for their comfort once the steps have arrived, or it
// would be asked for that again.
pub fn Outlook.spare(self, direction: F64, cover: F64) -> F64 {
  kept = @move_to_hold(-direction, @support.comfort, @final_burden(direction) - direction * cover)
  direction * @safe_part(direction, max(cover - kept, 0.0))
}

// Returns the change to make in place of one that makes way for arriving steps. It's no more than
// the quicker ones can make up meanwhile. A stepped drive's also has to see it through its rest,
// and if it can't be both, the drive waits for as long as it may.
pub fn Outlook.backed_off(self, change: F64, may_wait: Bool) -> F64 {
  direction = change.sign()
  steps = @drive.actuator.steps else return direction * @safe_part(direction, change.abs())

  largest = @largest_order(direction)
  too_little = @most_steps(largest, amount => not @lasts(steps, direction, amount))
  enough = min(too_little + @drive.actuator.step_effort(), largest)

  // The fewest steps would leave the quicker ones at their limit, and another step may be ordered
  // during the rest. So a drive that has to move goes on toward where they'll be comfortable.
  ample = if may_wait {
    0.0
  } else {
    @move_to_hold(direction, @support.comfort, @final_burden(direction))
  }

  safe = @safe_part(direction, max(change.abs(), max(enough, ample)))

  // What a lasting overload needs isn't for a step that's still to come.
  overdue = @overdue(direction)
  if may_wait and overdue == 0.0 and not @can_hold(steps, direction, enough) { return 0.0 }
  direction * max(safe, overdue)
}

// Returns as much of a move as the quicker ones can make up for. They only hurry for a step, so the
// quickest alone has to make up for a smooth move.
fn Outlook.safe_part(self, direction: F64, amount: F64) -> F64 {
  steps = @drive.actuator.steps
    else return min(amount, max(room_for(direction, @support.firm, @least_burden(direction)), 0.0))

  @most_steps(min(amount, @largest_order(direction)), part => @can_hold(steps, direction, part))
}

// Whether a move of this size keeps ahead of the arriving steps until the drive can move again.
fn Outlook.lasts(self, steps: Steps, direction: F64, amount: F64) -> Bool {
  busy = amount / @drive.actuator.effort_speed() + steps.rest_time.float_seconds()
  @overrun(direction, @notice_for(direction, busy)) <= amount
}

// Whether the quicker ones can offset a move of this size, and any steps that go the same way until
// the drive can give way to them.
fn Outlook.can_hold(self, steps: Steps, direction: F64, amount: F64) -> Bool {
  speed = @drive.actuator.effort_speed()
  holdable = @support.at_speed(max(speed, @arrivals.speed(direction)))
  travel = amount / speed
  free_at = travel + steps.rest_time.float_seconds() + @response
  peak = max(
    @arrivals.peak(direction, travel, free_at),
    @arrivals.lead_over(direction, speed, free_at, @support.band),
  )

  // A move that the steps outrun still can't start while the quicker ones are short.
  max(amount + peak, 0.0) <= room_for(direction, holdable, @least_burden(direction))
}

// How far ahead the drive has to make way now, if it's then busy for this long. One that's slower
// than the steps can never catch up, so it has to allow for the whole of them.
fn Outlook.notice_for(self, direction: F64, busy: F64) -> F64 {
  keeps_pace = @drive.actuator.effort_speed() >= @arrivals.speed(-direction)
  if keeps_pace { busy + @response } else { F64.infinity() }
}

// How far the drive would have to move this way, for the quicker ones to hold the load until then.
fn Outlook.overrun(self, direction: F64, until: F64) -> F64 {
  holdable = @support.at_speed(@arrivals.speed(-direction))
  room = room_for(-direction, holdable, @least_burden(direction))
  overrun = @arrivals.peak(-direction, 0.0, until) - room
  if overrun > rounding_in(holdable) { overrun } else { 0.0 }
}

// How far the drive has to move this way to end a lasting overload.
fn Outlook.overdue(self, direction: F64) -> F64 {
  if @missing * direction <= 0.0 { return 0.0 }
  @move_to_hold(direction, @support.capacity, @least_burden(direction))
}

// How far it has to move this way to bring a burden within some limits, or to come nearest in
// steps.
fn Outlook.move_to_hold(self, direction: F64, limits: Span, burden: F64) -> F64 {
  // A smooth drive goes a hair further, and a stepped one takes no step for the sake of rounding.
  rounding = rounding_in(@support.capacity)
  change = match @drive.actuator.steps {
    some(_) => steps_to_hold(limits.widened(rounding), burden, @drive.actuator.step_effort())
    none => limits.excess_of(burden + direction * rounding)
  }

  max(direction * change, 0.0)
}

// The load by the reading that calls less for a move this way.
pub fn Outlook.least_load(self, direction: F64) -> F64 {
  if direction > 0.0 { @loads.low } else { @loads.high }
}

// The part of that which is left to the quicker ones.
fn Outlook.least_burden(self, direction: F64) -> F64 {
  @least_load(direction) - @arrived - @drive.commanded_effort()
}

// The same, once the steps have arrived.
fn Outlook.final_burden(self, direction: F64) -> F64 {
  @least_burden(direction) - @arrivals.total()
}

// The furthest that it could be sent this way at this reading.
fn Outlook.largest_order(self, direction: F64) -> F64 {
  if direction > 0.0 { @orderable.high } else { -@orderable.low }
}

// Returns the largest move in whole steps that's within a limit and passes, or 0. The moves that
// pass have to be the smallest ones.
fn Outlook.most_steps(self, limit: F64, passes: fn(F64) -> Bool) -> F64 {
  step = @drive.actuator.step_effort()
  var low = 0, high = (limit / step + step_rounding).to_int_clamped(0, 1 << 32)
  while low < high {
    middle = high - (high - low) / 2
    if passes(F64(middle) * step) { low = middle } else { high = middle - 1 }
  }

  F64(low) * step
}

// How far the others can move this way before the quicker ones can't hold the load.
fn room_for(direction: F64, holdable: Span, burden: F64) -> F64 {
  if direction > 0.0 { burden - holdable.low } else { holdable.high - burden }
}
