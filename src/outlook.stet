// Looks ahead at what a middle actuator may do while slower ones' steps arrive. A strain says where
// the chain is heading, and this says whether the quicker ones can hold the load on the way there.
//
// Amounts are efforts, times are seconds from this reading, and a direction is 1 or -1.
import ./arrivals { Arrivals }
import ./drive { Drive }
import ./overload { patience, rounding_in }
import ./span { Span }
import ./steps { Steps }
import ./strain { steps_to_hold }
import ./support { Support }

pub data Outlook {
  drive: Drive,
  // The changes that it could set out on at this reading.
  in_reach: Span,
  // These are of the quicker ones, and of the slower ones.
  support: Support,
  arrivals: Arrivals,
  // The effort that's left to the quicker ones now, by this reading and by the last. The drive goes
  // by whichever moves it less, so that one wild reading does nothing.
  burden: Span,
  // The part of the burden that's a lasting overload.
  missing: F64,
  // This is the response time, unless readings are rare.
  response: F64,
}

// How far the drive has to move this way, because it would be too late to start at a later reading.
pub fn Outlook.way_to_give(self, direction: F64) -> F64 {
  // Two steps that go opposite ways can't both be prepared for.
  is_torn = @overrun(-direction, @notice_for(-direction, 0.0)) > 0.0
  @overrun(direction, if is_torn { @response } else { @notice_for(direction, 0.0) })
}

// Whether it's the steps that call for a move this way. If a change of load has left the quicker
// ones short of more than the steps will add in the meantime, that has to last like any overload.
pub fn Outlook.blames_steps(self, direction: F64) -> Bool {
  if not @arrivals.any_toward(-direction) { return false }
  added = @arrivals.peak(-direction, 0.0, F64(patience) * @response)
  @overrun(direction, 0.0) <= added or @missing * direction > 0.0
}

// Returns the change to make in place of one that makes way for arriving steps. It's no more than
// the quicker ones can make up meanwhile. A stepped drive's also has to see it through its rest,
// and if it can't be both, the drive waits for as long as it may.
pub fn Outlook.backed_off(self, change: F64, may_wait: Bool) -> F64 {
  direction = change.sign()
  steps = @drive.actuator.steps else {
    room = room_for(direction, @support.firm, @least_burden(direction))
    return direction * min(change.abs(), max(room, 0.0))
  }

  step = steps.size * @drive.actuator.effect.abs()
  most = whole_steps(if direction > 0.0 { @in_reach.high } else { @in_reach.low }, step)
  too_few = last_where(most, count => not @lasts(steps, direction, F64(count) * step))
  enough = F64(min(too_few + 1, most)) * step
  safe = F64(last_where(most, count => @can_hold(steps, direction, F64(count) * step))) * step

  // What a lasting overload needs isn't for a step that's still to come.
  overdue = if @missing * direction > 0.0 { @steps_missing(direction, step) } else { 0.0 }
  if enough > safe and may_wait and overdue == 0.0 { return 0.0 }
  direction * min(max(change.abs(), enough), max(safe, overdue))
}

// Whether a move of this size keeps ahead of the arriving steps until the drive can move again.
fn Outlook.lasts(self, steps: Steps, direction: F64, amount: F64) -> Bool {
  busy = amount / @drive.actuator.effort_speed() + steps.rest_time.float_seconds()
  @overrun(direction, @notice_for(direction, busy)) <= amount
}

// Whether the quicker ones can offset a move of this size, until the drive has rested from it.
fn Outlook.can_hold(self, steps: Steps, direction: F64, amount: F64) -> Bool {
  speed = @drive.actuator.effort_speed()
  room = room_for(direction, @support.at_speed(speed), @least_burden(direction))
  travel = amount / speed
  amount + @arrivals.peak(direction, travel, travel + steps.rest_time.float_seconds()) <= room
}

// How far ahead the drive has to make way now, if it's then busy for this long. One that's slower
// than the steps can never catch up, so it has to allow for the whole of them.
fn Outlook.notice_for(self, direction: F64, busy: F64) -> F64 {
  keeps_pace = @drive.actuator.effort_speed() >= @arrivals.speed(-direction)
  if keeps_pace { busy + @response } else { F64.infinity() }
}

// How far the drive would have to move this way, for the quicker ones to hold the load until then.
fn Outlook.overrun(self, direction: F64, until: F64) -> F64 {
  holdable = @support.at_speed(@arrivals.speed(-direction))
  room = room_for(-direction, holdable, @least_burden(direction))
  overrun = @arrivals.peak(-direction, 0.0, until) - room
  if overrun > rounding_in(holdable) { overrun } else { 0.0 }
}

// The size of the whole steps that best end an overload this way.
fn Outlook.steps_missing(self, direction: F64, step: F64) -> F64 {
  capacity = @support.capacity.widened(rounding_in(@support.capacity))
  max(direction * steps_to_hold(capacity, @least_burden(direction), step), 0.0)
}

// The burden by the reading that calls less for a move this way.
fn Outlook.least_burden(self, direction: F64) -> F64 {
  if direction > 0.0 { @burden.low } else { @burden.high }
}

// How far the others can move this way before the quicker ones can't hold the load.
fn room_for(direction: F64, holdable: Span, burden: F64) -> F64 {
  if direction > 0.0 { burden - holdable.low } else { holdable.high - burden }
}

fn whole_steps(change: F64, step: F64) -> Size {
  (change.abs() / step).round().to_int_clamped(0, 1 << 32)
}

// Returns the last count from 1 to `most` that passes, or 0. Those that pass have to come first.
fn last_where(most: Size, passes: fn(Size) -> Bool) -> Size {
  claim result <= most

  var low: Size = 0, high = most
  while low < high {
    middle = high - (high - low) / 2
    if passes(middle) { low = middle } else { high = middle - 1 }
  }

  low
}
