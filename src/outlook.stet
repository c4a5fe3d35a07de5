// Looks ahead at what a middle actuator may do while slower ones' steps arrive. A strain says where
// the chain is heading, and this says whether the quicker ones can hold the load on the way there.
//
// Amounts are efforts, times are seconds from this reading, and a direction is 1 or -1.
import ./arrivals { Arrivals }
import ./drive { Drive }
import ./span { Span }
import ./steps { Steps }
import ./strain { steps_to_hold }
import ./support { Support }

pub data Outlook {
  drive: Drive,
  support: Support,
  arrivals: Arrivals,
  // The effort that's left to the quicker ones now, by this reading and by the last. The drive goes
  // by whichever moves it less, so that one wild reading does nothing.
  burden: Span,
  // The part of the burden that's a lasting overload.
  missing: F64,
}

// Returns as much of a stepped drive's change as the quicker ones can make up for, until the steps
// that it's backing off for have arrived.
pub fn Outlook.backed_off(self, steps: Steps, change: F64) -> F64 {
  direction = change.sign()
  if change == 0.0 or not @arrivals.any_toward(-direction) { return change }

  step = steps.size * @drive.actuator.effect.abs()
  wanted = (change.abs() / step).round().to_int_clamped(0, 1 << 32)
  safe = F64(last_where(wanted, count => @can_hold(steps, direction, F64(count) * step))) * step

  // What a lasting overload needs isn't for a step that's still to come.
  overdue = if @missing * direction > 0.0 { @steps_missing(direction, step) } else { 0.0 }
  direction * min(change.abs(), max(safe, overdue))
}

// Whether the quicker ones can offset a move of this size, until the drive has rested from it.
fn Outlook.can_hold(self, steps: Steps, direction: F64, amount: F64) -> Bool {
  speed = @drive.actuator.effort_speed()
  room = room_for(direction, @support.at_speed(speed), @least_burden(direction))
  travel = amount / speed
  amount + @arrivals.peak(direction, travel, travel + steps.rest_time.float_seconds()) <= room
}

// The size of the whole steps that best end an overload this way.
fn Outlook.steps_missing(self, direction: F64, step: F64) -> F64 {
  max(direction * steps_to_hold(@support.capacity, @least_burden(direction), step), 0.0)
}

// The burden by the reading that calls less for a move this way.
fn Outlook.least_burden(self, direction: F64) -> F64 {
  if direction > 0.0 { @burden.low } else { @burden.high }
}

// How far the others can move this way before the quicker ones are at the end of what they can
// hold.
fn room_for(direction: F64, holdable: Span, burden: F64) -> F64 {
  if direction > 0.0 { burden - holdable.low } else { holdable.high - burden }
}

// Returns the last count from 1 to `most` that passes, or 0. Those that pass have to come first.
fn last_where(most: Size, passes: fn(Size) -> Bool) -> Size {
  var low: Size = 0, high = most
  while low < high {
    middle = high - (high - low) / 2
    if passes(middle) { low = middle } else { high = middle - 1 }
  }

  low
}
