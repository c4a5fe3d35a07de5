// The positions that a stepped actuator can take, which are counted from the bottom of its range.
part proofs/steps

import ./span { Span }

// Floats can't hold a step such as 0.1 exactly, so a number within this share of a step is on it.
const tolerance = 1e-6

// A step that's a smaller share of the positions than this would be lost in their rounding.
const finest_step = 1e-9

pub data Steps {
  size: F64,
  // How long it must stay still after each move.
  rest_time: Duration = 0s,
  // How long it has been still when the chain takes over. The default assumes that it has just
  // moved, so that restarting a program can't cut a rest short.
  still_for: Duration = 0s,
}

// Whether the range is made of one or more whole steps.
internal fn Steps.divides(self, range: Span) -> Bool {
  @size >= finest_step * max(range.low.abs(), range.high.abs())
    and @lands_on(range, range.high)
    and @count_to(range, range.high) > 0.5
}

internal fn Steps.lands_on(self, range: Span, position: F64) -> Bool {
  count = @count_to(range, position)
  count.is_near(count.round(), tolerance)
}

// Returns the number of the step that's closest to a position. Beyond the range, that's its end.
internal fn Steps.nearest(self, range: Span, position: F64) -> Size {
  proved require -1e30 <= range.low <= range.high <= 1e30, 1e-30 <= @size <= 1e30
  proved require @size >= 1e-9 * max(range.low.abs(), range.high.abs()), not position.is_nan()

  claim @has_step(range, result)
  claim F64(result) == @number_at(range, position.clamp(range.low, range.high))

  count = @count_to(range, range.nearest(position)).round()
  prove 0.0 <= count <= 4e9
  count.to_int(0, 1 << 32) else never
}

internal fn Steps.position_of(self, range: Span, step: Size) -> F64 {
  proved require 0.0 < @size <= 1e30, -1e30 <= range.low <= range.high <= 1e30

  claim range.low <= result <= range.high
  claim @is_position_of(range, step, result)

  if @is_last(range, step) { return range.high }
  min(range.low + F64(step) * @size, range.high)
}

// How far a step's position may be from the number that the user would write for it.
internal fn Steps.rounding(self) -> F64 { 2.0 * tolerance * @size }

fn Steps.is_last(self, range: Span, step: Int) -> Bool {
  F64(step) == @count_to(range, range.high).round()
}

fn Steps.count_to(self, range: Span, position: F64) -> F64 { (position - range.low) / @size }

// The rest is written from README.md and NOTES.md, apart from the code that it judges.

// Whether an actuator with this range, resting point and start can have these steps.
internal spec fn Steps.suits(self, range: Span, resting_point: F64, start: F64) -> Bool {
  1e-30 <= @size <= 1e30
    and @size >= 1e-9 * max(range.low.abs(), range.high.abs())
    and (range.high - range.low) / @size > 0.5
    and @has_step_at(range, range.high)
    and @has_step_at(range, resting_point)
    and @has_step_at(range, start)
    and @rest_time >= 0s
    and @still_for >= 0s
}

internal spec fn Steps.has_step_at(self, range: Span, position: F64) -> Bool {
  ((position - range.low) / @size).is_near(@number_at(range, position), 1e-6)
}

// The number of the step that's closest to a position.
internal spec fn Steps.number_at(self, range: Span, position: F64) -> F64 {
  ((position - range.low) / @size).round()
}

// Whether a step is in the range. That's a whole number of steps, so 0.6 only allows for rounding.
internal spec fn Steps.has_step(self, range: Span, step: Size) -> Bool {
  step <= 4_000_000_000 and F64(step) <= (range.high - range.low) / @size + 0.6
}

// A step's position is that many steps above the bottom of the range. The last is exactly the top,
// however the sum is rounded.
internal spec fn Steps.is_position_of(self, range: Span, step: Int, position: F64) -> Bool {
  sum = range.low + F64(step) * @size
  is_top = sum > range.high or F64(step) == @number_at(range, range.high)
  position == if is_top { range.high } else { sum }
}
