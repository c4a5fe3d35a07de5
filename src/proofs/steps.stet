// Bounds on the rounding in a step's position.
part of steps

// The step that an actuator starts on is where the user said that it starts.
internal proof fn Steps.starts_close(
  self,
  range: Span,
  home: F64,
  start: F64,
  step: Size,
  at: F64,
) {
  require -1e30 <= range.low <= start <= range.high <= 1e30, @suits(range, home, start)
  require step <= 4_000_000_000, F64(step) == @number_at(range, start)
  require @is_position_of(range, step, at)

  claim at.is_near(start, 1e-5 * @size)

  sum = range.low + F64(step) * @size
  prove range.low.abs() <= 2e9 * @size and range.high.abs() <= 2e9 * @size
  prove start.abs() <= 2e9 * @size
  lands_close(range.low, start, @size, F64(step))
  prove -1e40 <= sum <= 1e40
  if F64(step) == @number_at(range, range.high) {
    lands_close(range.low, range.high, @size, F64(step))
    both_close(sum, range.high, at, start, @size)
  } else {
    between_close(sum, at, start, @size)
  }
}

proof fn both_close(sum: F64, top: F64, at: F64, start: F64, size: F64) {
  require -1e40 <= sum <= 1e40, -1e30 <= start <= top <= 1e30, at == top, 1e-30 <= size <= 1e30
  require (sum - top).abs() <= 4e-6 * size, (sum - start).abs() <= 4e-6 * size

  claim at.is_near(start, 1e-5 * size)
}

proof fn between_close(sum: F64, at: F64, start: F64, size: F64) {
  require -1e40 <= sum <= 1e40, -1e30 <= start <= 1e30, 1e-30 <= size <= 1e30
  require start <= at <= sum or at == sum, (sum - start).abs() <= 4e-6 * size

  claim at.is_near(start, 1e-5 * size)
}

// A position that counts as being on a step is that close to it, however the floats are rounded.
proof fn lands_close(low: F64, position: F64, size: F64, number: F64) {
  require -1e30 <= low <= position <= 1e30, 1e-30 <= size <= 1e30, 0.0 <= number <= 4e9
  require low.abs() <= 2e9 * size, position.abs() <= 2e9 * size
  require ((position - low) / size - number).abs() <= 1e-6

  claim (low + number * size - position).abs() <= 4e-6 * size
}
