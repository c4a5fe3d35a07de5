// A closed interval of numbers, such as an actuator's range or its comfort band.

// The numbers from low to high, including both.
pub data Span { low: F64, high: F64 }

pub fn Span.new(low: F64, high: F64) -> Span { Span { low, high } }

// The numbers between 0 and this one, which may be negative.
internal fn Span.from_zero(end: F64) -> Span { Span(0.0, 0.0).stretched_to(end) }

pub fn Span.has(self, number: F64) -> Bool { @low <= number <= @high }

// Returns the number in the span that's closest to the given one.
internal fn Span.nearest(self, number: F64) -> F64 { number.clamp(@low, @high) }

// Multiplies both ends, and swaps them if the factor is negative.
internal fn Span.times(self, factor: F64) -> Span {
  if factor < 0.0 {
    Span(@high * factor, @low * factor)
  } else {
    Span(@low * factor, @high * factor)
  }
}

internal fn Span.stretched_to(self, number: F64) -> Span {
  Span(min(@low, number), max(@high, number))
}

internal fn Span.widened(self, margin: F64) -> Span { Span(@low - margin, @high + margin) }

internal fn Span.shifted(self, amount: F64) -> Span { Span(@low + amount, @high + amount) }

// Returns the span of the sums of one number from each.
internal fn Span.plus(self, other: Span) -> Span { Span(@low + other.low, @high + other.high) }

// How far the number is outside the span, which is negative if it's below.
internal fn Span.excess_of(self, number: F64) -> F64 { number - @nearest(number) }

internal fn Span.distance_to(self, number: F64) -> F64 { @excess_of(number).abs() }
