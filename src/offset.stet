// Offsets the reported moves of actuators that are in manual, ahead of the feedback. A move goes
// toward any shortfall first, and only what's over is offset. All amounts are efforts.
import ./span { Span }

pub type Offset {
  // The change that has been reported since the last reading.
  fresh: F64 = 0.0,
  // The part of the earlier ones that the measurement doesn't show yet.
  pub readonly unfelt: F64 = 0.0,
  // How far the feedback's integral still has to fall, for them to be offset in full.
  pub readonly lead: F64 = 0.0,
  // The part of them that has gone toward a shortfall at every reading since.
  withheld: F64 = 0.0,
}

pub fn Offset.new() -> Offset { Offset {} }

pub fn Offset.report(edit self, change: F64) { @fresh += change }

// Moves on by one reading, and returns how much more of the changes the measurement shows. If the
// feedback hurries errors away, it's left to do that with the part that showed before the offset.
pub fn Offset.advance(edit self, shown: F64, is_hurried: Bool) -> F64 {
  fresh = replace(edit @fresh, 0.0)
  part = shown * (@unfelt + fresh)
  @unfelt = @unfelt + fresh - part
  @lead = if is_hurried { @unfelt } else { (1.0 - shown) * @lead + fresh }
  @withheld = (1.0 - shown) * @withheld + fresh
  part
}

// Returns the least and the most of the offset to hold back, if all of it would leave a shortfall.
pub fn Offset.hold_back(edit self, shortfall: F64, gain: F64) -> Span {
  whole = @lead + gain * (@unfelt - @lead)
  most = Span.from_zero(whole).stretched_to(@withheld).nearest(shortfall)
  @withheld = Span.from_zero(most).nearest(@withheld)
  Span(most, most).stretched_to(@withheld)
}

// Returns the part of a load that will never show, since the changes cancel it as it comes through.
pub fn Offset.canceled_part(self, hidden_load: F64) -> F64 {
  Span.from_zero(@unfelt).stretched_to(@withheld).nearest(hidden_load)
}
