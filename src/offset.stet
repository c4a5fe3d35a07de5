// Offsets the reported moves of actuators that are in manual, ahead of the feedback. A move goes
// toward any shortfall first, and only what's over is offset. All amounts are efforts.
import ./load { Known, Load }
import ./span { Span }
import ./tuning { Pace }

pub type Offset {
  // How far the controller's integral still has to fall, for the moves to be offset in full.
  pub readonly lead: F64 = 0.0,
  // The part of them that has gone toward a shortfall at every reading since.
  withheld: F64 = 0.0,
}

pub fn Offset.new() -> Offset { Offset {} }

// Moves on by one reading. If the controller hurries errors away, it's left to do that with the
// part of a move that showed before the offset.
pub fn Offset.advance(edit self, known: Known, pace: Pace) {
  @lead = if pace.is_hurried { known.unfelt } else { (1.0 - pace.shown) * @lead + known.reported }
  @withheld = (1.0 - pace.shown) * @withheld + known.reported
}

// `effort` is what the controller asks for with the whole offset taken off. Returns how much of the
// offset to put back, since it would leave the load short.
//
// That's a span, because a load can come after a move has been offset. At least the part that has
// been withheld all along is put back, and at most all that the shortfall could use. What lies
// between may have been offset already. To undo that at once would be to steer by the present load,
// which is unstable, and to go on with it would take away effort that's needed. So the caller picks
// the point that moves the drives least, and feedback does the rest.
pub fn Offset.hold_back(edit self, effort: F64, load: Load, gain: F64, pace: Pace) -> Span {
  whole = @lead + gain * (load.known.unfelt - @lead)
  most = Span.from_zero(whole).stretched_to(@withheld).nearest(shortfall_of(effort, load, pace))
  @withheld = Span.from_zero(most).nearest(@withheld)
  Span(most, most).stretched_to(@withheld)
}

// An effort falls short by any load that doesn't show yet, and by what a low gain leaves for later.
fn shortfall_of(effort: F64, load: Load, pace: Pace) -> F64 {
  deferred = if pace.is_hurried {
    0.0
  } else {
    Span.from_zero(load.latest.value - effort).nearest(load.settled.excess_over(effort))
  }

  load.hidden() + deferred
}

// Returns the part of the hidden load that will never show, since the moves cancel it as it comes
// through.
pub fn Offset.canceled_part(self, load: Load) -> F64 {
  Span.from_zero(load.known.unfelt).stretched_to(@withheld).nearest(load.hidden())
}
