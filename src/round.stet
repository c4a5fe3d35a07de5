// What the handovers go by at one reading. All amounts are efforts.
import ./cadence { Timing }
import ./drive { Drive }
import ./span { Span }
import ./strain { Strain }
import ./tuning { share_done }

// This is the same for every drive.
pub data Round {
  timing: Timing,
  response: Duration,
  // The effort that the load calls for once settled, by this reading and by the last.
  load: F64,
  last_load: F64?,
  // The part of the change in that which no report explains.
  surprise: F64,
  // How long a glitch in the readings could have put it out for.
  glitch_time: Duration,
  // Whether a drive has joined or left since the last reading.
  has_switched: Bool,
}

// What's asked of one drive.
pub data Request {
  // The next quicker drive's strain, if this one should act on it.
  strain: Strain? = none,
  // Whether that drive is in its band, so that this one has to stay put.
  must_stay: Bool = false,
  // The change that a smooth drive should make in place of its share, for the sake of slower steps.
  revised: F64? = none,
}

// The changes that would relieve the quicker drive, as far as this one can spare them.
pub fn Request.relief(self) -> Span { Span.from_zero(@strain?.relief else 0.0) }

pub fn Round.handover_time(self, drive: Drive) -> Duration {
  drive.actuator.handover else (@response * 10)
}

// Returns the effort that a smooth drive should take over now, if it can spare that much.
pub fn Round.share_due(self, drive: Drive, request: Request) -> F64 {
  Strain { excess, missing, .. } = request.strain else return 0.0
  larger(share_done(@timing.horizon, @handover_time(drive)) * excess, missing)
}

// Returns whichever is further from zero.
pub fn larger(a: F64, b: F64) -> F64 {
  if b.abs() > a.abs() { b } else { a }
}
