// What one reading says of the load. A load is given as the effort that the actuators in automatic
// would have to deliver to hold the measurement at its setpoint, once it got there.
import ./noise { Estimate }

pub data Load {
  // This goes by this reading alone, so it's out by no more than the noise or the meter's error.
  latest: Estimate,
  // This has the noise taken out. For the handovers, a setpoint that swings counts by its average.
  settled: Estimate,
  // This is the same, with only the doubt that doesn't pass as the load goes on.
  lasting: Estimate,
  // Those three trail a change by the measurement's lag. This doesn't, but is in more doubt.
  present: Estimate,
  // What that was at the last reading, with any known changes since.
  previous: F64,
  // How far noise may have put the reading out, which is 0 for clean readings.
  noise: F64,
  // How long a glitch that's too rare to count as noise could have put `settled` out for.
  glitch_time: Duration,
  // The changes that the chain was told of. All the estimates count them in full.
  known: Known,
}

pub data Known {
  // How far the setpoint has risen since the last reading.
  setpoint_change: F64,
  // The effort that actuators in manual have been reported to add since then.
  reported: F64,
  // The part of all such reports that the measurement doesn't show yet.
  unfelt: F64,
}

// The part of the load that the lag still hides, as far as noise can't explain it.
pub fn Load.hidden(self) -> F64 { @present.excess_over(@latest.value) }

// Counts some of that in the estimates that trail.
pub fn Load.count_hidden(edit self, part: F64) {
  @latest.value += part
  @settled.value += part
  @lasting.value += part
}

// Makes the noiseless estimates go by the setpoint's average, which is this far above the setpoint.
pub fn Load.average_setpoint(edit self, difference: Estimate) {
  @settled.value += difference.value
  @settled.doubt += difference.doubt
  @lasting.value += difference.value
}
