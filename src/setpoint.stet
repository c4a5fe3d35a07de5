// Averages a setpoint that swings, for the handovers alone. Otherwise a slow actuator would set out
// for each peak, or never take over what the peaks have in common. Times are in `time_scale` units.
import ./noise { Estimate, NoiseFilter, lull }

pub type SetpointAverage {
  filter: NoiseFilter,
  // How long the setpoint has been still, and its longest pause since it began to swing.
  still_for: F64 = F64.infinity(),
  longest_pause: F64 = 0.0,
}

pub fn SetpointAverage.new(setpoint: F64) -> SetpointAverage {
  SetpointAverage { filter: NoiseFilter.new(setpoint) }
}

// Moves on by one reading, and returns how far the average is above the setpoint.
pub fn SetpointAverage.follow(edit self, setpoint: F64, change: F64, time: F64) -> Estimate {
  @still_for += time
  if change != 0.0 {
    self = if @still_for > lull {
      SetpointAverage { filter: NoiseFilter.new(setpoint - change), still_for: 0.0 }
    } else {
      SetpointAverage { ..self, still_for: 0.0, longest_pause: max(@longest_pause, @still_for) }
    }
  }

  as_given = Estimate { value: 0.0, doubt: 0.0 }
  if @still_for > lull { return as_given }

  // A setpoint has no noise, so it's soon plain that it has stopped.
  average = @filter.estimate(setpoint, time)
  if @still_for > 2.0 * @longest_pause { return as_given }
  Estimate { ..average, value: average.value - setpoint }
}
