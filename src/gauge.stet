// Works out the load from the readings. It's the effort that the measurement shows, plus the error.
part known

import ./load { Known, Load }
import ./noise { Estimate, NoiseFilter, longest_glitch, rounding_share }
import ./span { Span }
import ./tuning { Pace }

pub type Gauge {
  // How far the drives together can move the measurement, from one extreme to the other.
  reach: F64,
  // These are as of the last reading.
  setpoint: F64,
  error: F64 = 0.0,
  // How much of the drives' effort the measurement shows so far.
  felt: F64,
  // The effort that's been reported since the last reading, and the part of the earlier reports
  // that the measurement doesn't show yet.
  reported: F64 = 0.0,
  unfelt: F64 = 0.0,
  // This averages the felt effort plus `filtered_error`. See `smoothed`.
  filter: NoiseFilter,
  filtered_error: F64 = 0.0,
  // The present load at the last reading. Its filter only measures the noise, since an average
  // would bring a lag back.
  present: F64,
  present_filter: NoiseFilter,
}

// The measurement is taken to have settled under the given effort.
pub fn Gauge.new(setpoint: F64, reach: F64, effort: F64) -> Gauge {
  Gauge {
    reach,
    setpoint,
    felt: effort,
    filter: NoiseFilter.new(effort),
    present: effort,
    present_filter: NoiseFilter.new(effort),
  }
}

// Moves on by one reading, which was taken under the delivered effort.
pub fn Gauge.follow(
  edit self,
  setpoint: F64,
  reading: F64,
  delivered: F64,
  pace: Pace,
  meter_error: F64?,
) -> Load {
  known = @allow_for_known(setpoint, pace)
  newly_felt = pace.shown * (delivered - @felt)
  @felt += newly_felt
  last_error = replace(edit @error, setpoint - reading)

  // A reported change counts in full, whether or not the measurement shows it yet.
  latest = @shown_load() - @unfelt
  settled = @smoothed(latest, newly_felt, pace)
  previous = @present - known.reported
  present = @follow_present(delivered, last_error, known.reported, pace)
  noise = @filter.noise()
  Load {
    latest: Estimate { value: latest, doubt: min(noise, meter_error else noise) },
    settled,
    lasting: Estimate { ..settled, doubt: @filter.residue() },
    present,
    previous,
    noise,
    glitch_time: if @filter.has_glitches() { pace.scale * longest_glitch } else { 0s },
    known,
  }
}

// The load as the last reading shows it.
pub fn Gauge.shown_load(self) -> F64 { @felt + @counted_error() }

// The error that a reading has if it shows this load.
pub fn Gauge.error_for(self, load: F64) -> F64 { load - @felt }

// An error of the whole reach already calls for all that the chain has. A larger one would only
// swamp the averages, and it's likelier to be a fault in the meter. What reports are about to make
// up comes on top of that.
fn Gauge.counted_error(self) -> F64 { Span.from_zero(@unfelt).widened(@reach).nearest(@error) }

// Returns the load without the noise that's on this reading.
//
// The filter can't be given the counted error. While that's cut off it stands still, so known
// changes and the drives' own moves would look like a load that swings. So the filter has its own,
// which may go beyond the reach as far as those explain. Nothing steers by that one: only the noise
// that the filter finds in it is taken off the load.
fn Gauge.smoothed(edit self, load: F64, newly_felt: F64, pace: Pace) -> Estimate {
  explained = Span(-@reach, @reach).stretched_to(@filtered_error - newly_felt)
  @filtered_error = explained.nearest(@error)
  signal = @felt + @filtered_error
  average = @filter.estimate(signal, pace.time)
  Estimate { ..average, value: average.value + (load - signal) }
}

// Sees through the measurement's lag. A reading shows only part of a new load, and goes on showing
// one that has gone, but the change since the last reading says where the measurement is heading.
//
// That magnifies any noise, lateness or mistake in the lag, and steering by it would be unstable.
// So it only serves to hold back a move that the load doesn't call for.
fn Gauge.follow_present(
  edit self,
  delivered: F64,
  last_error: F64,
  reported: F64,
  pace: Pace,
) -> Estimate {
  load = delivered + @error + (@error - last_error) * (1.0 / pace.shown - 1.0)
  last_load = replace(edit @present, load)
  @present_filter.advance(load, pace.time)
  doubt = @present_filter.noise()

  // If there's no sign of a reported move, the reading or the report is likelier to be late than
  // the load is to have changed by just as much.
  is_late = reported.abs() > 2.0 * doubt
    and load.is_near(last_load, doubt + rounding_share * reported.abs())
  Estimate { value: if is_late { load - reported } else { load }, doubt }
}
