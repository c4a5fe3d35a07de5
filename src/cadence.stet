// Says how far ahead to plan. A command is worked toward until the next reading, which usually
// takes as long as the last one did. After an outage it doesn't: a whole outage's move would still
// be under way many readings later, while the quickest actuator had made up for all of it at once.
import ./noise { time_scale }

pub data Timing {
  // The time since the last reading.
  elapsed: Duration,
  // The same, but no more than the longest normal gap, if the user gave one.
  gap: Duration,
  // How far ahead this reading's moves are planned.
  horizon: Duration,
} where 0s <= horizon <= gap <= elapsed

pub type Cadence {
  response: Duration,
  // The longest recent gap between readings. It fades with a time constant of `time_scale`, so it
  // outlasts a burst of readings, but not a run of them.
  longest: Duration? = none,
} where response > 0s and (longest else response) > 0s

pub fn Cadence.new(response: Duration) -> Cadence {
  require response > 0s

  Cadence { response }
}

// A gap of over twice the usual one is an outage, and only counts as the usual one. Outages that
// come close together would look usual, so none counts as more than the longest normal gap.
pub fn Cadence.timing(self, elapsed: Duration, longest_normal: Duration?) -> Timing {
  require elapsed > 0s, (longest_normal else elapsed) > 0s

  claim result.elapsed == elapsed and result.horizon > 0s
  claim result.gap
    == if longest_normal is some(limit) and elapsed > limit { limit } else { elapsed }
  claim result.horizon == result.gap
    or (elapsed > @usual_gap() * 2 and result.horizon == @usual_gap())

  gap = min(elapsed, longest_normal else elapsed)
  horizon = if elapsed > @usual_gap() * 2 { min(@usual_gap(), gap) } else { gap }
  Timing { elapsed, gap, horizon }
}

pub fn Cadence.record(edit self, gap: Duration) {
  require gap > 0s

  // So evenly spaced readings are never taken for an outage, after the first.
  claim @usual_gap() >= gap

  longest = @longest else 0s
  @longest = max(gap, longest - longest / (time_scale(@response, gap) / gap))
}

// Until the first reading, the response time is all there is to go by.
pub fn Cadence.usual_gap(self) -> Duration { @longest else @response }
